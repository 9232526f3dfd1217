// The options that change what's made of a terminal's events.
import ./log { SkipKeys }

pub data Settings {
  late_after: Duration,  // An announcement that waits longer than this is late.
  skip_keys: SkipKeys,
  skip_window: Duration,
  cause_window: Duration,
  retry_window: Duration,
}
