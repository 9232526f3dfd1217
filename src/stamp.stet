// A time from a log. It keeps its offset from UTC, so that it's shown as the vendor's clock read.
import time

pub data Stamp { moment: Moment, offset: time.Offset }

pub Stamp is Shown {
  fn text(self) -> Text { time.Timestamp.of(@moment).format_with_offset(@offset) }
}

pub Stamp is FromText {
  misfit = "must be a time such as 2027-01-05T09:30:00.250+01:00"

  fn read(text: Str) -> Stamp? {
    (timestamp, offset) = time.Timestamp.parse_zoned(text) catch _ { return none }
    Stamp { moment: timestamp.moment(), offset }
  }
}
