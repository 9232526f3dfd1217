// Infers what caused a loss, from timing alone.
import ./log { Entry }
import ./peaks { Peaks }
import ./replay { Announcement, KeyPress }
import ./speech { Timeline }

pub type Cause = key(Text) | prompt(Text) | unexplained

pub Cause is Shown {
  fn text(self) -> Text {
    match self {
      :key(name) => "key {name}"
      :prompt(name) => "prompt {name}"
      :unexplained => "unexplained"
    }
  }
}

// An announcement that began. `run` counts the restarts up to the instant that it was queued, so a
// loss's successors are all in its own run.
data Begun { announcement: read Announcement, run: Size }

fn Begun.at(self) -> Moment { @announcement.at.moment }
fn Begun.order(self) -> (Moment, Size) { (@at(), @announcement.sequence) }

// All that could have caused a loss on one terminal.
pub type Culprits {
  timeline: read Timeline,
  window: Duration,
  presses: List<KeyPress>,  // These leave out the skips.
  restarts: List<Moment>,
  by_time: List<Begun>,
  by_run: List<Begun>,
  queuings: Peaks,  // These are the times at which those in `by_run` were queued.
}

fn run_at(restarts: [Moment], at: Moment) -> Size {
  restarts.partition_point(restart => restart <= at)
}

pub fn Culprits.new(
  announcements: [Announcement],
  entries: [Entry],
  timeline: Timeline,
  window: Duration,
) -> Culprits {
  presses = entries.filter_map(entry => {
    if entry.action is :key(press) and press.purpose() != :skip {
      KeyPress { at: entry.at, press }
    } else {
      none
    }
  })

  restarts =
    entries.filter_map(entry => if entry.action is :restarted { entry.at.moment } else { none })
  var begun = List<Begun>()
  for announcement in announcements {
    if announcement.has_begun {
      begun.push(Begun { announcement, run: run_at(restarts, announcement.queued) })
    }
  }

  by_time = begun.sorted_by(one => one.order())
  by_run = begun.sorted_by(one => (one.run, one.order()))
  queuings = Peaks(by_run.map(one => one.announcement.queued.micros()))
  Culprits { timeline, window, presses, restarts, by_time, by_run, queuings }
}

pub fn Culprits.cause_of(self, loss: Announcement) -> Cause {
  if @last_press(loss) is some(key) { return :key(key.press.key) }
  first = match (@first_at_stop(loss), @first_successor(loss)) {
    (some(one), some(other)) => if one.order() < other.order() { one } else { other }
    (some(only), none) | (none, some(only)) => only
    (none, none) => return :unexplained
  }

  :prompt(first.announcement.script.prompt)
}

// If the last press up to the stop is too early, so are the rest.
fn Culprits.last_press(self, loss: Announcement) -> read KeyPress? {
  key = try @presses.get(@presses.partition_point(key => key.at.moment <= loss.ended) - 1)
  since = @timeline.undisturbed_since(loss.queued, loss.ended)
  if since < key.at.moment and loss.ended - key.at.moment <= @window { key } else { none }
}

// A loss may begin at its own stop, and isn't its own cause.
fn Culprits.first_at_stop(self, loss: Announcement) -> Begun? {
  start = @by_time.partition_point(one => one.at() < loss.ended)
  first = try @by_time[start..].first_where(one => one.announcement.sequence != loss.sequence)
  if first.at() == loss.ended { first } else { none }
}

fn Culprits.first_successor(self, loss: Announcement) -> Begun? {
  run = run_at(@restarts, loss.queued)
  start = @by_run.partition_point(one => {
    one.run < run or (one.run == run and loss.ended - one.at() > @window)
  })

  first = @by_run[try @queuings.first_above(loss.queued.micros(), start)]
  if first.run == run and first.at() - loss.ended <= @window { first } else { none }
}
