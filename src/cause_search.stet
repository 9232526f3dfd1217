// Infers what caused a loss, from timing alone.
part cause_search_terms

import ./history { Announcement, Cause, KeyPress }
import ./log { Entry, SkipKeys }
import ./peaks { Peaks }
import ./speech { Timeline }

// An announcement that began. `run` counts the restarts up to the instant that it was queued, so a
// loss's successors are all in its own run.
data Begun { announcement: read Announcement, run: Size }

fn Begun.at(self) -> Moment { @announcement.at.moment }
fn Begun.order(self) -> (Moment, Size) { (@at(), @announcement.sequence) }

// All that could have caused a loss on one terminal.
pub type Culprits {
  pub readonly announcements: [Announcement],
  pub readonly entries: [Entry],
  pub readonly timeline: read Timeline,
  pub readonly skip_keys: read SkipKeys,
  pub readonly window: Duration,
  presses: List<KeyPress>,  // These leave out the skips.
  restarts: List<Moment>,
  by_time: List<Begun>,
  by_run: List<Begun>,
  queuings: Peaks,  // These are the times at which those in `by_run` were queued.
}
  claim history.in_order(@presses)
  claim every key in @presses {
    not log.is_skip(:key(key.press), @skip_keys)
      and any entry in @entries { entry.at == key.at and entry.action == :key(key.press) }
  }
  claim every entry in @entries {
    if entry.action is :key(_) and not log.is_skip(entry.action, @skip_keys) {
      any key in @presses { key.at == entry.at }
    }
  }
  claim are_restarts(@restarts, @entries)
  claim are_begun(@by_time, @announcements, @restarts)
    and are_begun(@by_run, @announcements, @restarts)
  claim every j in 0..@by_time.size {
    every i in 0..j {
      begins_by(@by_time[i].announcement, @by_time[j].announcement)
    }
  }
  claim every j in 0..@by_run.size {
    every i in 0..j {
      @by_run[i].run < @by_run[j].run
        or (@by_run[i].run == @by_run[j].run
          and begins_by(@by_run[i].announcement, @by_run[j].announcement))
    }
  }
  claim @queuings.values == @by_run.map(one => one.announcement.queued.micros())

fn run_at(restarts: [Moment], at: Moment) -> Size {
  claim if restarts.is_sorted() { is_run(result, restarts, at) }

  restarts.partition_point(restart => restart <= at)
}

pub fn Culprits.new(
  announcements: [Announcement],
  entries: [Entry],
  timeline: Timeline,
  skip_keys: SkipKeys,
  window: Duration,
) -> Culprits {
  proved require log.in_order(entries)
  claim identical(result.announcements, announcements) and identical(result.entries, entries)
  claim identical(result.timeline, timeline) and result.window == window
  claim identical(result.skip_keys, skip_keys)

  presses = entries.filter_map(entry => {
    if entry.action is :key(press) and not press.is_skip(skip_keys) {
      KeyPress { at: entry.at, press }
    } else {
      none
    }
  })

  restarts =
    entries.filter_map(entry => if entry.action is :restarted { entry.at.moment } else { none })
  var begun = List<Begun>()
  for done, announcement in announcements {
    invariant are_begun(begun, announcements[..done], restarts)

    if announcement.has_begun {
      begun.push(Begun { announcement, run: run_at(restarts, announcement.queued) })
    }
  }

  by_time = begun.sorted_by(one => one.order())
  by_run = begun.sorted_by(one => (one.run, one.order()))
  queuings = Peaks(by_run.map(one => one.announcement.queued.micros()))
  Culprits {
    announcements,
    entries,
    timeline,
    skip_keys,
    window,
    presses,
    restarts,
    by_time,
    by_run,
    queuings,
  }
}

pub fn Culprits.cause_of(self, loss: Announcement) -> Cause {
  // A key is the cause whenever one can be, and no later key could be.
  claim every entry in @entries {
    if @is_suspect_key(entry, loss) { result is :key(_) }
  }

  claim if result is :key(name) {
    any entry in @entries {
      @is_suspect_key(entry, loss)
        and entry.action is :key(press)
        and press.key == name
        and every other in @entries {
          if @is_suspect_key(other, loss) { other.at.moment <= entry.at.moment }
        }
    }
  }

  // Otherwise it's the first suspect to begin, if there's any.
  claim every other in @announcements {
    if @is_suspect(other, loss) { result is not :unexplained }
  }

  claim if result is :prompt(name) {
    any first in @announcements {
      @is_suspect(first, loss) and first.script.prompt == name and every other in @announcements {
        if @is_suspect(other, loss) { begins_by(first, other) }
      }
    }
  }

  if @last_press(loss) is some(key) { return :key(key.press.key) }
  first = match (@first_at_stop(loss), @first_successor(loss)) {
    (some(one), some(other)) => if one.order() < other.order() { one } else { other }
    (some(only), none) | (none, some(only)) => only
    (none, none) => return :unexplained
  }

  :prompt(first.announcement.script.prompt)
}

// If the last press up to the stop is too early, so are the rest.
fn Culprits.last_press(self, loss: Announcement) -> read KeyPress? {
  claim if result is some(key) {
    any entry in @entries {
      @is_suspect_key(entry, loss) and entry.at == key.at and entry.action == :key(key.press)
    }
  }

  claim every entry in @entries {
    if @is_suspect_key(entry, loss) { result is some(key) and entry.at.moment <= key.at.moment }
  }

  key = try @presses.get(@presses.partition_point(key => key.at.moment <= loss.ended) - 1)
  since = @timeline.undisturbed_since(loss.queued, loss.ended)
  if since < key.at.moment and loss.ended - key.at.moment <= @window { key } else { none }
}

// A loss may begin at its own stop, and isn't its own cause.
fn Culprits.first_at_stop(self, loss: Announcement) -> Begun? {
  claim if result is some(found) {
    began_at_stop(found.announcement, loss)
      and any other in @announcements { identical(found.announcement, other) }
  }

  claim every other in @announcements {
    if began_at_stop(other, loss) {
      result is some(found) and begins_by(found.announcement, other)
    }
  }

  start = @by_time.partition_point(one => one.at() < loss.ended)
  first = try @by_time[start..].first_where(one => one.announcement.sequence != loss.sequence)
  if first.at() == loss.ended { first } else { none }
}

fn Culprits.first_successor(self, loss: Announcement) -> Begun? {
  claim if result is some(found) {
    @is_near_successor(found.announcement, loss)
      and any other in @announcements { identical(found.announcement, other) }
  }

  claim every other in @announcements {
    if @is_near_successor(other, loss) {
      result is some(found) and begins_by(found.announcement, other)
    }
  }

  run = run_at(@restarts, loss.queued)
  start = @by_run.partition_point(one => {
    one.run < run or (one.run == run and loss.ended - one.at() > @window)
  })

  first = @by_run[try @queuings.first_above(loss.queued.micros(), start)]
  if first.run == run and first.at() - loss.ended <= @window { first } else { none }
}
