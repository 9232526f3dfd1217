// The terms that the claims in cause_search.stet are written in. None of this runs.
part of cause_search

// The entry is a press, other than a skip, that meets the three conditions for a skip's drop.
spec fn Culprits.is_suspect_key(self, entry: Entry, loss: Announcement) -> Bool {
  entry.action is :key(_)
    and not log.is_skip(entry.action, @skip_keys)
    and loss.queued < entry.at.moment <= loss.ended
    and loss.ended - entry.at.moment <= @window
    and not any start in @timeline.starts { entry.at.moment <= start < loss.ended }
}

spec fn began_at_stop(other: Announcement, loss: Announcement) -> Bool {
  other.has_begun and other.sequence != loss.sequence and other.at.moment == loss.ended
}

spec fn restarts_between(entries: [Entry], earlier: Moment, later: Moment) -> Bool {
  any entry in entries {
    entry.action is :restarted and earlier < entry.at.moment <= later
  }
}

spec fn Culprits.is_near_successor(self, other: Announcement, loss: Announcement) -> Bool {
  other.has_begun
    and other.queued > loss.queued
    and not restarts_between(@entries, loss.queued, other.queued)
    and loss.ended - other.at.moment <= @window
    and other.at.moment - loss.ended <= @window
}

spec fn Culprits.is_suspect(self, other: Announcement, loss: Announcement) -> Bool {
  began_at_stop(other, loss) or @is_near_successor(other, loss)
}

// The first began no later than the second, by time and then by the order of the events.
spec fn begins_by(first: Announcement, second: Announcement) -> Bool {
  first.at.moment < second.at.moment
    or (first.at.moment == second.at.moment and first.sequence <= second.sequence)
}

spec fn are_restarts(restarts: [Moment], entries: [Entry]) -> Bool {
  restarts.is_sorted()
    and (every entry in entries {
      if entry.action is :restarted { restarts.has(entry.at.moment) }
    })
    and every at in restarts {
      any entry in entries { entry.action is :restarted and entry.at.moment == at }
    }
}

// Exactly this many of the restarts came up to this instant.
spec fn is_run(run: Int, restarts: [Moment], at: Moment) -> Bool {
  0 <= run <= restarts.size and every i, restart in restarts { (restart <= at) == (i < run) }
}

// These are the announcements that began, each with its run.
spec fn are_begun(begun: [Begun], all: [Announcement], restarts: [Moment]) -> Bool {
  (every one in begun {
    one.announcement.has_begun
      and is_run(one.run, restarts, one.announcement.queued)
      and any other in all { identical(one.announcement, other) }
  })
    and every other in all {
      if other.has_begun {
        any one in begun { identical(one.announcement, other) }
      }
    }
}
