// Explains each loss, which is an announcement whose important words the terminal left unspoken.
import ./cause_search { Culprits }
import ./history { Announcement, Loss, Recovery, agrees_with_ranking, counts_as_loss }
import ./log { Entry, SkipKeys }
import ./recovery { Retries }
import ./settings { Settings }
import ./speech { Timeline }

fn is_loss(announcement: Announcement) -> Bool {
  claim result == counts_as_loss(announcement)

  announcement.verdict.outcome is :cut_off(:terminal) | :dropped(:terminal)
    and announcement.verdict.words_heard < announcement.script.last_important_word()
}

// The announcements and the merged entries are those of one terminal.
pub fn explain(
  edit announcements: [Announcement],
  entries: [Entry],
  timeline: Timeline,
  settings: Settings,
) {
  proved require recovery.in_queue_order(announcements) and log.in_order(entries)

  // Nothing else about an announcement changes.
  claim every position, one in announcements {
    identical(one, Announcement { ..old announcements[position], loss: one.loss })
  }

  claim every one in announcements { agrees_with_ranking(one) }
  claim every one in announcements {
    if one.loss is some(loss) {
      recovery.fits(
        loss.recovery, one, announcements, entries, settings.skip_keys, settings.retry_window,
      )
    }
  }

  culprits = Culprits(announcements, entries, timeline, settings.skip_keys, settings.cause_window)
  retries = Retries(announcements, entries, settings.skip_keys, settings.retry_window)
  losses = announcements.map(announcement => if is_loss(announcement) {
    Loss { cause: culprits.cause_of(announcement), recovery: retries.recovery_of(announcement) }
  } else {
    none
  })

  spec before = announcements
  for position, loss in take losses { announcements[position].loss = loss }

  // Storing the answers changes nothing that they rest on.
  prove every position, one in announcements {
    if one.loss is some(loss) {
      recovery.fits(
        loss.recovery, one, announcements, entries, settings.skip_keys, settings.retry_window,
      )
    }
  } by {
    still_fits(before, announcements, position, entries, settings.skip_keys, settings.retry_window)
  }
}

proof fn still_fits(
  before: [Announcement],
  after: [Announcement],
  position: Int,
  entries: [Entry],
  skip_keys: SkipKeys,
  window: Duration,
) {
  require 0 <= position < after.size and after.size == before.size
  require every i, one in after { identical(one, Announcement { ..before[i], loss: one.loss }) }
  claim every found: Recovery {
    if recovery.fits(found, before[position], before, entries, skip_keys, window) {
      recovery.fits(found, after[position], after, entries, skip_keys, window)
    }
  }
}
