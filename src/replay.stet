// Reconstructs one terminal's history from its merged events. Each step has its own module, and the
// claims here are about the steps together.
import ./conclusion
import ./history { Announcement, History, times_pressed }
import ./log { Entry, Press, Script }
import ./losses
import ./merge
import ./queue { Gathered }
import ./recovery
import ./settings { Settings }

pub fn replay(entries: [Entry], settings: Settings) -> History {
  proved require log.in_order(entries)

  // Whatever else the log holds, each announcement that's queued is reported once.
  claim result.announcements.map(announcement => announcement.script.id) == log.queued_ids(entries)
  claim every at: Moment {
    every script: Script {
      result.times_queued(at, script) == merge.times(entries, at, :queued(script))
    }
  }

  // So is each key press.
  claim every at: Moment {
    every press: Press {
      times_pressed(result.keys, at, press) == merge.times(entries, at, :key(press))
    }
  }

  // The vendor is never blamed for more cuts than they pressed skip.
  claim result.announcements.count(
    announcement => announcement.verdict.outcome is :cut_off(:vendor)
  ) <= entries.count(entry => log.is_skip(entry.action, settings.skip_keys))

  // They're only blamed if they pressed it after the announcement began, just before it stopped.
  claim every announcement in result.announcements {
    if announcement.verdict.outcome is :cut_off(:vendor) {
      any entry in entries {
        log.is_skip(entry.action, settings.skip_keys)
          and announcement.at.moment < entry.at.moment <= announcement.ended
          and announcement.ended - entry.at.moment <= settings.skip_window
      }
    }
  }

  // A drop is only the vendor's if they pressed skip while it waited, and nothing started since.
  claim every announcement in result.announcements {
    if announcement.verdict.outcome is :dropped(:vendor) {
      any press in entries {
        may_clear(press, announcement, settings) and every entry in entries {
          if entry.action is :started(_) { not is_between(entry, press, announcement) }
        }
      }
    }
  }

  // It's only the terminal's if there was speech since every such press.
  claim every announcement in result.announcements {
    if announcement.verdict.outcome is :dropped(:terminal) {
      every press in entries {
        if may_clear(press, announcement, settings) {
          any entry in entries {
            log.is_speech(entry.action) and is_between(entry, press, announcement)
          }
        }
      }
    }
  }

  // The log has the end of the last word that's called heard, and has it before any cut.
  claim every announcement in result.announcements {
    announcement.verdict.words_heard == 0 or any entry in entries {
      log.reports_word(entry.action, announcement.script, announcement.verdict.words_heard)
        and if announcement.verdict.outcome is :cut_off(_) { entry.at.moment < announcement.ended }
    }
  }

  // It's completed exactly when all of its words were heard.
  claim every announcement in result.announcements {
    (announcement.verdict.outcome is :completed)
      == (announcement.verdict.words_heard >= announcement.script.words().size)
  }

  // It's only called late if it began too long after it was queued, and that's the wait it's given.
  claim every announcement in result.announcements {
    if announcement.late_wait is some(wait) {
      wait == announcement.at.moment - announcement.queued and wait > settings.late_after
    }
  }

  // What's cut off or dropped ends at a flush, or at an interruption that names it. A cut may
  // be dated before that, at a takeover, which some event of speech marks.
  claim every announcement in result.announcements {
    if announcement.verdict.outcome is :cut_off(_) | :dropped(_) {
      any entry in entries {
        log.stops(entry.action, announcement.script)
          and (entry.at.moment == announcement.ended
            or (announcement.verdict.outcome is :cut_off(_)
              and announcement.ended < entry.at.moment
              and log.has_speech_at(entries, announcement.ended)))
      }
    }
  }

  // No announcement is spoken without a start, unless there's a problem to show for it.
  claim if result.problems.is_empty() { log.has_every_start(entries, entries.size) }

  // A loss is only recovered if a retry was heard, and only not recovered once the log rules it
  // out.
  claim every announcement in result.announcements {
    if announcement.loss is some(loss) {
      recovery.fits(
        loss.recovery, announcement, result.announcements, entries, settings.skip_keys,
        settings.retry_window,
      )
    }
  }

  Gathered { tracked, keys, problems } = queue.run(entries, settings.skip_keys)
  timeline = conclusion.timeline_of(entries, tracked, settings)
  var announcements = tracked.map(one => conclusion.conclude(one, timeline, settings))
  prove every start in timeline.starts { log.has_speech_at(entries, start) }
  prove every announcement in announcements {
    if announcement.verdict.outcome is :dropped(:terminal) {
      every press in entries {
        if may_clear(press, announcement, settings) {
          any start in timeline.starts { press.at.moment <= start < announcement.ended }
        }
      }
    }
  }

  losses.explain(edit announcements, entries, timeline, settings)
  History(announcements, keys, problems)
}

// The entry is a skip from after the announcement was queued, and just before it was dropped.
spec fn may_clear(press: Entry, dropped: Announcement, settings: Settings) -> Bool {
  log.is_skip(press.action, settings.skip_keys)
    and dropped.queued < press.at.moment <= dropped.ended
    and dropped.ended - press.at.moment <= settings.skip_window
}

spec fn is_between(entry: Entry, press: Entry, dropped: Announcement) -> Bool {
  press.at.moment <= entry.at.moment < dropped.ended
}
