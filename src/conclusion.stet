// Concludes how each announcement ended, once all of a terminal's events have been matched.
import ./history { Announcement }
import ./log { Entry }
import ./settings { Settings }
import ./speech { Skips, Timeline }
import ./tracked { Tracked }

// Every `started` is a start, whatever its id. So is the word that an announcement began with.
pub fn timeline_of(entries: [Entry], tracked: [Tracked], settings: Settings) -> Timeline {
  claim result.skips.window == settings.skip_window
  claim every pressed in result.skips.times {
    any entry in entries {
      log.is_skip(entry.action, settings.skip_keys) and entry.at.moment == pressed
    }
  }

  claim every entry in entries {
    (if log.is_skip(entry.action, settings.skip_keys) { result.skips.times.has(entry.at.moment) })
      and if entry.action is :started(_) { result.starts.has(entry.at.moment) }
  }

  claim every start in result.starts {
    (any entry in entries { entry.action is :started(_) and entry.at.moment == start })
      or any each_one in tracked { each_one.evidence.began == start }
  }

  claim every each_one in tracked {
    if each_one.evidence.began is some(began) { result.starts.has(began) }
  }

  skips = entries.filter_map(entry => {
    if entry.action is :key(press) and press.is_skip(settings.skip_keys) {
      entry.at.moment
    } else {
      none
    }
  })

  logged =
    entries.filter_map(entry => if entry.action is :started(_) { entry.at.moment } else { none })
  began = tracked.filter_map(each_one => each_one.evidence.began)
  Timeline(Skips(skips, settings.skip_window), logged + began)
}

pub fn conclude(tracked: Tracked, timeline: Timeline, settings: Settings) -> Announcement {
  claim result.verdict.words_heard == 0 or any step in tracked.evidence.progress {
    step.words == result.verdict.words_heard
      and if result.verdict.outcome is :cut_off(_) { step.at < result.ended }
  }

  // No word and no interruption that was matched to it is overlooked.
  claim every step in tracked.evidence.progress {
    min(step.words, tracked.evidence.word_count) <= result.verdict.words_heard
      or (tracked.evidence.stop is some(:interrupted(at)) and at <= step.at)
  }

  claim if result.verdict.outcome is not :completed {
    (result.verdict.outcome is :unknown) == (tracked.evidence.stop is not some(:interrupted(_)))
  }

  // A cut is the vendor's exactly when one of this announcement's own skips explains it.
  claim if result.verdict.outcome is :cut_off(blame) {
    (blame is :vendor) == any pressed in tracked.skips {
      result.at.moment < pressed <= result.ended and result.ended - pressed <= settings.skip_window
    }
  }

  claim if result.verdict.outcome is :dropped(blame) {
    (blame is :vendor) == timeline.is_cleared(result.queued, result.ended)
  }

  verdict = speech.judge(tracked.evidence, Skips(tracked.skips, settings.skip_window), timeline)
  ended = match (verdict.outcome, tracked.evidence.stop) {
    (:cut_off(_) | :dropped(_), some(:interrupted(at))) => at
    else => tracked.last_sign
  }

  late_wait = if tracked.wait is some(wait) and wait > settings.late_after { wait } else { none }
  Announcement {
    script: tracked.script,
    verdict,
    queued: tracked.evidence.queued,
    has_begun: tracked.evidence.began is not none,
    at: tracked.at,
    sequence: tracked.sequence,
    ended,
    late_wait,
  }
}
