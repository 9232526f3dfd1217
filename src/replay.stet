// Rebuilds one terminal's speech queue from its events.
part replay_terms

import ./conflict { Conflict }
import ./history { Announcement, History, KeyPress, times_pressed }
import ./log { Action, Entry, Press, Problem, Script, SkipKeys }
import ./losses
import ./merge
import ./recovery
import ./settings { Settings }
import ./speech { Skips, Timeline }
import ./stamp { Stamp }
import ./tracked { Spoken, Tracked }
import ./voice { Voice }

type Queue {
  tracked: List<Tracked> = [],
  by_id: Map<Text, Size> = Map(),
  cleared: Size = 0,  // The announcements before this position have met a flush or a restart.
  voice: Voice = Voice(),
  sequence: Size = 0,  // This counts the events so far.
}
  claim every id, position in @by_id {
    position < @tracked.size and @tracked[position].script.id == id
  }

pub fn replay(entries: [Entry], settings: Settings) -> History {
  proved require log.in_order(entries)

  // Whatever else the log holds, each announcement that's queued is reported once.
  claim result.announcements.map(announcement => announcement.script.id) == log.queued_ids(entries)
  claim every at: Moment {
    every script: Script {
      result.times_queued(at, script) == merge.times(entries, at, :queued(script))
    }
  }

  // So is each key press.
  claim every at: Moment {
    every press: Press {
      times_pressed(result.keys, at, press) == merge.times(entries, at, :key(press))
    }
  }

  // The vendor is never blamed for more cuts than they pressed skip.
  claim result.announcements.count(
    announcement => announcement.verdict.outcome is :cut_off(:vendor)
  ) <= entries.count(entry => log.is_skip(entry.action, settings.skip_keys))

  // They're only blamed if they pressed it after the announcement began, just before it stopped.
  claim every announcement in result.announcements {
    if announcement.verdict.outcome is :cut_off(:vendor) {
      any entry in entries {
        log.is_skip(entry.action, settings.skip_keys)
          and announcement.at.moment < entry.at.moment <= announcement.ended
          and announcement.ended - entry.at.moment <= settings.skip_window
      }
    }
  }

  // A drop is only the vendor's if they pressed skip while it waited, and nothing started since.
  claim every announcement in result.announcements {
    if announcement.verdict.outcome is :dropped(:vendor) {
      any press in entries {
        may_clear(press, announcement, settings) and every entry in entries {
          if entry.action is :started(_) { not is_between(entry, press, announcement) }
        }
      }
    }
  }

  // It's only the terminal's if there was speech since every such press.
  claim every announcement in result.announcements {
    if announcement.verdict.outcome is :dropped(:terminal) {
      every press in entries {
        if may_clear(press, announcement, settings) {
          any entry in entries {
            log.is_speech(entry.action) and is_between(entry, press, announcement)
          }
        }
      }
    }
  }

  // The log has the end of the last word that's called heard, and has it before any cut.
  claim every announcement in result.announcements {
    announcement.verdict.words_heard == 0 or any entry in entries {
      log.reports_word(entry.action, announcement.script, announcement.verdict.words_heard)
        and if announcement.verdict.outcome is :cut_off(_) { entry.at.moment < announcement.ended }
    }
  }

  // It's completed exactly when all of its words were heard.
  claim every announcement in result.announcements {
    (announcement.verdict.outcome is :completed)
      == (announcement.verdict.words_heard >= announcement.script.words().size)
  }

  // It's only called late if it began too long after it was queued, and that's the wait it's given.
  claim every announcement in result.announcements {
    if announcement.late_wait is some(wait) {
      wait == announcement.at.moment - announcement.queued and wait > settings.late_after
    }
  }

  // What's cut off or dropped ends at a flush, or at an interruption that names it. A cut may
  // be dated before that, at a takeover, which some event of speech marks.
  claim every announcement in result.announcements {
    if announcement.verdict.outcome is :cut_off(_) | :dropped(_) {
      any entry in entries {
        log.stops(entry.action, announcement.script)
          and (entry.at.moment == announcement.ended
            or (announcement.verdict.outcome is :cut_off(_)
              and announcement.ended < entry.at.moment
              and log.has_speech_at(entries, announcement.ended)))
      }
    }
  }

  // No announcement is spoken without a start, unless there's a problem to show for it.
  claim if result.problems.is_empty() { log.has_every_start(entries, entries.size) }

  // A loss is only recovered if a retry was heard, and only not recovered once the log rules it
  // out.
  claim every announcement in result.announcements {
    if announcement.loss is some(loss) {
      recovery.fits(
        loss.recovery, announcement, result.announcements, entries, settings.skip_keys,
        settings.retry_window,
      )
    }
  }

  var queue = Queue {}, keys = List<KeyPress>(), problems = List<Problem>()
  for done, entry in entries {
    invariant queue.ids() == log.queued_ids(entries[..done])
    invariant every at: Moment {
      every script: Script {
        queue.times_queued(at, script) == merge.times(entries[..done], at, :queued(script))
      }
    }

    invariant every at: Moment {
      every press: Press {
        times_pressed(keys, at, press) == merge.times(entries[..done], at, :key(press))
      }
    }

    invariant every j in 0..queue.tracked.size {
      every i in 0..j {
        queue.tracked[i].evidence.queued <= queue.tracked[j].evidence.queued
      }
    }

    invariant every tracked in queue.tracked {
      every later in entries[done..] { tracked.evidence.queued <= later.at.moment }
    }

    invariant history.in_order(keys)
    invariant every key in keys {
      every later in entries[done..] { key.at.moment <= later.at.moment }
    }

    invariant queue.skip_count()
      <= entries[..done].count(earlier => log.is_skip(earlier.action, settings.skip_keys))
    invariant every tracked in queue.tracked {
      every pressed in tracked.skips {
        any earlier in entries {
          log.is_skip(earlier.action, settings.skip_keys) and earlier.at.moment == pressed
        }
      }
    }

    invariant every tracked in queue.tracked { tracked.is_backed_by(entries) }
    invariant every tracked in queue.tracked {
      if tracked.overtaken is some(since) {
        every later in entries[done..] { since <= later.at.moment }
      }
    }

    invariant if problems.is_empty() {
      log.has_every_start(entries, done) and every id: Text {
        if queue.expects_words(id) { log.is_started(entries, done, id) }
      }
    }

    if entry.action is :key(press) { keys.push(KeyPress { at: entry.at, press }) }
    queue.apply(entry.action, entry.at, settings.skip_keys) catch conflict {
      id = entry.action.id() else panic("only an event with an id can conflict")
      problems.push(Problem { origin: entry.origin, reason: "announcement {id} {conflict.text}" })
    }
  }

  timeline = timeline_of(entries, queue.tracked, settings)
  var announcements = queue.tracked.map(tracked => conclude(tracked, timeline, settings))
  prove every start in timeline.starts { log.has_speech_at(entries, start) }
  prove every announcement in announcements {
    if announcement.verdict.outcome is :dropped(:terminal) {
      every press in entries {
        if may_clear(press, announcement, settings) {
          any start in timeline.starts { press.at.moment <= start < announcement.ended }
        }
      }
    }
  }

  losses.explain(edit announcements, entries, timeline, settings)
  History(announcements, keys, problems)
}

// Every `started` is a start, whatever its id. So is the word that an announcement began with.
fn timeline_of(entries: [Entry], tracked: [Tracked], settings: Settings) -> Timeline {
  claim result.skips.window == settings.skip_window
  claim every pressed in result.skips.times {
    any entry in entries {
      log.is_skip(entry.action, settings.skip_keys) and entry.at.moment == pressed
    }
  }

  claim every entry in entries {
    (if log.is_skip(entry.action, settings.skip_keys) { result.skips.times.has(entry.at.moment) })
      and if entry.action is :started(_) { result.starts.has(entry.at.moment) }
  }

  claim every start in result.starts {
    (any entry in entries { entry.action is :started(_) and entry.at.moment == start })
      or any each_one in tracked { each_one.evidence.began == start }
  }

  claim every each_one in tracked {
    if each_one.evidence.began is some(began) { result.starts.has(began) }
  }

  skips = entries.filter_map(entry => {
    if entry.action is :key(press) and press.is_skip(settings.skip_keys) {
      entry.at.moment
    } else {
      none
    }
  })

  logged =
    entries.filter_map(entry => if entry.action is :started(_) { entry.at.moment } else { none })
  began = tracked.filter_map(each_one => each_one.evidence.began)
  Timeline(Skips(skips, settings.skip_window), logged + began)
}

fn Queue.apply(edit self, action: Action, at: Stamp, skip_keys: SkipKeys) {
  claim @ids()
    == if action is :queued(script) { (old self).ids() + [script.id] } else { (old self).ids() }
  claim every queued: Moment {
    every script: Script {
      @times_queued(queued, script)
        == (old self).times_queued(queued, script)
          + Int(at.moment == queued and action == :queued(script))
    }
  }

  // A skip is recorded for the announcement that had the voice, and nothing else is taken for one.
  claim every position, tracked in @tracked {
    tracked.skips
      == (old self).skips_at(position)
        + if log.is_skip(action, skip_keys) and (old @voice).holder_before(at.moment) == position {
          [at.moment]
        } else {
          []
        }
  }

  claim @skip_count() <= (old self).skip_count() + Int(log.is_skip(action, skip_keys))

  // An event adds no word or interruption but its own, and only to an announcement that it's about.
  claim every position, earlier in old @tracked { @tracked[position].follows(earlier, action, at) }
  claim every fresh in @tracked[old @tracked.size..] {
    fresh.is_backed_by([]) and fresh.evidence.queued == at.moment
  }

  // Once a word is talked over, no event makes it heard, until its announcement starts again.
  claim every position, earlier in old @tracked {
    if earlier.hearing is not :clear and not log.starts(action, earlier.script.id) {
      @tracked[position].hearing is not :clear
        and @tracked[position].evidence.progress == earlier.evidence.progress
    }
  }

  // Only its own start gives the voice to an announcement that has begun and ended.
  claim every position, earlier in old @tracked {
    if earlier.evidence.began is not none
        and earlier.end is :last_word | :finished
        and @voice.holder == position {
      (old @voice).holder == position or log.starts(action, earlier.script.id)
    }
  }

  // Unless there's a conflict, a word is only accepted between its id's start and its next queuing.
  claim if succeeds and log.spoken_id(action) is some(id) { (old self).expects_words(id) }
  claim every id: Text {
    if succeeds and @expects_words(id) {
      log.starts(action, id) or ((old self).expects_words(id) and not log.queues(action, id))
    }
  }

  @sequence += 1
  match action {
    :queued(script) => @enqueue(script, at)
    :started(subject) => @start(subject.id, at)
    :word(end) => @advance(end.id, :word(end.number), at)
    :finished(subject) => @finish(subject.id, at)
    :interrupted(subject) => @interrupt(subject.id, at)
    :flushed => @flush(at)
    :restarted => @restart()
    :key(press) => if press.is_skip(skip_keys) { @skip(at.moment) }
  }
}

fn Queue.find(self, id: Str) -> Size { @by_id.get(id) else fail Conflict.never_queued }

// An id may be used again, and then means the newer announcement.
fn Queue.enqueue(edit self, script: Script, at: Stamp) {
  earlier = @by_id.get(script.id)
  @by_id[script.id] = @tracked.size
  @tracked.push(Tracked(script, at, @sequence))
  if earlier is some(position) { @tracked[position].give_up_id() }
}

fn Queue.start(edit self, id: Str, at: Stamp) {
  @pass_voice(@by_id.get(id), at)  // Even an announcement that isn't known takes over the voice.
  @tracked[@find(id)].start(at, @sequence)
}

// A word or a finish implies a start, if none was logged.
fn Queue.advance(edit self, id: Str, spoken: Spoken, at: Stamp) {
  position = @find(id)
  word_count = @tracked[position].evidence.word_count
  words = @tracked[position].words_in(spoken)
  if words > word_count { fail Conflict.word_out_of_range }

  // While another announcement is being spoken, a word is only a late report, and not a return.
  implies_start = @tracked[position].is_waiting()
  resumes = @voice.is_free and @tracked[position].can_resume()
  if implies_start or resumes { @pass_voice(position, at) }
  if words == word_count { @voice.release(position) }

  edit tracked = @tracked[position]
  if resumes { tracked.resume() }
  tracked.advance(spoken, at, @sequence)
  if implies_start { fail Conflict.never_started }
}

fn Queue.finish(edit self, id: Str, at: Stamp) {
  if not @by_id.has(id) { @voice.release(none) }
  @advance(id, :finished, at)
}

fn Queue.pass_voice(edit self, to: Size?, at: Stamp) {
  if @voice.holder is some(holder) { @tracked[holder].set_overtaken(at.moment) }
  if to is some(taker) { @tracked[taker].set_overtaken(none) }
  @voice.pass(to, at.moment)
}

// A press goes to the one announcement that the vendor was hearing, so it can't cut off two.
fn Queue.skip(edit self, pressed: Moment) {
  if @voice.holder_before(pressed) is some(holder) { @tracked[holder].skip(pressed) }
}

fn Queue.interrupt(edit self, id: Str, at: Stamp) {
  @voice.release(@by_id.get(id))
  @tracked[@find(id)].interrupt(at, @sequence)
}

// Interrupts what's being spoken and all that's waiting.
fn Queue.flush(edit self, at: Stamp) {
  for edit tracked in @tracked[@cleared..] { tracked.flush(at, @sequence) }
  @cleared = @tracked.size
}

// The end of the log may have been lost in a crash, so this doesn't count as an interruption.
fn Queue.restart(edit self) {
  for edit tracked in @tracked[@cleared..] { tracked.lose() }
  @cleared = @tracked.size
  @by_id = Map()
}

fn conclude(tracked: Tracked, timeline: Timeline, settings: Settings) -> Announcement {
  claim result.verdict.words_heard == 0 or any step in tracked.evidence.progress {
    step.words == result.verdict.words_heard
      and if result.verdict.outcome is :cut_off(_) { step.at < result.ended }
  }

  // No word and no interruption that was matched to it is overlooked.
  claim every step in tracked.evidence.progress {
    min(step.words, tracked.evidence.word_count) <= result.verdict.words_heard
      or (tracked.evidence.stop is some(:interrupted(at)) and at <= step.at)
  }

  claim if result.verdict.outcome is not :completed {
    (result.verdict.outcome is :unknown) == (tracked.evidence.stop is not some(:interrupted(_)))
  }

  // A cut is the vendor's exactly when one of this announcement's own skips explains it.
  claim if result.verdict.outcome is :cut_off(blame) {
    (blame is :vendor) == any pressed in tracked.skips {
      result.at.moment < pressed <= result.ended and result.ended - pressed <= settings.skip_window
    }
  }

  claim if result.verdict.outcome is :dropped(blame) {
    (blame is :vendor) == timeline.is_cleared(result.queued, result.ended)
  }

  verdict = speech.judge(tracked.evidence, Skips(tracked.skips, settings.skip_window), timeline)
  ended = match (verdict.outcome, tracked.evidence.stop) {
    (:cut_off(_) | :dropped(_), some(:interrupted(at))) => at
    else => tracked.last_sign
  }

  late_wait = if tracked.wait is some(wait) and wait > settings.late_after { wait } else { none }
  Announcement {
    script: tracked.script,
    verdict,
    queued: tracked.evidence.queued,
    has_begun: tracked.evidence.began is not none,
    at: tracked.at,
    sequence: tracked.sequence,
    ended,
    late_wait,
  }
}
