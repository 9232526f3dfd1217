// Rebuilds one terminal's speech queue from its events.
part replay_terms

import ./history { Announcement, History, KeyPress, times_pressed }
import ./log { Action, Entry, Press, Problem, Script, SkipKeys }
import ./losses
import ./merge
import ./recovery
import ./settings { Settings }
import ./speech { Evidence, Progress, Skips, Timeline }
import ./stamp { Stamp }
import ./voice { Voice }

// What the log has said of an announcement's end, whether or not that could be heard.
type End =
  | pending
  | last_word  // From here on, only a start gives it the voice again.
  | finished   // Besides that, a flush spares it if all its words were audible.
  | undone     // It started again since, so it can go on, but its id is free to be used again.

// Whether the words that the log goes on to report could be heard.
type Hearing =
  | clear
  | talked_over  // A word that hadn't been audible ended while another had the voice.
  | broken       // It then went on past that word, so the log can't say what the vendor made of it.

// How far a line of the log says that an announcement has been spoken.
type Spoken = word(Size) | finished

// An announcement whose events are still being gathered.
type Tracked {
  script: Script,
  evidence: Evidence,
  at: Stamp,
  sequence: Size,
  last_sign: Moment,
  wait: Duration? = none,     // This stays none if the log doesn't have the start.
  skips: List<Moment> = [],   // A skip key was pressed at these times, while it had the voice.
  overtaken: Moment? = none,  // Another took the voice from it then, and it hasn't had it since.
  end: End = :pending,
  hearing: Hearing = :clear,
}
  claim @evidence.word_count == @script.words().size
  claim if @evidence.began is some(began) { @at.moment == began }
  claim if @wait is some(wait) {
    @evidence.began is some(began) and wait == began - @evidence.queued
  }
  claim if @overtaken is not none or @hearing is not :clear { @evidence.began is not none }

type Queue {
  tracked: List<Tracked> = [],
  by_id: Map<Text, Size> = Map(),
  cleared: Size = 0,  // The announcements before this position have met a flush or a restart.
  voice: Voice = Voice(),
  sequence: Size = 0,  // This counts the events so far.
}
  claim every id, position in @by_id {
    position < @tracked.size and @tracked[position].script.id == id
  }

// The ways in which an event can contradict those before it.
table Conflict      | text: Str {
  never_queued      | "wasn't queued earlier in the log"
  queued_twice      | "is queued again, but the log never ended the earlier one"
  started_twice     | "starts again without being queued again"
  never_started     | "is spoken, but its start wasn't logged"
  spoken_after_drop | "is spoken after it was dropped, so its outcome is unknown"
  word_out_of_range | "doesn't have that many words"
}

pub fn replay(entries: [Entry], settings: Settings) -> History {
  proved require log.in_order(entries)

  // Whatever else the log holds, each announcement that's queued is reported once.
  claim result.announcements.map(announcement => announcement.script.id) == log.queued_ids(entries)
  claim every at: Moment {
    every script: Script {
      result.times_queued(at, script) == merge.times(entries, at, :queued(script))
    }
  }

  // So is each key press.
  claim every at: Moment {
    every press: Press {
      times_pressed(result.keys, at, press) == merge.times(entries, at, :key(press))
    }
  }

  // The vendor is never blamed for more cuts than they pressed skip.
  claim result.announcements.count(
    announcement => announcement.verdict.outcome is :cut_off(:vendor)
  ) <= entries.count(entry => log.is_skip(entry.action, settings.skip_keys))

  // They're only blamed if they pressed it after the announcement began, just before it stopped.
  claim every announcement in result.announcements {
    if announcement.verdict.outcome is :cut_off(:vendor) {
      any entry in entries {
        log.is_skip(entry.action, settings.skip_keys)
          and announcement.at.moment < entry.at.moment <= announcement.ended
          and announcement.ended - entry.at.moment <= settings.skip_window
      }
    }
  }

  // A drop is only the vendor's if they pressed skip while it waited, and nothing started since.
  claim every announcement in result.announcements {
    if announcement.verdict.outcome is :dropped(:vendor) {
      any press in entries {
        may_clear(press, announcement, settings) and every entry in entries {
          if entry.action is :started(_) { not is_between(entry, press, announcement) }
        }
      }
    }
  }

  // It's only the terminal's if there was speech since every such press.
  claim every announcement in result.announcements {
    if announcement.verdict.outcome is :dropped(:terminal) {
      every press in entries {
        if may_clear(press, announcement, settings) {
          any entry in entries {
            log.is_speech(entry.action) and is_between(entry, press, announcement)
          }
        }
      }
    }
  }

  // The log has the end of the last word that's called heard, and has it before any cut.
  claim every announcement in result.announcements {
    announcement.verdict.words_heard == 0 or any entry in entries {
      log.reports_word(entry.action, announcement.script, announcement.verdict.words_heard)
        and if announcement.verdict.outcome is :cut_off(_) { entry.at.moment < announcement.ended }
    }
  }

  // It's completed exactly when all of its words were heard.
  claim every announcement in result.announcements {
    (announcement.verdict.outcome is :completed)
      == (announcement.verdict.words_heard >= announcement.script.words().size)
  }

  // It's only called late if it began too long after it was queued, and that's the wait it's given.
  claim every announcement in result.announcements {
    if announcement.late_wait is some(wait) {
      wait == announcement.at.moment - announcement.queued and wait > settings.late_after
    }
  }

  // What's cut off or dropped ends at a flush, or at an interruption that names it. A cut may
  // be dated before that, at a takeover, which some event of speech marks.
  claim every announcement in result.announcements {
    if announcement.verdict.outcome is :cut_off(_) | :dropped(_) {
      any entry in entries {
        log.stops(entry.action, announcement.script)
          and (entry.at.moment == announcement.ended
            or (announcement.verdict.outcome is :cut_off(_)
              and announcement.ended < entry.at.moment
              and log.has_speech_at(entries, announcement.ended)))
      }
    }
  }

  // No announcement is spoken without a start, unless there's a problem to show for it.
  claim if result.problems.is_empty() { log.has_every_start(entries, entries.size) }

  // A loss is only recovered if a retry was heard, and only not recovered once the log rules it
  // out.
  claim every announcement in result.announcements {
    if announcement.loss is some(loss) {
      recovery.fits(
        loss.recovery, announcement, result.announcements, entries, settings.skip_keys,
        settings.retry_window,
      )
    }
  }

  var queue = Queue {}, keys = List<KeyPress>(), problems = List<Problem>()
  for done, entry in entries {
    invariant queue.ids() == log.queued_ids(entries[..done])
    invariant every at: Moment {
      every script: Script {
        queue.times_queued(at, script) == merge.times(entries[..done], at, :queued(script))
      }
    }

    invariant every at: Moment {
      every press: Press {
        times_pressed(keys, at, press) == merge.times(entries[..done], at, :key(press))
      }
    }

    invariant every j in 0..queue.tracked.size {
      every i in 0..j {
        queue.tracked[i].evidence.queued <= queue.tracked[j].evidence.queued
      }
    }

    invariant every tracked in queue.tracked {
      every later in entries[done..] { tracked.evidence.queued <= later.at.moment }
    }

    invariant history.in_order(keys)
    invariant every key in keys {
      every later in entries[done..] { key.at.moment <= later.at.moment }
    }

    invariant queue.skip_count()
      <= entries[..done].count(earlier => log.is_skip(earlier.action, settings.skip_keys))
    invariant every tracked in queue.tracked {
      every pressed in tracked.skips {
        any earlier in entries {
          log.is_skip(earlier.action, settings.skip_keys) and earlier.at.moment == pressed
        }
      }
    }

    invariant every tracked in queue.tracked { tracked.is_backed_by(entries) }
    invariant every tracked in queue.tracked {
      if tracked.overtaken is some(since) {
        every later in entries[done..] { since <= later.at.moment }
      }
    }

    invariant if problems.is_empty() {
      log.has_every_start(entries, done) and every id: Text {
        if queue.expects_words(id) { log.is_started(entries, done, id) }
      }
    }

    if entry.action is :key(press) { keys.push(KeyPress { at: entry.at, press }) }
    queue.apply(entry.action, entry.at, settings.skip_keys) catch conflict {
      id = entry.action.id() else panic("only an event with an id can conflict")
      problems.push(Problem { origin: entry.origin, reason: "announcement {id} {conflict.text}" })
    }
  }

  timeline = timeline_of(entries, queue.tracked, settings)
  var announcements = queue.tracked.map(tracked => tracked.conclude(timeline, settings))
  prove every start in timeline.starts { log.has_speech_at(entries, start) }
  prove every announcement in announcements {
    if announcement.verdict.outcome is :dropped(:terminal) {
      every press in entries {
        if may_clear(press, announcement, settings) {
          any start in timeline.starts { press.at.moment <= start < announcement.ended }
        }
      }
    }
  }

  losses.explain(edit announcements, entries, timeline, settings)
  History(announcements, keys, problems)
}

// Every `started` is a start, whatever its id. So is the word that an announcement began with.
fn timeline_of(entries: [Entry], tracked: [Tracked], settings: Settings) -> Timeline {
  claim result.skips.window == settings.skip_window
  claim every pressed in result.skips.times {
    any entry in entries {
      log.is_skip(entry.action, settings.skip_keys) and entry.at.moment == pressed
    }
  }

  claim every entry in entries {
    (if log.is_skip(entry.action, settings.skip_keys) { result.skips.times.has(entry.at.moment) })
      and if entry.action is :started(_) { result.starts.has(entry.at.moment) }
  }

  claim every start in result.starts {
    (any entry in entries { entry.action is :started(_) and entry.at.moment == start })
      or any each_one in tracked { each_one.evidence.began == start }
  }

  claim every each_one in tracked {
    if each_one.evidence.began is some(began) { result.starts.has(began) }
  }

  skips = entries.filter_map(entry => {
    if entry.action is :key(press) and press.is_skip(settings.skip_keys) {
      entry.at.moment
    } else {
      none
    }
  })

  logged =
    entries.filter_map(entry => if entry.action is :started(_) { entry.at.moment } else { none })
  began = tracked.filter_map(each_one => each_one.evidence.began)
  Timeline(Skips(skips, settings.skip_window), logged + began)
}

fn Queue.apply(edit self, action: Action, at: Stamp, skip_keys: SkipKeys) {
  claim @ids()
    == if action is :queued(script) { (old self).ids() + [script.id] } else { (old self).ids() }
  claim every queued: Moment {
    every script: Script {
      @times_queued(queued, script)
        == (old self).times_queued(queued, script)
          + Int(at.moment == queued and action == :queued(script))
    }
  }

  // A skip is recorded for the announcement that had the voice, and nothing else is taken for one.
  claim every position, tracked in @tracked {
    tracked.skips
      == (old self).skips_at(position)
        + if log.is_skip(action, skip_keys) and (old @voice).holder_before(at.moment) == position {
          [at.moment]
        } else {
          []
        }
  }

  claim @skip_count() <= (old self).skip_count() + Int(log.is_skip(action, skip_keys))

  // An event adds no word or interruption but its own, and only to an announcement that it's about.
  claim every position, earlier in old @tracked { @tracked[position].follows(earlier, action, at) }
  claim every fresh in @tracked[old @tracked.size..] {
    fresh.is_backed_by([]) and fresh.evidence.queued == at.moment
  }

  // Once a word is talked over, no event makes it heard, until its announcement starts again.
  claim every position, earlier in old @tracked {
    if earlier.hearing is not :clear and not log.starts(action, earlier.script.id) {
      @tracked[position].hearing is not :clear
        and @tracked[position].evidence.progress == earlier.evidence.progress
    }
  }

  // Only its own start gives the voice to an announcement that has begun and ended.
  claim every position, earlier in old @tracked {
    if earlier.evidence.began is not none
        and earlier.end is :last_word | :finished
        and @voice.holder == position {
      (old @voice).holder == position or log.starts(action, earlier.script.id)
    }
  }

  // Unless there's a conflict, a word is only accepted between its id's start and its next queuing.
  claim if succeeds and log.spoken_id(action) is some(id) { (old self).expects_words(id) }
  claim every id: Text {
    if succeeds and @expects_words(id) {
      log.starts(action, id) or ((old self).expects_words(id) and not log.queues(action, id))
    }
  }

  @sequence += 1
  match action {
    :queued(script) => @enqueue(script, at)
    :started(subject) => @start(subject.id, at)
    :word(end) => @advance(end.id, :word(end.number), at)
    :finished(subject) => @finish(subject.id, at)
    :interrupted(subject) => @interrupt(subject.id, at)
    :flushed => @flush(at)
    :restarted => @restart()
    :key(press) => if press.is_skip(skip_keys) { @skip(at.moment) }
  }
}

fn Queue.find(self, id: Str) -> Size { @by_id.get(id) else fail Conflict.never_queued }

// An id may be used again, and then means the newer announcement.
fn Queue.enqueue(edit self, script: Script, at: Stamp) {
  earlier = @by_id.get(script.id)
  @by_id[script.id] = @tracked.size
  evidence = Evidence { word_count: script.words().size, queued: at.moment }
  @tracked.push(Tracked { script, evidence, at, sequence: @sequence, last_sign: at.moment })
  if earlier is some(position) { @tracked[position].give_up_id() }
}

fn Queue.start(edit self, id: Str, at: Stamp) {
  @pass_voice(@by_id.get(id), at)  // Even an announcement that isn't known takes over the voice.
  @tracked[@find(id)].start(at, @sequence)
}

// A word or a finish implies a start, if none was logged.
fn Queue.advance(edit self, id: Str, spoken: Spoken, at: Stamp) {
  position = @find(id)
  word_count = @tracked[position].evidence.word_count
  words = @tracked[position].words_in(spoken)
  if words > word_count { fail Conflict.word_out_of_range }

  // While another announcement is being spoken, a word is only a late report, and not a return.
  implies_start = @tracked[position].is_waiting()
  resumes = @voice.is_free and @tracked[position].can_resume()
  if implies_start or resumes { @pass_voice(position, at) }
  if words == word_count { @voice.release(position) }

  edit tracked = @tracked[position]
  if resumes { tracked.resume() }
  tracked.advance(spoken, at, @sequence)
  if implies_start { fail Conflict.never_started }
}

fn Queue.finish(edit self, id: Str, at: Stamp) {
  if not @by_id.has(id) { @voice.release(none) }
  @advance(id, :finished, at)
}

fn Queue.pass_voice(edit self, to: Size?, at: Stamp) {
  if @voice.holder is some(holder) { @tracked[holder].set_overtaken(at.moment) }
  if to is some(taker) { @tracked[taker].set_overtaken(none) }
  @voice.pass(to, at.moment)
}

// A press goes to the one announcement that the vendor was hearing, so it can't cut off two.
fn Queue.skip(edit self, pressed: Moment) {
  if @voice.holder_before(pressed) is some(holder) { @tracked[holder].skips.push(pressed) }
}

fn Queue.interrupt(edit self, id: Str, at: Stamp) {
  @voice.release(@by_id.get(id))
  @tracked[@find(id)].interrupt(at, @sequence)
}

// Interrupts what's being spoken and all that's waiting.
fn Queue.flush(edit self, at: Stamp) {
  for edit tracked in @tracked[@cleared..] { tracked.flush(at, @sequence) }
  @cleared = @tracked.size
}

// The end of the log may have been lost in a crash, so this doesn't count as an interruption.
fn Queue.restart(edit self) {
  for edit tracked in @tracked[@cleared..] { tracked.lose() }
  @cleared = @tracked.size
  @by_id = Map()
}

// A start is a new chance to hear what was missed. It undoes an end that couldn't be heard, and a
// talking-over that the announcement hasn't gone on past.
fn Tracked.start_afresh(edit self) {
  if @end is not :pending and not @is_all_audible() { @end = :undone }
  if @hearing is :talked_over { @hearing = :clear }
}

// Records what the line says, and then how much of that could be heard.
fn Tracked.advance(edit self, spoken: Spoken, at: Stamp, sequence: Size) {
  @speak(at, sequence)
  @end = match spoken {
    :finished => :finished
    :word(number) if number == @evidence.word_count and @end is not :finished => :last_word
    :word(_) => @end
  }

  @hear(@words_in(spoken), at.moment)
}

// Progress stands for all the words up to it, so there can be none past one that was talked over.
fn Tracked.hear(edit self, words: Size, at: Moment) {
  if words <= @words_audible() or @hearing is not :clear or @evidence.stop is some(:lost) { return }
  if @is_silenced(at) {
    @hearing = :talked_over
  } else {
    @evidence.progress.push(Progress { at, words })
  }
}

// It has the voice back without a new start.
fn Tracked.resume(edit self) {
  if @hearing is :talked_over { @hearing = :broken }
}

fn Tracked.can_resume(self) -> Bool { @evidence.stop is none and @end is :pending | :undone }

fn Tracked.is_waiting(self) -> Bool { @evidence.stop is none and @evidence.began is none }

fn Tracked.words_in(self, spoken: Spoken) -> Size {
  match spoken {
    :word(number) => number
    :finished => @evidence.word_count
  }
}

// These words weren't talked over. They were heard too, unless an interruption came first.
fn Tracked.words_audible(self) -> Size { @evidence.progress.last()?.words else 0 }

fn Tracked.is_all_audible(self) -> Bool { @words_audible() >= @evidence.word_count }

// One announcement often ends at the very instant that the next begins, so that instant is shared.
fn Tracked.is_silenced(self, at: Moment) -> Bool { @overtaken is some(since) and since < at }

fn Tracked.start(edit self, at: Stamp, sequence: Size) {
  is_again = @evidence.began is not none
  @start_afresh()
  @speak(at, sequence)
  if is_again { fail Conflict.started_twice }
  if @evidence.stop is none { @wait = at.moment - @evidence.queued }
}

fn Tracked.speak(edit self, at: Stamp, sequence: Size) {
  if @evidence.stop is none {
    if @evidence.began is none {
      (@evidence.began, @at, @sequence) = (at.moment, at, sequence)
    }

    @last_sign = at.moment
  } else if @evidence.began is none and @evidence.stop is some(:interrupted(_)) {
    @evidence.stop = :lost
    fail Conflict.spoken_after_drop
  }
}

// Its id has been queued again, so no later event can be about it.
fn Tracked.give_up_id(edit self) {
  is_unended = @evidence.stop is none and @end is :pending
  @lose()
  if is_unended { fail Conflict.queued_twice }
}

// Only the first interruption counts. It may be logged well after a takeover, or even after a
// flush, but the sound stopped at the takeover.
fn Tracked.interrupt(edit self, at: Stamp, sequence: Size) {
  if @hearing is :broken {
    @lose()
  } else if @overtaken is some(since) and not @is_all_audible() {
    @evidence.stop = :interrupted(since)
  } else if @evidence.stop is none {
    @evidence.stop = :interrupted(at.moment)
    if @evidence.began is none { (@at, @sequence, @last_sign) = (at, sequence, at.moment) }
  }
}

fn Tracked.flush(edit self, at: Stamp, sequence: Size) {
  if @evidence.stop is not none { return }

  // It finished first. It gets no stop, since an interruption at this instant still cuts it off.
  if @end is :finished and @is_all_audible() { return }

  // One that was silenced had already ended, in a way that the log hasn't shown.
  if @is_silenced(at.moment) { @lose() } else { @interrupt(at, sequence) }
}

// Who has the voice only matters to it from when it begins until it stops.
fn Tracked.set_overtaken(edit self, since: Moment?) {
  if @evidence.began is not none and @evidence.stop is none { @overtaken = since }
}

fn Tracked.lose(edit self) {
  if @evidence.stop is none { @evidence.stop = :lost }
}

fn Tracked.conclude(self, timeline: Timeline, settings: Settings) -> Announcement {
  claim result.verdict.words_heard == 0 or any step in @evidence.progress {
    step.words == result.verdict.words_heard
      and if result.verdict.outcome is :cut_off(_) { step.at < result.ended }
  }

  // No word and no interruption that was matched to it is overlooked.
  claim every step in @evidence.progress {
    min(step.words, @evidence.word_count) <= result.verdict.words_heard
      or (@evidence.stop is some(:interrupted(at)) and at <= step.at)
  }

  claim if result.verdict.outcome is not :completed {
    (result.verdict.outcome is :unknown) == (@evidence.stop is not some(:interrupted(_)))
  }

  // A cut is the vendor's exactly when one of this announcement's own skips explains it.
  claim if result.verdict.outcome is :cut_off(blame) {
    (blame is :vendor) == any pressed in @skips {
      result.at.moment < pressed <= result.ended and result.ended - pressed <= settings.skip_window
    }
  }

  claim if result.verdict.outcome is :dropped(blame) {
    (blame is :vendor) == timeline.is_cleared(result.queued, result.ended)
  }

  verdict = speech.judge(@evidence, Skips(@skips, settings.skip_window), timeline)
  ended = match (verdict.outcome, @evidence.stop) {
    (:cut_off(_) | :dropped(_), some(:interrupted(at))) => at
    else => @last_sign
  }

  late_wait = if @wait is some(wait) and wait > settings.late_after { wait } else { none }
  Announcement {
    script: @script,
    verdict,
    queued: @evidence.queued,
    has_begun: @evidence.began is not none,
    at: @at,
    sequence: @sequence,
    ended,
    late_wait,
  }
}
