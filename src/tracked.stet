// Follows one announcement through the log: what was said of it, and how much of that could be
// heard.
import ./conflict { Conflict }
import ./log { Action, Entry, Script }
import ./speech { Evidence, Progress }
import ./stamp { Stamp }

// What the log has said of an announcement's end, whether or not that could be heard.
pub type End =
  | pending
  | last_word  // From here on, only a start gives it the voice again.
  | finished   // Besides that, a flush spares it if all its words were audible.
  | undone     // It started again since, so it can go on, but its id is free to be used again.

// Whether the words that the log goes on to report could be heard.
pub type Hearing =
  | clear
  | talked_over  // A word that hadn't been audible ended while another had the voice.
  | broken       // It then went on past that word, so the log can't say what the vendor made of it.

// How far a line of the log says that an announcement has been spoken.
pub type Spoken = word(Size) | finished

// An announcement whose events are still being gathered.
pub type Tracked {
  pub readonly script: Script,
  pub readonly evidence: Evidence,
  pub readonly at: Stamp,
  pub readonly sequence: Size,
  pub readonly last_sign: Moment,
  pub readonly wait: Duration? = none,  // This stays none if the log doesn't have the start.
  // A skip was pressed at these times, while it had the voice.
  pub readonly skips: List<Moment> = [],
  // Another took the voice from it then, and it hasn't had it since.
  pub readonly overtaken: Moment? = none,
  pub readonly end: End = :pending,
  pub readonly hearing: Hearing = :clear,
}
  claim @evidence.word_count == @script.words().size
  claim if @evidence.began is some(began) { @at.moment == began }
  claim if @wait is some(wait) {
    @evidence.began is some(began) and wait == began - @evidence.queued
  }
  claim if @overtaken is not none or @hearing is not :clear { @evidence.began is not none }

pub fn Tracked.new(script: Script, at: Stamp, sequence: Size) -> Tracked {
  evidence = Evidence { word_count: script.words().size, queued: at.moment }
  Tracked { script, evidence, at, sequence, last_sign: at.moment }
}

// A start is a new chance to hear what was missed. It undoes an end that couldn't be heard, and a
// talking-over that the announcement hasn't gone on past.
fn Tracked.start_afresh(edit self) {
  if @end is not :pending and not @is_all_audible() { @end = :undone }
  if @hearing is :talked_over { @hearing = :clear }
}

// Records what the line says, and then how much of that could be heard.
pub fn Tracked.advance(edit self, spoken: Spoken, at: Stamp, sequence: Size) {
  @speak(at, sequence)
  @end = match spoken {
    :finished => :finished
    :word(number) if number == @evidence.word_count and @end is not :finished => :last_word
    :word(_) => @end
  }

  @hear(@words_in(spoken), at.moment)
}

// Progress stands for all the words up to it, so there can be none past one that was talked over.
fn Tracked.hear(edit self, words: Size, at: Moment) {
  if words <= @words_audible() or @hearing is not :clear or @evidence.stop is some(:lost) { return }
  if @is_silenced(at) {
    @hearing = :talked_over
  } else {
    @evidence.progress.push(Progress { at, words })
  }
}

// It has the voice back without a new start.
pub fn Tracked.resume(edit self) {
  if @hearing is :talked_over { @hearing = :broken }
}

pub fn Tracked.can_resume(self) -> Bool { @evidence.stop is none and @end is :pending | :undone }

pub fn Tracked.is_waiting(self) -> Bool { @evidence.stop is none and @evidence.began is none }

pub fn Tracked.words_in(self, spoken: Spoken) -> Size {
  match spoken {
    :word(number) => number
    :finished => @evidence.word_count
  }
}

// These words weren't talked over. They were heard too, unless an interruption came first.
fn Tracked.words_audible(self) -> Size { @evidence.progress.last()?.words else 0 }

fn Tracked.is_all_audible(self) -> Bool { @words_audible() >= @evidence.word_count }

// One announcement often ends at the very instant that the next begins, so that instant is shared.
fn Tracked.is_silenced(self, at: Moment) -> Bool { @overtaken is some(since) and since < at }

pub fn Tracked.start(edit self, at: Stamp, sequence: Size) {
  is_again = @evidence.began is not none
  @start_afresh()
  @speak(at, sequence)
  if is_again { fail Conflict.started_twice }
  if @evidence.stop is none { @wait = at.moment - @evidence.queued }
}

fn Tracked.speak(edit self, at: Stamp, sequence: Size) {
  if @evidence.stop is none {
    if @evidence.began is none {
      (@evidence.began, @at, @sequence) = (at.moment, at, sequence)
    }

    @last_sign = at.moment
  } else if @evidence.began is none and @evidence.stop is some(:interrupted(_)) {
    @evidence.stop = :lost
    fail Conflict.spoken_after_drop
  }
}

// Its id has been queued again, so no later event can be about it.
pub fn Tracked.give_up_id(edit self) {
  is_unended = @evidence.stop is none and @end is :pending
  @lose()
  if is_unended { fail Conflict.queued_twice }
}

// Only the first interruption counts. It may be logged well after a takeover, or even after a
// flush, but the sound stopped at the takeover.
pub fn Tracked.interrupt(edit self, at: Stamp, sequence: Size) {
  if @hearing is :broken {
    @lose()
  } else if @overtaken is some(since) and not @is_all_audible() {
    @evidence.stop = :interrupted(since)
  } else if @evidence.stop is none {
    @evidence.stop = :interrupted(at.moment)
    if @evidence.began is none { (@at, @sequence, @last_sign) = (at, sequence, at.moment) }
  }
}

pub fn Tracked.flush(edit self, at: Stamp, sequence: Size) {
  if @evidence.stop is not none { return }

  // It finished first. It gets no stop, since an interruption at this instant still cuts it off.
  if @end is :finished and @is_all_audible() { return }

  // One that was silenced had already ended, in a way that the log hasn't shown.
  if @is_silenced(at.moment) { @lose() } else { @interrupt(at, sequence) }
}

pub fn Tracked.skip(edit self, pressed: Moment) { @skips.push(pressed) }

// Who has the voice only matters to it from when it begins until it stops.
pub fn Tracked.set_overtaken(edit self, since: Moment?) {
  if @evidence.began is not none and @evidence.stop is none { @overtaken = since }
}

pub fn Tracked.lose(edit self) {
  if @evidence.stop is none { @evidence.stop = :lost }
}

// Each start, word, takeover and interruption that's recorded for the announcement is one that the
// log has.
pub spec fn Tracked.is_backed_by(self, entries: [Entry]) -> Bool {
  (every step in @evidence.progress {
    any entry in entries {
      log.reports_word(entry.action, @script, step.words) and entry.at.moment == step.at
    }
  })
    and (if @evidence.began is some(began) { log.has_speech_at(entries, began) })
    and (if @overtaken is some(since) { log.has_speech_at(entries, since) })
    and if @evidence.stop is some(:interrupted(at)) {
      any entry in entries {
        log.stops(entry.action, @script)
          and (entry.at.moment == at
            or (@evidence.began is not none
              and at < entry.at.moment
              and log.has_speech_at(entries, at)))
      }
    }
}

// Any start, word, takeover or interruption that it has gained since `earlier` is this event's.
pub spec fn Tracked.follows(self, earlier: Tracked, action: Action, at: Stamp) -> Bool {
  identical(@script, earlier.script)
    and @evidence.queued == earlier.evidence.queued
    and (every step in @evidence.progress {
      earlier.evidence.progress.has(step)
        or (step.at == at.moment and log.reports_word(action, @script, step.words))
    })
    and (@evidence.began == earlier.evidence.began
      or (earlier.evidence.began is none
        and @evidence.began == at.moment
        and log.is_speech(action)))
    and (if @overtaken is some(since) {
      earlier.overtaken == since or (since == at.moment and log.is_speech(action))
    })
    and if @evidence.stop is some(:interrupted(stopped)) {
      @evidence.stop == earlier.evidence.stop
        or (log.stops(action, @script)
          and (stopped == at.moment
            or (earlier.overtaken == stopped and @evidence.began is not none)))
    }
}
