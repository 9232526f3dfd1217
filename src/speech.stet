// Decides what was heard of one announcement, and how it ended.

// The first `words` words had been spoken in full at this time.
pub data Progress { at: Moment, words: Size }

pub type Stop =
  | interrupted(Moment)
  | lost  // The log lost track of the announcement, as it does at a restart.

// All that the log says about the speaking of one announcement.
pub data Evidence {
  word_count: Size,
  queued: Moment,
  began: Moment? = none,  // This is the first sign of speech.
  progress: List<Progress> = [],
  stop: Stop? = none,
}

pub type Blame = vendor | terminal
pub type Outcome = completed | cut_off(Blame) | dropped(Blame) | unknown

// Speech runs in order, so the words that were heard are always the first ones.
pub data Verdict { outcome: Outcome, words_heard: Size }

// Times at which a skip key was pressed.
pub type Skips { pub readonly times: List<Moment>, pub readonly window: Duration }
  claim @times.is_sorted()

// `window` is the longest that the terminal takes to fall silent after a skip.
pub fn Skips.new(times: [Moment], window: Duration) -> Skips {
  claim result.window == window
  claim every pressed: Moment { result.times.has(pressed) == times.has(pressed) }

  Skips { times: times.sorted(), window }
}

// Only a press that came after `since` can explain the interruption.
fn Skips.explain(self, since: Moment, interrupted: Moment) -> Bool {
  claim result == any pressed in @times {
    since < pressed <= interrupted and interrupted - pressed <= @window
  }

  earlier = @times.partition_point(pressed => pressed <= interrupted)
  latest = @times.get(earlier - 1) else return false
  since < latest and interrupted - latest <= @window
}

// All of a terminal's skips and starts, whichever announcements they were about.
pub type Timeline { pub readonly skips: Skips, pub readonly starts: List<Moment> }
  claim @starts.is_sorted()

pub fn Timeline.new(take skips: Skips, starts: [Moment]) -> Timeline {
  claim result.skips == old skips
  claim every start: Moment { result.starts.has(start) == starts.has(start) }

  Timeline { skips, starts: starts.sorted() }
}

// A skip clears what was already waiting. Once anything starts, the terminal has moved on from it.
pub fn Timeline.is_cleared(self, queued: Moment, dropped: Moment) -> Bool {
  claim result == any pressed in @skips.times {
    queued < pressed <= dropped
      and dropped - pressed <= @skips.window
      and not any start in @starts { pressed <= start < dropped }
  }

  @skips.explain(@undisturbed_since(queued, dropped), dropped)
}

// Returns the last start before the stop, or the queuing if that's later. Only a press that came
// after this can have stopped the announcement.
pub fn Timeline.undisturbed_since(self, queued: Moment, stop: Moment) -> Moment {
  claim every pressed: Moment {
    (result < pressed)
      == (queued < pressed and not any start in @starts { pressed <= start < stop })
  }

  earlier = @starts.partition_point(start => start < stop)
  if @starts.get(earlier - 1) is some(start) { max(queued, start) } else { queued }
}

// A speech engine may go on reporting words after its sound has stopped, so the times decide.
fn Evidence.words_heard(self) -> Size {
  var heard: Size = 0
  for step in @progress {
    if @stop is some(:interrupted(at)) and step.at >= at { continue }
    heard = max(heard, step.words)
  }

  heard
}

// `skips` are the presses from while this announcement had the voice.
pub fn judge(evidence: Evidence, skips: Skips, timeline: Timeline) -> Verdict {
  // A word is heard exactly when it, or a later one, finished before any interruption.
  claim every number in 1..=evidence.word_count {
    (number <= result.words_heard) == any step in evidence.progress {
      step.words >= number and if evidence.stop is some(:interrupted(at)) { step.at < at }
    }
  }

  // The count of words heard is one that the log gave.
  claim result.words_heard == 0 or any step in evidence.progress {
    step.words == result.words_heard and if evidence.stop is some(:interrupted(at)) { step.at < at }
  }

  // Nothing is called completed while a word of it is missing.
  claim (result.outcome is :completed) == (result.words_heard >= evidence.word_count)

  // It's only cut off or dropped if the log has its interruption, and otherwise it's unknown.
  claim if result.outcome is not :completed {
    (result.outcome is :unknown) == (evidence.stop is not some(:interrupted(_)))
  }

  claim if result.outcome is :dropped(blame) {
    evidence.began is none
      and evidence.stop is some(:interrupted(at))
      and (blame is :vendor) == timeline.is_cleared(evidence.queued, at)
  }

  // A cut is the vendor's exactly when they pressed skip during it, just before it stopped.
  claim if result.outcome is :cut_off(blame) {
    evidence.began is some(began)
      and evidence.stop is some(:interrupted(at))
      and (blame is :vendor)
        == any pressed in skips.times { began < pressed <= at and at - pressed <= skips.window }
  }

  words_heard = evidence.words_heard()
  outcome: Outcome = match (evidence.began, evidence.stop) {
    _ if words_heard >= evidence.word_count => :completed
    (_, none | some(:lost)) => :unknown
    (none, some(:interrupted(at))) =>
      :dropped(if timeline.is_cleared(evidence.queued, at) { :vendor } else { :terminal })
    (some(began), some(:interrupted(at))) =>
      :cut_off(if skips.explain(began, at) { :vendor } else { :terminal })
  }

  Verdict { outcome, words_heard }
}
