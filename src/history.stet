// What was reconstructed of one terminal, which is all that the report's sections are written from.
import ./log { Press, Problem, Script }
import ./speech { Verdict }
import ./stamp { Stamp }

// Announcements are in the order in which they were queued, and keys in order of time.
pub type History {
  pub readonly announcements: List<Announcement>,
  pub readonly keys: List<KeyPress>,
  pub readonly problems: List<Problem>,
}
  claim in_order(@keys)
  claim every announcement in @announcements { agrees_with_ranking(announcement) }

pub fn History.new(
  take announcements: List<Announcement>,
  take keys: List<KeyPress>,
  take problems: List<Problem>,
) -> History {
  proved require in_order(keys)
  proved require every announcement in announcements { agrees_with_ranking(announcement) }

  History { announcements, keys, problems }
}

// These count the announcements and the key presses that came from this event.
pub spec fn History.times_queued(self, at: Moment, script: Script) -> Int {
  @announcements.count(announcement => announcement.queued == at and announcement.script == script)
}

pub spec fn times_pressed(keys: [KeyPress], at: Moment, press: Press) -> Int {
  keys.count(key => key.at.moment == at and key.press == press)
}

pub data KeyPress { at: Stamp, press: Press }

pub spec fn in_order(keys: [KeyPress]) -> Bool {
  every j in 0..keys.size {
    every i in 0..j { keys[i].at.moment <= keys[j].at.moment }
  }
}

pub data Announcement {
  script: Script,
  verdict: Verdict,
  queued: Moment,
  has_begun: Bool,
  at: Stamp,  // This is when it began, or else when it was dropped, or else when it was queued.
  sequence: Size,  // This is the position of the event that `at` came from, so it orders ties too.
  ended: Moment,  // This is when it was cut off or dropped, or else the last that's known of it.
  late_wait: Duration?,  // This is its whole wait in the queue, if that was too long.
  loss: Loss? = none,  // Only an announcement that the ranking counts has this.
}

// Returns the labels of the important parts that weren't heard in full.
pub fn Announcement.missed_labels(self) -> List<Text> {
  claim every label: Text {
    result.has(label)
      == (@script.important.get(label) is some(numbers)
        and any number in numbers { number > @verdict.words_heard })
  }

  claim every j in 0..result.size {
    every i in 0..j { result[i] != result[j] }
  }

  @script.important.filter_map((label, numbers) => {
    if numbers.any(number => number > @verdict.words_heard) { label } else { none }
  })
}

// A loss is an announcement that the terminal cut off or dropped, with an important word missing.
pub spec fn counts_as_loss(announcement: Announcement) -> Bool {
  announcement.verdict.outcome is :cut_off(:terminal) | :dropped(:terminal)
    and any _, numbers in announcement.script.important {
      any number in numbers { number > announcement.verdict.words_heard }
    }
}

// It has a cause and a recovery exactly when the ranking counts it.
pub spec fn agrees_with_ranking(announcement: Announcement) -> Bool {
  (announcement.loss is not none) == counts_as_loss(announcement)
}

pub data Loss { cause: Cause, recovery: Recovery }

pub type Cause = key(Text) | prompt(Text) | unexplained

pub Cause is Shown {
  fn text(self) -> Text {
    match self {
      :key(name) => "key {name}"
      :prompt(name) => "prompt {name}"
      :unexplained => "unexplained"
    }
  }
}

pub type Recovery =
  | recovered(retry: Text)  // This is the id of the first retry that recovers it.
  | unknown
  | not_recovered

pub Recovery is Shown {
  fn text(self) -> Text {
    match self {
      :recovered(retry) => "recovered by {retry}"
      :unknown => "recovery unknown"
      :not_recovered => "not recovered"
    }
  }
}
