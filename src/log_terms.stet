// The terms in which claims speak of a log's events. None of this runs.
part of log

pub spec fn in_order(entries: [Entry]) -> Bool {
  every j in 0..entries.size {
    every i in 0..j { entries[i].at.moment <= entries[j].at.moment }
  }
}

pub spec fn is_skip(action: Action, skip_keys: SkipKeys) -> Bool {
  action is :key(press) and (press.key == "skip" or skip_keys.has(press.key))
}

pub spec fn queued_ids(entries: [Entry]) -> [Text] {
  entries.filter_map(entry => if entry.action is :queued(script) { script.id } else { none })
}

// The event says that the script's words have finished, up to this one.
pub spec fn reports_word(action: Action, script: Script, number: Int) -> Bool {
  match action {
    :word(end) => end.id == script.id and end.number == number
    :finished(subject) => subject.id == script.id and script.words().size == number
    else => false
  }
}

pub spec fn stops(action: Action, script: Script) -> Bool {
  action is :flushed or (action is :interrupted(subject) and subject.id == script.id)
}

pub spec fn is_speech(action: Action) -> Bool { action is :started(_) | :word(_) | :finished(_) }

pub spec fn queues(action: Action, id: Str) -> Bool {
  action is :queued(script) and script.id == id
}

pub spec fn starts(action: Action, id: Str) -> Bool {
  action is :started(subject) and subject.id == id
}

pub spec fn spoken_id(action: Action) -> Text? {
  match action {
    :word(end) => end.id
    :finished(subject) => subject.id
    else => none
  }
}

// The entries before `end` start this id, and don't queue it again afterward.
pub spec fn is_started(entries: [Entry], end: Int, id: Str) -> Bool {
  any start, entry in entries {
    start < end and starts(entry.action, id) and every later, other in entries {
      if start < later < end { not queues(other.action, id) }
    }
  }
}

// Each word and finish before `end` is of an announcement that had been started.
pub spec fn has_every_start(entries: [Entry], end: Int) -> Bool {
  every position, entry in entries {
    if position < end and spoken_id(entry.action) is some(id) { is_started(entries, position, id) }
  }
}

pub spec fn has_speech_at(entries: [Entry], at: Moment) -> Bool {
  any entry in entries { is_speech(entry.action) and entry.at.moment == at }
}
