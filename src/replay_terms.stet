// The terms that the claims in replay.stet are written in. None of this runs.
part of replay

spec fn Queue.ids(self) -> [Text] { @tracked.map(tracked => tracked.script.id) }

spec fn queued_ids(entries: [Entry]) -> [Text] {
  entries.filter_map(entry => if entry.action is :queued(script) { script.id } else { none })
}

// These count the announcements and the key presses that came from this event.
pub spec fn History.times_queued(self, at: Moment, script: Script) -> Int {
  @announcements.count(announcement => announcement.queued == at and announcement.script == script)
}

pub spec fn times_pressed(keys: [KeyPress], at: Moment, press: Press) -> Int {
  keys.count(key => key.at.moment == at and key.press == press)
}

spec fn Queue.times_queued(self, at: Moment, script: Script) -> Int {
  @tracked.count(tracked => tracked.evidence.queued == at and tracked.script == script)
}

pub spec fn in_order(keys: [KeyPress]) -> Bool {
  every j in 0..keys.size {
    every i in 0..j { keys[i].at.moment <= keys[j].at.moment }
  }
}

pub spec fn is_skip(action: Action, skip_keys: SkipKeys) -> Bool {
  action is :key(press) and (press.key == "skip" or skip_keys.has(press.key))
}

// The entry is a skip from after the announcement was queued, and just before it was dropped.
spec fn may_clear(press: Entry, dropped: Announcement, settings: Settings) -> Bool {
  is_skip(press.action, settings.skip_keys)
    and dropped.queued < press.at.moment <= dropped.ended
    and dropped.ended - press.at.moment <= settings.skip_window
}

spec fn is_between(entry: Entry, press: Entry, dropped: Announcement) -> Bool {
  press.at.moment <= entry.at.moment < dropped.ended
}

spec fn Queue.skips_at(self, position: Int) -> [Moment] {
  if @tracked.get(position) is some(tracked) { tracked.skips } else { [] }
}

// The event says that the script's words have finished, up to this one.
spec fn reports_word(action: Action, script: Script, number: Int) -> Bool {
  match action {
    :word(end) => end.id == script.id and end.number == number
    :finished(subject) => subject.id == script.id and script.words().size == number
    else => false
  }
}

spec fn stops(action: Action, script: Script) -> Bool {
  action is :flushed or (action is :interrupted(subject) and subject.id == script.id)
}

spec fn is_speech(action: Action) -> Bool { action is :started(_) | :word(_) | :finished(_) }

spec fn queues(action: Action, id: Str) -> Bool { action is :queued(script) and script.id == id }
spec fn starts(action: Action, id: Str) -> Bool { action is :started(subject) and subject.id == id }

spec fn spoken_id(action: Action) -> Text? {
  match action {
    :word(end) => end.id
    :finished(subject) => subject.id
    else => none
  }
}

// The entries before `end` start this id, and don't queue it again afterward.
spec fn is_started(entries: [Entry], end: Int, id: Str) -> Bool {
  any start, entry in entries {
    start < end and starts(entry.action, id) and every later, other in entries {
      if start < later < end { not queues(other.action, id) }
    }
  }
}

// Each word and finish before `end` is of an announcement that had been started.
spec fn has_every_start(entries: [Entry], end: Int) -> Bool {
  every position, entry in entries {
    if position < end and spoken_id(entry.action) is some(id) { is_started(entries, position, id) }
  }
}

// A word of this id wouldn't be reported, since it has begun or has been reported already.
spec fn Queue.expects_words(self, id: Str) -> Bool {
  @by_id.get(id) is some(position)
    and @tracked.get(position) is some(tracked)
    and (tracked.evidence.began is not none or tracked.evidence.stop is some(:lost))
}

spec fn has_speech_at(entries: [Entry], at: Moment) -> Bool {
  any entry in entries { is_speech(entry.action) and entry.at.moment == at }
}

// Each start, word, takeover and interruption that's recorded for the announcement is one that the
// log has.
spec fn Tracked.is_backed_by(self, entries: [Entry]) -> Bool {
  (every step in @evidence.progress {
    any entry in entries {
      reports_word(entry.action, @script, step.words) and entry.at.moment == step.at
    }
  })
    and (if @evidence.began is some(began) { has_speech_at(entries, began) })
    and (if @overtaken is some(since) { has_speech_at(entries, since) })
    and if @evidence.stop is some(:interrupted(at)) {
      any entry in entries {
        stops(entry.action, @script)
          and (entry.at.moment == at
            or (@evidence.began is not none
              and at < entry.at.moment
              and has_speech_at(entries, at)))
      }
    }
}

// Any start, word, takeover or interruption that it has gained since `earlier` is this event's.
spec fn Tracked.follows(self, earlier: Tracked, action: Action, at: Stamp) -> Bool {
  identical(@script, earlier.script)
    and @evidence.queued == earlier.evidence.queued
    and (every step in @evidence.progress {
      earlier.evidence.progress.has(step)
        or (step.at == at.moment and reports_word(action, @script, step.words))
    })
    and (@evidence.began == earlier.evidence.began
      or (earlier.evidence.began is none and @evidence.began == at.moment and is_speech(action)))
    and (if @overtaken is some(since) {
      earlier.overtaken == since or (since == at.moment and is_speech(action))
    })
    and if @evidence.stop is some(:interrupted(stopped)) {
      @evidence.stop == earlier.evidence.stop
        or (stops(action, @script)
          and (stopped == at.moment
            or (earlier.overtaken == stopped and @evidence.began is not none)))
    }
}

spec fn Queue.skip_count(self) -> Int { @tracked.sum(tracked => tracked.skips.size) }
