// The terms that the claims in replay.stet are written in. None of this runs.
part of replay

spec fn Queue.ids(self) -> [Text] { @tracked.map(tracked => tracked.script.id) }

spec fn Queue.times_queued(self, at: Moment, script: Script) -> Int {
  @tracked.count(tracked => tracked.evidence.queued == at and tracked.script == script)
}

// The entry is a skip from after the announcement was queued, and just before it was dropped.
spec fn may_clear(press: Entry, dropped: Announcement, settings: Settings) -> Bool {
  log.is_skip(press.action, settings.skip_keys)
    and dropped.queued < press.at.moment <= dropped.ended
    and dropped.ended - press.at.moment <= settings.skip_window
}

spec fn is_between(entry: Entry, press: Entry, dropped: Announcement) -> Bool {
  press.at.moment <= entry.at.moment < dropped.ended
}

spec fn Queue.skips_at(self, position: Int) -> [Moment] {
  if @tracked.get(position) is some(tracked) { tracked.skips } else { [] }
}

// A word of this id wouldn't be reported, since it has begun or has been reported already.
spec fn Queue.expects_words(self, id: Str) -> Bool {
  @by_id.get(id) is some(position)
    and @tracked.get(position) is some(tracked)
    and (tracked.evidence.began is not none or tracked.evidence.stop is some(:lost))
}

// Each start, word, takeover and interruption that's recorded for the announcement is one that the
// log has.
spec fn Tracked.is_backed_by(self, entries: [Entry]) -> Bool {
  (every step in @evidence.progress {
    any entry in entries {
      log.reports_word(entry.action, @script, step.words) and entry.at.moment == step.at
    }
  })
    and (if @evidence.began is some(began) { log.has_speech_at(entries, began) })
    and (if @overtaken is some(since) { log.has_speech_at(entries, since) })
    and if @evidence.stop is some(:interrupted(at)) {
      any entry in entries {
        log.stops(entry.action, @script)
          and (entry.at.moment == at
            or (@evidence.began is not none
              and at < entry.at.moment
              and log.has_speech_at(entries, at)))
      }
    }
}

// Any start, word, takeover or interruption that it has gained since `earlier` is this event's.
spec fn Tracked.follows(self, earlier: Tracked, action: Action, at: Stamp) -> Bool {
  identical(@script, earlier.script)
    and @evidence.queued == earlier.evidence.queued
    and (every step in @evidence.progress {
      earlier.evidence.progress.has(step)
        or (step.at == at.moment and log.reports_word(action, @script, step.words))
    })
    and (@evidence.began == earlier.evidence.began
      or (earlier.evidence.began is none
        and @evidence.began == at.moment
        and log.is_speech(action)))
    and (if @overtaken is some(since) {
      earlier.overtaken == since or (since == at.moment and log.is_speech(action))
    })
    and if @evidence.stop is some(:interrupted(stopped)) {
      @evidence.stop == earlier.evidence.stop
        or (log.stops(action, @script)
          and (stopped == at.moment
            or (earlier.overtaken == stopped and @evidence.began is not none)))
    }
}

spec fn Queue.skip_count(self) -> Int { @tracked.sum(tracked => tracked.skips.size) }
