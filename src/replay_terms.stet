// The terms that the claims in replay.stet are written in. None of this runs.
part of replay

spec fn Queue.ids(self) -> [Text] { @tracked.map(tracked => tracked.script.id) }

spec fn Queue.times_queued(self, at: Moment, script: Script) -> Int {
  @tracked.count(tracked => tracked.evidence.queued == at and tracked.script == script)
}

// The entry is a skip from after the announcement was queued, and just before it was dropped.
spec fn may_clear(press: Entry, dropped: Announcement, settings: Settings) -> Bool {
  log.is_skip(press.action, settings.skip_keys)
    and dropped.queued < press.at.moment <= dropped.ended
    and dropped.ended - press.at.moment <= settings.skip_window
}

spec fn is_between(entry: Entry, press: Entry, dropped: Announcement) -> Bool {
  press.at.moment <= entry.at.moment < dropped.ended
}

spec fn Queue.skips_at(self, position: Int) -> [Moment] {
  if @tracked.get(position) is some(tracked) { tracked.skips } else { [] }
}

// A word of this id wouldn't be reported, since it has begun or has been reported already.
spec fn Queue.expects_words(self, id: Str) -> Bool {
  @by_id.get(id) is some(position)
    and @tracked.get(position) is some(tracked)
    and (tracked.evidence.began is not none or tracked.evidence.stop is some(:lost))
}

spec fn Queue.skip_count(self) -> Int { @tracked.sum(tracked => tracked.skips.size) }
