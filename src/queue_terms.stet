// The terms that the claims in queue.stet are written in. None of this runs.
part of queue

spec fn Queue.ids(self) -> [Text] { @tracked.map(tracked => tracked.script.id) }

spec fn Queue.times_queued(self, at: Moment, script: Script) -> Int {
  @tracked.count(tracked => tracked.evidence.queued == at and tracked.script == script)
}

spec fn Queue.skips_at(self, position: Int) -> [Moment] {
  if @tracked.get(position) is some(tracked) { tracked.skips } else { [] }
}

// A word of this id wouldn't be reported, since it has begun or has been reported already.
spec fn Queue.expects_words(self, id: Str) -> Bool {
  @by_id.get(id) is some(position)
    and @tracked.get(position) is some(tracked)
    and (tracked.evidence.began is not none or tracked.evidence.stop is some(:lost))
}

spec fn Queue.skip_count(self) -> Int { @tracked.sum(tracked => tracked.skips.size) }
