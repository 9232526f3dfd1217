// Runs one terminal's speech queue, and matches each event to the announcements that it's about.
part queue_terms

import ./conflict { Conflict }
import ./history { KeyPress, times_pressed }
import ./log { Action, Entry, Press, Problem, Script, SkipKeys }
import ./merge
import ./stamp { Stamp }
import ./tracked { Spoken, Tracked }
import ./voice { Voice }

type Queue {
  tracked: List<Tracked> = [],
  by_id: Map<Text, Size> = Map(),
  swept: Size = 0,  // The announcements before this position have met a flush or a restart.
  voice: Voice = Voice(),
  sequence: Size = 0,  // This counts the events so far.
}
  claim every id, position in @by_id {
    position < @tracked.size and @tracked[position].script.id == id
  }

// Announcements are in the order in which they were queued, and keys in order of time.
pub data Gathered { tracked: List<Tracked>, keys: List<KeyPress>, problems: List<Problem> }

pub fn run(entries: [Entry], skip_keys: SkipKeys) -> Gathered {
  proved require log.in_order(entries)

  var queue = Queue {}, keys = List<KeyPress>(), problems = List<Problem>()
  for done, entry in entries {
    invariant queue.ids() == log.queued_ids(entries[..done])
    invariant every at: Moment {
      every script: Script {
        queue.times_queued(at, script) == merge.times(entries[..done], at, :queued(script))
      }
    }

    invariant every at: Moment {
      every press: Press {
        times_pressed(keys, at, press) == merge.times(entries[..done], at, :key(press))
      }
    }

    invariant every j in 0..queue.tracked.size {
      every i in 0..j {
        queue.tracked[i].evidence.queued <= queue.tracked[j].evidence.queued
      }
    }

    invariant every tracked in queue.tracked {
      every later in entries[done..] { tracked.evidence.queued <= later.at.moment }
    }

    invariant history.in_order(keys)
    invariant every key in keys {
      every later in entries[done..] { key.at.moment <= later.at.moment }
    }

    invariant queue.skip_count()
      <= entries[..done].count(earlier => log.is_skip(earlier.action, skip_keys))
    invariant every tracked in queue.tracked {
      every pressed in tracked.skips {
        any earlier in entries {
          log.is_skip(earlier.action, skip_keys) and earlier.at.moment == pressed
        }
      }
    }

    invariant every tracked in queue.tracked { tracked.is_backed_by(entries) }
    invariant every tracked in queue.tracked {
      if tracked.overtaken is some(since) {
        every later in entries[done..] { since <= later.at.moment }
      }
    }

    invariant if problems.is_empty() {
      log.has_every_start(entries, done) and every id: Text {
        if queue.expects_words(id) { log.is_started(entries, done, id) }
      }
    }

    if entry.action is :key(press) { keys.push(KeyPress { at: entry.at, press }) }
    queue.apply(entry.action, entry.at, skip_keys) catch conflict {
      id = entry.action.id() else panic("only an event with an id can conflict")
      problems.push(Problem { origin: entry.origin, reason: "announcement {id} {conflict.text}" })
    }
  }

  Gathered { tracked: queue.tracked, keys, problems }
}

fn Queue.apply(edit self, action: Action, at: Stamp, skip_keys: SkipKeys) {
  claim @ids()
    == if action is :queued(script) { (old self).ids() + [script.id] } else { (old self).ids() }
  claim every queued: Moment {
    every script: Script {
      @times_queued(queued, script)
        == (old self).times_queued(queued, script)
          + Int(at.moment == queued and action == :queued(script))
    }
  }

  // A skip is recorded for the announcement that had the voice, and nothing else is taken for one.
  claim every position, tracked in @tracked {
    tracked.skips
      == (old self).skips_at(position)
        + if log.is_skip(action, skip_keys) and (old @voice).holder_before(at.moment) == position {
          [at.moment]
        } else {
          []
        }
  }

  claim @skip_count() <= (old self).skip_count() + Int(log.is_skip(action, skip_keys))

  // An event adds no word or interruption but its own, and only to an announcement that it's about.
  claim every position, earlier in old @tracked { @tracked[position].follows(earlier, action, at) }
  claim every fresh in @tracked[old @tracked.size..] {
    fresh.is_backed_by([]) and fresh.evidence.queued == at.moment
  }

  // Once a word is talked over, no event makes it heard, until its announcement starts again.
  claim every position, earlier in old @tracked {
    if earlier.hearing is not :clear and not log.starts(action, earlier.script.id) {
      @tracked[position].hearing is not :clear
        and @tracked[position].evidence.progress == earlier.evidence.progress
    }
  }

  // Only its own start gives the voice to an announcement that has begun and ended.
  claim every position, earlier in old @tracked {
    if earlier.evidence.began is not none
        and earlier.end is :last_word | :finished
        and @voice.holder == position {
      (old @voice).holder == position or log.starts(action, earlier.script.id)
    }
  }

  // Unless there's a conflict, a word is only accepted between its id's start and its next queuing.
  claim if succeeds and log.spoken_id(action) is some(id) { (old self).expects_words(id) }
  claim every id: Text {
    if succeeds and @expects_words(id) {
      log.starts(action, id) or ((old self).expects_words(id) and not log.queues(action, id))
    }
  }

  @sequence += 1
  match action {
    :queued(script) => @enqueue(script, at)
    :started(subject) => @start(subject.id, at)
    :word(end) => @advance(end.id, :word(end.number), at)
    :finished(subject) => @finish(subject.id, at)
    :interrupted(subject) => @interrupt(subject.id, at)
    :flushed => @flush(at)
    :restarted => @restart()
    :key(press) => if press.is_skip(skip_keys) { @skip(at.moment) }
  }
}

fn Queue.find(self, id: Str) -> Size { @by_id.get(id) else fail Conflict.never_queued }

// An id may be used again, and then means the newer announcement.
fn Queue.enqueue(edit self, script: Script, at: Stamp) {
  earlier = @by_id.get(script.id)
  @by_id[script.id] = @tracked.size
  @tracked.push(Tracked(script, at, @sequence))
  if earlier is some(position) { @tracked[position].give_up_id() }
}

fn Queue.start(edit self, id: Str, at: Stamp) {
  @pass_voice(@by_id.get(id), at)  // Even an announcement that isn't known takes over the voice.
  @tracked[@find(id)].start(at, @sequence)
}

// A word or a finish implies a start, if none was logged.
fn Queue.advance(edit self, id: Str, spoken: Spoken, at: Stamp) {
  position = @find(id)
  word_count = @tracked[position].evidence.word_count
  words = @tracked[position].words_in(spoken)
  if words > word_count { fail Conflict.word_out_of_range }

  // While another announcement is being spoken, a word is only a late report, and not a return.
  implies_start = @tracked[position].is_waiting()
  resumes = @voice.is_free and @tracked[position].can_resume()
  if implies_start or resumes { @pass_voice(position, at) }
  if words == word_count { @voice.release(position) }

  edit tracked = @tracked[position]
  if resumes { tracked.resume() }
  tracked.advance(spoken, at, @sequence)
  if implies_start { fail Conflict.never_started }
}

fn Queue.finish(edit self, id: Str, at: Stamp) {
  if not @by_id.has(id) { @voice.release(none) }
  @advance(id, :finished, at)
}

fn Queue.pass_voice(edit self, to: Size?, at: Stamp) {
  if @voice.holder is some(holder) { @tracked[holder].set_overtaken(at.moment) }
  if to is some(taker) { @tracked[taker].set_overtaken(none) }
  @voice.pass(to, at.moment)
}

// A press goes to the one announcement that the vendor was hearing, so it can't cut off two.
fn Queue.skip(edit self, pressed: Moment) {
  if @voice.holder_before(pressed) is some(holder) { @tracked[holder].skip(pressed) }
}

fn Queue.interrupt(edit self, id: Str, at: Stamp) {
  @voice.release(@by_id.get(id))
  @tracked[@find(id)].interrupt(at, @sequence)
}

// Interrupts what's being spoken and all that's waiting.
fn Queue.flush(edit self, at: Stamp) {
  for edit tracked in @tracked[@swept..] { tracked.flush(at, @sequence) }
  @swept = @tracked.size
}

// The end of the log may have been lost in a crash, so this doesn't count as an interruption.
fn Queue.restart(edit self) {
  for edit tracked in @tracked[@swept..] { tracked.lose() }
  @swept = @tracked.size
  @by_id = Map()
}
