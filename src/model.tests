// Checks the rebuilt queue on logs of any events in any order, with ties and contradictions. The
// model keeps no queue. It reads the whole log again for each announcement.
import ./speech { Outcome }
import ./story

type Id = a | b | c

// Every announcement has three words, so a fourth is out of range.
type Word = Int where 1 <= it <= 4

type Event =
  | queued(Id)
  | started(Id)
  | word(Id, Word)
  | finished(Id)
  | interrupted(Id)
  | flushed
  | restarted
  | skip
  | repeat

// These add up to either side of the skip window and of the longest wait.
table Pause | ms: Int {
  tie       | 0
  tick      | 1
  short     | 250
  window    | 500
  long      | 1750
}

data Line { at: Int, event: Event }

data Told { outcome: Outcome, words_heard: Int, is_late: Bool }

// Each id is queued first, or most events would be about nothing.
fn log_of(steps: [(Pause, Event)]) -> List<Line> {
  var lines = Id.all.map(id => Line { at: 0, event: :queued(id) }), at = 0
  for (pause, event) in steps {
    at += pause.ms
    lines.push(Line { at, event })
  }

  lines
}

fn Line.text(self) -> Text {
  match @event {
    :queued(id) => "{@at} queued {id}"
    :started(id) => "{@at} started {id}"
    :word(id, number) => "{@at} word {id} {number}"
    :finished(id) => "{@at} finished {id}"
    :interrupted(id) => "{@at} interrupted {id}"
    :flushed | :restarted => "{@at} {@event}"
    :skip | :repeat => "{@at} key {@event}"
  }
}

fn replayed(lines: [Line]) -> List<Told> {
  story.history(lines.map(line => line.text()).join("; ")).announcements.map(found => Told {
    outcome: found.verdict.outcome,
    words_heard: found.verdict.words_heard,
    is_late: found.late_wait is not none,
  })
}

// Returns how many words are done, if this line shows that `id` is being spoken.
fn Line.speech(self, id: Id) -> Int? {
  match @event {
    :started(other) if other == id => 0
    :word(other, number) if other == id and number <= 3 => number
    :finished(other) if other == id => 3
    else => none
  }
}

fn Line.stops(self, id: Id) -> Bool { @event == :flushed or @event == :interrupted(id) }

fn most_words(lines: [Line], id: Id) -> Int {
  lines.filter_map(line => line.speech(id)).max() else 0
}

// A line takes over the voice if it's a start, or is progress of something that hadn't begun.
fn takes_over(lines: [Line], position: Size) -> Bool {
  if lines[position].event is :started(_) { return true }
  Id.all.any(id => {
    if lines[position].speech(id) is none { return false }
    queued = lines[..position].find_last_where(line => line.event == :queued(id)) else return false
    since = lines[queued..position]
    stop = since.find_where(line => line.stops(id)) else since.size
    not since.any(line => line.event == :restarted)
      and since[..stop].all(line => line.speech(id) is none)
  })
}

fn model(lines: [Line], queued: Size, id: Id) -> Told {
  rest = lines[queued + 1..]
  end = rest.find_where(line => line.event == :queued(id) or line.event == :restarted)
  life = rest[..end else rest.size]
  stop = life.find_where(line => line.stops(id))
  open = life[..stop else life.size]
  first = open.first_where(line => line.speech(id) is not none)
  is_late = first is some(line) and line.event is :started(_) and line.at - lines[queued].at > 2000

  unexplained = Told {
    outcome: if most_words(open, id) == 3 { :completed } else { :unknown },
    words_heard: most_words(open, id),
    is_late,
  }

  stop_position = stop else return unexplained
  last = open.find_last_where(line => line.speech(id) is not none) else {
    if life.any(line => line.speech(id) is not none) { return unexplained }
    return Told { outcome: :dropped, words_heard: 0, is_late }
  }

  if life[stop_position].event == :flushed {
    for i in last + 1..stop_position {
      if takes_over(lines, queued + 1 + i) { return unexplained }
    }
  }

  began = first?.at else panic("what has a last sign of speech has a first")
  stopped = life[stop_position].at
  words_heard = most_words(life.filter(line => line.at < stopped), id)
  is_skipped = lines.any(line => {
    line.event == :skip and line.at > began and 0 <= stopped - line.at <= 500
  })

  cause: speech.Cause = if is_skipped { :vendor } else { :terminal }
  Told {
    outcome: if words_heard == 3 { :completed } else { :cut_off(cause) },
    words_heard,
    is_late,
  }
}

test "the queue agrees with a model that reads the log for each announcement" (
  steps: List<(Pause, Event)>,
) {
  lines = log_of(steps)
  var expected = List<Told>()
  for position, line in lines {
    if line.event is :queued(id) { expected.push(model(lines, position, id)) }
  }

  expect replayed(lines) == expected
}

test "keys change only who gets the blame, and with no keys the vendor gets none" (
  steps: List<(Pause, Event)>,
) {
  lines = log_of(steps)
  all_on_terminal = replayed(lines).map(told => Told {
    ..told,
    outcome: if told.outcome is :cut_off(_) { :cut_off(:terminal) } else { told.outcome },
  })

  expect replayed(lines.filter(line => line.event is not :skip | :repeat)) == all_on_terminal
}

test "a log that breaks off before any interruption has nothing cut off or dropped" (
  steps: List<(Pause, Event)>,
) {
  lines = log_of(steps)
  end = lines.find_where(line => line.event is :flushed | :interrupted(_)) else lines.size
  expect replayed(lines[..end]).all(told => told.outcome is :completed | :unknown)
}
