// Checks the rebuilt queue on logs of any events in any order, with ties and contradictions. The
// model keeps no queue. It reads the whole log again for each announcement.
import random
import ./history { History }
import ./speech { Outcome }
import ./story

type Id = a | b | c

// Every announcement has three words, so a fourth is out of range.
type Word = Int where 1 <= it <= 4

type Event =
  | queued(Id)
  | started(Id)
  | word(Id, Word)
  | finished(Id)
  | interrupted(Id)
  | flushed
  | restarted
  | skip
  | next  // This key is named as another skip.
  | repeat

// These add up to either side of the skip window and of the longest wait.
table Pause | ms: Int {
  tie       | 0
  tick      | 1
  short     | 250
  window    | 500
  long      | 1750
}

data Line { at: Int, event: Event }

data Told { outcome: Outcome, words_heard: Int, is_late: Bool }

// Each id is queued first, or most events would be about nothing.
fn log_of(steps: [(Pause, Event)]) -> List<Line> {
  var lines = Id.all.map(id => Line { at: 0, event: :queued(id) }), at = 0
  for (pause, event) in steps {
    at += pause.ms
    lines.push(Line { at, event })
  }

  lines
}

fn Line.text(self) -> Text {
  match @event {
    :queued(id) => "{@at} queued {id}"
    :started(id) => "{@at} started {id}"
    :word(id, number) => "{@at} word {id} {number}"
    :finished(id) => "{@at} finished {id}"
    :interrupted(id) => "{@at} interrupted {id}"
    :flushed | :restarted => "{@at} {@event}"
    :skip | :next | :repeat => "{@at} key {@event}"
  }
}

fn history_of(lines: [Line]) -> History {
  story.history_of(lines.map(line => line.text()).join("; "), ["next"])
}

fn replayed(lines: [Line]) -> List<Told> {
  history_of(lines).announcements.map(found => Told {
    outcome: found.verdict.outcome,
    words_heard: found.verdict.words_heard,
    is_late: found.late_wait is not none,
  })
}

// Returns how many words are done, if this line shows that `id` is being spoken.
fn Line.speech(self, id: Id) -> Int? {
  match @event {
    :started(other) if other == id => 0
    :word(other, number) if other == id and number <= 3 => number
    :finished(other) if other == id => 3
    else => none
  }
}

fn Line.stops(self, id: Id) -> Bool { @event == :flushed or @event == :interrupted(id) }

fn most_words(lines: [Line], id: Id) -> Int {
  lines.filter_map(line => line.speech(id)).max() else 0
}

// Returns the line that queued what `id` means at this position, unless a restart has forgotten it.
fn meaning(lines: [Line], position: Size, id: Id) -> Size? {
  last = try lines[..position].find_last_where(line => {
    line.event == :queued(id) or line.event == :restarted
  })

  if lines[last].event == :restarted { none } else { last }
}

// At this line, an announcement took the voice. It's known by the line that queued it, if any.
data Turn { position: Size, id: Id, queued: Size? }

// Says whether a line before `end` has the last word or the interruption of the turn's speaker.
fn Turn.is_over(self, lines: [Line], end: Size) -> Bool {
  for position in @position..end {
    line = lines[position]
    is_end = line.speech(@id) == 3 or line.event == :interrupted(@id)
    if is_end and @queued is not none and meaning(lines, position, @id) == @queued { return true }

    // Speakers that were never queued aren't told apart.
    if @queued is none
        and line.event is :finished(id) | :interrupted(id)
        and meaning(lines, position, id) is none {
      return true
    }
  }

  false
}

// A start takes the voice. So does progress of something that's still open, if it hadn't begun, or
// if the latest turn is over and its own end hasn't been logged.
fn turns_in(lines: [Line]) -> List<Turn> {
  var turns = List<Turn>()
  for position, line in lines {
    id = Id.all.first_where(id => line.speech(id) is not none) else continue
    turn = Turn { position, id, queued: meaning(lines, position, id) }
    if line.event is not :started(_) {
      queued = turn.queued else continue
      since = lines[queued..position]
      if since.any(earlier => earlier.stops(id)) { continue }
      has_begun = since.any(earlier => earlier.speech(id) is not none)
      resumes = turns.last() is some(latest) and latest.is_over(lines, position)
      if has_begun and not resumes { continue }
      if most_words(attempt(lines, turns, queued, id, position), id) == 3 { continue }
    }

    turns.push(turn)
  }

  turns
}

// Returns when an announcement lost the voice, if it's without it at this line.
fn lost_voice(lines: [Line], turns: [Turn], queued: Size, position: Int) -> Int? {
  own = try turns.find_last_where(turn => turn.position <= position and turn.queued == queued)
  next = try turns.get(own + 1)
  if next.position <= position { lines[next.position].at } else { none }
}

// Says whether another announcement has had the voice since before this line's instant.
fn is_silenced(lines: [Line], turns: [Turn], queued: Size, position: Int) -> Bool {
  lost_voice(lines, turns, queued, position) is some(lost) and lost < lines[position].at
}

fn unsilenced_lines(lines: [Line], turns: [Turn], queued: Size, end: Int) -> List<Line> {
  var found = List<Line>()
  for position in queued..end {
    if not is_silenced(lines, turns, queued, position) { found.push(lines[position]) }
  }

  found
}

// Returns the first line before `end` at which an announcement had the voice back, with a word that
// was talked over since it last started.
fn first_break(lines: [Line], turns: [Turn], queued: Size, end: Int) -> Int? {
  for turn in turns {
    if turn.queued != queued or turn.position >= end { continue }
    for position in reverse queued..=turn.position {
      if lines[position].event == :started(turn.id) { break }
      words = lines[position].speech(turn.id) else continue
      if is_silenced(lines, turns, queued, position)
          and words > most_words(unsilenced_lines(lines, turns, queued, position), turn.id) {
        return turn.position
      }
    }
  }

  none
}

// Returns the lines before `end` at which an announcement could be heard.
fn audible_lines(lines: [Line], turns: [Turn], queued: Size, end: Int) -> List<Line> {
  unsilenced_lines(lines, turns, queued, first_break(lines, turns, queued, end) else end)
}

// Returns the lines before `end`, from the last start at which it hadn't yet been heard in full.
fn attempt(lines: [Line], turns: [Turn], queued: Size, id: Id, end: Int) -> [Line] {
  for position in reverse queued..end {
    if lines[position].event == :started(id)
        and most_words(audible_lines(lines, turns, queued, position), id) < 3 {
      return lines[position..end]
    }
  }

  lines[queued..end]
}

// Says whether the line is the first sign of speech of an announcement that was still waiting.
fn ends_wait(lines: [Line], position: Size) -> Bool {
  Id.all.any(id => {
    lines[position].speech(id) is not none
      and meaning(lines, position, id) is some(queued)
      and lines[queued..position].all(line => line.speech(id) is none and not line.stops(id))
  })
}

fn blame_for_drop(lines: [Line], queued_at: Int, dropped_at: Int) -> speech.Blame {
  for press in lines {
    if press.event is not :skip | :next or press.at <= queued_at { continue }
    if not (0 <= dropped_at - press.at <= 500) { continue }
    var has_started = false
    for position, line in lines {
      if press.at <= line.at < dropped_at
          and (line.event is :started(_) or ends_wait(lines, position)) {
        has_started = true
      }
    }

    if not has_started { return :vendor }
  }

  :terminal
}

// What's told of an announcement if no interruption counts for it.
fn uninterrupted(words_heard: Int, is_late: Bool) -> Told {
  Told { outcome: if words_heard == 3 { :completed } else { :unknown }, words_heard, is_late }
}

// Returns the lines after `queued` in which `id` still means that announcement.
fn life_of(lines: [Line], queued: Size, id: Id) -> [Line] {
  rest = lines[queued + 1..]
  end = rest.find_where(line => line.event == :queued(id) or line.event == :restarted)
  rest[..end else rest.size]
}

// Returns where in its life an announcement is first stopped. A flush passes over one that has
// finished.
fn first_stop(lines: [Line], turns: [Turn], queued: Size, id: Id) -> Size? {
  for i, line in life_of(lines, queued, id) {
    position = queued + 1 + i
    is_spared = line.event == :flushed
      and attempt(lines, turns, queued, id, position).any(own => own.event == :finished(id))
      and most_words(audible_lines(lines, turns, queued, position), id) == 3
    if line.stops(id) and not is_spared { return i }
  }

  none
}

fn model(lines: [Line], turns: [Turn], queued: Size, id: Id) -> Told {
  life = life_of(lines, queued, id)
  stop = first_stop(lines, turns, queued, id)
  open = life[..stop else life.size]
  first = open.first_where(line => line.speech(id) is not none)
  is_late = first is some(line) and line.event is :started(_) and line.at - lines[queued].at > 2000

  end = queued + 1 + open.size
  audible = audible_lines(lines, turns, queued, end)
  if first_break(lines, turns, queued, end) is not none {
    return uninterrupted(most_words(audible, id), is_late)
  }

  stop_position = stop else return uninterrupted(most_words(audible, id), is_late)
  if first is none {
    if life.any(line => line.speech(id) is not none) { return uninterrupted(0, is_late) }
    blame = blame_for_drop(lines, lines[queued].at, life[stop_position].at)
    return Told { outcome: :dropped(blame), words_heard: 0, is_late }
  }

  logged = life[stop_position].at
  fell_silent = lost_voice(lines, turns, queued, queued + 1 + stop_position) else logged
  if fell_silent < logged {
    spoken = most_words(audible, id)
    is_named = life.any(line => line.event == :interrupted(id))
    if spoken == 3 or not is_named { return uninterrupted(spoken, is_late) }
  }

  words_heard = most_words(audible.filter(line => line.at < fell_silent), id)
  is_skipped = lines.any(line => {
    line.event is :skip | :next
      and 0 <= fell_silent - line.at <= 500
      and turns.last_where(turn => lines[turn.position].at < line.at) is some(heard)
      and heard.queued == queued
  })

  blame: speech.Blame = if is_skipped { :vendor } else { :terminal }
  Told {
    outcome: if words_heard == 3 { :completed } else { :cut_off(blame) },
    words_heard,
    is_late,
  }
}

fn modeled(lines: [Line]) -> List<Told> {
  turns = turns_in(lines)
  var told = List<Told>()
  for position, line in lines {
    if line.event is :queued(id) { told.push(model(lines, turns, position, id)) }
  }

  told
}

test "the queue agrees with a model that reads the log for each announcement" (
  steps: List<(Pause, Event)>,
) {
  lines = log_of(steps)
  expect replayed(lines) == modeled(lines)
}

test "keys change only who gets the blame, and with no keys the vendor gets none" (
  steps: List<(Pause, Event)>,
) {
  lines = log_of(steps)
  all_on_terminal = replayed(lines).map(told => Told {
    ..told,
    outcome: match told.outcome {
      :cut_off(_) => :cut_off(:terminal)
      :dropped(_) => :dropped(:terminal)
      :completed | :unknown => told.outcome
    },
  })

  expect replayed(lines.filter(line => line.event is not :skip | :next | :repeat))
    == all_on_terminal
}

test "a log that breaks off before any interruption has nothing cut off or dropped" (
  steps: List<(Pause, Event)>,
) {
  lines = log_of(steps)
  end = lines.find_where(line => line.event is :flushed | :interrupted(_)) else lines.size
  expect replayed(lines[..end]).all(told => told.outcome is :completed | :unknown)
}

// Generated logs seldom have two announcements that compete for the voice, so these are tried in
// every order, while a is being spoken.
const rivals: List<Event> = [
  :started(:b),
  :word(:a, 2),
  :word(:b, 1),
  :finished(:b),
  :interrupted(:a),
  :interrupted(:b),
  :flushed,
  :skip,
]

fn check_rivals(steps: [(Pause, Event)], more: Int) {
  lines = log_of(steps)
  told = replayed(lines)
  expect told == modeled(lines)
  expect told.count(one => one.outcome == :cut_off(:vendor))
    <= lines.count(line => line.event == :skip)

  if more == 0 { return }
  for event in rivals {
    // With no pause, what was logged first is easily taken to have happened first.
    for pause in [Pause.tie, :tick] { check_rivals(steps + [(pause, event)], more - 1) }
  }
}

test "two announcements compete for the voice, in every order" {
  set_time_limit(120s)
  check_rivals([(:tick, :started(:a)), (:tick, each(:started(:b), :skip))], 4)
}

fn draw_event(edit rng: random.Rng) -> Event {
  id = [Id.a, :a, :a, :b, :b, :c][rng.below(6)]
  match rng.below(20) {
    0..=2 => :started(id)
    3..=11 => :word(id, rng.below(3) + 1)
    12..=15 => :finished(id)
    16..=17 => :interrupted(id)
    18 => :skip
    else => :flushed
  }
}

// In each, b takes over from a. They're long enough for the voice to change hands several times.
fn contests(seed: u64) -> List<List<Line>> {
  var rng = random.new(seed)
  List.filled_by(5000, _ => {
    var steps: List<(Pause, Event)> = [(:tick, :started(:a)), (:tick, :started(:b))]
    for _ in 0..rng.below(16) {
      steps.push(([Pause.tie, :tick][rng.below(2)], draw_event(edit rng)))
    }

    log_of(steps)
  })
}

test "long contests for the voice agree with the model" {
  set_time_limit(120s)
  for lines in contests(each(1, 2, 3, 4, 5, 6)) { expect replayed(lines) == modeled(lines) }
}

test "a word that's logged after its announcement's end changes nothing" {
  set_time_limit(120s)
  for lines in contests(each(1, 2)) {
    var on_time = List<Line>()
    for line in lines {
      if line.event is :word(id, _) {
        start = on_time.find_last_where(earlier => earlier.event == :started(id)) else 0
        if most_words(on_time[start..], id) == 3 { continue }
      }

      on_time.push(line)
    }

    expect replayed(lines) == replayed(on_time)
  }
}

// These are tried in every order while a is being spoken, b is waiting, and c hasn't been queued.
const around_a_drop: List<Event> = [
  :skip,
  :flushed,
  :interrupted(:b),
  :queued(:c),
  :started(:c),
  :word(:c, 1),
  :word(:a, 1),
]

fn check_drops(steps: [(Pause, Event)], more: Int) {
  lines = log_of(steps)
  expect replayed(lines) == modeled(lines)

  if more == 0 { return }
  for event in around_a_drop {
    for pause in [Pause.tie, :window] { check_drops(steps + [(pause, event)], more - 1) }
  }
}

test "a skip, a start and a drop come in every order" {
  set_time_limit(120s)
  opening: List<Event> = [:restarted, :queued(:a), :queued(:b), :started(:a)]
  check_drops(opening.map(event => (Pause.tick, event)), 4)
}

// Says whether a line contradicts those before it, or speaks of what they never queued or started.
fn is_unusable(lines: [Line], position: Size) -> Bool {
  event = lines[position].event
  id = match event {
    :queued(id) | :started(id) | :word(id, _) | :finished(id) | :interrupted(id) => id
    else => return false
  }

  queued = meaning(lines, position, id) else return event is not :queued(_)
  since = lines[queued..position]
  stop = since.find_where(line => line.stops(id))
  has_begun = since[..stop else since.size].any(line => line.speech(id) is not none)

  // Speech after a drop is reported at its first line.
  undoes_drop = stop is not none and since.all(line => line.speech(id) is none)
  match event {
    :queued(_) => stop is none and most_words(since, id) < 3
    :started(_) => has_begun or undoes_drop
    :word(_, 4) => true
    :word(_, _) | :finished(_) => undoes_drop or ends_wait(lines, position)
    else => false
  }
}

test "a line is reported exactly when it contradicts the log" (steps: List<(Pause, Event)>) {
  lines = log_of(steps)
  reported = history_of(lines).problems.map(problem => problem.origin.line - 1)
  expect reported == List.filled_by(lines.size, i => i).filter(i => is_unusable(lines, i))
}

// These times decide where an announcement is in the transcript, and which episode it's linked to.
test "an announcement is dated by its own lines" (steps: List<(Pause, Event)>) {
  lines = log_of(steps)
  announcements = history_of(lines).announcements
  turns = turns_in(lines)
  var next = 0
  for queued, first in lines {
    :queued(id) = first.event else continue
    life = life_of(lines, queued, id)
    open = life[..first_stop(lines, turns, queued, id) else life.size]
    stop = life.get(open.size)?.at
    signs = open.filter(line => line.speech(id) is not none).map(line => line.at)

    found = announcements[next]
    next += 1
    cut = lost_voice(lines, turns, queued, queued + 1 + open.size) else stop
    ended = if found.verdict.outcome is :cut_off(_) { cut } else { signs.last() else stop }
    expect found.queued == story.ms(first.at)
    expect found.at.moment == story.ms(signs.first() else stop else first.at)
    expect found.ended == story.ms(ended else first.at)
    if found.late_wait is some(wait) { expect wait.ms() == signs[0] - first.at }
  }
}
