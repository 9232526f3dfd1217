// Checks each cause and recovery against a model that reads the whole log again for each loss. It
// takes the outcomes, stops and words heard as given, since model.tests checks those.
import random
import ./history { Cause }
import ./log { Action, Origin }
import ./merge
import ./replay
import ./stamp { Stamp }
import ./story

// Returns the line that queued each announcement.
fn queuings(entries: [Entry]) -> List<Int> {
  List.filled_by(entries.size, line => line).filter(line => entries[line].action is :queued(_))
}

// Returns the line at which the announcement that this line queued began.
fn beginning(entries: [Entry], queuing: Int) -> Int? {
  id = entries[queuing].action.id()
  for line in queuing + 1..entries.size {
    action = entries[line].action
    if action is :flushed | :restarted { return none }
    if action.id() != id { continue }
    return if action is :queued(_) | :interrupted(_) { none } else { line }
  }

  none
}

fn between(entries: [Entry], loss: Announcement, later: Announcement) -> List<Action> {
  entries.filter(entry => loss.queued < entry.at.moment <= later.queued).map(entry => entry.action)
}

fn follows(entries: [Entry], loss: Announcement, later: Announcement) -> Bool {
  later.queued > loss.queued and not between(entries, loss, later).has(:restarted)
}

fn modeled_cause(
  entries: [Entry],
  all: [Announcement],
  position: Int,
  named: [Text],
  window: Duration,
) -> Cause {
  loss = all[position]
  beginnings = queuings(entries).map(line => beginning(entries, line))
  var starts = List<Moment>()
  for line, entry in entries {
    if entry.action is :started(_) or beginnings.has(line) { starts.push(entry.at.moment) }
  }

  for entry in reverse entries {
    :key(press) = entry.action else continue
    at = entry.at.moment
    if press.key == "skip" or named.has(press.key) or at <= loss.queued { continue }
    if starts.any(start => at <= start < loss.ended) { continue }
    if loss.ended - window <= at <= loss.ended { return :key(press.key) }
  }

  for line, entry in entries {
    other = beginnings.find(line) else continue
    is_near = loss.ended - window <= entry.at.moment <= loss.ended + window
    if (other != position and entry.at.moment == loss.ended)
        or (is_near and follows(entries, loss, all[other])) {
      return :prompt(all[other].script.prompt)
    }
  }

  :unexplained
}

fn has_all_of(heard: Announcement, loss: Announcement) -> Bool {
  loss.script.important.all((_, numbers) => numbers.all(n => n <= heard.verdict.words_heard))
}

fn is_other_key(action: Action, named: [Text]) -> Bool {
  action is :key(press)
    and press.key != "skip"
    and press.key != "repeat"
    and not named.has(press.key)
}

fn modeled_recovery(
  entries: [Entry],
  all: [Announcement],
  loss: Announcement,
  named: [Text],
  window: Duration,
) -> Recovery {
  retries = all.filter(other => {
    follows(entries, loss, other)
      and other.script.prompt == loss.script.prompt
      and other.script.words() == loss.script.words()
      and other.queued <= loss.ended + window
      and not between(entries, loss, other).any(action => is_other_key(action, named))
  })

  if retries.first_where(retry => has_all_of(retry, loss)) is some(retry) {
    return :recovered(retry.script.id)
  }

  is_closed = entries.any(entry => {
    entry.at.moment >= loss.ended + window
      or (entry.at.moment > loss.queued
        and (entry.action is :restarted or is_other_key(entry.action, named)))
  })

  if retries.any(retry => retry.verdict.outcome is :unknown) { return :unknown }
  if is_closed { :not_recovered } else { :unknown }
}

const keys: List<Text> = ["skip", "repeat", "correct", "scan"]

// Most announcements share a prompt and words, or there would seldom be a retry.
fn draw_action(edit rng: random.Rng) -> Action {
  id = ["a1", "a2", "a3", "b", "c"][rng.below(5)]
  var action = story.action(match rng.below(30) {
    0..=8 => "queued {id}"
    9..=12 => "started {id}"
    13..=16 => "word {id} {rng.below(3) + 1}"
    17..=19 => "finished {id}"
    20..=24 => "interrupted {id}"
    25..=27 => "key {keys[rng.below(keys.size)]}"
    28 => "flushed"
    else => "restarted"
  })

  if edit action is :queued(script) {
    script.text =
      ["Total dos euros", "Total  dos euros", " Total dos euros", "Total tres euros"][rng.below(4)]
    script.important = Map()
    for label in 0..rng.below(3) { script.important["part {label}"] = [rng.below(3) + 1, 1] }
  }

  action
}

// Half of the events tie with the one before.
fn draw_log(edit rng: random.Rng) -> List<Entry> {
  var entries = List<Entry>(), now = 0
  for line in 1..=rng.below(80) {
    now += rng.below(2)
    at = Stamp { moment: story.ms(now), offset: 0 }
    entries.push(Entry { at, action: draw_action(edit rng), origin: Origin { file: 0, line } })
  }

  entries
}

fn draw_window(edit rng: random.Rng) -> Duration { [0ms, 1ms, 4ms, 24h][rng.below(4)] }

// Names up to two keys as skips, which may be the same one.
fn draw_names(edit rng: random.Rng) -> List<Text> {
  List.filled_by(rng.below(3), _ => keys[rng.below(keys.size)])
}

test "causes and recoveries agree with a model that reads the log for each loss" {
  set_time_limit(120s)
  var rng = random.new(each(0..10)), seen = Set<Text>()
  for _ in 0..2000 {
    entries = draw_log(edit rng)
    (cause_window, retry_window) = (draw_window(edit rng), draw_window(edit rng))
    named = draw_names(edit rng)
    settings = Settings {
      ..story.default_settings,
      skip_keys: Set.of(named),
      skip_window: 1ms,
      cause_window,
      retry_window,
    }

    all = replay.replay(entries, settings).announcements
    for position, announcement in all {
      if announcement.verdict.outcome is not :cut_off(:terminal) | :dropped(:terminal)
          or has_all_of(announcement, announcement) {
        expect announcement.loss is none
        continue
      }

      expected = Loss {
        cause: modeled_cause(entries, all, position, named, cause_window),
        recovery: modeled_recovery(entries, all, announcement, named, retry_window),
      }

      expect announcement.loss == expected
      seen.add("{expected.cause}")
      seen.add("{expected.recovery}")
    }
  }

  // Three keys, three prompts and five retries were named, and the three other answers came up.
  expect seen.size == 14
}

// Each event goes in one of two files, or in both.
fn draw_files(edit rng: random.Rng) -> List<Entry> {
  entries = draw_log(edit rng)
  left_out_of = entries.map(_ => rng.below(3))
  var filed = List<Entry>()
  for file in 0..2 {
    for position, entry in entries {
      if left_out_of[position] == file { continue }
      filed.push(Entry { ..entry, origin: Origin { ..entry.origin, file } })
    }
  }

  filed
}

fn logged_as_skip(take entries: List<Entry>, named: [Text]) -> List<Entry> {
  for edit entry in entries {
    if edit entry.action is :key(press) and named.has(press.key) { press.key = "skip" }
  }

  entries
}

// Two presses can become copies of each other once they're renamed, which shifts each `sequence`.
fn analyzed(entries: List<Entry>, settings: Settings) -> List<Announcement> {
  merged = merge.merge(entries, merge.FileStarts(entries), settings.skip_keys)
  found = replay.replay(merged, settings)
  found.announcements.map(announcement => Announcement { ..announcement, sequence: 0 })
}

test "naming a key gives what logging it as skip would, even across overlapping files" {
  set_time_limit(120s)
  var rng = random.new(each(0..5)), changed = 0
  for _ in 0..2000 {
    entries = draw_files(edit rng)
    named = draw_names(edit rng)
    plain = Settings {
      ..story.default_settings,
      skip_window: draw_window(edit rng),
      cause_window: draw_window(edit rng),
      retry_window: draw_window(edit rng),
    }

    found = analyzed(entries, Settings { ..plain, skip_keys: Set.of(named) })
    expect found == analyzed(logged_as_skip(entries, named), plain)
    if found != analyzed(entries, plain) { changed += 1 }
  }

  expect changed >= 100  // The names mattered often enough for this to be a test of them.
}
