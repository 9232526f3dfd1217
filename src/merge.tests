import ./log { Origin, Script }
import ./pieces { Few, Step, cut_and_shuffle }
import ./stamp { Stamp }
import ./story

// Each of these differs from another in just one part, or in nothing but the order of its labels.
const events: List<Action> = [
  story.action("started a"),
  story.action("started b"),
  story.action("finished a"),
  story.action("interrupted a"),
  story.action("word a 1"),
  story.action("word a 2"),
  story.action("flushed"),
  story.action("restarted"),
  story.action("key repeat"),
  story.action("key correct"),
  queued("a", "total", "dos euros", [("amount", 1), ("unit", 2)]),
  queued("a", "total", "dos euros", [("unit", 2), ("amount", 1)]),
  queued("a", "total", "dos euros", [("amount", 2), ("unit", 2)]),
  queued("a", "total", "dos euros", [("amount", 1)]),
  queued("a", "total", "seis euros", [("amount", 1)]),
  queued("a", "prize", "dos euros", [("amount", 1)]),
  queued("b", "total", "dos euros", [("amount", 1)]),
]

fn queued(id: Str, prompt: Str, text: Str, labels: [(Str, Int)]) -> Action {
  var script = Script { id, prompt, text }
  for (label, number) in labels { script.important[label] = [number] }
  :queued(script)
}

fn entry(file: Size, ms: Int, action: Action) -> Entry {
  Entry { at: Stamp { moment: story.ms(ms), offset: 0 }, action, origin: Origin { file, line: 1 } }
}

// Merges the events of a fleet's only terminal.
fn merge_alone(entries: [Entry], skip_keys: [Text] = []) -> List<Entry> {
  merge(entries, FileStarts(entries), Set.of(skip_keys))
}

test "two events at one instant in two files count as one only if they're the same" {
  for first in events {
    for second in events {
      expect merge_alone([entry(0, 5, first), entry(1, 5, second)]).map(kept => kept.action)
        == if first == second { [first] } else { [first, second] }
    }
  }
}

test "a log that breaks off within an instant doesn't hide the rest of it" {
  files = each([0, 1, 1], [0, 0, 1])
  expect merge_alone(files.map(file => entry(file, 5, story.action("key repeat")))).size == 2
}

test "an event is the same at another offset, but not at another time" {
  first = entry(0, 5, :flushed)
  second = entry(1, 5, :flushed)
  expect merge_alone([first, Entry { ..second, at: Stamp { ..second.at, offset: 60 } }]) == [first]
  expect merge_alone([first, entry(1, 6, :flushed)]).size == 2
}

// Merges two files' events at one instant, and checks their order.
fn expect_order(files: [Str], skip_keys: [Text], expected: Str) {
  var entries = List<Entry>()
  for file, lines in files {
    for line in lines.split(';') { entries.push(entry(file, 5, story.action(line))) }
  }

  expect merge_alone(entries, skip_keys).map(kept => kept.action)
    == expected.split(';').map(line => story.action(line))
}

test "a file that has a skip under another name still gives the order of the other events" {
  files = ["key next; queued a", "key skip; flushed; queued a"]
  expect_order(files, [], "key next; queued a; key skip; flushed")
  expect_order(files, ["next"], "key skip; flushed; queued a; key next")
  expect_order(["key next", "key skip; flushed"], ["next"], "key next; key skip; flushed")
  expect_order(["key next", "key skip; key next"], ["next"], "key skip; key next")
}

// Says whether the file has each event of this instant as many times as any other file does.
fn has_all(files: [List<(Few, Few)>], file: Int, ms: Int) -> Bool {
  files.all(other => other.all(line => {
    line.0 != ms or files[file].count(own => own == line) >= other.count(own => own == line)
  }))
}

test "merging agrees with a plain count, and ties keep their order" (files: [List<(Few, Few)>; 3]) {
  var entries = List<Entry>()
  for file, lines in files {
    for (ms, key) in lines { entries.push(entry(file, ms, story.action("key {key}"))) }
  }

  // The nth of a kind in its file is a copy if an earlier file has n of them.
  var expected = List<Entry>()
  for ms in 0..=2 {
    begun = [0, 1, 2].filter(file => files[file].any(line => line.0 < ms))
    ties = begun + [0, 1, 2].filter(file => not begun.has(file))
    order = ties.filter(file => has_all(files, file, ms))
      + ties.filter(file => not has_all(files, file, ms))
    for turn, file in order {
      for position, line in files[file] {
        nth = files[file][..=position].count(other => other == line)
        is_copy = order[..turn].any(earlier => files[earlier].count(other => other == line) >= nth)
        if line.0 == ms and not is_copy {
          expected.push(entry(file, ms, story.action("key {line.1}")))
        }
      }
    }
  }

  expect merge_alone(entries) == expected
}

data Copied { ms: Few, key: Few, is_in_copy: Bool }

test "a log and a partial copy of it merge to that log, in either order" (lines: List<Copied>) {
  for whole in 0..2 {
    var entries = List<Entry>()
    for file in 0..2 {
      for line in lines.filter(line => file == whole or line.is_in_copy) {
        entries.push(entry(file, line.ms, story.action("key {line.key}")))
      }
    }

    alone = entries.filter(own => own.origin.file == whole).sorted_by(own => own.at.moment)
    expect merge_alone(entries).map(kept => (kept.at, kept.action))
      == alone.map(own => (own.at, own.action))
  }
}

test "a log that's cut into files comes back in order, however they overlap or are named" (
  steps: List<Step>,
  overlap: Few,
  seed: u64,
) {
  // The lines are all taken as one terminal's.
  (whole, files) = cut_and_shuffle(steps, overlap, seed)
  var entries = List<Entry>()
  for file, lines in files {
    for line in lines {
      entries.push(entry(file, line.ms, story.action("key {line.key}")))
    }
  }

  expect merge_alone(entries).map(kept => kept.action)
    == whole.map(line => story.action("key {line.key}"))
}

test "a stuck clock doesn't make merging slow" {
  var entries = List<Entry>()
  for file in 0..2 {
    for n in 0..20_000 { entries.push(entry(file, 0, story.action("started a{n}"))) }
  }

  expect merge_alone(entries).size == 20_000
}

test "a stuck clock and a stuck id don't make merging slow" {
  var entries = List<Entry>()
  for file in 0..2 {
    for n in 0..60_000 {
      entries.push(entry(file, 0, queued("a", "p{n}", "dos euros", [])))
    }
  }

  expect merge_alone(entries).size == 60_000
}
