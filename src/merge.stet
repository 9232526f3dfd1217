// Merges one terminal's events from all the logs.
import ./log { Action, Entry, Name, Press, Script, SkipKeys, Subject, WordEnd, WordNumbers }

// These count how often something happened at one time, by all the files and by just one.
pub spec fn times(entries: [Entry], at: Moment, action: Action) -> Int {
  entries.count(entry => entry.at.moment == at and entry.action == action)
}

pub spec fn times_in(entries: [Entry], file: Int, at: Moment, action: Action) -> Int {
  entries.count(
    entry => entry.origin.file == file and entry.at.moment == at and entry.action == action
  )
}

// When each file starts, which is at its earliest event on any terminal.
pub type FileStarts { by_file: Map<Size, Moment> = Map() }

pub fn FileStarts.new(entries: [Entry] = []) -> FileStarts {
  var starts = FileStarts {}
  starts.add(entries)
  starts
}

pub fn FileStarts.add(edit self, entries: [Entry]) { keep_earliest(edit @by_file, entries) }

fn keep_earliest(edit by_file: Map<Size, Moment>, entries: [Entry]) {
  for entry in entries {
    edit earliest = by_file.get_or_insert(entry.origin.file, entry.at.moment)
    earliest = min(earliest, entry.at.moment)
  }
}

fn FileStarts.of_file(self, file: Size) -> Moment {
  @by_file.get(file) else panic("every file that's merged has been added")
}

// Puts the events in order of time, and leaves out the copies.
pub fn merge(
  take entries: List<Entry>,
  file_starts: FileStarts,
  skip_keys: SkipKeys,
) -> List<Entry> {
  claim log.in_order(result)

  // Nothing is made up, and whatever one file has is still there, at least as many times.
  claim every entry in result {
    any original in old entries { identical(entry, original) }
  }

  claim every entry in old entries {
    times(result, entry.at.moment, entry.action)
      >= times_in(old entries, entry.origin.file, entry.at.moment, entry.action)
  }

  spec original = entries
  sorted = in_time_order(entries, file_starts)
  var merged = List<Entry>()
  var start: Size = 0
  while start < sorted.size {
    invariant every entry in merged {
      every later in sorted[start..] { entry.at.moment <= later.at.moment }
    }

    invariant every entry in original {
      times(merged, entry.at.moment, entry.action)
        >= times_in(sorted[..start], entry.origin.file, entry.at.moment, entry.action)
    }

    rest = sorted[start..]
    instant = rest[..rest.find_where(entry => entry.at.moment != rest[0].at.moment) else rest.size]
    if is_from_one_file(instant) {
      prove every entry in original {
        times(instant, entry.at.moment, entry.action)
          >= times_in(instant, entry.origin.file, entry.at.moment, entry.action)
      }

      merged.extend(instant)
    } else {
      kept = merge_instant(instant, skip_keys)
      prove every entry in original {
        times(kept, entry.at.moment, entry.action)
          >= times_in(instant, entry.origin.file, entry.at.moment, entry.action)
      } by {
        keeps_times(instant, kept, rest[0].at.moment, entry)
      }

      merged.append(kept)
    }

    start += instant.size
  }

  merged
}

// Where an event goes among its terminal's, by these fields in turn. A file may start partway
// through an instant, so in a tie the files with earlier events for this terminal come first, and
// the newcomers follow in order of their starts.
data Place {
  at: Moment,
  is_newcomer: Bool,
  file_start: Moment = Moment.epoch(),  // Only a newcomer's is given, so the others all tie.
}

Place is Ordered

// Events with the same place keep the order of their files and lines.
fn in_time_order(take entries: List<Entry>, file_starts: FileStarts) -> List<Entry> {
  var first_events = Map<Size, Moment>()  // These are for this terminal alone.
  keep_earliest(edit first_events, entries)

  var sorted = entries
  sorted.sort_by(entry => {
    (at, file) = (entry.at.moment, entry.origin.file)
    if first_events.get(file) == at {
      Place { at, is_newcomer: true, file_start: file_starts.of_file(file) }
    } else {
      Place { at, is_newcomer: false }
    }
  })

  sorted
}

proof fn keeps_times(instant: [Entry], kept: [Entry], at: Moment, probe: Entry) {
  require every entry in instant { entry.at.moment == at }
  require every entry in kept { entry.at.moment == at }
  require every entry in instant {
    count_all(kept, entry.action) >= count_in(instant, entry.origin.file, entry.action)
  }

  claim times(kept, probe.at.moment, probe.action)
    >= times_in(instant, probe.origin.file, probe.at.moment, probe.action)

  if instant.first_where(
    entry => entry.origin.file == probe.origin.file
      and entry.at.moment == probe.at.moment
      and entry.action == probe.action
  ) is some(entry) {
    prove times(kept, probe.at.moment, probe.action) == count_all(kept, entry.action)
    prove times_in(instant, probe.origin.file, probe.at.moment, probe.action)
      == count_in(instant, entry.origin.file, entry.action)
  }
}

spec fn count_in(entries: [Entry], file: Int, action: Action) -> Int {
  entries.count(entry => entry.origin.file == file and entry.action == action)
}

spec fn count_all(entries: [Entry], action: Action) -> Int {
  entries.count(entry => entry.action == action)
}

// Nothing is made up, and each event is kept at least as many times as any one file has it.
spec fn keeps_all(kept: [Entry], instant: [Entry]) -> Bool {
  (every entry in kept {
    any original in instant { identical(entry, original) }
  })
    and every entry in instant {
      count_all(kept, entry.action) >= count_in(instant, entry.origin.file, entry.action)
    }
}

fn is_from_one_file(entries: [Entry]) -> Bool {
  entries.all(entry => entry.origin.file == entries[0].origin.file)
}

// Only a whole file shows the order of an instant's events, so it goes ahead of the order of ties.
fn merge_instant(instant: [Entry], skip_keys: SkipKeys) -> List<Entry> {
  claim keeps_all(result, instant)

  by_ties = without_copies(instant)
  if is_from_one_file(by_ties) { return by_ties }  // The first file is whole.
  if first_whole_file(instant, by_ties) is some(file) { return led_by(file, instant) }

  // A skip's name mustn't change an outcome, so the other events need the order that they'd have if
  // every skip were logged as `skip`. A skip acts by its time alone, so if the ties already give
  // the others that order, there's no reason to overrule them.
  file = first_whole_file_if_logged_as_skip(instant, skip_keys) else return by_ties
  as_if_skip = led_by(file, instant)
  ties_suffice = all_but_skips(by_ties, skip_keys) == all_but_skips(as_if_skip, skip_keys)
  if ties_suffice { by_ties } else { as_if_skip }
}

// A file is whole if it has all of `events`, which are the instant's without their copies. No file
// has any others, so it's enough to count. Each file's entries have to be together.
fn first_whole_file(instant: [Entry], events: [Entry]) -> Size? {
  for own in instant.chunks_by(entry => entry.origin.file) {
    if own.size == events.size { return own[0].origin.file }
  }

  none
}

fn first_whole_file_if_logged_as_skip(instant: [Entry], skip_keys: SkipKeys) -> Size? {
  renamed = logged_as_skip(instant, skip_keys)
  first_whole_file(renamed, without_copies(renamed))
}

// Merges an instant with this file ahead of the others.
fn led_by(file: Size, instant: [Entry]) -> List<Entry> {
  claim keeps_all(result, instant)

  without_copies(instant.sorted_by(entry => entry.origin.file != file))
}

fn logged_as_skip(take entries: List<Entry>, skip_keys: SkipKeys) -> List<Entry> {
  for edit entry in entries {
    if edit entry.action is :key(press) and press.is_skip(skip_keys) { press.key = "skip" }
  }

  entries
}

fn all_but_skips(entries: [Entry], skip_keys: SkipKeys) -> List<Action> {
  entries.filter_map(entry => {
    if entry.action is :key(press) and press.is_skip(skip_keys) { none } else { entry.action }
  })
}

// Logs that were exported twice overlap, and a key press in both mustn't count as two. So an event
// is kept as many times as the file that has it most often.
fn without_copies(instant: [Entry]) -> List<Entry> {
  claim keeps_all(result, instant)
  claim every entry in instant {
    any other in instant {
      count_all(result, entry.action) == count_in(instant, other.origin.file, entry.action)
    }
  }

  events = number_events(instant)
  var kept = List<Entry>()
  var times_kept = List.filled(instant.size, 0)
  var times_seen = Map<(Int, Size), Int>()
  for done, entry in instant {
    invariant times_kept.size == instant.size
    invariant every i, each_one in instant {
      times_kept[events[i]] == count_all(kept, each_one.action)
    }

    invariant every i, each_one in instant {
      every file: Size {
        (times_seen.get((events[i], file)) else 0)
          == count_in(instant[..done], file, each_one.action)
      }
    }

    invariant every event in events {
      every file: Size { (times_seen.get((event, file)) else 0) <= times_kept[event] }
    }

    invariant every event in events {
      any other in instant {
        (times_seen.get((event, other.origin.file)) else 0) == times_kept[event]
      }
    }

    event = events[done]
    edit seen = times_seen.get_or_insert((event, entry.origin.file), 0)
    seen += 1
    if seen > times_kept[event] {
      times_kept[event] = seen
      kept.push(entry)
    }
  }

  kept
}

// Numbers each entry by the position of the first that has the same action.
fn number_events(entries: [Entry]) -> List<Size> {
  claim result.size == entries.size
  claim every number in result { number < entries.size }
  claim every i in 0..entries.size {
    every j in 0..entries.size {
      (result[i] == result[j]) == (entries[i].action == entries[j].action)
    }
  }

  var numbers = List<Size>(), firsts = Map<Gist, Size>()
  for done, entry in entries {
    invariant numbers.size == done
    invariant every i, number in numbers { firsts.get(gist(entries[i].action)) == number }
    invariant every key, first in firsts { first < done and gist(entries[first].action) == key }

    numbers.push(firsts.get_or_insert(gist(entry.action), done))
  }

  prove every i in 0..entries.size {
    every j in 0..entries.size {
      (numbers[i] == numbers[j]) == (entries[i].action == entries[j].action)
    }
  } by {
    gist_is_exact(entries[i].action, entries[j].action)
  }

  numbers
}

// An action can't be a Map's key, since its labels are in a Map. Here they're in a sorted list.
type Gist =
  | queued(id: Name, prompt: Name, text: Text, labels: List<(Name, WordNumbers)>)
  | started(Subject)
  | word(WordEnd)
  | finished(Subject)
  | interrupted(Subject)
  | flushed
  | restarted
  | key(Press)

fn gist(action: Action) -> Gist {
  match action {
    :queued(script) => :queued(script.id, script.prompt, script.text, sorted_labels(script))
    :started(subject) => :started(subject)
    :word(end) => :word(end)
    :finished(subject) => :finished(subject)
    :interrupted(subject) => :interrupted(subject)
    :flushed => :flushed
    :restarted => :restarted
    :key(press) => :key(press)
  }
}

fn sorted_labels(script: Script) -> List<(Name, WordNumbers)> {
  claim every j in 0..result.size {
    every i in 0..j { result[i].0 < result[j].0 }
  }

  claim every pair in result { script.important.get(pair.0) == pair.1 }
  claim every label, numbers in script.important { result.has((label, numbers)) }

  script.important.map((label, numbers) => (label, numbers)).sorted_by(pair => pair.0[..])
}

// Looking an action up finds its copies and nothing else, so nothing has to be searched.
proof fn gist_is_exact(first: Action, second: Action) {
  claim identical(gist(first), gist(second)) == (first == second)

  if first is :queued(a) and second is :queued(b) and a.important == b.important {
    same_members_sorted(sorted_labels(a), sorted_labels(b), (x, y) => x.0 < y.0)
  }
}
