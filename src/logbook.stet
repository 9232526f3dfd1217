// Gathers the lines of all the logs, and files their events by terminal.
import json
import ./log { Entry, Origin, Problem }
import ./replay { Announcement, History, Timing }

pub type Logbook { entries: Map<Text, List<Entry>>, problems: List<Problem> }

pub data Terminal { name: Text, history: History }

// Terminals are in order of name, and problems in the order of the input.
pub data Findings { terminals: List<Terminal>, problems: List<Problem> }

pub fn Findings.announcements(self) -> List<read Announcement> {
  var all = List<read Announcement>()
  for terminal in @terminals {
    for announcement in terminal.history.announcements { all.push(announcement) }
  }

  all
}

pub fn Logbook.new() -> Logbook { Logbook { entries: Map(), problems: [] } }

pub fn Logbook.add_line(edit self, line: [u8], origin: Origin) {
  if line.trim().is_empty() { return }
  event = log.parse_event(line) catch e {
    @problems.push(Problem { origin, reason: e.reason })
    return
  }

  entry = Entry { at: event.at, action: event.action.value, origin }
  @entries.get_or_insert(event.terminal, []).push(entry)
}

pub fn Logbook.reconstruct(take self, timing: Timing) -> Findings {
  var terminals = List<Terminal>(), problems = take @problems
  for name, edit entries in @entries {
    entries.sort_by(entry => entry.at.moment)  // This is stable, so ties keep the log's order.
    history = replay.replay(without_copies(entries), timing)
    problems.extend(history.problems)
    terminals.push(Terminal { name, history })
  }

  terminals.sort_by(terminal => terminal.name[..])
  problems.sort_by(problem => (problem.origin.file, problem.origin.line))
  Findings { terminals, problems }
}

// Logs that were exported twice overlap, and a key press in both mustn't count as two. So an event
// is left out if an earlier file has the same one. `entries` have to be in order of time.
fn without_copies(entries: [Entry]) -> List<Entry> {
  var kept = List<Entry>()
  for instant in entries.chunks_by(entry => entry.at.moment) {
    if instant.all(entry => entry.origin.file == instant[0].origin.file) {
      kept.extend(instant)
      continue
    }

    var first_file = Map<Text, Size>()
    for entry in instant {
      file = first_file.get_or_insert(json.encode(entry.action), entry.origin.file)
      if file == entry.origin.file { kept.push(entry) }
    }
  }

  kept
}
