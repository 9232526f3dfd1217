// Gathers the lines of all the logs, and files their events by terminal.
import ./log { Entry, Origin, Problem }
import ./merge
import ./replay { Announcement, History, Timing }

pub type Logbook { entries: Map<Text, List<Entry>>, problems: List<Problem> }

pub data Terminal { name: Text, history: History }

// Terminals are in order of name, and problems in the order of the input.
pub data Findings { terminals: List<Terminal>, problems: List<Problem> }

pub fn Findings.announcements(self) -> List<read Announcement> {
  var all = List<read Announcement>()
  for terminal in @terminals {
    for announcement in terminal.history.announcements { all.push(announcement) }
  }

  all
}

pub fn Logbook.new() -> Logbook { Logbook { entries: Map(), problems: [] } }

pub fn Logbook.add_line(edit self, line: [u8], origin: Origin) {
  if line.trim().is_empty() { return }
  event = log.parse_event(line) catch e {
    @problems.push(Problem { origin, reason: e.reason })
    return
  }

  entry = Entry { at: event.at, action: event.action.value, origin }
  @entries.get_or_insert(event.terminal, []).push(entry)
}

pub fn Logbook.reconstruct(take self, timing: Timing) -> Findings {
  var terminals = List<Terminal>(), problems = take @problems
  for name, entries in take @entries {
    history = replay.replay(merge.merge(entries), timing)
    problems.extend(history.problems)
    terminals.push(Terminal { name, history })
  }

  terminals.sort_by(terminal => terminal.name[..])
  problems.sort_by(problem => (problem.origin.file, problem.origin.line))
  Findings { terminals, problems }
}
