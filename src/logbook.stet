// Gathers the lines of all the logs, and files their events by terminal.
import ./history { Announcement, History, times_pressed }
import ./log { Entry, Origin, Problem }
import ./merge { FileStarts }
import ./replay
import ./settings { Settings }

pub type Logbook { entries: Map<Text, List<Entry>>, problems: List<Problem> }
  // A terminal's clock never goes back within a file in silence.
  claim if @problems.is_empty() {
    every _, filed in @entries {
      every i in 1..filed.size {
        if filed[i - 1].origin.file == filed[i].origin.file {
          filed[i - 1].at.moment <= filed[i].at.moment
        }
      }
    }
  }

pub data Terminal { name: Text, history: History }

// Terminals are in order of name, and problems in the order of the input.
pub data Findings { terminals: List<Terminal>, problems: List<Problem> }

pub fn Findings.announcements(self) -> List<read Announcement> {
  claim result == @terminals.flat_map(terminal => terminal.history.announcements)

  var all = List<read Announcement>()
  for terminal in @terminals {
    for announcement in terminal.history.announcements { all.push(announcement) }
  }

  all
}

pub fn Logbook.new() -> Logbook { Logbook { entries: Map(), problems: [] } }

spec fn Logbook.entries_of(self, name: Str) -> [Entry] {
  if @entries.get(name) is some(entries) { entries } else { [] }
}

// The event is earlier than the last one filed for its terminal, which came from the same file.
spec fn Logbook.goes_back(self, event: log.Event, file: Int) -> Bool {
  @entries_of(event.terminal).last() is some(previous)
    and previous.origin.file == file
    and previous.at.moment > event.at.moment
}

// A file's lines have to be added together, and in order.
pub fn Logbook.add_line(edit self, line: [u8], origin: Origin) {
  // A line that isn't blank is reported exactly when it's bad or its clock went back.
  claim if not line.trim().is_empty()
      and (log.parse_event(line) fails _
        or (log.parse_event(line) returns event and (old self).goes_back(event, origin.file))) {
    @problems.map(problem => problem.origin)
      == (old @problems).map(problem => problem.origin) + [origin]
  } else {
    @problems == old @problems
  }

  // A good line is filed under its terminal and no other, even if it's reported.
  claim every name: Text {
    if not line.trim().is_empty()
        and log.parse_event(line) returns event
        and event.terminal == name {
      @entries_of(name)
        == (old self).entries_of(name)
          + [Entry { at: event.at, action: event.action.value, origin }]
    } else {
      @entries_of(name) == (old self).entries_of(name)
    }
  }

  if line.trim().is_empty() { return }
  event = log.parse_event(line) catch e {
    @problems.push(Problem { origin, reason: e.reason })
    return
  }

  edit filed = @entries.get_or_insert(event.terminal, [])
  if filed.last() is some(previous)
      and previous.origin.file == origin.file
      and event.at.moment < previous.at.moment {
    reason = "the time is earlier than on this terminal's previous line"
    @problems.push(Problem { origin, reason })
  }

  filed.push(Entry { at: event.at, action: event.action.value, origin })
}

// The history has each announcement and key press at least as many times as any one file does.
spec fn accounts_for(history: History, entries: [Entry]) -> Bool {
  every entry in entries {
    logged = merge.times_in(entries, entry.origin.file, entry.at.moment, entry.action)
    match entry.action {
      :queued(script) => history.times_queued(entry.at.moment, script) >= logged
      :key(press) => times_pressed(history.keys, entry.at.moment, press) >= logged
      else => true
    }
  }
}

fn history_of(take entries: List<Entry>, file_starts: FileStarts, settings: Settings) -> History {
  claim accounts_for(result, old entries)

  replay.replay(merge.merge(entries, file_starts, settings.skip_keys), settings)
}

pub fn Logbook.reconstruct(take self, settings: Settings) -> Findings {
  // Each terminal is reported once, and nothing that it queued or that was pressed on it is lost.
  claim result.terminals.size == old @entries.size
  claim every name, entries in old @entries {
    any terminal in result.terminals {
      terminal.name == name and accounts_for(terminal.history, entries)
    }
  }

  // No bad line or contradiction that was found is left out.
  claim every problem in old @problems { result.problems.has(problem) }
  claim every terminal in result.terminals {
    every problem in terminal.history.problems { result.problems.has(problem) }
  }

  var file_starts = FileStarts()
  for _, entries in @entries { file_starts.add(entries) }

  var terminals = List<Terminal>(), problems = take @problems
  for name, entries in take @entries {
    history = history_of(entries, file_starts, settings)
    problems.extend(history.problems)
    terminals.push(Terminal { name, history })
  }

  terminals.sort_by(terminal => terminal.name[..])
  problems.sort_by(problem => (problem.origin.file, problem.origin.line))
  Findings { terminals, problems }
}
