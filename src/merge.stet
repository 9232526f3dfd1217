// Merges one terminal's events from all the logs.
import json
import ./log { Action, Entry }

// Puts the events in order of time, and leaves out the copies.
pub fn merge(take entries: List<Entry>) -> List<Entry> {
  var sorted = entries
  sorted.sort_by(entry => entry.at.moment)  // This is stable, so ties keep the log's order.
  var merged = List<Entry>()
  for instant in sorted.chunks_by(entry => entry.at.moment) {
    if instant.all(entry => entry.origin.file == instant[0].origin.file) {
      merged.extend(instant)
    } else {
      merged.append(without_copies(instant))
    }
  }

  merged
}

// Logs that were exported twice overlap, and a key press in both mustn't count as two. So an event
// is kept as many times as the file that has it most often.
fn without_copies(instant: [Entry]) -> List<Entry> {
  var kept = List<Entry>(), times_kept = Map<Text, Int>(), times_seen = Map<(Text, Size), Int>()
  for entry in instant {
    event = fingerprint(entry.action)
    edit seen = times_seen.get_or_insert((event, entry.origin.file), 0)
    seen += 1
    if seen > (times_kept.get(event) else 0) {
      times_kept[event] = seen
      kept.push(entry)
    }
  }

  kept
}

// An action can't be a Map's key, so this stands for it. The order of the labels means nothing.
fn fingerprint(action: Action) -> Text {
  :queued(script) = action else return json.encode(action)
  labels = script.important.keys().sorted()
  important = Map.of(labels, label => (label, script.important[label]))
  json.encode(Action.queued(log.Script { ..script, important }))
}
