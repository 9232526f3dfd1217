// Lets a test write a terminal's events briefly, as in "0 queued a; 10 started a; 300 word a 1".
// Times are in milliseconds. A queuing may name one of the prompts in `script`, as in "0 queued a
// prize". Otherwise it says "Total dos euros", and its prompt is the first letter of its id.
import json
import time
import ./history { History }
import ./log { Action, Entry, Origin, Press, Script, Subject, WordEnd, WordNumbers }
import ./replay
import ./settings { Settings }
import ./stamp { Stamp }

pub const default_settings = Settings {
  late_after: 2s,
  skip_keys: Set(),
  skip_window: 500ms,
  cause_window: 500ms,
  retry_window: 10s,
}

pub fn ms(n: Int) -> Moment { Moment.epoch() + Duration.from_ms(n) }

fn number(text: Str) -> Int { text.to_int() else panic("a story has a bad number") }

fn script(id: Str, prompt: Str) -> Script {
  match prompt {
    "draw" => labeled(id, prompt, "Cupón diario del martes", "day", [4])
    "total" => labeled(id, prompt, "Total dos euros", "amount", [2, 3])
    "prize" => labeled(id, prompt, "Cupón premiado con veinte euros", "amount", [4, 5])
    "change" => labeled(id, prompt, "Seis euros de cambio", "amount", [1, 2])
    "battery" => Script { id, prompt, text: "Batería baja" }
    else => panic("a story has a bad prompt")
  }
}

fn labeled(id: Str, prompt: Str, text: Str, label: Str, words: WordNumbers) -> Script {
  Script { id, prompt, text, important: Map.of_pairs([(label, words)]) }
}

pub fn action(event: Str) -> Action {
  match event.words().list() {
    ["queued", id] => :queued(Script { ..script(id, "total"), prompt: id[..1] })
    ["queued", id, prompt] => :queued(script(id, prompt))
    ["started", id] => :started(Subject { id })
    ["word", id, n] => :word(WordEnd { id, number: number(n) })
    ["finished", id] => :finished(Subject { id })
    ["interrupted", id] => :interrupted(Subject { id })
    ["flushed"] => :flushed
    ["restarted"] => :restarted
    ["key", key] => :key(Press { key })
    else => panic("a story has a bad event")
  }
}

// Returns the story's events, with its times counted from `opening`.
fn entries_of(story: Str, opening: Stamp) -> List<Entry> {
  var entries = List<Entry>()
  for event in story.split(';') {
    words = event.words().list()
    at = Stamp { ..opening, moment: opening.moment + Duration.from_ms(number(words[0])) }
    origin = Origin { file: 0, line: entries.size + 1 }
    entries.push(Entry { at, action: action(words[1..].join(" ")), origin })
  }

  entries
}

pub fn history_of(story: Str, skip_keys: [Text] = []) -> History {
  entries = entries_of(story, Stamp { moment: ms(0), offset: 0 })
  replay.replay(entries, Settings { ..default_settings, skip_keys: Set.of(skip_keys) })
}

// Returns the story as the lines of a log, which begins at 09:30 in Madrid.
pub fn log_text(story: Str, terminal: Str = "madrid-14", offset: time.Offset = 60) -> Text {
  opening = time.parse("2027-01-05T08:30:00Z") else panic("the opening is a valid time")
  var text = ""
  for entry in entries_of(story, Stamp { moment: opening, offset }) {
    text.add(`{"at":"` + "{entry.at}" + `","terminal":"` + terminal + `","event":`)
    text.add(event_fields(entry.action) + "}\n")
  }

  text
}

// The fields are spelled out, so that the tests don't follow a change to the program's format.
fn event_fields(event: Action) -> Text {
  match event {
    :queued(queued) => `"queued",` + script_fields(queued)
    :started(subject) => `"started",` + field("id", subject.id)
    :word(end) => `"word",` + field("id", end.id) + `,"number":` + "{end.number}"
    :finished(subject) => `"finished",` + field("id", subject.id)
    :interrupted(subject) => `"interrupted",` + field("id", subject.id)
    :flushed => `"flushed"`
    :restarted => `"restarted"`
    :key(press) => `"key",` + field("key", press.key)
  }
}

fn script_fields(queued: Script) -> Text {
  var fields: List<Text> = [
    field("id", queued.id),
    field("prompt", queued.prompt),
    field("text", queued.text),
  ]
  if not queued.important.is_empty() { fields.push(`"important":` + json.encode(queued.important)) }
  fields.join(",")
}

// A value isn't escaped, so a story can have JSON's escapes in it.
fn field(name: Str, value: Str) -> Text { `"` + name + `":"` + value + `"` }

// Queues a, b and c, and then starts or drops each, in every order and with every pattern of ties.
// Returns the story and that order.
pub fn each_order() -> (Text, List<Text>) {
  var story = "0 queued a; 0 queued b; 0 queued c", at = 0
  var waiting: List<Text> = ["a", "b", "c"], order = List<Text>()
  while not waiting.is_empty() {
    id = waiting.remove(each(0..waiting.size))
    at += each(0, 1)
    story.add("; {at} {each("started", "interrupted")} {id}")
    order.push(id)
  }

  (story, order)
}
