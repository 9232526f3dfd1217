// Lets a test write a terminal's events briefly, as in "0 queued a; 10 started a; 300 word a 1".
// Times are in milliseconds. Every announcement says "Total dos euros", and its prompt is the first
// letter of its id.
import time
import ./history { History }
import ./log { Action, Entry, Origin, Press, Script, Subject, WordEnd }
import ./replay
import ./settings { Settings }
import ./stamp { Stamp }

pub const default_settings = Settings {
  late_after: 2s,
  skip_keys: Set(),
  skip_window: 500ms,
  cause_window: 500ms,
  retry_window: 10s,
}

pub fn ms(n: Int) -> Moment { Moment.epoch() + Duration.from_ms(n) }

fn number(text: Str) -> Int { text.to_int() else panic("a story has a bad number") }

pub fn action(event: Str) -> Action {
  match event.words().list() {
    ["queued", id] => :queued(Script {
      id,
      prompt: id[..1],
      text: "Total dos euros",
      important: Map.of_pairs([("amount", [2, 3])]),
    })
    ["started", id] => :started(Subject { id })
    ["word", id, n] => :word(WordEnd { id, number: number(n) })
    ["finished", id] => :finished(Subject { id })
    ["interrupted", id] => :interrupted(Subject { id })
    ["flushed"] => :flushed
    ["restarted"] => :restarted
    ["key", key] => :key(Press { key })
    else => panic("a story has a bad event")
  }
}

pub fn history_of(story: Str, skip_keys: [Text] = []) -> History {
  var entries = List<Entry>()
  for event in story.split(';') {
    words = event.words().list()
    at = Stamp { moment: ms(number(words[0])), offset: 0 }
    origin = Origin { file: 0, line: entries.size + 1 }
    entries.push(Entry { at, action: action(words[1..].join(" ")), origin })
  }

  replay.replay(entries, Settings { ..default_settings, skip_keys: Set.of(skip_keys) })
}

// A story that's written as a log names each announcement's prompt, as in "0 queued a total".
table script_fields(prompt: Str) -> Str {
  "draw"    => `"text":"Cupón diario del martes","important":{"day":[4]}`
  "total"   => `"text":"Total dos euros","important":{"amount":[2,3]}`
  "prize"   => `"text":"Cupón premiado con veinte euros","important":{"amount":[4,5]}`
  "change"  => `"text":"Seis euros de cambio","important":{"amount":[1,2]}`
  "battery" => `"text":"Batería baja"`
  else      => panic("a story has a bad prompt")
}

fn event_fields(words: [Str]) -> Text {
  match words {
    ["queued", id, prompt] =>
      `"queued","id":"` + id + `","prompt":"` + prompt + `",` + script_fields(prompt)
    ["word", id, n] => `"word","id":"` + id + `","number":` + n
    ["key", key] => `"key","key":"` + key + `"`
    [event, id] => `"` + event + `","id":"` + id + `"`
    [event] => `"` + event + `"`
    else => panic("a story has a bad event")
  }
}

// Returns the story as the lines of a log, which begins at 09:30 in Madrid.
pub fn log_text(story: Str, terminal: Str = "madrid-14", offset: time.Offset = 60) -> Text {
  opening = time.parse("2027-01-05T08:30:00Z") else panic("the opening is a valid time")
  var text = ""
  for event in story.split(';') {
    words = event.words().list()
    at = Stamp { moment: opening + Duration.from_ms(number(words[0])), offset }
    text.add(`{"at":"` + "{at}" + `","terminal":"` + terminal + `","event":`)
    text.add(event_fields(words[1..]) + "}\n")
  }

  text
}

// Queues a, b and c, and then starts or drops each, in every order and with every pattern of ties.
// Returns the story and that order.
pub fn each_order() -> (Text, List<Text>) {
  var story = "0 queued a; 0 queued b; 0 queued c", at = 0
  var waiting: List<Text> = ["a", "b", "c"], order = List<Text>()
  while not waiting.is_empty() {
    id = waiting.remove(each(0..waiting.size))
    at += each(0, 1)
    story.add("; {at} {each("started", "interrupted")} {id}")
    order.push(id)
  }

  (story, order)
}
