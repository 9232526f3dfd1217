// The log's format, in which each line is one event as a JSON object.
part log_terms

import format
import json { Json }
import unicode
import ./stamp { Stamp }

pub type Name = Text where not it.is_blank(), "can't be blank"

// Words are numbered from 1.
pub type WordNumber = Size where it >= 1
pub type WordNumbers = List<WordNumber> where it.size > 0, "needs the number of a word"

pub data Event { at: Stamp, terminal: Name, action: format.Flat<Action> }

pub type Action =
  | queued(Script)
  | started(Subject)
  | word(WordEnd)
  | finished(Subject)
  | interrupted(Subject)
  | flushed
  | restarted
  | key(Press)

// What an announcement was meant to say. `important` gives each important part a label, such as
// "amount".
pub data Script { id: Name, prompt: Name, text: Text, important: Map<Name, WordNumbers> = Map() }
pub data Subject { id: Name }
pub data WordEnd { id: Name, number: WordNumber }
pub data Press { key: Name }

pub Event is Json
pub Action is Json { tag = :member("event") }

// Returns the id of the announcement that the event is about, if it's about just one.
pub fn Action.id(self) -> Str? {
  match self {
    :queued(script) => script.id
    :started(subject) | :finished(subject) | :interrupted(subject) => subject.id
    :word(end) => end.id
    :flushed | :restarted | :key(_) => none
  }
}

// The names of the keys that mean skip, besides `skip` itself.
pub type SkipKeys = Set<Text>

pub fn Press.is_skip(self, skip_keys: SkipKeys) -> Bool { @key == "skip" or skip_keys.has(@key) }

// The other keys that mean something to the analysis. One keeps its purpose even if it also skips.
pub type Purpose = repeat | correct

pub fn Press.purpose(self) -> Purpose? { Purpose.from_name(@key) }

pub fn Script.words(self) -> List<Str> { unicode.words(@text) }

// Returns its number, or 0 if no word is important.
pub fn Script.last_important_word(self) -> Size {
  claim every _, numbers in @important {
    every number in numbers { number <= result }
  }

  claim result == 0 or any _, numbers in @important {
    any number in numbers { number == result }
  }

  var last: Size = 0
  for _, numbers in @important {
    for number in numbers { last = max(last, number) }
  }

  last
}

pub data BadLine { reason: Text }

pub fn parse_event(line: [u8]) -> Event {
  event = json.decode<Event>(line) catch e { fail BadLine { reason: "{e}" } }
  if event.action.value is :queued(script) { script.check_words() }
  event
}

fn Script.check_words(self) {
  word_count = @words().size
  if word_count == 0 { fail BadLine { reason: "the text has no words" } }
  for label, numbers in @important {
    if numbers.first_where(number => number > word_count) is some(number) {
      fail BadLine { reason: "{label} has word {number}, but the text ends at word {word_count}" }
    }
  }
}

// Where a line came from. `file` is the file's position among the inputs.
pub data Origin { file: Size, line: Int }

// An event, once it's filed under its terminal.
pub data Entry { at: Stamp, action: Action, origin: Origin }

pub data Problem { origin: Origin, reason: Text }
