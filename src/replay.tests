import ./speech
import ./story { history_of }

// Lists each announcement's outcome and words heard, and then each problem.
fn told(events: Str) -> Text {
  found = history_of(events)
  verdicts = found.announcements.map(each_one => {
    "{each_one.verdict.outcome} {each_one.verdict.words_heard}"
  })

  problems = found.problems.map(problem => "line {problem.origin.line}: {problem.reason}")
  (verdicts + problems).join("; ")
}

fn unstarted(line: Int, id: Str) -> Text {
  "line {line}: announcement {id} is spoken, but its start wasn't logged"
}

const speaking = "0 queued a; 10 started a; 300 word a 1"

test "a finish stands for all the words, and a word for the start" {
  expect told("0 queued a; 10 started a; 900 finished a") == "completed 3"
  expect told("0 queued a; 600 word a 2; 700 interrupted a")
    == "cut_off(terminal) 2; {unstarted(2, "a")}"
}

test "a flush cuts off what's being spoken and drops what's waiting" {
  expect told("{speaking}; 350 queued b; 400 flushed; 400 queued c; 900 finished c")
    == "cut_off(terminal) 1; dropped(terminal) 0; completed 3; {unstarted(7, "c")}"
}

test "an interruption of one announcement leaves the rest of the queue" {
  expect told(
    "{speaking}; 310 queued b; 320 queued c; 400 interrupted b; 900 finished a; 1800 finished c"
  ) == "completed 3; dropped(terminal) 0; completed 3; {unstarted(8, "c")}"
}

test "words that are reported after the interruption weren't heard" {
  stop = each("flushed", "interrupted a")
  expect told("{speaking}; 400 {stop}; 600 word a 2; 900 finished a; 950 flushed")
    == "cut_off(terminal) 1"
}

test "in a tie with a flush, the order of lines matters for a finish, but not for a skip" {
  expect told("{speaking}; 900 finished a; 900 flushed") == "completed 3"
  expect told("{speaking}; 900 flushed; 900 finished a") == "cut_off(terminal) 1"
  expect told("{speaking}; 400 flushed; 400 key skip") == "cut_off(vendor) 1"
}

test "whatever ties with the last word, only an interruption or a flush before the finish cuts it" {
  var events = List<Text>()
  for _ in 0..4 {
    events.push(each("word a 3", "finished a", "flushed", "interrupted a", "started b"))
  }

  events.push("finished a")
  before_finish = events[..events.find("finished a") else events.size]
  is_cut = events.has("interrupted a") or before_finish.has("flushed")
  found = history_of("{speaking}; 310 queued b; 900 {events.join("; 900 ")}").announcements[0]
  expect found.verdict.outcome == if is_cut { :cut_off(:terminal) } else { :completed }
}

test "a flush cuts off an announcement that has started again, since its finish wasn't heard" {
  again = "{overtaken}; 600 finished a; 700 finished b; 800 started a"
  expect history_of("{again}; 900 flushed").announcements[0].verdict.outcome == :cut_off(:terminal)
}

test "a skip covers what the vendor was hearing and what was waiting, but nothing later" {
  expect told(
    "{speaking}; 310 queued b; 400 key skip; 420 flushed; 430 queued c; 440 started c; 500 flushed"
  ) == "cut_off(vendor) 1; dropped(vendor) 0; cut_off(terminal) 0"
}

// Returns how b ended, if this happened between a skip and its drop.
fn drop_after(event: Str) -> speech.Outcome {
  events = "0 queued b; 0 queued c; {speaking}; 400 key skip; 410 {event}; 420 interrupted b"
  history_of(events).announcements[0].verdict.outcome
}

test "any start after a skip makes a drop the terminal's" {
  event = each("started c", "word c 1", "finished c", "started z", "started a")
  expect drop_after(event) == :dropped(:terminal)
}

test "speech that starts nothing leaves the drop to the vendor" {
  event = each("word a 2", "finished a", "word z 1", "word c 4")
  expect drop_after(event) == :dropped(:vendor)
}

test "no other key is a skip" {
  expect told("{speaking}; 400 key {each("5", "repeat", "correct")}; 420 flushed")
    == "cut_off(terminal) 1"
}

test "what's open at a restart or at the log's end is unknown" {
  expect told("{speaking}; 310 queued b") == "unknown 1; unknown 0"
  expect told("{speaking}; 310 queued b; 400 restarted; 500 queued a; 600 flushed")
    == "unknown 1; unknown 0; dropped(terminal) 0"
}

test "a flush isn't blamed for an announcement that another had taken over from" {
  expect told("{speaking}; 1000 queued b; 1010 started b; 1100 flushed; 1200 finished a")
    == "unknown 1; cut_off(terminal) 0"
}

test "an interruption that's logged just after the next start still counts" {
  expect told("{speaking}; 400 queued b; 400 started b; 401 interrupted a; 900 finished b")
    == "cut_off(terminal) 1; completed 3"
}

const overtaken = "0 queued a; 100 started a; 400 word a 1; 500 queued b; 500 started b"

test "words that end while another announcement has the voice weren't heard" {
  talked_over = "{overtaken}; 800 word a 2; 1100 word a 3"
  expect told("{talked_over}; 1200 interrupted a; 1500 finished b")
    == "cut_off(terminal) 1; completed 3"
  expect told("{talked_over}; 1500 finished b") == "unknown 1; completed 3"
}

// Where the log has a word's end. One that's echoed ends before an alert, and again during it.
type Placing = no_alert | after_alert | during_alert | echoed

test "wherever the alerts fall, what's heard stops at the first word that was talked over" {
  var events: List<Text> = ["queued a", "started a"], placings = List<Placing>()
  for number in 1..=each(1, 2, 3) {
    placing = each(Placing.all)
    placings.push(placing)
    word = "word a {number}"
    events.append(match placing {
      :no_alert => [word]
      :after_alert => ["queued b", "started b", "finished b", word]
      :during_alert => ["queued b", "started b", word, "finished b"]
      :echoed => [word, "queued b", "started b", word, "finished b"]
    })
  }

  ending = each("finished a", "interrupted a", "flushed", "restarted")
  events.push(ending)
  if ending == "finished a" { placings.grow_to(3, :no_alert) }

  timed = List.filled_by(events.size, ms => "{ms} {events[ms]}")
  verdict = history_of(timed.join("; ")).announcements[0].verdict
  clear_words = placings.find(:during_alert) else placings.size
  expect verdict.words_heard == clear_words
  if placings[clear_words..].any(later => later != :during_alert) {
    expect verdict.outcome == :unknown
  }
}

test "a new start lets a word that was talked over be heard, unless it went on without one" {
  talked_over = "{overtaken}; 600 word a 2; 700 finished b"
  again = "900 started a; 1800 finished a"
  complaint = "announcement a starts again without being queued again"
  expect told("{talked_over}; {again}") == "completed 3; completed 3; line 8: {complaint}"
  expect told("{talked_over}; 800 word a 3; {again}")
    == "unknown 1; completed 3; line 9: {complaint}"
}

test "an announcement that ends at the instant that the next one starts is completed" {
  events = each("900 finished a; 900 started b", "900 started b; 900 finished a")
  expect told("{speaking}; 310 queued b; {events}; 1000 interrupted a; 1100 flushed")
    == "completed 3; cut_off(terminal) 0"
}

test "a late word doesn't take the voice back, so the skip is of the newer announcement alone" {
  expect told("{overtaken}; 520 word a 2; 1000 key skip; 1020 flushed")
    == "unknown 1; cut_off(vendor) 0"
  expect told("{overtaken}; 520 word a 2; 1000 key skip; 1020 interrupted a; 1020 interrupted b")
    == "cut_off(terminal) 1; cut_off(vendor) 0"
}

test "a finish that's logged just after the next start doesn't free the voice" {
  expect told("{overtaken}; 510 word a 3; 520 finished a; 1000 key skip; 1020 flushed")
    == "unknown 1; cut_off(vendor) 0"
}

test "one skip doesn't explain two interruptions" {
  expect told("{overtaken}; 1000 key skip; 1020 interrupted b; 1020 interrupted a")
    == "cut_off(terminal) 1; cut_off(vendor) 0"
}

test "a skip up to the instant of a takeover is of the earlier announcement" {
  events = each("400 key skip; 400 started b", "400 started b; 400 key skip")
  expect told("{speaking}; 310 queued b; {events}; 410 interrupted a; 420 interrupted b")
    == "cut_off(vendor) 1; cut_off(terminal) 0"
}

test "a skip explains a takeover, however late the interruption is logged" {
  expect told("{speaking}; 310 queued b; 490 key skip; 500 started b; 1020 interrupted a")
    == "cut_off(vendor) 1; unknown 0"
}

test "a flush doesn't hide the interruption of an announcement that was taken over" {
  events = each("600 interrupted a; 600 flushed", "600 flushed; 600 interrupted a")
  expect told("{overtaken}; {events}") == "cut_off(terminal) 1; cut_off(terminal) 0"
}

test "a flush reaches the announcement that had the voice up to that instant" {
  expect told("{speaking}; 310 queued b; 490 key skip; 500 started b; 500 flushed")
    == "cut_off(vendor) 1; cut_off(terminal) 0"
}

test "an announcement that goes on after another has ended can be skipped" {
  ended = "{overtaken}; 700 finished b"
  expect told("{ended}; 900 word a 2; 1000 key skip; 1020 interrupted a")
    == "cut_off(vendor) 2; completed 3"
  expect told("{ended}; 1000 key skip; 1020 interrupted a") == "cut_off(terminal) 1; completed 3"
}

test "a flush cuts off an announcement that has the voice again" {
  resumed = "{overtaken}; 700 finished b; 900 word a 2"
  expect told("{resumed}; 1020 flushed") == "cut_off(terminal) 2; completed 3"
  expect told("{resumed}; 1000 key skip; 1020 flushed") == "cut_off(vendor) 2; completed 3"
}

test "an announcement that starts again, since its end wasn't heard, can pause like any other" {
  again = "{overtaken}; 600 finished a; 700 finished b; 800 started a"
  paused = "900 queued c; 900 started c; 1000 finished c"
  expect history_of(
    "{again}; {paused}; 1100 word a 2; 1200 key skip; 1220 interrupted a"
  ).announcements[0].verdict == speech.Verdict { outcome: :cut_off(:vendor), words_heard: 2 }
}

test "a stray word of a dropped announcement doesn't silence the one that's being spoken" {
  expect told("0 queued b; 0 flushed; {speaking}; 400 word b 1; 900 finished a")
    == "unknown 0; completed 3; line 6: announcement b is spoken after it was dropped, so its outcome is unknown"
}

test "an announcement that wasn't queued gives the voice back when it ends" {
  found =
    history_of("{speaking}; 400 started z; 600 {each("finished", "interrupted")} z; 900 finished a")
  expect found.announcements[0].verdict.outcome == :completed
}

test "an overtaken announcement's word at the instant of a flush isn't heard" {
  events = each("900 finished a; 900 flushed", "900 flushed; 900 finished a")
  expect told("{overtaken}; {events}") == "unknown 1; cut_off(terminal) 0"
}

test "an id can be used again once its announcement has ended" {
  expect told("{speaking}; 900 finished a; 1000 queued a; 1100 flushed")
    == "completed 3; dropped(terminal) 0"
  expect told("{overtaken}; 600 finished a; 700 queued a") == "unknown 1; unknown 0; unknown 0"
}

test "an id can still be used again after a second start has undone its end" {
  expect told("{overtaken}; 600 {each("word a 3", "finished a")}; 700 started a; 800 queued a")
    == "unknown 1; unknown 0; unknown 0; line 7: announcement a starts again without being queued again"
}

test "events that contradict the log are reported" {
  expect told("0 started z") == "line 1: announcement z wasn't queued earlier in the log"
  expect told("{speaking}; 400 word a 4")
    == "unknown 1; line 4: announcement a doesn't have that many words"
  expect told("{speaking}; 400 flushed; 500 started a; 900 finished a")
    == "cut_off(terminal) 1; line 5: announcement a starts again without being queued again"
  expect told("{speaking}; 400 queued a; 500 flushed")
    == "unknown 1; dropped(terminal) 0; line 4: announcement a is queued again, but the log never ended the earlier one"
  expect told("0 queued a; 5 flushed; 10 started a; 900 finished a")
    == "unknown 0; line 3: announcement a is spoken after it was dropped, so its outcome is unknown"
}

test "a word past the text's end is reported, and otherwise ignored" {
  complaint = "announcement a doesn't have that many words"
  expect told("0 queued a; 900 word a 4; 1000 flushed")
    == "dropped(terminal) 0; line 2: {complaint}"
  expect told("0 queued a; 800 flushed; 900 word a 4") == "dropped(terminal) 0; line 3: {complaint}"
}

test "only a logged start can make an announcement late" {
  expect history_of("0 queued a; 2000 started a").announcements[0].late_wait is none
  expect history_of("0 queued a; 2001 started a").announcements[0].late_wait == 2001ms
  expect history_of("0 queued a; 9000 finished a").announcements[0].late_wait is none
}
