import ./story { history_of }

// Returns the cause of the first loss to be queued.
fn cause_in(events: Str) -> Text {
  "{history_of(events).announcements.filter_map(announcement => announcement.loss)[0].cause}"
}

const speaking = "0 queued a; 0 queued b; 10 started a"

test "the last press is the cause, and skip is passed over" {
  expect cause_in("{speaking}; 400 key 5; 500 key 6; 500 flushed; 500 key 7; 501 key 8") == "key 7"
  expect cause_in("{speaking}; 20 started b; 20 key 5; 30 key skip; 40 interrupted a") == "key 5"
  expect cause_in("0 queued a; 10 key 5; 20 key skip; 30 started a; 30 flushed") == "key 5"
}

test "any start between a press and the stop rules the press out" {
  event = each("started b", "word b 1", "started z", "started a")
  expect cause_in("0 queued c; {speaking}; 400 key 5; {each(400, 419)} {event}; 420 interrupted c")
    == "unexplained"
}

test "the stop of a takeover is when the voice was taken, however late it's logged" {
  expect cause_in("{speaking}; 500 started b; 8900 key 5; 9000 interrupted a") == "prompt b"
}

test "a loss that begins at its stop isn't its own cause" {
  expect cause_in("{speaking}; 10 interrupted a") == "unexplained"
  expect cause_in("{speaking}; 10 interrupted a; 10 started b") == "prompt b"
}

test "of those that begin at one instant, the first that's logged is the cause" {
  (first, second) = each(("b", "c"), ("c", "b"))
  expect cause_in(
    "{speaking}; 500 interrupted a; 500 queued c; 500 started {first}; 500 started {second}"
  ) == "prompt {first}"
}

test "a successor can begin up to the window before the stop, and begins only once" {
  jumped = "0 queued a; 1 queued b; 500 {each("started b", "word b 1")}"
  expect cause_in("{jumped}; 1000 interrupted a") == "prompt b"
  expect cause_in("{jumped}; 1001 started b; 1001 interrupted a") == "unexplained"
}

test "an announcement that was dropped never begins" {
  expect cause_in("{speaking}; 20 queued c; 500 flushed; 500 started c") == "unexplained"
}

test "a restart at an announcement's queuing rules it out, but not a successor that it overtook" {
  restart = "600 queued d; 600 started d; 600 started c; 600 restarted"
  expect cause_in("{speaking}; 500 interrupted a; 500 queued c; {restart}") == "prompt c"
}

test "a restart doesn't rule out what began at the stop" {
  expect cause_in("{speaking}; 500 flushed; 500 restarted; 500 queued c; 500 started c")
    == "prompt c"
}
