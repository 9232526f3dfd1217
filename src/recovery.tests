import ./story { history_of }

// The loss, a1, is queued at 100 and cut off at 500.
fn recovery_in(events: Str) -> Recovery? { history_of(events).announcements[0].loss?.recovery }

const lost = "100 queued a1; 200 started a1; 500 flushed"

fn spoken(at: Int, id: Str) -> Text { "{at} queued {id}; {at} started {id}; {at} finished {id}" }

test "the window runs from the stop to the retry's queuing, however late it's spoken" {
  expect recovery_in("{lost}; 10500 queued a2; 90000 finished a2") == :recovered("a2")
  expect recovery_in("{lost}; {spoken(10501, "a2")}") == :not_recovered
}

test "a retry can be queued before the stop, but not at the loss's own instant" {
  ending = "500 interrupted a1; 20000 finished a2"
  expect recovery_in("100 queued a1; 101 queued a2; {ending}") == :recovered("a2")
  expect recovery_in("100 queued a1; 100 queued a2; {ending}") == :not_recovered
}

test "the same words under another prompt aren't a retry" {
  expect recovery_in("{lost}; {spoken(600, "b")}; 20000 flushed") == :not_recovered
}

test "a new sale at the retry's instant is in between, and one at the loss's isn't" {
  event = each("key scan", "key correct", "restarted")
  expect recovery_in("{lost}; {spoken(900, "a2")}; 900 {event}") == :not_recovered
  expect recovery_in("{lost}; {spoken(900, "a2")}; 901 {event}") == :recovered("a2")
  expect recovery_in("100 queued a1; 100 flushed; 100 {event}; {spoken(900, "a2")}")
    == :recovered("a2")
}

test "skip and repeat don't begin a new sale" {
  pressed = "{lost}; 600 key {each("skip", "repeat")}"
  expect recovery_in("{pressed}; {spoken(900, "a2")}") == :recovered("a2")
  expect recovery_in(pressed) == :unknown
}

test "the retry that's named is the first queued of those that were heard" {
  queued = "600 queued a2; 600 queued a3; 600 queued a4"
  expect recovery_in("{lost}; {queued}; 700 finished a4; 800 finished a3; 900 word a2 2")
    == :recovered("a3")
}

test "a retry whose outcome is unknown leaves it open, even after a new sale" {
  retried = "{lost}; 600 queued a2; 700 word a2 2; 800 key scan"
  expect recovery_in("{retried}; 90000 restarted") == :unknown
  expect recovery_in("{retried}; 90000 flushed") == :not_recovered
  expect recovery_in("{lost}; 10501 queued a2") == :not_recovered
}

test "a log that ends within the window leaves it open, unless a new sale rules out a retry" {
  expect recovery_in("{lost}; 10499 flushed") == :unknown
  expect recovery_in("{lost}; 10500 flushed") == :not_recovered
  expect recovery_in("100 queued a1; 101 key scan; 500 flushed") == :not_recovered
  expect recovery_in("100 queued a1; 100 key scan; 500 flushed") == :unknown
}
