import ./story { history_of }

fn sizes(events: Str) -> List<Int> {
  group(history_of(events).keys, 20s).map(episode => episode.presses.size)
}

// Lists the ids of each episode's suspects.
fn suspect_ids(events: Str) -> List<Text> {
  found = history_of(events)
  suspects(found, group(found.keys, 20s), 20s)
    .map(announcements => announcements.map(announcement => announcement.script.id).join(" "))
}

test "an episode goes on while presses are no further apart than the gap" {
  expect sizes("0 key repeat; 20000 key correct; 40000 key repeat; 60001 key repeat") == [3, 1]
  expect sizes("5 key repeat; 5 key repeat") == [2]
}

test "other keys neither start, end nor prolong an episode" {
  expect sizes("0 key skip; 1 key 5").is_empty()
  expect sizes("0 key repeat; 10 key confirm; 20 key correct") == [2]
  expect sizes("0 key repeat; 15000 key 5; 30000 key repeat") == [1, 1]
}

test "the gap is measured from the end of an announcement that went wrong" {
  cut = "0 queued a; 0 started a; 5000 flushed"
  expect suspect_ids("{cut}; 25000 key repeat") == ["a"]
  expect suspect_ids("{cut}; 25001 key repeat") == [""]
}

test "an announcement that went well, or came afterward, is no suspect" {
  expect suspect_ids("0 queued a; 900 finished a; 1000 key repeat; 1001 queued b; 1002 flushed")
    == [""]
}

test "an announcement that's still waiting is a suspect, but only once" {
  expect suspect_ids(
    "0 queued a; 1000 key repeat; 30000 key repeat; 31000 started a; 32000 finished a"
  ) == ["a", ""]
}

test "an announcement that's queued during an episode is a suspect, up to its last press" {
  expect suspect_ids("0 key repeat; 5000 queued a; 5100 flushed; 9000 key repeat") == ["a"]
  expect suspect_ids("0 key repeat; 9000 key repeat; 9000 queued a; 9100 flushed") == ["a"]
  expect suspect_ids("0 key repeat; 9000 key repeat; 9001 queued a; 9100 flushed") == [""]
}

test "the gap is measured from the end, however the announcement went wrong" {
  ends_at_5000 = each(
    "0 queued a; 5000 {each("flushed", "interrupted a")}",
    "0 queued a; 10 started a; 300 word a 1; 4900 key skip; 5000 interrupted a; 5100 word a 2",
    "0 queued a; 10 started a; 5000 word a 1; 9000 restarted",
    "5000 queued a",
    "0 queued a; 10 started a; 5000 word a 1; 5500 queued b; 6000 finished b; 9000 flushed",
    "0 queued a; 3000 started a; 5000 finished a; 9000 flushed",
  )

  expect suspect_ids("{ends_at_5000}; 25000 key repeat") == ["a"]
  expect suspect_ids("{ends_at_5000}; 25001 key repeat") == [""]
}

test "speech after a drop doesn't make an announcement last longer" {
  spoken = "0 queued a; 5000 flushed; 24000 started a; 24300 word a 1"
  expect suspect_ids("{spoken}; 25000 key repeat") == ["a"]
  expect suspect_ids("{spoken}; 25001 key repeat") == [""]
}

test "suspects are listed in the order in which they began or were dropped" {
  expect suspect_ids(
    "0 queued a; 0 queued b; 0 queued c; 10 started c; 20 interrupted b; 30 flushed; 40 key correct"
  ) == ["c b a"]
}

test "suspects keep that order, whichever times tie" {
  (events, order) = story.each_order()
  expect suspect_ids("{events}; 40 key correct") == [order.join(" ")]
}
