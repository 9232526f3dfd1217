import ./story { history_of }

fn printed(events: Str) -> Text {
  var output = Page()
  write_announcement(edit output, history_of(events).announcements[0])
  output.text
}

test "an unknown announcement's missing words are called neither heard nor unheard" {
  expect printed("0 queued a") == """
      00:00:00.000 nothing confirmed (a a, unknown)
        not confirmed: "Total dos euros" (important: amount)

    """
  expect printed("0 queued a; 10 started a; 600 word a 2; 700 restarted") == """
      00:00:00.010 "Total dos" (a a, unknown)
        not confirmed: "euros" (important: amount)

    """
}

test "the words are split where the hearing stopped" {
  words = ["Total", "dos", "euros"]
  heard = each(1, 2)
  expect printed("0 queued a; 10 started a; 600 word a {heard}; 700 flushed; 700 finished a") == """
      00:00:00.010 "{words[..heard].join(" ")}" (a a, cut off by the terminal)
        not heard: "{words[heard..].join(" ")}" (important: amount)
        cause: unexplained; recovery unknown

    """
}

test "a key is listed before an announcement that answers it at once" {
  var output = Page()
  found = history_of("5 queued a; 5 finished a; 5 key repeat")
  write(edit output, Terminal { name: "T1", history: found })
  expect output.text == """
    Transcript of T1, 1970-01-01 (UTC+00:00)
      00:00:00.005 key repeat
      00:00:00.005 "Total dos euros" (a a, completed)

    """
}

// Lists the ids of the announcements in a transcript.
fn listed(events: Str) -> List<Text> {
  var output = Page()
  write(edit output, Terminal { name: "T1", history: history_of(events) })
  output.text.lines().flat_map(line => ids.filter(id => line.contains("({id} {id},")))
}

const ids: List<Text> = ["a", "b", "c"]

test "an announcement that jumps the queue is listed first, even by a clock of whole seconds" {
  expect listed("0 queued a; 0 queued b; 1000 started b; 1000 finished b; 1000 started a")
    == ["b", "a"]
}

test "announcements are listed as the log has them begin or drop, whichever times tie" {
  (events, order) = story.each_order()
  expect listed(events) == order
}
