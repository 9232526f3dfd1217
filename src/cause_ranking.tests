import ./history { Loss, Recovery }
import ./story { history_of }

// Prints the section for this many losses of each kind.
fn printed(kinds: [(Size, Cause, Text, Recovery)]) -> Text {
  var announcement = copy history_of("0 queued a; 1 flushed").announcements[0]
  var announcements = List<Announcement>()
  for (times, cause, prompt, recovery) in kinds {
    announcement.script.prompt = prompt
    announcement.loss = Loss { cause, recovery }
    announcements.grow_by(times, announcement)
  }

  var all = List<read Announcement>(), output = Page()
  for each_one in announcements { all.push(each_one) }
  write(edit output, all)
  output.text
}

test "causes are in order of what wasn't recovered, then of losses, and then of name" {
  expect printed([
    (1, :unexplained, "a", :unknown),
    (1, :prompt("a"), "a", :unknown),
    (1, :key("z"), "a", :unknown),
    (1, :key("a"), "a", :unknown),
    (1000, :prompt("y"), "a", :recovered("a2")),
    (1, :prompt("z"), "a", :not_recovered),
  ]) == """
    Causes of the losses
    1. prompt z: 1 loss, 1 not recovered
      a: not recovered (1)
    2. prompt y: 1,000 losses, 0 not recovered
      a: recovered (1,000)
    3. key a: 1 loss, 0 not recovered
      a: recovery unknown (1)
    4. key z: 1 loss, 0 not recovered
      a: recovery unknown (1)
    5. prompt a: 1 loss, 0 not recovered
      a: recovery unknown (1)
    6. unexplained: 1 loss, 0 not recovered
      a: recovery unknown (1)

    """
}

test "a cause's prompts are in the same order, by their names as they're printed" {
  expect printed([
    (1, :unexplained, "a\n", :unknown),
    (1, :unexplained, "ab", :unknown),
    (3, :unexplained, "c", :unknown),
    (2, :unexplained, "c", :recovered("c2")),
    (1, :unexplained, "c", :not_recovered),
    (2, :unexplained, "d", :not_recovered),
    (2, :unexplained, "e", :unknown),
  ]) == """
    Causes of the losses
    1. unexplained: 12 losses, 3 not recovered
      d: not recovered (2)
      c: not recovered (1), recovered (2), recovery unknown (3)
      e: recovery unknown (2)
      ab: recovery unknown (1)
      a\u{fffd}: recovery unknown (1)

    """
}
