import ./logbook { Findings, Terminal }
import ./story { history_of }

fn rows_of(events: Str) -> List<Row> {
  findings = Findings {
    terminals: [Terminal { name: "T1", history: history_of(events) }],
    problems: [],
  }

  rank(findings.announcements())
}

fn order(events: Str) -> Text { rows_of(events).map(row => row.prompt).join(" ") }

test "the count decides, then the share, and then the name" {
  expect order("0 queued a; 0 queued b1; 0 queued b2; 0 queued b3; 1 finished b3; 2 flushed")
    == "b a"
  expect order("0 queued a1; 0 queued a2; 0 queued b; 1 finished a2; 2 flushed") == "b a"
  expect order("0 queued b; 0 queued a; 2 flushed") == "a b"
}

test "skips and unknown endings don't raise a prompt's rank" {
  rows =
    rows_of("0 queued a1; 0 started a1; 5 key skip; 6 flushed; 7 queued b; 8 flushed; 9 queued a2")
  expect rows == [
    Row {
      prompt: "b",
      tally: Tally {
        total: 1,
        dropped: 1,
        labels: Map.of_pairs([("amount", 1)]),
        afterward: Recoveries { unknown: 1 },
      },
    },
    Row { prompt: "a", tally: Tally { total: 2, skipped: 1, unknown: 1 } },
  ]
}

test "half an amount is a lost amount" {
  expect rows_of("0 queued a; 600 word a 2; 700 flushed")[0].tally.cut_off == 1
}

test "a cut after the important words costs nothing" {
  var announcement = copy history_of("0 queued a; 600 word a 2; 700 flushed").announcements[0]
  announcement.script.important = Map.of_pairs([("amount", [2])])
  expect fate_of(announcement) == :heard
}

test "each of a row's counts is printed under its own name" {
  var announcements = List<Announcement>()
  for (times, events) in [
    (1, "0 queued a; 1 flushed"),
    (2, "0 queued a; 300 word a 1; 400 flushed"),
    (3, "0 queued a; 10 started a; 20 key skip; 30 flushed"),
    (4, "0 queued a"),
    (5, "0 queued a; 3000 started a; 4000 finished a"),
    (6, "0 queued a; 20 key skip; 30 flushed"),
  ] {
    var announcement = copy history_of(events).announcements[0]
    announcement.script.important = Map.of_pairs([("ask", [1]), ("unit", [3]), ("sum", [2])])
    announcements.grow_by(times, announcement)
  }

  var plain = copy announcements[0], all = List<read Announcement>(), output = Page()
  plain.script.important = Map()
  all.push(plain)
  for announcement in announcements { all.push(announcement) }
  write(edit output, all)
  expect output.text == """
    Prompts whose important words most often went unspoken
    1. a: unspoken in 3 of 21 announcements
      words lost: sum (3), unit (3), ask (1)
      how: cut off by the terminal (2), dropped by the terminal (1)
      afterward: recovery unknown (3)
      not counted: skipped by the vendor (3), dropped by the vendor's skip (6), unknown (4)
      timing: started late (5)

    """
}
