import ./story

type Few = Int where 0 <= it <= 2

// A well-formed line gives its terminal, its time in milliseconds, and its offset in hours.
type Line = event(terminal: Few, ms: Few, hours: Few) | torn(terminal: Few, ms: Few) | blank

fn Line.text(self) -> Text {
  match self {
    :event(terminal, ms, hours) => story.log_text("{ms} flushed", "T{terminal}", hours * 60)
    :torn(terminal, ms) => story.log_text("{ms} started", "T{terminal}")
    :blank => ""
  }
}

fn Line.time_on(self, terminal: Int) -> Int? {
  if self is :event(own, ms, _) and own == terminal { ms } else { none }
}

test "a good line is reported exactly when its terminal's clock went back in its file" (
  files: [List<Line>; 2],
) {
  var book = Logbook(), expected = List<Origin>()
  for file, lines in files {
    for position, line in lines {
      origin = Origin { file, line: position + 1 }
      book.add_line(line.text(), origin)
      is_reported = match line {
        :event(terminal, ms, _) => lines[..position]
              .filter_map(earlier => earlier.time_on(terminal))
              .last()
            is some(previous)
          and ms < previous
        :torn(_, _) => true
        :blank => false
      }

      if is_reported { expected.push(origin) }
    }
  }

  findings = book.reconstruct(story.settings)
  expect findings.problems.map(problem => problem.origin) == expected
}
