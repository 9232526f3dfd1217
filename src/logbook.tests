import ./pieces { Few, Pressed, Step, cut_and_shuffle }
import ./story

// A well-formed line gives its terminal, its time in milliseconds, and its offset in hours.
type Line = event(terminal: Few, ms: Few, hours: Few) | torn(terminal: Few, ms: Few) | blank

fn Line.text(self) -> Text {
  match self {
    :event(terminal, ms, hours) => story.log_text("{ms} flushed", "T{terminal}", hours * 60)
    :torn(terminal, ms) => story.log_text("{ms} started a", "T{terminal}").replace(`,"id":"a"`, "")
    :blank => ""
  }
}

fn Line.time_on(self, terminal: Int) -> Int? {
  if self is :event(own, ms, _) and own == terminal { ms } else { none }
}

test "a good line is reported exactly when its terminal's clock went back in its file" (
  files: [List<Line>; 2],
) {
  var book = Logbook(), expected = List<Origin>()
  for file, lines in files {
    for position, line in lines {
      origin = Origin { file, line: position + 1 }
      book.add_line(line.text(), origin)
      is_reported = match line {
        :event(terminal, ms, _) => lines[..position]
              .filter_map(earlier => earlier.time_on(terminal))
              .last()
            is some(previous)
          and ms < previous
        :torn(_, _) => true
        :blank => false
      }

      if is_reported { expected.push(origin) }
    }
  }

  findings = book.reconstruct(story.default_settings)
  expect findings.problems.map(problem => problem.origin) == expected
}

fn merged_keys(files: [List<Pressed>]) -> List<Text> {
  var book = Logbook()
  for file, lines in files {
    for position, line in lines {
      text = story.log_text("{line.ms} key {line.key}", "T{line.terminal}")
      end = if line.is_torn { text.size - 2 } else { text.size }
      book.add_line(text[..end], Origin { file, line: position + 1 })
    }
  }

  terminals = book.reconstruct(story.default_settings).terminals
  terminals.flat_map(terminal => terminal.history.keys.map(key => "{key.press.key}"))
}

test "a fleet's log that's cut into files comes back in order, however they overlap or are named" (
  steps: List<Step>,
  overlap: Few,
  seed: u64,
) {
  (whole, files) = cut_and_shuffle(steps, overlap, seed)
  expect merged_keys(files) == whole.sorted_by(line => line.terminal).map(line => line.key)
}

test "ties go by earlier events for the terminal, then by the files' starts, and then as named" (
  drawn: [List<(Few, Few, Bool)>; 3],
) {
  files = List.filled_by(3, file => List.filled_by(drawn[file].size, line => {
    (terminal, ms, is_torn) = drawn[file][line]
    Pressed { terminal, ms, key: "{file}.{line}", is_torn }
  }))

  well_formed = files.map(lines => lines.filter(line => not line.is_torn))
  var expected = List<Text>()
  for terminal in 0..=2 {
    for ms in 0..=2 {
      var begun = List<List<Pressed>>(), others = List<List<Pressed>>()
      for lines in well_formed {
        has_begun = lines.any(line => line.terminal == terminal and line.ms < ms)
        if has_begun { begun.push(lines) } else { others.push(lines) }
      }

      others.sort_by(lines => lines.map(line => line.ms).min() else 0)
      for lines in begun + others {
        for line in lines {
          if line.terminal == terminal and line.ms == ms { expected.push(line.key) }
        }
      }
    }
  }

  expect merged_keys(files) == expected
}
