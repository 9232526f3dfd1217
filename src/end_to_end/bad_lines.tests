// Lines that are bad, contradict the log or set a clock back.
import server/scenarios { CommandResult, run_command, write_file }
import ../main { madrid_heading, run_on, transcript_of, with_tool }
import ../story { log_text }

test "bad lines are named, and the rest is still reported" with scenarios {
  with_tool(() => {
    log = log_text("0 finished z") + "\n" + log_text("1000 key 5") + `{"at":`
    expect transcript_of(log) == CommandResult {
      exit_code: 1,
      stdout: "{madrid_heading}  09:30:01.000 key 5\n",
      stderr: """
        heard: standard input:1: announcement z wasn't queued earlier in the log
        heard: standard input:4: must be JSON, but ends too soon

        """,
    }

    write_file("bad", "[]")
    expect run_command("morning bad").stderr == "heard: bad:1: must be an object\n"
  })
}

test "the summary says when lines were bad" with scenarios {
  with_tool(() => {
    expect run_command("--show summary", input: "?\n?").stdout
      .ends_with("The logs have a problem on 2 lines, so this report may be incomplete.\n")
  })
}

test "a line with two problems has both named, and counts once" with scenarios {
  with_tool(() => {
    write_file("other", "\n?")
    found = run_on("--show summary other", ["2000 key scan; 1000 started z"])
    expect found.stdout.ends_with(
      "The logs have a problem on 2 lines, so this report may be incomplete.\n"
    )
    expect found.stderr == """
      heard: other:2: must be JSON, but has a syntax error at byte 0
      heard: day.jsonl:2: the time is earlier than on this terminal's previous line
      heard: day.jsonl:2: announcement z wasn't queued earlier in the log

      """
  })
}

test "a clock that's set back is reported, and the line is still used" with scenarios {
  with_tool(() => {
    expect run_on("--show summary --show transcripts", [
      "0 queued a total; 100 started a; 400 word a 1; 1500 interrupted a",
      "600 word a 3; 700 key scan",
    ])
      == CommandResult {
        exit_code: 1,
        stdout: """
          Summary of 1 announcement on 1 terminal
            completed: 1
            cut off by the terminal: 0
            cut off by the vendor's skip: 0
            dropped by the terminal: 0
            dropped by the vendor's skip: 0
            unknown: 0
          Of these, 0 started late.
          The logs have a problem on 1 line, so this report may be incomplete.

          Transcript of madrid-14, 2027-01-05 (UTC+01:00)
            09:30:00.100 "Total dos euros" (total a, completed)
            09:30:00.700 key scan

          """,
        stderr: "heard: day.jsonl:5: the time is earlier than on this terminal's previous line\n",
      }
  })
}

test "another file, terminal or offset isn't a clock that's set back" with scenarios {
  with_tool(() => {
    sale = "0 queued a total; 100 started a; 1100 finished a"
    write_file("old.jsonl", log_text(sale))
    write_file(
      "new.jsonl",
      log_text("5000 queued b total; 5000 started b")
        + log_text(sale, terminal: "cádiz-2")
        + log_text("6000 finished b", offset: 0),
    )

    expect run_command("--show summary new.jsonl old.jsonl") == CommandResult {
      stdout: """
        Summary of 3 announcements on 2 terminals
          completed: 3
          cut off by the terminal: 0
          cut off by the vendor's skip: 0
          dropped by the terminal: 0
          dropped by the vendor's skip: 0
          unknown: 0
        Of these, 0 started late.

        """,
    }
  })
}

test "a word that implies a start is reported, and the outcome stands" with scenarios {
  with_tool(() => {
    expect run_on("--show summary --show transcripts", [
      "0 queued a total; 3300 key skip; 3320 word a 1; 3325 word a 2; 3330 flushed",
    ])
      == CommandResult {
        exit_code: 1,
        stdout: """
          Summary of 1 announcement on 1 terminal
            completed: 0
            cut off by the terminal: 1
            cut off by the vendor's skip: 0
            dropped by the terminal: 0
            dropped by the vendor's skip: 0
            unknown: 0
          Of these, 0 started late.
          The logs have a problem on 1 line, so this report may be incomplete.

          Transcript of madrid-14, 2027-01-05 (UTC+01:00)
            09:30:03.300 key skip
            09:30:03.320 "Total dos" (total a, cut off by the terminal)
              not heard: "euros" (important: amount)
              cause: unexplained; recovery unknown

          """,
        stderr: "heard: day.jsonl:3: announcement a is spoken, but its start wasn't logged\n",
      }
  })
}

test "a finish can both set the clock back and imply a start" with scenarios {
  with_tool(() => {
    expect run_on("--show summary", ["0 queued a total; 2000 key scan; 1000 finished a"])
      == CommandResult {
        exit_code: 1,
        stdout: """
          Summary of 1 announcement on 1 terminal
            completed: 1
            cut off by the terminal: 0
            cut off by the vendor's skip: 0
            dropped by the terminal: 0
            dropped by the vendor's skip: 0
            unknown: 0
          Of these, 0 started late.
          The logs have a problem on 1 line, so this report may be incomplete.

          """,
        stderr: """
          heard: day.jsonl:3: the time is earlier than on this terminal's previous line
          heard: day.jsonl:3: announcement a is spoken, but its start wasn't logged

          """,
      }
  })
}
