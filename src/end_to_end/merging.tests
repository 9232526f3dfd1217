// Merging several logs: their order, their copies and their ties.
import server/scenarios { CommandResult, run_command, write_file }
import ../main { madrid_heading, morning_log, morning_report, transcript_of, with_tool }
import ../story { log_text }

test "logs are merged by time, in whatever order they're named" with scenarios {
  with_tool(() => {
    lines = morning_log.lines()
    write_file("first", lines[..5].join("\n"))
    write_file("second", lines[5..].join("\r\n"))
    expect run_command("second first") == CommandResult { stdout: morning_report }
  })
}

test "times are compared as instants, and shown as the log has them" with scenarios {
  with_tool(() => {
    log = log_text("2000 key b") + log_text("1000 key a", offset: -600)
    expect transcript_of(log).stdout
      == "Transcript of madrid-14, 2027-01-04 (UTC-10:00)\n  22:30:01.000 key a\n\n{madrid_heading}  09:30:02.000 key b\n"
  })
}

test "an event that's in two logs counts once, but twice in one log counts twice" with scenarios {
  with_tool(() => {
    lines = morning_log.lines()
    write_file("first", lines[..15].join("\n"))
    write_file("second", lines[5..].join("\n"))
    arguments = each("first second", "second first", "morning morning")
    expect run_command(arguments) == CommandResult { stdout: morning_report }

    write_file("twice", log_text("1000 key 5; 1000 key 5"))
    expect run_command("twice twice --show transcripts").stdout
      == madrid_heading + "  09:30:01.000 key 5\n".repeat(2)
  })
}

test "skips with different names are different events when logs are merged" with scenarios {
  with_tool(() => {
    overlap = "500 key next; 530 interrupted a1"
    opening = "0 queued a1 total; 100 started a1; 430 word a1 1"
    write_file("old.jsonl", log_text("{opening}; {overlap}; 900 key skip"))
    write_file("new.jsonl", log_text("{overlap}; 900 key next; 5000 key scan"))
    expect run_command("--show summary --show transcripts --skip-key next old.jsonl new.jsonl")
      == CommandResult {
        stdout: """
          Summary of 1 announcement on 1 terminal
            completed: 0
            cut off by the terminal: 0
            cut off by the vendor's skip: 1
            dropped by the terminal: 0
            dropped by the vendor's skip: 0
            unknown: 0
          Of these, 0 started late.

          Transcript of madrid-14, 2027-01-05 (UTC+01:00)
            09:30:00.100 "Total" (total a1, cut off by the vendor's skip)
              not heard: "dos euros" (important: amount)
            09:30:00.500 key next
            09:30:00.900 key skip
            09:30:00.900 key next
            09:30:05.000 key scan

          """,
      }
  })
}

test "a flush stays before its replacement when the newer log is named first" with scenarios {
  with_tool(() => {
    // The eighth line is a flush, and the ninth is queued at the same instant.
    lines = morning_log.lines()
    write_file("older", lines[..each(8, 15)].join("\n"))
    write_file("newer", lines[8..].join("\n"))
    expect run_command("newer older") == CommandResult { stdout: morning_report }
  })
}

test "a fleet's older file goes first, though it started on another terminal" with scenarios {
  with_tool(() => {
    write_file("older", log_text("-3600000 key scan", "sevilla-3") + log_text("0 flushed"))
    write_file("newer", log_text("0 queued a prize; 0 started a; 1500 finished a"))
    expect run_command("--show ranking --show transcripts newer older") == CommandResult {
      stdout: """
        Prompts whose important words most often went unspoken
        1. prize: unspoken in 0 of 1 announcement

        Transcript of madrid-14, 2027-01-05 (UTC+01:00)
          09:30:00.000 "Cupón premiado con veinte euros" (prize a, completed)

        Transcript of sevilla-3, 2027-01-05 (UTC+01:00)
          08:30:00.000 key scan

        """,
    }
  })
}

test "a copy whose flush is missing or torn doesn't move that flush" with scenarios {
  with_tool(() => {
    waiting = log_text("0 queued z battery")
    flush = log_text("5000 flushed")
    prize = log_text("5000 queued a prize; 5000 started a; 6500 finished a")
    write_file("day", waiting + flush + prize)
    write_file("extract", waiting + prize)
    write_file("torn", waiting + flush.replace(`shed"}`, "") + prize)

    ranked = """
      Prompts whose important words most often went unspoken
      1. prize: unspoken in 0 of 1 announcement
      """

    heard = """
      Transcript of madrid-14, 2027-01-05 (UTC+01:00)
        09:30:05.000 nothing heard (battery z, dropped by the terminal)
          not heard: "Batería baja"
        09:30:05.000 "Cupón premiado con veinte euros" (prize a, completed)

      """

    expect run_command("--show ranking --show transcripts extract day")
      == CommandResult { stdout: "{ranked}\n\n{heard}" }

    torn = run_command("--show transcripts torn day")
    expect (torn.exit_code, torn.stdout) == (1, heard)
    expect torn.stderr.starts_with("heard: torn:2: ")
  })
}
