// These tests run the real main on a simulated machine. The ones here are about the command as a
// whole. Those about one subject are in end_to_end/, and share the helpers below.
import server/scenarios { CommandResult, run_command, write_file }
import ./story { log_text }

pub const morning_log: Str = embed "../examples/morning.jsonl"
pub const morning_report: Str = embed "../examples/morning.txt"

pub fn with_tool(scene: fn()) {
  scenarios.run(main, autostart: false, files: [("morning", morning_log)], scene)
}

pub fn transcript_of(input: Str) -> CommandResult {
  run_command("--show transcripts", input: input)
}

// Runs the program on day.jsonl, which tells these stories one after another.
pub fn run_on(options: Str, stories: [Str]) -> CommandResult {
  write_file("day.jsonl", log_text(stories.join("; ")))
  run_command("{options} day.jsonl")
}

pub const madrid_heading = "Transcript of madrid-14, 2027-01-05 (UTC+01:00)\n"

test "the sample log gives the sample report, from a file or standard input" with scenarios {
  with_tool(() => {
    expect run_command("morning") == CommandResult { stdout: morning_report }
    expect run_command("", input: morning_log) == CommandResult { stdout: morning_report }
  })
}

test "the limits for lateness and skips can be changed" with scenarios {
  with_tool(() => {
    expect not run_command("morning --late-after 3200ms").stdout.contains("late after")
    expect run_command("morning --skip-window 39ms").stdout
      .contains("(total b3, cut off by the terminal)")
    expect run_command("morning --late-after=-1s").exit_code == 2
  })
}

test "a shorter gap splits an episode" with scenarios {
  with_tool(() => {
    expect run_command("morning --show episodes --episode-gap 2s").stdout == """
      Episodes of confusion
      1. madrid-14, 2027-01-05 (UTC+01:00) at 09:30:04.000: 1 repeat request and 0 corrections
        No announcement that went wrong is linked to it.
      2. madrid-14, 2027-01-05 (UTC+01:00) at 09:30:07.000: 0 repeat requests and 1 correction
        No announcement that went wrong is linked to it.

      """
  })
}

test "terminals share neither ids, flushes nor skips" with scenarios {
  with_tool(() => {
    speaking = "0 queued a battery; 1000 started a"
    log = log_text("{speaking}; 2000 key skip; 3000 finished a", "sevilla-3")
      + log_text("{speaking}; 2000 flushed")
    expect transcript_of(log) == CommandResult {
      stdout: """
        Transcript of madrid-14, 2027-01-05 (UTC+01:00)
          09:30:01.000 nothing heard (battery a, cut off by the terminal)
            not heard: "Batería baja"

        Transcript of sevilla-3, 2027-01-05 (UTC+01:00)
          09:30:01.000 "Batería baja" (battery a, completed)
          09:30:02.000 key skip

        """,
    }
  })
}

test "an empty log gives an empty report" with scenarios {
  with_tool(() => {
    expect run_command("", input: "") == CommandResult {
      stdout: """
        Summary of 0 announcements on 0 terminals
          completed: 0
          cut off by the terminal: 0
          cut off by the vendor's skip: 0
          dropped by the terminal: 0
          dropped by the vendor's skip: 0
          unknown: 0
        Of these, 0 started late.

        Prompts whose important words most often went unspoken
        No announcement has important words.

        Causes of the losses
        None.

        Episodes of confusion
        None.

        """,
    }
  })
}

test "a log that can't be read gives no report" with scenarios {
  with_tool(() => {
    expect run_command("morning x")
      == CommandResult { exit_code: 2, stderr: "heard: \"x\": no such file or folder\n" }
  })
}

test "a log can't forge a line or control the screen" with scenarios {
  with_tool(() => {
    expect transcript_of(log_text(`1000 key a\nb\u001b[2J`)).stdout
      == "{madrid_heading}  09:30:01.000 key a\u{fffd}b\u{fffd}[2J\n"
  })
}

test "those windows take and refuse the same values as the skip's" with scenarios {
  with_tool(() => {
    option = each("--cause-window", "--retry-window")
    (value, exit_code) = each(("0s", 0), ("100000000h", 0), ("-1ms", 2), ("soon", 2), ("5", 2))
    usual = run_command("--skip-window={value}", input: "")
    expect usual.exit_code == exit_code
    expect run_command("{option}={value}", input: "")
      == CommandResult { ..usual, stderr: usual.stderr.replace("--skip-window", option) }
  })
}

// An alert takes over from announcement a, after its first word.
fn until_alert(prompt: Str) -> Text {
  "0 queued a {prompt}; 10 started a; 300 word a 1; 350 queued b battery; 400 started b"
}

// Runs the program on one log, which has a story for each of two terminals.
fn run_on_two(madrid: [Str], sevilla: [Str]) -> CommandResult {
  log = log_text(madrid.join("; ")) + log_text(sevilla.join("; "), "sevilla-3")
  run_command("--show ranking --show transcripts", input: log)
}

test "a finished alert's late word doesn't silence what goes on after it" with scenarios {
  with_tool(() => {
    paused = "{until_alert("prize")}; 1000 finished b"
    expect run_on_two(
      [paused, "1000 word b 1; 1300 word a 2; 1600 word a 3; 1700 key skip; 1720 interrupted a"],
      [paused, "1020 word b 1; 1300 word a 2; 2200 finished a"],
    )
      == CommandResult {
        stdout: """
          Prompts whose important words most often went unspoken
          1. prize: unspoken in 0 of 2 announcements
            not counted: skipped by the vendor (1)

          Transcript of madrid-14, 2027-01-05 (UTC+01:00)
            09:30:00.010 "Cupón premiado con" (prize a, cut off by the vendor's skip)
              not heard: "veinte euros" (important: amount)
            09:30:00.400 "Batería baja" (battery b, completed)
            09:30:01.700 key skip

          Transcript of sevilla-3, 2027-01-05 (UTC+01:00)
            09:30:00.010 "Cupón premiado con veinte euros" (prize a, completed)
            09:30:00.400 "Batería baja" (battery b, completed)

          """,
      }
  })
}

test "a late finish doesn't make up for a last word that was talked over" with scenarios {
  with_tool(() => {
    expect run_on("--show transcripts", [
      until_alert("total"),
      "600 word a 2; 900 word a 3; 1000 finished b; 1010 finished a; 1020 interrupted a",
      "20000 key scan",
    ])
      == CommandResult {
        stdout: """
          Transcript of madrid-14, 2027-01-05 (UTC+01:00)
            09:30:00.010 "Total" (total a, cut off by the terminal)
              not heard: "dos euros" (important: amount)
              cause: prompt battery; not recovered
            09:30:00.400 "Batería baja" (battery b, completed)
            09:30:20.000 key scan

          """,
      }
  })
}

test "an amount that was talked over isn't heard, but one that only paused is" with scenarios {
  with_tool(() => {
    expect run_on_two(
      [until_alert("total"), "600 word a 2; 1000 finished b; 1300 word a 3; 1300 finished a"],
      [until_alert("total"), "1000 finished b; 1300 word a 2; 1600 word a 3; 1600 finished a"],
    )
      == CommandResult {
        stdout: """
          Prompts whose important words most often went unspoken
          1. total: unspoken in 0 of 2 announcements
            not counted: unknown (1)

          Transcript of madrid-14, 2027-01-05 (UTC+01:00)
            09:30:00.010 "Total" (total a, unknown)
              not confirmed: "dos euros" (important: amount)
            09:30:00.400 "Batería baja" (battery b, completed)

          Transcript of sevilla-3, 2027-01-05 (UTC+01:00)
            09:30:00.010 "Total dos euros" (total a, completed)
            09:30:00.400 "Batería baja" (battery b, completed)

          """,
      }
  })
}

test "what goes on after it was talked over is neither a recovery nor a loss" with scenarios {
  with_tool(() => {
    retried = [
      "0 queued a total; 10 started a; 300 word a 1; 400 flushed",
      "2000 queued r total; 2010 started r; 2300 word r 1; 2350 queued b battery; 2400 started b",
      "2600 word r 2; 3000 finished b; 3300 finished r; 20000 key scan",
    ]

    expect run_on_two(retried, [
      until_alert("prize"),
      "600 word a 2; 1000 finished b; 1300 word a 3; 1400 interrupted a",
    ])
      == CommandResult {
        stdout: """
          Prompts whose important words most often went unspoken
          1. total: unspoken in 1 of 2 announcements
            words lost: amount (1)
            how: cut off by the terminal (1)
            afterward: recovery unknown (1)
            not counted: unknown (1)
          2. prize: unspoken in 0 of 1 announcement
            not counted: unknown (1)

          Transcript of madrid-14, 2027-01-05 (UTC+01:00)
            09:30:00.010 "Total" (total a, cut off by the terminal)
              not heard: "dos euros" (important: amount)
              cause: unexplained; recovery unknown
            09:30:02.010 "Total" (total r, unknown)
              not confirmed: "dos euros" (important: amount)
            09:30:02.400 "Batería baja" (battery b, completed)
            09:30:20.000 key scan

          Transcript of sevilla-3, 2027-01-05 (UTC+01:00)
            09:30:00.010 "Cupón" (prize a, unknown)
              not confirmed: "premiado con veinte euros" (important: amount)
            09:30:00.400 "Batería baja" (battery b, completed)

          """,
      }
  })
}

test "a flush that ties with the last word spares only what had finished first" with scenarios {
  with_tool(() => {
    expect run_on("--show ranking --show transcripts", [
      "0 queued a total; 10 started a; 300 word a 1; 600 word a 2",
      "900 word a 3; 900 finished a; 900 flushed; 20000 key scan",
      "20100 queued b total; 20110 started b; 20400 word b 1; 20700 word b 2",
      "21000 flushed; 21000 word b 3; 21000 finished b; 40000 key scan",
      "40100 queued c total; 40110 started c; 40400 word c 1; 40700 word c 2",
      "41000 word c 3; 41000 flushed; 60000 key scan",
    ])
      == CommandResult {
        stdout: """
          Prompts whose important words most often went unspoken
          1. total: unspoken in 2 of 3 announcements
            words lost: amount (2)
            how: cut off by the terminal (2)
            afterward: not recovered (2)

          Transcript of madrid-14, 2027-01-05 (UTC+01:00)
            09:30:00.010 "Total dos euros" (total a, completed)
            09:30:20.000 key scan
            09:30:20.110 "Total dos" (total b, cut off by the terminal)
              not heard: "euros" (important: amount)
              cause: unexplained; not recovered
            09:30:40.000 key scan
            09:30:40.110 "Total dos" (total c, cut off by the terminal)
              not heard: "euros" (important: amount)
              cause: unexplained; not recovered
            09:31:00.000 key scan

          """,
      }
  })
}
