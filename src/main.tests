// These tests run the real main on a simulated machine. The ones here are about the command as a
// whole. Those about one subject are in end_to_end/, and share the helpers below.
import server/scenarios { CommandResult, run_command, write_file }
import ./story { log_text }

pub const morning_log: Str = embed "../examples/morning.jsonl"
pub const morning_report: Str = embed "../examples/morning.txt"

pub fn with_tool(scene: fn()) {
  scenarios.run(main, autostart: false, files: [("morning", morning_log)], scene)
}

pub fn transcript_of(input: Str) -> CommandResult {
  run_command("--show transcripts", input: input)
}

// Runs the program on day.jsonl, which tells these stories one after another.
pub fn run_on(options: Str, stories: [Str]) -> CommandResult {
  write_file("day.jsonl", log_text(stories.join("; ")))
  run_command("{options} day.jsonl")
}

pub const madrid_heading = "Transcript of madrid-14, 2027-01-05 (UTC+01:00)\n"

test "the sample log gives the sample report, from a file or standard input" with scenarios {
  with_tool(() => {
    expect run_command("morning") == CommandResult { stdout: morning_report }
    expect run_command("", input: morning_log) == CommandResult { stdout: morning_report }
  })
}

test "an empty log gives an empty report" with scenarios {
  with_tool(() => {
    expect run_command("", input: "") == CommandResult {
      stdout: """
        Summary of 0 announcements on 0 terminals
          completed: 0
          cut off by the terminal: 0
          cut off by the vendor's skip: 0
          dropped by the terminal: 0
          dropped by the vendor's skip: 0
          unknown: 0
        Of these, 0 started late.

        Prompts whose important words most often went unspoken
        No announcement has important words.

        Causes of the losses
        None.

        Episodes of confusion
        None.

        """,
    }
  })
}

test "terminals share neither ids, flushes nor skips" with scenarios {
  with_tool(() => {
    speaking = "0 queued a battery; 1000 started a"
    log = log_text("{speaking}; 2000 key skip; 3000 finished a", "sevilla-3")
      + log_text("{speaking}; 2000 flushed")
    expect transcript_of(log) == CommandResult {
      stdout: """
        Transcript of madrid-14, 2027-01-05 (UTC+01:00)
          09:30:01.000 nothing heard (battery a, cut off by the terminal)
            not heard: "Batería baja"

        Transcript of sevilla-3, 2027-01-05 (UTC+01:00)
          09:30:01.000 "Batería baja" (battery a, completed)
          09:30:02.000 key skip

        """,
    }
  })
}

test "a log can't forge a line or control the screen" with scenarios {
  with_tool(() => {
    expect transcript_of(log_text(`1000 key a\nb\u001b[2J`)).stdout
      == "{madrid_heading}  09:30:01.000 key a\u{fffd}b\u{fffd}[2J\n"
  })
}

test "a log that can't be read gives no report" with scenarios {
  with_tool(() => {
    expect run_command("morning x")
      == CommandResult { exit_code: 2, stderr: "heard: \"x\": no such file or folder\n" }

    write_file("log", log_text("0 key scan"))
    expect run_command("log missing")
      == CommandResult { exit_code: 2, stderr: "heard: \"missing\": no such file or folder\n" }
  })
}

test "the limits for lateness and skips can be changed" with scenarios {
  with_tool(() => {
    expect not run_command("morning --late-after 3200ms").stdout.contains("late after")
    expect run_command("morning --skip-window 39ms").stdout
      .contains("(total b3, cut off by the terminal)")
    expect run_command("morning --late-after=-1s").exit_code == 2
  })
}

test "the windows for causes and retries take and refuse the same values as the skip's"
    with scenarios {
  with_tool(() => {
    option = each("--cause-window", "--retry-window")
    (value, exit_code) = each(("0s", 0), ("100000000h", 0), ("-1ms", 2), ("soon", 2), ("5", 2))
    usual = run_command("--skip-window={value}", input: "")
    expect usual.exit_code == exit_code
    expect run_command("{option}={value}", input: "")
      == CommandResult { ..usual, stderr: usual.stderr.replace("--skip-window", option) }
  })
}
