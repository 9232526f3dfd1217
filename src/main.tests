// These tests run the real main on a simulated machine. The ones here are about the command as a
// whole. Those about one subject are in end_to_end/, and share the helpers below.
import server/scenarios { CommandResult, run_command, write_file }
import ./story { log_text }

pub const morning_log: Str = embed "../examples/morning.jsonl"
pub const morning_report: Str = embed "../examples/morning.txt"

pub fn with_tool(scene: fn()) {
  scenarios.run(main, autostart: false, files: [("morning", morning_log)], scene)
}

pub fn transcript_of(input: Str) -> CommandResult {
  run_command("--show transcripts", input: input)
}

// Runs the program on day.jsonl, which tells these stories one after another.
pub fn run_on(options: Str, stories: [Str]) -> CommandResult {
  write_file("day.jsonl", log_text(stories.join("; ")))
  run_command("{options} day.jsonl")
}

pub const madrid_heading = "Transcript of madrid-14, 2027-01-05 (UTC+01:00)\n"

test "the sample log gives the sample report, from a file or standard input" with scenarios {
  with_tool(() => {
    expect run_command("morning") == CommandResult { stdout: morning_report }
    expect run_command("", input: morning_log) == CommandResult { stdout: morning_report }
  })
}

test "the limits for lateness and skips can be changed" with scenarios {
  with_tool(() => {
    expect not run_command("morning --late-after 3200ms").stdout.contains("late after")
    expect run_command("morning --skip-window 39ms").stdout
      .contains("(total b3, cut off by the terminal)")
    expect run_command("morning --late-after=-1s").exit_code == 2
  })
}

test "a shorter gap splits an episode" with scenarios {
  with_tool(() => {
    expect run_command("morning --show episodes --episode-gap 2s").stdout == """
      Episodes of confusion
      1. madrid-14, 2027-01-05 (UTC+01:00) at 09:30:04.000: 1 repeat request and 0 corrections
        No announcement that went wrong is linked to it.
      2. madrid-14, 2027-01-05 (UTC+01:00) at 09:30:07.000: 0 repeat requests and 1 correction
        No announcement that went wrong is linked to it.

      """
  })
}

test "terminals share neither ids, flushes nor skips" with scenarios {
  with_tool(() => {
    speaking = "0 queued a battery; 1000 started a"
    log = log_text("{speaking}; 2000 key skip; 3000 finished a", "sevilla-3")
      + log_text("{speaking}; 2000 flushed")
    expect transcript_of(log) == CommandResult {
      stdout: """
        Transcript of madrid-14, 2027-01-05 (UTC+01:00)
          09:30:01.000 nothing heard (battery a, cut off by the terminal)
            not heard: "Batería baja"

        Transcript of sevilla-3, 2027-01-05 (UTC+01:00)
          09:30:01.000 "Batería baja" (battery a, completed)
          09:30:02.000 key skip

        """,
    }
  })
}

test "an empty log gives an empty report" with scenarios {
  with_tool(() => {
    expect run_command("", input: "") == CommandResult {
      stdout: """
        Summary of 0 announcements on 0 terminals
          completed: 0
          cut off by the terminal: 0
          cut off by the vendor's skip: 0
          dropped by the terminal: 0
          dropped by the vendor's skip: 0
          unknown: 0
        Of these, 0 started late.

        Prompts whose important words most often went unspoken
        No announcement has important words.

        Causes of the losses
        None.

        Episodes of confusion
        None.

        """,
    }
  })
}

test "a log that can't be read gives no report" with scenarios {
  with_tool(() => {
    expect run_command("morning x")
      == CommandResult { exit_code: 2, stderr: "heard: \"x\": no such file or folder\n" }
  })
}

test "a log can't forge a line or control the screen" with scenarios {
  with_tool(() => {
    expect transcript_of(log_text(`1000 key a\nb\u001b[2J`)).stdout
      == "{madrid_heading}  09:30:01.000 key a\u{fffd}b\u{fffd}[2J\n"
  })
}

test "what a skip clears from the queue isn't counted against the terminal" with scenarios {
  with_tool(() => {
    expect run_on("", [
      "0 queued a draw; 0 queued b total; 100 started a; 400 word a 1; 500 key skip; 530 flushed",
      "3000 key repeat; 3050 queued c total; 3100 started c; 4100 finished c",
      "60000 queued d prize; 60100 started d; 61000 word d 3; 61100 flushed",
      "61100 queued e battery; 61150 started e; 61800 finished e",
    ])
      == CommandResult {
        stdout: """
          Summary of 5 announcements on 1 terminal
            completed: 2
            cut off by the terminal: 1
            cut off by the vendor's skip: 1
            dropped by the terminal: 0
            dropped by the vendor's skip: 1
            unknown: 0
          Of these, 0 started late.

          Prompts whose important words most often went unspoken
          1. prize: unspoken in 1 of 1 announcement
            words lost: amount (1)
            how: cut off by the terminal (1)
            afterward: recovery unknown (1)
          2. draw: unspoken in 0 of 1 announcement
            not counted: skipped by the vendor (1)
          3. total: unspoken in 0 of 2 announcements
            not counted: dropped by the vendor's skip (1)

          Causes of the losses
          1. prompt battery: 1 loss, 0 not recovered
            prize: recovery unknown (1)

          Episodes of confusion
          1. madrid-14, 2027-01-05 (UTC+01:00) at 09:30:03.000: 1 repeat request and 0 corrections
            09:30:00.100 "Cupón" (draw a, cut off by the vendor's skip)
              not heard: "diario del martes" (important: day)
            09:30:00.530 nothing heard (total b, dropped by the vendor's skip)
              not heard: "Total dos euros" (important: amount)

          Transcript of madrid-14, 2027-01-05 (UTC+01:00)
            09:30:00.100 "Cupón" (draw a, cut off by the vendor's skip)
              not heard: "diario del martes" (important: day)
            09:30:00.500 key skip
            09:30:00.530 nothing heard (total b, dropped by the vendor's skip)
              not heard: "Total dos euros" (important: amount)
            09:30:03.000 key repeat
            09:30:03.100 "Total dos euros" (total c, completed)
            09:31:00.100 "Cupón premiado con" (prize d, cut off by the terminal)
              not heard: "veinte euros" (important: amount)
              cause: prompt battery; recovery unknown
            09:31:01.150 "Batería baja" (battery e, completed)

          """,
      }
  })
}

test "a skip clears only what was queued before it, and only within the window" with scenarios {
  with_tool(() => {
    expect run_on("--show transcripts", [
      "0 queued a draw; 0 queued b total; 0 queued c total; 100 started a; 400 word a 1",
      "500 key skip; 500 queued d total; 520 interrupted a",
      "600 interrupted d; 1000 interrupted b; 1001 interrupted c",
    ])
      == CommandResult {
        stdout: """
          Transcript of madrid-14, 2027-01-05 (UTC+01:00)
            09:30:00.100 "Cupón" (draw a, cut off by the vendor's skip)
              not heard: "diario del martes" (important: day)
            09:30:00.500 key skip
            09:30:00.600 nothing heard (total d, dropped by the terminal)
              not heard: "Total dos euros" (important: amount)
              cause: unexplained; recovery unknown
            09:30:01.000 nothing heard (total b, dropped by the vendor's skip)
              not heard: "Total dos euros" (important: amount)
            09:30:01.001 nothing heard (total c, dropped by the terminal)
              not heard: "Total dos euros" (important: amount)
              cause: unexplained; recovery unknown

          """,
      }
  })
}

test "a start at the skip's instant is in between, and one at the drop's isn't" with scenarios {
  with_tool(() => {
    expect run_on("--show transcripts", [
      "0 queued a draw; 0 queued b total; 0 queued c prize; 100 started a",
      "500 key skip; 500 interrupted a; 500 started b; 800 flushed",
      "10000 queued d draw; 10000 queued e total; 10000 queued f prize; 10100 started d",
      "10500 key skip; 10530 flushed; 10530 queued g battery; 10530 started g; 11200 finished g",
    ])
      == CommandResult {
        stdout: """
          Transcript of madrid-14, 2027-01-05 (UTC+01:00)
            09:30:00.100 nothing heard (draw a, cut off by the vendor's skip)
              not heard: "Cupón diario del martes" (important: day)
            09:30:00.500 key skip
            09:30:00.500 nothing heard (total b, cut off by the terminal)
              not heard: "Total dos euros" (important: amount)
              cause: unexplained; not recovered
            09:30:00.800 nothing heard (prize c, dropped by the terminal)
              not heard: "Cupón premiado con veinte euros" (important: amount)
              cause: unexplained; not recovered
            09:30:10.100 nothing heard (draw d, cut off by the vendor's skip)
              not heard: "Cupón diario del martes" (important: day)
            09:30:10.500 key skip
            09:30:10.530 nothing heard (total e, dropped by the vendor's skip)
              not heard: "Total dos euros" (important: amount)
            09:30:10.530 nothing heard (prize f, dropped by the vendor's skip)
              not heard: "Cupón premiado con veinte euros" (important: amount)
            09:30:10.530 "Batería baja" (battery g, completed)

          """,
      }
  })
}

test "the summary and the ranking keep the two kinds of drop apart" with scenarios {
  with_tool(() => {
    expect run_on("--show summary --show ranking --skip-window 1s", [
      "0 queued a total; 0 queued b total; 0 queued c battery; 100 started a; 400 word a 1",
      "500 key skip; 1400 flushed",
      "10000 queued d total; 10000 queued e total; 10100 started d; 10500 key repeat; 10530 flushed",
      "20000 queued f total; 20050 flushed; 20050 key skip",
      "30000 queued g total",
    ])
      == CommandResult {
        stdout: """
          Summary of 7 announcements on 1 terminal
            completed: 0
            cut off by the terminal: 1
            cut off by the vendor's skip: 1
            dropped by the terminal: 1
            dropped by the vendor's skip: 3
            unknown: 1
          Of these, 0 started late.

          Prompts whose important words most often went unspoken
          1. total: unspoken in 2 of 6 announcements
            words lost: amount (2)
            how: cut off by the terminal (1), dropped by the terminal (1)
            afterward: not recovered (2)
            not counted: skipped by the vendor (1), dropped by the vendor's skip (2), unknown (1)

          """,
      }
  })
}

test "those windows take and refuse the same values as the skip's" with scenarios {
  with_tool(() => {
    option = each("--cause-window", "--retry-window")
    (value, exit_code) = each(("0s", 0), ("100000000h", 0), ("-1ms", 2), ("soon", 2), ("5", 2))
    usual = run_command("--skip-window={value}", input: "")
    expect usual.exit_code == exit_code
    expect run_command("{option}={value}", input: "")
      == CommandResult { ..usual, stderr: usual.stderr.replace("--skip-window", option) }
  })
}

const skipped_sale = "0 key scan; 80 queued a1 draw; 80 queued a2 total; 120 started a1; "
  + "450 word a1 1; 780 word a1 2; 900 key next; 930 flushed; 30000 key scan"

test "a key that's named as a skip cuts off and drops for the vendor" with scenarios {
  with_tool(() => {
    expect run_on("--skip-key next", [skipped_sale]) == CommandResult {
      stdout: """
        Summary of 2 announcements on 1 terminal
          completed: 0
          cut off by the terminal: 0
          cut off by the vendor's skip: 1
          dropped by the terminal: 0
          dropped by the vendor's skip: 1
          unknown: 0
        Of these, 0 started late.

        Prompts whose important words most often went unspoken
        1. draw: unspoken in 0 of 1 announcement
          not counted: skipped by the vendor (1)
        2. total: unspoken in 0 of 1 announcement
          not counted: dropped by the vendor's skip (1)

        Causes of the losses
        None.

        Episodes of confusion
        None.

        Transcript of madrid-14, 2027-01-05 (UTC+01:00)
          09:30:00.000 key scan
          09:30:00.120 "Cupón diario" (draw a1, cut off by the vendor's skip)
            not heard: "del martes" (important: day)
          09:30:00.900 key next
          09:30:00.930 nothing heard (total a2, dropped by the vendor's skip)
            not heard: "Total dos euros" (important: amount)
          09:30:30.000 key scan

        """,
    }
  })
}

test "names are matched exactly, and naming skip or an absent key changes nothing" with scenarios {
  with_tool(() => {
    sections = "--show summary --show causes --show transcripts"
    options = each(
      "--skip-key Next --skip-key skip --skip-key mute",
      "--skip-key 'next '",
      "--skip-key nex",
      "--skip-key next,mute",
      "",
    )
    expect run_on("{sections} {options}", [skipped_sale]) == CommandResult {
      stdout: """
        Summary of 2 announcements on 1 terminal
          completed: 0
          cut off by the terminal: 1
          cut off by the vendor's skip: 0
          dropped by the terminal: 1
          dropped by the vendor's skip: 0
          unknown: 0
        Of these, 0 started late.

        Causes of the losses
        1. key next: 2 losses, 2 not recovered
          draw: not recovered (1)
          total: not recovered (1)

        Transcript of madrid-14, 2027-01-05 (UTC+01:00)
          09:30:00.000 key scan
          09:30:00.120 "Cupón diario" (draw a1, cut off by the terminal)
            not heard: "del martes" (important: day)
            cause: key next; not recovered
          09:30:00.900 key next
          09:30:00.930 nothing heard (total a2, dropped by the terminal)
            not heard: "Total dos euros" (important: amount)
            cause: key next; not recovered
          09:30:30.000 key scan

        """,
    }
  })
}

test "an empty or blank name for a skip key is a bad option" with scenarios {
  with_tool(() => {
    name = each("", " ", "\t", "\u{a0}")
    expect run_on("--skip-key next --skip-key '{name}'", [skipped_sale])
      == CommandResult { exit_code: 2, stderr: "heard: --skip-key: can't be blank (see --help)\n" }
  })
}

test "the help gives the option for skip keys" with scenarios {
  with_tool(() => {
    expect run_command("--help").stdout
      .contains("--skip-key NAME      another key that means skip (can be repeated)\n")
  })
}

test "each named key skips on every terminal, within the skip window" with scenarios {
  with_tool(() => {
    madrid = [
      "0 queued a1 total; 100 started a1; 400 word a1 1; 500 key next; 1000 interrupted a1",
      "20000 queued a2 total; 20100 started a2; 20400 word a2 1; 20500 key next",
      "21001 interrupted a2; 40000 key scan",
    ]

    tenerife = [
      "0 queued b1 prize; 100 started b1; 300 key mute; 330 interrupted b1",
      "20000 queued b2 prize; 20100 started b2; 20300 key skip; 20330 interrupted b2",
    ]

    write_file("madrid.jsonl", log_text(madrid.join("; ")))
    write_file("tenerife.jsonl", log_text(tenerife.join("; "), "tenerife-3", 0))
    sections = "--show ranking --show causes --show transcripts"
    options = "--skip-key next --skip-key mute --skip-key next --cause-window 2s"
    expect run_command("{sections} {options} madrid.jsonl tenerife.jsonl") == CommandResult {
      stdout: """
        Prompts whose important words most often went unspoken
        1. total: unspoken in 1 of 2 announcements
          words lost: amount (1)
          how: cut off by the terminal (1)
          afterward: not recovered (1)
          not counted: skipped by the vendor (1)
        2. prize: unspoken in 0 of 2 announcements
          not counted: skipped by the vendor (2)

        Causes of the losses
        1. unexplained: 1 loss, 1 not recovered
          total: not recovered (1)

        Transcript of madrid-14, 2027-01-05 (UTC+01:00)
          09:30:00.100 "Total" (total a1, cut off by the vendor's skip)
            not heard: "dos euros" (important: amount)
          09:30:00.500 key next
          09:30:20.100 "Total" (total a2, cut off by the terminal)
            not heard: "dos euros" (important: amount)
            cause: unexplained; not recovered
          09:30:20.500 key next
          09:30:40.000 key scan

        Transcript of tenerife-3, 2027-01-05 (UTC+00:00)
          08:30:00.100 nothing heard (prize b1, cut off by the vendor's skip)
            not heard: "Cupón premiado con veinte euros" (important: amount)
          08:30:00.300 key mute
          08:30:20.100 nothing heard (prize b2, cut off by the vendor's skip)
            not heard: "Cupón premiado con veinte euros" (important: amount)
          08:30:20.300 key skip

        """,
    }
  })
}

test "a named key doesn't begin a new sale" with scenarios {
  with_tool(() => {
    expect run_on("--show causes --show transcripts --skip-key next", [
      "0 queued a1 prize; 100 started a1; 1100 word a1 3; 1200 flushed",
      "1200 queued a2 battery; 1240 started a2; 1570 word a2 1; 1600 key next; 1630 interrupted a2",
      "2000 queued a3 prize; 2040 started a3; 3700 finished a3",
      "60000 queued a4 prize; 60100 started a4; 61100 word a4 3; 61200 flushed",
      "61200 queued a5 battery; 61240 started a5; 61570 word a5 1",
      "61600 key confirm; 61630 interrupted a5",
      "62000 queued a6 prize; 62040 started a6; 63700 finished a6",
    ])
      == CommandResult {
        stdout: """
          Causes of the losses
          1. prompt battery: 2 losses, 1 not recovered
            prize: not recovered (1), recovered (1)

          Transcript of madrid-14, 2027-01-05 (UTC+01:00)
            09:30:00.100 "Cupón premiado con" (prize a1, cut off by the terminal)
              not heard: "veinte euros" (important: amount)
              cause: prompt battery; recovered by a3
            09:30:01.240 "Batería" (battery a2, cut off by the vendor's skip)
              not heard: "baja"
            09:30:01.600 key next
            09:30:02.040 "Cupón premiado con veinte euros" (prize a3, completed)
            09:31:00.100 "Cupón premiado con" (prize a4, cut off by the terminal)
              not heard: "veinte euros" (important: amount)
              cause: prompt battery; not recovered
            09:31:01.240 "Batería" (battery a5, cut off by the terminal)
              not heard: "baja"
            09:31:01.600 key confirm
            09:31:02.040 "Cupón premiado con veinte euros" (prize a6, completed)

          """,
      }
  })
}

test "a named key is never a cause, even outside the skip window" with scenarios {
  with_tool(() => {
    expect run_on("--show causes --show transcripts --skip-key next --skip-window 100ms", [
      "0 queued a1 total; 100 started a1; 430 word a1 1",
      "500 key confirm; 600 key next; 800 interrupted a1",
      "30000 queued a2 total; 30100 started a2; 30430 word a2 1",
      "30600 key next; 30800 interrupted a2; 31000 key next",
    ])
      == CommandResult {
        stdout: """
          Causes of the losses
          1. key confirm: 1 loss, 1 not recovered
            total: not recovered (1)
          2. unexplained: 1 loss, 0 not recovered
            total: recovery unknown (1)

          Transcript of madrid-14, 2027-01-05 (UTC+01:00)
            09:30:00.100 "Total" (total a1, cut off by the terminal)
              not heard: "dos euros" (important: amount)
              cause: key confirm; not recovered
            09:30:00.500 key confirm
            09:30:00.600 key next
            09:30:30.100 "Total" (total a2, cut off by the terminal)
              not heard: "dos euros" (important: amount)
              cause: unexplained; recovery unknown
            09:30:30.600 key next
            09:30:31.000 key next

          """,
      }
  })
}

test "a repeat request or a correction that also skips stays in its episode" with scenarios {
  with_tool(() => {
    expect run_on("--show episodes --skip-key repeat --skip-key correct --skip-key next", [
      "0 queued a1 total; 100 started a1; 500 key repeat; 530 flushed",
      "1000 queued a2 total; 1500 key correct; 1530 flushed; 2000 key next",
    ])
      == CommandResult {
        stdout: """
          Episodes of confusion
          1. madrid-14, 2027-01-05 (UTC+01:00) at 09:30:00.500: 1 repeat request and 1 correction in 1s
            09:30:00.100 nothing heard (total a1, cut off by the vendor's skip)
              not heard: "Total dos euros" (important: amount)
            09:30:01.530 nothing heard (total a2, dropped by the vendor's skip)
              not heard: "Total dos euros" (important: amount)

          """,
      }
  })
}

// An alert takes over from announcement a, after its first word.
fn until_alert(prompt: Str) -> Text {
  "0 queued a {prompt}; 10 started a; 300 word a 1; 350 queued b battery; 400 started b"
}

// Runs the program on one log, which has a story for each of two terminals.
fn run_on_two(madrid: [Str], sevilla: [Str]) -> CommandResult {
  log = log_text(madrid.join("; ")) + log_text(sevilla.join("; "), "sevilla-3")
  run_command("--show ranking --show transcripts", input: log)
}

test "a finished alert's late word doesn't silence what goes on after it" with scenarios {
  with_tool(() => {
    paused = "{until_alert("prize")}; 1000 finished b"
    expect run_on_two(
      [paused, "1000 word b 1; 1300 word a 2; 1600 word a 3; 1700 key skip; 1720 interrupted a"],
      [paused, "1020 word b 1; 1300 word a 2; 2200 finished a"],
    )
      == CommandResult {
        stdout: """
          Prompts whose important words most often went unspoken
          1. prize: unspoken in 0 of 2 announcements
            not counted: skipped by the vendor (1)

          Transcript of madrid-14, 2027-01-05 (UTC+01:00)
            09:30:00.010 "Cupón premiado con" (prize a, cut off by the vendor's skip)
              not heard: "veinte euros" (important: amount)
            09:30:00.400 "Batería baja" (battery b, completed)
            09:30:01.700 key skip

          Transcript of sevilla-3, 2027-01-05 (UTC+01:00)
            09:30:00.010 "Cupón premiado con veinte euros" (prize a, completed)
            09:30:00.400 "Batería baja" (battery b, completed)

          """,
      }
  })
}

test "a late finish doesn't make up for a last word that was talked over" with scenarios {
  with_tool(() => {
    expect run_on("--show transcripts", [
      until_alert("total"),
      "600 word a 2; 900 word a 3; 1000 finished b; 1010 finished a; 1020 interrupted a",
      "20000 key scan",
    ])
      == CommandResult {
        stdout: """
          Transcript of madrid-14, 2027-01-05 (UTC+01:00)
            09:30:00.010 "Total" (total a, cut off by the terminal)
              not heard: "dos euros" (important: amount)
              cause: prompt battery; not recovered
            09:30:00.400 "Batería baja" (battery b, completed)
            09:30:20.000 key scan

          """,
      }
  })
}

test "an amount that was talked over isn't heard, but one that only paused is" with scenarios {
  with_tool(() => {
    expect run_on_two(
      [until_alert("total"), "600 word a 2; 1000 finished b; 1300 word a 3; 1300 finished a"],
      [until_alert("total"), "1000 finished b; 1300 word a 2; 1600 word a 3; 1600 finished a"],
    )
      == CommandResult {
        stdout: """
          Prompts whose important words most often went unspoken
          1. total: unspoken in 0 of 2 announcements
            not counted: unknown (1)

          Transcript of madrid-14, 2027-01-05 (UTC+01:00)
            09:30:00.010 "Total" (total a, unknown)
              not confirmed: "dos euros" (important: amount)
            09:30:00.400 "Batería baja" (battery b, completed)

          Transcript of sevilla-3, 2027-01-05 (UTC+01:00)
            09:30:00.010 "Total dos euros" (total a, completed)
            09:30:00.400 "Batería baja" (battery b, completed)

          """,
      }
  })
}

test "what goes on after it was talked over is neither a recovery nor a loss" with scenarios {
  with_tool(() => {
    retried = [
      "0 queued a total; 10 started a; 300 word a 1; 400 flushed",
      "2000 queued r total; 2010 started r; 2300 word r 1; 2350 queued b battery; 2400 started b",
      "2600 word r 2; 3000 finished b; 3300 finished r; 20000 key scan",
    ]

    expect run_on_two(retried, [
      until_alert("prize"),
      "600 word a 2; 1000 finished b; 1300 word a 3; 1400 interrupted a",
    ])
      == CommandResult {
        stdout: """
          Prompts whose important words most often went unspoken
          1. total: unspoken in 1 of 2 announcements
            words lost: amount (1)
            how: cut off by the terminal (1)
            afterward: recovery unknown (1)
            not counted: unknown (1)
          2. prize: unspoken in 0 of 1 announcement
            not counted: unknown (1)

          Transcript of madrid-14, 2027-01-05 (UTC+01:00)
            09:30:00.010 "Total" (total a, cut off by the terminal)
              not heard: "dos euros" (important: amount)
              cause: unexplained; recovery unknown
            09:30:02.010 "Total" (total r, unknown)
              not confirmed: "dos euros" (important: amount)
            09:30:02.400 "Batería baja" (battery b, completed)
            09:30:20.000 key scan

          Transcript of sevilla-3, 2027-01-05 (UTC+01:00)
            09:30:00.010 "Cupón" (prize a, unknown)
              not confirmed: "premiado con veinte euros" (important: amount)
            09:30:00.400 "Batería baja" (battery b, completed)

          """,
      }
  })
}

test "a flush that ties with the last word spares only what had finished first" with scenarios {
  with_tool(() => {
    expect run_on("--show ranking --show transcripts", [
      "0 queued a total; 10 started a; 300 word a 1; 600 word a 2",
      "900 word a 3; 900 finished a; 900 flushed; 20000 key scan",
      "20100 queued b total; 20110 started b; 20400 word b 1; 20700 word b 2",
      "21000 flushed; 21000 word b 3; 21000 finished b; 40000 key scan",
      "40100 queued c total; 40110 started c; 40400 word c 1; 40700 word c 2",
      "41000 word c 3; 41000 flushed; 60000 key scan",
    ])
      == CommandResult {
        stdout: """
          Prompts whose important words most often went unspoken
          1. total: unspoken in 2 of 3 announcements
            words lost: amount (2)
            how: cut off by the terminal (2)
            afterward: not recovered (2)

          Transcript of madrid-14, 2027-01-05 (UTC+01:00)
            09:30:00.010 "Total dos euros" (total a, completed)
            09:30:20.000 key scan
            09:30:20.110 "Total dos" (total b, cut off by the terminal)
              not heard: "euros" (important: amount)
              cause: unexplained; not recovered
            09:30:40.000 key scan
            09:30:40.110 "Total dos" (total c, cut off by the terminal)
              not heard: "euros" (important: amount)
              cause: unexplained; not recovered
            09:31:00.000 key scan

          """,
      }
  })
}
