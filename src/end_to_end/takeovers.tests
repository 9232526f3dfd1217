// What's heard of an announcement when an alert takes the voice from it.
import server/scenarios { CommandResult, run_command, write_file }
import ../main { run_on, with_tool }
import ../story { log_text }

// An alert takes over from announcement a, after its first word.
fn until_alert(prompt: Str) -> Text {
  "0 queued a {prompt}; 10 started a; 300 word a 1; 350 queued b battery; 400 started b"
}

// Runs the program on one log, which has a story for each of two terminals.
fn run_on_two(madrid: [Str], sevilla: [Str]) -> CommandResult {
  log = log_text(madrid.join("; ")) + log_text(sevilla.join("; "), "sevilla-3")
  run_command("--show ranking --show transcripts", input: log)
}

test "an amount that was talked over isn't heard, but one that only paused is" with scenarios {
  with_tool(() => {
    expect run_on_two(
      [until_alert("total"), "600 word a 2; 1000 finished b; 1300 word a 3; 1300 finished a"],
      [until_alert("total"), "1000 finished b; 1300 word a 2; 1600 word a 3; 1600 finished a"],
    )
      == CommandResult {
        stdout: """
          Prompts whose important words most often went unspoken
          1. total: unspoken in 0 of 2 announcements
            not counted: unknown (1)

          Transcript of madrid-14, 2027-01-05 (UTC+01:00)
            09:30:00.010 "Total" (total a, unknown)
              not confirmed: "dos euros" (important: amount)
            09:30:00.400 "Batería baja" (battery b, completed)

          Transcript of sevilla-3, 2027-01-05 (UTC+01:00)
            09:30:00.010 "Total dos euros" (total a, completed)
            09:30:00.400 "Batería baja" (battery b, completed)

          """,
      }
  })
}

test "what goes on after it was talked over is neither a recovery nor a loss" with scenarios {
  with_tool(() => {
    retried = [
      "0 queued a total; 10 started a; 300 word a 1; 400 flushed",
      "2000 queued r total; 2010 started r; 2300 word r 1; 2350 queued b battery; 2400 started b",
      "2600 word r 2; 3000 finished b; 3300 finished r; 20000 key scan",
    ]

    expect run_on_two(retried, [
      until_alert("prize"),
      "600 word a 2; 1000 finished b; 1300 word a 3; 1400 interrupted a",
    ])
      == CommandResult {
        stdout: """
          Prompts whose important words most often went unspoken
          1. total: unspoken in 1 of 2 announcements
            words lost: amount (1)
            how: cut off by the terminal (1)
            afterward: recovery unknown (1)
            not counted: unknown (1)
          2. prize: unspoken in 0 of 1 announcement
            not counted: unknown (1)

          Transcript of madrid-14, 2027-01-05 (UTC+01:00)
            09:30:00.010 "Total" (total a, cut off by the terminal)
              not heard: "dos euros" (important: amount)
              cause: unexplained; recovery unknown
            09:30:02.010 "Total" (total r, unknown)
              not confirmed: "dos euros" (important: amount)
            09:30:02.400 "Batería baja" (battery b, completed)
            09:30:20.000 key scan

          Transcript of sevilla-3, 2027-01-05 (UTC+01:00)
            09:30:00.010 "Cupón" (prize a, unknown)
              not confirmed: "premiado con veinte euros" (important: amount)
            09:30:00.400 "Batería baja" (battery b, completed)

          """,
      }
  })
}

test "a finished alert's late word doesn't silence what goes on after it" with scenarios {
  with_tool(() => {
    paused = "{until_alert("prize")}; 1000 finished b"
    expect run_on_two(
      [paused, "1000 word b 1; 1300 word a 2; 1600 word a 3; 1700 key skip; 1720 interrupted a"],
      [paused, "1020 word b 1; 1300 word a 2; 2200 finished a"],
    )
      == CommandResult {
        stdout: """
          Prompts whose important words most often went unspoken
          1. prize: unspoken in 0 of 2 announcements
            not counted: skipped by the vendor (1)

          Transcript of madrid-14, 2027-01-05 (UTC+01:00)
            09:30:00.010 "Cupón premiado con" (prize a, cut off by the vendor's skip)
              not heard: "veinte euros" (important: amount)
            09:30:00.400 "Batería baja" (battery b, completed)
            09:30:01.700 key skip

          Transcript of sevilla-3, 2027-01-05 (UTC+01:00)
            09:30:00.010 "Cupón premiado con veinte euros" (prize a, completed)
            09:30:00.400 "Batería baja" (battery b, completed)

          """,
      }
  })
}

test "a late finish doesn't make up for a last word that was talked over" with scenarios {
  with_tool(() => {
    expect run_on("--show transcripts", [
      until_alert("total"),
      "600 word a 2; 900 word a 3; 1000 finished b; 1010 finished a; 1020 interrupted a",
      "20000 key scan",
    ])
      == CommandResult {
        stdout: """
          Transcript of madrid-14, 2027-01-05 (UTC+01:00)
            09:30:00.010 "Total" (total a, cut off by the terminal)
              not heard: "dos euros" (important: amount)
              cause: prompt battery; not recovered
            09:30:00.400 "Batería baja" (battery b, completed)
            09:30:20.000 key scan

          """,
      }
  })
}

test "a second start undoes a talking-over or an unheard end, but not going on past one"
    with scenarios {
  with_tool(() => {
    bilbao = [
      "0 queued a total; 10 started a; 300 word a 1; 350 queued b battery; 400 started b",
      "600 word a 2; 1000 finished b; 1100 started a; 2100 finished a",
    ]

    lugo = [
      "0 queued a total; 10 started a; 300 word a 1; 350 queued b battery; 400 started b",
      "600 word a 2; 1000 finished b; 1050 word a 3; 1100 started a; 2100 finished a",
    ]

    soria = [
      "0 queued a total; 10 started a; 300 word a 1; 350 queued b battery; 400 started b",
      "900 finished a; 1000 finished b; 1100 started a; 1400 word a 1; 1700 word a 2",
      "1800 flushed; 30000 key scan",
    ]

    log = log_text(bilbao.join("; "), "bilbao-1")
      + log_text(lugo.join("; "), "lugo-2")
      + log_text(soria.join("; "), "soria-3")
    write_file("log", log)
    expect run_command("--show transcripts log") == CommandResult {
      exit_code: 1,
      stdout: """
        Transcript of bilbao-1, 2027-01-05 (UTC+01:00)
          09:30:00.010 "Total dos euros" (total a, completed)
          09:30:00.400 "Batería baja" (battery b, completed)

        Transcript of lugo-2, 2027-01-05 (UTC+01:00)
          09:30:00.010 "Total" (total a, unknown)
            not confirmed: "dos euros" (important: amount)
          09:30:00.400 "Batería baja" (battery b, completed)

        Transcript of soria-3, 2027-01-05 (UTC+01:00)
          09:30:00.010 "Total dos" (total a, cut off by the terminal)
            not heard: "euros" (important: amount)
            cause: unexplained; not recovered
          09:30:00.400 "Batería baja" (battery b, completed)
          09:30:30.000 key scan

        """,
      stderr: """
        heard: log:8: announcement a starts again without being queued again
        heard: log:18: announcement a starts again without being queued again
        heard: log:27: announcement a starts again without being queued again

        """,
    }
  })
}
