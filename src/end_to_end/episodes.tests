// Episodes of confusion, and the announcements that are linked to them.
import server/scenarios { CommandResult, run_command, write_file }
import ../main { with_tool }
import ../story { log_text }

test "a shorter gap splits an episode" with scenarios {
  with_tool(() => {
    expect run_command("morning --show episodes --episode-gap 2s").stdout == """
      Episodes of confusion
      1. madrid-14, 2027-01-05 (UTC+01:00) at 09:30:04.000: 1 repeat request and 0 corrections
        No announcement that went wrong is linked to it.
      2. madrid-14, 2027-01-05 (UTC+01:00) at 09:30:07.000: 0 repeat requests and 1 correction
        No announcement that went wrong is linked to it.

      """
  })
}

test "an episode lists what was late or cut off, up to the gap before it" with scenarios {
  with_tool(() => {
    events = [
      "0 queued a prize; 100 started a; 1100 word a 3; 1200 flushed; 6200 key repeat",
      "6300 queued b total; 11200 key correct; 16201 key repeat; 17000 started b",
      "18000 finished b; 30000 queued c total; 31000 started c; 32000 finished c",
      "33000 key correct",
    ]

    write_file("log", log_text(events.join("; ")))
    expect run_command("--show episodes --episode-gap 5s --late-after 1s log") == CommandResult {
      stdout: """
        Episodes of confusion
        1. madrid-14, 2027-01-05 (UTC+01:00) at 09:30:06.200: 1 repeat request and 1 correction in 5s
          09:30:00.100 "Cupón premiado con" (prize a, cut off by the terminal)
            not heard: "veinte euros" (important: amount)
            cause: unexplained; not recovered
          09:30:17.000 "Total dos euros" (total b, completed, late after waiting 10.7s)
        2. madrid-14, 2027-01-05 (UTC+01:00) at 09:30:16.201: 1 repeat request and 0 corrections
          No announcement that went wrong is linked to it.
        3. madrid-14, 2027-01-05 (UTC+01:00) at 09:30:33.000: 0 repeat requests and 1 correction
          No announcement that went wrong is linked to it.

        """,
    }
  })
}

test "an episode reaches back past midnight, where the transcript has a new heading"
    with scenarios {
  with_tool(() => {
    events = [
      "52199000 queued a total; 52199999 started a; 52200300 word a 1; 52200400 key repeat",
      "52200430 flushed; 52200430 queued b total; 52200500 started b; 52201500 finished b",
    ]

    write_file("log", log_text(events.join("; ")))
    expect run_command("--show episodes --show transcripts log") == CommandResult {
      stdout: """
        Episodes of confusion
        1. madrid-14, 2027-01-06 (UTC+01:00) at 00:00:00.400: 1 repeat request and 0 corrections
          23:59:59.999 "Total" (total a, cut off by the terminal)
            not heard: "dos euros" (important: amount)
            cause: key repeat; recovered by b

        Transcript of madrid-14, 2027-01-05 (UTC+01:00)
          23:59:59.999 "Total" (total a, cut off by the terminal)
            not heard: "dos euros" (important: amount)
            cause: key repeat; recovered by b

        Transcript of madrid-14, 2027-01-06 (UTC+01:00)
          00:00:00.400 key repeat
          00:00:00.500 "Total dos euros" (total b, completed)

        """,
    }
  })
}
