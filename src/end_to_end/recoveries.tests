// Whether a retry makes up for a loss.
import server/scenarios { CommandResult, run_command }
import ../main { run_on, with_tool }
import ../story { log_text }

test "a loss is recovered by the first retry that's heard, in its window and sale" with scenarios {
  with_tool(() => {
    expect run_on("--show ranking --show transcripts", [
      "0 queued a1 total; 100 started a1; 500 flushed; 10500 queued a2 total; 10600 started a2",
      "11600 finished a2",
      "30000 queued a3 total; 30100 started a3; 30500 flushed; 40501 queued a4 total",
      "40600 started a4; 41600 finished a4",
      "60000 queued a5 total; 60100 started a5; 60500 flushed; 63000 queued a6 total",
      "63000 key scan; 63100 started a6; 64100 finished a6",
      "90000 queued a7 total; 90100 started a7; 90500 key repeat; 90530 flushed",
      "90530 queued a8 total; 90600 started a8; 91200 word a8 2; 91300 key repeat; 91330 flushed",
      "91330 queued a9 total; 91400 started a9; 92400 finished a9; 93000 key repeat",
      "93030 queued a10 total; 93100 started a10; 94100 finished a10",
    ])
      == CommandResult {
        stdout: """
          Prompts whose important words most often went unspoken
          1. total: unspoken in 5 of 10 announcements
            words lost: amount (5)
            how: cut off by the terminal (5)
            afterward: not recovered (2), recovered (3)

          Transcript of madrid-14, 2027-01-05 (UTC+01:00)
            09:30:00.100 nothing heard (total a1, cut off by the terminal)
              not heard: "Total dos euros" (important: amount)
              cause: unexplained; recovered by a2
            09:30:10.600 "Total dos euros" (total a2, completed)
            09:30:30.100 nothing heard (total a3, cut off by the terminal)
              not heard: "Total dos euros" (important: amount)
              cause: unexplained; not recovered
            09:30:40.600 "Total dos euros" (total a4, completed)
            09:31:00.100 nothing heard (total a5, cut off by the terminal)
              not heard: "Total dos euros" (important: amount)
              cause: unexplained; not recovered
            09:31:03.000 key scan
            09:31:03.100 "Total dos euros" (total a6, completed)
            09:31:30.100 nothing heard (total a7, cut off by the terminal)
              not heard: "Total dos euros" (important: amount)
              cause: key repeat; recovered by a9
            09:31:30.500 key repeat
            09:31:30.600 "Total dos" (total a8, cut off by the terminal)
              not heard: "euros" (important: amount)
              cause: key repeat; recovered by a9
            09:31:31.300 key repeat
            09:31:31.400 "Total dos euros" (total a9, completed)
            09:31:33.000 key repeat
            09:31:33.100 "Total dos euros" (total a10, completed)

          """,
      }
  })
}

test "a retry needs the same words, and has to be heard as far as the loss's labels"
    with scenarios {
  with_tool(() => {
    skipped = [
      "0 queued a1 change; 500 flushed",
      "2000 queued a2 change; 2100 started a2; 2800 word a2 2; 2900 key skip; 2930 flushed",
      "30000 queued a3 change; 30500 flushed; 32000 queued a4 change; 32100 started a4",
      "32400 word a4 1; 32770 key skip; 32800 word a4 2; 32800 flushed",
    ]

    other_amount =
      log_text("62000 queued a6 total; 62100 started a6; 63100 finished a6").replace("dos", "tres")
    unlabeled = log_text("92000 queued a8 total; 92100 started a8; 93100 finished a8")
      .replace(`Total dos euros","important":{"amount":[2,3]}`, `Total  dos euros"`)
    log = log_text(skipped.join("; "))
      + log_text("60000 queued a5 total; 60500 flushed")
      + other_amount
      + log_text("90000 queued a7 total; 90500 flushed")
      + unlabeled
    expect run_command("--show causes --show transcripts", input: log) == CommandResult {
      stdout: """
        Causes of the losses
        1. unexplained: 4 losses, 2 not recovered
          change: not recovered (1), recovered (1)
          total: not recovered (1), recovered (1)

        Transcript of madrid-14, 2027-01-05 (UTC+01:00)
          09:30:00.500 nothing heard (change a1, dropped by the terminal)
            not heard: "Seis euros de cambio" (important: amount)
            cause: unexplained; recovered by a2
          09:30:02.100 "Seis euros" (change a2, cut off by the vendor's skip)
            not heard: "de cambio"
          09:30:02.900 key skip
          09:30:30.500 nothing heard (change a3, dropped by the terminal)
            not heard: "Seis euros de cambio" (important: amount)
            cause: unexplained; not recovered
          09:30:32.100 "Seis" (change a4, cut off by the vendor's skip)
            not heard: "euros de cambio" (important: amount)
          09:30:32.770 key skip
          09:31:00.500 nothing heard (total a5, dropped by the terminal)
            not heard: "Total dos euros" (important: amount)
            cause: unexplained; not recovered
          09:31:02.100 "Total tres euros" (total a6, completed)
          09:31:30.500 nothing heard (total a7, dropped by the terminal)
            not heard: "Total dos euros" (important: amount)
            cause: unexplained; recovered by a8
          09:31:32.100 "Total dos euros" (total a8, completed)

        """,
    }
  })
}

test "a recovery is unknown while its own terminal's log leaves it open" with scenarios {
  with_tool(() => {
    lost = "0 queued a1 total; 100 started a1; 500 flushed"
    broken_off = "2000 queued a2 total; 2100 started a2; 2400 word a2 1; 3000 restarted"
    restarted = "2000 restarted; 3000 queued a1 total; 3100 started a1; 4100 finished a1"
    log = log_text("{lost}; {broken_off}", "bilbao-1")
      + log_text("{lost}; 10499 key repeat", "cádiz-2")
      + log_text("{lost}; 10500 key repeat", "lugo-3")
      + log_text("{lost}; {restarted}", "soria-4")
      + log_text("400 queued a2 total; 500 started a2; 1500 finished a2", "teruel-5")
    expect run_command("--show ranking --show causes --show transcripts", input: log)
      == CommandResult {
        stdout: """
          Prompts whose important words most often went unspoken
          1. total: unspoken in 4 of 7 announcements
            words lost: amount (4)
            how: cut off by the terminal (4)
            afterward: not recovered (2), recovery unknown (2)
            not counted: unknown (1)

          Causes of the losses
          1. unexplained: 4 losses, 2 not recovered
            total: not recovered (2), recovery unknown (2)

          Transcript of bilbao-1, 2027-01-05 (UTC+01:00)
            09:30:00.100 nothing heard (total a1, cut off by the terminal)
              not heard: "Total dos euros" (important: amount)
              cause: unexplained; recovery unknown
            09:30:02.100 "Total" (total a2, unknown)
              not confirmed: "dos euros" (important: amount)

          Transcript of cádiz-2, 2027-01-05 (UTC+01:00)
            09:30:00.100 nothing heard (total a1, cut off by the terminal)
              not heard: "Total dos euros" (important: amount)
              cause: unexplained; recovery unknown
            09:30:10.499 key repeat

          Transcript of lugo-3, 2027-01-05 (UTC+01:00)
            09:30:00.100 nothing heard (total a1, cut off by the terminal)
              not heard: "Total dos euros" (important: amount)
              cause: unexplained; not recovered
            09:30:10.500 key repeat

          Transcript of soria-4, 2027-01-05 (UTC+01:00)
            09:30:00.100 nothing heard (total a1, cut off by the terminal)
              not heard: "Total dos euros" (important: amount)
              cause: unexplained; not recovered
            09:30:03.100 "Total dos euros" (total a1, completed)

          Transcript of teruel-5, 2027-01-05 (UTC+01:00)
            09:30:00.500 "Total dos euros" (total a2, completed)

          """,
      }
  })
}

test "a damaged line is reported, and doesn't leave a recovery open" with scenarios {
  with_tool(() => {
    (damage, complaint) = each(
      (log_text("2000 queued a2 total")[..99] + "\n", "must be JSON, but ends too soon"),
      (log_text("2000 finished a2"), "announcement a2 wasn't queued earlier in the log"),
    )

    log = log_text("0 queued a1 total; 500 flushed") + damage + log_text("10500 key repeat")
    expect run_command("--show causes", input: log) == CommandResult {
      exit_code: 1,
      stdout: """
        Causes of the losses
        1. unexplained: 1 loss, 1 not recovered
          total: not recovered (1)

        """,
      stderr: "heard: standard input:3: {complaint}\n",
    }
  })
}
