// What's named as the cause of a loss.
import server/scenarios { CommandResult, run_command, write_file }
import ../main { run_on, with_tool }
import ../story { log_text }

test "every section gives a loss's cause or its recovery" with scenarios {
  with_tool(() => {
    expect run_on("", [
      "0 key scan; 100 queued a1 prize; 100 queued a2 total; 150 started a1; 1100 word a1 3",
      "1200 flushed; 1200 queued a3 battery; 1250 started a3; 1900 finished a3",
      "60000 key scan; 60100 queued a4 total; 60150 started a4; 60500 word a4 1; 60600 key repeat",
      "60630 flushed; 60630 queued a5 total; 60700 started a5; 61700 finished a5",
      "120000 key scan; 120100 queued a6 draw; 120100 queued a7 total; 120150 started a6",
      "120500 key skip; 120530 flushed",
      "180000 queued a8 prize; 180050 started a8; 181400 word a8 4; 181500 interrupted a8",
      "200000 key scan",
    ])
      == CommandResult {
        stdout: """
          Summary of 8 announcements on 1 terminal
            completed: 2
            cut off by the terminal: 3
            cut off by the vendor's skip: 1
            dropped by the terminal: 1
            dropped by the vendor's skip: 1
            unknown: 0
          Of these, 0 started late.

          Prompts whose important words most often went unspoken
          1. prize: unspoken in 2 of 2 announcements
            words lost: amount (2)
            how: cut off by the terminal (2)
            afterward: not recovered (2)
          2. total: unspoken in 2 of 4 announcements
            words lost: amount (2)
            how: cut off by the terminal (1), dropped by the terminal (1)
            afterward: not recovered (1), recovered (1)
            not counted: dropped by the vendor's skip (1)
          3. draw: unspoken in 0 of 1 announcement
            not counted: skipped by the vendor (1)

          Causes of the losses
          1. prompt battery: 2 losses, 2 not recovered
            prize: not recovered (1)
            total: not recovered (1)
          2. unexplained: 1 loss, 1 not recovered
            prize: not recovered (1)
          3. key repeat: 1 loss, 0 not recovered
            total: recovered (1)

          Episodes of confusion
          1. madrid-14, 2027-01-05 (UTC+01:00) at 09:31:00.600: 1 repeat request and 0 corrections
            09:31:00.150 "Total" (total a4, cut off by the terminal)
              not heard: "dos euros" (important: amount)
              cause: key repeat; recovered by a5

          Transcript of madrid-14, 2027-01-05 (UTC+01:00)
            09:30:00.000 key scan
            09:30:00.150 "Cupón premiado con" (prize a1, cut off by the terminal)
              not heard: "veinte euros" (important: amount)
              cause: prompt battery; not recovered
            09:30:01.200 nothing heard (total a2, dropped by the terminal)
              not heard: "Total dos euros" (important: amount)
              cause: prompt battery; not recovered
            09:30:01.250 "Batería baja" (battery a3, completed)
            09:31:00.000 key scan
            09:31:00.150 "Total" (total a4, cut off by the terminal)
              not heard: "dos euros" (important: amount)
              cause: key repeat; recovered by a5
            09:31:00.600 key repeat
            09:31:00.700 "Total dos euros" (total a5, completed)
            09:32:00.000 key scan
            09:32:00.150 nothing heard (draw a6, cut off by the vendor's skip)
              not heard: "Cupón diario del martes" (important: day)
            09:32:00.500 key skip
            09:32:00.530 nothing heard (total a7, dropped by the vendor's skip)
              not heard: "Total dos euros" (important: amount)
            09:33:00.050 "Cupón premiado con veinte" (prize a8, cut off by the terminal)
              not heard: "euros" (important: amount)
              cause: unexplained; not recovered
            09:33:20.000 key scan

          """,
      }
  })
}

test "a key is the cause if it's the last, within the window, and nothing started since"
    with scenarios {
  with_tool(() => {
    expect run_on("--show causes --show transcripts", [
      "0 queued a1 total; 100 started a1; 500 key confirm; 1000 interrupted a1",
      "1000 queued b1 battery; 1050 started b1; 1700 finished b1",
      "20000 queued a2 total; 20100 started a2; 20499 key confirm; 21000 interrupted a2",
      "40000 queued a3 total; 40100 started a3; 40100 key confirm; 40300 interrupted a3",
      "60000 queued a4 draw; 60000 queued a5 total; 60100 started a4; 60200 key confirm",
      "60300 flushed; 60300 key correct",
      "80000 queued a6 total; 80000 key scan; 80100 interrupted a6",
      "100000 key scan",
    ])
      == CommandResult {
        stdout: """
          Causes of the losses
          1. unexplained: 3 losses, 3 not recovered
            total: not recovered (3)
          2. key correct: 2 losses, 2 not recovered
            draw: not recovered (1)
            total: not recovered (1)
          3. key confirm: 1 loss, 1 not recovered
            total: not recovered (1)

          Transcript of madrid-14, 2027-01-05 (UTC+01:00)
            09:30:00.100 nothing heard (total a1, cut off by the terminal)
              not heard: "Total dos euros" (important: amount)
              cause: key confirm; not recovered
            09:30:00.500 key confirm
            09:30:01.050 "Batería baja" (battery b1, completed)
            09:30:20.100 nothing heard (total a2, cut off by the terminal)
              not heard: "Total dos euros" (important: amount)
              cause: unexplained; not recovered
            09:30:20.499 key confirm
            09:30:40.100 key confirm
            09:30:40.100 nothing heard (total a3, cut off by the terminal)
              not heard: "Total dos euros" (important: amount)
              cause: unexplained; not recovered
            09:31:00.100 nothing heard (draw a4, cut off by the terminal)
              not heard: "Cupón diario del martes" (important: day)
              cause: key correct; not recovered
            09:31:00.200 key confirm
            09:31:00.300 key correct
            09:31:00.300 nothing heard (total a5, dropped by the terminal)
              not heard: "Total dos euros" (important: amount)
              cause: key correct; not recovered
            09:31:20.000 key scan
            09:31:20.100 nothing heard (total a6, dropped by the terminal)
              not heard: "Total dos euros" (important: amount)
              cause: unexplained; not recovered
            09:31:40.000 key scan

          """,
      }
  })
}

test "a prompt is the cause if it began at the stop, or is a successor that began near it"
    with scenarios {
  with_tool(() => {
    expect run_on("--show causes --show transcripts", [
      "0 queued a1 prize; 0 queued a2 total; 100 started a1; 900 queued b1 battery",
      "1000 started b1; 1010 interrupted a1; 1010 interrupted a2; 1700 finished b1",
      "20000 queued a3 draw; 20000 queued a4 total; 20100 started a3; 20500 interrupted a3",
      "20550 started a4; 21500 finished a4",
      "40000 queued a5 draw; 40000 queued a6 total; 40100 started a5; 40500 started a6",
      "40520 interrupted a5; 41500 finished a6",
      "60000 queued a7 total; 60100 started a7; 60500 flushed; 60500 queued b2 battery",
      "61000 started b2; 61700 finished b2",
      "80000 queued a8 total; 80100 started a8; 80500 flushed; 80500 queued b3 battery",
      "81001 started b3; 81700 finished b3",
      "100000 queued a9 total; 100100 started a9; 100500 flushed; 100600 restarted",
      "100700 queued b4 battery; 100800 started b4; 101500 finished b4",
    ])
      == CommandResult {
        stdout: """
          Causes of the losses
          1. prompt battery: 3 losses, 3 not recovered
            total: not recovered (2)
            prize: not recovered (1)
          2. unexplained: 3 losses, 3 not recovered
            total: not recovered (2)
            draw: not recovered (1)
          3. prompt total: 1 loss, 1 not recovered
            draw: not recovered (1)

          Transcript of madrid-14, 2027-01-05 (UTC+01:00)
            09:30:00.100 nothing heard (prize a1, cut off by the terminal)
              not heard: "Cupón premiado con veinte euros" (important: amount)
              cause: prompt battery; not recovered
            09:30:01.000 "Batería baja" (battery b1, completed)
            09:30:01.010 nothing heard (total a2, dropped by the terminal)
              not heard: "Total dos euros" (important: amount)
              cause: prompt battery; not recovered
            09:30:20.100 nothing heard (draw a3, cut off by the terminal)
              not heard: "Cupón diario del martes" (important: day)
              cause: unexplained; not recovered
            09:30:20.550 "Total dos euros" (total a4, completed)
            09:30:40.100 nothing heard (draw a5, cut off by the terminal)
              not heard: "Cupón diario del martes" (important: day)
              cause: prompt total; not recovered
            09:30:40.500 "Total dos euros" (total a6, completed)
            09:31:00.100 nothing heard (total a7, cut off by the terminal)
              not heard: "Total dos euros" (important: amount)
              cause: prompt battery; not recovered
            09:31:01.000 "Batería baja" (battery b2, completed)
            09:31:20.100 nothing heard (total a8, cut off by the terminal)
              not heard: "Total dos euros" (important: amount)
              cause: unexplained; not recovered
            09:31:21.001 "Batería baja" (battery b3, completed)
            09:31:40.100 nothing heard (total a9, cut off by the terminal)
              not heard: "Total dos euros" (important: amount)
              cause: unexplained; not recovered
            09:31:40.800 "Batería baja" (battery b4, completed)

          """,
      }
  })
}

test "what the ranking doesn't count has no cause" with scenarios {
  with_tool(() => {
    expect run_on("--show causes --show transcripts", [
      "0 queued a1 change; 100 started a1; 800 word a1 2; 900 key confirm; 930 flushed",
      "5000 queued a2 battery; 5100 started a2; 5300 flushed; 5300 queued a3 total",
      "5400 started a3",
    ])
      == CommandResult {
        stdout: """
          Causes of the losses
          None.

          Transcript of madrid-14, 2027-01-05 (UTC+01:00)
            09:30:00.100 "Seis euros" (change a1, cut off by the terminal)
              not heard: "de cambio"
            09:30:00.900 key confirm
            09:30:05.100 nothing heard (battery a2, cut off by the terminal)
              not heard: "Batería baja"
            09:30:05.400 nothing confirmed (total a3, unknown)
              not confirmed: "Total dos euros" (important: amount)

          """,
      }
  })
}

test "the windows for causes and retries can be changed, and reach across files" with scenarios {
  with_tool(() => {
    overlap = "1500 started b1; 2200 finished b1"
    older = ["0 queued a1 total; 100 started a1; 500 flushed; 500 queued b1 battery", overlap]
    newer = [
      overlap,
      "30000 key repeat; 30500 queued a2 total; 30600 started a2; 31600 finished a2",
      "60000 queued a3 prize; 60100 started a3; 60200 key confirm; 60400 key skip",
      "61200 interrupted a3",
    ]

    write_file("old.jsonl", log_text(older.join("; ")))
    write_file("new.jsonl", log_text(newer.join("; ")))
    expect run_command("--show causes --cause-window 1s --retry-window 30s new.jsonl old.jsonl")
      == CommandResult {
        stdout: """
          Causes of the losses
          1. key confirm: 1 loss, 1 not recovered
            prize: not recovered (1)
          2. prompt battery: 1 loss, 0 not recovered
            total: recovered (1)

          """,
      }
  })
}
