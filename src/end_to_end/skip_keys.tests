// The keys that --skip-key names.
import server/scenarios { CommandResult, run_command, write_file }
import ../main { run_on, with_tool }
import ../story { log_text }

const skipped_sale = "0 key scan; 80 queued a1 draw; 80 queued a2 total; 120 started a1; "
  + "450 word a1 1; 780 word a1 2; 900 key next; 930 flushed; 30000 key scan"

test "a key that's named as a skip cuts off and drops for the vendor" with scenarios {
  with_tool(() => {
    expect run_on("--skip-key next", [skipped_sale]) == CommandResult {
      stdout: """
        Summary of 2 announcements on 1 terminal
          completed: 0
          cut off by the terminal: 0
          cut off by the vendor's skip: 1
          dropped by the terminal: 0
          dropped by the vendor's skip: 1
          unknown: 0
        Of these, 0 started late.

        Prompts whose important words most often went unspoken
        1. draw: unspoken in 0 of 1 announcement
          not counted: skipped by the vendor (1)
        2. total: unspoken in 0 of 1 announcement
          not counted: dropped by the vendor's skip (1)

        Causes of the losses
        None.

        Episodes of confusion
        None.

        Transcript of madrid-14, 2027-01-05 (UTC+01:00)
          09:30:00.000 key scan
          09:30:00.120 "Cupón diario" (draw a1, cut off by the vendor's skip)
            not heard: "del martes" (important: day)
          09:30:00.900 key next
          09:30:00.930 nothing heard (total a2, dropped by the vendor's skip)
            not heard: "Total dos euros" (important: amount)
          09:30:30.000 key scan

        """,
    }
  })
}

test "names are matched exactly, and naming skip or an absent key changes nothing" with scenarios {
  with_tool(() => {
    sections = "--show summary --show causes --show transcripts"
    options = each(
      "--skip-key Next --skip-key skip --skip-key mute",
      "--skip-key 'next '",
      "--skip-key nex",
      "--skip-key next,mute",
      "",
    )
    expect run_on("{sections} {options}", [skipped_sale]) == CommandResult {
      stdout: """
        Summary of 2 announcements on 1 terminal
          completed: 0
          cut off by the terminal: 1
          cut off by the vendor's skip: 0
          dropped by the terminal: 1
          dropped by the vendor's skip: 0
          unknown: 0
        Of these, 0 started late.

        Causes of the losses
        1. key next: 2 losses, 2 not recovered
          draw: not recovered (1)
          total: not recovered (1)

        Transcript of madrid-14, 2027-01-05 (UTC+01:00)
          09:30:00.000 key scan
          09:30:00.120 "Cupón diario" (draw a1, cut off by the terminal)
            not heard: "del martes" (important: day)
            cause: key next; not recovered
          09:30:00.900 key next
          09:30:00.930 nothing heard (total a2, dropped by the terminal)
            not heard: "Total dos euros" (important: amount)
            cause: key next; not recovered
          09:30:30.000 key scan

        """,
    }
  })
}

test "an empty or blank name for a skip key is a bad option" with scenarios {
  with_tool(() => {
    name = each("", " ", "\t", "\u{a0}")
    expect run_on("--skip-key next --skip-key '{name}'", [skipped_sale])
      == CommandResult { exit_code: 2, stderr: "heard: --skip-key: can't be blank (see --help)\n" }
  })
}

test "the help gives the option for skip keys" with scenarios {
  with_tool(() => {
    expect run_command("--help").stdout
      .contains("--skip-key NAME      another key that means skip (can be repeated)\n")
  })
}

test "each named key skips on every terminal, within the skip window" with scenarios {
  with_tool(() => {
    madrid = [
      "0 queued a1 total; 100 started a1; 400 word a1 1; 500 key next; 1000 interrupted a1",
      "20000 queued a2 total; 20100 started a2; 20400 word a2 1; 20500 key next",
      "21001 interrupted a2; 40000 key scan",
    ]

    tenerife = [
      "0 queued b1 prize; 100 started b1; 300 key mute; 330 interrupted b1",
      "20000 queued b2 prize; 20100 started b2; 20300 key skip; 20330 interrupted b2",
    ]

    write_file("madrid.jsonl", log_text(madrid.join("; ")))
    write_file("tenerife.jsonl", log_text(tenerife.join("; "), "tenerife-3", 0))
    sections = "--show ranking --show causes --show transcripts"
    options = "--skip-key next --skip-key mute --skip-key next --cause-window 2s"
    expect run_command("{sections} {options} madrid.jsonl tenerife.jsonl") == CommandResult {
      stdout: """
        Prompts whose important words most often went unspoken
        1. total: unspoken in 1 of 2 announcements
          words lost: amount (1)
          how: cut off by the terminal (1)
          afterward: not recovered (1)
          not counted: skipped by the vendor (1)
        2. prize: unspoken in 0 of 2 announcements
          not counted: skipped by the vendor (2)

        Causes of the losses
        1. unexplained: 1 loss, 1 not recovered
          total: not recovered (1)

        Transcript of madrid-14, 2027-01-05 (UTC+01:00)
          09:30:00.100 "Total" (total a1, cut off by the vendor's skip)
            not heard: "dos euros" (important: amount)
          09:30:00.500 key next
          09:30:20.100 "Total" (total a2, cut off by the terminal)
            not heard: "dos euros" (important: amount)
            cause: unexplained; not recovered
          09:30:20.500 key next
          09:30:40.000 key scan

        Transcript of tenerife-3, 2027-01-05 (UTC+00:00)
          08:30:00.100 nothing heard (prize b1, cut off by the vendor's skip)
            not heard: "Cupón premiado con veinte euros" (important: amount)
          08:30:00.300 key mute
          08:30:20.100 nothing heard (prize b2, cut off by the vendor's skip)
            not heard: "Cupón premiado con veinte euros" (important: amount)
          08:30:20.300 key skip

        """,
    }
  })
}

test "a named key doesn't begin a new sale" with scenarios {
  with_tool(() => {
    expect run_on("--show causes --show transcripts --skip-key next", [
      "0 queued a1 prize; 100 started a1; 1100 word a1 3; 1200 flushed",
      "1200 queued a2 battery; 1240 started a2; 1570 word a2 1; 1600 key next; 1630 interrupted a2",
      "2000 queued a3 prize; 2040 started a3; 3700 finished a3",
      "60000 queued a4 prize; 60100 started a4; 61100 word a4 3; 61200 flushed",
      "61200 queued a5 battery; 61240 started a5; 61570 word a5 1",
      "61600 key confirm; 61630 interrupted a5",
      "62000 queued a6 prize; 62040 started a6; 63700 finished a6",
    ])
      == CommandResult {
        stdout: """
          Causes of the losses
          1. prompt battery: 2 losses, 1 not recovered
            prize: not recovered (1), recovered (1)

          Transcript of madrid-14, 2027-01-05 (UTC+01:00)
            09:30:00.100 "Cupón premiado con" (prize a1, cut off by the terminal)
              not heard: "veinte euros" (important: amount)
              cause: prompt battery; recovered by a3
            09:30:01.240 "Batería" (battery a2, cut off by the vendor's skip)
              not heard: "baja"
            09:30:01.600 key next
            09:30:02.040 "Cupón premiado con veinte euros" (prize a3, completed)
            09:31:00.100 "Cupón premiado con" (prize a4, cut off by the terminal)
              not heard: "veinte euros" (important: amount)
              cause: prompt battery; not recovered
            09:31:01.240 "Batería" (battery a5, cut off by the terminal)
              not heard: "baja"
            09:31:01.600 key confirm
            09:31:02.040 "Cupón premiado con veinte euros" (prize a6, completed)

          """,
      }
  })
}

test "a named key is never a cause, even outside the skip window" with scenarios {
  with_tool(() => {
    expect run_on("--show causes --show transcripts --skip-key next --skip-window 100ms", [
      "0 queued a1 total; 100 started a1; 430 word a1 1",
      "500 key confirm; 600 key next; 800 interrupted a1",
      "30000 queued a2 total; 30100 started a2; 30430 word a2 1",
      "30600 key next; 30800 interrupted a2; 31000 key next",
    ])
      == CommandResult {
        stdout: """
          Causes of the losses
          1. key confirm: 1 loss, 1 not recovered
            total: not recovered (1)
          2. unexplained: 1 loss, 0 not recovered
            total: recovery unknown (1)

          Transcript of madrid-14, 2027-01-05 (UTC+01:00)
            09:30:00.100 "Total" (total a1, cut off by the terminal)
              not heard: "dos euros" (important: amount)
              cause: key confirm; not recovered
            09:30:00.500 key confirm
            09:30:00.600 key next
            09:30:30.100 "Total" (total a2, cut off by the terminal)
              not heard: "dos euros" (important: amount)
              cause: unexplained; recovery unknown
            09:30:30.600 key next
            09:30:31.000 key next

          """,
      }
  })
}

test "a repeat request or a correction that also skips stays in its episode" with scenarios {
  with_tool(() => {
    expect run_on("--show episodes --skip-key repeat --skip-key correct --skip-key next", [
      "0 queued a1 total; 100 started a1; 500 key repeat; 530 flushed",
      "1000 queued a2 total; 1500 key correct; 1530 flushed; 2000 key next",
    ])
      == CommandResult {
        stdout: """
          Episodes of confusion
          1. madrid-14, 2027-01-05 (UTC+01:00) at 09:30:00.500: 1 repeat request and 1 correction in 1s
            09:30:00.100 nothing heard (total a1, cut off by the vendor's skip)
              not heard: "Total dos euros" (important: amount)
            09:30:01.530 nothing heard (total a2, dropped by the vendor's skip)
              not heard: "Total dos euros" (important: amount)

          """,
      }
  })
}

test "a file that has a skip under another name still gives the order of a tie" with scenarios {
  with_tool(() => {
    extract =
      "0 queued z total; 5000 key next; 5000 queued a prize; 5000 started a; 6500 finished a"
    write_file("extract", log_text(extract))
    day = [
      "0 queued z total; 5000 key skip; 5000 flushed; 5000 queued a prize; 5000 started a",
      "6500 finished a",
    ]

    write_file("day", log_text(day.join("; ")))
    expect run_command("--show ranking --show transcripts --skip-key next extract day")
      == CommandResult {
        stdout: """
          Prompts whose important words most often went unspoken
          1. prize: unspoken in 0 of 1 announcement
          2. total: unspoken in 0 of 1 announcement
            not counted: dropped by the vendor's skip (1)

          Transcript of madrid-14, 2027-01-05 (UTC+01:00)
            09:30:05.000 key skip
            09:30:05.000 key next
            09:30:05.000 nothing heard (total z, dropped by the vendor's skip)
              not heard: "Total dos euros" (important: amount)
            09:30:05.000 "Cupón premiado con veinte euros" (prize a, completed)

          """,
      }
  })
}
