// What a skip clears from the queue, and who is blamed for it.
import server/scenarios { CommandResult }
import ../main { run_on, with_tool }

test "what a skip clears from the queue isn't counted against the terminal" with scenarios {
  with_tool(() => {
    expect run_on("", [
      "0 queued a draw; 0 queued b total; 100 started a; 400 word a 1; 500 key skip; 530 flushed",
      "3000 key repeat; 3050 queued c total; 3100 started c; 4100 finished c",
      "60000 queued d prize; 60100 started d; 61000 word d 3; 61100 flushed",
      "61100 queued e battery; 61150 started e; 61800 finished e",
    ])
      == CommandResult {
        stdout: """
          Summary of 5 announcements on 1 terminal
            completed: 2
            cut off by the terminal: 1
            cut off by the vendor's skip: 1
            dropped by the terminal: 0
            dropped by the vendor's skip: 1
            unknown: 0
          Of these, 0 started late.

          Prompts whose important words most often went unspoken
          1. prize: unspoken in 1 of 1 announcement
            words lost: amount (1)
            how: cut off by the terminal (1)
            afterward: recovery unknown (1)
          2. draw: unspoken in 0 of 1 announcement
            not counted: skipped by the vendor (1)
          3. total: unspoken in 0 of 2 announcements
            not counted: dropped by the vendor's skip (1)

          Causes of the losses
          1. prompt battery: 1 loss, 0 not recovered
            prize: recovery unknown (1)

          Episodes of confusion
          1. madrid-14, 2027-01-05 (UTC+01:00) at 09:30:03.000: 1 repeat request and 0 corrections
            09:30:00.100 "Cupón" (draw a, cut off by the vendor's skip)
              not heard: "diario del martes" (important: day)
            09:30:00.530 nothing heard (total b, dropped by the vendor's skip)
              not heard: "Total dos euros" (important: amount)

          Transcript of madrid-14, 2027-01-05 (UTC+01:00)
            09:30:00.100 "Cupón" (draw a, cut off by the vendor's skip)
              not heard: "diario del martes" (important: day)
            09:30:00.500 key skip
            09:30:00.530 nothing heard (total b, dropped by the vendor's skip)
              not heard: "Total dos euros" (important: amount)
            09:30:03.000 key repeat
            09:30:03.100 "Total dos euros" (total c, completed)
            09:31:00.100 "Cupón premiado con" (prize d, cut off by the terminal)
              not heard: "veinte euros" (important: amount)
              cause: prompt battery; recovery unknown
            09:31:01.150 "Batería baja" (battery e, completed)

          """,
      }
  })
}

test "a skip clears only what was queued before it, and only within the window" with scenarios {
  with_tool(() => {
    expect run_on("--show transcripts", [
      "0 queued a draw; 0 queued b total; 0 queued c total; 100 started a; 400 word a 1",
      "500 key skip; 500 queued d total; 520 interrupted a",
      "600 interrupted d; 1000 interrupted b; 1001 interrupted c",
    ])
      == CommandResult {
        stdout: """
          Transcript of madrid-14, 2027-01-05 (UTC+01:00)
            09:30:00.100 "Cupón" (draw a, cut off by the vendor's skip)
              not heard: "diario del martes" (important: day)
            09:30:00.500 key skip
            09:30:00.600 nothing heard (total d, dropped by the terminal)
              not heard: "Total dos euros" (important: amount)
              cause: unexplained; recovery unknown
            09:30:01.000 nothing heard (total b, dropped by the vendor's skip)
              not heard: "Total dos euros" (important: amount)
            09:30:01.001 nothing heard (total c, dropped by the terminal)
              not heard: "Total dos euros" (important: amount)
              cause: unexplained; recovery unknown

          """,
      }
  })
}

test "a start at the skip's instant is in between, and one at the drop's isn't" with scenarios {
  with_tool(() => {
    expect run_on("--show transcripts", [
      "0 queued a draw; 0 queued b total; 0 queued c prize; 100 started a",
      "500 key skip; 500 interrupted a; 500 started b; 800 flushed",
      "10000 queued d draw; 10000 queued e total; 10000 queued f prize; 10100 started d",
      "10500 key skip; 10530 flushed; 10530 queued g battery; 10530 started g; 11200 finished g",
    ])
      == CommandResult {
        stdout: """
          Transcript of madrid-14, 2027-01-05 (UTC+01:00)
            09:30:00.100 nothing heard (draw a, cut off by the vendor's skip)
              not heard: "Cupón diario del martes" (important: day)
            09:30:00.500 key skip
            09:30:00.500 nothing heard (total b, cut off by the terminal)
              not heard: "Total dos euros" (important: amount)
              cause: unexplained; not recovered
            09:30:00.800 nothing heard (prize c, dropped by the terminal)
              not heard: "Cupón premiado con veinte euros" (important: amount)
              cause: unexplained; not recovered
            09:30:10.100 nothing heard (draw d, cut off by the vendor's skip)
              not heard: "Cupón diario del martes" (important: day)
            09:30:10.500 key skip
            09:30:10.530 nothing heard (total e, dropped by the vendor's skip)
              not heard: "Total dos euros" (important: amount)
            09:30:10.530 nothing heard (prize f, dropped by the vendor's skip)
              not heard: "Cupón premiado con veinte euros" (important: amount)
            09:30:10.530 "Batería baja" (battery g, completed)

          """,
      }
  })
}

test "the summary and the ranking keep the two kinds of drop apart" with scenarios {
  with_tool(() => {
    expect run_on("--show summary --show ranking --skip-window 1s", [
      "0 queued a total; 0 queued b total; 0 queued c battery; 100 started a; 400 word a 1",
      "500 key skip; 1400 flushed",
      "10000 queued d total; 10000 queued e total; 10100 started d; 10500 key repeat; 10530 flushed",
      "20000 queued f total; 20050 flushed; 20050 key skip",
      "30000 queued g total",
    ])
      == CommandResult {
        stdout: """
          Summary of 7 announcements on 1 terminal
            completed: 0
            cut off by the terminal: 1
            cut off by the vendor's skip: 1
            dropped by the terminal: 1
            dropped by the vendor's skip: 3
            unknown: 1
          Of these, 0 started late.

          Prompts whose important words most often went unspoken
          1. total: unspoken in 2 of 6 announcements
            words lost: amount (2)
            how: cut off by the terminal (1), dropped by the terminal (1)
            afterward: not recovered (2)
            not counted: skipped by the vendor (1), dropped by the vendor's skip (2), unknown (1)

          """,
      }
  })
}
