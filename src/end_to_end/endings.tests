// How an announcement ends, and whether it was late.
import server/scenarios { CommandResult, run_command, write_file }
import ../main { run_on, with_tool }
import ../story { log_text }

test "a flush that ties with the last word spares only what had finished first" with scenarios {
  with_tool(() => {
    expect run_on("--show ranking --show transcripts", [
      "0 queued a total; 10 started a; 300 word a 1; 600 word a 2",
      "900 word a 3; 900 finished a; 900 flushed; 20000 key scan",
      "20100 queued b total; 20110 started b; 20400 word b 1; 20700 word b 2",
      "21000 flushed; 21000 word b 3; 21000 finished b; 40000 key scan",
      "40100 queued c total; 40110 started c; 40400 word c 1; 40700 word c 2",
      "41000 word c 3; 41000 flushed; 60000 key scan",
    ])
      == CommandResult {
        stdout: """
          Prompts whose important words most often went unspoken
          1. total: unspoken in 2 of 3 announcements
            words lost: amount (2)
            how: cut off by the terminal (2)
            afterward: not recovered (2)

          Transcript of madrid-14, 2027-01-05 (UTC+01:00)
            09:30:00.010 "Total dos euros" (total a, completed)
            09:30:20.000 key scan
            09:30:20.110 "Total dos" (total b, cut off by the terminal)
              not heard: "euros" (important: amount)
              cause: unexplained; not recovered
            09:30:40.000 key scan
            09:30:40.110 "Total dos" (total c, cut off by the terminal)
              not heard: "euros" (important: amount)
              cause: unexplained; not recovered
            09:31:00.000 key scan

          """,
      }
  })
}

test "an announcement is late if it waited over the limit, however it ends" with scenarios {
  with_tool(() => {
    events = [
      "0 queued a total; 2000 started a; 3000 finished a; 10000 queued b total; 12001 started b",
      "13000 finished b; 20000 queued c prize; 23500 started c; 24500 word c 3",
      "24600 interrupted c; 60000 key scan",
    ]

    expect run_command(
      "--show summary --show ranking --show transcripts",
      input: log_text(events.join("; ")),
    )
      == CommandResult {
        stdout: """
          Summary of 3 announcements on 1 terminal
            completed: 2
            cut off by the terminal: 1
            cut off by the vendor's skip: 0
            dropped by the terminal: 0
            dropped by the vendor's skip: 0
            unknown: 0
          Of these, 2 started late.

          Prompts whose important words most often went unspoken
          1. prize: unspoken in 1 of 1 announcement
            words lost: amount (1)
            how: cut off by the terminal (1)
            afterward: not recovered (1)
            timing: started late (1)
          2. total: unspoken in 0 of 2 announcements
            timing: started late (1)

          Transcript of madrid-14, 2027-01-05 (UTC+01:00)
            09:30:02.000 "Total dos euros" (total a, completed)
            09:30:12.001 "Total dos euros" (total b, completed, late after waiting 2.001s)
            09:30:23.500 "Cupón premiado con" (prize c, cut off by the terminal, late after waiting 3.5s)
              not heard: "veinte euros" (important: amount)
              cause: unexplained; not recovered
            09:31:00.000 key scan

          """,
      }
  })
}

test "an id can be used again once the log has had its end, even one that wasn't heard"
    with scenarios {
  with_tool(() => {
    bilbao = [
      "0 queued a total; 10 started a; 300 word a 1; 350 queued b battery; 400 started b",
      "900 finished a; 1000 finished b; 1100 started a; 5000 queued a total; 5100 started a",
      "6100 finished a",
    ]

    lugo = [
      "0 queued a total; 10 started a; 300 word a 1; 350 queued b battery; 400 started b",
      "900 word a 2; 1000 finished b; 5000 queued a total; 5100 started a; 6100 finished a",
    ]

    log = log_text(bilbao.join("; "), "bilbao-1") + log_text(lugo.join("; "), "lugo-2")
    write_file("log", log)
    expect run_command("--show summary --show transcripts log") == CommandResult {
      exit_code: 1,
      stdout: """
        Summary of 6 announcements on 2 terminals
          completed: 4
          cut off by the terminal: 0
          cut off by the vendor's skip: 0
          dropped by the terminal: 0
          dropped by the vendor's skip: 0
          unknown: 2
        Of these, 0 started late.
        The logs have a problem on 2 lines, so this report may be incomplete.

        Transcript of bilbao-1, 2027-01-05 (UTC+01:00)
          09:30:00.010 "Total" (total a, unknown)
            not confirmed: "dos euros" (important: amount)
          09:30:00.400 "Batería baja" (battery b, completed)
          09:30:05.100 "Total dos euros" (total a, completed)

        Transcript of lugo-2, 2027-01-05 (UTC+01:00)
          09:30:00.010 "Total" (total a, unknown)
            not confirmed: "dos euros" (important: amount)
          09:30:00.400 "Batería baja" (battery b, completed)
          09:30:05.100 "Total dos euros" (total a, completed)

        """,
      stderr: """
        heard: log:8: announcement a starts again without being queued again
        heard: log:19: announcement a is queued again, but the log never ended the earlier one

        """,
    }
  })
}
