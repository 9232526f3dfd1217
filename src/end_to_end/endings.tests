// When an announcement is cut off, and what it had said by then.
import server/scenarios { CommandResult }
import ../main { run_on, with_tool }

test "a flush that ties with the last word spares only what had finished first" with scenarios {
  with_tool(() => {
    expect run_on("--show ranking --show transcripts", [
      "0 queued a total; 10 started a; 300 word a 1; 600 word a 2",
      "900 word a 3; 900 finished a; 900 flushed; 20000 key scan",
      "20100 queued b total; 20110 started b; 20400 word b 1; 20700 word b 2",
      "21000 flushed; 21000 word b 3; 21000 finished b; 40000 key scan",
      "40100 queued c total; 40110 started c; 40400 word c 1; 40700 word c 2",
      "41000 word c 3; 41000 flushed; 60000 key scan",
    ])
      == CommandResult {
        stdout: """
          Prompts whose important words most often went unspoken
          1. total: unspoken in 2 of 3 announcements
            words lost: amount (2)
            how: cut off by the terminal (2)
            afterward: not recovered (2)

          Transcript of madrid-14, 2027-01-05 (UTC+01:00)
            09:30:00.010 "Total dos euros" (total a, completed)
            09:30:20.000 key scan
            09:30:20.110 "Total dos" (total b, cut off by the terminal)
              not heard: "euros" (important: amount)
              cause: unexplained; not recovered
            09:30:40.000 key scan
            09:30:40.110 "Total dos" (total c, cut off by the terminal)
              not heard: "euros" (important: amount)
              cause: unexplained; not recovered
            09:31:00.000 key scan

          """,
      }
  })
}
