// Some of the limits that README.md gives, where the report may not be what the vendor heard.
import server/scenarios { CommandResult, run_command, write_file }
import ../main { with_tool }
import ../story { log_text }

test "speech after a cut or a flushed alert, a reused id and a volume key give no warning"
    with scenarios {
  with_tool(() => {
    bilbao = [
      "0 queued a total; 10 started a; 100 flushed; 2000 word a 1; 5000 finished a",
      "30000 key scan",
    ]

    lugo = [
      "0 queued a total; 10 started a; 500 flushed; 500 queued a total; 510 started a",
      "520 interrupted a; 1500 finished a; 30000 key scan",
    ]

    soria = [
      "0 queued a total; 10 started a; 500 flushed; 1000 key volume_up; 1500 key repeat",
      "1600 queued b total; 1700 started b; 2700 finished b",
    ]

    teruel = [
      "0 queued a total; 10 started a; 300 word a 1; 350 queued b battery; 400 started b",
      "600 flushed; 900 word a 2; 1200 finished a",
    ]

    log = log_text(bilbao.join("; "), "bilbao-1")
      + log_text(lugo.join("; "), "lugo-2")
      + log_text(soria.join("; "), "soria-3")
      + log_text(teruel.join("; "), "teruel-4")
    write_file("log", log)
    expect run_command("--show transcripts log") == CommandResult {
      stdout: """
        Transcript of bilbao-1, 2027-01-05 (UTC+01:00)
          09:30:00.010 nothing heard (total a, cut off by the terminal)
            not heard: "Total dos euros" (important: amount)
            cause: unexplained; not recovered
          09:30:30.000 key scan

        Transcript of lugo-2, 2027-01-05 (UTC+01:00)
          09:30:00.010 nothing heard (total a, cut off by the terminal)
            not heard: "Total dos euros" (important: amount)
            cause: prompt total; not recovered
          09:30:00.510 nothing heard (total a, cut off by the terminal)
            not heard: "Total dos euros" (important: amount)
            cause: unexplained; not recovered
          09:30:30.000 key scan

        Transcript of soria-3, 2027-01-05 (UTC+01:00)
          09:30:00.010 nothing heard (total a, cut off by the terminal)
            not heard: "Total dos euros" (important: amount)
            cause: unexplained; not recovered
          09:30:01.000 key volume_up
          09:30:01.500 key repeat
          09:30:01.700 "Total dos euros" (total b, completed)

        Transcript of teruel-4, 2027-01-05 (UTC+01:00)
          09:30:00.010 "Total" (total a, unknown)
            not confirmed: "dos euros" (important: amount)
          09:30:00.400 nothing heard (battery b, cut off by the terminal)
            not heard: "Batería baja"

        """,
    }
  })
}
