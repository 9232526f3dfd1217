// Episodes of confusion, and the announcements that are linked to them.
import server/scenarios { run_command }
import ../main { with_tool }

test "a shorter gap splits an episode" with scenarios {
  with_tool(() => {
    expect run_command("morning --show episodes --episode-gap 2s").stdout == """
      Episodes of confusion
      1. madrid-14, 2027-01-05 (UTC+01:00) at 09:30:04.000: 1 repeat request and 0 corrections
        No announcement that went wrong is linked to it.
      2. madrid-14, 2027-01-05 (UTC+01:00) at 09:30:07.000: 0 repeat requests and 1 correction
        No announcement that went wrong is linked to it.

      """
  })
}
