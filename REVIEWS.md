# Reviews

## 2027-01-08, of 604eec8
Two bugs were found, and neither is fixed.

### What was tried
- Odd text: a BOM, CRLF, Latin-1, UTF-16, control characters, Unicode spaces, repeated and deeply
  nested fields, huge numbers, the years 1 and 9999, and odd values for the options.
- Files: one cut short, one doubled, one with 300 MB of NULs, links, pipes, odd names, 5,000 at once,
  a full disk, and the report piped back in.
- 2,500 random logs with ties and pauses at the windows' edges. None panicked. Naming `next` and `mute`
  always matched logging them as `skip`. Cutting a log into overlapping files that start at different
  instants, and naming the newer first, never changed the report.
- 200,000 each of waiting announcements, terminals, prompts, labels, presses and starts at one
  instant, and a million bad lines. None took over 3 s.
- Takeovers that meet skips, flushes and retries, and each limit in README.md.

### Bug 1: an amount that was talked over is called heard if the announcement goes on afterward

    {"at":"2027-01-05T09:00:00.000Z","terminal":"t","event":"queued","id":"a","prompt":"prize","text":"Premio veinte euros gracias","important":{"amount":[2,3]}}
    {"at":"2027-01-05T09:00:00.010Z","terminal":"t","event":"started","id":"a"}
    {"at":"2027-01-05T09:00:00.300Z","terminal":"t","event":"word","id":"a","number":1}
    {"at":"2027-01-05T09:00:00.350Z","terminal":"t","event":"queued","id":"b","prompt":"battery","text":"Batería baja"}
    {"at":"2027-01-05T09:00:00.400Z","terminal":"t","event":"started","id":"b"}
    {"at":"2027-01-05T09:00:00.600Z","terminal":"t","event":"word","id":"a","number":2}
    {"at":"2027-01-05T09:00:00.900Z","terminal":"t","event":"word","id":"a","number":3}
    {"at":"2027-01-05T09:00:01.000Z","terminal":"t","event":"finished","id":"b"}
    {"at":"2027-01-05T09:00:01.300Z","terminal":"t","event":"word","id":"a","number":4}

**Right answer:** "veinte euros" isn't heard, so `a` isn't completed. The log has both words ending
while `b` had the voice, and NOTES.md says "Its words that end while the newer one has the voice aren't
heard." README.md's limit on late reports doesn't cover this, since every word is logged on time.

**The program** exits with 0, ranks `prize: unspoken in 0 of 1 announcement`, and prints:

    09:00:00.010 "Premio veinte euros gracias" (prize a, completed)

Without the last line, it shows only "Premio" as heard. So hearing "gracias" makes the amount heard.
If `a` is the retry of an earlier loss, that loss is called `recovered by a`, against rule 10.

### Bug 2 (minor): an episode leaves out an announcement that was spoken just before it, after a drop

    {"at":"2027-01-05T09:00:00.000Z","terminal":"u","event":"queued","id":"a","prompt":"prize","text":"Premio veinte euros"}
    {"at":"2027-01-05T09:00:00.010Z","terminal":"u","event":"flushed"}
    {"at":"2027-01-05T09:00:30.000Z","terminal":"u","event":"started","id":"a"}
    {"at":"2027-01-05T09:00:30.300Z","terminal":"u","event":"word","id":"a","number":1}
    {"at":"2027-01-05T09:00:31.000Z","terminal":"u","event":"key","key":"repeat"}

**Right answer:** the episode lists `a`. Its outcome is unknown, so by NOTES.md it lasts "until the
last that's known of it", which is a word 0.7 s before the repeat request.

**The program** reports line 3 and exits with 1, as it should, but the episode says `No announcement
that went wrong is linked to it.`

### Known gaps that could hurt, for the owner to decide
Each was seen, and follows README.md or NOTES.md. All but the last exit with 0 and give no warning.

- **A clock that's set back between two files isn't noticed.** Their events are interleaved. A flush
  in the second file cut off a prize that the first has as finished, and made a loss, not recovered.
- **A flush in the same millisecond as the last word and `finished` makes a loss** of that word. A
  terminal that flushes as soon as it finishes would lose every amount that ends an announcement.
- **A skip's drops are the terminal's if anything starts first.** With a skip at 400 ms, a start at 410
  and the drop at 411, the drop is ranked as a loss.
- **A skip just after an alert doesn't reach the announcement that the alert took over from,** until
  that has another word. The cut is the terminal's.
- **A late word of a reused id counts for the newer announcement.** One word, logged 80 ms after a
  retry began, made three words heard, and the loss recovered.
- **A late `finished` hides a loss.** An announcement that was talked over and then interrupted is
  completed if its `finished` falls between the alert's end and the interruption.
- **A `finished` that's 1 ms after the next start** makes an announcement unknown.
- **Missing lines make losses.** With no `word` lines, an announcement that's interrupted after 5 s has
  nothing heard. One whose end is missing is cut off by a flush a day later.
- **An announcement that's stuck in the queue isn't linked to an episode** that begins more than the
  gap after its queuing, if the log never ends it.
- **Scanning again and hearing the amount is `not recovered`,** and a quick retry is named as the cause
  of the loss that it recovers.
- **Where two files meet,** the same press at one instant in both counts once. If they start at the
  same instant, the order in which they're named can turn an unknown announcement into a loss.
- **`--skip-key repeat` still makes episodes of confusion** of those presses (NOTES.md's open question).
- **A retry whose `queued` line is damaged** leaves its loss `not recovered`. The owner has accepted this.
