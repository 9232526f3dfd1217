# Reviews
Each review describes the commit that it names. Of their bugs, 2 and 6 are still open.

## 2027-01-08, of 604eec8
Two bugs were found, and neither is fixed.

### What was tried
- Odd text: a BOM, CRLF, Latin-1, UTF-16, control characters, Unicode spaces, repeated and deeply
  nested fields, huge numbers, the years 1 and 9999, and odd values for the options.
- Files: one cut short, one doubled, one with 300 MB of NULs, links, pipes, odd names, 5,000 at once,
  a full disk, and the report piped back in.
- 2,500 random logs with ties and pauses at the windows' edges. None panicked. Naming `next` and `mute`
  always matched logging them as `skip`. Cutting a log into overlapping files that start at different
  instants, and naming the newer first, never changed the report.
- 200,000 each of waiting announcements, terminals, prompts, labels, presses and starts at one
  instant, and a million bad lines. None took over 3 s.
- Takeovers that meet skips, flushes and retries, and each limit in README.md.

### Bug 1: an amount that was talked over is called heard if the announcement goes on afterward

    {"at":"2027-01-05T09:00:00.000Z","terminal":"t","event":"queued","id":"a","prompt":"prize","text":"Premio veinte euros gracias","important":{"amount":[2,3]}}
    {"at":"2027-01-05T09:00:00.010Z","terminal":"t","event":"started","id":"a"}
    {"at":"2027-01-05T09:00:00.300Z","terminal":"t","event":"word","id":"a","number":1}
    {"at":"2027-01-05T09:00:00.350Z","terminal":"t","event":"queued","id":"b","prompt":"battery","text":"Batería baja"}
    {"at":"2027-01-05T09:00:00.400Z","terminal":"t","event":"started","id":"b"}
    {"at":"2027-01-05T09:00:00.600Z","terminal":"t","event":"word","id":"a","number":2}
    {"at":"2027-01-05T09:00:00.900Z","terminal":"t","event":"word","id":"a","number":3}
    {"at":"2027-01-05T09:00:01.000Z","terminal":"t","event":"finished","id":"b"}
    {"at":"2027-01-05T09:00:01.300Z","terminal":"t","event":"word","id":"a","number":4}

**Right answer:** "veinte euros" isn't heard, so `a` isn't completed. The log has both words ending
while `b` had the voice, and NOTES.md says "Its words that end while the newer one has the voice aren't
heard." README.md's limit on late reports doesn't cover this, since every word is logged on time.

**The program** exits with 0, ranks `prize: unspoken in 0 of 1 announcement`, and prints:

    09:00:00.010 "Premio veinte euros gracias" (prize a, completed)

Without the last line, it shows only "Premio" as heard. So hearing "gracias" makes the amount heard.
If `a` is the retry of an earlier loss, that loss is called `recovered by a`, against rule 10.

### Bug 2 (minor): an episode leaves out an announcement that was spoken just before it, after a drop

    {"at":"2027-01-05T09:00:00.000Z","terminal":"u","event":"queued","id":"a","prompt":"prize","text":"Premio veinte euros"}
    {"at":"2027-01-05T09:00:00.010Z","terminal":"u","event":"flushed"}
    {"at":"2027-01-05T09:00:30.000Z","terminal":"u","event":"started","id":"a"}
    {"at":"2027-01-05T09:00:30.300Z","terminal":"u","event":"word","id":"a","number":1}
    {"at":"2027-01-05T09:00:31.000Z","terminal":"u","event":"key","key":"repeat"}

**Right answer:** the episode lists `a`. Its outcome is unknown, so by NOTES.md it lasts "until the
last that's known of it", which is a word 0.7 s before the repeat request.

**The program** reports line 3 and exits with 1, as it should, but the episode says `No announcement
that went wrong is linked to it.`

### Known gaps that could hurt, for the owner to decide
Each was seen, and follows README.md or NOTES.md. All but the last exit with 0 and give no warning.

- **A clock that's set back between two files isn't noticed.** Their events are interleaved. A flush
  in the second file cut off a prize that the first has as finished, and made a loss, not recovered.
- **A flush in the same millisecond as the last word and `finished` makes a loss** of that word. A
  terminal that flushes as soon as it finishes would lose every amount that ends an announcement.
- **A skip's drops are the terminal's if anything starts first.** With a skip at 400 ms, a start at 410
  and the drop at 411, the drop is ranked as a loss.
- **A skip just after an alert doesn't reach the announcement that the alert took over from,** until
  that has another word. The cut is the terminal's.
- **A late word of a reused id counts for the newer announcement.** One word, logged 80 ms after a
  retry began, made three words heard, and the loss recovered.
- **A late `finished` hides a loss.** An announcement that was talked over and then interrupted is
  completed if its `finished` falls between the alert's end and the interruption.
- **A `finished` that's 1 ms after the next start** makes an announcement unknown.
- **Missing lines make losses.** With no `word` lines, an announcement that's interrupted after 5 s has
  nothing heard. One whose end is missing is cut off by a flush a day later.
- **An announcement that's stuck in the queue isn't linked to an episode** that begins more than the
  gap after its queuing, if the log never ends it.
- **Scanning again and hearing the amount is `not recovered`,** and a quick retry is named as the cause
  of the loss that it recovers.
- **Where two files meet,** the same press at one instant in both counts once. If they start at the
  same instant, the order in which they're named can turn an unknown announcement into a loss.
- **`--skip-key repeat` still makes episodes of confusion** of those presses (NOTES.md's open question).
- **A retry whose `queued` line is damaged** leaves its loss `not recovered`. The owner has accepted this.

## 2027-01-08, of 3e00716
A second review of the same code. Four more bugs were found, and none is fixed.

### What was tried
- 2,000 random logs of three terminals. The summary's outcomes, the ranking and the causes were
  recounted from the transcripts, and always matched. Mixing offsets, splitting by terminal, and
  naming a copy or an extract after the whole log changed nothing. Naming an extract first, or rotated
  files newest first, gave bugs 3 and 5.
- Each way that an alert can end before the announcement under it goes on, speech after an ending,
  and lines with two problems.
- A leap second, the end of summer time, long waits, fields of another event, `null` labels, line
  separators in names, misplaced options, closed streams, and a slow reader of standard error.
- A million lines each of failed retries, starts in reverse order, restarts, episodes, and the words
  of one text. None took over 3 s or 520 MB.

### Bug 3: naming a partial copy before the whole log makes a loss that neither has
This is `day`, and `extract` is made by `grep '"id"' day`, so it lacks only the flush.

    {"at":"2027-01-05T09:00:00.000Z","terminal":"t","event":"queued","id":"z","prompt":"welcome","text":"Hola"}
    {"at":"2027-01-05T09:00:05.000Z","terminal":"t","event":"flushed"}
    {"at":"2027-01-05T09:00:05.000Z","terminal":"t","event":"queued","id":"a","prompt":"prize","text":"Premio veinte euros","important":{"amount":[2,3]}}
    {"at":"2027-01-05T09:00:05.000Z","terminal":"t","event":"started","id":"a"}
    {"at":"2027-01-05T09:00:06.500Z","terminal":"t","event":"finished","id":"a"}

**Right answer:** `tmp/main extract day` shows `a` as completed, as `day` alone and `day extract` do.
An event that's in two files counts once, so the extract adds nothing, and the only file with the
flush has it before `a` is queued, as README.md asks. NOTES.md says that ties keep "the order of the
files and lines", but here only the files' order is kept, and `day`'s lines are reordered. README.md's
"name the older first" is about the files' first instant, which this isn't.

**The program** exits with 0, ranks `prize: unspoken in 1 of 1 announcement`, and prints:

    09:00:05.000 nothing heard (prize a, cut off by the terminal)

The same loss appears, with status 1, if a copy whose flush line is torn is named before a good one.

### Bug 4: a late word of a finished alert blames the terminal for the vendor's skip

    {"at":"2027-01-05T09:00:00.000Z","terminal":"t","event":"queued","id":"a","prompt":"prize","text":"Premio veinte euros gracias","important":{"amount":[2,3]}}
    {"at":"2027-01-05T09:00:00.010Z","terminal":"t","event":"started","id":"a"}
    {"at":"2027-01-05T09:00:00.300Z","terminal":"t","event":"word","id":"a","number":1}
    {"at":"2027-01-05T09:00:00.350Z","terminal":"t","event":"queued","id":"b","prompt":"battery","text":"Batería baja"}
    {"at":"2027-01-05T09:00:00.400Z","terminal":"t","event":"started","id":"b"}
    {"at":"2027-01-05T09:00:01.000Z","terminal":"t","event":"finished","id":"b"}
    {"at":"2027-01-05T09:00:01.000Z","terminal":"t","event":"word","id":"b","number":1}
    {"at":"2027-01-05T09:00:01.300Z","terminal":"t","event":"word","id":"a","number":2}
    {"at":"2027-01-05T09:00:01.600Z","terminal":"t","event":"word","id":"a","number":3}
    {"at":"2027-01-05T09:00:01.700Z","terminal":"t","event":"key","key":"skip"}
    {"at":"2027-01-05T09:00:01.720Z","terminal":"t","event":"interrupted","id":"a"}

**Right answer:** "Premio veinte euros" is heard, `a` is cut off by the vendor's skip, and there's no
loss. That's what's printed without line 7, which says nothing that line 6 hadn't. By NOTES.md, an
announcement "has the voice again, and can be skipped" once it "has a word after the other one has
ended", and rule 3 says that a skip is never blamed on the terminal.

**The program** exits with 0, ranks the amount as lost, with `prompt battery` as its cause, and prints:

    09:00:00.010 "Premio" (prize a, cut off by the terminal)

If `a` isn't skipped, and finishes, it's called unknown.

### Bug 5 (minor): a fleet's newer file can go before one that started an hour earlier
The first two lines are `older`, and the rest are `newer`.

    {"at":"2027-01-05T08:00:00.000Z","terminal":"u","event":"key","key":"scan"}
    {"at":"2027-01-05T09:00:00.000Z","terminal":"t","event":"flushed"}
    {"at":"2027-01-05T09:00:00.000Z","terminal":"t","event":"queued","id":"a","prompt":"prize","text":"Premio veinte euros","important":{"amount":[2,3]}}
    {"at":"2027-01-05T09:00:00.000Z","terminal":"t","event":"started","id":"a"}
    {"at":"2027-01-05T09:00:01.500Z","terminal":"t","event":"finished","id":"a"}

**Right answer:** `tmp/main newer older` shows `a` as completed. NOTES.md says that "in the first
instant that a file has for a terminal, it follows the files that started earlier". README.md only
asks for the older first if they start at the same instant.

**The program** exits with 0, and ranks `a` as a loss, cut off with nothing heard. It's right if the
scan is on `t`.

### Bug 6 (minor): a word past the text's end hides its line's other problem

    {"at":"2027-01-05T09:00:00.000Z","terminal":"t","event":"queued","id":"a","prompt":"prize","text":"Premio 20€","important":{"amount":[2]}}
    {"at":"2027-01-05T09:00:00.900Z","terminal":"t","event":"word","id":"a","number":3}
    {"at":"2027-01-05T09:00:01.000Z","terminal":"t","event":"flushed"}

**Right answer:** line 2 is also reported for its missing start, and `a` isn't called dropped. NOTES.md
says that "a line with several problems has each named", and that the first `word` of a waiting
announcement implies a start.

**The program** exits with 1, names only `doesn't have that many words`, and calls `a` dropped by the
terminal. If the flush comes first, `a` stays dropped, and isn't reported as spoken after its drop.

### More known gaps that could hurt, for the owner to decide
Each was seen, and can be read from README.md or NOTES.md. All but the last exit with 0 and give no
warning.

- **Separate logs of the queue, the speech and the interruptions depend on the order of their names.**
  In that order, which is SPEC.md's, a flush cuts off a replacement that starts at its instant, even
  though it finishes. That's a loss, which goes away if the interruptions are named first.
- **Speech that goes on after a cut is never reported.** An announcement whose words went on for 5 s
  after a flush, up to `finished`, is a loss with nothing heard.
- **A late `interrupted` of a reused id cuts off the retry.** Logged 20 ms after the flush, it turned
  one recovered loss into two that weren't recovered.
- **An announcement that goes on after an alert is flushed doesn't get the voice back.** Its amount
  isn't heard, and its skip is blamed on the terminal. Both are right if the alert is `interrupted`.
- **A skip just before a start is blamed on the terminal.** With a skip at 990 ms, a finish and the
  next start at 1,000, and a flush at 1,020, the second announcement is a loss.
- **A retry recovers a loss however late it's spoken,** even ten minutes on, after the next `scan`.
- **A volume key rules out a recovery.** A vendor who presses `volume_up` and then `repeat`, and hears
  the whole amount, has `not recovered`.
- **An announcement that's cut off, and then spoken in full without being queued again,** is shown
  with nothing heard, and not recovered. Its second start is reported.
