# Notes

## Rules that must always hold
1. A word is never shown as heard unless the log says that it finished before the interruption.
2. Every queued announcement is reported once, as completed, cut off, dropped or unknown, and is
   counted on exactly one of the summary's outcome lines.
3. A vendor's skip is never blamed on the terminal, nor the terminal's interruption on the vendor,
   whether the announcement was cut off or dropped. Where a start is missing, the blame can be
   wrong, and rule 8 warns of that. README.md's limits say which skips aren't tied to a cut or a
   drop.
4. When the log doesn't show how an announcement ended, its missing words count neither as heard nor
   as unspoken.
5. Every repeat request and correction is in exactly one episode.
6. A prompt never ranks below one whose important words went unspoken less often.
7. A line that can't be used is never passed over in silence.
8. A log whose clock goes back, or that speaks an announcement without starting it, never gets exit
   status 0.
9. Every loss, which is an announcement that the ranking counts, has exactly one cause and one of
   the three recoveries, and nothing else has either. For each prompt, the causes add up to the
   ranking's count.
10. A loss is never called recovered unless the log shows all its important words heard in a retry.
11. A loss is never called not recovered while the log leaves its recovery open.
12. Outcomes, blame, causes and recoveries are what they would be if each key that `--skip-key`
    names had been logged as `skip`. This outranks the rule for ties.
13. A word that was talked over is never shown as heard, unless its announcement starts again.
14. Naming a log and a partial copy of it, in either order, gives the transcripts of that log alone.

## Other rules
These settle what SPEC.md and README.md leave open.

### Lines and options
- Blank lines and unknown fields are ignored. An unknown event is a bad line.
- Words are split at any kind of space, even a no-break space within an amount.
- An id belongs to one terminal, and a restart forgets all ids. An id may be used again, and then
  means the newer announcement. If the older one hadn't ended, it's unknown, and the line is
  reported.
- A line is also reported for an id that wasn't queued, or for a second start.
- Times are compared as instants, to the microsecond, and shown with the offset that the log gave
  them. A line that sets the clock back is still used, at the time it gives.
- A line with several problems has each named, and counts once in the summary. But a word past the
  text's end isn't also reported for a missing start, or for coming after a drop.
- A `--skip-key` name that's given twice, or that the logs don't have, changes nothing. An empty or
  blank one is a bad option.
- Control characters from a log are replaced in the report.

### Merging
- **Copies.** An event that's in two files counts once, even if it really happened twice in that
  instant. Twice in one file, it counts twice, even if another file has it only once. Its offset and
  the order of its labels don't make it another event. Presses of differently named keys are
  different events, even if both are skips.
- **Ties.** A terminal's events at one instant are taken a file at a time, and each file's lines
  keep their order. The files with earlier events for that terminal come first, as they were named.
  The others follow in order of their starts, and then as they were named. Two kinds of file go
  ahead of that order, and their lines are then the ones that are shown or reported:
  - The first whole file, which has each of the instant's events as many times as any other file.
  - If there's none, the first that would be whole if every skip were logged as `skip`, for rule 12.
    It only goes ahead where that changes the order of the events other than skips.

### Starts and ends
- **An implied start.** The first `word` or `finished` of an announcement that's still waiting
  implies a start at that instant, and the line is reported. Such an announcement is never late. No
  other word starts anything, nor does one past the text's end.
- **Speech after a drop** makes the announcement unknown, and the line is reported. A word past the
  text's end doesn't count as speech.
- **An interruption.** Only an announcement's first counts, and one after its last word leaves it
  completed. A word that ends at the very instant of the interruption isn't heard. The one exception
  is a flush that follows `finished` in the merged order. A flush that only follows the last `word`
  at its instant still cuts the announcement off, as an `interrupted` at that instant does in either
  order.
- What's still open at a restart or at the log's end is unknown.
- **A takeover.** Every start takes the voice, even that of an id that wasn't queued, and the end of
  any such id frees it. A word of an announcement that was dropped doesn't take it.
  - If the log goes on to interrupt the earlier announcement by its id, it was cut off at the
    takeover. A later flush leaves it unknown, but one at the takeover's own instant cuts off both,
    unless one had finished.
  - A word that ends at the takeover's own instant isn't talked over.
  - The earlier one has the voice again, and can be skipped or flushed, if it starts again, or has a
    word after the other's last word, `finished` or `interrupted`. But once its own last word or
    `finished` has been logged, heard or not, only a new `started` gives it the voice.
- **A second `started`** lets the words that were talked over be heard, though they can be talked
  over again. It also undoes an end that wasn't heard, so the announcement can go on after an alert,
  or be cut off by a flush. One that had already gone on past a talked-over word stays unknown.

### Blame
- A skip at the very instant of a start, logged or implied, is of the announcement before.
- One skip can drop many announcements. It has to come after the queuing's instant, and may come at
  the drop's. A start at the skip's instant is in between, and one at the drop's never is. An
  implied start counts, and so does the start of an id that wasn't queued.

### Episodes and the ranking
- For episodes, an announcement that was cut off or dropped lasts until that happened, even if
  speech after the drop then makes it unknown. Any other that began lasts until its last start, word
  or finish, leaving out those that are logged after it was stopped.
- Losing part of an amount is losing the amount, and an announcement counts once however many parts
  it lost.

### Causes and recoveries
- A loss stops at the instant when it's cut off or dropped. A successor is an announcement of the
  same terminal that's queued at a later instant, with no restart in between. A key or a restart at
  the later queuing's instant is in between, and one at the loss's isn't, whichever was logged
  first.
- A key that's a cause is timed as a skip is for a drop, even if the loss was cut off. An
  announcement begins once, at its first start, logged or implied, unless it was already dropped. Of
  keys or prompts at one instant, the order of the merged events says which is last or first.
- A retry is a successor, and may be queued before the loss stops. Its spacing and its own labels
  don't matter. If the loss's important words were heard in it, it recovers the loss however it
  ended, and the first such retry to be queued is the one that's named.
- A terminal's log ends at its last event. If that's at the retry window's end or later, no further
  retry could be queued.
- Causes, and the prompts under each, are ordered by most not recovered, then most losses, and then
  the printed name.
