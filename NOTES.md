# Notes

## Open questions about the spec
- **How much does a second `started` undo?** For now, it lets words that were talked over be heard,
  and cancels an end that wasn't heard, so a later flush can still cut the announcement off. But one
  that had already gone on past a talked-over word stays unknown. Such a line is always reported.
- **Should rule 12 outrank the rule for ties?** They clash where two files have differently named
  skips at one instant, and one file has all the other events. For now, rule 12 is kept.

## Rules that must always hold
1. A word is never shown as heard unless the log says that it finished before the interruption.
2. Every queued announcement is reported once, as completed, cut off, dropped or unknown, and is
   counted on exactly one of the summary's outcome lines.
3. A vendor's skip is never blamed on the terminal, nor the terminal's interruption on the vendor,
   whether the announcement was cut off or dropped. Where a start is missing, the blame can be
   wrong, and rule 8 warns of that.
4. When the log doesn't show how an announcement ended, its missing words count neither as heard nor
   as unspoken.
5. Every repeat request and correction is in exactly one episode.
6. A prompt never ranks below one whose important words went unspoken less often.
7. A line that can't be used is never passed over in silence.
8. A log whose clock goes back, or that speaks an announcement without starting it, never gets exit
   status 0.
9. Every loss, which is an announcement that the ranking counts, has exactly one cause and one of the
   three recoveries, and nothing else has either. For each prompt, the causes add up to the ranking's
   count.
10. A loss is never called recovered unless the log shows all its important words heard in a retry.
11. A loss is never called not recovered while the log leaves its recovery open.
12. Outcomes, blame, causes and recoveries are what they would be if each key that `--skip-key` names
    had been logged as `skip`.
13. A word that was talked over is never shown as heard, unless its announcement starts again.
14. Naming a log and a partial copy of it, in either order, gives the transcripts of that log alone.

## Other rules
- A skip is a press of `skip`, or of a key that `--skip-key` names, on any terminal. Names are matched
  exactly. A name that's given twice, or that the logs don't have, changes nothing, and an empty or
  blank one is a bad option.
- With `--skip-key repeat` or `--skip-key correct`, the press is a skip, and still counts in its
  episode.
- A transcript shows each key under the name that the log gave it.
- Being late isn't a fifth outcome: a late announcement still ends in one of the four.
- A cut is the vendor's if a skip key went down while that announcement was being spoken, and at
  most `--skip-window` before the cut. A cut that any other key causes, even repeat, is the
  terminal's.
- A drop, by a flush or an interruption, is the vendor's if one skip press meets all of these, and
  otherwise it's the terminal's. One press can clear many announcements, and cuts off one at most.
  - It came after that announcement was queued, and not at the same instant.
  - It came at the drop's instant, or at most `--skip-window` before.
  - Nothing started in between. A start at the press's instant is in between, and one at the drop's
    instant never is. An implied start counts, and so does the start of an id that wasn't queued.
- A word only implies a start for an announcement that was waiting. A word of an id that wasn't
  queued, of one that was dropped, or of one that goes on after a takeover starts nothing.
- A word that ends at the very instant of the interruption isn't heard.
- A flush doesn't interrupt an announcement whose `finished` comes before it in the merged order, even
  at the same instant. A last `word` doesn't spare it, and an `interrupted` at that instant cuts it off
  in either order.
- An announcement that's interrupted after its last word is completed. Only its first interruption
  counts.
- Words are split at any kind of space, even a no-break space within an amount.
- What's still open at a restart or at the log's end is unknown. A restart forgets all ids.
- A terminal has one voice, and an announcement that starts takes it over. A skip then cuts off the
  newer one alone. If the log goes on to interrupt the earlier one by its id, it was cut off at the
  takeover.
- A word is talked over if the log first has it ending while another announcement has the voice,
  after the takeover's instant. If its announcement then gets the voice back without a new `started`,
  it's unknown however it ends, even if it starts again later, and only the words heard before are
  shown as heard. After a new `started`, a word that still hasn't been heard can be talked over again.
- If another announcement has taken over the voice, a later flush isn't blamed for the earlier one,
  which is unknown. A flush at the very instant of the takeover cuts off both, unless one had
  finished.
- An announcement that was taken over has the voice again, and can be skipped or flushed, if it
  starts again or has a word after the other one has ended. But once its last word or `finished` has
  been logged, heard or not, only a new `started` gives it the voice again.
- If an announcement starts again before it has been heard in full, its earlier end no longer keeps
  it from going on after an alert, or from being cut off by a flush.
- A skip at the very instant of a start is of the announcement before.
- An id belongs to one terminal. It may be used again, and then means the newer announcement. If the
  older one hadn't ended, it's unknown, and the line is reported.
- The first `word` or `finished` of an announcement that's still waiting implies a start at that
  instant, and the line is reported. Such an announcement is never late, and a skip up to that
  instant doesn't cut it off, so the terminal gets the blame.
- An announcement that's spoken after it was dropped is unknown, and the line is reported.
- A line is also reported for an id that wasn't queued, a second start, or a word past the text's end.
- A line is reported if its time is earlier than that of the previous well-formed line for its
  terminal in its file, as instants and to the microsecond. It's still used, at the time it gives.
- A line with several problems has each named, and counts once in the summary.
- The start of an id that wasn't queued takes over the voice, and the end of any such id frees it.
  A word of an announcement that was dropped doesn't take the voice.
- Blank lines and unknown fields are ignored. An unknown event is a bad line.
- Each terminal's events are put in order of time. Times are shown with the offset that the log gave
  them.
- If one file has all of a terminal's events at an instant, as many times as any other file, they keep
  that file's order, and its lines are the ones that are shown or reported. If several have, it's the
  one that comes first in ties. If none has, the rule for ties decides.
- For rule 12, a file that would have all of an instant's events if every skip were logged as `skip`
  also gives their order, where the rule for ties would order the events other than skips differently.
- In a tie, the files with earlier events for that terminal come first, as they were named. The others
  follow in order of their starts, and then as they were named. Each file's lines keep their order. A
  file starts at the earliest time of its well-formed lines, on any terminal.
- An event that's in two files counts once, even if it really happened twice in that instant. Twice
  in one file, it counts twice, even if another file has it only once. Its offset and the order of
  its labels don't make it another event. Presses of differently named keys are different events,
  even if both are skips.
- A single repeat request or correction is an episode.
- An episode lists the announcements that were late or not completed, and were waiting or being
  spoken during it or in the gap before it. Each is listed under the first episode that fits. One
  that's cut off or dropped lasts until that happened, and any other until the last that's known
  of it.
- The ranking leaves out announcements with no important words. Losing part of an amount is losing
  the amount, and an announcement counts once however many parts it lost. Prompts are ranked by that
  count, then by its share of their announcements, and then by name.
- A loss's stop is the instant when it was cut off or dropped. A successor is an announcement of the
  same terminal that's queued at a later instant, with no restart in between. A key or a restart at
  the later queuing's instant is in between, and one at the loss's isn't, whichever was logged first.
- A loss's cause is the first of these that applies. Ties follow the order of the merged events.
  - `key NAME`: the last press, other than a skip, that meets the three conditions for a skip's drop,
    using the stop and `--cause-window`. This goes for cuts too.
  - `prompt NAME`: the first to begin among the other announcements that began at the stop, and the
    successors that began at most `--cause-window` before or after it. An announcement begins once,
    at its first start, logged or implied, unless it was already dropped.
  - `unexplained`.
- A retry is a successor with the same prompt and words, queued at most `--retry-window` after the
  stop, or before it, with no key but a skip or repeat between the two queuings. Its spacing and its
  own labels don't matter.
- A loss's recovery is the first of these that fits.
  - `recovered`: one retry had all of the loss's important words heard, however it ended. The first
    such retry to be queued is the one that's named.
  - `recovery unknown`: a retry's outcome is unknown, or the terminal's last event is before the
    window's end, with no restart or other key since the loss was queued.
  - `not recovered`.
- A line that can't be read, or speech of an id that wasn't queued, is reported, and doesn't leave a
  recovery open.
- Causes, and the prompts under each, are ordered by most not recovered, then most losses, and then
  the printed name.
- Control characters from a log are replaced in the report.
