# Notes

## Open questions about the spec
- **What do the real logs look like?** SPEC.md gives no format, so README.md defines one. Real logs
  will need converting, or src/log.stet will need changing.
- **How late is too late?** For now, an announcement is late if it starts more than 2 s after it was
  queued. Being late isn't a fifth outcome: a late announcement still ends in one of the four.
- **How is a deliberate skip recognized?** For now, the skip key went down while that announcement
  was being spoken, and it was interrupted within 500 ms. Any other key that causes an interruption,
  even repeat, counts as the terminal's doing.
- **If a skip also clears the queue, did the vendor skip what was waiting?** For now, no. They never
  heard it begin, so it's dropped, and counts against the terminal.
- **Does "most often" mean a count or a share?** For now the count, and the share breaks ties.
- **Is a single repeat request an episode?** For now, yes. An episode ends after 20 s without a repeat
  request or a correction.

## Rules that must always hold
1. A word is never shown as heard unless the log says that it finished before the interruption.
2. Every queued announcement is reported once, as completed, cut off, dropped or unknown.
3. A vendor's skip is never blamed on the terminal, nor the terminal's interruption on the vendor.
4. A gap in the log is never passed off as words that were heard, or as words that went unspoken.
5. Every repeat request and correction is in exactly one episode.
6. A prompt never ranks below one whose important words went unspoken less often.
7. A line that can't be used is never passed over in silence.
