// The ways in which an event can contradict those before it.

pub table Conflict  | text: Str {
  never_queued      | "wasn't queued earlier in the log"
  queued_twice      | "is queued again, but the log never ended the earlier one"
  started_twice     | "starts again without being queued again"
  never_started     | "is spoken, but its start wasn't logged"
  spoken_after_drop | "is spoken after it was dropped, so its outcome is unknown"
  word_out_of_range | "doesn't have that many words"
}
