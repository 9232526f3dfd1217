// A terminal has one voice. This follows which announcement has it, by its position in the queue.

pub type Voice {
  pub readonly holder: Size? = none,   // This is none if the log never queued what's being spoken.
  pub readonly is_free: Bool = false,  // The holder has finished, or has been interrupted.
  passed_at: Moment? = none,
  earlier_holder: Size? = none,  // This one had the voice until the instant `passed_at`.
}

pub fn Voice.new() -> Voice { Voice {} }

// Returns the announcement that a key press at this time answers. A vendor can't react to one that
// begins at that very instant. `at` can't be earlier than the latest pass.
pub fn Voice.holder_before(self, at: Moment) -> Size? {
  if @passed_at == at { @earlier_holder } else { @holder }
}

pub fn Voice.pass(edit self, to: Size?, at: Moment) {
  // Later presses go to the new holder, however many took the voice at this instant.
  claim @holder_before(at) == (old self).holder_before(at)
  claim every later: Moment {
    if later > at { @holder_before(later) == to }
  }

  self = Voice { holder: to, passed_at: at, earlier_holder: @holder_before(at) }
}

// The holder stays, since a skip can be logged after the interruption that it caused.
pub fn Voice.release(edit self, position: Size?) {
  if @holder == position { @is_free = true }
}
