// Finds the next high value in a list in logarithmic time, so that a wide window costs no more to
// search than a narrow one.

// No value from a stretch's own position up to `end` is above `peak`.
data Stretch { end: Size, peak: Int }

pub type Peaks { pub readonly values: List<Int>, stretches: List<Stretch> }
  claim @stretches.size == @values.size
  claim every at, stretch in @stretches { stretch.covers(@values, at) }

spec fn Stretch.covers(self, values: [Int], start: Int) -> Bool {
  0 <= start < @end <= values.size and every at in start..@end { values[at] <= @peak }
}

// A stretch takes in the next two if they're equally long, which gives lengths of 1, 3, 7 and so
// on.
pub fn Peaks.new(take values: List<Int>) -> Peaks {
  claim result.values == old values

  var stretches = List.filled_by(values.size, at => Stretch { end: at + 1, peak: values[at] })
  for at in reverse 0..values.size {
    first = stretches.get(at + 1) else continue
    second = stretches.get(first.end) else continue
    if first.end - (at + 1) == second.end - first.end {
      peak = max(values[at], max(first.peak, second.peak))
      stretches[at] = Stretch { end: second.end, peak }
    }
  }

  Peaks { values, stretches }
}

// Returns the first position, from `start` on, whose value is above `floor`.
pub fn Peaks.first_above(self, floor: Int, start: Size) -> Size? {
  claim if result is some(found) { start <= found < @values.size and @values[found] > floor }
  claim every passed in start..(result else @values.size) { @values[passed] <= floor }

  var at = start
  while at < @values.size {
    if @values[at] > floor { return at }
    at = if @stretches[at].peak > floor { at + 1 } else { @stretches[at].end }
  }

  none
}
