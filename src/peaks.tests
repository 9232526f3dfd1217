type Height = Int where -20 <= it <= 20

test "a search finds what a scan would, from every start" (heights: List<Height>, floor: Height) {
  peaks = Peaks(heights.map(height => Int(height)))
  for start in 0..=heights.size {
    expect peaks.first_above(floor, start)
      == heights[start..].find_where(height => height > floor).map(offset => start + offset)
  }
}

test "a lone peak is found wherever it is" {
  peak = each(0..70)
  peaks = Peaks(List.filled_by(70, at => Int(at == peak)))
  for start in 0..=70 {
    expect peaks.first_above(0, start) == if start <= peak { peak } else { none }
  }
}
