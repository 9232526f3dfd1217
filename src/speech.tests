import ./story { ms }

// Three words that begin at 1000 ms, and of which the log has these finishing times.
fn speaking(word_ends: [Int], stop: Stop?) -> Evidence {
  progress = List.filled_by(word_ends.size, i => Progress { at: ms(word_ends[i]), words: i + 1 })
  Evidence { word_count: 3, queued: ms(0), began: ms(1000), progress, stop }
}

fn verdict(evidence: Evidence, skips: [Int] = []) -> (Outcome, Int) {
  presses = Skips(skips.map(n => ms(n)), 500ms)
  found = judge(evidence, presses, Timeline(presses, []))
  (found.outcome, found.words_heard)
}

test "a word that ends at the instant of the interruption isn't heard" {
  ends = [1300, 1600, 1900]
  expect verdict(speaking(ends, :interrupted(ms(1599)))) == (:cut_off(:terminal), 1)
  expect verdict(speaking(ends, :interrupted(ms(1600)))) == (:cut_off(:terminal), 1)
  expect verdict(speaking(ends, :interrupted(ms(1601)))) == (:cut_off(:terminal), 2)
}

test "an interruption after the last word takes nothing away" {
  expect verdict(speaking([1300, 1600, 1900], :interrupted(ms(1901)))) == (:completed, 3)
}

test "with no interruption in the log, missing words make it unknown" {
  expect verdict(speaking([1300], none)) == (:unknown, 1)
  expect verdict(speaking([1300], :lost)) == (:unknown, 1)
  expect verdict(Evidence { word_count: 3, queued: ms(0) }) == (:unknown, 0)
}

test "an announcement that's stopped before it begins is dropped, even after a skip" {
  waiting = Evidence { word_count: 3, queued: ms(0), stop: :interrupted(ms(2000)) }
  expect verdict(waiting) == (:dropped(:terminal), 0)
  expect verdict(waiting, [1990]) == (:dropped(:vendor), 0)
}

test "a skip explains only an interruption that closely follows it" {
  cut = speaking([1300], :interrupted(ms(2000)))
  expect verdict(cut, [each(1500, 2000)]) == (:cut_off(:vendor), 1)
  expect verdict(cut, [each(1499, 2001)]) == (:cut_off(:terminal), 1)
  expect verdict(cut, [9000, 1900, 100]) == (:cut_off(:vendor), 1)
}

test "a skip of the announcement before doesn't excuse the terminal" {
  cut = speaking([], :interrupted(ms(1100)))
  expect verdict(cut, [each(990, 1000)]) == (:cut_off(:terminal), 0)
}
