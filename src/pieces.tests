// Makes up a fleet's log, and cuts it into files that overlap, for the tests of merging.
import random

// With so few values, generated lines often tie or repeat.
pub type Few = Int where 0 <= it <= 2

// A line of a fleet's log. No two have the same key, so the keys show the merged order.
pub data Pressed { terminal: Few, ms: Int, key: Text, is_torn: Bool = false }

// How a line of a fleet's log follows the line before it.
pub data Step { terminal: Few, is_tie: Bool, starts_file: Bool }

// Returns the whole log, and its files in a shuffled order. Each runs `overlap` lines into the
// next.
pub fn cut_and_shuffle(
  steps: [Step],
  overlap: Few,
  seed: u64,
) -> (List<Pressed>, List<List<Pressed>>) {
  var whole: List<Pressed> = [Pressed { terminal: 0, ms: 0, key: "0" }]
  var starts: List<Size> = [0], ms = 0
  for step in steps {
    if not step.is_tie { ms += 1 }

    // Of two files that start at one instant, only the command line says which is older.
    if step.starts_file and ms > whole[starts[starts.size - 1]].ms { starts.push(whole.size) }
    whole.push(Pressed { terminal: step.terminal, ms, key: "{whole.size}" })
  }

  var files = List.filled_by(starts.size, i => {
    end = starts.get(i + 1) else whole.size
    copy whole[starts[i]..min(end + overlap, whole.size)]
  })

  var rng = random.new(seed)
  rng.shuffle(edit files)
  (whole, files)
}
