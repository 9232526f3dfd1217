// Ranks the prompts by how often the terminal left their important words unspoken.
import ./page { Page }
import ./replay { Announcement }

// What became of an announcement's important words, taken together.
type Fate = heard | cut_off | dropped | skipped | unknown

spec fn is_terminals_loss(announcement: Announcement) -> Bool {
  announcement.verdict.outcome is :cut_off(:terminal) | :dropped
    and any _, numbers in announcement.script.important {
      any number in numbers { number > announcement.verdict.words_heard }
    }
}

fn fate_of(announcement: Announcement) -> Fate {
  // The terminal is blamed exactly when it cut off or dropped an important word.
  claim (result is :cut_off | :dropped) == is_terminals_loss(announcement)

  if announcement.missed_labels().is_empty() { return :heard }
  match announcement.verdict.outcome {
    :completed => :heard
    :cut_off(:terminal) => :cut_off
    :cut_off(:vendor) => :skipped
    :dropped => :dropped
    :unknown => :unknown
  }
}

// Counts one prompt's announcements that had important words.
data Tally {
  total: Size = 0,
  cut_off: Size = 0,
  dropped: Size = 0,
  skipped: Size = 0,
  unknown: Size = 0,
  late: Size = 0,
  labels: Map<Text, Int> = Map(),  // This says how often each important part went unspoken.
}

fn Tally.unspoken(self) -> Int { @cut_off + @dropped }

fn Tally.add(edit self, announcement: Announcement) {
  claim @unspoken() == (old self).unspoken() + Int(is_terminals_loss(announcement))

  @total += 1
  if announcement.late_wait is not none { @late += 1 }
  fate = fate_of(announcement)
  match fate {
    :heard => {}
    :cut_off => @cut_off += 1
    :dropped => @dropped += 1
    :skipped => @skipped += 1
    :unknown => @unknown += 1
  }

  if fate is :cut_off | :dropped {
    for label in announcement.missed_labels() { @labels.increment(label) }
  }
}

data Row { prompt: Text, tally: Tally }

spec fn losses(announcements: [read Announcement], prompt: Str) -> Int {
  announcements.count(each_one => each_one.script.prompt == prompt and is_terminals_loss(each_one))
}

// Of two prompts with the same count, the rarer one failed in a larger share of its announcements.
fn rank(announcements: [read Announcement]) -> List<Row> {
  claim every i in 1..result.size { result[i - 1].tally.unspoken() >= result[i].tally.unspoken() }
  claim every row in result { row.tally.unspoken() == losses(announcements, row.prompt) }
  claim every announcement in announcements {
    if is_terminals_loss(announcement) {
      any row in result { row.prompt == announcement.script.prompt }
    }
  }

  var tallies = Map<Text, Tally>()
  for done, announcement in announcements {
    invariant every prompt: Text {
      (tallies.get(prompt)?.unspoken() else 0) == losses(announcements[..done], prompt)
    }

    invariant every earlier in announcements[..done] {
      if is_terminals_loss(earlier) { tallies.has(earlier.script.prompt) }
    }

    if announcement.script.important.is_empty() { continue }
    tallies.get_or_insert(announcement.script.prompt, Tally {}).add(announcement)
  }

  var rows = tallies.map((prompt, tally) => Row { prompt, tally })
  rows.sort_by(row => (-row.tally.unspoken(), row.tally.total, row.prompt[..]))
  rows
}

pub fn write(edit page: Page, announcements: [read Announcement]) {
  page.heading("Prompts whose important words most often went unspoken")
  rows = rank(announcements)
  if rows.is_empty() { page.line("No announcement has important words.") }
  for position, row in rows {
    tally = row.tally
    share = "{tally.unspoken().with_commas()} of {tally.total.with_noun("announcement")}"
    page.line("{position + 1}. {row.prompt}: unspoken in {share}")

    labels = tally.labels.entry_list().sorted_by(entry => (-entry.value, entry.key[..]))
    write_counts(edit page, "words lost", labels.map(entry => (entry.value, entry.key)))
    write_counts(edit page, "how", [
      (tally.cut_off, "cut off by the terminal"),
      (tally.dropped, "dropped"),
    ])
    write_counts(edit page, "not counted", [
      (tally.skipped, "skipped by the vendor"),
      (tally.unknown, "unknown"),
    ])
    write_counts(edit page, "timing", [(tally.late, "started late")])
  }
}

// Leaves out the counts that are zero, and the line if they all are.
fn write_counts(edit page: Page, title: Str, counts: [(Int, Text)]) {
  parts = counts.filter_map(((count, what)) => if count > 0 {
    "{what} ({count.with_commas()})"
  } else {
    none
  })

  if not parts.is_empty() { page.line("  {title}: {parts.join(", ")}") }
}
