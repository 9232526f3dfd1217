// Ranks the prompts by how often the terminal left their important words unspoken.
import ./page { Page }
import ./replay { Announcement }

// What became of an announcement's important words, taken together.
type Fate = heard | cut_off | dropped | skipped | unknown

fn fate_of(announcement: Announcement) -> Fate {
  if announcement.missed_labels().is_empty() { return :heard }
  match announcement.verdict.outcome {
    :completed => :heard
    :cut_off(:terminal) => :cut_off
    :cut_off(:vendor) => :skipped
    :dropped => :dropped
    :unknown => :unknown
  }
}

// Counts one prompt's announcements that had important words.
data Tally {
  total: Size = 0,
  cut_off: Size = 0,
  dropped: Size = 0,
  skipped: Size = 0,
  unknown: Size = 0,
  late: Size = 0,
  labels: Map<Text, Int> = Map(),  // This says how often each important part went unspoken.
}

fn Tally.unspoken(self) -> Int { @cut_off + @dropped }

fn Tally.add(edit self, announcement: Announcement) {
  @total += 1
  if announcement.late_wait is not none { @late += 1 }
  fate = fate_of(announcement)
  match fate {
    :heard => {}
    :cut_off => @cut_off += 1
    :dropped => @dropped += 1
    :skipped => @skipped += 1
    :unknown => @unknown += 1
  }

  if fate is :cut_off | :dropped {
    for label in announcement.missed_labels() { @labels.increment(label) }
  }
}

data Row { prompt: Text, tally: Tally }

// Of two prompts with the same count, the rarer one failed in a larger share of its announcements.
fn rank(announcements: [read Announcement]) -> List<Row> {
  var tallies = Map<Text, Tally>()
  for announcement in announcements {
    if announcement.script.important.is_empty() { continue }
    tallies.get_or_insert(announcement.script.prompt, Tally {}).add(announcement)
  }

  var rows = tallies.map((prompt, tally) => Row { prompt, tally })
  rows.sort_by(row => (-row.tally.unspoken(), row.tally.total, row.prompt[..]))
  rows
}

pub fn write(edit page: Page, announcements: [read Announcement]) {
  page.heading("Prompts whose important words most often went unspoken")
  rows = rank(announcements)
  if rows.is_empty() { page.line("No announcement has important words.") }
  for position, row in rows {
    tally = row.tally
    share = "{tally.unspoken().with_commas()} of {tally.total.with_noun("announcement")}"
    page.line("{position + 1}. {row.prompt}: unspoken in {share}")

    labels = tally.labels.entry_list().sorted_by(entry => (-entry.value, entry.key[..]))
    write_counts(edit page, "words lost", labels.map(entry => (entry.value, entry.key)))
    write_counts(edit page, "how", [
      (tally.cut_off, "cut off by the terminal"),
      (tally.dropped, "dropped"),
    ])
    write_counts(edit page, "not counted", [
      (tally.skipped, "skipped by the vendor"),
      (tally.unknown, "unknown"),
    ])
    write_counts(edit page, "timing", [(tally.late, "started late")])
  }
}

// Leaves out the counts that are zero, and the line if they all are.
fn write_counts(edit page: Page, title: Str, counts: [(Int, Text)]) {
  parts = counts.filter_map(((count, what)) => if count > 0 {
    "{what} ({count.with_commas()})"
  } else {
    none
  })

  if not parts.is_empty() { page.line("  {title}: {parts.join(", ")}") }
}
