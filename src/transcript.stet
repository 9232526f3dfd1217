// Writes what a vendor heard and pressed, in order of time.
import ./history { Announcement, KeyPress }
import ./logbook { Terminal }
import ./page { Page }
import ./speech { Outcome }
import ./stamp { Day, Stamp }

type Item = key(read KeyPress) | announcement(read Announcement)

fn Item.at(self) -> Stamp {
  match self {
    :key(key) => key.at
    :announcement(announcement) => announcement.at
  }
}

// Keys go first in a tie, so that a key is listed before an announcement that answers it at once.
fn Item.place(self) -> (Moment, Int) {
  match self {
    :key(key) => (key.at.moment, -1)
    :announcement(announcement) => (announcement.at.moment, announcement.sequence)
  }
}

pub table outcome_text(outcome: Outcome) -> Str {
  :completed          => "completed"
  :cut_off(:terminal) => "cut off by the terminal"
  :cut_off(:vendor)   => "cut off by the vendor's skip"
  :dropped(:terminal) => "dropped by the terminal"
  :dropped(:vendor)   => "dropped by the vendor's skip"
  :unknown            => "unknown"
}

pub fn write(edit page: Page, terminal: Terminal) {
  var items = List<Item>()
  for key in terminal.history.keys { items.push(:key(key)) }
  for announcement in terminal.history.announcements { items.push(:announcement(announcement)) }
  items.sort_by(item => item.place())

  var day: Day? = none
  for item in items {
    if day != item.at().day() {
      page.heading("Transcript of {terminal.name}, {item.at().day()}")
      day = item.at().day()
    }

    match item {
      :key(key) => page.line("  {key.at.clock_time()} key {key.press.key}")
      :announcement(announcement) => write_announcement(edit page, announcement)
    }
  }
}

pub fn write_announcement(edit page: Page, announcement: Announcement) {
  script = announcement.script
  verdict = announcement.verdict
  words = script.words()
  is_unknown = verdict.outcome is :unknown

  heard = match verdict.words_heard {
    0 => if is_unknown { "nothing confirmed" } else { "nothing heard" }
    count => quoted(words[..count])
  }

  var about = "{script.prompt} {script.id}, {outcome_text(verdict.outcome)}"
  if announcement.late_wait is some(wait) { about.add(", late after waiting {wait}") }
  page.line("  {announcement.at.clock_time()} {heard} ({about})")
  if verdict.outcome is :completed { return }

  status = if is_unknown { "not confirmed" } else { "not heard" }
  var rest = "{status}: {quoted(words[verdict.words_heard..])}"
  labels = announcement.missed_labels()
  if not labels.is_empty() { rest.add(" (important: {labels.join(", ")})") }
  page.line("    {rest}")
  if announcement.loss is some(loss) { page.line("    cause: {loss.cause}; {loss.recovery}") }
}

fn quoted(words: [Str]) -> Text { "\"{words.join(" ")}\"" }
