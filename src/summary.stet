// Counts how all the announcements ended.
import ./logbook { Findings }
import ./page { Page }
import ./speech { Outcome }
import ./transcript

const outcomes: List<Outcome> = [
  :completed,
  :cut_off(:terminal),
  :cut_off(:vendor),
  :dropped(:terminal),
  :dropped(:vendor),
  :unknown,
]

// No announcement is left out of the counts, or counted twice.
claim every outcome: Outcome { outcomes.count(listed => listed == outcome) == 1 }

pub fn write(edit page: Page, findings: Findings) {
  announcements = findings.announcements()
  terminals = findings.terminals.size.with_noun("terminal")
  page.heading("Summary of {announcements.size.with_noun("announcement")} on {terminals}")
  for outcome in outcomes {
    count = announcements.count(announcement => announcement.verdict.outcome == outcome)
    page.line("  {transcript.outcome_text(outcome)}: {count.with_commas()}")
  }

  late = announcements.count(announcement => announcement.late_wait is not none)
  page.line("Of these, {late.with_commas()} started late.")
  if not findings.problems.is_empty() {
    // A line can have several problems.
    lines = Set.of(findings.problems.map(problem => problem.origin)).size.with_noun("line")
    page.line("The logs have a problem on {lines}, so this report may be incomplete.")
  }
}
