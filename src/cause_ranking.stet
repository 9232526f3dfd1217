// Ranks the causes of the losses, by how many of them the vendor never recovered.
import ./history { Announcement, Cause, agrees_with_ranking }
import ./page { Page, printable }
import ./ranking
import ./recovery { Recoveries }

// One prompt's losses to one cause.
data Victim { prompt: Text, losses: Recoveries }

data Row { cause: Cause, victims: List<Victim> }

fn Row.total(self) -> Int { @victims.sum(victim => victim.losses.total()) }
fn Row.not_recovered(self) -> Int { @victims.sum(victim => Int(victim.losses.not_recovered)) }

spec fn Row.losses_of(self, prompt: Str) -> Int {
  @victims.sum(victim => if victim.prompt == prompt { victim.losses.total() } else { 0 })
}

spec fn tallied(by_prompt: Map<Text, Recoveries>, prompt: Str) -> Int {
  by_prompt.entry_list().sum(entry => if entry.key == prompt { entry.value.total() } else { 0 })
}

fn row_of(cause: Cause, by_prompt: Map<Text, Recoveries>) -> Row {
  claim every prompt: Text { result.losses_of(prompt) == tallied(by_prompt, prompt) }

  var victims = by_prompt.map((prompt, losses) => Victim { prompt, losses })
  victims.sort_by(victim => {
    (-victim.losses.not_recovered, -victim.losses.total(), printable(victim.prompt))
  })

  Row { cause, victims }
}

fn rank(announcements: [read Announcement]) -> List<Row> {
  proved require every one in announcements { agrees_with_ranking(one) }

  // For each prompt, the causes add up to the ranking's count.
  claim every prompt: Text {
    result.sum(row => row.losses_of(prompt)) == ranking.losses(announcements, prompt)
  }

  var by_cause = Map<Cause, Map<Text, Recoveries>>()
  for done, announcement in announcements {
    invariant every prompt: Text {
      by_cause.values().sum(counts => tallied(counts, prompt))
        == ranking.losses(announcements[..done], prompt)
    }

    loss = announcement.loss else continue
    edit by_prompt = by_cause.get_or_insert(loss.cause, Map())
    by_prompt.get_or_insert(announcement.script.prompt, Recoveries {}).add(loss.recovery)
  }

  var rows = by_cause.map((cause, by_prompt) => row_of(cause, by_prompt))

  // Making the rows keeps each prompt's sum, and so does sorting them.
  prove every prompt: Text {
    rows.sum(row => row.losses_of(prompt))
      == by_cause.values().sum(counts => tallied(counts, prompt))
  }

  rows.sort_by(row => (-row.not_recovered(), -row.total(), printable("{row.cause}")))
  rows
}

pub fn write(edit page: Page, announcements: [read Announcement]) {
  proved require every one in announcements { agrees_with_ranking(one) }

  page.heading("Causes of the losses")
  rows = rank(announcements)
  if rows.is_empty() { page.line("None.") }
  for position, row in rows {
    losses = row.total().with_noun("loss", "losses")
    not_recovered = row.not_recovered().with_commas()
    page.line("{position + 1}. {row.cause}: {losses}, {not_recovered} not recovered")
    for victim in row.victims { page.counts(victim.prompt, victim.losses.named()) }
  }
}
