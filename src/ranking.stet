// Ranks the prompts by how often the terminal left their important words unspoken.
import ./history { Announcement, counts_as_loss }
import ./page { Page }
import ./recovery { Recoveries }
import ./speech { Outcome }

// What became of an announcement's important words, taken together. The vendor's skip cut off one
// that's `skipped`, and dropped one that's `cleared`.
type Fate = heard | cut_off | dropped | skipped | cleared | unknown

spec fn misses(announcement: Announcement, label: Str) -> Bool {
  announcement.script.important.get(label) is some(numbers)
    and any number in numbers { number > announcement.verdict.words_heard }
}

// It ended this way with an important word missing, which is only a loss if the terminal is to
// blame.
spec fn falls_short(announcement: Announcement, outcome: Outcome) -> Bool {
  announcement.verdict.outcome == outcome and any _, numbers in announcement.script.important {
    any number in numbers { number > announcement.verdict.words_heard }
  }
}

spec fn loses_label(announcement: Announcement, label: Str) -> Bool {
  announcement.verdict.outcome is :cut_off(:terminal) | :dropped(:terminal)
    and misses(announcement, label)
}

fn fate_of(announcement: Announcement) -> Fate {
  // The terminal is blamed exactly when it cut off or dropped an important word.
  claim (result is :cut_off | :dropped) == counts_as_loss(announcement)
  claim (result is :cut_off) == falls_short(announcement, :cut_off(:terminal))
  claim (result is :dropped) == falls_short(announcement, :dropped(:terminal))
  claim (result is :skipped) == falls_short(announcement, :cut_off(:vendor))
  claim (result is :cleared) == falls_short(announcement, :dropped(:vendor))
  claim (result is :unknown) == falls_short(announcement, :unknown)

  if announcement.missed_labels().is_empty() { return :heard }
  match announcement.verdict.outcome {
    :completed => panic("a completed announcement has no word missing")
    :cut_off(:terminal) => :cut_off
    :cut_off(:vendor) => :skipped
    :dropped(:terminal) => :dropped
    :dropped(:vendor) => :cleared
    :unknown => :unknown
  }
}

// Counts one prompt's announcements that had important words.
data Tally {
  total: Size = 0,
  cut_off: Size = 0,
  dropped: Size = 0,
  skipped: Size = 0,
  cleared: Size = 0,
  unknown: Size = 0,
  late: Size = 0,
  labels: Map<Text, Int> = Map(),  // This says how often each important part went unspoken.
  afterward: Recoveries = Recoveries {},
}

fn Tally.unspoken(self) -> Int { @cut_off + @dropped }

spec fn Tally.times_lost(self, label: Str) -> Int { @labels.get(label) else 0 }

fn Tally.add(edit self, announcement: Announcement) {
  proved require every label: Text { @times_lost(label) <= @total }
  claim @unspoken() == (old self).unspoken() + Int(counts_as_loss(announcement))
  claim @total == old @total + 1
  claim @cut_off == old @cut_off + Int(falls_short(announcement, :cut_off(:terminal)))
  claim @dropped == old @dropped + Int(falls_short(announcement, :dropped(:terminal)))
  claim @skipped == old @skipped + Int(falls_short(announcement, :cut_off(:vendor)))
  claim @cleared == old @cleared + Int(falls_short(announcement, :dropped(:vendor)))
  claim @unknown == old @unknown + Int(falls_short(announcement, :unknown))
  claim @late == old @late + Int(announcement.late_wait is not none)
  claim every label: Text {
    @times_lost(label) == (old self).times_lost(label) + Int(loses_label(announcement, label))
  }

  @total += 1
  if announcement.late_wait is not none { @late += 1 }
  if announcement.loss is some(loss) { @afterward.add(loss.recovery) }
  fate = fate_of(announcement)
  match fate {
    :heard => {}
    :cut_off => @cut_off += 1
    :dropped => @dropped += 1
    :skipped => @skipped += 1
    :cleared => @cleared += 1
    :unknown => @unknown += 1
  }

  if fate is :cut_off | :dropped {
    missed = announcement.missed_labels()
    for done, label in missed {
      invariant every other: Text {
        @times_lost(other) == (old self).times_lost(other) + Int(missed[..done].has(other))
      }

      @labels.increment(label)
    }
  }
}

data Row { prompt: Text, tally: Tally }

pub spec fn losses(announcements: [read Announcement], prompt: Str) -> Int {
  announcements.count(each_one => each_one.script.prompt == prompt and counts_as_loss(each_one))
}

spec fn counts_for(announcement: Announcement, prompt: Str) -> Bool {
  announcement.script.prompt == prompt and announcement.script.important.size > 0
}

// Every number in the tally is right for this prompt.
spec fn Tally.describes(self, announcements: [read Announcement], prompt: Str) -> Bool {
  @total == announcements.count(one => counts_for(one, prompt))
    and @cut_off == announcements.count(
      one => counts_for(one, prompt) and falls_short(one, :cut_off(:terminal))
    )
    and @dropped == announcements.count(
      one => counts_for(one, prompt) and falls_short(one, :dropped(:terminal))
    )
    and @skipped
      == announcements.count(one => counts_for(one, prompt) and falls_short(one, :cut_off(:vendor)))
    and @cleared
      == announcements.count(one => counts_for(one, prompt) and falls_short(one, :dropped(:vendor)))
    and @unknown
      == announcements.count(one => counts_for(one, prompt) and falls_short(one, :unknown))
    and @late == announcements.count(one => counts_for(one, prompt) and one.late_wait is not none)
    and every label: Text {
      @times_lost(label)
        == announcements.count(one => counts_for(one, prompt) and loses_label(one, label))
    }
}

// Of two prompts with the same count, the rarer one failed in a larger share of its announcements.
fn rank(announcements: [read Announcement]) -> List<Row> {
  claim every i in 1..result.size { result[i - 1].tally.unspoken() >= result[i].tally.unspoken() }
  claim every row in result { row.tally.unspoken() == losses(announcements, row.prompt) }
  claim every row in result { row.tally.describes(announcements, row.prompt) }

  // A prompt has one row if any of its announcements has important words, and otherwise none.
  claim every j in 0..result.size {
    every i in 0..j { result[i].prompt != result[j].prompt }
  }

  claim every row in result { row.tally.total > 0 }
  claim every announcement in announcements {
    if announcement.script.important.size > 0 {
      any row in result { row.prompt == announcement.script.prompt }
    }
  }

  // Prompts that tie are in order of their totals, and then of their names.
  claim every i in 1..result.size {
    (above, below) = (result[i - 1], result[i])
    if above.tally.unspoken() == below.tally.unspoken() {
      (above.tally.total, above.prompt) <= (below.tally.total, below.prompt)
    }
  }

  var tallies = Map<Text, Tally>()
  for done, announcement in announcements {
    invariant every prompt: Text {
      (tallies.get(prompt)?.unspoken() else 0) == losses(announcements[..done], prompt)
    }

    invariant every earlier in announcements[..done] {
      if earlier.script.important.size > 0 { tallies.has(earlier.script.prompt) }
    }

    invariant every prompt: Text {
      (tallies.get(prompt) else Tally {}).describes(announcements[..done], prompt)
    }

    invariant every _, tally in tallies {
      tally.total > 0 and every label: Text { tally.times_lost(label) <= tally.total }
    }

    if announcement.script.important.is_empty() { continue }
    tallies.get_or_insert(announcement.script.prompt, Tally {}).add(announcement)
  }

  var rows = tallies.map((prompt, tally) => Row { prompt, tally })
  rows.sort_by(row => (-row.tally.unspoken(), row.tally.total, row.prompt[..]))
  rows
}

pub fn write(edit page: Page, announcements: [read Announcement]) {
  page.heading("Prompts whose important words most often went unspoken")
  rows = rank(announcements)
  if rows.is_empty() { page.line("No announcement has important words.") }
  for position, row in rows {
    tally = row.tally
    share = "{tally.unspoken().with_commas()} of {tally.total.with_noun("announcement")}"
    page.line("{position + 1}. {row.prompt}: unspoken in {share}")

    labels = tally.labels.entry_list().sorted_by(entry => (-entry.value, entry.key[..]))
    page.counts("words lost", labels.map(entry => (entry.value, entry.key)))
    page.counts("how", [
      (tally.cut_off, "cut off by the terminal"),
      (tally.dropped, "dropped by the terminal"),
    ])
    page.counts("afterward", tally.afterward.named())
    page.counts("not counted", [
      (tally.skipped, "skipped by the vendor"),
      (tally.cleared, "dropped by the vendor's skip"),
      (tally.unknown, "unknown"),
    ])
    page.counts("timing", [(tally.late, "started late")])
  }
}
