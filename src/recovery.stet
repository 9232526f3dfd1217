// Decides whether the vendor went on to hear the important words of a loss.
import ./history { Announcement, Recovery }
import ./log { Action, Entry, Script, SkipKeys }
import ./peaks { Peaks }

spec fn ends_sale(entry: Entry, loss: Announcement, skip_keys: SkipKeys) -> Bool {
  entry.at.moment > loss.queued
    and (entry.action is :restarted
      or (entry.action is :key(press)
        and not log.is_skip(entry.action, skip_keys)
        and press.key != "repeat"))
}

spec fn is_retry(
  other: Announcement,
  loss: Announcement,
  entries: [Entry],
  skip_keys: SkipKeys,
  window: Duration,
) -> Bool {
  other.script.prompt == loss.script.prompt
    and other.script.words() == loss.script.words()
    and other.queued > loss.queued
    and other.queued - loss.ended <= window
    and every entry in entries {
      if ends_sale(entry, loss, skip_keys) { entry.at.moment > other.queued }
    }
}

spec fn makes_up_for(retry: Announcement, loss: Announcement) -> Bool {
  every _, numbers in loss.script.important {
    every number in numbers { number <= retry.verdict.words_heard }
  }
}

// The log ends before the window does, and nothing rules out a further retry.
spec fn ends_early(
  entries: [Entry],
  loss: Announcement,
  skip_keys: SkipKeys,
  window: Duration,
) -> Bool {
  every entry in entries {
    entry.at.moment - loss.ended < window and not ends_sale(entry, loss, skip_keys)
  }
}

// What was found is the first of the three recoveries that fits the loss.
pub spec fn fits(
  found: Recovery,
  loss: Announcement,
  all: [Announcement],
  entries: [Entry],
  skip_keys: SkipKeys,
  window: Duration,
) -> Bool {
  if found is :recovered(id) {
    return any retry in all {
      is_retry(retry, loss, entries, skip_keys, window)
        and makes_up_for(retry, loss)
        and retry.script.id == id
    }
  }

  is_open = ends_early(entries, loss, skip_keys, window) or any retry in all {
    is_retry(retry, loss, entries, skip_keys, window) and retry.verdict.outcome is :unknown
  }

  (found is :unknown) == is_open and every retry in all {
    if is_retry(retry, loss, entries, skip_keys, window) { not makes_up_for(retry, loss) }
  }
}

pub spec fn in_queue_order(all: [Announcement]) -> Bool {
  every j in 0..all.size {
    every i in 0..j { all[i].queued <= all[j].queued }
  }
}

// The announcements that share a prompt and words, in the order in which they were queued.
type Attempts { all: List<read Announcement>, words_heard: Peaks, unknowns: Peaks }
  claim every j in 0..@all.size {
    every i in 0..j { @all[i].queued <= @all[j].queued }
  }
  claim @words_heard.values == @all.map(attempt => Int(attempt.verdict.words_heard))
  claim @unknowns.values == @all.map(attempt => Int(attempt.verdict.outcome is :unknown))

fn Attempts.new(take all: List<read Announcement>) -> Attempts {
  proved require every j in 0..all.size {
    every i in 0..j { all[i].queued <= all[j].queued }
  }

  claim identical(result.all, old all)

  words_heard = Peaks(all.map(attempt => Int(attempt.verdict.words_heard)))
  unknowns = Peaks(all.map(attempt => Int(attempt.verdict.outcome is :unknown)))
  Attempts { all, words_heard, unknowns }
}

fn Attempts.position_after(self, queued: Moment) -> Size {
  @all.partition_point(attempt => attempt.queued <= queued)
}

// Returns the first that's queued after this instant and was heard as far as this word.
fn Attempts.next_heard(self, queued: Moment, word: Size) -> read Announcement? {
  claim if result is some(found) {
    found.queued > queued
      and found.verdict.words_heard >= word
      and any attempt in @all { identical(attempt, found) }
  }

  claim every attempt in @all {
    if attempt.queued > queued and attempt.verdict.words_heard >= word {
      result is some(found) and found.queued <= attempt.queued
    }
  }

  @all[try @words_heard.first_above(word - 1, @position_after(queued))]
}

fn Attempts.next_unknown(self, queued: Moment) -> read Announcement? {
  claim if result is some(found) {
    found.queued > queued
      and found.verdict.outcome is :unknown
      and any attempt in @all { identical(attempt, found) }
  }

  claim every attempt in @all {
    if attempt.queued > queued and attempt.verdict.outcome is :unknown {
      result is some(found) and found.queued <= attempt.queued
    }
  }

  @all[try @unknowns.first_above(0, @position_after(queued))]
}

data Wording { prompt: Str, words: List<Str> }

spec fn has_wording(script: Script, wording: Wording) -> Bool {
  script.prompt == wording.prompt and script.words() == wording.words
}

fn wording_of(script: Script) -> Wording {
  Wording { prompt: script.prompt, words: script.words() }
}

// One terminal's announcements, arranged so that a loss's retries are quick to find.
pub type Retries {
  pub readonly announcements: [Announcement],
  pub readonly entries: [Entry],
  pub readonly skip_keys: read SkipKeys,
  pub readonly window: Duration,
  by_wording: Map<Wording, Attempts>,
  new_sales: List<Moment>,  // A new sale may have begun at each of these times.
}
  claim log.in_order(@entries)
  claim every one in @announcements {
    any wording, attempts in @by_wording {
      has_wording(one.script, wording) and any attempt in attempts.all { identical(attempt, one) }
    }
  }
  claim every wording, attempts in @by_wording {
    every attempt in attempts.all {
      has_wording(attempt.script, wording) and any one in @announcements { identical(attempt, one) }
    }
  }
  claim @new_sales.is_sorted()
  claim every sale in @new_sales {
    any entry in @entries {
      may_begin_sale(entry.action, @skip_keys) and entry.at.moment == sale
    }
  }
  claim every entry in @entries {
    if may_begin_sale(entry.action, @skip_keys) { @new_sales.has(entry.at.moment) }
  }

fn may_begin_sale(action: Action, skip_keys: SkipKeys) -> Bool {
  action is :restarted
    or (action is :key(press) and not press.is_skip(skip_keys) and press.purpose() != :repeat)
}

pub fn Retries.new(
  announcements: [Announcement],
  entries: [Entry],
  skip_keys: SkipKeys,
  window: Duration,
) -> Retries {
  proved require in_queue_order(announcements) and log.in_order(entries)
  claim identical(result.announcements, announcements) and identical(result.entries, entries)
  claim identical(result.skip_keys, skip_keys) and result.window == window

  var groups = Map<Wording, List<read Announcement>>()
  for done, announcement in announcements {
    invariant every _, group in groups {
      every j in 0..group.size {
        every i in 0..j { group[i].queued <= group[j].queued }
      }
    }

    invariant every wording, group in groups {
      every one in group {
        has_wording(one.script, wording)
          and any earlier in announcements[..done] { identical(one, earlier) }
      }
    }

    invariant every earlier in announcements[..done] {
      any wording, group in groups {
        has_wording(earlier.script, wording) and any one in group { identical(one, earlier) }
      }
    }

    groups.get_or_insert(wording_of(announcement.script), []).push(announcement)
  }

  by_wording = Map.of_pairs(groups.map((wording, group) => (wording, Attempts(group))))
  new_sales = entries.filter_map(entry => if may_begin_sale(entry.action, skip_keys) {
    entry.at.moment
  } else {
    none
  })

  Retries { announcements, entries, skip_keys, window, by_wording, new_sales }
}

pub fn Retries.recovery_of(self, loss: Announcement) -> Recovery {
  claim fits(result, loss, @announcements, @entries, @skip_keys, @window)

  attempts = @by_wording.get(wording_of(loss.script)) else panic("every announcement is grouped")
  next_sale = @new_sales.get(@new_sales.partition_point(sale => sale <= loss.queued))
  prove if next_sale is some(sale) {
    any entry in @entries {
      ends_sale(entry, loss, @skip_keys) and entry.at.moment == sale
    }
  }

  prove every entry in @entries {
    if ends_sale(entry, loss, @skip_keys) { next_sale is some(sale) and sale <= entry.at.moment }
  }

  prove every attempt in attempts.all {
    attempt.script.prompt == loss.script.prompt and attempt.script.words() == loss.script.words()
  }

  prove every attempt in attempts.all {
    is_retry(attempt, loss, @entries, @skip_keys, @window)
      == (attempt.queued > loss.queued and @is_in_time(attempt, loss, next_sale))
  }

  prove every one in @announcements {
    if is_retry(one, loss, @entries, @skip_keys, @window) {
      any attempt in attempts.all { identical(attempt, one) }
    }
  }

  // If the first attempt of a kind comes too late to be a retry, so do the rest.
  if attempts.next_heard(loss.queued, loss.script.last_important_word()) is some(attempt)
      and @is_in_time(attempt, loss, next_sale) {
    return :recovered(attempt.script.id)
  }

  if attempts.next_unknown(loss.queued) is some(attempt) and @is_in_time(attempt, loss, next_sale) {
    return :unknown
  }

  has_expired = @entries.last() is some(last) and last.at.moment - loss.ended >= @window
  if has_expired or next_sale is not none { :not_recovered } else { :unknown }
}

fn Retries.is_in_time(self, attempt: Announcement, loss: Announcement, next_sale: Moment?) -> Bool {
  attempt.queued - loss.ended <= @window
    and not (next_sale is some(sale) and sale <= attempt.queued)
}

// Counts losses by their recovery.
pub data Recoveries { not_recovered: Size = 0, recovered: Size = 0, unknown: Size = 0 }

pub fn Recoveries.total(self) -> Int { @not_recovered + @recovered + @unknown }

pub fn Recoveries.add(edit self, recovery: Recovery) {
  match recovery {
    :not_recovered => @not_recovered += 1
    :recovered(_) => @recovered += 1
    :unknown => @unknown += 1
  }
}

pub fn Recoveries.named(self) -> List<(Int, Text)> {
  [(@not_recovered, "not recovered"), (@recovered, "recovered"), (@unknown, "recovery unknown")]
}
