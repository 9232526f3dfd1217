// Decides whether the vendor went on to hear the important words of a loss.
import ./log { Action, Entry, Script }
import ./peaks { Peaks }
import ./replay { Announcement }

pub type Recovery =
  | recovered(retry: Text)  // This is the id of the first retry that recovers it.
  | unknown
  | not_recovered

pub Recovery is Shown {
  fn text(self) -> Text {
    match self {
      :recovered(retry) => "recovered by {retry}"
      :unknown => "recovery unknown"
      :not_recovered => "not recovered"
    }
  }
}

// The announcements that share a prompt and words, in the order in which they were queued.
type Attempts { all: List<read Announcement>, words_heard: Peaks, unknowns: Peaks }

fn Attempts.new(take all: List<read Announcement>) -> Attempts {
  words_heard = Peaks(all.map(attempt => Int(attempt.verdict.words_heard)))
  unknowns = Peaks(all.map(attempt => Int(attempt.verdict.outcome is :unknown)))
  Attempts { all, words_heard, unknowns }
}

fn Attempts.position_after(self, queued: Moment) -> Size {
  @all.partition_point(attempt => attempt.queued <= queued)
}

// Returns the first that's queued after this instant and was heard as far as this word.
fn Attempts.next_heard(self, queued: Moment, word: Size) -> read Announcement? {
  @all[try @words_heard.first_above(word - 1, @position_after(queued))]
}

fn Attempts.next_unknown(self, queued: Moment) -> read Announcement? {
  @all[try @unknowns.first_above(0, @position_after(queued))]
}

data Wording { prompt: Text, words: List<Text> }

fn wording_of(script: Script) -> Wording {
  Wording { prompt: script.prompt, words: script.words().map(word => copy word) }
}

// One terminal's announcements, arranged so that a loss's retries are quick to find.
pub type Retries {
  by_wording: Map<Wording, Attempts>,
  new_sales: List<Moment>,  // A new sale may have begun at each of these times.
  log_end: Moment?,
  window: Duration,
}

fn may_begin_sale(action: Action) -> Bool {
  action is :restarted or (action is :key(press) and press.purpose() is not some(:skip | :repeat))
}

pub fn Retries.new(announcements: [Announcement], entries: [Entry], window: Duration) -> Retries {
  var groups = Map<Wording, List<read Announcement>>()
  for announcement in announcements {
    groups.get_or_insert(wording_of(announcement.script), []).push(announcement)
  }

  var by_wording = Map<Wording, Attempts>()
  for wording, group in take groups { by_wording[wording] = Attempts(group) }

  new_sales =
    entries.filter_map(entry => if may_begin_sale(entry.action) { entry.at.moment } else { none })
  Retries { by_wording, new_sales, log_end: entries.last()?.at.moment, window }
}

pub fn Retries.recovery_of(self, loss: Announcement) -> Recovery {
  attempts = @by_wording.get(wording_of(loss.script)) else panic("every announcement is grouped")
  next_sale = @new_sales.get(@new_sales.partition_point(sale => sale <= loss.queued))

  // If the first attempt of a kind comes too late to be a retry, so do the rest.
  if attempts.next_heard(loss.queued, loss.script.last_important_word()) is some(attempt)
      and @is_in_time(attempt, loss, next_sale) {
    return :recovered(attempt.script.id)
  }

  if attempts.next_unknown(loss.queued) is some(attempt) and @is_in_time(attempt, loss, next_sale) {
    return :unknown
  }

  ends_early = @log_end is some(end) and end - loss.ended < @window
  if ends_early and next_sale is none { :unknown } else { :not_recovered }
}

fn Retries.is_in_time(self, attempt: Announcement, loss: Announcement, next_sale: Moment?) -> Bool {
  attempt.queued - loss.ended <= @window
    and not (next_sale is some(sale) and sale <= attempt.queued)
}

// Counts losses by their recovery.
pub data Recoveries { not_recovered: Size = 0, recovered: Size = 0, unknown: Size = 0 }

pub fn Recoveries.total(self) -> Int { @not_recovered + @recovered + @unknown }

pub fn Recoveries.add(edit self, recovery: Recovery) {
  match recovery {
    :not_recovered => @not_recovered += 1
    :recovered(_) => @recovered += 1
    :unknown => @unknown += 1
  }
}

pub fn Recoveries.named(self) -> List<(Int, Text)> {
  [(@not_recovered, "not recovered"), (@recovered, "recovered"), (@unknown, "recovery unknown")]
}
