// Groups repeat requests and corrections into episodes of confusion.
import ./logbook { Terminal }
import ./page { Page }
import ./replay { Announcement, History, KeyPress }
import ./transcript

data Episode { presses: List<KeyPress> } where presses.size > 0

fn Episode.start(self) -> Moment { @presses[0].at.moment }
fn Episode.end(self) -> Moment { @presses[@presses.size - 1].at.moment }

fn shows_confusion(key: KeyPress) -> Bool { key.press.purpose() is some(:repeat | :correct) }

fn group(keys: [KeyPress], gap: Duration) -> List<Episode> {
  // Every repeat request and correction is in one episode, and no other key is in any.
  claim result.flat_map(episode => episode.presses) == keys.filter(key => shows_confusion(key))

  // An episode never spans a pause longer than the gap, and only such a pause ends one.
  claim every episode in result {
    every i in 1..episode.presses.size {
      episode.presses[i].at.moment - episode.presses[i - 1].at.moment <= gap
    }
  }

  claim every i in 1..result.size { result[i].start() - result[i - 1].end() > gap }

  var episodes = List<Episode>()
  for done, key in keys {
    invariant episodes.flat_map(episode => episode.presses)
      == keys[..done].filter(earlier => shows_confusion(earlier))

    if not shows_confusion(key) { continue }
    if episodes.last() is some(latest) and key.at.moment - latest.end() <= gap {
      episodes[episodes.size - 1].presses.push(key)
    } else {
      episodes.push(Episode { presses: [key] })
    }
  }

  episodes
}

fn is_suspect(announcement: Announcement) -> Bool {
  announcement.verdict.outcome is not :completed or announcement.late_wait is not none
}

// Returns, for each episode, the announcements that may have caused it. They went wrong, and were
// waiting or being spoken during it or in the gap before it. Each goes to the first that fits.
fn suspects(history: History, episodes: [Episode], gap: Duration) -> List<List<Announcement>> {
  var found = List.filled(episodes.size, List<Announcement>())
  for announcement in history.announcements {
    if not is_suspect(announcement) { continue }
    next = episodes.partition_point(episode => episode.end() < announcement.queued)
    if next < episodes.size and episodes[next].start() - announcement.ended <= gap {
      found[next].push(announcement)
    }
  }

  for edit announcements in found {
    announcements.sort_by(announcement => announcement.at.moment)
  }

  found
}

pub fn write(edit page: Page, terminals: [Terminal], gap: Duration) {
  page.heading("Episodes of confusion")
  var number = 0
  for terminal in terminals {
    episodes = group(terminal.history.keys, gap)
    for position, announcements in suspects(terminal.history, episodes, gap) {
      number += 1
      page.line("{number}. {terminal.name}, {episodes[position].describe()}")
      if announcements.is_empty() {
        page.line("  No announcement that went wrong is linked to it.")
      }

      for announcement in announcements { transcript.write_announcement(edit page, announcement) }
    }
  }

  if number == 0 { page.line("None.") }
}

fn Episode.describe(self) -> Text {
  first = @presses[0].at
  repeats = @presses.count(key => key.press.purpose() == :repeat)
  corrections = @presses.size - repeats
  span = if @presses.size > 1 { " in {@end() - @start()}" } else { "" }
  counts = "{repeats.with_noun("repeat request")} and {corrections.with_noun("correction")}"
  "{first.day()} at {first.clock_time()}: {counts}{span}"
}
