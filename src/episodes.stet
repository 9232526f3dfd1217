// Groups repeat requests and corrections into episodes of confusion.
import ./history { Announcement, History, KeyPress }
import ./logbook { Terminal }
import ./page { Page }
import ./transcript

data Episode { presses: List<KeyPress> } where presses.size > 0

fn Episode.start(self) -> Moment { @presses[0].at.moment }
fn Episode.end(self) -> Moment { @presses[@presses.size - 1].at.moment }

fn shows_confusion(key: KeyPress) -> Bool {
  claim result == (key.press.key == "repeat" or key.press.key == "correct")

  key.press.purpose() is some(:repeat | :correct)
}

spec fn first_press(episode: Episode) -> Moment { episode.presses[0].at.moment }

spec fn last_press(episode: Episode) -> Moment {
  episode.presses[episode.presses.size - 1].at.moment
}

spec fn in_order(episodes: [Episode]) -> Bool {
  every j in 0..episodes.size {
    every i in 0..j {
      first_press(episodes[i]) <= first_press(episodes[j])
        and last_press(episodes[i]) <= last_press(episodes[j])
    }
  }
}

fn group(keys: [KeyPress], gap: Duration) -> List<Episode> {
  // Every repeat request and correction is in one episode, and no other key is in any.
  claim result.flat_map(episode => episode.presses) == keys.filter(key => shows_confusion(key))

  // An episode never spans a pause longer than the gap, and only such a pause ends one.
  claim every episode in result {
    every i in 1..episode.presses.size {
      episode.presses[i].at.moment - episode.presses[i - 1].at.moment <= gap
    }
  }

  claim every i in 1..result.size { first_press(result[i]) - last_press(result[i - 1]) > gap }
  claim if history.in_order(keys) { in_order(result) }

  var episodes = List<Episode>()
  for done, key in keys {
    invariant episodes.flat_map(episode => episode.presses)
      == keys[..done].filter(earlier => shows_confusion(earlier))
    invariant if history.in_order(keys) { in_order(episodes) }
    invariant if history.in_order(keys) {
      every episode in episodes {
        every later in keys[done..] {
          first_press(episode) <= later.at.moment and last_press(episode) <= later.at.moment
        }
      }
    }

    if not shows_confusion(key) { continue }
    if episodes.last() is some(latest) and key.at.moment - latest.end() <= gap {
      episodes[episodes.size - 1].presses.push(key)
    } else {
      episodes.push(Episode { presses: [key] })
    }
  }

  episodes
}

fn is_suspect(announcement: Announcement) -> Bool {
  announcement.verdict.outcome is not :completed or announcement.late_wait is not none
}

// It was late or not completed, and was waiting or being spoken during the episode or in the gap
// before it.
spec fn may_explain(announcement: Announcement, episode: Episode, gap: Duration) -> Bool {
  (announcement.late_wait is not none
      or announcement.verdict.outcome is :cut_off(_) | :dropped(_) | :unknown)
    and announcement.queued <= last_press(episode)
    and first_press(episode) - announcement.ended <= gap
}

spec fn belongs(
  announcement: Announcement,
  episodes: [Episode],
  position: Int,
  gap: Duration,
) -> Bool {
  0 <= position < episodes.size
    and may_explain(announcement, episodes[position], gap)
    and every earlier in episodes[..position] { not may_explain(announcement, earlier, gap) }
}

// Returns, for each episode, the announcements that may have caused it.
fn suspects(history: History, episodes: [Episode], gap: Duration) -> List<List<Announcement>> {
  proved require in_order(episodes)

  // An announcement is listed once, under the first episode that it may explain, or else nowhere.
  claim result.size == episodes.size
  claim every position, listed in result {
    is_permutation(
      listed,
      history.announcements.filter(announcement => belongs(announcement, episodes, position, gap)),
    )
  }

  var found = List.filled(episodes.size, List<Announcement>())
  for done, announcement in history.announcements {
    invariant every position, listed in found {
      identical(
        listed,
        history.announcements[..done].filter(earlier => belongs(earlier, episodes, position, gap)),
      )
    }

    if not is_suspect(announcement) { continue }
    next = episodes.partition_point(episode => episode.end() < announcement.queued)
    if next < episodes.size and episodes[next].start() - announcement.ended <= gap {
      found[next].push(announcement)
    }
  }

  for edit announcements in found { announcements.sort_by(announcement => announcement.sequence) }

  found
}

pub fn write(edit page: Page, terminals: [Terminal], gap: Duration) {
  page.heading("Episodes of confusion")
  var number = 0
  for terminal in terminals {
    episodes = group(terminal.history.keys, gap)
    for position, announcements in suspects(terminal.history, episodes, gap) {
      number += 1
      page.line("{number}. {terminal.name}, {episodes[position].describe()}")
      if announcements.is_empty() {
        page.line("  No announcement that went wrong is linked to it.")
      }

      for announcement in announcements { transcript.write_announcement(edit page, announcement) }
    }
  }

  if number == 0 { page.line("None.") }
}

fn Episode.describe(self) -> Text {
  first = @presses[0].at
  repeats = @presses.count(key => key.press.purpose() == :repeat)
  corrections = @presses.size - repeats
  span = if @presses.size > 1 { " in {@end() - @start()}" } else { "" }
  counts = "{repeats.with_noun("repeat request")} and {corrections.with_noun("correction")}"
  "{first.day()} at {first.clock_time()}: {counts}{span}"
}
