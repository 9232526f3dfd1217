// Reads the logs that the command line names, and prints the report.
import cli
import io
import system
import ./cause_ranking
import ./episodes
import ./log { Name, Origin }
import ./logbook { Findings, Logbook }
import ./page { Page }
import ./ranking
import ./settings { Settings }
import ./summary
import ./transcript

const exit_bad_lines: u8 = 1
const exit_unreadable: u8 = 2
const exit_output_lost: u8 = 3

type Span = Duration where it >= 0s, "can't be negative"

type Section = summary | ranking | causes | episodes | transcripts

// Reconstructs what vendors heard from the logs of their talking terminals.
data Options {
  logs: List<cli.File>,        // logs in JSON Lines, or else standard input
  show: List<Section>,         // print only this section
  late_after: Span = 2s,       // the longest wait in the queue that isn't late
  skip_key: List<Name>,        // another key that means skip
  skip_window: Span = 500ms,   // how soon after a skip key an interruption is the vendor's
  episode_gap: Span = 20s,     // the longest pause within an episode of confusion
  cause_window: Span = 500ms,  // how close to a loss a key or a prompt is taken as its cause
  retry_window: Span = 10s,    // how soon after a loss its retry has to be queued
}

Options is cli.Cli {
  logs as "LOG", show as "--show", skip_key as "--skip-key NAME"
}

fn read_log(edit book: Logbook, take reader: io.Reader, file: Size) {
  var line_number = 0
  reader.each_line(line => {
    line_number += 1
    book.add_line(line, Origin { file, line: line_number })
  })
}

fn read_logs(logs: [cli.File]) -> Logbook {
  var book = Logbook()
  if logs.is_empty() { read_log(edit book, io.stdin(), 0) }
  for position, file in logs { read_log(edit book, io.reader(file.path()), position) }
  book
}

fn report(findings: Findings, options: Options) -> Page {
  var output = Page()
  for section in Section.all {
    if not options.show.is_empty() and not options.show.has(section) { continue }
    match section {
      :summary => summary.write(edit output, findings)
      :ranking => ranking.write(edit output, findings.announcements())
      :causes => cause_ranking.write(edit output, findings.announcements())
      :episodes => episodes.write(edit output, findings.terminals, options.episode_gap)
      :transcripts => for terminal in findings.terminals { transcript.write(edit output, terminal) }
    }
  }

  output
}

fn complain(message: Str) { Log.line("heard: {system.unquoted_line(message)}") }

fn main() -> u8 {
  options = cli.read<Options>("heard") catch e { return cli.report(e) }
  book = read_logs(options.logs) catch e { return io.report(exit_unreadable, "heard: {e}") }
  settings = Settings {
    late_after: options.late_after,
    skip_keys: Set.of(options.skip_key),
    skip_window: options.skip_window,
    cause_window: options.cause_window,
    retry_window: options.retry_window,
  }

  findings = book.reconstruct(settings)

  for problem in findings.problems {
    file = if options.logs.is_empty() {
      "standard input"
    } else {
      options.logs[problem.origin.file].text()
    }

    complain("{file}:{problem.origin.line}: {problem.reason}")
  }

  io.with_stdout(add => add(report(findings, options).text)) catch e {
    return io.report(exit_output_lost, "heard: the report is incomplete: {e}")
  }

  if findings.problems.is_empty() { 0 } else { exit_bad_lines }
}
