// The text of a report. Its readers may use a screen reader, so it's made of short lines of words,
// and nothing depends on color, symbols or columns.
import printf

pub type Page { pub readonly text: Text }

pub fn Page.new() -> Page { Page { text: "" } }

// Text from a log can't add a line or send a command to the reader's terminal.
pub fn printable(text: Str) -> Text { printf.replace_control_chars(text) }

pub fn Page.line(edit self, line: Str) {
  @text.add(printable(line))
  @text.push('\n')
}

// Adds a line that has a blank one above it, unless it's the first.
pub fn Page.heading(edit self, heading: Str) {
  if not @text.is_empty() { @line("") }
  @line(heading)
}

// Leaves out the counts that are zero, and the line if they all are.
pub fn Page.counts(edit self, title: Str, counts: [(Int, Text)]) {
  parts = counts.filter_map(((count, what)) => if count > 0 {
    "{what} ({count.with_commas()})"
  } else {
    none
  })

  if not parts.is_empty() { @line("  {title}: {parts.join(", ")}") }
}
