// Lays out the office's lists, a page at a time.

const max_lines = 6

// A list has to supply one line more than a page holds, to show whether any follow.
pub const lines_needed = max_lines + 1

// A reply has to fit in one packet, since a datagram is lost if any of its fragments is. This
// leaves room for the longest id, the space after it, and the last line break.
const max_bytes = 1_200 - 42

// Returns as many of the first lines as fit. If any are left, the page gives its last line's first
// word in a field named `more`.
pub fn first_of(lines: [Text], more: Str) -> Text {
  if lines.is_empty() { return "OK" }
  for count in reverse 1..=min(lines.size, max_lines) {
    heading = if count < lines.size { "OK {more}={lines[count - 1].cut(' ').0}" } else { "OK" }
    page = "{heading}\n{lines[..count].join("\n")}"
    if page.size <= max_bytes { return page }
  }

  panic("one line always fits, since a caller's name has at most 255 bytes")
}
