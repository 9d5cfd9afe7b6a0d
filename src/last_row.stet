// Finds a CSV file's last row if a logger may still be writing it. This works on bytes, since the
// row may stop in the middle of a character.

// A half-written note of several lines can't be told from a stray quote that takes in whole rows.
pub data UnendedRow { line: Int }

pub UnendedRow is Shown {
  fn text(self) -> LogLine {
    "line {@line}: the last row spans several lines and has no line ending"
  }
}

// Returns where the last row starts, if it has no line ending and isn't the file's only line. It
// fails if that row began on an earlier line.
pub fn find_unfinished(file: [u8]) -> Size? {
  // Only what follows the last line ending is ever taken as lost.
  claim if succeeds and result is some(lost) {
    0 < lost < file.size and file[lost - 1] == '\n' and not file[lost..].has('\n')
  }

  if file.ends_with("\n") { return none }
  content = (file.strip_prefix("\u{feff}") else file).trim_start()
  if not content.has('\n') { return none }

  start = file.size - last_row(content).size
  last_line = (try file.find_last('\n')) + 1
  if start < last_line {
    fail UnendedRow { line: file[..start].count(byte => byte == '\n') + 1 }
  }

  last_line
}

// Any quoted cell may go on for several lines, even a column's name.
fn last_row(content: [u8]) -> [u8] {
  var at = 0, start = 0, is_quoted = false
  for line in content.split('\n') {
    if not is_quoted { start = at }
    is_quoted = ends_in_quotes(line, is_quoted)
    at += line.size + 1
  }

  content[start..]
}

// A quote opens only at the start of a cell, or as the second of a pair.
fn ends_in_quotes(line: [u8], starts_in_quotes: Bool) -> Bool {
  var is_quoted = starts_in_quotes, may_open = true
  for byte in line {
    is_mark = byte == '"' and (is_quoted or may_open)
    if is_mark { is_quoted = not is_quoted }
    may_open = is_mark or byte == ','
  }

  is_quoted
}
