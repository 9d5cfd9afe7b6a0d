// Finds a CSV file's last row if a logger may still be writing it. This works on bytes, since the
// row may stop in the middle of a character.

// Returns where the last row starts, if it has no line ending and isn't the header.
pub fn find_unfinished(file: [u8]) -> Size? {
  // Only what follows the last line ending is ever taken as lost.
  claim if succeeds and result is some(lost) {
    0 < lost < file.size and file[lost - 1] == '\n' and not file[lost..].has('\n')
  }

  if file.ends_with("\n") { return none }
  content = (file.strip_prefix("\u{feff}") else file).trim_start()
  (header, some(_)) = content.cut('\n') else return none

  // The header is followed too, since a column's name may be quoted.
  var at = file.size - content.size, start = at, is_quoted = false
  for line in content.split('\n') {
    // A quoted cell may go on for several lines. But if a stray quote could take in whole rows,
    // they'd all be dropped, and the file wouldn't be refused.
    looks_like_row = not line.has('"') and commas(line) >= commas(header)
    if not is_quoted or looks_like_row { start = at }
    is_quoted = ends_in_quotes(line, is_quoted)
    at += line.size + 1
  }

  if start == file.size - content.size { none } else { start }
}

fn commas(line: [u8]) -> Int { line.count(byte => byte == ',') }

// A quote opens only at the start of a cell, or as the second of a pair.
fn ends_in_quotes(line: [u8], starts_in_quotes: Bool) -> Bool {
  var is_quoted = starts_in_quotes, may_open = true
  for byte in line {
    is_mark = byte == '"' and (is_quoted or may_open)
    if is_mark { is_quoted = not is_quoted }
    may_open = is_mark or byte == ','
  }

  is_quoted
}
