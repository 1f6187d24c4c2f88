// Refuses a file that's valid CSV, but in which rows would go unread.
part of tables

// Two stray quotes, such as ditto marks, make one cell of all the rows between them.
fn refuse_rows_in_cell(cells: [Text], line: Int) {
  if cells.any(cell => cell.has(',') and cell.has('\n')) {
    fail Invalid {
      line,
      message: "a cell has both a comma and a line break, so a stray quote may be hiding rows",
    }
  }
}

// With these for line ends, a whole file would be one header and no rows.
fn refuse_odd_line_ends(headings: [Text], line: Int) {
  if headings.any(name => name.chars.any(char => char is '\u{85}' | '\u{2028}' | '\u{2029}')) {
    fail Invalid {
      line,
      message: "the header has U+0085, U+2028 or U+2029, which can't end a line",
    }
  }
}

// A stray quote in the last heading can close in the first cell of a row, with no comma between.
// Below the header, that gives a row too many cells.
//
// Only `handle` can tell a row from a wrapped heading, so it's really called, and stores a line
// that it accepts. The file is then refused. If it rejects a line, whatever it had noted by then
// stays noted, such as that a link was listed.
fn refuse_row_in_header(header: Header, handle: fn([Text]) fails BadRow) {
  for line in cells_by_line(header.headings)[1..] {
    if header.columns.any(column => column.position >= line.size) { continue }

    // A comma inside a heading counts as a space.
    cells = header.columns.map(column => as_shown(line[column.position].replace(",", " ")))
    if cells.any(cell => cell.is_empty()) { continue }

    handle(cells) catch _ { continue }
    fail Invalid { line: header.line, message: "a stray quote has joined a row to the header" }
  }
}

// A heading with a line break ends one line's cells and begins the next one's.
fn cells_by_line(headings: [Text]) -> List<List<Text>> {
  var lines: List<List<Text>> = [[]]
  for heading in headings {
    for at, piece in heading.split('\n').list() {
      if at > 0 { lines.push([]) }
      lines[lines.size - 1].push(piece)
    }
  }

  lines
}
