// Reads the rows of any CSV file that has a header. A row that can't be read fails its file, since
// skipping it would change somebody's bill without a trace.
import csv
import unicode

// `line` is none for a fault of the file as a whole.
pub data Invalid { line: Int?, message: Text }

// The fault in one row. `for_each_row` adds its line.
pub data BadRow { message: Text }

pub fn decode(contents: [u8]) -> Str {
  if contents.utf8() is some(text) { return text }
  at = contents.find_invalid_utf8() else panic("what isn't UTF-8 has an invalid byte")
  line = 1 + with_lf_ends(contents[..at].utf8_lossy()).count("\n")
  fail Invalid { line, message: "this line isn't UTF-8 text" }
}

// A line ends in LF, CR LF or CR, but the CSV reader only counts LFs. In a cell, each is a space.
fn with_lf_ends(text: Str) -> Text { text.replace("\r\n", "\n").replace("\r", "\n") }

// A cell as it looks: its words with one space between them, each accent encoded one way, and no
// marks that don't print. Otherwise a name that was pasted in could look right and match nothing.
fn as_shown(cell: Str) -> Text {
  if cell.bytes.all(byte => byte is '!'..='~') { return cell }  // This is the same, and quicker.
  visible = unicode.split_where(cell, is_hidden).join("")
  unicode.nfc(unicode.words(visible).join(" "))
}

// A control character that counts as a space, such as a tab, isn't hidden.
fn is_hidden(char: Char) -> Bool {
  unicode.is_default_ignorable(char) or unicode.category(char) is :control and not char.is_space()
}

fn shows_nothing(cell: Str) -> Bool { cell.chars.all(char => char.is_space() or is_hidden(char)) }

// Calls `handle` with each row's cells for these columns, in that order, as shown and not empty.
pub fn for_each_row(text: Str, columns: [Str], handle: fn([Text]) fails BadRow) {
  read_rows(with_lf_ends(text), columns, handle) catch csv.ParseError(e) {
    fail Invalid { line: e.line, message: "{e.kind.message()}" }
  }
}

fn read_rows(text: Str, columns: [Str], handle: fn([Text]) fails BadRow) {
  // This isn't a `named_reader`, which would refuse a repeated name among the ignored columns.
  var reader = csv.reader(text, ',')
  headings = if next_row(edit reader) { reader.row } else { [] }

  // With these for line ends, a whole file would be one header and no rows.
  if headings.any(name => name.chars.any(char => char is '\u{85}' | '\u{2028}' | '\u{2029}')) {
    fail Invalid {
      line: reader.line,
      message: "the header has U+0085, U+2028 or U+2029, which can't end a line",
    }
  }

  header = headings.map(name => as_shown(name).lower_ascii())
  positions = columns.map(column => {
    if header.count(name => name == column) > 1 {
      fail Invalid { line: reader.line, message: "two columns are called {column}" }
    }

    header.find_where(name => name == column)
      else fail Invalid { line: none, message: "there's no column called {column}" }
  })

  // A stray quote in the last heading can close in the first cell of a row, with no comma between.
  // Below the header, that gives a row too many cells.
  if later_lines(headings).any(line => reads_as_row(line, positions, handle)) {
    fail Invalid { line: reader.line, message: "a stray quote has joined a row to the header" }
  }

  while next_row(edit reader) {
    // A spreadsheet saves a blank row as a line of commas.
    if reader.row.all(cell => shows_nothing(cell)) { continue }

    if reader.row.size != header.size {
      fail Invalid {
        line: reader.line,
        message: "a row has a different number of cells than the header",
      }
    }

    cells = positions.map(position => as_shown(reader.row[position]))
    if cells.find_where(cell => cell.is_empty()) is some(empty) {
      fail Invalid { line: reader.line, message: "{columns[empty]} is empty" }
    }

    handle(cells) catch bad { fail Invalid { line: reader.line, message: bad.message } }
  }
}

// Two stray quotes, such as ditto marks, make one cell of all the rows between them.
fn next_row(edit reader: csv.Reader) -> Bool {
  if not reader.next() { return false }
  if reader.row.any(cell => cell.has(',') and cell.has('\n')) {
    fail Invalid {
      line: reader.line,
      message: "a cell has both a comma and a line break, so a stray quote may be hiding rows",
    }
  }

  true
}

// The cells on each line of a header but its first, less any commas inside them.
fn later_lines(headings: [Text]) -> List<List<Text>> {
  joined = headings.map(name => name.replace(",", " ")).join(",")
  (_, some(later)) = joined.cut('\n') else return []
  later.lines().map(line => line.split(',').map(as_shown))
}

fn reads_as_row(line: [Text], positions: [Int], handle: fn([Text]) fails BadRow) -> Bool {
  if positions.any(position => position >= line.size or line[position].is_empty()) { return false }
  handle(positions.map(position => line[position])) catch _ { return false }
  true
}
