// Reads the rows of any CSV file that has a header. A row that can't be read fails its file, since
// skipping it would change somebody's bill without a trace.
part hidden_rows

import csv
import unicode

// `line` is none for a fault of the file as a whole.
pub data Invalid { line: Int?, message: Text }

// The fault in one row. `for_each_row` adds its line.
pub data BadRow { message: Text }

pub fn decode(contents: [u8]) -> Str {
  if contents.utf8() is some(text) { return text }
  at = contents.find_invalid_utf8() else panic("what isn't UTF-8 has an invalid byte")
  line = 1 + with_lf_ends(contents[..at].utf8_lossy()).count("\n")
  fail Invalid { line, message: "this line isn't UTF-8 text" }
}

// A line ends in LF, CR LF or CR, but the CSV reader only counts LFs. In a cell, each is a space.
fn with_lf_ends(text: Str) -> Text { text.replace("\r\n", "\n").replace("\r", "\n") }

// Calls `handle` with each row's cells for these columns, in that order, as shown and not empty.
// It's also tried on the later lines of a header, to find out whether one of them is a row.
pub fn for_each_row(text: Str, columns: [Str], handle: fn([Text]) fails BadRow) {
  lf_text = with_lf_ends(text)

  // This isn't a `named_reader`, which would refuse a repeated name among the ignored columns.
  var reader = csv.reader(lf_text, ',')
  header = read_header(edit reader, columns)
  refuse_row_in_header(header, handle)

  while next_row(edit reader) {
    refuse_rows_in_cell(reader.row, reader.line)

    // A spreadsheet saves a blank row as a line of commas.
    if reader.row.all(cell => shows_nothing(cell)) { continue }

    handle(header.cells_of(reader.row)) catch bad {
      fail Invalid { line: reader.line, message: bad.message }
    }
  }
}

// `headings` are all of the header's cells, as written, and `columns` are the ones to be read.
data Header { line: Int, headings: List<Text>, columns: List<Column> }

data Column { name: Text, position: Int }

fn read_header(edit reader: csv.Reader, names: [Str]) -> Header {
  headings: List<Text> = if next_row(edit reader) { reader.row } else { [] }
  line = reader.line
  refuse_rows_in_cell(headings, line)
  refuse_odd_line_ends(headings, line)

  shown = headings.map(heading => as_shown(heading).lower_ascii())
  columns = names.map(name => {
    if shown.count(heading => heading == name) > 1 {
      fail Invalid { line, message: "two columns are called {name}" }
    }

    position = shown.find_where(heading => heading == name)
      else fail Invalid { line: none, message: "there's no column called {name}" }
    Column { name, position }
  })

  Header { line, headings, columns }
}

fn Header.cells_of(self, row: [Text]) -> List<Text> {
  if row.size != @headings.size {
    fail BadRow { message: "a row has a different number of cells than the header" }
  }

  cells = @columns.map(column => as_shown(row[column.position]))
  if cells.find_where(cell => cell.is_empty()) is some(empty) {
    fail BadRow { message: "{@columns[empty].name} is empty" }
  }

  cells
}

fn next_row(edit reader: csv.Reader) -> Bool {
  reader.next() catch e { fail Invalid { line: e.line, message: "{e.kind.message()}" } }
}

// A cell as it looks: its words with one space between them, each accent encoded one way, and no
// marks that don't print. Otherwise a name that was pasted in could look right and match nothing.
fn as_shown(cell: Str) -> Text {
  if cell.bytes.all(byte => byte is '!'..='~') { return cell }  // This is the same, and quicker.
  visible = unicode.split_where(cell, is_hidden).join("")
  unicode.nfc(unicode.words(visible).join(" "))
}

// A control character that counts as a space, such as a tab, isn't hidden.
fn is_hidden(char: Char) -> Bool {
  unicode.is_default_ignorable(char) or unicode.category(char) is :control and not char.is_space()
}

fn shows_nothing(cell: Str) -> Bool { cell.chars.all(char => char.is_space() or is_hidden(char)) }
