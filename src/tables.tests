// These rules hold for any table, so they're tried through the readers of the four kinds of file.
import random { Rng }
import ./billed
import ./caps { Caps }
import ./helpers { link, passages_at }
import ./inputs { links_header, read_billed, read_caps, read_links, read_passages }
import ./network { NamedLink }
import ./passages { Passage }

test "columns are found by name, and a passage is the same however it's spelled" {
  text =
    "\u{feff}Time, lane, Gantry\u{a0}, Vehicle\r\n2027-01-05T08:00:00Z,1,A,ÖL 1\r\n,,,\r\n \r\n"
      + "2027-01-05 09:00:00.000+01:00,2, A , öl 1\r\n"
  expect read_passages(text) == passages_at("A 08:00:00, A 08:00:00", "ÖL 1")
  expect read_passages("vehicle,gantry,time\n").is_empty()
}

test "other columns are ignored, even if two of them have one name" {
  text = "id,vehicle,{each("id", "ID")},gantry,time\n7,CAR,12,A,2027-01-05T08:00:00Z\n"
  expect read_passages(text) == passages_at("A 08:00:00")
}

test "only the columns that are read, and a row's length, decide whether it's accepted" (
  seed: u32,
) {
  var rng = random.new(seed)
  var columns: List<(Str, Str)> = [
    ("vehicle", "CAR"),
    ("gantry", "A"),
    ("time", "2027-01-05T08:00:00Z"),
  ]
  (names, cells) = (["", "id", "ID", "times", "cap"], ["", "B", "vehicle", `"1,2"`])
  for _ in 0..rng.below(6) {
    columns.push((names[rng.below(names.size)], cells[rng.below(cells.size)]))
  }

  rng.shuffle(edit columns)
  header = columns.map(column => column.0).join(",")
  row = columns.map(column => column.1).join(",")
  expect read_passages("{header}\n{row}\n") == passages_at("A 08:00:00")
  expect read_passages("{header}\n{row},\n") fails Invalid { line: 2, .. }
  expect read_passages("{header},id\n{row}\n") fails Invalid { line: 2, .. }

  again = ["vehicle", " Gantry", "TIME"][rng.below(3)]
  expect read_passages("\n{header},{again}\n{row},B\n") fails Invalid { line: 2, .. }
}

// A name of one to three words, as it should be printed.
fn random_name(edit rng: Rng) -> Text {
  words = ["A", "AB", "12", "B-1", "\u{d6}L", "\u{416}"]
  List.filled_by(1 + rng.below(3), _ => words[rng.below(words.size)]).join(" ")
}

// The same name to a reader, with other spaces, its accent apart, and marks that don't print.
fn respelled(name: Str, edit rng: Rng) -> Text {
  spaces = [" ", "  ", "\t", "\u{a0}", "\u{202f}", "\u{3000}", " \u{200b} "]
  marks = ["\u{ad}", "\u{200b}", "\u{200e}", "\u{202c}", "\u{2060}", "\u{fe0f}", "\u{feff}"]
  var text = ""
  for char in " {name} ".chars {
    text.add(match char {
      ' ' => "{spaces[rng.below(spaces.size)]}"
      '\u{d6}' if rng.below(2) == 0 => "O\u{308}"
      else => "{char}"
    })

    if rng.below(4) == 0 { text.add(marks[rng.below(marks.size)]) }
  }

  text
}

test "in every file, a name is what a reader sees, however it's encoded" (seed: u32) {
  var rng = random.new(seed)
  name = random_name(edit rng)
  cell = respelled(name, edit rng)

  expect read_passages("vehicle,gantry,time\n{cell},{cell},2027-01-05T08:00:00Z\n")
    == [Passage { vehicle: name, gantry: name, time: helpers.at("08:00:00") }]
  expect read_caps("vehicle,cap\n*,8\n{cell},1\n").by_vehicle.keys() == [name]
  expect read_billed("vehicle,day,charged\n{cell},2027-01-04,1\n")[0].vehicle == name
  expect read_links("{links_header}{cell},X,60,1\nX,{cell},60,1\n")
    == [link(name, "X", 60, "1"), link("X", name, 60, "1")]

  expect read_caps("vehicle,cap\n*,8\n{name},2\n{cell},1\n") fails Invalid { line: 4, .. }
  expect read_links("{links_header}{name},{cell},60,1\n") fails Invalid { line: 2, .. }
  expect read_caps("vehicle,cap\n*,8\n{respelled("", edit rng)},1\n") fails Invalid {
    line: 3,
    message: "vehicle is empty",
  }
}

// A header and a row that are valid as each of the four kinds of file.
const every_column = "vehicle,gantry,time,from,to,min_seconds,prices,cap,day,charged"
const any_row = "*,A 1,2027-01-05T08:00:00Z,A 1,B,60,00:00=1 07:00=2,8,2027-01-05,-1.50"

fn read_as_each_kind(text: Str) -> (List<Passage>, List<NamedLink>, Caps, List<billed.Row>) {
  (read_passages(text), read_links(text), read_caps(text), read_billed(text))
}

// All of Unicode's characters that print nothing at all, not even a space.
fn hidden_chars() -> List<Char> {
  var hidden = List<Char>()
  for code in 0..=0x10ffff {
    char = Char.of(u32(code)) else continue
    if code is 0..=8 | 0xe..=0x1f | 0x7f..=0x84 | 0x86..=0x9f
        or unicode.is_default_ignorable(char) {
      hidden.push(char)
    }
  }

  hidden
}

test "no hidden character changes what's read, anywhere in any file" {
  text = "{every_column}\n{any_row}\n,,\n\n'=C 1,B,2027-01-05T08:01:00Z,B,C,9,1,0,2027-01-05,1\n"
  plain = read_as_each_kind(text)
  for hidden in hidden_chars() {
    marked = "{hidden}" + text.char_list().map(char => "{char}{hidden}").join("")
    expect read_as_each_kind(marked) == plain
  }
}

test "a control character that counts as a space still parts two words" {
  row = any_row.replace("A 1", "\"A{each('\t', '\n', '\u{b}', '\u{c}', '\r', '\u{85}')}1\"")
  expect read_as_each_kind("{every_column}\n{row}")
    == read_as_each_kind("{every_column}\n{any_row}")
}

// A file of each kind at once, whose first and last columns are ignored.
fn file_with_notes(rows: Size, line_end: Str = "\n") -> Text {
  lines = List.filled_by(rows, at => if at == 0 {
    any_row
  } else {
    any_row.replace("*", "V{at}").replace("B", "B{at}")
  })

  "id,{every_column},note{line_end}" + lines.map(line => "7,{line},wet{line_end}").join("")
}

fn is_whole_or_refused(text: Str, rows: Int) -> Bool {
  counts = [
    (read_passages(text).size) catch _ { rows },
    (read_links(text).size) catch _ { rows },
    (read_caps(text).by_vehicle.size + 1) catch _ { rows },
    (read_billed(text).size) catch _ { rows },
  ]
  counts.all(count => count == rows)
}

test "whichever cells two stray quotes open and close, every row is read or the file is refused" {
  rows = each(1..=3)
  text = file_with_notes(rows)
  expect read_as_each_kind(text).0.size == rows
  for open in 0..text.size {
    if open > 0 and text[open - 1] is not ',' | '\n' { continue }
    for close in open..text.size {
      if text[close] is not ',' | '\n' { continue }
      quoted = "{text[..open]}\"{text[open..close]}\"{text[close..]}"
      expect is_whole_or_refused(quoted, rows)
    }
  }
}

test "however its lines end, every row is read or the file is refused" {
  line_end = each("\n", "\r\n", "\r", "\r\r\n", "\u{85}", "\u{2028}", "\u{2029}")
  expect is_whole_or_refused(file_with_notes(2, line_end), 2)
}

test "a file is the same whether its lines end in LF, CR LF or CR" {
  expect read_as_each_kind(file_with_notes(3, each("\r\n", "\r")))
    == read_as_each_kind(file_with_notes(3))
}

test "any cell may have a comma or a line break, but not both" {
  text = file_with_notes(1)
  (name, line) = each(("id", 1), ("note", 1), ("wet", 2))
  end = each("\n", "\r\n", "\r")
  for allowed in ["\"a,b\"", "\"a{end}b\""] {
    expect read_as_each_kind(text.replace(name, allowed)) == read_as_each_kind(text)
  }

  for both in ["\"a,b{end}c\"", "\"{end},\""] {
    expect refused_line(text.replace(name, both)) == line
  }
}

test "a heading may be wrapped, with as many columns after it as a row would need" {
  text = "vehicle,gantry,time,\"long\nnote\",a,b,c\nCAR,A,2027-01-05T08:00:00Z,,,,\n"
  expect read_passages(text) == passages_at("A 08:00:00")
}

test "a row that stray quotes have joined to the header is refused" {
  text = "vehicle,day,charged,\"note\nCAR1\",2027-01-04,3.50,{each("wet", `"wet, dark"`)}\n"
  expect read_billed(text.replace("\n", each("\n", "\r\n", "\r"))) fails Invalid { line: 1, .. }
}

test "U+0085, U+2028 and U+2029 are refused in the header alone" {
  (text, odd) = (file_with_notes(1), each("\u{85}", "\u{2028}", "\u{2029}"))
  expect refused_line("\n" + text.replace("gantry", "gantry{odd}")) == 2
  expect read_as_each_kind(text.replace("wet", "\"a,{odd}b\"")) == read_as_each_kind(text)
}

test "every fault is given its line, however the lines before it end" (seed: u32) {
  var rng = random.new(seed)
  ends: List<Str> = each(["\n"], ["\r\n"], ["\r"], ["\n", "\r\n", "\r"])
  passage = "CAR,A,2027-01-05T08:00:00Z"
  var lines: List<Text> = ["vehicle,gantry,time,note"]
  for _ in 0..rng.below(6) {
    match rng.below(4) {
      0 => lines.push("{passage},wet")
      1 => lines += ["{passage},\"checked", "by hand\""]
      // Among mixed ends, an empty line could turn a CR and an LF into one CR LF.
      2 if ends.size == 1 => lines.push("")
      else => lines.push(",,,")
    }
  }

  before = lines.map(line => "{line}{ends[rng.below(ends.size)]}").join("")
  latin_1: [u8; 1] = [0xd6]
  expect refused_line(concat([before, latin_1])) == lines.size + 1
  for fault in [
    "CAR,A,noon,",
    "CAR,,noon,",
    "CAR",
    "{passage},\"",
    "{passage},5\"",
    "{passage},\"a\"b",
    "{passage},\"a{ends[0]}b,c\"",
  ] {
    expect refused_line("{before}{fault}{ends[0]}{passage},dry") == lines.size + 1
  }
}

fn refused_line(passages_file: [u8]) -> Int? {
  _ = read_passages(decode(passages_file)) catch invalid { return invalid.line }
  none
}

test "an amount with a decimal comma, or a column that's there twice, isn't guessed at" {
  expect read_caps("vehicle,cap\n*,8,50\n") fails Invalid { line: 2, .. }
  expect read_links("{links_header}A,B,60,1,50\n") fails Invalid { line: 2, .. }
  expect read_caps("vehicle,cap,Cap\n*,8,9\n") fails Invalid { line: 1, .. }
}

test "a damaged file is read or refused, and never panics" (position: u8, replacement: Char?) {
  var chars = "vehicle,gantry,time,cap,from,to,min_seconds,prices\n*,A,2027-01-05T08:00:00Z,5,A,B,60,00:00=1 07:00=2\n".char_list()
  at = Int(position) % chars.size
  if replacement is some(char) { chars[at] = char } else { chars.truncate(at) }
  text = chars.map(char => "{char}").join("")
  _ = read_passages(text) catch _ {}
  _ = read_links(text) catch _ {}
  _ = read_caps(text) catch _ {}
}
