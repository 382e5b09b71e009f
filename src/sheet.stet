// Reads a CSV file as an English or a French spreadsheet saves it.
import csv
import text_search
import unicode

pub data Problem { line: Int, message: Text }

// A column's heading is its name or one of these, in any case and with or without accents.
pub table Column | other_headings: Str {
  shot           | "plan"
  first          | "first frame,debut,premiere image"
  last           | "last frame,fin,derniere image"
  department     | "departement,etape"
  artist         | "artiste"
  status         | "statut,etat"
  source         | "origine"
  offset         | "decalage"
  elsewhere      | "ailleurs"
}

pub type Row { pub readonly line: Int, cells: Map<Column, Text> }

pub fn Row.text(self, column: Column) -> Text {
  @cells.get(column) else panic("a column is only read if it was asked for")
}

pub fn Row.problem(self, message: Str) -> Problem { Problem { line: @line, message } }

pub fn Row.name(self, column: Column) -> Text {
  name = @text(column)
  if name.is_empty() { fail @problem("{column.name} is blank") }
  name
}

// Numbers are held to 32 bits, so that adding up offsets and lengths can't overflow.
pub fn Row.number(self, column: Column) -> Int {
  text = @name(column)
  number = text.to_int() else fail @problem("{column.name} isn't a whole number: {text}")
  if i32.of(number) is none { fail @problem("{column.name} is out of range: {text}") }
  number
}

fn Column.has_heading(self, heading: Str) -> Bool {
  folded = text_search.fold(heading)
  folded == @name or @other_headings.split(',').any(word => word == folded)
}

// The characters for bytes 0x80 to 0x9F, where Windows-1252 differs from Latin-1. � is unused.
const windows_characters: List<Char> = "€�‚ƒ„…†‡ˆ‰Š‹Œ�Ž��‘’“”•–—˜™š›œ�žŸ".char_list()

// Whether the line has a byte-order mark, or an accent or other Western character in UTF-8.
fn shows_utf8(line: [u8]) -> Bool {
  line.utf8_lossy().chars.any(c => {
    Int(c) is 0xA0..=0xFF | 0x300..=0x36F | 0xFEFF or (c != '�' and windows_characters.has(c))
  })
}

// Other UTF-8 only counts if its whole line is valid, since it can be chance: in Windows-1252, É
// and a no-break space have the bytes of ɠ.
fn find_utf8(lines: [[u8]]) -> Int? {
  lines.find_where(line => shows_utf8(line))
    else lines.find_where(line => line.utf8() is not none and not line.is_ascii())
}

// Excel's plain CSV is in Windows-1252 on a French computer.
fn decode(bytes: [u8]) -> Text {
  if bytes.has(0) {
    fail Problem { line: 1, message: "this isn't CSV text: save it as CSV UTF-8" }
  }

  if bytes.utf8() is some(text) { return text }
  lines = bytes.split('\n').list()
  if find_utf8(lines) is some(at) {
    other = lines.find_where(line => line.utf8() is none) else panic("some line isn't UTF-8")
    fail Problem {
      line: other + 1,
      message: "this line isn't all UTF-8, but line {at + 1} has some: "
        + "check the accents, and save it as CSV UTF-8",
    }
  }

  var text = "", line = 1
  for byte in bytes {
    c = if byte is 0x80..=0x9F { windows_characters[byte - 0x80] } else { Char(byte) }
    if c == '�' {
      fail Problem {
        line,
        message: "this line isn't in UTF-8 or Windows-1252: save it as CSV UTF-8",
      }
    }

    if c == '\n' { line += 1 }
    text.push_char(c)
  }

  text
}

fn find_column(headings: [Text], column: Column, line: Int) -> Int? {
  at = try headings.find_where(heading => column.has_heading(heading))
  if headings[at + 1..].any(heading => column.has_heading(heading)) {
    fail Problem { line, message: "more than one column means {column.name}" }
  }

  at
}

// Returns a cell as a person reads it: with nothing invisible, and one plain space between words.
fn as_seen(cell: Str) -> Text {
  visible = unicode.split_where(cell, c => unicode.is_default_ignorable(c)).join("")
  unicode.words(visible).join(" ")
}

// Returns the next row that isn't blank. Ditto marks with tabs between them only look blank.
fn next_filled(edit reader: csv.Reader, separator: csv.Separator) -> List<Text>? {
  while (reader.next() catch e { fail Problem { line: e.line, message: "{e.kind.message()}" } }) {
    cells = reader.row.map(cell => as_seen(cell))
    if cells.any(cell => not cell.is_empty()) or reader.row.any(cell => cell.has(separator)) {
      return cells
    }
  }

  none
}

// Tabs are tried first, since with another separator they'd pass for spaces around a heading.
const separators: List<csv.Separator> = ['\t', ';', ',']

// The separator is the one that gives the required headings. If none does, the likeliest is used,
// so that the message is about what's really wrong.
fn separator_of(text: Str, required: [Column]) -> csv.Separator {
  for separator in separators {
    var reader = csv.reader(text, separator)
    headings = (next_filled(edit reader, separator) catch _ { none }) else continue
    if required.all(column => headings.any(heading => column.has_heading(heading))) {
      return separator
    }
  }

  // A ditto mark among the headings may be what hides them.
  for separator in separators { refuse_dittos(text, separator) }
  csv.guess_separator(text)
}

// Splits what follows an opening quote into the cell, as it's written, and the text after it.
fn cut_at_closing_quote(text: Str) -> (Str, Str)? {
  var rest = try text.cut('"').1
  while rest.strip_prefix("\"") is some(doubled) { rest = try doubled.cut('"').1 }
  (text.first_bytes(text.size - rest.size - 1), rest)
}

// A lone quote, meant as a ditto mark, would open a cell that takes in the rows up to the next
// quote.
fn refuse_dittos(text: Str, separator: csv.Separator) {
  var rest = text.trim_prefix("\u{feff}"), line = 1
  while rest.cut('"') is (before, some(opened)) {
    // The reader refuses a quote that's in the middle of a cell, or is never closed.
    if before.bytes.last() is some(byte) and byte != separator and byte != '\n' { return }
    (cell, after) = cut_at_closing_quote(opened) else return

    line += before.count("\n")
    if cell.cut('\n') is (first_line, some(_)) and as_seen(first_line.cut(separator).0).is_empty() {
      fail Problem {
        line,
        message: "a lone \" looks like a ditto mark, and would hide the lines after it: "
          + "write the cell out, or begin its text right after the quote",
      }
    }

    line += cell.count("\n")
    rest = after
  }
}

// Returns each row that isn't blank, with its line number.
fn filled_rows(text: Str, required: [Column]) -> List<(Int, List<Text>)> {
  separator = separator_of(text, required)
  refuse_dittos(text, separator)
  var rows = List<(Int, List<Text>)>(), reader = csv.reader(text, separator)
  while next_filled(edit reader, separator) is some(cells) { rows.push((reader.line, cells)) }
  rows
}

// Returns the rows below the headings. An `optional` column that's missing reads as blank, and
// columns that weren't asked for are ignored.
pub fn parse(bytes: [u8], required: [Column], optional: [Column] = []) -> List<Row> {
  rows = filled_rows(decode(bytes), required)
  (heading_line, headings) = rows.first()
    else fail Problem { line: 1, message: "the file is empty" }
  places =
    (required + optional).map(column => (column, find_column(headings, column, heading_line)))
  for (column, at) in places {
    if at is none and required.has(column) {
      fail Problem { line: heading_line, message: "there's no column named {column.name}" }
    }
  }

  rows[1..].map(((line, cells)) => {
    if cells.size != headings.size {
      fail Problem { line, message: "expected {headings.size} cells, but found {cells.size}" }
    }

    Row {
      line,
      cells: Map.of(places, ((column, at)) => (column, at.map(index => cells[index]) else "")),
    }
  })
}
