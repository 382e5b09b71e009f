// Chooses a text's separator, and splits the text into rows of cells.
part of sheet

// Tabs are tried first, since with another separator they'd pass for spaces around a heading.
const separators: List<csv.Separator> = ['\t', ';', ',']

// Returns the first separator that gives the required headings, if any does.
fn find_separator(text: Str, required: [Column]) -> csv.Separator? {
  for separator in separators {
    var reader = csv.reader(text, separator)
    headings = (next_filled(edit reader, separator) catch _ { none }) else continue
    if required.all(column => headings.cells.any(heading => column.has_heading(heading))) {
      return separator
    }
  }

  none
}

// A row that isn't blank, with its cells in the file's order.
data FilledRow { line: Int, cells: List<Text> }

fn filled_rows(text: Str, separator: csv.Separator) -> List<FilledRow> {
  var rows = List<FilledRow>(), reader = csv.reader(text, separator)
  while next_filled(edit reader, separator) is some(row) { rows.push(row) }
  rows
}

fn next_filled(edit reader: csv.Reader, separator: csv.Separator) -> FilledRow? {
  while (reader.next() catch e { fail Problem { line: e.line, message: "{e.kind.message()}" } }) {
    cells = reader.row.map(cell => as_seen(cell))
    if cells.any(cell => not cell.is_empty())
        or reader.row.any(cell => is_ditto_pair(cell, separator)) {
      return FilledRow { line: reader.line, cells }
    }
  }

  none
}

// Returns a cell as a person reads it: with nothing invisible, and one plain space between words.
fn as_seen(cell: Str) -> Text {
  visible = unicode.split_where(cell, c => unicode.is_default_ignorable(c)).join("")
  unicode.words(visible).join(" ")
}
