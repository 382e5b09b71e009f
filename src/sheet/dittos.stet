// Sees that no row disappears behind a ditto mark, which is a lone quote that means "as above". To
// the CSV reader, it opens a cell that runs up to the next quote. That can lose rows in two ways:
// - If the next quote is on a later line, the cell takes in the rows between (`refuse_dittos`).
// - A whole row of marks with tabs between them reads as blank (`is_ditto_pair`).
part of sheet

// If the separator `is_guessed`, a ditto mark among the headings may be what hid them, so the text
// is first scanned with each of the usual separators.
fn refuse_dittos(text: Str, separator: csv.Separator, is_guessed: Bool) {
  others: [csv.Separator] = if is_guessed { separators } else { [] }
  for each in others + [separator] {
    line = line_of_ditto(text, each) else continue
    fail Problem {
      line,
      message: "a lone \" looks like a ditto mark, and would hide the lines after it: "
        + "write the cell out, or begin its text right after the quote",
    }
  }
}

// Whether a cell that looks blank is really two marks and the tab between them. Its row has to be
// kept, so that it's refused like any other that lacks cells.
fn is_ditto_pair(blank_cell: Str, separator: csv.Separator) -> Bool { blank_cell.has(separator) }

// Finds the first quote that stands alone in its cell, and is closed on a later line.
fn line_of_ditto(text: Str, separator: csv.Separator) -> Int? {
  var rest = text.trim_prefix("\u{feff}"), line = 1
  while rest.cut('"') is (before, some(opened)) {
    // The reader refuses a quote that's in the middle of a cell, or is never closed.
    if before.bytes.last() is some(byte) and byte != separator and byte != '\n' { return none }
    (cell, after) = try cut_at_closing_quote(opened)

    line += before.count("\n")
    if cell.cut('\n') is (first_line, some(_)) and as_seen(first_line.cut(separator).0).is_empty() {
      return line
    }

    line += cell.count("\n")
    rest = after
  }

  none
}

// Splits what follows an opening quote into the cell, as it's written, and the text after it.
fn cut_at_closing_quote(text: Str) -> (Str, Str)? {
  var rest = try text.cut('"').1
  while rest.strip_prefix("\"") is some(doubled) { rest = try doubled.cut('"').1 }
  (text.first_bytes(text.size - rest.size - 1), rest)
}
