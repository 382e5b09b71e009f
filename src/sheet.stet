// Reads a CSV file as an English or a French spreadsheet saves it. This file finds the columns, and
// its parts get from the bytes to the cells.
part sheet/encoding, sheet/cells, sheet/dittos

import csv
import text_search
import unicode

pub data Problem { line: Int, message: Text }

// A column's heading is its name or one of these, in any case and with or without accents.
pub table Column | other_headings: Str {
  shot           | "plan"
  first          | "first frame,debut,premiere image"
  last           | "last frame,fin,derniere image"
  department     | "departement,etape"
  artist         | "artiste"
  status         | "statut,etat"
  source         | "origine"
  offset         | "decalage"
  elsewhere      | "ailleurs"
}

fn Column.has_heading(self, heading: Str) -> Bool {
  folded = text_search.fold(heading)
  folded == @name or @other_headings.split(',').any(word => word == folded)
}

pub type Row { pub readonly line: Int, cells: Map<Column, Text> }

pub fn Row.text(self, column: Column) -> Text {
  @cells.get(column) else panic("a column is only read if it was asked for")
}

pub fn Row.problem(self, message: Str) -> Problem { Problem { line: @line, message } }

pub fn Row.name(self, column: Column) -> Text {
  name = @text(column)
  if name.is_empty() { fail @problem("{column.name} is blank") }
  name
}

// Numbers are held to 32 bits, so that adding up offsets and lengths can't overflow.
pub fn Row.number(self, column: Column) -> Int {
  text = @name(column)
  number = text.to_int() else fail @problem("{column.name} isn't a whole number: {text}")
  if i32.of(number) is none { fail @problem("{column.name} is out of range: {text}") }
  number
}

fn find_column(headings: FilledRow, column: Column) -> Int? {
  at = try headings.cells.find_where(heading => column.has_heading(heading))
  if headings.cells[at + 1..].any(heading => column.has_heading(heading)) {
    fail Problem { line: headings.line, message: "more than one column means {column.name}" }
  }

  at
}

fn read_rows(bytes: [u8], required: [Column]) -> List<FilledRow> {
  text = decode(bytes)

  // If no separator gives the headings, the likeliest is used, so that the message is about what's
  // really wrong.
  found = find_separator(text, required)
  separator = found else csv.guess_separator(text)
  refuse_dittos(text, separator, is_guessed: found is none)
  filled_rows(text, separator)
}

// Returns the rows below the headings. An `optional` column that's missing reads as blank, and
// columns that weren't asked for are ignored.
pub fn parse(bytes: [u8], required: [Column], optional: [Column] = []) -> List<Row> {
  rows = read_rows(bytes, required)
  headings = rows.first() else fail Problem { line: 1, message: "the file is empty" }
  places = (required + optional).map(column => (column, find_column(headings, column)))
  for (column, at) in places {
    if at is none and required.has(column) {
      fail Problem { line: headings.line, message: "there's no column named {column.name}" }
    }
  }

  rows[1..].map((FilledRow { line, cells }) => {
    if cells.size != headings.cells.size {
      fail Problem { line, message: "expected {headings.cells.size} cells, but found {cells.size}" }
    }

    Row {
      line,
      cells: Map.of(places, ((column, at)) => (column, at.map(index => cells[index]) else "")),
    }
  })
}
