fn cells_of(bytes: [u8]) -> List<Text> {
  parse(bytes, [:shot, :first]).map(row => "{row.line}: {row.text(:shot)} {row.number(:first)}")
}

fn problem_in(bytes: [u8]) -> Text {
  _ = cells_of(bytes) catch e { return "{e.line}: {e.message}" }
  "none"
}

test "columns are found by their headings, and blank rows are passed over" {
  expect cells_of("note,First frame,SHOT\n\"a, b\",1001, sh010 \n\n,,\n,-3,sh020\n")
    == ["2: sh010 1001", "5: sh020 -3"]
  expect cells_of("shot{each(",", ";", "\t")}first\n").is_empty()
}

test "commas in a column of notes aren't taken for the separator" {
  expect cells_of("Plan;Début;Notes (son, VFX, texte, divers)\na;1;son, VFX\n") == ["2: a 1"]
  expect cells_of("shot\tnote;plan;\tfirst\na\tnote\t1\n") == ["2: a 1"]
}

table Mark  | written: Str {
  comma     | ","
  semicolon | ";"
  tab       | "\t"
  bar       | "|"
  heading   | "plan"
}

test "an ignored column changes nothing" (heading: List<Mark>, notes: List<List<Mark>>) {
  separator = each(",", ";", "\t")
  var text = ""
  for at, marks in [heading] + notes {
    note = "note" + marks.map(mark => mark.written).join("")
    cell: Text = if note.contains(separator) { "\"{note}\"" } else { note }
    cells: List<Text> = if at == 0 { ["shot", cell, "first"] } else { ["a", cell, "{at}"] }
    text.add("{cells.join(separator)}\n")
  }

  expect cells_of(text) == List.filled_by(notes.size, at => "{at + 2}: a {at + 1}")
}

// In these, | stands for the separator.
table Note        | written: Str {
  blank           | ""
  word            | "nuit"
  quoted_quote    | "\"\"\"\""
  separator_first | "\" | nuit\""
  two_lines       | "\"nuit|\npluie\""
  quote_ends_line | "\"\"\"\n|\"\"|\n\""
}

table Ditto | written: Str {
  bare      | "\""
  spaced    | "\"  "
  no_break  | "\"\u{a0}"
  unseen    | "\"\u{200b} "
}

// Returns the headings and the rows, each with a note in its first, middle and last column.
fn rows_with(notes: [[Note; 3]]) -> List<List<Text>> {
  List.filled_by(notes.size, at => {
    [start, middle, end] = notes[at]
    (shot, first): (Text, Text) = if at == 0 { ("shot", "first") } else { ("a", "{at}") }
    [start.written, shot, middle.written, first, end.written]
  })
}

// Tries each way that a spreadsheet might save the rows.
fn saved(rows: [List<Text>]) -> Text {
  text = rows.map(cells => cells.join("|")).join("\n")
  each("", "\u{feff}") + text.replace("|", each(",", ";", "\t")).replace("\n", each("\n", "\r\n"))
}

fn line_of(rows: [List<Text>], row: Int, column: Int) -> Int {
  passed = rows[..row].map(cells => cells.join("") + "\n") + rows[row][..column]
  1 + passed.join("").count("\n")
}

test "every row is read, whatever is quoted in its notes" (notes: [[Note; 3]; 4]) {
  rows = rows_with(notes)
  expect cells_of(saved(rows)) == [1, 2, 3].map(at => "{line_of(rows, at, 0)}: a {at}")
}

type Place = Int where 0 <= it <= 4

test "ditto marks on several rows are refused at the first, in any column" (
  notes: [[Note; 3]; 5],
  dittos: [(Place, Ditto)?; 5],
) {
  var rows = rows_with(notes), lines = List<Int>()
  for at, drawn in dittos {
    (column, ditto) = drawn else continue
    rows[at][column] = ditto.written
    lines.push(line_of(rows, at, column))

    // Another quote on the same line would close it.
    for edit cell in rows[at][column + 1..] {
      if cell.has('"') { cell = "jour" }
    }
  }

  if lines.size >= 2 {
    expect problem_in(saved(rows)).starts_with("{lines[0]}: a lone \" looks like a ditto mark")
  }
}

test "no file with a ditto mark is accepted, even if a whole row has them" {
  mask = each(1..256)
  cells: List<Text> = List.filled_by(8, at => if (mask >> at) % 2 == 1 { "\"" } else { "1" })
  headings: List<Text> = ["shot", "first", "note", "more"]
  text = saved([headings, copy cells[..4], copy cells[4..]])
  expect parse(text, [:shot, :first]) fails Problem { .. }
}

test "a French spreadsheet's file is read in either encoding" {
  expect cells_of("\u{feff}Plan;Début\r\ncœur, été;12\r\n") == ["2: cœur, été 12"]
  windows = concat(["Plan;D", [0xE9], "but\r\nc", [0x9C], "ur", [0xA0], ";12\r\n"])
  expect cells_of(windows) == ["2: cœur 12"]

  // É and the no-break space after it happen to be valid UTF-8, but their line isn't.
  expect cells_of(concat(["Plan;D", [0xE9], "but\n", [0xC9, 'T', 0xC9, 0xA0], ";1"]))
    == ["2: ÉTÉ 1"]
  expect windows_characters.size == 32
}

test "a file that's in neither encoding is refused" {
  expect problem_in(concat(["shot,first,note\nforêt,1,\nb,1,Zo", [0xE9]]))
    == "3: this line isn't all UTF-8, but line 2 has some: "
      + "check the accents, and save it as CSV UTF-8"

  expect problem_in(concat(["shot,first,note\nforêt,1,Zo", [0xE9]]))
    .starts_with("2: this line isn't all UTF-8, but line 2 has some")

  // The second line is only valid UTF-8 by chance.
  expect problem_in(concat(["Plan;D", [0xE9], "but\nCAF", [0xC9, 0xA0], ";1"]))
    .starts_with("1: this line isn't all UTF-8, but line 2 has some")

  // This is an old Mac's ê.
  expect problem_in(concat(["shot,first\nfor", [0x90], "t,1"]))
    == "2: this line isn't in UTF-8 or Windows-1252: save it as CSV UTF-8"
}

table Letter | written: Str | windows_byte: u8 {
  plain      | "e"          | 0x65
  acute      | "é"          | 0xE9
  capital    | "É"          | 0xC9
  cedilla    | "ç"          | 0xE7
  ligature   | "œ"          | 0x9C
  apostrophe | "’"          | 0x92
  degree     | "°"          | 0xB0
}

test "names are read as they were typed, unless the file mixes encodings" (
  rows: List<([Letter; 3], Bool)>,
  has_mark: Bool,
) {
  var bytes = concat([if has_mark { "\u{feff}" } else { "" }, "shot,first\n"])
  var typed = List<Text>()
  for (start, is_utf8) in rows {
    letters = start[..] + [Letter.acute]
    name = letters.map(letter => letter.written).join("")
    if is_utf8 {
      bytes.extend(name)
    } else {
      bytes.extend(letters.map(letter => letter.windows_byte))
    }

    bytes.extend(",1\n")
    typed.push("{typed.size + 2}: {name} 1")
  }

  if (has_mark or rows.any(row => row.1)) and rows.any(row => not row.1) {
    expect cells_of(bytes) fails Problem { .. }
  } else {
    expect cells_of(bytes) == typed
  }
}

test "a line in UTF-8 is never read as Windows-1252, whatever its characters" (
  drawn: Char,
  letter: Letter,
) {
  character = each(drawn, 'ł', 'ɠ', 'Я', '森', '\u{200b}', '\u{fffd}', '🎬')
  utf8 = concat(["a{character},1\n"])
  windows = concat(["Zo", [0xE9, letter.windows_byte], ",1\n"])
  if not utf8.is_ascii() {
    expect problem_in(concat(["shot,first\n", utf8, windows]))
      .starts_with("3: this line isn't all UTF-8, but line 2 has some")
    expect problem_in(concat(["shot,first\n", windows, "b,1\n", utf8]))
      .starts_with("2: this line isn't all UTF-8, but line 4 has some")
  }
}

test "what can't be understood is refused, with its line" {
  expect problem_in("") == "1: the file is empty"
  expect problem_in([0xFF, 0xFE, 's', 0]) == "1: this isn't CSV text: save it as CSV UTF-8"
  expect problem_in("shot,in\n") == "1: there's no column named first"
  expect problem_in("shot,plan,first\n") == "1: more than one column means shot"
  expect problem_in("shot,first\na,1\nb,1,2\n") == "3: expected 2 cells, but found 3"
  expect problem_in("shot,first\na,1\n\"b,1\n") == "3: a quote isn't closed"
  expect problem_in("shot,first\na,\n") == "2: first is blank"
  expect problem_in("shot,first\na,1.5\n") == "2: first isn't a whole number: 1.5"
  expect problem_in("shot,first\na,2147483648\n") == "2: first is out of range: 2147483648"
}
