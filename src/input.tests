fn tracker_with(rows: Str) -> List<Work> {
  var shots = Spellings()
  parse_tracker("shot,department,artist,first,last,status\n{rows}", edit shots)
}

fn problem_in(rows: Str) -> Text {
  _ = tracker_with(rows) catch e { return "{e.line}: {e.message}" }
  "none"
}

test "French words are understood, and names are matched whatever their case" {
  rows =
    tracker_with("SH010,Couleur,Zoé,1,9,Terminé\nsh010,anim,ZOÉ,5,5,À faire\nb,Layout,,1,2,wip")
  expect rows.map(row => "{row.piece.shot} {row.department.name} {row.artist} {row.status.name}")
    == ["SH010 color Zoé finished", "SH010 animation Zoé planned", "b layout  ongoing"]
  expect rows[0].piece.span == Span { first: 1, last: 9 }
}

test "a retake is read in English or French, whatever its case, accents or spaces" {
  word = each("retake", "Retake", "reprise", "REPRISE", "à refaire", "A refaire", " À\u{a0}refaire")
  expect tracker_with("a,color,Zoé,1,9,{word}")[0].status is :retake
}

table Gap    | written: Str {
  space      | " "
  no_break   | "\u{a0}"
  narrow     | "\u{202f}"
  doubled    | "  "
  line_break | "\n"
}

table Unseen  | written: Str {
  nothing     | ""
  soft_hyphen | "\u{ad}"
  zero_width  | "\u{200b}"
  direction   | "\u{200e}"
  joiner      | "\u{2060}"
  byte_order  | "\u{feff}"
}

data Typed { has_accent: Bool, is_upper: Bool, gap: Gap?, unseen: [Unseen; 4] }

fn Typed.cell(self) -> Text {
  [a, b, c, d] = @unseen.map(each => each.written) else panic("four places")
  name = "{a}Zo{if @has_accent { "é" } else { "e" }}{b}{@gap?.written else ""}{c}b{d}"
  "\"{if @is_upper { unicode.upper(name) } else { name }}\""
}

test "two names match exactly when they read alike" (one: Typed, other: Typed) {
  rows =
    tracker_with([one, other].map(each => "{each.cell()},color,{each.cell()},1,9,wip\n").join(""))
  read_alike = one.has_accent == other.has_accent and (one.gap is none) == (other.gap is none)
  expect (rows[0].piece.name == rows[1].piece.name) == read_alike
  expect (rows[0].artist == rows[1].artist) == read_alike
}

test "a cell that looks blank is blank, unless it may be two ditto marks" (
  gap: Gap?,
  unseen: Unseen,
) {
  cell = "\"{unseen.written}{gap?.written else ""}{unseen.written}\""
  if gap == :line_break {
    expect problem_in("a,color,{cell},1,9,wip").starts_with("2: a lone \" looks like a ditto mark")
    expect problem_in("{cell},color,Bo,1,9,wip") == problem_in("a,color,{cell},1,9,wip")
  } else {
    expect tracker_with("a,color,{cell},1,9,wip")[0].artist == ""
    expect problem_in("{cell},color,Bo,1,9,wip") == "2: shot is blank"
  }
}

test "a tracker row that can't be understood is refused" {
  expect problem_in("a,sound,Zoé,1,9,done")
    == "2: department isn't layout, animation or color: sound"
  expect problem_in("a,color,Zoé,1,9,maybe")
    == "2: status isn't finished, ongoing, planned or retake: maybe"
  expect problem_in("a,color,Zoé,1,9,") == "2: status is blank"
  expect problem_in(",color,Zoé,1,9,done") == "2: shot is blank"
  expect problem_in("a,color,Zoé,9,8,done") == "2: the first frame, 9, is after the last, 8"
}

test "an edit keeps its order, and can't be empty" {
  var shots = Spellings()
  expect parse_edit("shot,first,last\nb,1,2\na,1,2\nB,3,4", edit shots).map(piece => piece.shot)
    == ["b", "a", "b"]
  expect parse_edit("shot,first,last\n", edit shots) fails Problem { line: 1, .. }
}

test "a link's offset may be blank, and its last column may be missing" {
  var shots = Spellings()
  expect parse_links("shot,source,offset\nb,a,", edit shots)
    == [Link { line: 2, shot: "b", source: "a", offset: 0, elsewhere: none }]
  expect parse_links("Plan;Origine;Décalage;Ailleurs\nB;A;-4;Même", edit shots)
    == [Link { line: 2, shot: "b", source: "a", offset: -4, elsewhere: :same }]
  expect parse_links("shot,source,offset,elsewhere\nb,a,0,yes", edit shots) fails Problem {
    line: 2,
    ..,
  }

  expect parse_links("shot,source,ofset\nb,a,4", edit shots) fails Problem { line: 1, .. }
}

type Separator = comma | semicolon | tab
data Drawn { department: Department, status: Status, ends: (i32, i32), follows_blank: Bool }

fn Drawn.span(self) -> Span {
  Span { first: min(@ends.0, @ends.1), last: max(@ends.0, @ends.1) }
}

fn Drawn.cells(self) -> List<Text> {
  ["sh 1", @department.name, "Zoé", "{@span().first}", "{@span().last}", @status.name]
}

// Each is a column, and something that can't be understood there.
const bad_cells: List<(Int, Text)> = [
  (0, " "),
  (1, ""),
  (1, "sound"),
  (2, "Z\"oé"),
  (3, ""),
  (3, "1e3"),
  (4, "12f"),
  (4, "2147483648"),
  (5, ""),
  (5, "retaken"),
]

test "every row is read, or else the run stops at its line" (
  rows: List<Drawn>,
  place: u8,
  separator: Separator,
  has_crlf: Bool,
) {
  between = [",", ";", "\t"][Int(separator)]
  ending = if has_crlf { "\r\n" } else { "\n" }
  var lines: List<Text> = ["shot,department,artist,first,last,status".replace(",", between)]
  for row in rows {
    if row.follows_blank { lines.push("") }
    lines.push(row.cells().join(between))
  }

  var shots = Spellings()
  expect parse_tracker(lines.join(ending), edit shots) == rows.map(row => Work {
    piece: Piece { name: "sh 1", shot: "sh 1", span: row.span(), offset: 0 },
    department: row.department,
    artist: "Zoé",
    status: row.status,
  })

  good: List<Text> = ["a", "color", "Bo", "1", "9", "done"]
  var bad_rows: List<List<Text>> = [copy good[..5], good + ["more"]]
  for (column, cell) in bad_cells { bad_rows.push(good[..column] + [cell] + good[column + 1..]) }
  at = 1 + Int(place) % lines.size
  for cells in bad_rows {
    damaged = lines[..at] + [cells.join(between)] + lines[at..]
    _ = parse_tracker(damaged.join(ending), edit shots) catch e {
      expect e.line == at + 1
      continue
    }

    panic("a bad row was accepted")
  }
}
