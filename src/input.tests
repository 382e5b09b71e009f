fn tracker_with(rows: Str) -> List<Work> {
  var shots = Spellings()
  parse_tracker("shot,department,artist,first,last,status\n{rows}", edit shots)
}

fn problem_in(rows: Str) -> Text {
  _ = tracker_with(rows) catch e { return "{e.line}: {e.message}" }
  "none"
}

test "French words are understood, and names are matched whatever their case" {
  rows =
    tracker_with("SH010,Couleur,Zoé,1,9,Terminé\nsh010,anim,ZOÉ,5,5,À faire\nb,Layout,,1,2,wip")
  expect rows.map(row => "{row.piece.shot} {row.department.name} {row.artist} {row.status.name}")
    == ["SH010 color Zoé finished", "SH010 animation Zoé planned", "b layout  ongoing"]
  expect rows[0].piece.span == Span { first: 1, last: 9 }
}

test "a tracker row that can't be understood is refused" {
  expect problem_in("a,sound,Zoé,1,9,done")
    == "2: department isn't layout, animation or color: sound"
  expect problem_in("a,color,Zoé,1,9,maybe")
    == "2: status isn't finished, ongoing or planned: maybe"
  expect problem_in("a,color,Zoé,1,9,") == "2: status is blank"
  expect problem_in(",color,Zoé,1,9,done") == "2: shot is blank"
  expect problem_in("a,color,Zoé,9,8,done") == "2: the first frame, 9, is after the last, 8"
}

test "an edit keeps its order, and can't be empty" {
  var shots = Spellings()
  expect parse_edit("shot,first,last\nb,1,2\na,1,2\nB,3,4", edit shots).map(piece => piece.shot)
    == ["b", "a", "b"]
  expect parse_edit("shot,first,last\n", edit shots) fails Problem { line: 1, .. }
}

test "a link's offset may be blank, and its last column may be missing" {
  var shots = Spellings()
  expect parse_links("shot,source,offset\nb,a,", edit shots)
    == [Link { line: 2, shot: "b", source: "a", offset: 0, elsewhere: none }]
  expect parse_links("Plan;Origine;Décalage;Ailleurs\nB;A;-4;Même", edit shots)
    == [Link { line: 2, shot: "b", source: "a", offset: -4, elsewhere: :same }]
  expect parse_links("shot,source,offset,elsewhere\nb,a,0,yes", edit shots) fails Problem {
    line: 2,
    ..,
  }

  expect parse_links("shot,source,ofset\nb,a,4", edit shots) fails Problem { line: 1, .. }
}
