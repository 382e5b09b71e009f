// Reads pieces such as "a b:1-50". A shot with no range has frames 1 to 100.
fn pieces(text: Str) -> List<Piece> {
  text.words().map(word => {
    (name, range) = word.cut(':')
    (first, last) = (range else "1-100").cut('-')
    Piece(name, Span {
      first: first.to_int() else panic("a number"),
      last: last?.to_int() else panic("a number"),
    })
  })
}

fn moved(earlier: Str, cut: Str) -> Text {
  moves(pieces(earlier), pieces(cut)).map(each => "{each.was}>{each.now}").join(" ")
}

test "only the piece that moved is listed, and not those that it pushed along" {
  expect moved("a b c d", "d a b c") == "3>0"
  expect moved("a b c d", "b c d a") == "0>3"
  expect moved("a b c d", "x a:1-20 c:50-150 d") == ""
  expect moved("a b a c", "a b c a:1-90") == "2>3"
}

test "a split is no move, until its pieces change places" {
  expect moved("a b", "a:1-50 x a:51-100 b") == ""
  expect moved("a b", "a:1-60 a:55-100 b") == ""
  expect moved("a b", "a:1-50 b a:51-100") == "0>2"
  expect moved("a b", "a:41-100 a:1-40 b") == "0>1"
}

test "reuse is no move" {
  expect moved("a b c", "c a b c a") == ""
  expect moved("a b:1-5", "a b:1-5 a:1-30 a:31-60 a:61-90") == ""
  expect moved("a:1-50 a:51-100 b", "a b a:60-70 a:10-20") == ""
}

type Shot = a | b | c
type Small = Int where 0 <= it <= 9

test "dropping and trimming pieces moves nothing" (drawn: List<(Shot, Small, Small, Small?)>) {
  var earlier = List<Piece>(), cut = List<Piece>()
  for (shot, first, extra, trimmed) in drawn {
    earlier.push(Piece(shot.name, Span { first, last: first + extra }))
    if trimmed is some(count) and count <= extra {
      cut.push(Piece(shot.name, Span { first: first + count, last: first + extra }))
    }
  }

  expect moves(earlier, cut).is_empty()
}

test "a shuffle moves as few frames as can explain it" (drawn: [(Small, Small); 6]) {
  earlier = List.filled_by(6, at => Piece("{at}", Span { first: 0, last: drawn[at].0 }))
  shuffle = List.filled_by(6, at => at).sorted_by(at => drawn[at].1)
  var fewest = 1000
  for mask in 0..64 {
    staying = shuffle.filter(at => (mask >> at) % 2 == 1)
    others = shuffle.filter(at => not staying.has(at))
    if staying.is_sorted() { fewest = min(fewest, others.sum(at => drawn[at].0 + 1)) }
  }

  found = moves(earlier, shuffle.map(at => earlier[at]))
  expect found.all(each => shuffle[each.now] == each.was)
  expect shuffle.filter(at => not found.any(each => each.was == at)).is_sorted()
  expect found.sum(each => drawn[each.was].0 + 1) == fewest
}

test "frames are repeats from their second showing on" {
  expect repeats(pieces("a:10-20 b a:21-30 a:1-12 a:5-5")).map(each => "{each.now} {each.span}")
    == ["3 10-12", "4 5"]
}
