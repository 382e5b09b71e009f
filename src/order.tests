// Reads pieces such as "a b:1-50". A shot with no range has frames 1 to 100.
fn pieces(text: Str) -> List<Piece> {
  text.words().map(word => {
    (name, range) = word.cut(':')
    (first, last) = (range else "1-100").cut('-')
    Piece(name, Span {
      first: first.to_int() else panic("a number"),
      last: last?.to_int() else panic("a number"),
    })
  })
}

fn moved(earlier: Str, cut: Str) -> Text {
  moves(pieces(earlier), pieces(cut)).map(each => "{each.was}>{each.now}").join(" ")
}

test "only the piece that moved is listed, and not those that it pushed along" {
  expect moved("a b c d", "d a b c") == "3>0"
  expect moved("a b c d", "b c d a") == "0>3"
  expect moved("a b c d", "x a:1-20 c:50-150 d") == ""
  expect moved("a b a c", "a b c a:1-90") == "2>3"
}

test "a split is no move, until its pieces change places" {
  expect moved("a b", "a:1-50 x a:51-100 b") == ""
  expect moved("a b", "a:1-60 a:55-100 b") == ""
  expect moved("a b", "a:1-50 b a:51-100") == "0>2"
  expect moved("a b", "a:41-100 a:1-40 b") == "0>1"
}

test "a few frames in common don't hide a move" {
  expect moved("a:1-50 b a:51-100", "a:50-100 b a:1-51") == "2>0 0>2"
  expect moved("a b", "a:50-100 a:1-50 b") == "0>1"
  expect moved("a b c a:1-5", "b c a") == "0>2"
}

test "cutting away a little later is no move" {
  expect moved("a:1-50 b:1-5 a:51-100", "a:1-60 b:1-5 a:61-100") == ""
}

test "reuse is no move" {
  expect moved("a b c", "c a b c a") == ""
  expect moved("a b:1-5", "a b:1-5 a:1-30 a:31-60 a:61-90") == ""
  expect moved("a:1-50 a:51-100 b", "a b a:60-70 a:10-20") == ""
}

test "an old place is given to the piece that had it, and not to its flashback too" {
  expect moved("a b c d", "d a b d:1-10 c") == "3>0"
  expect moved("a b c d e a:1-10", "b a:1-10 c d a e") == "5>1 0>4"
  expect moved("a:1-50 b a:51-100", "a:50-100 a:1-40 b") == "2>0"
  expect moved("a b:1-200 c a:1-5", "b:1-200 a c a") == "0>1"
  expect moved("a b c a:1-5", "b a:1-5 c") == "3>1"
}

test "a shot counts for all its frames, though its pieces are joined or overlap" {
  expect moved("a:1-50 x a:51-100 b:1-20", "a b:1-20 a:60-90") == ""
  expect moved("a b:1-20", "a:1-50 a:50-100 b:1-20 a:60-90") == ""
  expect moved("a:1-50 a:51-100 b:1-60", "b:1-60 a") == "2>0"
}

test "a piece that's put beside another with its frames has moved" {
  expect moved("a b c a:1-60", "b c a a:1-60") == "0>2"
  expect moved("a b c a:1-30 a:61-90", "b c a a:1-30 a:61-90") == "0>2"
  expect moved("a b c a:1-20 a:81-100", "b c a a:1-20 a:81-100") == "0>2"
  expect moved("a b:1-200 a", "a a b:1-200") == "2>1"
  expect moved("a:1-50 a:41-70 a:51-90", "a:1-50 a:51-90 a:41-70") == "1>2"
}

test "a glimpse in a shot's old place doesn't hide its move" {
  expect moved("a b c", "a:1-10 b c a") == "0>3"
  expect moved("a b c", "a:1-10 b c a a") == "0>3"
  expect moved("a b:1-200", "a:41-100 a:1-40 b:1-200 a:1-40") == "0>1"
}

type Shot = a | b | c
type Small = Int where 0 <= it <= 9

test "dropping and trimming pieces moves nothing" (drawn: List<(Shot, Small, Small, Small?)>) {
  var earlier = List<Piece>(), cut = List<Piece>()
  for (shot, first, extra, trimmed) in drawn {
    earlier.push(Piece(shot.name, Span { first, last: first + extra }))
    if trimmed is some(count) and count <= extra {
      cut.push(Piece(shot.name, Span { first: first + count, last: first + extra }))
    }
  }

  expect moves(earlier, cut).is_empty()
}

test "an edit hasn't moved since itself, however its pieces overlap" (
  drawn: List<(Shot, Small, Small)>,
) {
  cut = drawn.map(((shot, first, extra)) => Piece(shot.name, Span { first, last: first + extra }))
  expect moves(cut, cut).is_empty()
}

// Tries every choice of the pieces that stay in place.
fn fewest_moved(shuffle: [Int], sizes: [Int]) -> Int {
  var fewest = sizes.sum()
  for mask in 0..(1 << shuffle.size) {
    staying = shuffle.filter(at => (mask >> at) % 2 == 1)
    others = shuffle.filter(at => not staying.has(at))
    if staying.is_sorted() { fewest = min(fewest, others.sum(at => sizes[at])) }
  }

  fewest
}

test "a shuffle moves as few frames as can explain it" (drawn: [(Small, Small); 6]) {
  earlier = List.filled_by(6, at => Piece("{at}", Span { first: 0, last: drawn[at].0 }))
  shuffle = List.filled_by(6, at => at).sorted_by(at => drawn[at].1)
  found = moves(earlier, shuffle.map(at => earlier[at]))
  expect found.all(each => shuffle[each.now] == each.was)
  expect shuffle.filter(at => not found.any(each => each.was == at)).is_sorted()
  expect found.sum(each => drawn[each.was].0 + 1)
    == fewest_moved(shuffle, drawn.map(each => each.0 + 1))
}

// Each piece is split in two, and the halves may be trimmed where they met.
test "a shuffle of split pieces moves as few frames as can explain it" (
  drawn: [(Small, Small, Small); 6],
  is_from_tracker: Bool,
) {
  halves = List.filled_by(6, at => {
    (extra, trimmed, _) = drawn[at]
    first = if at % 2 == 0 { -extra } else { 1 + trimmed }
    Piece("{at / 2}", Span { first, last: first + extra })
  })

  wholes = List.filled_by(3, at => Piece("{at}", Span { first: -9, last: 19 }))
  tracker = wholes.map(piece => Work { piece, department: :color, artist: "", status: :planned })
  shuffle = List.filled_by(6, at => at).sorted_by(at => drawn[at].2)
  earlier = if is_from_tracker { of_tracker(tracker) } else { wholes }
  found = moves(earlier, shuffle.map(at => halves[at]))
  listed = found.map(each => shuffle[each.now])
  sizes = drawn.map(each => each.0 + 1)
  expect found.map(each => each.was) == listed.map(at => at / 2)
  expect shuffle.filter(at => not listed.has(at)).is_sorted()
  expect listed.sum(at => sizes[at]) == fewest_moved(shuffle, sizes)
}

// A piece's length in thousands of frames, what it gains at each end, and its rank in a shuffle.
data Part { extra: Small, head: Small, tail: Small, rank: Small }

fn Part.length(self) -> Int { 1000 * (@extra + 1) }

// Lays the parts end to end, with `per_shot` of them in each shot.
fn laid_out(parts: [Part], per_shot: Int) -> List<Piece> {
  List.filled_by(parts.size, at => {
    first = parts[..at].sum(each => each.length())
    Piece("{at / per_shot}", Span { first, last: first + parts[at].length() - 1 })
  })
}

fn Part.extended(self, piece: Piece) -> Piece {
  Piece(piece.name, Span { first: piece.span.first - @head, last: piece.span.last + @tail })
}

// Returns each shot in one piece.
fn joined(split: [Piece]) -> List<Piece> {
  split.group_by(piece => piece.shot).map((shot, own) => {
    Piece(shot, Span { first: own[0].span.first, last: own[own.size - 1].span.last })
  })
}

test "the pieces that aren't listed are in their old order" (parts: [Part; 6], was_split: Bool) {
  split = laid_out(parts, 2)
  shuffle = List.filled_by(6, at => at).sorted_by(at => parts[at].rank)
  earlier = if was_split { split } else { joined(split) }
  found = moves(earlier, shuffle.map(at => parts[at].extended(split[at])))
  listed = found.map(each => shuffle[each.now])
  expect shuffle.filter(at => not listed.has(at)).is_sorted()
  expect listed.is_empty() == shuffle.is_sorted()
  expect found.map(each => each.was) == listed.map(at => if was_split { at } else { at / 2 })
}

test "the fewest frames move, however a shot is cut into pieces" (
  parts: [Part; 6],
  was_split: Bool,
) {
  split = laid_out(parts, each(2, 3, 6))
  shuffle = List.filled_by(6, at => at).sorted_by(at => parts[at].rank)
  earlier = if was_split { split } else { joined(split) }
  found = moves(earlier, shuffle.map(at => parts[at].extended(split[at])))
  expect_fewest(found, shuffle, parts.map(each => each.length()))
}

test "the fewest frames move when split shots are joined" (parts: [Part; 8], cutaways: [Bool; 8]) {
  split = laid_out(parts, 2)
  var earlier = List<Piece>()
  for at, piece in split {
    earlier.push(parts[at].extended(piece))
    if cutaways[at] { earlier.push(Piece("dropped", piece.span)) }
  }

  wholes = joined(split)
  shuffle = List.filled_by(4, at => at).sorted_by(at => parts[at].rank)
  found = moves(earlier, shuffle.map(at => wholes[at]))
  expect_fewest(found, shuffle, wholes.map(piece => piece.span.count()))
}

fn expect_fewest(found: [Move], shuffle: [Int], sizes: [Int]) {
  listed = found.map(each => shuffle[each.now])
  expect shuffle.filter(at => not listed.has(at)).is_sorted()
  expect listed.sum(at => sizes[at]) == fewest_moved(shuffle, sizes)
}

// A piece's rank in the earlier edit, if it was there, and in the latest one.
data Ranks { was: Small?, now: Small }

test "shots and their flashbacks are shuffled, and each is traced to its own place" (
  drawn: [(Small, Small, Ranks); 4],
) {
  var ranked = List<(Piece, Ranks)>()
  for at, (now, first, ranks) in drawn {
    ranked.push((Piece("{at}", Span { first, last: first + 9 }), ranks))
    ranked.push((Piece("{at}", Span { first: 0, last: 99 }), Ranks { was: 2 * at + 1, now }))
  }

  earlier = ranked
    .filter_map(((piece, ranks)) => (piece, try ranks.was))
    .sorted_by(each => each.1)
    .map(each => each.0)
  cut = ranked.sorted_by(each => each.1.now).map(each => each.0)
  found = moves(earlier, cut)
  for each in found { expect earlier[each.was] == cut[each.now] }
  unlisted = cut.filter(piece => not found.any(each => cut[each.now] == piece))
  expect unlisted.filter(piece => piece.span.count() == 100).map(piece => piece.shot).is_sorted()
}

// A piece as each edit has it, if it does, and its rank in the latest one.
data History { was: Piece?, now: Piece?, rank: Small }

// Only the pieces that are kept can overlap. Each of the others is a shot of its own.
type Fate = kept(Shot) | trimmed(Small) | dropped | added

fn history_of(fate: Fate, name: Str, span: Span, rank: Small) -> History {
  piece = Piece(if fate is :kept(shot) { shot.name } else { name }, span)
  match fate {
    :kept(_) => History { was: piece, now: piece, rank }
    :trimmed(count) => History { was: Piece(name, span.widened(count)), now: piece, rank }
    :dropped => History { was: piece, now: none, rank }
    :added => History { was: none, now: piece, rank }
  }
}

// Returns the most frames that any choice of the `latest` pieces has in the `earlier` order.
fn most_in_order(earlier: [History], latest: [History]) -> Int {
  first = latest.first() else return 0
  without = most_in_order(earlier, latest[1..])
  at = earlier.find_where(each => each.was == first.was) else return without
  max(without, first.frames() + most_in_order(earlier[at + 1..], latest[1..]))
}

// How many frames the piece has in both edits.
fn History.frames(self) -> Int {
  if @was is not none and @now is some(piece) { piece.span.count() } else { 0 }
}

// Returns the old form of each piece that's in both edits, unless its index is `listed`.
fn unlisted(edit_order: [History], listed: [Int]) -> List<Piece?> {
  List
    .filled_by(edit_order.size, at => at)
    .filter(at => edit_order[at].frames() > 0 and not listed.has(at))
    .map(at => edit_order[at].was)
}

test "reordering overlapping pieces moves the fewest frames, whatever becomes of other shots" (
  drawn: [(Shot, Small, Small, Small); 6],
  others: [(Fate, Small, Small, Small)?; 3],
) {
  // With few frames to choose from, identical pieces are common.
  limit = each(2, 10)
  var all = drawn.map(((shot, first, extra, rank)) => {
    span = Span { first: first % limit, last: first % limit + extra % limit }
    history_of(:kept(shot), "", span, rank)
  })

  for at, other in others {
    (fate, last, place, rank) = other else continue
    all.insert(min(place, all.size), history_of(fate, "{at}", Span { first: 0, last }, rank))
  }

  earlier = all.filter(each => each.was is not none)
  latest = all.filter(each => each.now is not none).sorted_by(each => each.rank)
  found = moves(earlier.filter_map(each => each.was), latest.filter_map(each => each.now))
  for each in found { expect earlier[each.was].was == latest[each.now].was }
  expect unlisted(latest, found.map(each => each.now))
    == unlisted(earlier, found.map(each => each.was))
  expect found.sum(each => latest[each.now].frames())
    == latest.sum(each => each.frames()) - most_in_order(earlier, latest)
}

test "extending pieces, and adding flashbacks and new shots, moves nothing" (
  drawn: List<(Shot, Small, Small, Small)>,
  added: List<(Small, Small, Small)>,
) {
  earlier =
    drawn.map(((shot, first, extra, _)) => Piece(shot.name, Span { first, last: first + extra }))
  var cut = drawn.map(((shot, first, extra, more)) => {
    Piece(shot.name, Span { first: first - more / 3, last: first + extra + more % 3 })
  })

  for (source, trimmed, place) in added {
    shown = earlier.get(source) else Piece("new", Span { first: 0, last: 9 })
    span = Span { first: min(shown.span.first + trimmed, shown.span.last), last: shown.span.last }
    cut.insert(min(place, cut.size), Piece(shown.name, span))
  }

  expect moves(earlier, cut).is_empty()
}

// An old piece, and how many of its frames are trimmed at each end.
data Trim { shot: Shot, first: Small, extra: Small, head: Small, tail: Small }

fn Trim.now(self) -> Piece {
  Piece(@shot.name, Span { first: @first, last: @first + @extra })
}

fn Trim.was(self) -> Piece {
  Piece(@shot.name, Span { first: @first - @head, last: @first + @extra + @tail })
}

// An added piece repeats part of a range that's still shown, or with no `source`, is a new shot.
data Addition { source: u8?, head: Small, tail: Small, place: u8 }

fn with_additions(kept: [Piece], added: [Addition]) -> List<Piece> {
  shown = Shot.all.flat_map(shot => {
    own = kept.filter(piece => piece.shot == shot.name).map(piece => piece.span)
    FrameSet.of(own).spans.map(span => Piece(shot.name, span))
  })

  var cut = copy kept
  for each in added {
    source = each.source.map(at => shown[Int(at) % shown.size]) else pieces("new")[0]
    first = min(source.span.first + each.head, source.span.last)
    span = Span { first, last: max(first, source.span.last - each.tail) }
    cut.insert(Int(each.place) % (cut.size + 1), Piece(source.name, span))
  }

  cut
}

type Trims = List<Trim> where 1 <= it.size <= 12
type Additions = List<Addition> where it.size <= 8

test "trimming pieces, and adding flashbacks and new shots, moves nothing" (
  drawn: Trims,
  added: Additions,
) {
  earlier = drawn.map(each => each.was())
  cut = with_additions(drawn.map(each => each.now()), added)
  expect moves(earlier, cut).is_empty()

  // That doesn't change if a shot is dropped, and two others swap places elsewhere.
  expect moves(earlier + pieces("dropped x y:1-9"), cut + pieces("y:1-9 x"))
    == [Move { now: cut.size, was: earlier.size + 2 }]
}

test "frames are repeats from their second showing on" {
  expect repeats(pieces("a:10-20 b a:21-30 a:1-12 a:5-5")).map(each => "{each.now} {each.span}")
    == ["3 10-12", "4 5"]
}
