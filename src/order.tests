// Reads pieces such as "a b:1-50". A shot with no range has frames 1 to 100.
fn pieces(text: Str) -> List<Piece> {
  text.words().map(word => {
    (name, range) = word.cut(':')
    (first, last) = (range else "1-100").cut('-')
    Piece(name, Span {
      first: first.to_int() else panic("a number"),
      last: last?.to_int() else panic("a number"),
    })
  })
}

fn moved(earlier: Str, cut: Str) -> Text {
  moves(pieces(earlier), pieces(cut)).map(each => "{each.was}>{each.now}").join(" ")
}

test "only the piece that moved is listed, and not those that it pushed along" {
  expect moved("a b c d", "d a b c") == "3>0"
  expect moved("a b c d", "b c d a") == "0>3"
  expect moved("a b c d", "x a:1-20 c:50-150 d") == ""
  expect moved("a b a c", "a b c a:1-90") == "2>3"
}

test "a split is no move, until its pieces change places" {
  expect moved("a b", "a:1-50 x a:51-100 b") == ""
  expect moved("a b", "a:1-60 a:55-100 b") == ""
  expect moved("a b", "a:1-50 b a:51-100") == "0>2"
  expect moved("a b", "a:41-100 a:1-40 b") == "0>1"
}

test "a few frames in common don't hide a move" {
  expect moved("a:1-50 b a:51-100", "a:50-100 b a:1-51") == "2>0 0>2"
  expect moved("a b", "a:50-100 a:1-50 b") == "0>1"
  expect moved("a b c a:1-5", "b c a") == "0>2"
}

test "cutting away a little later is no move" {
  expect moved("a:1-50 b:1-5 a:51-100", "a:1-60 b:1-5 a:61-100") == ""
}

test "reuse is no move" {
  expect moved("a b c", "c a b c a") == ""
  expect moved("a b:1-5", "a b:1-5 a:1-30 a:31-60 a:61-90") == ""
  expect moved("a:1-50 a:51-100 b", "a b a:60-70 a:10-20") == ""
}

test "an old place is given to the piece that had it, and not to its flashback too" {
  expect moved("a b c d", "d a b d:1-10 c") == "3>0"
  expect moved("a b c d e a:1-10", "b a:1-10 c d a e") == "5>1 0>4"
  expect moved("a:1-50 b a:51-100", "a:50-100 a:1-40 b") == "2>0"
  expect moved("a b:1-200 c a:1-5", "b:1-200 a c a") == "0>1"
  expect moved("a b c a:1-5", "b a:1-5 c") == "3>1"
}

test "a shot counts for all its frames, though its pieces are joined or overlap" {
  expect moved("a:1-50 x a:51-100 b:1-20", "a b:1-20 a:60-90") == ""
  expect moved("a b:1-20", "a:1-50 a:50-100 b:1-20 a:60-90") == ""
  expect moved("a:1-50 a:51-100 b:1-60", "b:1-60 a") == "2>0"
}

test "a piece that's put beside another with its frames has moved" {
  expect moved("a b c a:1-60", "b c a a:1-60") == "0>2"
  expect moved("a b c a:1-30 a:61-90", "b c a a:1-30 a:61-90") == "0>2"
  expect moved("a b c a:1-20 a:81-100", "b c a a:1-20 a:81-100") == "0>2"
  expect moved("a b:1-200 a", "a a b:1-200") == "2>1"
  expect moved("a:1-50 a:41-70 a:51-90", "a:1-50 a:51-90 a:41-70") == "1>2"
}

test "a glimpse in a shot's old place doesn't hide its move" {
  expect moved("a b c", "a:1-10 b c a") == "0>3"
  expect moved("a b c", "a:1-10 b c a a") == "0>3"
  expect moved("a b:1-200", "a:41-100 a:1-40 b:1-200 a:1-40") == "0>1"
}

test "frames are repeats from their second showing on" {
  expect repeats(pieces("a:10-20 b a:21-30 a:1-12 a:5-5")).map(each => "{each.now} {each.span}")
    == ["3 10-12", "4 5"]
}

type Shot = a | b | c
type Small = Int where 0 <= it <= 9
type Fate = kept | trimmed | dropped | added

// A generated piece, and what a recut may do to it. Each test uses the fields that it's about.
data Drawn {
  shot: Shot,
  first: Small,
  extra: Small,  // how many frames follow the first
  head: Small,   // how many it gains or loses at its head
  tail: Small,   // and at its tail
  rank: Small,   // where a shuffle puts it
  fate: Fate,
}

fn Drawn.span(self) -> Span { Span { first: @first, last: @first + @extra } }

fn Drawn.piece(self) -> Piece { Piece(@shot.name, @span()) }

fn Drawn.extended(self, piece: Piece) -> Piece {
  Piece(piece.name, Span { first: piece.span.first - @head, last: piece.span.last + @tail })
}

fn indexes(count: Int) -> List<Int> { List.filled_by(count, at => at) }

// Returns the old index of each piece, in their new order.
fn shuffle_of(drawn: [Drawn]) -> List<Int> { indexes(drawn.size).sorted_by(at => drawn[at].rank) }

// Tries every choice of the pieces that stay in place.
fn fewest_moved(shuffle: [Int], sizes: [Int]) -> Int {
  var fewest = sizes.sum()
  for mask in 0..(1 << shuffle.size) {
    staying = shuffle.filter(at => (mask >> at) % 2 == 1)
    others = shuffle.filter(at => not staying.has(at))
    if staying.is_sorted() { fewest = min(fewest, others.sum(at => sizes[at])) }
  }

  fewest
}

// Checks that the moves explain a shuffle of `unshuffled`, with as few of its frames as any could.
fn expect_fewest(found: [Move], shuffle: [Int], unshuffled: [Piece]) {
  sizes = unshuffled.map(piece => piece.span.last - piece.span.first + 1)
  listed = found.map(each => shuffle[each.now])
  expect shuffle.filter(at => not listed.has(at)).is_sorted()
  expect listed.sum(at => sizes[at]) == fewest_moved(shuffle, sizes)
}

test "a shuffle moves as few frames as can explain it" (drawn: [Drawn; 6]) {
  earlier = List.filled_by(6, at => Piece("{at}", drawn[at].span()))
  shuffle = shuffle_of(drawn)
  found = moves(earlier, shuffle.map(at => earlier[at]))
  expect found.all(each => each.was == shuffle[each.now])
  expect_fewest(found, shuffle, earlier)
}

// Each piece is split in two, and the halves may be trimmed where they met.
test "a shuffle of split pieces moves as few frames as can explain it" (
  drawn: [Drawn; 6],
  is_from_tracker: Bool,
) {
  halves = List.filled_by(6, at => {
    half = drawn[at]
    first = if at % 2 == 0 { -half.extra } else { 1 + half.head }
    Piece("{at / 2}", Span { first, last: first + half.extra })
  })

  wholes = List.filled_by(3, at => Piece("{at}", Span { first: -9, last: 19 }))
  tracker = wholes.map(piece => Work { piece, department: :color, artist: "", status: :planned })
  shuffle = shuffle_of(drawn)
  earlier = if is_from_tracker { of_tracker(tracker) } else { wholes }
  found = moves(earlier, shuffle.map(at => halves[at]))
  expect found.all(each => each.was == shuffle[each.now] / 2)
  expect_fewest(found, shuffle, halves)
}

// Lays pieces end to end, with `per_shot` of them in each shot. They have thousands of frames, so
// that extending them by a few can't change which are fewest.
fn laid_out(drawn: [Drawn], per_shot: Int) -> List<Piece> {
  lengths = drawn.map(each => 1000 * (each.extra + 1))
  List.filled_by(drawn.size, at => {
    first = lengths[..at].sum()
    Piece("{at / per_shot}", Span { first, last: first + lengths[at] - 1 })
  })
}

// Returns each shot in one piece.
fn joined(split: [Piece]) -> List<Piece> {
  split.group_by(piece => piece.shot).map((shot, own) => {
    Piece(shot, Span { first: own[0].span.first, last: own[own.size - 1].span.last })
  })
}

test "the pieces that aren't listed are in their old order" (drawn: [Drawn; 6], was_split: Bool) {
  split = laid_out(drawn, 2)
  shuffle = shuffle_of(drawn)
  earlier = if was_split { split } else { joined(split) }
  found = moves(earlier, shuffle.map(at => drawn[at].extended(split[at])))
  listed = found.map(each => shuffle[each.now])
  expect shuffle.filter(at => not listed.has(at)).is_sorted()
  expect listed.is_empty() == shuffle.is_sorted()
  expect found.map(each => each.was) == listed.map(at => if was_split { at } else { at / 2 })
}

test "the fewest frames move, however a shot is cut into pieces" (
  drawn: [Drawn; 6],
  was_split: Bool,
) {
  split = laid_out(drawn, each(2, 3, 6))
  shuffle = shuffle_of(drawn)
  earlier = if was_split { split } else { joined(split) }
  found = moves(earlier, shuffle.map(at => drawn[at].extended(split[at])))
  expect_fewest(found, shuffle, split)
}

test "the fewest frames move when split shots are joined" (drawn: [Drawn; 8], cutaways: [Bool; 8]) {
  split = laid_out(drawn, 2)
  var earlier = List<Piece>()
  for at, piece in split {
    earlier.push(drawn[at].extended(piece))
    if cutaways[at] { earlier.push(Piece("dropped", piece.span)) }
  }

  wholes = joined(split)
  shuffle = shuffle_of(drawn[..wholes.size])
  found = moves(earlier, shuffle.map(at => wholes[at]))
  expect_fewest(found, shuffle, wholes)
}

// Returns the most frames that any choice of the `latest` pieces has in the `earlier` order. Unlike
// `fewest_moved`, it lets a piece come from any that's identical.
fn most_in_order(earlier: [Piece], latest: [Piece]) -> Int {
  first = latest.first() else return 0
  without = most_in_order(earlier, latest[1..])
  at = earlier.find(first) else return without
  max(without, first.span.count() + most_in_order(earlier[at + 1..], latest[1..]))
}

// Returns the pieces of `cut` that `other` has too, unless their index is `listed`.
fn unlisted(cut: [Piece], other: [Piece], listed: [Int]) -> List<Piece> {
  indexes(cut.size).filter(at => other.has(cut[at]) and not listed.has(at)).map(at => cut[at])
}

test "reordering overlapping pieces moves the fewest frames, whatever becomes of other shots" (
  drawn: [Drawn; 6],
  others: [Drawn?; 3],
  places: [Small; 3],
) {
  // With few frames to choose from, identical pieces are common.
  limit = each(2, 10)
  var all = drawn.map(each => {
    Drawn { ..each, first: each.first % limit, extra: each.extra % limit, fate: :kept }
  })

  for at, place in places {
    other = others[at] else continue
    all.insert(min(place, all.size), Drawn { ..other, first: 0 })
  }

  // Only the pieces that are kept can overlap. Each of the others is a shot of its own.
  shown = List.filled_by(all.size, at => {
    if all[at].fate is :kept { all[at].piece() } else { Piece("{at}", all[at].span()) }
  })

  old_order = indexes(all.size).filter(at => all[at].fate is not :added)
  unshuffled = old_order.map(at => shown[at])
  earlier = old_order.map(at => {
    if all[at].fate is :trimmed { all[at].extended(shown[at]) } else { shown[at] }
  })

  cut = shuffle_of(all).filter(at => all[at].fate is not :dropped).map(at => shown[at])
  found = moves(earlier, cut)
  for each in found { expect unshuffled[each.was] == cut[each.now] }
  staying = unlisted(cut, unshuffled, found.map(each => each.now))
  expect staying == unlisted(unshuffled, cut, found.map(each => each.was))
  in_both = cut.filter(piece => unshuffled.has(piece)).sum(piece => piece.span.count())
  expect found.sum(each => cut[each.now].span.count()) == in_both - most_in_order(unshuffled, cut)
}

fn in_rank_order(ranked: [(Piece, Int)]) -> List<Piece> {
  ranked.sorted_by(((_, rank)) => rank).map(((piece, _)) => piece)
}

// The shots were in order. A flashback with no old rank is new.
test "shots and their flashbacks are shuffled, and each is traced to its own place" (
  flashbacks: [Drawn; 4],
  old_ranks: [Small?; 4],
  shot_ranks: [Small; 4],
) {
  var was = List<(Piece, Int)>(), now = List<(Piece, Int)>()
  for at, drawn in flashbacks {
    flashback = Piece("{at}", drawn.span())
    whole = Piece("{at}", Span { first: 0, last: 99 })
    if old_ranks[at] is some(rank) { was.push((flashback, rank)) }
    was.push((whole, 2 * at + 1))
    now.push((flashback, drawn.rank))
    now.push((whole, shot_ranks[at]))
  }

  earlier = in_rank_order(was)
  cut = in_rank_order(now)
  found = moves(earlier, cut)
  for each in found { expect earlier[each.was] == cut[each.now] }
  staying = cut.filter(piece => not found.any(each => cut[each.now] == piece))
  expect staying.filter(piece => piece.span.count() == 100).map(piece => piece.shot).is_sorted()
}

test "an edit hasn't moved since itself, however its pieces overlap" (drawn: List<Drawn>) {
  cut = drawn.map(each => each.piece())
  expect moves(cut, cut).is_empty()
}

test "dropping and trimming pieces moves nothing" (drawn: List<Drawn>) {
  cut = drawn.filter(each => each.fate is not :dropped and each.head <= each.extra).map(each => {
    Piece(each.shot.name, Span { first: each.first + each.head, last: each.first + each.extra })
  })

  expect moves(drawn.map(each => each.piece()), cut).is_empty()
}

// Says where to add a piece. It repeats part of a range, or with no `source`, is a new shot.
data Addition { source: u8?, head: Small, tail: Small, place: u8 }

// `sources` are the ranges that may be repeated.
fn with_additions(kept: [Piece], sources: [Piece], added: [Addition]) -> List<Piece> {
  var cut = copy kept
  for each in added {
    source = if each.source is some(at) and not sources.is_empty() {
      sources[Int(at) % sources.size]
    } else {
      pieces("new")[0]
    }

    first = min(source.span.first + each.head, source.span.last)
    span = Span { first, last: max(first, source.span.last - each.tail) }
    cut.insert(Int(each.place) % (cut.size + 1), Piece(source.name, span))
  }

  cut
}

test "extending pieces, and adding flashbacks and new shots, moves nothing" (
  drawn: List<Drawn>,
  added: List<Addition>,
) {
  earlier = drawn.map(each => each.piece())
  extended = drawn.map(each => each.extended(each.piece()))
  expect moves(earlier, with_additions(extended, earlier, added)).is_empty()
}

// Returns the ranges of frames that an edit shows, joined wherever they touch.
fn ranges_shown(cut: [Piece]) -> List<Piece> {
  Shot.all.flat_map(shot => {
    own = cut.filter(piece => piece.shot == shot.name).map(piece => piece.span)
    FrameSet.of(own).spans.map(span => Piece(shot.name, span))
  })
}

type FewPieces = List<Drawn> where 1 <= it.size <= 12
type FewAdditions = List<Addition> where it.size <= 8

test "trimming pieces, and adding flashbacks and new shots, moves nothing" (
  drawn: FewPieces,
  added: FewAdditions,
) {
  earlier = drawn.map(each => each.extended(each.piece()))
  trimmed = drawn.map(each => each.piece())
  cut = with_additions(trimmed, ranges_shown(trimmed), added)
  expect moves(earlier, cut).is_empty()

  // That doesn't change if a shot is dropped, and two others swap places elsewhere.
  expect moves(earlier + pieces("dropped x y:1-9"), cut + pieces("y:1-9 x"))
    == [Move { now: cut.size, was: earlier.size + 2 }]
}
