// A slow model of the whole report, which looks at one frame at a time. It shares no function with
// the program, and has to stay that way.
import ../../episode { Department, Status }

// There are few names and frames, so that pieces, rows and links often meet.
pub type Name = a | b | c | d
pub type Artist = ana | bo
pub type Start = Int where 0 <= it <= 9
pub type Extra = Int where 0 <= it <= 6
pub type Offset = Int where -3 <= it <= 3
pub type Spare = Int where 0 <= it <= 2

// No chain of links and spare frames goes beyond these.
const lowest = -15
const highest = 30

pub data Clip { name: Name, first: Start, extra: Extra }
pub data Row { clip: Clip, department: Department, artist: Artist?, status: Status }
pub data Link { source: Name, offset: Offset, is_other: Bool }
pub type Cut = List<Clip> where 1 <= it.size <= 6

pub data Episode {
  cut: Cut,
  rows: [Row?; 14],
  links: [Link?; 4],  // one for each name
  spare: Spare,
  are_owed: Bool,
}

// A previous edit, with the links as they stood for it.
pub data Previous { cut: Cut, links: [Link?; 4] }

// A row of an edit that's worked out from a drawn one, so its frames may be beyond a Clip's.
pub data EditRow { name: Name, first: Int, last: Int }

// A frame, in the name and numbers that its links lead to.
pub data Drawing { shot: Name, frame: Int }

fn Clip.last(self) -> Int { @first + @extra }

fn Row.who(self) -> Text { @artist?.name else "(unassigned)" }

fn Episode.tracker(self) -> List<Row> { @rows.filter_map(row => row) }

// Only a link to an earlier name holds outside the edit, so there's never a circle to refuse.
fn Link.holds_elsewhere(self, name: Name) -> Bool { not @is_other and Int(@source) < Int(name) }

pub fn Episode.in_tracker(self, name: Name, frame: Int) -> Drawing {
  if @links[Int(name)] is some(link) and link.holds_elsewhere(name) {
    return @in_tracker(link.source, frame + link.offset)
  }

  Drawing { shot: name, frame }
}

pub fn Episode.in_edit(self, name: Name, frame: Int) -> Drawing {
  link = @links[Int(name)] else return Drawing { shot: name, frame }
  @in_tracker(link.source, frame + link.offset)
}

pub fn Episode.edit_file(self) -> Text {
  "shot,first,last\n" + @cut.map(clip => "{clip.name.name},{clip.first},{clip.last()}\n").join("")
}

// The same edit, as it was written before any shot took another's name.
pub fn Episode.before_renumbering(self) -> List<EditRow> {
  @cut.map(clip => {
    if @links[Int(clip.name)] is some(link) and not link.holds_elsewhere(clip.name) {
      EditRow {
        name: link.source,
        first: clip.first + link.offset,
        last: clip.last() + link.offset,
      }
    } else {
      EditRow { name: clip.name, first: clip.first, last: clip.last() }
    }
  })
}

// Puts the pieces in order of their ranks. Those that tie are reversed, so that they move too.
pub fn Episode.shuffled(self, ranks: [u8]) -> Episode {
  places = List.filled_by(@cut.size, at => at).sorted_by(at => (ranks[at], -at))
  Episode { ..self, cut: places.map(at => @cut[at]) }
}

pub fn Episode.as_of(self, previous: Previous) -> Episode {
  Episode { ..self, cut: previous.cut, links: previous.links }
}

// The edit of `version`, in the names and numbers of the drawings that it shows today.
pub fn Episode.unlinked_file(self, version: Episode) -> Text {
  var text = "shot,first,last\n"
  for clip in version.cut {
    source = version.in_edit(clip.name, clip.first)
    first = @in_tracker(source.shot, source.frame)
    text.add("{first.shot.name},{first.frame},{first.frame + clip.extra}\n")
  }

  text
}

// Keeps only the links that apply to the tracker.
pub fn Episode.without_other_links(self) -> Episode {
  var links = @links
  for name in Name.all {
    if links[Int(name)] is some(link) and not link.holds_elsewhere(name) { links[Int(name)] = none }
  }

  Episode { ..self, links }
}

// Whether a link marked `other` gives the name another source or offset.
pub fn Episode.is_renumbered(self, name: Name) -> Bool {
  link = @links[Int(name)] else return false
  not link.holds_elsewhere(name) and (link.source != name or link.offset != 0)
}

pub fn Episode.tracker_file(self) -> Text {
  var text = "shot,first,last,department,artist,status\n"
  for row in @tracker() {
    text.add("{row.clip.name.name},{row.clip.first},{row.clip.last()},")
    text.add("{row.department.name},{row.artist?.name else ""},{row.status.name}\n")
  }

  text
}

fn Episode.elsewhere(self, name: Name, link: Link) -> Text {
  is_used = @tracker().any(row => row.clip.name == name) or @links.any(each => each?.source == name)
  if not link.holds_elsewhere(name) { "other" } else if is_used { "same" } else { "" }
}

pub fn Episode.links_file(self) -> Text {
  var text = "shot,source,offset,elsewhere\n"
  for name in Name.all {
    link = @links[Int(name)] else continue
    text.add("{name.name},{link.source.name},{link.offset},{@elsewhere(name, link)}\n")
  }

  text
}

// Returns the names in the links to warn of, each with its line.
pub fn Episode.unknown_names(self, previous: [Name]) -> List<(Int, Name)> {
  used = @cut.map(clip => clip.name) + previous + @tracker().map(row => row.clip.name)
  rows = Name.all.filter_map(name => (name, try @links[Int(name)]))
  var found = List<(Int, Name)>()
  for at, (shot, link) in rows {
    others = rows[..at] + rows[at + 1..]
    known = used + others.map(row => row.0) + others.map(row => row.1.source)
    if not known.has(shot) { found.push((at + 2, shot)) }
    if @elsewhere(shot, link) == "same" and not known.has(link.source) {
      found.push((at + 2, link.source))
    }
  }

  found
}

pub fn Episode.options(self) -> Text {
  "--handles {@spare}" + if @are_owed { " --owe-handles" } else { "" }
}

// Returns the piece's own number for a drawing that's at most `reach` frames beyond its ends.
pub fn Episode.number_in_piece(self, clip: Clip, drawing: Drawing, reach: Int) -> Int? {
  for frame in clip.first - reach..=clip.last() + reach {
    if @in_edit(clip.name, frame) == drawing { return frame }
  }

  none
}

pub fn Episode.shows(self, drawing: Drawing, reach: Int) -> Bool {
  @cut.any(clip => @number_in_piece(clip, drawing, reach) is not none)
}

pub fn Episode.owed_spare(self) -> Int {
  if @are_owed { @spare } else { 0 }
}

// Returns the department's rows that have the drawing, each with its own number for it.
fn Episode.rows_with(self, department: Department, drawing: Drawing) -> List<(Row, Int)> {
  var found = List<(Row, Int)>()
  for drawn in @rows {
    row = drawn else continue
    if row.department != department { continue }
    for frame in row.clip.first..=row.clip.last() {
      if @in_tracker(row.clip.name, frame) == drawing { found.push((row, frame)) }
    }
  }

  found
}

fn Episode.canceled(self) -> List<Name> {
  Name.all.filter(shot => {
    @tracker().any(row => @in_tracker(row.clip.name, 0).shot == shot)
      and @cut.all(clip => @in_edit(clip.name, 0).shot != shot)
  })
}

fn Episode.canceled_names(self) -> List<Name> {
  Name.all.filter(name => {
    @tracker().any(row => row.clip.name == name) and @canceled().has(@in_tracker(name, 0).shot)
  })
}

pub fn Episode.canceled_lines(self) -> List<Text> {
  @canceled_names().map(each => {
    if @cut.all(clip => clip.name != each) { return "{each.name}" }
    "{each.name} (in the tracker; the edit's {each.name} is another shot)"
  })
}

// These are in the order of the columns of totals.
pub type Fate = finished | new_work | scheduled | stop | wasted

// What the report has to say of one frame. New work has no artist or note here.
pub data Entry {
  fate: Fate,
  department: Text,
  artist: Text = "",
  name: Text,
  frame: Int,
  note: Text = "",
}

pub fn Entry.text(self) -> Text {
  "{@fate.name} {@department} {@artist} {@name} {@frame} {@note}"
}

fn under_row(fate: Fate, held: (Row, Int), note: Str) -> Entry {
  (row, frame) = held
  department = row.department.name
  Entry { fate, department, artist: row.who(), name: row.clip.name.name, frame, note }
}

fn first_of_each_artist_and_name(rows: [(Row, Int)]) -> List<(Row, Int)> {
  rows.group_by(held => (held.0.who(), held.0.clip.name)).map((_, alike) => alike[0])
}

fn Episode.entries_for(self, department: Department, drawing: Drawing) -> List<Entry> {
  rows = @rows_with(department, drawing)
  done = rows.filter(held => held.0.status is :finished)
  retakes = rows.filter(held => held.0.status is :retake)
  open = first_of_each_artist_and_name(
    retakes
      + rows.filter(held => held.0.status is :ongoing)
      + rows.filter(held => held.0.status is :planned)
  )
  if not @shows(drawing, @spare) {
    if rows.is_empty() { return [] }
    note = if @canceled().has(drawing.shot) { "shot canceled" } else { "not in the edit" }
    return done.first_items(1).map(held => under_row(:wasted, held, note))
      + open.map(held => under_row(:stop, held, note))
  }

  is_done = done.size > 0 and retakes.is_empty()
  var entries = List<Entry>()
  for held in open {
    if is_done {
      entries.push(under_row(:stop, held, "already finished"))
    } else if held.0.who() != open[0].0.who() or held.0.clip.name != open[0].0.clip.name {
      entries.push(under_row(:stop, held, "scheduled twice"))
    }
  }

  if not @shows(drawing, @owed_spare()) { return entries }
  if not is_done and open.first() is some(held) {
    return entries + [under_row(:scheduled, held, held.0.status.name)]
  }

  fate = if is_done { Fate.finished } else { Fate.new_work }
  entries
    + [Entry { fate, department: department.name, name: drawing.shot.name, frame: drawing.frame }]
}

pub fn Episode.entries(self) -> List<Entry> {
  var entries = List<Entry>()
  for department in Department.all {
    for shot in Name.all {
      for frame in lowest..=highest {
        entries.append(@entries_for(department, Drawing { shot, frame }))
      }
    }
  }

  entries
}

// Returns the piece, name and frame of each showing of a drawing but its first.
pub fn Episode.repeats(self) -> List<Text> {
  var shown = Set<Drawing>(), repeats = List<Text>()
  for at, clip in @cut {
    for frame in clip.first..=clip.last() {
      if not shown.add(@in_edit(clip.name, frame)) {
        repeats.push("{at + 1} {clip.name.name} {frame}")
      }
    }
  }

  repeats
}

// Whether the piece needs a frame that some department has no row for.
pub fn Episode.has_new_work(self, clip: Clip) -> Bool {
  for frame in clip.first - @owed_spare()..=clip.last() + @owed_spare() {
    drawing = @in_edit(clip.name, frame)
    if Department.all.any(department => @rows_with(department, drawing).is_empty()) { return true }
  }

  false
}

// Gives every department the first four rows, since few pieces would have no new work otherwise.
pub fn Episode.tracked_alike(self) -> Episode {
  var rows = @rows
  for at in 0..12 {
    rows[at] = @rows[at % 4].map(row => Row { ..row, department: Department.all[at / 4] })
  }

  Episode { ..self, rows }
}

pub fn Episode.linked_clips(self) -> List<Clip> {
  @cut.filter(clip => @in_edit(clip.name, 0) != Drawing { shot: clip.name, frame: 0 })
}

// Returns the names and numbers that linked pieces have for some frames of `shot`.
pub fn Episode.other_names(self, shot: Name, frames: [Int]) -> Set<Text> {
  Set.of(@linked_clips().flat_map(clip => frames.filter_map(frame => {
    "{clip.name.name} {try @number_in_piece(clip, Drawing { shot, frame }, @owed_spare())}"
  })))
}
