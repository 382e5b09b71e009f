// A slow model of --changes. It compares the usual reports of two edits, as they're printed, one
// frame at a time. It shares no function with the program, and has to stay that way.
import ../../episode { Department }
import ./model { Clip, Drawing, Episode, Fate, Name }

// A line of work in a usual report.
pub data Line {
  fate: Fate,
  department: Text,
  artist: Text,
  name: Name,
  frames: List<Int>,
  note: Text,
}

// `drawn` has the latest edit and today's tracker, and `earlier` has the previous edit.
pub data Recut { drawn: Episode, earlier: Episode, before: List<Line>, now: List<Line> }

pub const measures: List<Text> = ["owed", "to stop", "wasted"]

fn Line.measure(self) -> Text {
  if @fate is :stop { "to stop" } else if @fate is :wasted { "wasted" } else { "owed" }
}

fn artist_rank(artist: Str) -> (Bool, Text) { (artist == "(unassigned)", artist) }

fn Recut.drawing(self, line: Line, frame: Int) -> Drawing {
  if line.fate is :new_work { return Drawing { shot: line.name, frame } }
  @drawn.in_tracker(line.name, frame)
}

// What a line says of one of its frames, leaving out all that makes no difference.
fn Recut.gist(self, line: Line, frame: Int) -> (Text, Drawing) {
  who = if line.fate is :stop { "{line.artist} {line.name.name}" } else { "" }
  ("{line.measure()} {line.department} {who}", @drawing(line, frame))
}

// Returns the measure's lines in the order of the report, with only the frames that `others` lack.
fn Recut.changed(self, measure: Str, lines: [Line], others: [Line]) -> List<Line> {
  said = Set.of(others.flat_map(line => line.frames.map(frame => @gist(line, frame))))
  lines
    .filter(line => line.measure() == measure)
    .map(line => Line {
      ..line,
      frames: line.frames.filter(frame => not said.has(@gist(line, frame))),
    })
    .sorted_by(
      line => (
        Department.all.find_where(each => each.name == line.department) else panic("a department"),
        artist_rank(line.artist),
        line.fate is :scheduled,
      )
    )
}

// Splits frames wherever one is missing or the note changes.
fn runs_of(frames: [Int], note: fn(Int) -> Text) -> List<List<Int>> {
  var runs = List<List<Int>>()
  for frame in frames {
    if not frames.has(frame - 1) or note(frame - 1) != note(frame) { runs.push([]) }
    runs[runs.size - 1].push(frame)
  }

  runs
}

fn range_of(run: [Int]) -> Text {
  (first, last) = (run[0], run[run.size - 1])
  if run.size == 1 { "{first}" } else if first < 0 { "{first} to {last}" } else { "{first}-{last}" }
}

fn Line.cells(self, run: [Int], note: Str) -> List<Text> {
  [@department, @artist, @name.name, range_of(run), "{run.size}", note]
}

fn Recut.note_on(self, line: Line, run: [Int]) -> Text {
  if line.fate is not :new_work { return line.note }
  var places = List<Text>()
  for clip in @drawn.linked_clips() {
    numbers = run.filter_map(frame => {
      @drawn.number_in_piece(clip, @drawing(line, frame), @drawn.owed_spare())
    })

    if numbers.size > 0 { places.push_unique("{clip.name.name} {range_of(numbers)}") }
  }

  line.note.cut_text(", for ").0 + if places.is_empty() { "" } else { ", for {places.join(", ")}" }
}

pub fn Recut.newly(self, measure: Str) -> List<List<Text>> {
  @changed(measure, @now, @before).flat_map(line => {
    runs_of(line.frames, _ => "").map(run => line.cells(run, @note_on(line, run)))
  })
}

fn Recut.has_now(self, shot: Name) -> Bool {
  @drawn.cut.any(clip => @drawn.in_edit(clip.name, 0).shot == shot)
}

pub fn Recut.had_before(self, shot: Name) -> Bool {
  @earlier.cut.any(clip => @drawn.in_tracker(@earlier.in_edit(clip.name, 0).shot, 0).shot == shot)
}

// Whether the previous edit had a piece of the shot that the tracker has under this name.
pub fn Recut.had_tracked(self, name: Name) -> Bool { @had_before(@drawn.in_tracker(name, 0).shot) }

pub fn Recut.no_longer_canceled(self) -> List<Text> {
  var names = List<Text>()
  for row in @drawn.rows {
    name = row?.clip.name else continue
    if @has_now(@drawn.in_tracker(name, 0).shot) and not @had_tracked(name) {
      names.push_unique(name.name)
    }
  }

  names
}

fn Recut.standing(self, drawing: Drawing) -> Text {
  if @drawn.shows(drawing, 0) { return "in the edit" }
  if @drawn.shows(drawing, @drawn.spare) { return "spare" }
  if @has_now(drawing.shot) { "not in the edit" } else { "shot canceled" }
}

pub fn Recut.no_longer(self, measure: Str) -> List<List<Text>> {
  @changed(measure, @before, @now).flat_map(line => {
    runs_of(line.frames, frame => @standing(@drawing(line, frame)))
      .map(run => line.cells(run, @standing(@drawing(line, run[0]))))
  })
}

pub fn Recut.note_on_move(self, clip: Clip) -> Text {
  is_owed = @changed("owed", @now, @before).any(line => line.frames.any(frame => {
    @drawn.number_in_piece(clip, @drawing(line, frame), @drawn.owed_spare()) is not none
  }))

  if is_owed { "has newly owed frames" } else { "merely moved" }
}

fn sum_of(rows: [List<Text>], department: Str, artist: Str?) -> Int {
  rows
    .filter(cells => cells[0] == department and (artist is none or artist == cells[1]))
    .sum(cells => cells[4].to_int() else panic("a count"))
}

fn frames_on(lines: [Line], department: Str, measure: Str) -> Int {
  lines
    .filter(line => line.department == department and line.measure() == measure)
    .sum(line => line.frames.size)
}

pub fn Recut.by_department(self) -> List<Text> {
  listed = measures.map(measure => (measure, @newly(measure), @no_longer(measure)))
  Department.all.flat_map(department => listed.map(((measure, newly, no_longer)) => {
    name = department.name
    "{name} {measure} {frames_on(@before, name, measure)} {sum_of(newly, name, none)} "
      + "{sum_of(no_longer, name, none)} {frames_on(@now, name, measure)}"
  }))
}

pub fn Recut.by_artist(self) -> List<Text> {
  listed = measures.map(measure => (measure, @newly(measure), @no_longer(measure)))
  var rows = List<Text>()
  for department in Department.all {
    for artist in ["ana", "bo", "(unassigned)"] {
      for (measure, newly, no_longer) in listed {
        more = sum_of(newly, department.name, artist)
        fewer = sum_of(no_longer, department.name, artist)
        if more + fewer > 0 {
          rows.push("{department.name} {artist} {measure} {more} {fewer}")
        }
      }
    }
  }

  rows
}
