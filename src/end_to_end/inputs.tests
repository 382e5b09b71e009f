// Writes the command's files on the simulated machine. Each writer adds its file's headings.
import server/scenarios { write_file }
import ../episode { Department }
import ../main { with_command }

pub const tracker_headings = "shot,department,artist,first,last,status\n"

// These options name the files that are written below.
pub const linked = "--links links.csv --handles 0"
pub const with_previous = "--previous old.csv --previous-links old-links.csv"

pub fn write_edit(rows: Str) { write_file("edit.csv", "shot,first,last\n{rows}") }

pub fn write_previous(rows: Str) { write_file("old.csv", "shot,first,last\n{rows}") }

pub fn write_links(rows: Str) {
  write_file("links.csv", "shot,source,offset,elsewhere\n{rows}")
}

pub fn write_previous_links(rows: Str) {
  write_file("old-links.csv", "shot,source,offset,elsewhere\n{rows}")
}

// Runs `scene` with these rows in edit.csv and tracker.csv.
pub fn with_files(cut: Str, tracker: Str, scene: fn()) {
  with_command(() => {
    write_edit(cut)
    write_file("tracker.csv", tracker_headings + tracker)
    scene()
  })
}

// Returns tracker rows in which Ana has finished shots such as "a b:20" in every department. They
// run from frame 1 to the number after the colon, or else to 100. The last row has no newline.
pub fn finished_rows(shots: Str) -> Text {
  var rows = List<Text>()
  for word in shots.words() {
    (shot, last) = word.cut(':')
    for department in Department.all {
      rows.push("{shot},{department.name},Ana,1,{last else "100"},finished")
    }
  }

  rows.join("\n")
}

pub const three_shots = finished_rows("s010:40 s020:30 s030:20")

// The tracker's s030 has gone to the front, and all three shots have been renumbered.
pub fn with_renumbering(scene: fn()) {
  with_files("s010,1,20\ns020,1,40\ns030,1,30", three_shots, () => {
    write_links("s010,s030,0,other\ns020,s010,0,other\ns030,s020,0,other")
    scene()
  })
}
