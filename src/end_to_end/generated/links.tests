// The warnings and refusals that links lead to, on generated episodes.
import server/scenarios { CommandResult, write_file }
import ../../main { with_command }
import ../outputs { unclear_name }
import ./model { Clip, Cut, Episode, Link, Previous, Row }
import ./runs { report_for, report_since, run_for, warnings_for, write_files }

// With so few pieces and rows, a link often has a name that nothing else does.
test "a link's unknown names are warned of after either report" (
  clips: [Clip; 2],
  row: Row?,
  links: [Link?; 4],
  previous_links: [Link?; 4],
) with scenarios {
  with_command(() => {
    drawn = Episode { cut: [clips[0]], rows: [row; 14], links, spare: 0, are_owed: false }
    earlier = drawn.as_of(Previous { cut: [clips[1]], links: previous_links })
    _ = report_for(drawn)
    _ = report_since(drawn, earlier)
    _ = report_since(drawn, earlier, "--changes")
  })
}

test "a previous edit needs its links exactly when it has a renumbered name" (
  drawn: Episode,
  cut: Cut,
) with scenarios {
  with_command(() => {
    earlier = drawn.as_of(Previous { cut, links: [none; 4] })
    write_files(drawn)
    write_file("old.csv", earlier.edit_file())
    result = run_for(drawn, "--previous old.csv")
    if cut.find_where(clip => drawn.is_renumbered(clip.name)) is some(at) {
      expect result == unclear_name("old.csv:{at + 2}", cut[at].name.name)
    } else {
      expect result == CommandResult {
        stdout: report_since(drawn, earlier),
        stderr: warnings_for(drawn, cut.map(clip => clip.name)),
      }
    }
  })
}
