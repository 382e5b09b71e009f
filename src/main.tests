// Runs the real main on a simulated machine. The other tests that do so are in end_to_end/.
import server/scenarios { CommandResult, run_command, write_file }

const example_edit: [u8] = embed "../example/edit.csv"
const example_tracker: [u8] = embed "../example/tracker.csv"
const example_links: [u8] = embed "../example/links.csv"
const example_report: [u8] = embed "../example/report.txt"
const example_previous: [u8] = embed "../example/previous.csv"
const example_changes: [u8] = embed "../example/changes.txt"

// Runs `scene` on a machine that has the command, and no files yet.
pub fn with_command(scene: fn()) { scenarios.run(main, autostart: false, scene) }

test "the example's report" with scenarios {
  with_command(() => {
    write_file("edit.csv", example_edit)
    write_file("tracker.csv", example_tracker)
    write_file("links.csv", example_links)
    result = run_command("edit.csv tracker.csv --links links.csv")
    expect result == CommandResult { stdout: example_report.utf8_lossy() }
    write_file("previous.csv", example_previous)
    expect run_command("edit.csv tracker.csv --links links.csv --previous previous.csv --changes")
      == CommandResult { stdout: example_changes.utf8_lossy() }
  })
}
