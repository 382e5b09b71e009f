import cli
import io
import system
import ./input
import ./episode { Work }
import ./order
import ./pairing { Pairing }
import ./plan { HandleCount, Handles, Plan }
import ./report
import ./sheet

// Compares an episode's latest edit with the frames that each department has finished.
// EDIT is a CSV file with the columns shot, first and last, in running order.
// TRACKER is a CSV file with the columns shot, department, artist, first, last and status.
// The links are a CSV file with the columns shot, source and offset.
data Options {
  cut: cli.File,
  tracker: cli.File,
  links: cli.File?,          // where renamed, split and reused shots come from
  previous: cli.File?,       // the edit before this one, to see what moved
  handles: HandleCount = 8,  // the spare frames to keep at each end of a piece
  owe_handles: Bool,         // count missing spare frames as owed
}

Options is cli.Cli { cut as "EDIT", tracker as "TRACKER" }

type BadInput { message: Text }

fn load<T: Owned>(file: cli.File, parse: fn([u8]) -> T fails sheet.Problem) -> T {
  bytes = io.read(file.path()) catch e { fail BadInput { message: "{e.unquoted()}" } }
  parse(bytes) catch e {
    fail BadInput { message: "{file.text()}:{e.line}: {e.message}" }
  }
}

fn compare(options: Options) -> Text {
  var shots = input.Spellings()
  rows = load(options.tracker, bytes => input.parse_tracker(bytes, edit shots))
  pieces = load(options.cut, bytes => input.parse_edit(bytes, edit shots))
  pairing = if options.links is some(file) {
    load(file, bytes => Pairing(input.parse_links(bytes, edit shots), rows))
  } else {
    Pairing.unlinked()
  }

  tracker = rows.map(row => Work { ..row, piece: pairing.place_elsewhere(row.piece) })
  cut = pieces.map(piece => pairing.place_in_edit(piece))
  (earlier, source) = if options.previous is some(file) {
    previous = load(file, bytes => input.parse_edit(bytes, edit shots))
    (previous.map(piece => pairing.place_elsewhere(piece)), "THE PREVIOUS EDIT")
  } else {
    (order.of_tracker(tracker), "THE TRACKER'S ORDER")
  }

  handles = Handles { count: options.handles, are_owed: options.owe_handles }
  squared = Plan(cut, tracker, handles)
  report.of_work(cut, tracker, squared, handles)
    + report.of_moves(cut, earlier, source, squared, handles)
    + report.of_repeats(cut)
    + report.of_links(cut)
}

fn main() -> u8 {
  options = cli.read<Options>("recut") catch e { return cli.report(e) }
  text = compare(options) catch e {
    return io.report(1, "recut: {system.unquoted_line(e.message)}")
  }

  io.with_stdout(add => add(text)) catch e { return io.report(3, "recut: output was lost: {e}") }
  0
}
