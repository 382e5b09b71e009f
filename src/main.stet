import cli
import io
import system
import ./change_report
import ./changes { Changes }
import ./comparison { Comparison }
import ./episode { Piece, Work }
import ./input
import ./link_typos
import ./pairing { Link, Pairing }
import ./plan { HandleCount, Handles, Plan }
import ./sheet
import ./usual_report

// Compares an episode's latest edit with the frames that each department has finished.
// EDIT is a CSV file with the columns shot, first and last, in running order.
// TRACKER is a CSV file with the columns shot, department, artist, first, last and status.
// The links are a CSV file with the columns shot, source and offset.
data Options {
  cut: cli.File,
  tracker: cli.File,
  links: cli.File?,           // where renamed, split and reused shots come from
  previous: cli.File?,        // the edit before this one, to see what moved
  previous_links: cli.File?,  // the links as they stood for the previous edit
  handles: HandleCount = 8,   // the spare frames to keep at each end of a piece
  owe_handles: Bool,          // count missing spare frames as owed
  changes: Bool,              // report only what has changed since the previous edit
}
  where previous_links is none or previous is not none, "--previous-links needs --previous",
    not changes or previous is not none, "--changes needs --previous"

Options is cli.Cli { cut as "EDIT", tracker as "TRACKER" }

type BadInput { message: Text }

fn message_about(file: cli.File, problem: sheet.Problem) -> Text {
  "{file.text()}:{problem.line}: {problem.message}"
}

fn load<T: Owned>(file: cli.File, parse: fn([u8]) -> T fails sheet.Problem) -> T {
  bytes = io.read(file.path()) catch e { fail BadInput { message: "{e.unquoted()}" } }
  parse(bytes) catch e { fail BadInput { message: message_about(file, e) } }
}

fn load_links(
  links: cli.File?,
  rows: [Work],
  edit shots: input.Spellings,
) -> (List<Link>, Pairing) {
  file = links else return ([], Pairing.unlinked())
  load(file, bytes => {
    written = input.parse_links(bytes, edit shots)
    pairing = Pairing(written, rows)
    (written, pairing)
  })
}

fn load_previous(
  file: cli.File,
  links: cli.File?,
  rows: [Work],
  latest: Pairing,
  edit shots: input.Spellings,
) -> List<Piece> {
  pieces = if links is none {
    load(file, bytes => input.parse_edit_without_links(bytes, latest, edit shots))
  } else {
    load(file, bytes => input.parse_edit(bytes, edit shots))
  }

  (_, earlier) = load_links(links, rows, edit shots)
  pieces.map(piece => latest.place_in_previous(piece, earlier))
}

// What the files say. Only the previous edit has been through its links.
data Inputs {
  pieces: List<Piece>,
  rows: List<Work>,
  links: List<Link>,
  pairing: Pairing,
  previous: List<Piece>?,
}

// The order matters: a name is spelled as it's first read, and only the first problem is reported.
fn load_inputs(options: Options) -> Inputs {
  var shots = input.Spellings()
  rows = load(options.tracker, bytes => input.parse_tracker(bytes, edit shots))
  pieces = load(options.cut, bytes => input.parse_edit(bytes, edit shots))
  (links, pairing) = load_links(options.links, rows, edit shots)
  previous = options.previous.map(
    file => load_previous(file, options.previous_links, rows, pairing, edit shots)
  )

  Inputs { pieces, rows, links, pairing, previous }
}

// If this only borrowed the inputs, a large report would need about a tenth more memory.
fn report_on(take inputs: Inputs, options: Options) -> Text {
  Inputs { pieces, rows, pairing, previous, .. } = take inputs
  handles = Handles { count: options.handles, are_owed: options.owe_handles }
  if options.changes {
    earlier = previous else panic("the options require --previous")
    return change_report.of(Changes(earlier, pieces, rows, pairing, handles))
  }

  compared = Comparison(pieces, rows, pairing, handles)
  usual_report.of(compared, previous)
}

fn warnings_on(inputs: Inputs, options: Options) -> List<Text> {
  file = options.links else return []
  typos = link_typos.list(inputs.links, inputs.pieces + (inputs.previous else []), inputs.rows)
  typos.map(typo => message_about(file, typo))
}

fn main() -> u8 {
  options = cli.read<Options>("recut", reject_repeats: true) catch e { return cli.report(e) }
  inputs = load_inputs(options) catch e {
    return io.report(1, "recut: {system.unquoted_line(e.message)}")
  }

  warnings = warnings_on(inputs, options)
  report = report_on(inputs, options)
  io.with_stdout(add => add(report)) catch e { return io.report(3, "recut: output was lost: {e}") }

  for warning in warnings { Log.line("recut: {system.unquoted_line(warning)}") }
  0
}
