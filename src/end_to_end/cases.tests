// A whole run of the command, as the owner gave it.
import server/scenarios { CommandResult, run_command, write_file }
import ../main { with_command }

// Each file is a name and a text. Those texts and the report all lack their last newline.
pub data Case { command: Text, files: List<(Text, Text)>, report: Text }

pub fn Case.expect_report(self) {
  with_command(() => {
    for (name, text) in @files { write_file("./{name}", "{text}\n") }
    expect run_command(@command) == CommandResult { stdout: "{@report}\n" }
  })
}
