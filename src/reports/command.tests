// The tests in this folder are the owner's examples. Each runs the real main on a few files, and
// compares all that it prints.
import server/scenarios { CommandResult, run_command }
import ../main

// Runs the command on a machine that has just these files, each a path and its contents.
pub fn run(arguments: Str, files: [(Str, [u8])]) -> CommandResult {
  var result = CommandResult {}
  scenarios.run(main.main, autostart: false, files: files, () => {
    result = run_command(arguments)
  })

  result
}

pub fn printed(report: Str, messages: [Str] = [], exit_code: Int = 0) -> CommandResult {
  CommandResult { exit_code, stdout: "{report}\n", stderr: as_logged(messages) }
}

pub fn refusal(message: Str) -> CommandResult {
  CommandResult { exit_code: 2, stderr: as_logged([message]) }
}

fn as_logged(messages: [Str]) -> Text {
  messages.map(message => "vocab-load: {message}\n").join("")
}
