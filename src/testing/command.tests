// Runs the real main on a simulated machine.
import server/scenarios { CommandResult, write_file }
import ../main

// Go isn't installed on that machine, so test/run.sh covers the standard library.
pub fn with_files(files: [(Str, Str)], scene: fn()) {
  scenarios.run(main.main, autostart: false, other_programs: _ => 127, () => {
    for (name, contents) in files { write_file("./{name}", contents) }
    scene()
  })
}

pub fn with_code(code: Str, scene: fn()) { with_files([("a.go", "package a\n{code}")], scene) }

pub fn refusal(message: Str) -> CommandResult {
  CommandResult { exit_code: 2, stderr: "bittrace: {message}\n" }
}

// What standard error says of a call that isn't followed.
pub fn warning(at: Str, function: Str, call: Str) -> Text {
  reason = "`{call}` may change a word that's being packed, and isn't followed"
  "bittrace: a.go:{at}: {function} isn't fully traced: {reason}\n"
}
