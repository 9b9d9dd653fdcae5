// bittrace [OPTIONS] FILE...
//
// Draws the layout of the words that some Go code packs.
import cli
import exec
import glue
import io
import printf
import system
import ./report { Report }
import ./syntax { Go, Target }
import ./widths

type Files = List<cli.File> where it.size > 0

// Draws the layout of each word that Go code packs, and flags fields that overlap or get cut off.
data Options {
  files: Files,           // the source files of one Go package
  functions: List<Text>,  // report only on this function, named as in Pack or Bench.Send
  words: List<Text>,      // draw this word's layout from all that write it, as in Dev.status
  widths: List<Text>,     // declare the width of an input, as in mode=3
  arch: Text = "amd64",   // the GOARCH that the code runs on, which sets the width of int
} where functions.is_empty() or words.is_empty(), "--word can't be used with --func"

Options is cli.Cli {
  files as "FILE",
  functions as "-f --func NAME",
  words as "--word NAME",
  widths as "-w --width NAME=BITS",
  arch as "--arch NAME"
}

fn run(options: Options) -> u8 {
  files = options.files.map(file => {
    syntax.File { name: file.text(), contents: io.read(file.path()) }
  })

  file_names = files.map(file => file.name)
  target = Target { arch: options.arch, root: go_root() }
  found = if options.words.is_empty() {
    code = Go.read(files, target)
    report.build(file_names, code.functions, declared(code, file_names, options), options.functions)
  } else {
    code = Go.read_words(files, target, options.words)
    report.of_words(file_names, code, declared(code.whole, file_names, options))
  }

  print(found)
  found.exit_code()
}

fn declared(
  code: syntax.Package,
  file_names: [Text],
  options: Options,
) -> List<widths.Declaration> {
  widths.of_directives(code.directives, file_names)
    + options.widths.flat_map(text => widths.parse(text, none, "--width"))
}

// Without Go, the standard library is treated like any other package that can't be loaded, and a
// function that needs its types is reported as not traced.
fn go_root() -> Text {
  // A go.mod in the working folder could otherwise have Go download another version of itself.
  start = exec.Start { settings: [exec.EnvVar { name: "GOTOOLCHAIN", value: "local" }] }
  output = exec.output("go env GOROOT", start, timeout: 30s) catch _ { return "" }
  output.trim()
}

// The lines quote the traced code, which mustn't be able to control the terminal.
fn print(found: Report) {
  io.with_stdout(add => {
    for line in found.lines { add("{printf.replace_control_chars(line)}\n") }
  })

  for problem in found.problems { _ = complain(problem) }
}

fn complain(message: Str) -> u8 { io.report(2, "bittrace: {system.unquoted_line(message)}") }

fn main() -> u8 {
  options = cli.read<Options>("bittrace") catch e { return cli.report(e) }
  run(options) catch e {
    match e {
      io.Error(error) => complain(error.unquoted())
      glue.LibraryError(error) => complain(error.message)
      widths.Invalid(error) => complain(error.message)
    }
  }
}
