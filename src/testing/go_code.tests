// Traces Go code for the tests. The function that's traced is the one named f.
import ../bits/diagram
import ../bits/layout
import ../bits/sources { span }
import ../report
import ../syntax { File, Go, Target }
import ../tracer/tracer { Trace }
import ../widths

// Returns none if the function can't be traced.
pub fn attempt(code: Str, name: Str = "f") -> Trace? {
  parsed = Go.read([File { name: "a.go", contents: concat(["package a\n", code]) }], Target {})
  index = parsed.functions.find_where(each => each.site.text == name) else panic("no {name}")
  if parsed.functions[index].obstacle is not none { return none }
  tracer.trace(parsed.functions, index, widths.of_directives(parsed.directives, ["a.go"]))
}

fn trace(code: Str, name: Str) -> Trace { attempt(code, name) else panic("{name} isn't traced") }

// Each word's label and legend, on one line.
pub fn words(code: Str, name: Str = "f") -> List<Text> {
  found = trace(code, name)
  found.words.map(word => {
    legend = layout.runs(word.value.own_bits()).reversed().map(run => {
      "{span(run.low, run.width)} {diagram.explain(run, found.sources)}"
    })

    "{word.label} = {legend.join(", ")}"
  })
}

// The code that keeps the function from being fully traced.
pub fn unfollowed(code: Str) -> Text? { trace(code, "f").unfollowed?.site.text }

pub fn findings(code: Str, name: Str = "f") -> List<Text> {
  trace(code, name).findings.map(finding => "{finding.kind.title}: {finding.message}")
}

// The message of each collision.
pub fn collisions(code: Str) -> List<Text> {
  findings(code).filter_map(each => each.strip_prefix("collision: ").map(rest => copy rest))
}

// A word's legend and collisions, and then whatever goes to standard error.
pub fn layout_of(code: Str, word: Str = "reg") -> List<Text> {
  file = File { name: "a.go", contents: concat(["package a\n", code]) }
  parsed = Go.read_words([file], Target {}, [word])
  found = report.of_words(["a.go"], parsed, widths.of_directives(parsed.whole.directives, ["a.go"]))
  boxes_end = found.lines.find_last_where(line => line.starts_with("└")) else panic("it's drawn")
  lines = found.lines[boxes_end + 1..] + found.problems
  lines.filter(line => not line.is_empty()).map(line => line.words().list().join(" "))
}
