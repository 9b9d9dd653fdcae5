// Traces Go code for the tests. The function that's traced is the one named f.
import ./diagram
import ./layout
import ./sources { span }
import ./syntax { File, Go, Target }
import ./tracer { Trace }
import ./widths

// Returns none if the function can't be traced.
pub fn attempt(code: Str, name: Str = "f") -> Trace? {
  parsed = Go.read([File { name: "a.go", contents: concat(["package a\n", code]) }], Target {})
  index = parsed.functions.find_where(each => each.site.text == name) else panic("no {name}")
  if parsed.functions[index].obstacle is not none { return none }
  tracer.trace(parsed.functions, index, widths.of_directives(parsed.directives, ["a.go"]))
}

fn trace(code: Str, name: Str) -> Trace { attempt(code, name) else panic("{name} isn't traced") }

// Each word's label and legend, on one line.
pub fn words(code: Str, name: Str = "f") -> List<Text> {
  found = trace(code, name)
  found.words.map(word => {
    legend = layout.runs(word.value.own_bits()).reversed().map(run => {
      "{span(run.low, run.width)} {diagram.explain(run, found.sources)}"
    })

    "{word.label} = {legend.join(", ")}"
  })
}

// The code that keeps the function from being fully traced.
pub fn unfollowed(code: Str) -> Text? { trace(code, "f").unfollowed?.site.text }

pub fn findings(code: Str, name: Str = "f") -> List<Text> {
  trace(code, name).findings.map(finding => "{finding.kind.title}: {finding.message}")
}
