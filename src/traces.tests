// Traces Go code for the tests. The function that's traced is the last one in the code.
import ./diagram
import ./layout
import ./sources { span }
import ./syntax { File, Go, Target }
import ./tracer { Trace }
import ./widths

fn trace(code: Str) -> Trace {
  parsed = Go.read([File { name: "a.go", contents: concat(["package a\n", code]) }], Target {})
  function = parsed.functions[parsed.functions.size - 1]
  expect function.obstacle is none
  tracer.trace(function, widths.of_directives(parsed.directives, ["a.go"]))
}

// Each word's label and legend, on one line.
pub fn words(code: Str) -> List<Text> {
  found = trace(code)
  found.words.map(word => {
    legend = layout.runs(word.value.own_bits()).reversed().map(run => {
      "{span(run.low, run.width)} {diagram.explain(run, found.sources)}"
    })

    "{word.label} = {legend.join(", ")}"
  })
}

pub fn findings(code: Str) -> List<Text> {
  trace(code).findings.map(finding => "{finding.kind.title}: {finding.message}")
}
