// Traces a package's functions, and writes up what was found.
import ./diagram
import ./layout
import ./sources { Sources }
import ./syntax { Function, Site }
import ./tracer { Word }

pub data Report {
  lines: List<Text> = [],
  problems: List<Text> = [],  // Each is a reason that the report is incomplete.
}

pub fn build(file_names: [Text], functions: [Function]) -> Report {
  var report = Report {}
  for function in functions {
    name = function.site.text
    if function.obstacle is some(obstacle) {
      report.problems.push("{locate(obstacle, file_names)}: {name} isn't traced: {obstacle.text}")
      continue
    }

    trace = tracer.trace(function)
    if trace.words.is_empty() { continue }
    report.add(["== {name} ({file_names[function.site.file]}:{function.site.line})"])
    for word in trace.words { report.add(word_lines(word, trace.sources)) }
  }

  report
}

fn Report.add(edit self, take paragraph: List<Text>) {
  if not @lines.is_empty() { @lines.push("") }
  @lines.append(paragraph)
}

pub fn Report.exit_code(self) -> u8 {
  if @problems.is_empty() { 0 } else { 2 }
}

fn locate(site: Site, file_names: [Text]) -> Text {
  "{file_names[site.file]}:{site.line}:{site.column}"
}

// A bool or a constant has no layout to draw, and so takes one line.
fn word_lines(word: Word, sources: Sources) -> List<Text> {
  bits = word.value.own_bits()
  heading = "{word.label} ({word.value.shape.name}, line {word.site.line})"
  if word.value.shape is :bool {
    return ["{heading}: {diagram.explain(layout.runs(bits)[0], sources)}"]
  }

  if word.value.as_number() is some(n) { return ["{heading}: always {n}"] }
  [heading] + diagram.draw(word.value, sources)
}
