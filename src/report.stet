// Traces a package's functions, and writes up what was found.
import ./bits/diagram
import ./bits/layout
import ./bits/sources { Sources }
import ./bits/value { Shape }
import ./checks/ledger { Finding }
import ./syntax { Function, Site, WordCode, WordPackage }
import ./tracer/tracer { Trace }
import ./tracer/words { Word }
import ./widths { Declaration }
import ./word_layout/charts
import ./word_layout/namings { Ignored }
import ./word_layout/surveys { Survey }

pub data Report {
  lines: List<Text> = [],
  finding_count: Size = 0,
  problems: List<Text> = [],  // Each is a reason that the report is incomplete.
}

spec fn is_chosen(function: Function, chosen: [Text]) -> Bool {
  chosen.size == 0 or chosen.has(function.site.text)
}

// If any functions are chosen, the others are still traced, to check the declarations against them.
pub fn build(
  file_names: [Text],
  functions: [Function],
  declarations: [Declaration],
  chosen: [Text],
) -> Report {
  // Code that couldn't be traced, or only partly, is never passed off as clean.
  claim every index, function in functions {
    if is_chosen(function, chosen)
        and (function.obstacle is not none
          or tracer.trace(functions, index, declarations).unfollowed is not none) {
      result.exit_code() == 2
    }
  }

  // Each finding has its line, and the exit code says that there's one.
  claim every index, function in functions {
    if is_chosen(function, chosen) and function.obstacle is none {
      every finding in tracer.trace(functions, index, declarations).findings {
        result.lines.has(finding_line(finding, file_names)) and result.exit_code() != 0
      }
    }
  }

  var report = Report {}, widths_used = Set<(Int, Shape)>()
  for index, function in functions {
    invariant every done in 0..index {
      if is_chosen(functions[done], chosen)
          and (functions[done].obstacle is not none
            or tracer.trace(functions, done, declarations).unfollowed is not none) {
        not report.problems.is_empty()
      }
    }

    invariant every done in 0..index {
      if is_chosen(functions[done], chosen) and functions[done].obstacle is none {
        every finding in tracer.trace(functions, done, declarations).findings {
          report.lines.has(finding_line(finding, file_names)) and report.finding_count > 0
        }
      }
    }

    name = function.site.text
    is_shown = chosen.is_empty() or chosen.has(name)
    if function.obstacle is some(obstacle) {
      if not is_shown { continue }
      report.problems.push("{obstacle.locate(file_names)}: {name} isn't traced: {obstacle.text}")
      continue
    }

    trace = tracer.trace(functions, index, declarations)
    widths_used.add_all(trace.widths_used)
    if is_shown and trace.unfollowed is some(gap) {
      reason = "`{gap.site.text}` {gap.cause.reason}"
      report.problems.push("{gap.site.locate(file_names)}: {name} isn't fully traced: {reason}")
    }

    if not is_shown or (trace.words.is_empty() and trace.findings.is_empty()) { continue }
    report.add(["== {name} ({file_names[function.site.file]}:{function.site.line})"])
    report.add_trace(trace, file_names)
  }

  for name in chosen {
    if not functions.any(function => function.site.text == name) {
      report.problems.push("--func: there's no function named {name}")
    }
  }

  report.problems.append(width_problems(declarations, widths_used))
  report
}

// Has the layout of each word, in place of the functions' diagrams and findings.
pub fn of_words(file_names: [Text], code: WordPackage, declarations: [Declaration]) -> Report {
  claim every word in code.words {
    result.shows(surveys.of(word, declarations, namings.of_directives(code.namings).entries))
  }

  var report = Report {}
  given = namings.of_directives(code.namings)
  var ignored = given.entries
    .filter(each => not code.word_names.has(each.word))
    .map(each => Ignored { written: each.written, fault: :unmatched })
  for word in code.words {
    survey = surveys.of(word, declarations, given.entries)
    report.add_survey(word, survey, file_names)
    ignored.extend(survey.ignored)
  }

  report.problems.append(naming_problems(given.malformed, Set.of(ignored).keys(), file_names))
  report.problems.append(unused_widths(code.whole.functions, declarations))
  report
}

// A layout that may be missing a field is never passed off as complete. Any two fields that share a
// bit have their line, and the exit code says so.
spec fn Report.shows(self, survey: Survey) -> Bool {
  fields = survey.chart.fields
  (survey.gaps.size == 0 or @exit_code() == 2) and every j in 0..fields.size {
    every i in 0..j {
      if charts.share_a_bit(fields[i], fields[j]) {
        @lines.has(charts.collision_line(fields[i], fields[j])) and @exit_code() != 0
      }
    }
  }
}

fn naming_problems(malformed: [Site], ignored: [Ignored], file_names: [Text]) -> List<Text> {
  expected = "expected WORD[HIGH:LOW]=NAME above a function"
  malformed.map(site => "{site.locate(file_names)}: {expected}, but got `{site.text}`")
    + ignored.map(
      each => "{each.written.locate(file_names)}: `{each.written.text}` {each.fault.reason}"
    )
}

fn Report.add_survey(edit self, word: WordCode, survey: Survey, file_names: [Text]) {
  claim (old @lines).is_prefix_of(@lines) and (old @problems).is_prefix_of(@problems)
  claim @finding_count >= old @finding_count and @shows(survey)

  (name, place) = (word.site.text[..], "{file_names[word.site.file]}:{word.site.line}")
  @add(["== {name} ({word.shape.name}, {place})"] + survey.chart.draw())
  collisions = survey.chart.collisions()
  @finding_count += collisions.size
  if not collisions.is_empty() { @add(collisions) }
  for gap in survey.gaps {
    (site, function) = (gap.code.site, word.functions[gap.code.function].site.text[..])
    reason = "`{site.text}` in {function} {gap.cause.reason}"
    @problems.push("{site.locate(file_names)}: {name} isn't fully traced: {reason}")
  }
}

// Those of a function that isn't traced can't be checked, and have no effect on a layout.
fn unused_widths(functions: [Function], declarations: [Declaration]) -> List<Text> {
  checked = declarations.filter(each => {
    each.scope is none
      or not functions.any(f => f.obstacle is not none and each.applies_to(each.name, f.site))
  })

  if checked.is_empty() { return [] }
  var used = Set<(Int, Shape)>()
  for index, function in functions {
    if function.obstacle is none {
      used.add_all(tracer.trace(functions, index, checked).widths_used)
    }
  }

  width_problems(checked, used)
}

// A declaration that has no effect is probably misspelled, and the user would still be relying on
// it.
fn width_problems(declarations: [Declaration], used: Set<(Int, Shape)>) -> List<Text> {
  var problems = List<Text>()
  for index, declared in declarations {
    shapes = Shape.all.filter(shape => used.has((index, shape)))
    if shapes.is_empty() {
      problems.push("{declared.origin}: no input named {declared.name} is read")
    } else if shapes.first_where(shape => not declared.fits(shape)) is some(shape) {
      problems.push(
        "{declared.origin}: {declared.name} is declared wider than its type, {shape.name}"
      )
    }
  }

  problems
}

fn Report.add_trace(edit self, trace: Trace, file_names: [Text]) {
  claim (old @lines).is_prefix_of(@lines) and @problems == old @problems
  claim @finding_count == old @finding_count + trace.findings.size
  claim every finding in trace.findings { @lines.has(finding_line(finding, file_names)) }

  for word in trace.words { @add(word_lines(word, trace.sources)) }
  for finding in trace.findings {
    @add([finding_line(finding, file_names), "    {finding.site.text}"])
    @finding_count += 1
  }
}

fn finding_line(finding: Finding, file_names: [Text]) -> Text {
  claim result.ends_with(finding.message)

  "{finding.site.locate(file_names)}: {finding.kind.title}: {finding.message}"
}

fn Report.add(edit self, take paragraph: List<Text>) {
  if not @lines.is_empty() { @lines.push("") }
  @lines.append(paragraph)
}

pub fn Report.exit_code(self) -> u8 {
  if not @problems.is_empty() { 2 } else if @finding_count > 0 { 1 } else { 0 }
}

// A bool or a constant has no layout to draw, and so takes one line.
fn word_lines(word: Word, sources: Sources) -> List<Text> {
  bits = word.value.own_bits()
  heading = "{word.label} ({word.value.shape.name}, line {word.line()})"
  if word.value.shape is :bool {
    return ["{heading}: {diagram.explain(layout.runs(bits)[0], sources)}"]
  }

  if word.value.as_number() is some(n) { return ["{heading}: always {n}"] }
  [heading] + diagram.draw(word.value, sources)
}
