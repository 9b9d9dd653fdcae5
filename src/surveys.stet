// Traces each function that writes a word, and gathers their fields into one chart.
import ./charts { Chart, Field }
import ./stores { Effect }
import ./syntax { Site, WordCode }
import ./tracer
import ./widths { Declaration }

// Code that may put a field in the word unseen. The site's text quotes it.
pub data Gap { site: Site, function: Text, cause: GapCause }

pub table GapCause | reason: Str {
  open             | "has a mask or a shift that's left open"
}

pub data Survey { chart: Chart, gaps: List<Gap> }

pub fn of(word: WordCode, declarations: [Declaration]) -> Survey {
  traces = word.writers.map(each => tracer.watch(word.functions, each.function, declarations))
  effects = traces.map(trace => trace.effects())
  fixed = fixed_paths(effects)
  var fields = List<Field>(), gaps = Set<Gap>(), settable: u64 = 0
  for index, writer in word.writers {
    function = word.functions[writer.function].site.text
    own = effects[index].filter(effect => not is_callees(effect.path, fixed))

    // A general setter counts for its callers, if it has any.
    counted = own.filter(effect => fixed.has(effect.path) or not writer.is_called)
    for effect in if writer.is_exported { own } else { counted } { settable |= effect.settable }
    for effect in counted {
      if effect.placing is :open {
        gaps.add(Gap { site: quoted(effect.path), function, cause: :open })
      }
    }

    for piece in stores.fields_of(counted.flat_map(effect => copy effect.pieces)) {
      fields.push(Field { name: piece.reading.name, functions: [function], bits: piece.bits })
    }
  }

  fields.sort_by(field => -field.bits.high())
  chart = Chart { width: word.shape.width, fields, settable, is_complete: gaps.is_empty() }
  Survey { chart, gaps: gaps.keys() }
}

// The paths to the stores whose fields are fixed every time, by the function where the path begins.
fn fixed_paths(effects: [List<Effect>]) -> Set<List<Site>> {
  var fixed = Set<List<Site>>(), general = Set<List<Site>>()
  for of_function in effects {
    for effect in of_function {
      if effect.placing is :fixed { fixed.add(effect.path) } else { general.add(effect.path) }
    }
  }

  fixed.difference(general)
}

// Whether a function that's called on the way fixes the store by itself.
fn is_callees(path: [Site], fixed: Set<List<Site>>) -> Bool {
  for depth in 1..path.size {
    if fixed.has(path[depth..]) { return true }
  }

  false
}

fn quoted(path: [Site]) -> Site { tracer.blame(path[..path.size - 1], path[path.size - 1]) }
