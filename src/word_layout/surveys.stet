// Traces each function that writes a word, and gathers their fields into one chart.
import ../syntax { Code, Site, WordCode, Writer }
import ../tracer/tracer
import ../widths { Declaration }
import ./charts { Chart }
import ./namings { Ignored, Naming }
import ./rosters { Roster }
import ./stores { Effect, Watched }

// Code that may put a field in the word unseen.
pub data LayoutGap { code: Code, cause: LayoutGapCause }

pub table LayoutGapCause | reason: Str {
  unseen                 | "may write it, and isn't traced or followed"
  packed                 | "may pack its whole value, in a way that isn't followed"
  open                   | "has a mask or a shift that's left open"
}

pub data Survey { chart: Chart, gaps: List<LayoutGap>, ignored: List<Ignored> }

// The effects of one function's stores, without those that belong to the functions that it calls.
data Share { writer: Writer, watched: Watched, fixed: List<Effect>, general: List<Effect> }

// The namings may be for other words too.
pub fn of(word: WordCode, declarations: [Declaration], namings: [Naming]) -> Survey {
  // No bit is drawn as always 0 if there's a gap, and code that may write the word unseen is one.
  claim result.chart.is_complete == result.gaps.is_empty()
  claim if not word.unseen.is_empty() { not result.gaps.is_empty() }

  shares = shares_of(word, declarations)
  own_namings = namings.filter(each => each.word == word.site.text)
  var roster = Roster(own_namings, word.shape.width), settable: u64 = 0
  for share in shares {
    counted = share.counted()
    for effect in counted { settable |= effect.settable }
    if share.writer.is_exported {
      for effect in share.general { settable |= effect.settable }
    }

    pieces = stores.fields_of(counted.flat_map(effect => copy effect.pieces))
    roster.add(word.functions[share.writer.function].site, pieces, share.watched)
  }

  fields = roster.fields.sorted_by(field => -field.bits.high())
  gaps = gaps_in(word, shares)
  chart = Chart { width: word.shape.width, fields, settable, is_complete: gaps.is_empty() }
  Survey { chart, gaps, ignored: roster.ignored() }
}

// A general setter's stores count for its callers, if it has any.
fn Share.counted(self) -> List<Effect> {
  if @writer.is_called { @fixed } else { @fixed + @general }
}

fn shares_of(word: WordCode, declarations: [Declaration]) -> List<Share> {
  traces =
    word.writers.map(each => tracer.trace_stores(word.functions, each.function, declarations))
  effects = traces.map(trace => trace.effects())
  fixed = fixed_paths(effects)
  var shares = List<Share>()
  for index, watched in take traces {
    own = effects[index].filter(effect => not is_callees(effect.path, fixed))
    shares.push(Share {
      writer: word.writers[index],
      watched,
      fixed: own.filter(effect => fixed.has(effect.path)),
      general: own.filter(effect => not fixed.has(effect.path)),
    })
  }

  shares
}

// In the order of the source.
fn gaps_in(word: WordCode, shares: [Share]) -> List<LayoutGap> {
  general = Set.of(shares.filter_map(each => if each.general.is_empty() {
    none
  } else {
    each.writer.function
  }))

  var gaps = word.unseen.map(code => LayoutGap { code, cause: :unseen })
  for share in shares {
    function = share.writer.function
    if general.has(function) {
      for code in share.writer.unfollowed_runs { gaps.push(LayoutGap { code, cause: :unseen }) }
    }

    for skip in share.watched.skipped {
      if skip.is_given_word or general.has(skip.function) {
        gaps.push(LayoutGap { code: Code { site: skip.site, function }, cause: :unseen })
      }
    }

    for effect in share.counted() {
      for site in effect.packers {
        gaps.push(LayoutGap { code: Code { site, function }, cause: :packed })
      }

      if effect.placing is :open {
        gaps.push(LayoutGap { code: Code { site: quoted(effect.path), function }, cause: :open })
      }
    }
  }

  Set.of(gaps)
    .keys()
    .sorted_by(gap => (gap.code.site.file, gap.code.site.line, gap.code.site.column))
}

// The paths to the stores whose fields are fixed every time, by the function where the path begins.
fn fixed_paths(effects: [List<Effect>]) -> Set<List<Site>> {
  var fixed = Set<List<Site>>(), general = Set<List<Site>>()
  for of_function in effects {
    for effect in of_function {
      if effect.placing is :fixed { fixed.add(effect.path) } else { general.add(effect.path) }
    }
  }

  fixed.difference(general)
}

// Whether a function that's called on the way fixes the store by itself.
fn is_callees(path: [Site], fixed: Set<List<Site>>) -> Bool {
  for depth in 1..path.size {
    if fixed.has(path[depth..]) { return true }
  }

  false
}

fn quoted(path: [Site]) -> Site { syntax.blame(path[..path.size - 1], path[path.size - 1]) }
