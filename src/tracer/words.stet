// Collects the values that leave a function.
import ../bits/bit { Bit }
import ../bits/sources { Sources }
import ../bits/value { Value }
import ../syntax { Site }

pub data Word {
  label: Text,
  calls: List<Site>,  // These lead from the traced function to the site, if that's in a setter.
  site: Site,
  step: Int,  // Orders the words of one line.
  value: Value,
  is_result: Bool,
}

// The line in the traced function.
pub fn Word.line(self) -> Size { (@calls.first() else @site).line }

pub type Words { by_place: Map<(Text, List<Site>, Site), Word> = Map() }

pub fn Words.new() -> Words { Words {} }

// A loop may reach one place many times, and the word there keeps what's true every time.
pub fn Words.add(edit self, word: Word, edit sources: Sources) {
  // A bit is only drawn as fixed if it has that value this time, and had it every time before.
  claim @value_at(word) is some(drawn) and fixes_no_more(drawn, word.value)
  claim if (old self).value_at(word) is some(earlier) {
    @value_at(word) is some(drawn) and fixes_no_more(drawn, earlier)
  }

  edit known = @by_place.get_or_insert((word.label, word.calls, word.site), word)
  var bits = copy known.value.bits
  for at in 0..64 {
    if not reads_alike(bits[at], word.value.bits[at], sources) { bits[at] = :unknown }
  }

  known.value = sources.name_unknown(word.site.text, Value.of(word.value.shape, bits))
}

spec fn Words.value_at(self, place: Word) -> Value? {
  @by_place.get((place.label, place.calls, place.site))?.value
}

spec fn fixes_no_more(drawn: Value, traced: Value) -> Bool {
  every i in 0..drawn.shape.width {
    drawn.bits[i] is :input(_) or drawn.bits[i] == traced.bits[i]
  }
}

// Each pass takes a new reading of `temp`, and all of them are drawn as temp.
fn reads_alike(a: Bit, b: Bit, sources: Sources) -> Bool {
  if a is :input(x) and b is :input(y) {
    (p, q) = (sources.of(x), sources.of(y))
    is_named_alike = p.name == q.name and p.width == q.width and p.origin == q.origin
    return x.index == y.index and x.is_inverted == y.is_inverted and is_named_alike
  }

  a == b
}

// The results, and those other words that have a layout, in the order of the source.
pub fn Words.worth_drawing(self, sources: Sources) -> List<Word> {
  @by_place.values()
    .filter(word => word.is_result or has_layout(word.value, sources))
    .sorted_by(word => (word.line(), word.step))
}

fn has_layout(traced: Value, sources: Sources) -> Bool {
  if traced.wires().any(wire => sources.of(wire).origin is :collision) { return true }
  traced.shape is not :bool and not traced.is_fixed() and not sources.is_whole(traced)
}
