// Generates Go code that packs some inputs and then moves the word about. A model runs the same
// steps on numbers, to show where each input bit ends up.
import ./go_code { findings }

table Kind | width: Int | is_signed: Bool {
  uint8    | 8          | false
  uint16   | 16         | false
  uint32   | 32         | false
  uint64   | 64         | false
  int8     | 8          | true
  int16    | 16         | true
  int32    | 32         | true
  int64    | 64         | true
}

type Count = Int where 1 <= it <= 24
type Width = Int where 2 <= it <= 8
type Step = left(Count) | times(Count) | right(Count) | keep_low(Count) | convert(Kind)
type Steps = List<Step> where it.size <= 4
type Widths = List<Width> where 1 <= it.size <= 3

// The inputs are packed side by side, from bit 0 up. Only the highest may be signed.
pub type Pipeline { widths: Widths, is_signed: Bool, steps: Steps }

pub data InputBit { name: Text, index: Int, reach: u64 }

const names: List<Text> = ["a", "b", "c"]

fn wrap(n: u64, kind: Kind) -> u64 {
  spare = 64 - kind.width
  if kind.is_signed { u64.wrap(Int.wrap(n <<% spare) >> spare) } else { n <<% spare >> spare }
}

// A constant has to fit its type.
fn fitted(count: Count, kind: Kind) -> Int { min(count, kind.width - 2) }

fn Pipeline.is_signed_at(self, i: Int) -> Bool { @is_signed and i == @widths.size - 1 }

fn Pipeline.result_kind(self) -> Kind {
  @steps.filter_map(step => if step is :convert(kind) { kind } else { none }).last() else :uint32
}

fn Pipeline.run(self, packed: u64) -> u64 {
  var kind = Kind.uint32, word = wrap(packed, :uint32)
  for step in @steps {
    match step {
      :left(count) => word = word <<% count
      :times(count) => word = word *% (u64(1) << fitted(count, kind))
      :right(count) => word = if kind.is_signed {
        u64.wrap(Int.wrap(word) >> count)
      } else {
        word >> count
      }
      :keep_low(count) => word &= (u64(1) << fitted(count, kind)) - 1
      :convert(next) => kind = next
    }

    word = wrap(word, kind)
  }

  word <<% (64 - kind.width) >> (64 - kind.width)
}

fn Pipeline.code(self) -> Text {
  var declared = List<Text>(), parameters = List<Text>(), fields = List<Text>()
  for i, width in @widths {
    declared.push("{names[i]}={width}")
    parameters.push("{names[i]} {if @is_signed_at(i) { "int8" } else { "uint8" }}")
    fields.push("uint32({names[i]})<<{@widths[..i].sum()}")
  }

  var kind = Kind.uint32, word = "({fields.join(" | ")})"
  for step in @steps {
    word = match step {
      :left(count) => "({word} << {count})"
      :times(count) => "({word} * {1 << fitted(count, kind)})"
      :right(count) => "({word} >> {count})"
      :keep_low(count) => "({word} & {(1 << fitted(count, kind)) - 1})"
      :convert(next) => "{next.name}({word})"
    }

    if step is :convert(next) { kind = next }
  }

  "//bits:width {declared.join(" ")}\nfunc f({parameters.join(", ")}) {kind.name} \{ return {word} }"
}

// Sets each input bit alone, and sees which bits of the result that sets.
pub fn Pipeline.input_bits(self) -> List<InputBit> {
  var found = List<InputBit>()
  for i, width in @widths {
    for index in 0..width {
      input = if @is_signed_at(i) and index == width - 1 { u64.max_value() } else { 1 }
      reach = @run(input <<% (@widths[..i].sum() + index))
      found.push(InputBit { name: names[i], index, reach })
    }
  }

  found
}

// What follows the title in each finding of one kind.
pub fn Pipeline.messages(self, title: Str) -> List<Text> {
  findings(@code()).filter_map(each => Text(try each.strip_prefix("{title}: ")))
}

pub fn Pipeline.shifts_right(self) -> Bool { @steps.any(step => step is :right(_)) }

pub fn Pipeline.has_signed_result(self) -> Bool { @result_kind().is_signed }

pub fn Pipeline.result_width(self) -> Int { @result_kind().width }

// Reads "7:4" or "3".
pub fn span_mask(span: Str) -> u64 {
  (first, rest) = span.cut(':')
  high = first.to_int() else panic("{span} isn't a span")
  low = (rest else first).to_int() else panic("{span} isn't a span")
  (u64.max_value() >> (63 - high)) & (u64.max_value() <<% low)
}
