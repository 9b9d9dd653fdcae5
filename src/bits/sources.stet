// The numbers that a function's bits come from, and the words for those bits.
//
// Bits that an operator leaves unknown become a new source. They're still reported as unknown, but
// they can then be followed through later shifts and masks, just as an input's can.
import ./bases { Bases, Basis }
import ./bit { Bit, Wire, describes }
import ./layout { Run, Span }
import ./value { Shape, Value }

const longest_name = 72

pub table Origin | is_input: Bool {
  input          | true
  declared_input | true
  computed       | false
  collision      | false
}

pub data Source { name: Text, width: Int, origin: Origin, basis: Basis }

// It's equal for two sources that are one field, read or worked out twice.
pub data FieldId { name: Text, basis: Basis }

pub fn Source.field(self) -> FieldId { FieldId { name: @name, basis: @basis } }

pub type Sources { all: List<Source> = [], pub bases: Bases = Bases() }

pub fn Sources.new() -> Sources { Sources {} }

pub fn Sources.size(self) -> Size { @all.size }

pub fn Sources.at(self, source: Size) -> read Source { @all[source] }

pub fn Sources.of(self, wire: Wire) -> read Source { @all[wire.source] }

fn Sources.add(edit self, take source: Source) -> Size {
  @all.push(source)
  @all.size - 1
}

// Adds a source that isn't worked out from others. `context` tells it from those with its name.
pub fn Sources.add_reading(
  edit self,
  name: Str,
  width: Int,
  origin: Origin,
  context: [Basis],
) -> Size {
  named = @bases.of(name)
  basis = @bases.joint(context + [named])
  @add(Source { name, width, origin, basis })
}

// A value that may be anything that its type can hold.
pub fn Sources.any_value(
  edit self,
  name: Str,
  shape: Shape,
  origin: Origin,
  context: [Basis] = [],
) -> Value {
  source = @add_reading(name, shape.width, origin, context)
  Value.of_source(shape, source, shape.width, shape.is_signed)
}

pub fn Sources.basis_of(edit self, traced: Value) -> Basis {
  if @is_whole(traced) and traced.bits[0] is :input(wire) { return @of(wire).basis }
  @basis_of_bits(traced.own_bits())
}

pub fn Sources.basis_of_bits(edit self, bits: [Bit]) -> Basis {
  runs = layout.runs(bits).map(run => {
    :input(wire) = run.first else return run
    Run { ..run, first: :input(Wire { ..wire, source: @of(wire).basis }) }
  })

  @bases.of("{runs}")
}

pub spec fn Sources.count(self) -> Int { @all.size }

// Whether `after` is `before`, but for a different bit of a new source in place of each unknown
// one.
pub spec fn only_names(before: Value, after: Value, first_new: Int) -> Bool {
  after.shape == before.shape and every i in 0..before.shape.width {
    if before.bits[i] is :unknown {
      after.bits[i] is :input(wire)
        and wire.source >= first_new
        and not wire.is_inverted
        and every k in 0..i {
          before.bits[k] is not :unknown or after.bits[k] != after.bits[i]
        }
    } else {
      after.bits[i] == before.bits[i]
    }
  }
}

// Whether each bit is true of `n`, or else is a new source's, which is reported as unknown.
pub spec fn is_true_or_new(traced: Value, first_new: Int, sources: [u64], n: u64) -> Bool {
  every i in 0..traced.shape.width {
    describes(traced.bits[i], sources, has_bit(n, i))
      or traced.bits[i] is :input(wire) and wire.source >= first_new
  }
}

// Makes a source of the value's unknown bits, which keep their positions.
pub fn Sources.name_unknown(
  edit self,
  name: Str,
  traced: Value,
  origin: Origin = :computed,
  operands: [Value] = [],
) -> Value {
  claim only_names(traced, result, (old self).count())

  highest = traced.own_bits().find_last_where(each => each is :unknown) else return traced
  parts = operands.map(operand => @basis_of(operand))
  basis = @bases.joint(parts)
  source = @add(Source { name, width: highest + 1, origin, basis })
  var bits = traced.bits
  for index in 0..highest + 1 {
    if bits[index] is :unknown { bits[index] = :input(Wire { source, index }) }
  }

  Value.of(traced.shape, bits)
}

// The same for a value that mixes `a` and `b` bit by bit. Each stretch of unknown bits is named
// after the two parts that it's made of, or `fallback` if that name would be too long to read.
// `context` is for whatever else decides them.
pub fn Sources.name_mix(
  edit self,
  mixed: Value,
  a: Value,
  b: Value,
  origin: Origin,
  fallback: Str,
  context: [Basis],
  join: fn(Str, Str) -> Text,
) -> Value {
  claim only_names(mixed, result, (old self).count())

  var marks = [false; 64], bits = mixed.bits
  for at, each in mixed.own_bits() { marks[at] = each is :unknown }

  spec first_new = @all.size
  stretches = layout.spans(marks, a.bits, b.bits)
  for done, stretch in stretches {
    invariant @all.size == first_new + done
    invariant every k in 0..64 {
      if any earlier in stretches[..done] { earlier.low <= k < earlier.low + earlier.width } {
        bits[k] is :input(wire)
          and not wire.is_inverted
          and first_new <= wire.source < @all.size
          and stretches[wire.source - first_new].low + wire.index == k
      } else {
        bits[k] == mixed.bits[k]
      }
    }

    joined = join(@name_span(a, stretch), @name_span(b, stretch))
    name: Text = if joined.size <= longest_name { joined } else { fallback }
    of_a = @basis_of_bits(a.bits[stretch.low..stretch.low + stretch.width])
    of_b = @basis_of_bits(b.bits[stretch.low..stretch.low + stretch.width])
    basis = @bases.joint(context + [of_a, of_b])
    source = @add(Source { name, width: stretch.width, origin, basis })
    for index in 0..stretch.width { bits[stretch.low + index] = :input(Wire { source, index }) }
  }

  Value.of(mixed.shape, bits)
}

// Writes one position as "3", and several as "7:4".
pub fn span(low: Int, width: Int) -> Text {
  if width == 1 { "{low}" } else { "{low + width - 1}:{low}" }
}

// Names some bits of a source, as in "mode[2:0]" or "(temp + 40)[7:4]".
pub fn Source.part(self, low: Int, width: Int) -> Text {
  if @width == 1 or (not @origin.is_input and width == @width) { return @name }
  "{parenthesized(@name)}[{span(low, width)}]"
}

fn parenthesized(name: Str) -> Text {
  if name.has(' ') { "({name})" } else { name }
}

pub fn Sources.name_run(self, run: Run) -> Text {
  match run.first {
    :zero => "0"
    :one => "1"
    :unknown => "?"
    :input(wire) => {
      part = @of(wire).part(wire.index, if run.repeats { 1 } else { run.width })
      signed = if wire.is_inverted { "not {parenthesized(part)}" } else { part }
      if run.repeats { "copies of {signed}" } else { signed }
    }
  }
}

// Names the bits that a value has at these positions, which are all fixed or all from one source.
pub fn Sources.name_span(self, traced: Value, at: Span) -> Text {
  bits = traced.bits[at.low..at.low + at.width]
  if not bits[0].is_fixed() {
    return layout.runs(bits).reversed().map(run => @name_run(run)).join(", ")
  }

  ones = traced.mask_of(each => each is :one)
  "{(ones >> at.low) & (u64.max_value() >> (64 - at.width))}"
}

// Whether the value is all of one source, with its bits where they began.
pub fn Sources.is_whole(self, traced: Value) -> Bool {
  :input(lowest) = traced.bits[0] else return false
  width = @of(lowest).width
  width <= traced.shape.width and [false, traced.shape.is_signed].any(is_signed => {
    traced == Value.of_source(traced.shape, lowest.source, width, is_signed)
  })
}

pub fn Sources.is_input_named(self, wanted: Bit, name: Str) -> Bool {
  wanted is :input(wire) and @of(wire).origin.is_input and @of(wire).name == name
}

// Whether they're the same bit of one field, which may have been read or worked out twice.
pub fn Sources.are_one_field(self, a: Bit, b: Bit) -> Bool {
  a is :input(x) and b is :input(y) and x.index == y.index and @of(x).field() == @of(y).field()
}

pub fn Sources.is_collision(self, run: Run) -> Bool {
  run.first is :input(wire) and @of(wire).origin is :collision
}

// Whether the run is neither fixed nor bits of an input.
pub fn Sources.is_unknown(self, run: Run) -> Bool {
  run.first is :unknown or (run.first is :input(wire) and not @of(wire).origin.is_input)
}
