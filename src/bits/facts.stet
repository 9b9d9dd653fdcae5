// What the conditions on the way to some point say about the sources' bits.
import ./bit { Bit, Wire, describes, is_set }
import ./comparison { Relation, go_compare }
import ./value { Value, stands_for }

// What a source that stands for a condition means.
pub type Meaning =
  | compares(Relation, Frozen<Value>, Frozen<Value>)
  | implies(Bool, Bit, Bit)  // If the source has this value, both bits are one.

spec fn is_one(wire: Wire, sources: [u64]) -> Bool { describes(:input(wire), sources, true) }

spec fn comes_out(relation: Relation, a: Value, b: Value, sources: [u64], outcome: Bool) -> Bool {
  any x: u64, y: u64 {
    stands_for(a, sources, x)
      and stands_for(b, sources, y)
      and go_compare(relation, x, y, a.shape) == outcome
  }
}

// Whether each source has the value that its meaning gives it. Such a source has a single bit, so
// here it's all ones or all zeros.
pub spec fn are_true(meanings: Map<Size, Meaning>, sources: [u64]) -> Bool {
  every wire: Wire {
    if is_one(wire, sources) and meanings.get(wire.source) is some(meaning) {
      match meaning {
        :compares(relation, a, b) =>
          comes_out(relation, a.value, b.value, sources, not wire.is_inverted)
        :implies(when, a, b) =>
          when == wire.is_inverted or describes(a, sources, true) and describes(b, sources, true)
      }
    }
  }
}

pub data Known { zeros: u64 = 0, ones: u64 = 0 }

pub type Facts { by_source: Map<Size, Known> = Map() }

spec fn Facts.say_one(self, wire: Wire) -> Bool {
  @by_source.get(wire.source) is some(known)
    and has_bit(if wire.is_inverted { known.zeros } else { known.ones }, wire.index)
}

// Whether they're true of a run where the sources have these values.
pub spec fn Facts.hold(self, sources: [u64]) -> Bool {
  every wire: Wire { not @say_one(wire) or is_one(wire, sources) }
}

pub fn Facts.new() -> Facts {
  claim every sources: [u64] { result.hold(sources) }

  Facts {}
}

pub fn Facts.refine_bit(self, traced: Bit) -> Bit {
  claim every sources: [u64], x: Bool {
    if @hold(sources) {
      describes(result, sources, x) == describes(traced, sources, x)
    }
  }

  :input(wire) = traced else return traced

  // Names the wire that zeros are about.
  prove @say_one(wire.inverted()) or not @say_one(wire.inverted())
  known = @by_source.get(wire.source) else return traced
  if is_set(known.ones, wire.index) { return Bit.of(not wire.is_inverted) }
  if is_set(known.zeros, wire.index) { Bit.of(wire.is_inverted) } else { traced }
}

pub fn Facts.refine(self, traced: Value) -> Value {
  claim result.shape == traced.shape
  claim every sources: [u64], x: u64 {
    if @hold(sources) and stands_for(traced, sources, x) { stands_for(result, sources, x) }
  }

  var bits = traced.bits
  for at in 0..traced.shape.width { bits[at] = @refine_bit(bits[at]) }
  Value.of(traced.shape, bits)
}

fn Facts.set(edit self, wire: Wire) {
  claim every other: Wire {
    @say_one(other) == (other == wire or (old self).say_one(other))
  }

  edit known = @by_source.get_or_insert(wire.source, Known {})
  if wire.is_inverted {
    known.zeros |= u64(1) << wire.index
  } else {
    known.ones |= u64(1) << wire.index
  }
}

// Records that the condition is one, and what follows from that.
pub fn Facts.assume(edit self, condition: Bit, meanings: Map<Size, Meaning>) {
  // No run in which the condition is one is ruled out.
  claim every sources: [u64] {
    if (old self).hold(sources)
        and are_true(meanings, sources)
        and describes(condition, sources, true) {
      @hold(sources)
    }
  }

  var waiting: List<Bit> = [condition], comparisons = List<Wire>()
  while waiting.pop() is some(next) {
    invariant every sources: [u64] {
      if (old self).hold(sources)
          and are_true(meanings, sources)
          and describes(condition, sources, true) {
        @hold(sources)
          and (every each in waiting { describes(each, sources, true) })
          and (every each in comparisons { is_one(each, sources) })
      }
    }

    :input(wire) = @refine_bit(next) else continue
    @set(wire)
    match meanings.get(wire.source) else continue {
      :compares(_, _, _) => comparisons.push(wire)
      :implies(when, a, b) => if when != wire.is_inverted { waiting.extend([a, b]) }
    }
  }

  // These come last, since `t <= 255` only says something once `t >= 0` has cleared the sign.
  for wire in comparisons {
    invariant every sources: [u64] {
      if (old self).hold(sources)
          and are_true(meanings, sources)
          and describes(condition, sources, true) {
        @hold(sources)
      }
    }

    if meanings.get(wire.source) is some(:compares(relation, a, b)) {
      @assume_comparison(relation, a.value, b.value, not wire.is_inverted)
    }
  }
}

// If one value of a bit would give the outcome that's ruled out, the bit has the other value. The
// bits that a comparison settles are at the top, so this stops at the first that's still open.
fn Facts.assume_comparison(edit self, relation: Relation, a: Value, b: Value, outcome: Bool) {
  claim every sources: [u64] {
    if (old self).hold(sources) and comes_out(relation, a, b, sources, outcome) { @hold(sources) }
  }

  for side in [a, b] {
    for wire in reverse side.wires() {
      if @refine_bit(:input(wire)).is_fixed() { continue }
      @set(@settle(wire, relation, a, b, outcome) else break)
    }
  }
}

// The wire or its inverse, if that has to be one for the comparison to have this outcome.
fn Facts.settle(self, wire: Wire, relation: Relation, a: Value, b: Value, outcome: Bool) -> Wire? {
  claim every sources: [u64] {
    if @hold(sources) and comes_out(relation, a, b, sources, outcome) and result is some(settled) {
      is_one(settled, sources)
    }
  }

  left = @refine(a)
  right = @refine(b)
  for guess in [wire, wire.inverted()] {
    guessed = comparison.compare(relation, left.given(:input(guess)), right.given(:input(guess)))
    if guessed == Bit.of(not outcome) { return guess.inverted() }
  }

  none
}

// What holds whichever of the two ways was taken.
pub fn Facts.shared_with(self, other: Facts) -> Facts {
  claim every sources: [u64] {
    if @hold(sources) or other.hold(sources) { result.hold(sources) }
  }

  var by_source = Map<Size, Known>()
  for source, mine in @by_source {
    invariant every wire: Wire {
      if Facts { by_source }.say_one(wire) { @say_one(wire) and other.say_one(wire) }
    }

    theirs = other.by_source.get(source) else continue
    known = Known { zeros: mine.zeros & theirs.zeros, ones: mine.ones & theirs.ones }
    if known != Known {} { by_source[source] = known }
  }

  Facts { by_source }
}

// A bit that is one on this way and zero on the other, or else unknown.
pub fn Facts.contrast_with(self, other: Facts) -> Bit {
  claim every sources: [u64] {
    if @hold(sources) { describes(result, sources, true) }
  }

  claim every sources: [u64] {
    if other.hold(sources) { describes(result, sources, false) }
  }

  for source, mine in @by_source {
    theirs = other.by_source.get(source) else continue
    opposed = mine.ones & theirs.zeros | mine.zeros & theirs.ones
    if opposed == 0 { continue }
    index = opposed.trailing_zeros()
    wire = Wire { source, index, is_inverted: is_set(mine.zeros & theirs.ones, index) }
    prove @say_one(wire) and other.say_one(wire.inverted())
    return :input(wire)
  }

  :unknown
}

// A value on each of two ways, given what's known there, and where they meet.
pub data Merge { on_first: Value, on_second: Value, mixed: Value }

// For a value that is `a` on this way and `b` on the other. `choice` is their contrast.
pub fn Facts.merge(self, other: Facts, choice: Bit, a: Value, b: Value) -> Merge {
  claim result.mixed.shape == a.shape
  claim every sources: [u64], x: u64 {
    if @hold(sources) and describes(choice, sources, true) and stands_for(a, sources, x) {
      stands_for(result.mixed, sources, x)
    }
  }

  claim every sources: [u64], y: u64 {
    if other.hold(sources)
        and describes(choice, sources, false)
        and stands_for(b, sources, y)
        and a.shape == b.shape {
      stands_for(result.mixed, sources, y)
    }
  }

  on_first = @refine(a)
  on_second = other.refine(b)
  var bits = [Bit.unknown; 64]
  for at in 0..a.shape.width { bits[at] = @merge_bit(other, choice, a.bits[at], b.bits[at]) }

  Merge { on_first, on_second, mixed: Value.of(a.shape, bits) }
}

fn Facts.merge_bit(self, other: Facts, choice: Bit, a: Bit, b: Bit) -> Bit {
  claim every sources: [u64], x: Bool {
    if @hold(sources) and describes(choice, sources, true) and describes(a, sources, x)
        or other.hold(sources) and describes(choice, sources, false) and describes(b, sources, x) {
      describes(result, sources, x)
    }
  }

  (on_first, on_second) = (@refine_bit(a), other.refine_bit(b))

  // One side's bit may be right on both ways, given what's known on the other.
  if @refine_bit(b) == on_first { return b }
  if other.refine_bit(a) == on_second { a } else { bit.select(choice, on_first, on_second) }
}
