// What the conditions on the way to some point say about the sources' bits.
import ./bit { Bit, Wire }
import ./comparison { Relation }
import ./value { Value }

// What a source that stands for a condition means.
pub type Meaning =
  | compares(Relation, Frozen<Value>, Frozen<Value>)
  | implies(Bool, Bit, Bit)  // If the source has this value, both bits are one.

data Known { zeros: u64 = 0, ones: u64 = 0 }

pub type Facts { by_source: Map<Size, Known> = Map() }

pub fn Facts.new() -> Facts { Facts {} }

pub fn Facts.refine_bit(self, traced: Bit) -> Bit {
  :input(wire) = traced else return traced
  known = @by_source.get(wire.source) else return traced
  if (known.ones >> wire.index) & 1 == 1 { return Bit.of(not wire.is_inverted) }
  if (known.zeros >> wire.index) & 1 == 1 { Bit.of(wire.is_inverted) } else { traced }
}

pub fn Facts.refine(self, traced: Value) -> Value {
  var bits = traced.bits
  for at in 0..traced.shape.width { bits[at] = @refine_bit(bits[at]) }
  Value.of(traced.shape, bits)
}

fn Facts.set(edit self, wire: Wire) {
  edit known = @by_source.get_or_insert(wire.source, Known {})
  if wire.is_inverted {
    known.zeros |= u64(1) << wire.index
  } else {
    known.ones |= u64(1) << wire.index
  }
}

// Records that the condition is one, and what follows from that.
pub fn Facts.assume(edit self, condition: Bit, meanings: Map<Size, Meaning>) {
  var waiting: List<Bit> = [condition], comparisons = List<Wire>()
  while waiting.pop() is some(next) {
    :input(wire) = @refine_bit(next) else continue
    @set(wire)
    match meanings.get(wire.source) else continue {
      :compares(_, _, _) => comparisons.push(wire)
      :implies(when, a, b) => if when != wire.is_inverted { waiting.extend([a, b]) }
    }
  }

  // These come last, since `t <= 255` only says something once `t >= 0` has cleared the sign.
  for wire in comparisons {
    if meanings.get(wire.source) is some(:compares(relation, a, b)) {
      @assume_comparison(relation, a.value, b.value, Bit.of(wire.is_inverted))
    }
  }
}

// If one value of a bit would give the outcome that's ruled out, the bit has the other value. The
// bits that a comparison settles are at the top, so this stops at the first that's still open.
fn Facts.assume_comparison(edit self, relation: Relation, a: Value, b: Value, ruled_out: Bit) {
  for side in [a, b] {
    for wire in reverse side.wires() {
      if @refine_bit(:input(wire)).is_fixed() { continue }
      left = @refine(a)
      right = @refine(b)
      impossible = [wire, wire.inverted()].first_where(guess => {
        comparison.compare(relation, left.given(:input(guess)), right.given(:input(guess)))
          == ruled_out
      }) else break

      @set(impossible.inverted())
    }
  }
}

// What holds whichever of the two ways was taken.
pub fn Facts.shared_with(self, other: Facts) -> Facts {
  var by_source = Map<Size, Known>()
  for source, mine in @by_source {
    theirs = other.by_source.get(source) else continue
    known = Known { zeros: mine.zeros & theirs.zeros, ones: mine.ones & theirs.ones }
    if known != Known {} { by_source[source] = known }
  }

  Facts { by_source }
}

// A bit that is one on this way and zero on the other, or else unknown.
pub fn Facts.contrast_with(self, other: Facts) -> Bit {
  for source, mine in @by_source {
    theirs = other.by_source.get(source) else continue
    opposed = mine.ones & theirs.zeros | mine.zeros & theirs.ones
    if opposed == 0 { continue }
    index = opposed.trailing_zeros()
    return :input(Wire { source, index, is_inverted: (mine.zeros >> index) & 1 == 1 })
  }

  :unknown
}
