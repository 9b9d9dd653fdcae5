// What is known about one bit, and the logic gates on such bits.

pub type Position = Int where 0 <= it < 64

pub fn is_set(mask: u64, at: Position) -> Bool { (mask >> at) & 1 == 1 }

// One bit of a source, which is a number that the traced code doesn't fix, such as a parameter.
pub data Wire { source: Size, index: Position, is_inverted: Bool = false }

pub fn Wire.inverted(self) -> Wire { Wire { ..self, is_inverted: not @is_inverted } }

pub fn Wire.upright(self) -> Wire { Wire { ..self, is_inverted: false } }

pub type Bit = zero | one | input(Wire) | unknown

// Whether `bit` is a true description of `actual`, in a run where the sources have these values.
pub spec fn describes(bit: Bit, sources: [u64], actual: Bool) -> Bool {
  match bit {
    :zero => not actual
    :one => actual
    :input(wire) =>
      actual == (has_bit(sources.get(wire.source) else 0, wire.index) != wire.is_inverted)
    :unknown => true
  }
}

pub fn Bit.of(is_one: Bool) -> Bit {
  if is_one { :one } else { :zero }
}

pub fn Bit.is_fixed(self) -> Bool { self is :zero | :one }

// Whether the two are equal in every run. Two unknown bits may differ.
pub fn Bit.is_same(self, other: Bit) -> Bool {
  match (self, other) {
    (:zero, :zero) | (:one, :one) => true
    (:input(a), :input(b)) =>
      a.source == b.source and a.index == b.index and a.is_inverted == b.is_inverted
    else => false
  }
}

pub fn Bit.is_opposite(self, other: Bit) -> Bool { @is_same(other.inverted()) }

pub fn Bit.inverted(self) -> Bit {
  match self {
    :zero => :one
    :one => :zero
    :input(wire) => :input(wire.inverted())
    :unknown => :unknown
  }
}

pub fn both(a: Bit, b: Bit) -> Bit {
  claim every sources: [u64], x: Bool, y: Bool {
    if describes(a, sources, x) and describes(b, sources, y) { describes(result, sources, x and y) }
  }

  if a is :zero or b is :zero or a.is_opposite(b) { return :zero }
  if b is :one or a.is_same(b) { return a }
  if a is :one { b } else { :unknown }
}

pub fn either(a: Bit, b: Bit) -> Bit {
  claim every sources: [u64], x: Bool, y: Bool {
    if describes(a, sources, x) and describes(b, sources, y) { describes(result, sources, x or y) }
  }

  both(a.inverted(), b.inverted()).inverted()
}

pub fn differ(a: Bit, b: Bit) -> Bit {
  claim every sources: [u64], x: Bool, y: Bool {
    if describes(a, sources, x) and describes(b, sources, y) { describes(result, sources, x != y) }
  }

  select(a, b.inverted(), b)
}

// The bit that is `if_set` when `condition` is one, and `if_clear` when it's zero.
pub fn select(condition: Bit, if_set: Bit, if_clear: Bit) -> Bit {
  claim every sources: [u64], c: Bool, x: Bool, y: Bool {
    if describes(condition, sources, c)
        and describes(if_set, sources, x)
        and describes(if_clear, sources, y) {
      describes(result, sources, if c { x } else { y })
    }
  }

  if condition is :zero { return if_clear }
  if condition is :one or if_set.is_same(if_clear) { return if_set }
  high = if_set.given(condition)
  low = if_clear.given(condition.inverted())
  match (high, low) {
    (:one, :zero) => condition
    (:zero, :one) => condition.inverted()
    else => if high.is_same(low) { high } else { :unknown }
  }
}

// This bit, in the runs where `fact` is one.
pub fn Bit.given(self, fact: Bit) -> Bit {
  claim every sources: [u64], x: Bool {
    if describes(self, sources, x) and describes(fact, sources, true) {
      describes(result, sources, x)
    }
  }

  if @is_same(fact) { :one } else if @is_opposite(fact) { :zero } else { self }
}

// The value that at least two of the three have, which is an adder's carry.
pub fn majority(a: Bit, b: Bit, c: Bit) -> Bit {
  claim every sources: [u64], x: Bool, y: Bool, z: Bool {
    if describes(a, sources, x) and describes(b, sources, y) and describes(c, sources, z) {
      describes(result, sources, x and y or x and z or y and z)
    }
  }

  if a.is_same(b) or a.is_same(c) or b.is_opposite(c) { return a }
  if b.is_same(c) or a.is_opposite(c) { return b }
  if a.is_opposite(b) { c } else { :unknown }
}
