// Go's comparisons, on values that are only partly known.
import ./bit { Bit, describes }
import ./value { Shape, Value, describe_all, go_is_negative, low_bits }

pub type Relation = equal | not_equal | less | at_most | greater | at_least

pub spec fn go_compare(relation: Relation, x: u64, y: u64, shape: Shape) -> Bool {
  match relation {
    :equal => x == y
    :not_equal => x != y
    :less => go_is_less(x, y, shape)
    :at_most => go_is_less(x, y, shape) or x == y
    :greater => go_is_less(y, x, shape)
    :at_least => go_is_less(y, x, shape) or x == y
  }
}

spec fn go_is_less(x: u64, y: u64, shape: Shape) -> Bool {
  if go_is_negative(x, shape) == go_is_negative(y, shape) {
    x < y
  } else {
    go_is_negative(x, shape)
  }
}

// Tries the highest varying bit as one and as zero. That bit is the sign of a widened number, whose
// copies can't differ, and so this sees that `int(x) == 200` never holds for an int8.
pub fn compare(relation: Relation, a: Value, b: Value) -> Bit {
  require a.shape == b.shape
  claim every sources: [u64], x: u64, y: u64 {
    if describe_all(a.bits, sources, x) and describe_all(b.bits, sources, y) {
      describes(result, sources, go_compare(relation, x, y, a.shape))
    }
  }

  pivot = highest_input(a) else highest_input(b) else return compare_bitwise(relation, a, b)
  if_set = compare_bitwise(relation, a.given(pivot), b.given(pivot))
  if_clear = compare_bitwise(relation, a.given(pivot.inverted()), b.given(pivot.inverted()))
  bit.select(pivot, if_set, if_clear)
}

fn highest_input(operand: Value) -> Bit? { operand.bits.last_where(each => each is :input(_)) }

fn compare_bitwise(relation: Relation, a: Value, b: Value) -> Bit {
  require a.shape == b.shape
  claim every sources: [u64], x: u64, y: u64 {
    if describe_all(a.bits, sources, x) and describe_all(b.bits, sources, y) {
      describes(result, sources, go_compare(relation, x, y, a.shape))
    }
  }

  match relation {
    :equal => is_equal(a, b)
    :not_equal => is_equal(a, b).inverted()
    :less => is_less(a, b)
    :at_most => is_less(b, a).inverted()
    :greater => is_less(b, a)
    :at_least => is_less(a, b).inverted()
  }
}

fn is_equal(a: Value, b: Value) -> Bit {
  claim every sources: [u64], x: u64, y: u64 {
    if describe_all(a.bits, sources, x) and describe_all(b.bits, sources, y) {
      describes(result, sources, x == y)
    }
  }

  var differs = Bit.zero
  for i in 0..64 {
    invariant every sources: [u64], x: u64, y: u64 {
      if describe_all(a.bits, sources, x) and describe_all(b.bits, sources, y) {
        describes(differs, sources, differ_below(x, y, i))
      }
    }

    proof compare_next_bit(i)
    differs = bit.either(differs, bit.differ(a.bits[i], b.bits[i]))
  }

  differs.inverted()
}

fn is_less(a: Value, b: Value) -> Bit {
  claim every sources: [u64], x: u64, y: u64 {
    if describe_all(a.bits, sources, x) and describe_all(b.bits, sources, y) {
      describes(result, sources, go_is_less(x, y, a.shape))
    }
  }

  var less = Bit.zero
  for i in 0..63 {
    invariant every sources: [u64], x: u64, y: u64 {
      if describe_all(a.bits, sources, x) and describe_all(b.bits, sources, y) {
        describes(less, sources, is_less_below(x, y, i))
      }
    }

    proof compare_next_bit(i)
    less = bit.majority(a.bits[i].inverted(), b.bits[i], less)
  }

  proof compare_next_bit(63)
  if a.shape.is_signed {
    bit.majority(a.bits[63], b.bits[63].inverted(), less)
  } else {
    bit.majority(a.bits[63].inverted(), b.bits[63], less)
  }
}

// The rest is for the proofs above.

spec fn differ_below(x: u64, y: u64, i: Int) -> Bool { low_bits(x, i) != low_bits(y, i) }
spec fn is_less_below(x: u64, y: u64, i: Int) -> Bool { low_bits(x, i) < low_bits(y, i) }

proof fn compare_next_bit(i: Int) {
  require 0 <= i < 64
  claim every x: u64, y: u64 {
    differ_below(x, y, i + 1) == (differ_below(x, y, i) or has_bit(x, i) != has_bit(y, i))
  }

  claim every x: u64, y: u64 {
    is_less_below(x, y, i + 1)
      == if has_bit(x, i) == has_bit(y, i) { is_less_below(x, y, i) } else { has_bit(y, i) }
  }
}
