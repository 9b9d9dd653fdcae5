// Go's binary operators, on values that are only partly known.
part proofs/products, proofs/quotients

import ./bit { Bit, describes }
import ./value {
  Shape, Value, describe_all, go_convert, go_is_negative, go_number, go_shift_left, go_shift_right,
  low_bits,
}

pub type Gate = bit_and | bit_or | bit_xor | and_not

pub spec fn go_gate(gate: Gate, x: u64, y: u64) -> u64 {
  match gate {
    :bit_and => x & y
    :bit_or => x | y
    :bit_xor => x ^ y
    :and_not => x & ~y
  }
}

pub fn bitwise(gate: Gate, a: Value, b: Value) -> Value {
  claim result.shape == a.shape
  claim every sources: [u64], x: u64, y: u64 {
    if describe_all(a.bits, sources, x) and describe_all(b.bits, sources, y) {
      describe_all(result.bits, sources, go_convert(go_gate(gate, x, y), a.shape))
    }
  }

  var bits = a.bits
  for i in 0..64 {
    bits[i] = match gate {
      :bit_and => bit.both(a.bits[i], b.bits[i])
      :bit_or => bit.either(a.bits[i], b.bits[i])
      :bit_xor => bit.differ(a.bits[i], b.bits[i])
      :and_not => bit.both(a.bits[i], b.bits[i].inverted())
    }
  }

  Value.of(a.shape, bits)
}

pub fn add(a: Value, b: Value) -> Value {
  claim result.shape == a.shape
  claim every sources: [u64], x: u64, y: u64 {
    if describe_all(a.bits, sources, x) and describe_all(b.bits, sources, y) {
      describe_all(result.bits, sources, go_convert(x +% y, a.shape))
    }
  }

  var bits = a.bits, carry = Bit.zero
  for i in 0..64 {
    invariant every sources: [u64], x: u64, y: u64 {
      if describe_all(a.bits, sources, x) and describe_all(b.bits, sources, y) {
        (i == 64 or describes(carry, sources, carries_into(x, y, i)))
          and every k in 0..i { describes(bits[k], sources, has_bit(x +% y, k)) }
      }
    }

    proof full_adder(i)
    bits[i] = bit.differ(bit.differ(a.bits[i], b.bits[i]), carry)
    carry = bit.majority(a.bits[i], b.bits[i], carry)
  }

  Value.of(a.shape, bits)
}

pub fn subtract(a: Value, b: Value) -> Value {
  claim every sources: [u64], x: u64, y: u64 {
    if describe_all(a.bits, sources, x) and describe_all(b.bits, sources, y) {
      describe_all(result.bits, sources, go_convert(x -% y, a.shape))
    }
  }

  proof subtract_by_inverting(a.shape)
  add(a.inverted(), b).inverted()
}

// Long multiplication, which moves each bit exactly if either side is a power of two.
pub fn multiply(a: Value, b: Value) -> Value {
  claim every sources: [u64], x: u64, y: u64 {
    if describe_all(a.bits, sources, x)
        and describe_all(b.bits, sources, y)
        and a.shape == b.shape {
      describe_all(result.bits, sources, go_convert(x *% y, a.shape))
    }
  }

  if a.is_fixed() { multiply_by_digits(b, a) } else { multiply_by_digits(a, b) }
}

fn multiply_by_digits(factor: Value, digits: Value) -> Value {
  claim result.shape == factor.shape
  claim every sources: [u64], x: u64, y: u64 {
    if describe_all(factor.bits, sources, x) and describe_all(digits.bits, sources, y) {
      describe_all(result.bits, sources, go_convert(x *% y, factor.shape))
    }
  }

  shape = factor.shape
  zero = Value.constant(shape, 0)
  var total = zero
  for i in 0..shape.width {
    invariant total.shape == shape
    invariant every sources: [u64], x: u64, y: u64 {
      if describe_all(factor.bits, sources, x) and describe_all(digits.bits, sources, y) {
        describe_all(total.bits, sources, go_convert(partial_product(x, y, i), shape))
      }
    }

    proof multiply_next_digit(shape, i)
    digit = digits.bits[i]
    if digit is not :zero {
      total = add(total, value.select(digit, factor.shifted_left(i), zero))
    }
  }

  proof high_digits_drop_out(shape)
  total
}

pub type Direction = left | right

pub spec fn go_shift(direction: Direction, x: u64, count: Int, shape: Shape) -> u64 {
  match direction {
    :left => go_shift_left(x, count, shape)
    :right => go_shift_right(x, count, shape)
  }
}

// Shifts by each of the count's bits in turn, as a barrel shifter does. A negative count panics in
// Go, so whatever is said of its result is true.
pub fn shift(direction: Direction, a: Value, count: Value) -> Value {
  claim every sources: [u64], x: u64, n: u64 {
    if describe_all(a.bits, sources, x)
        and describe_all(count.bits, sources, n)
        and x == go_convert(x, a.shape) {
      describe_all(result.bits, sources, go_shift(direction, x, count_below(n, 64), a.shape))
    }
  }

  var shifted = a
  for i in 0..64 {
    invariant shifted.shape == a.shape
    invariant every sources: [u64], x: u64, n: u64 {
      if describe_all(a.bits, sources, x)
          and describe_all(count.bits, sources, n)
          and x == go_convert(x, a.shape) {
        describe_all(shifted.bits, sources, go_shift(direction, x, count_below(n, i), a.shape))
      }
    }

    digit = count.bits[i]
    step = if i < 6 { 1 << i } else { 64 }
    proof count_next_bit(i, step)
    proof shifts_add_up(direction, a.shape, step)
    if digit is :zero { continue }
    moved = match direction {
      :left => shifted.shifted_left(step)
      :right => shifted.shifted_right(step)
    }

    shifted = value.select(digit, moved, shifted)
  }

  shifted
}

pub type Division = quotient | remainder

// Go rounds toward zero, as Stet does. Only the least number divided by -1 has to wrap.
pub spec fn go_divide(division: Division, x: u64, y: u64, shape: Shape) -> u64 {
  if y == 0 { return 0 }
  (dividend, divisor) = (go_number(x, shape), go_number(y, shape))
  exact = if division is :quotient { dividend / divisor } else { dividend % divisor }
  go_convert(u64(exact.floor_mod(1 << 64)), shape)
}

// Dividing by zero panics in Go, so whatever is said of its result is true.
pub fn divide(division: Division, a: Value, b: Value) -> Value {
  claim every sources: [u64], x: u64, y: u64 {
    if describe_all(a.bits, sources, x)
        and describe_all(b.bits, sources, y)
        and a.shape == b.shape
        and y != 0 {
      describe_all(result.bits, sources, go_divide(division, x, y, a.shape))
    }
  }

  if a.as_number() is some(x) and b.as_number() is some(y) and y != 0 {
    return Value.constant(a.shape, u64.wrap(if division is :quotient { x / y } else { x % y }))
  }

  if a.sign() is not :zero or b.sign() is not :zero { return any_up_to(u64.max_value(), a.shape) }
  divide_plainly(division, a, b)
}

// For operands that are never negative.
fn divide_plainly(division: Division, a: Value, b: Value) -> Value {
  claim every sources: [u64], x: u64, y: u64 {
    if describe_all(a.bits, sources, x)
        and describe_all(b.bits, sources, y)
        and not go_is_negative(x, a.shape)
        and y != 0 {
      describe_all(result.bits, sources, go_convert(plain_divide(division, x, y), a.shape))
    }
  }

  if b.as_constant() is some(y) and y.is_power_of_two() {
    proof divides_by_power(y, a.shape)
    return match division {
      :quotient => a.shifted_right(y.trailing_zeros())
      :remainder => bitwise(:bit_and, a, Value.constant(a.shape, y - 1))
    }
  }

  limit = match division {
    :quotient => a.most() / max(b.least(), 1)
    :remainder => min(a.most(), max(b.most(), 1) - 1)
  }

  prove every sources: [u64], x: u64, y: u64 {
    if describe_all(a.bits, sources, x) and describe_all(b.bits, sources, y) and y != 0 {
      plain_divide(division, x, y) <= limit
    }
  } by {
    division_is_bounded(x, y, a.most(), b.least(), b.most())
  }

  any_up_to(limit, a.shape)
}

fn any_up_to(limit: u64, shape: Shape) -> Value {
  claim every sources: [u64], n: u64 {
    if n <= limit { describe_all(result.bits, sources, go_convert(n, shape)) }
  }

  proof has_no_higher_bits(limit)
  var bits = [Bit.zero; 64]
  for i in 0..limit.bit_width() { bits[i] = :unknown }
  Value.of(shape, bits)
}

// The rest is for the proofs above.

spec fn carries_into(x: u64, y: u64, i: Int) -> Bool { has_bit((x +% y) ^ x ^ y, i) }

proof fn full_adder(i: Int) {
  require 0 <= i < 64
  claim every x: u64, y: u64 {
    has_bit(x +% y, i) == ((has_bit(x, i) != has_bit(y, i)) != carries_into(x, y, i))
  }

  claim every x: u64, y: u64 {
    i == 63
      or carries_into(x, y, i + 1)
        == if has_bit(x, i) == has_bit(y, i) { has_bit(x, i) } else { carries_into(x, y, i) }
  }
}

proof fn subtract_by_inverting(shape: Shape) {
  claim every x: u64, y: u64 {
    go_convert(~go_convert(go_convert(~x, shape) +% y, shape), shape) == go_convert(x -% y, shape)
  }
}

// The count that the lowest `i` bits of `n` make. All counts from 64 up shift alike.
pub spec fn count_below(n: u64, i: Int) -> Int {
  if low_bits(n, i) < 64 { Int(low_bits(n, i)) } else { 64 }
}

proof fn count_next_bit(i: Int, step: Int) {
  require 0 <= i < 64, step == if i < 6 { 1 << i } else { 64 }
  claim every n: u64 {
    count_below(n, i + 1)
      == if has_bit(n, i) { min(count_below(n, i) + step, 64) } else { count_below(n, i) }
  }
}

proof fn shifts_add_up(direction: Direction, shape: Shape, step: Int) {
  require 0 <= step <= 64
  claim every x: u64, count: Int {
    if 0 <= count <= 64 and x == go_convert(x, shape) {
      go_shift(direction, go_shift(direction, x, count, shape), step, shape)
        == go_shift(direction, x, min(count + step, 64), shape)
    }
  } by {
    two_shifts(direction, shape, x, count, step)
  }
}

proof fn two_shifts(direction: Direction, shape: Shape, x: u64, count: Int, step: Int) {
  claim if 0 <= count <= 64 and 0 <= step <= 64 and x == go_convert(x, shape) {
    go_shift(direction, go_shift(direction, x, count, shape), step, shape)
      == go_shift(direction, x, min(count + step, 64), shape)
  } by bits
}
