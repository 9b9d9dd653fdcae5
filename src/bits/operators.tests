import ../testing/patterns { input, pattern }

fn low(width: Int, source: Size) -> Value { Value.of_source(:uint8, source, width, false) }
fn byte(n: u64) -> Value { Value.constant(:uint8, n) }

test "adding fields that don't overlap keeps their bits" {
  expect pattern(add(low(3, 0).shifted_left(4), low(4, 1))) == "0 a2 a1 a0 b3 b2 b1 b0"
}

test "a carry stops where it can't go further" {
  expect pattern(add(low(4, 0), byte(4))) == "0 0 0 ? ? !a2 a1 a0"
  expect pattern(subtract(byte(15), low(4, 0))) == "0 0 0 0 !a3 !a2 !a1 !a0"
}

test "multiplying and dividing by a power of two move bits" {
  expect pattern(multiply(low(3, 0), byte(16))) == "0 a2 a1 a0 0 0 0 0"
  expect pattern(multiply(byte(16), low(3, 0))) == "0 a2 a1 a0 0 0 0 0"
  expect pattern(divide(:quotient, low(6, 0), byte(8))) == "0 0 0 0 0 a5 a4 a3"
  expect pattern(divide(:remainder, low(6, 0), byte(8))) == "0 0 0 0 0 a2 a1 a0"
}

test "a division that can't just move bits only limits the size of the result" {
  expect pattern(divide(:quotient, low(8, 0), byte(10))) == "0 0 0 ? ? ? ? ?"
  expect pattern(divide(:remainder, low(8, 0), byte(10))) == "0 0 0 0 ? ? ? ?"
  expect pattern(divide(:quotient, input(:int8, 0), Value.constant(:int8, 2))) == "? ? ? ? ? ? ? ?"
}

test "a count that isn't known moves bits only as far as it can reach" {
  expect pattern(shift(:left, byte(1), low(1, 0))) == "0 0 0 0 0 0 a0 !a0"
  expect pattern(shift(:left, byte(1), low(2, 0))) == "0 0 0 0 ? ? ? ?"
}

// Hides the bits of `n` that are set in `hidden`.
fn partly_known(shape: Shape, n: u64, hidden: u64) -> Value {
  var bits = Value.constant(shape, n).bits
  for i in 0..64 {
    if (hidden >> i) & 1 == 1 { bits[i] = :unknown }
  }

  Value.of(shape, bits)
}

fn allows(traced: Value, n: u64) -> Bool {
  actual = Value.constant(traced.shape, n).mask_of(each => each is :one)
  must_be_set = traced.mask_of(each => each is :one)
  may_be_set = traced.mask_of(each => each is not :zero)
  must_be_set & ~actual == 0 and actual & ~may_be_set == 0
}

test "products, quotients and remainders allow the real answer" (
  shape: Shape,
  x: u64,
  y: u64,
  x_hidden: u64,
  y_hidden: u64,
) {
  a = partly_known(shape, x, x_hidden)
  b = partly_known(shape, y, y_hidden)
  expect allows(multiply(a, b), x *% y)

  dividend = Value.constant(shape, x).as_number() else panic("a constant has a number")
  divisor = Value.constant(shape, y).as_number() else panic("a constant has a number")
  if divisor != 0 {
    expect allows(divide(:quotient, a, b), u64.wrap(dividend / divisor))
    expect allows(divide(:remainder, a, b), u64.wrap(dividend % divisor))
  }
}
