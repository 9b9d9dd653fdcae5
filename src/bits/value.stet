// What is known about each bit of a Go integer or bool, and the operations that move or mask bits.
import masks
import ./bit { Bit, Wire, describes, is_set }

// The Go types whose values are traced. `int`, `uint` and `uintptr` are read as one of these.
pub table Shape | width: Int | is_signed: Bool {
  bool          | 1          | false
  uint8         | 8          | false
  uint16        | 16         | false
  uint32        | 32         | false
  uint64        | 64         | false
  int8          | 8          | true
  int16         | 16         | true
  int32         | 32         | true
  int64         | 64         | true
}

// The lowest bit is first. Above the shape's width are copies of the sign bit, or zeros if it has
// none, so that one 64-bit operation followed by `of` serves for every type.
pub type Value { pub readonly shape: Shape, pub readonly bits: [Bit; 64] }

// Whether each of the bits is true of `n`, in a run where the sources have these values.
pub spec fn describe_all(bits: [Bit; 64], sources: [u64], n: u64) -> Bool {
  every i in 0..64 { describes(bits[i], sources, has_bit(n, i)) }
}

// Go's conversion to a type. It doesn't use the table of shapes, so that it checks the table too.
pub spec fn go_convert(n: u64, shape: Shape) -> u64 {
  match shape {
    :bool => n & 1
    :uint8 => n & 0xFF
    :uint16 => n & 0xFFFF
    :uint32 => n & 0xFFFF_FFFF
    :int8 => if n & 0x80 == 0 { n & 0xFF } else { n | 0xFFFF_FFFF_FFFF_FF00 }
    :int16 => if n & 0x8000 == 0 { n & 0xFFFF } else { n | 0xFFFF_FFFF_FFFF_0000 }
    :int32 => if n & 0x8000_0000 == 0 { n & 0xFFFF_FFFF } else { n | 0xFFFF_FFFF_0000_0000 }
    :uint64 | :int64 => n
  }
}

// Whether the value is a true description of `n`, which is a number of its type.
pub spec fn stands_for(traced: Value, sources: [u64], n: u64) -> Bool {
  describe_all(traced.bits, sources, n) and n == go_convert(n, traced.shape)
}

pub spec fn go_is_negative(n: u64, shape: Shape) -> Bool {
  shape is :int8 | :int16 | :int32 | :int64 and has_bit(n, 63)
}

// The number that the 64 bits stand for.
pub spec fn go_number(n: u64, shape: Shape) -> Int {
  if go_is_negative(n, shape) { Int(n) - (1 << 64) } else { Int(n) }
}

// In Go a count of any size is allowed, and isn't reduced by the width.
pub spec fn go_shift_left(n: u64, count: Int, shape: Shape) -> u64 {
  if 0 <= count < 64 { go_convert(n <<% count, shape) } else { 0 }
}

pub spec fn go_shift_right(n: u64, count: Int, shape: Shape) -> u64 {
  shifted: u64 = if go_is_negative(n, shape) {
    if 0 <= count < 64 { ~(~n >> count) } else { 0xFFFF_FFFF_FFFF_FFFF }
  } else {
    if 0 <= count < 64 { n >> count } else { 0 }
  }

  go_convert(shifted, shape)
}

pub spec fn low_bits(n: u64, count: Int) -> u64 {
  if 0 <= count < 64 { n & ((u64(1) <<% count) -% 1) } else { n }
}

spec fn is_within(n: u64, width: Int, is_signed: Bool) -> Bool {
  if not is_signed { return n == low_bits(n, width) }
  n == low_bits(n, width - 1) or ~n == low_bits(~n, width - 1)
}

// Converts the 64 bits to `shape`, as Go does.
pub fn Value.of(shape: Shape, bits: [Bit; 64]) -> Value {
  claim result.shape == shape
  claim every i in 0..shape.width { result.bits[i] == bits[i] }
  claim every sources: [u64], n: u64 {
    if describe_all(bits, sources, n) { describe_all(result.bits, sources, go_convert(n, shape)) }
  }

  fill: Bit = if shape.is_signed { bits[shape.width - 1] } else { :zero }
  var extended = bits
  for i in shape.width..64 { extended[i] = fill }
  Value { shape, bits: extended }
}

pub fn Value.constant(shape: Shape, n: u64) -> Value {
  claim result.shape == shape
  claim every sources: [u64] { describe_all(result.bits, sources, go_convert(n, shape)) }

  var bits = [Bit.zero; 64]
  for i in 0..64 { bits[i] = Bit.of(is_set(n, i)) }
  Value.of(shape, bits)
}

// A source's own bits, of which the lowest `width` may vary. The rest copy the sign or are zero.
pub fn Value.of_source(shape: Shape, source: Size, width: Int, is_signed: Bool) -> Value {
  require 1 <= width <= 64
  claim every sources: [u64], n: u64 {
    if sources.get(source) == n and is_within(n, width, is_signed) {
      describe_all(result.bits, sources, go_convert(n, shape))
    }
  }

  var bits = [Bit.zero; 64]
  for i in 0..64 {
    if i < width or is_signed { bits[i] = :input(Wire { source, index: min(i, width - 1) }) }
  }

  Value.of(shape, bits)
}

// The bits that the value's type really has.
pub fn Value.own_bits(self) -> [Bit] { @bits[..@shape.width] }

// The bits of sources that it holds, from the lowest position up.
pub fn Value.wires(self) -> List<Wire> {
  @own_bits().filter_map(each => if each is :input(wire) { wire } else { none })
}

pub fn Value.is_fixed(self) -> Bool { @own_bits().all(each => each.is_fixed()) }

// Whether one source fills it, with each bit where it began.
pub fn Value.is_one_source(self) -> Bool {
  :input(lowest) = @bits[0] else return false
  for index in 0..@shape.width {
    if @bits[index] != :input(Wire { source: lowest.source, index }) { return false }
  }

  true
}

// The value's 64-bit pattern, if it's the same in every run.
pub fn Value.as_constant(self) -> u64? {
  claim every sources: [u64], x: u64 {
    if describe_all(@bits, sources, x) and result is some(n) { n == x }
  }

  if not @bits.all(each => each.is_fixed()) { return none }
  proof same_bits(@least(), @most())
  @least()
}

// The bits that are set in every run.
pub fn Value.least(self) -> u64 {
  claim every i in 0..64 { has_bit(result, i) == (@bits[i] is :one) }
  claim every sources: [u64], x: u64 {
    if describe_all(@bits, sources, x) { result & ~x == 0 }
  }

  @mask_of(each => each is :one)
}

// The bits that may be set in some run.
pub fn Value.most(self) -> u64 {
  claim every i in 0..64 { has_bit(result, i) == (@bits[i] is not :zero) }
  claim every sources: [u64], x: u64 {
    if describe_all(@bits, sources, x) { x & ~result == 0 }
  }

  @mask_of(each => each is not :zero)
}

// The same as a number, which may be negative.
pub fn Value.as_number(self) -> i128? {
  claim every sources: [u64], x: u64 {
    if describe_all(@bits, sources, x) and result is some(n) { n == go_number(x, @shape) }
  }

  pattern = try @as_constant()
  if @shape.is_signed { i128(Int.wrap(pattern)) } else { i128(pattern) }
}

// Has a bit set at each of the 64 positions whose bit passes the test.
pub fn Value.mask_of(self, passes: fn(Bit) -> Bool) -> u64 {
  masks.bitmask_x64(i => passes(@bits[i]))
}

pub fn Value.inverted(self) -> Value {
  claim result.shape == @shape
  claim every sources: [u64], x: u64 {
    if describe_all(@bits, sources, x) {
      describe_all(result.bits, sources, go_convert(~x, @shape))
    }
  }

  var bits = @bits
  for i in 0..64 { bits[i] = @bits[i].inverted() }
  Value.of(@shape, bits)
}

pub fn Value.shifted_left(self, count: Size) -> Value {
  claim result.shape == @shape
  claim every sources: [u64], x: u64 {
    if describe_all(@bits, sources, x) {
      describe_all(result.bits, sources, go_shift_left(x, count, @shape))
    }
  }

  var bits = @bits
  for i in 0..64 {
    bits[i] = if i < count { :zero } else { @bits[i - count] }
  }

  Value.of(@shape, bits)
}

pub fn Value.shifted_right(self, count: Size) -> Value {
  claim result.shape == @shape
  claim every sources: [u64], x: u64 {
    if describe_all(@bits, sources, x) {
      describe_all(result.bits, sources, go_shift_right(x, count, @shape))
    }
  }

  fill = @sign()
  var bits = @bits
  for i in 0..64 {
    bits[i] = if i + count < 64 { @bits[i + count] } else { fill }
  }

  Value.of(@shape, bits)
}

// The bit that is one when the value is negative.
pub fn Value.sign(self) -> Bit {
  if @shape.is_signed { @bits[63] } else { :zero }
}

// This value, in the runs where `fact` is one.
pub fn Value.given(self, fact: Bit) -> Value {
  claim result.shape == @shape
  claim every sources: [u64], x: u64 {
    if describe_all(@bits, sources, x) and describes(fact, sources, true) {
      describe_all(result.bits, sources, x)
    }
  }

  var bits = @bits
  for i in 0..64 { bits[i] = @bits[i].given(fact) }
  Value { shape: @shape, bits }
}

// The value that is `if_set` when `condition` is one, and `if_clear` when it's zero.
pub fn select(condition: Bit, if_set: Value, if_clear: Value) -> Value {
  claim result.shape == if_set.shape
  claim every sources: [u64], c: Bool, x: u64, y: u64 {
    if describes(condition, sources, c)
        and describe_all(if_set.bits, sources, x)
        and describe_all(if_clear.bits, sources, y) {
      describe_all(result.bits, sources, if c { x } else { y })
    }
  }

  var bits = if_set.bits
  for i in 0..64 {
    bits[i] = bit.select(condition, if_set.bits[i], if_clear.bits[i])
  }

  Value { shape: if_set.shape, bits }
}

proof fn same_bits(a: u64, b: u64) {
  claim if every i in 0..64 { has_bit(a, i) == has_bit(b, i) } { a == b } by bits
}
