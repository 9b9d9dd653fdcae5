// Why long multiplication gives the product.
part of operators

// The product of `x` and the lowest `i` bits of `y`.
spec fn partial_product(x: u64, y: u64, i: Int) -> u64 { x *% low_bits(y, i) }

proof fn distribute(x: u64, p: u64, q: u64) { claim x *% (p +% q) == (x *% p) +% (x *% q) }

proof fn next_digit(x: u64, y: u64, i: Int) {
  require 0 <= i < 64
  claim partial_product(x, y, i + 1)
    == partial_product(x, y, i) +% if has_bit(y, i) { x <<% i } else { 0 }

  prove low_bits(y, i + 1) == low_bits(y, i) +% if has_bit(y, i) { u64(1) <<% i } else { 0 }

  distribute(x, low_bits(y, i), u64(1) <<% i)
  prove x *% (u64(1) <<% i) == x <<% i
}

proof fn multiply_next_digit(shape: Shape, i: Int) {
  require 0 <= i < 64
  claim every x: u64, y: u64 {
    spec before = go_convert(partial_product(x, y, i), shape)
    go_convert(partial_product(x, y, i + 1), shape)
      == if has_bit(y, i) {
        go_convert(before +% go_shift_left(x, i, shape), shape)
      } else {
        before
      }
  } by {
    next_digit(x, y, i)
    sums_convert(shape, partial_product(x, y, i), x <<% i)
  }

  claim every p: u64 {
    go_convert(go_convert(p, shape) +% go_convert(0, shape), shape) == go_convert(p, shape)
  }
}

proof fn sums_convert(shape: Shape, p: u64, q: u64) {
  claim go_convert(go_convert(p, shape) +% go_convert(q, shape), shape) == go_convert(p +% q, shape)
}

proof fn high_digits_drop_out(shape: Shape) {
  claim every x: u64, y: u64 {
    go_convert(partial_product(x, y, shape.width), shape) == go_convert(x *% y, shape)
  } by {
    drop_high_digits(shape, x, y)
  }
}

proof fn drop_high_digits(shape: Shape, x: u64, y: u64) {
  claim go_convert(partial_product(x, y, shape.width), shape) == go_convert(x *% y, shape)

  spec width = shape.width
  if width < 64 {
    prove y == low_bits(y, width) +% ((y >> width) <<% width)
    distribute(x, low_bits(y, width), (y >> width) <<% width)
    high_bits_convert(shape, partial_product(x, y, width), x *% (y >> width))
  }
}

proof fn high_bits_convert(shape: Shape, p: u64, q: u64) {
  require shape.width < 64
  claim go_convert(p +% (q <<% shape.width), shape) == go_convert(p, shape)
}
