// Why each of the ways to divide gives Go's answer.
part of operators

spec fn plain_divide(division: Division, x: u64, y: u64) -> u64 {
  if y == 0 { 0 } else if division is :quotient { x / y } else { x % y }
}

proof fn divides_by_power(y: u64, shape: Shape) {
  require y.is_power_of_two()
  claim every x: u64 {
    go_is_negative(x, shape)
      or go_convert(plain_divide(:quotient, x, y), shape)
        == go_shift_right(x, y.trailing_zeros(), shape)
  }

  claim every x: u64 {
    go_convert(plain_divide(:remainder, x, y), shape)
      == go_convert(go_gate(:bit_and, x, go_convert(y - 1, shape)), shape)
  } by {
    prove plain_divide(:remainder, x, y) == x & (y - 1)
  }
}

proof fn division_is_bounded(x: u64, y: u64, most_x: u64, least_y: u64, most_y: u64) {
  require x & ~most_x == 0, least_y & ~y == 0, y & ~most_y == 0, y != 0
  claim plain_divide(:quotient, x, y) <= most_x / max(least_y, 1)
  claim plain_divide(:remainder, x, y) <= min(most_x, max(most_y, 1) - 1)

  prove x <= most_x and least_y <= y <= most_y
}

proof fn has_no_higher_bits(limit: u64) {
  claim every n: u64 {
    n > limit or every i in limit.bit_width()..64 { not has_bit(n, i) }
  }
}
