import ../testing/patterns { input }
import ./operators { bitwise }

fn byte(n: u64) -> Value { Value.constant(:uint8, n) }

test "a masked value can't equal or exceed what the mask rules out" {
  masked = bitwise(:bit_and, input(:uint8, 0), byte(0x30))
  expect compare(:equal, masked, byte(3)) == :zero
  expect compare(:not_equal, masked, byte(3)) == :one
  expect compare(:greater, masked, byte(0x30)) == :zero
  expect compare(:at_least, masked, byte(0x30)) == :unknown
}

test "a test of one bit is that bit" {
  x = input(:uint8, 0)
  expect compare(:not_equal, bitwise(:bit_and, x, byte(4)), byte(0)) == x.bits[2]
  expect compare(:less, input(:int8, 0), Value.constant(:int8, 0)) == input(:int8, 0).sign()
  expect compare(:less, x, byte(0)) == :zero
}

test "a widened signed byte stays in its range" {
  wide = Value.of(:int64, input(:int8, 0).bits)
  expect compare(each(:equal, :greater), wide, Value.constant(:int64, 200)) == :zero
  expect compare(:equal, wide, Value.constant(:int64, 100)) == :unknown
}
