import ../testing/patterns { input }
import ./value { Value }

test "a widened, shifted byte is zeros, a field and copies of its sign" {
  byte = input(:int8, 0)
  word = Value.of(:uint16, byte.bits).shifted_left(2)
  expect runs(word.own_bits()) == [
    Run { low: 0, width: 2, first: :zero, repeats: true },
    Run { low: 2, width: 8, first: byte.bits[0], repeats: false },
    Run { low: 10, width: 6, first: byte.bits[7], repeats: true },
  ]
}
