import ./operators { bitwise }

test "a box's label is shortened to fit, and the legend has it in full" {
  var sources = Sources()
  flag = Value.of(:uint8, sources.any_value("bench.overheat", :bool, :input).bits)
  mode = sources.any_value("mode", :uint8, :input).shifted_right(6)
  sum = sources.any_value("low + high", :uint8, :computed).shifted_left(6)
  word = bitwise(:bit_or, bitwise(:bit_or, flag, mode.shifted_left(1)), sum)
  expect draw(bitwise(:bit_or, word, Value.constant(:uint8, 0x20)), sources) == [
    "  7   6   5   4   3   2   1   0",
    "┌───────┬───┬───────┬───────┬───┐",
    "│   ?   │ 1 │ 0   0 │ mode  │ov…│",
    "└───────┴───┴───────┴───────┴───┘",
    "   7:6  unknown: (low + high)[1:0]",
    "     5  always 1",
    "   4:3  always 0",
    "   2:1  mode[7:6]",
    "     0  bench.overheat",
  ]
}

test "a field that crosses rows is split in the boxes, and whole in the legend" {
  var sources = Sources()
  volts = Value.of(:uint32, sources.any_value("温度", :uint16, :input).bits)
  expect draw(volts.shifted_left(12), sources) == [
    " 31  30  29  28  27  26  25  24  23  22  21  20  19  18  17  16",
    "┌───────────────┬───────────────────────────────────────────────┐",
    "│ 0   0   0   0 │                  温度[15:4]                   │",
    "└───────────────┴───────────────────────────────────────────────┘",
    " 15  14  13  12  11  10   9   8   7   6   5   4   3   2   1   0",
    "┌───────────────┬───────────────────────────────────────────────┐",
    "│   温度[3:0]   │ 0   0   0   0   0   0   0   0   0   0   0   0 │",
    "└───────────────┴───────────────────────────────────────────────┘",
    " 31:28  always 0",
    " 27:12  温度[15:0]",
    "  11:0  always 0",
  ]
}

test "a label that's shortened still says that its bits are inverted" {
  var sources = Sources()
  low = sources.any_value("bench.mode", :uint8, :input).inverted().shifted_right(5)
  expect draw(low, sources)[2] == "│ 0   0   0   0   0 │not bench.…│"
}
