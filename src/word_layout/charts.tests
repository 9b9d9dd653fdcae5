fn field(name: Str, high: Size, low: Size) -> Field {
  Field { name, functions: ["f"], bits: Span { low, width: high - low + 1 } }
}

fn chart(take fields: List<Field>, settable: u64 = 0, width: Int = 8) -> Chart {
  Chart { width, fields, settable, is_complete: true }
}

test "the legend has each field's whole range, and says which other bits can be set" {
  expect chart([field("d.gain", 6, 3), field("fan", 4, 4)], settable: 0x02).draw() == [
    "  7   6   5   4   3   2   1   0",
    "┌───┬───────┬───┬───┬───┬───┬───┐",
    "│ 0 │d.gain │!! │ga…│ 0 │   │ 0 │",
    "└───┴───────┴───┴───┴───┴───┴───┘",
    "     7  always 0",
    "   6:3  d.gain (f)",
    "     4  fan (f)",
    "     2  always 0",
    "     1  no field",
    "     0  always 0",
  ]
}

test "an incomplete chart has no bit that's always 0" {
  expect Chart { ..chart([field("m", 6, 4)]), is_complete: false }.legend()
    == ["     7  no field", "   6:4  m (f)", "   3:0  no field"]
}

test "a field that crosses rows is split in the boxes, and whole in the legend" {
  expect chart([field("volts", 27, 12)], width: 32).draw() == [
    " 31  30  29  28  27  26  25  24  23  22  21  20  19  18  17  16",
    "┌───────────────┬───────────────────────────────────────────────┐",
    "│ 0   0   0   0 │                     volts                     │",
    "└───────────────┴───────────────────────────────────────────────┘",
    " 15  14  13  12  11  10   9   8   7   6   5   4   3   2   1   0",
    "┌───────────────┬───────────────────────────────────────────────┐",
    "│     volts     │ 0   0   0   0   0   0   0   0   0   0   0   0 │",
    "└───────────────┴───────────────────────────────────────────────┘",
    " 31:28  always 0",
    " 27:12  volts (f)",
    "  11:0  always 0",
  ]
}

test "each pair that shares a bit gets a line, in the legend's order" {
  fields: List<Field> = [field("a", 7, 2), field("b", 5, 4), field("c", 4, 0), field("d", 1, 1)]
  expect chart(fields).collisions() == [
    "collision: a (f) and b (f) share bits 5:4",
    "collision: a (f) and c (f) share bits 4:2",
    "collision: b (f) and c (f) share bit 4",
    "collision: c (f) and d (f) share bit 1",
  ]
}
