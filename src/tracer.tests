import ./traces { words }

test "bits are followed through variables, masks and shifts" {
  code = `
    func f(mode, level uint8) uint16 {
      var w uint16
      w |= uint16(mode&7) << 12
      w = w + uint16(^level)*2
      w++
      return w
    }
    `
  expect words(code)
    == ["result = 15 always 0, 14:12 mode[2:0], 11:9 always 0, 8:1 not level[7:0], 0 always 1"]
}

test "a shift happens in its operand's type" {
  expect words(`func f(x uint8) (uint16, uint16) { return uint16(x << 4), uint16(x) << 4 }`) == [
    "result 1 = 15:8 always 0, 7:4 x[3:0], 3:0 always 0",
    "result 2 = 15:12 always 0, 11:4 x[7:0], 3:0 always 0",
  ]
}

test "a parallel assignment reads before it writes" {
  expect words(`func f(x, y uint8) (a, b uint8) { a, b = x, y; a, b = b, a; return b, a }`)
    == ["result a = 7:0 x[7:0]", "result b = 7:0 y[7:0]"]
}

test "a computed reading is followed as one field" {
  expect words(`func f(raw uint8) uint8 { return raw / 10 << 2 }`)
    == ["result = 7 always 0, 6:2 unknown: raw / 10, 1:0 always 0"]
}
