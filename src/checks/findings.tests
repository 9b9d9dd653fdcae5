import ../testing/go_code { findings, words }

test "fields that share a position collide, whatever combines them" {
  operator = each("|", "^", "+", "&", "&^")
  expect findings("func f(a, b uint8) uint16 \{ return (uint16(a) << 6) {operator} uint16(b) }")
    == ["collision: a[1:0] and b[7:6] are combined in bits 7:6"]
}

test "fields that only touch, and a field with itself, don't collide" {
  expect findings(`func f(a, b uint8) uint16 { return uint16(a)<<8 + uint16(b) }`) == []
  expect findings(`func f(a uint8) uint8 { return a&0xFC | a&0x3F }`) == []
}

test "each pair of fields is named, and the bits that they share are unknown" {
  code = `
    //bits:width a=2 b=2 c=4
    func f(a, b, c uint8) uint8 { return a<<4 | b | c<<1 }
    `
  expect findings(code) == [
    "collision: a[0] and c[3] are combined in bit 4",
    "collision: b[1] and c[0] are combined in bit 1",
  ]
  expect words(code) == [
    "result = 7:6 always 0, 5 a[1], 4 unknown, collision: a[0] with c[3], 3:2 c[2:1], "
      + "1 unknown, collision: b[1] with c[0], 0 b[0]",
  ]
}

test "a computed field collides, even if only by its carry" {
  code = `
    //bits:width temp=4 mode=2
    func f(temp, mode uint8) uint8 { return (temp + 4) | mode<<4 }
    `
  expect findings(code) == ["collision: (temp + 4)[4] and mode[0] are combined in bit 4"]
}

test "a constant collides with a field that it overwrites, but may set a bit of a word in place" {
  expect findings(`func f(temp uint8) uint8 { return 0x80 | temp }`)
    == ["collision: constant 1 and temp[7] are combined in bit 7"]
  expect findings(`func f(temp uint8) uint8 { w := temp; w |= 0x80; return w }`)
    == ["collision: temp[7] and constant 1 are combined in bit 7"]
  expect findings(`func f(w uint8) uint8 { w |= 0x80; w = w | 1; return w ^ 6 }`) == []
}

test "a constant may set a bit of a word in place, however the word is written" {
  word =
    each("*p", "(*p)", "s.w", "(*s).w", "list[1]", "list[i]", "list[i+1]", "list[n]", "list[0x1]")
  update = each("{word} |= 4", "{word} = {word} | 4")
  expect findings(
    "func f(p *uint8, s *struct\{ w uint8 }, list []uint8, n int) \{ i := 1; _ = i; {update} }"
  ) == []
}

test "a mask that leaves nothing is reported" {
  expect findings(`func f(x uint8) uint16 { return uint16(x) << 8 & 0xFF }`)
    == ["mask erases everything: the left side has only x[7:0] in bits 15:8, and the right is 0xff"]
  expect findings(`func f(x uint8) uint8 { return x &^ 0xFF }`).size == 1
  expect findings(`func f(x uint8) uint8 { var w uint8; w &^= 0xF0; return w | x&1 }`) == []
}

test "a comparison that can't succeed is reported" {
  expect findings(`func f(w uint8) bool { return w&0x30 == 3 }`)
    == ["comparison never succeeds: the left side has only w[5:4] in bits 5:4, and the right is 3"]
  expect findings(`func f(w uint8) bool { return w&4 != 1 }`)
    == ["comparison never fails: the left side has only w[2] in bit 2, and the right is 1"]
  expect findings(`func f(w uint8) bool { return w&0x30 == 0x20 }`) == []
}

test "a comparison follows its type's sign and the declared width" {
  expect findings(`func f(w uint8) bool { return w < 0 }`).size == 1
  expect findings(`func f(w uint8) bool { return int8(w) < 0 }`) == []
  expect findings("//bits:width w=3\nfunc f(w uint8) bool \{ return w > 7 }").size == 1
  expect findings("//bits:width w=3\nfunc f(w uint8) bool \{ return w > 6 }") == []
}
