import ./traces { findings }

test "bits that a shift, a product or a conversion pushes out are cut off" {
  expression = each("uint16(x) << 12", "uint16(x) * 4096", "uint16(uint32(x) << 12)")
  expect findings("func f(x uint8) uint16 \{ return {expression} }")
    == ["cut off: no word gets x[7:4]"]
}

test "a field that's shifted out whole is cut off" {
  expect findings(
    "func f(hi, lo uint8) uint16 \{ return uint16(hi {each("<<", ">>")} 8) | uint16(lo) }"
  ) == ["cut off: no word gets hi[7:0]"]
}

test "a field that fits by its declared width isn't cut off" {
  expect findings("//bits:width x=4\nfunc f(x uint8) uint16 \{ return uint16(x) << 12 }") == []
  expect findings("//bits:width x=8\nfunc f(x int) int8 \{ return int8(x) }") == []
}

test "a mask cuts a field off if it's narrower than the declared width" {
  code = `func f(mode uint8) uint8 { return mode & 7 << 2 }`
  expect findings(code) == []
  expect findings("//bits:width mode=4\n{code}") == ["cut off: no word gets mode[3]"]
}

test "splitting a word, or picking a part of one, cuts nothing off" {
  expect findings(`func f(w uint16) (byte, byte) { return byte(w), byte(w >> 8) }`) == []
  expect findings(`func f(w uint32) (byte, byte) { return byte(w) & 7, byte(w>>4) & 3 }`) == []
  expect findings(`func f(w uint32) (byte, bool) { return byte(w >> 8), byte(w) == 3 }`) == []
}

test "a split that leaves out the top of a field cuts it off" {
  expect findings(
    "//bits:width w=20\nfunc f(w uint32) (byte, byte) \{ return byte(w), byte(w >> 8) }"
  ) == ["cut off: no word gets w[19:16]"]
}

test "a field that's cut twice has one finding" {
  expect findings("//bits:width x=10\nfunc f(x uint16) uint8 \{ return uint8(x) & 0x7F }")
    == ["cut off: no word gets x[9:7]"]
}
