import ../testing/go_code { findings }
import ../testing/pipelines { InputBit, Pipeline, span_mask }

test "bits that a shift, a product or a conversion pushes out are cut off" {
  expression = each("uint16(x) << 12", "uint16(x) * 4096", "uint16(uint32(x) << 12)")
  expect findings("func f(x uint8) uint16 \{ return {expression} }")
    == ["cut off: no word gets x[7:4]"]
}

test "a field that's shifted out whole is cut off" {
  expect findings(
    "func f(hi, lo uint8) uint16 \{ return uint16(hi {each("<<", ">>")} 8) | uint16(lo) }"
  ) == ["cut off: no word gets hi[7:0]"]
}

test "a field that fits by its declared width isn't cut off" {
  expect findings("//bits:width x=4\nfunc f(x uint8) uint16 \{ return uint16(x) << 12 }") == []
  expect findings("//bits:width x=8\nfunc f(x int) int8 \{ return int8(x) }") == []
}

test "a mask cuts a field off if it's narrower than the declared width" {
  code = `func f(mode uint8) uint8 { return mode & 7 << 2 }`
  expect findings(code) == []
  expect findings("//bits:width mode=4\n{code}") == ["cut off: no word gets mode[3]"]
}

test "splitting a word, or picking a part of one, cuts nothing off" {
  expect findings(`func f(w uint16) (byte, byte) { return byte(w), byte(w >> 8) }`) == []
  expect findings(`func f(w uint32) (byte, byte) { return byte(w) & 7, byte(w>>4) & 3 }`) == []
  expect findings(`func f(w uint32) (byte, bool) { return byte(w >> 8), byte(w) == 3 }`) == []
}

test "a split that leaves out the top of a field cuts it off" {
  expect findings(
    "//bits:width w=20\nfunc f(w uint32) (byte, byte) \{ return byte(w), byte(w >> 8) }"
  ) == ["cut off: no word gets w[19:16]"]
}

test "a field that's cut twice has one finding" {
  expect findings("//bits:width x=10\nfunc f(x uint16) uint8 \{ return uint8(x) & 0x7F }")
    == ["cut off: no word gets x[9:7]"]
}

test "a field that's dropped whole is cut off, though a later step trims the one below it" {
  packed = "uint16(uint32(hi)<<16 | uint32(lo))"
  expect findings("func f(hi, lo uint16) uint16 \{ return {packed} & 0xFFF }")
    == ["cut off: no word gets hi[15:0]"]
  expect findings("func f(hi, lo uint16) uint8 \{ return uint8({packed}) }")
    == ["cut off: no word gets lo[15:8]", "cut off: no word gets hi[15:0]"]
  expect findings("func f(hi, lo uint16) bool \{ return {packed} == 3 }") == []
}

test "testing one bit of a packed word cuts nothing off, wherever that field's other bits go" {
  body = "w := uint16(hi)<<8 | uint16(lo); return w&1 == 0, lo >> 4"
  expect findings("func f(hi, lo uint8) (bool, uint8) \{ {body} }") == []
}

fn is_named_in(messages: [Text], input: InputBit) -> Bool {
  messages.any(message => message.trim_prefix("no word gets ").split_text(", ").any(part => {
    span = part.strip_prefix("{input.name}[") else return false
    (span_mask(span.trim_suffix("]")) >> input.index) & 1 == 1
  }))
}

test "a declared bit is cut off just when it's lost off the top of a word" (pipeline: Pipeline) {
  cuts = pipeline.messages("cut off")
  is_erased = not pipeline.messages("mask erases everything").is_empty()
  inputs = pipeline.input_bits()
  for at, input in inputs {
    if input.reach != 0 {
      expect not is_named_in(cuts, input)
    } else if not is_erased
        and (not pipeline.shifts_right() or inputs[at - input.index].reach != 0) {
      // A shift to the right drops low bits on purpose, and what's left is then a part that's
      // picked.
      expect is_named_in(cuts, input)
    }
  }
}

test "a field of 64 bits that keeps its top isn't cut off" {
  expect findings("//bits:width x=64\nfunc f(x uint64) uint64 \{ return x &^ 0xF0 }") == []
}
