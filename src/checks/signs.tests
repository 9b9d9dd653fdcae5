import ../testing/go_code { findings }
import ../testing/pipelines { Pipeline, span_mask }

test "a sign that spreads over another field is reported once, beside the collision" {
  expect findings(`func f(t int8, m uint8) uint32 { return uint32(t) | uint32(m)<<8 }`) == [
    "collision: copies of t[7] and m[7:0] are combined in bits 15:8",
    "sign spreads: the sign bit t[7] is copied into bits 31:8",
  ]
}

test "a sign that spreads into a word is reported, from a conversion, a shift or a narrow input" {
  expect findings(`func f(t int8) uint16 { return uint16(t) << 4 }`)
    == ["sign spreads: the sign bit t[7] is copied into bits 15:12"]
  expect findings(`func f(w int16) int16 { return w >> 12 }`)
    == ["sign spreads: the sign bit w[15] is copied into bits 15:4"]
  expect findings("//bits:width t=6\nfunc f(t int8) int8 \{ return t << 1 }")
    == ["sign spreads: the sign bit t[5] is copied into bit 7"]
}

test "copies that are masked off, or that only widen a signed number, are harmless" {
  expect findings(`func f(t int8, m uint8) uint16 { return uint16(t)&0xFF | uint16(m)<<8 }`) == []
  expect findings(`func f(t int8) uint16 { return uint16(uint8(t)) }`) == []
  expect findings(`func f(t int8) int { return int(t) }`) == []
}

test "a sign that spreads on only one way through a branch is reported" {
  body = each(
    "var w uint16; if ok \{ w |= uint16(t) }; return w",
    "w := uint16(t); if ok \{ w = uint16(m) }; return w",
    "var w uint16; if ok \{ w = uint16(t) }; if m > 3 \{ w = 0 }; return ^w",
  )
  expect findings("func f(t int8, m uint8, ok bool) uint16 \{ {body} }")
    == ["sign spreads: the sign bit t[7] is copied into bits 15:8"]
}

test "copies that are masked off after a branch, or that widen a number in it, are harmless" {
  body = each(
    "var w uint16; if ok \{ w = uint16(t) }; return int(w & 0xFF)",
    "var w uint16; if ok \{ w = uint16(t) }; return int(w >> 15)",
    "n := int(t); if ok \{ n = int(m) }; return n",
  )
  expect findings("func f(t int8, m uint8, ok bool) int \{ {body} }")
      .filter(each => each.starts_with("sign"))
    == []
}

test "a sign is reported though a branch leaves nothing else to draw of its word" {
  leaving = each("*p = w", "out <- w")
  body = "var w uint16; if ok \{ w = uint16(t) }; {leaving}"
  expect findings("func f(t int8, ok bool, p *uint16, out chan uint16) \{ {body} }")
    == ["sign spreads: the sign bit t[7] is copied into bits 15:8"]
}

test "a sign spreads just where an input's bit gets to a second position" (pipeline: Pipeline) {
  spreads = pipeline.messages("sign spreads")
  kept = pipeline.input_bits().filter(input => input.reach != 0)
  is_one_number = pipeline.has_signed_result()
    and kept.first() is some(lowest)
    and lowest.index == 0
    and lowest.reach & 1 == 1
    and kept.all(input => input.name == lowest.name)
    and kept.sum(input => input.reach.count_ones()) == pipeline.result_width()

  for input in pipeline.input_bits() {
    var reported: u64 = 0
    for message in spreads {
      positions = message.strip_prefix("the sign bit {input.name}[{input.index}] ") else continue
      reported |= span_mask(positions.cut_last(' ').1 else positions)
    }

    copies = input.reach & (input.reach -% 1)
    expect reported == if is_one_number { 0 } else { copies }
  }
}

test "a signed number that's clamped is still just a number" {
  body = each(
    "return max(int(t), -3)",
    "return min(max(int(t), -40), 87)",
    "n := int(t); if n > 100 \{ n = 100 }; return n",
  )
  expect findings("func f(t int8) int \{ {body} }") == []
  expect findings(`func f(t int8) uint16 { return uint16(max(int16(t), -3)) }`)
    == ["sign spreads: the sign bit t[7] is copied into bits 15:8"]
}

test "a branch doesn't change which of a word's bits count as copies" {
  set = each("w = uint16(t)", "if ok \{ w = uint16(t) }")
  expect findings("func f(t int8, ok bool) (w uint16) \{ {set}; return w ^ 0xF000 }") == [
    "sign spreads: the sign bit t[7] is copied into bits 11:8",
    "sign spreads: the sign bit t[7] is copied into bits 15:13",
  ]
}

test "a signed number that a branch chooses still spreads its sign once it's packed" {
  start = "n := int16(t); if bad \{ n = {each("0", "int16(m)")} }"
  expect findings("func f(t int8, m uint8, bad bool) uint16 \{ {start}; return uint16(n) }")
    == ["sign spreads: the sign bit t[7] is copied into bits 15:8"]
  expect findings("func f(t int8, m uint8, bad bool) int \{ {start}; return int(n) }") == []
}
