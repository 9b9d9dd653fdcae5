// Compares the whole path from Go source to findings with a model that works on plain masks.
import ../testing/go_code { findings }

type Width = Int where 1 <= it <= 16
type Offset = Int where 0 <= it <= 35
data Field { width: Width, offset: Offset, is_signed: Bool }

table Style | assignment: Str {
  with_or   | "w |="
  with_xor  | "w ^="
  with_plus | "w = w +"
}

// The positions of a uint32 that the field can change.
fn reach(field: Field) -> u64 {
  ones = if field.is_signed { u64.max_value() } else { (u64(1) << field.width) - 1 }
  (ones <<% field.offset) & 0xFFFF_FFFF
}

test "fields collide just when they overlap, and are cut off just when they don't fit" (
  a: Field,
  b: Field,
  style: Style,
) {
  types = [a, b].map(field => if field.is_signed { "int16" } else { "uint16" })
  found = findings("""
    //bits:width a={a.width} b={b.width}
    func f(a {types[0]}, b {types[1]}) uint32 \{
      w := uint32(a) << {a.offset}
      {style.assignment} (uint32(b) << {b.offset})
      return w
    }
    """)

  overlaps = reach(a) & reach(b) != 0
  expect found.any(each => each.starts_with("collision")) == overlaps
  for (name, field) in [("a", a), ("b", b)] {
    is_cut = found.any(each => each.starts_with("cut off: no word gets {name}"))
    expect is_cut == (field.offset + field.width > 32)
    spreads = found.any(each => each.starts_with("sign spreads: the sign bit {name}"))
    if not overlaps {
      expect spreads == (field.is_signed and field.offset + field.width < 32)
    }
  }
}
