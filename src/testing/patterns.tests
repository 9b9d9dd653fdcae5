// A short notation for values in tests. Source 0 is written a, source 1 is b, and so on.
import ../bits/value { Shape, Value }

pub fn input(shape: Shape, source: Size) -> Value {
  Value.of_source(shape, source, shape.width, shape.is_signed)
}

// The highest bit is first, as in "0 1 a3 !a2 ?".
pub fn pattern(value: Value) -> Text {
  words = value.own_bits().map(each => match each {
    :zero => "0"
    :one => "1"
    :unknown => "?"
    :input(wire) =>
      "{if wire.is_inverted { "!" } else { "" }}{Char(u8(97 + wire.source))}{wire.index}"
  })

  words.reversed().join(" ")
}
