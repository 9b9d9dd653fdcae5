// Decides where two values that are combined get in each other's way.
import ../bits/bit { Bit }
import ../bits/layout { Span }
import ../bits/value { Value }
import ../syntax { Operator }

pub spec fn are_two_fields(a: Bit, b: Bit) -> Bool {
  a is :input(_) | :unknown and b is :input(_) | :unknown and (a is :unknown or a != b)
}

// Whether `|` would lose one of the two.
pub spec fn overwrites(a: Bit, b: Bit) -> Bool {
  are_two_fields(a, b)
    or a is :one and b is :input(_) | :unknown
    or b is :one and a is :input(_) | :unknown
}

pub spec fn is_covered(spans: [Span], at: Int) -> Bool {
  any span in spans { span.low <= at < span.low + span.width }
}

pub fn find(operator: Operator, a: Value, b: Value) -> List<Span> {
  // Two fields that are combined into the same position are always found.
  claim if operator is :gate(_) | :add {
    every at in 0..a.shape.width {
      if are_two_fields(a.bits[at], b.bits[at]) { is_covered(result, at) }
    }
  }

  // So is a constant that overwrites a field.
  claim if operator is :gate(:bit_or) {
    every at in 0..a.shape.width {
      if overwrites(a.bits[at], b.bits[at]) { is_covered(result, at) }
    }
  }

  // Where nothing is found, `|` loses no bit of either side.
  claim if operator is :gate(:bit_or) {
    every at in 0..a.shape.width {
      spec merged = bit.either(a.bits[at], b.bits[at])
      is_covered(result, at)
        or (a.bits[at] is :zero or merged == a.bits[at])
          and (b.bits[at] is :zero or merged == b.bits[at])
    }
  }

  // A position where either side is zero is never blamed.
  claim every at in 0..a.shape.width {
    if a.bits[at] is :zero or b.bits[at] is :zero { not is_covered(result, at) }
  }

  var marks = [false; 64]
  for at in 0..a.shape.width { marks[at] = clash(operator, a.bits[at], b.bits[at]) }
  layout.spans(marks, a.bits, b.bits)
}

fn clash(operator: Operator, a: Bit, b: Bit) -> Bool {
  if operator is not :gate(_) | :add or a is :zero or b is :zero or a.is_same(b) { return false }

  // A constant isn't a field, but with `|` it overwrites one.
  operator is :gate(:bit_or) or not (a is :one or b is :one)
}
