// Finds copies of a sign bit. They're harmless until they hit another field or end up in a word,
// since a later mask may still remove them.
import ../bits/bit { Bit, Wire }
import ../bits/layout { Span }
import ../bits/value { Value }

// Neighboring positions that hold copies of one sign bit.
pub data Spread { sign: Wire, at: Span }

// If it's from a signed number, it's only taken for the sign once it's in an unsigned word. A
// signed one may well be that number still, or some other.
data StandIn { sign: Wire, is_from_number: Bool }

// The bits that have been the sign of something. Other bits get repeated too, as when a flag sets
// several positions, and that's no fault.
pub type Signs {
  seen: Set<Wire> = Set(),
  // The bits that were named where two ways met, and that are a spreading sign on one of those.
  stand_ins: Map<Wire, StandIn> = Map(),
  numbers: Set<Value> = Set(),  // Those that are one signed number or another, as after a clamp.
}

pub fn Signs.new() -> Signs { Signs {} }

pub fn Signs.note(edit self, traced: Value) {
  if traced.sign() is :input(wire) { @seen.add(wire.upright()) }
}

pub fn Signs.forget(edit self, sign: Wire) { _ = @seen.swap_remove(sign) }

// Whether it's a signed number and no packed word, so that it needs the copies of its sign.
pub fn Signs.is_number(self, traced: Value) -> Bool {
  traced.shape.is_signed
    and (traced.is_fixed() or is_widened_number(traced) or @numbers.has(traced))
}

pub fn Signs.note_number(edit self, traced: Value) {
  if traced.shape.is_signed and not @is_number(traced) { @numbers.add(traced) }
}

// `side` is what a value is on one of two ways. Where they meet it's `mixed`, and then `named` once
// its unknown bits have a source.
pub fn Signs.note_merge(edit self, side: Value, mixed: Value, named: Value) {
  if @seen.is_empty() or mixed == named { return }
  spreading = @spreads(side).map(spread => spread.sign)
  if spreading.is_empty() { return }
  is_from_number = @is_number(side)
  for at, each in @unmerged(side) {
    (:input(sign), :unknown, :input(stand_in)) =
      (each, mixed.bits[at], named.bits[at]) else continue
    if spreading.has(sign.upright()) {
      _ = @stand_ins.get_or_insert(stand_in, StandIn { sign, is_from_number })
    }
  }
}

// The value's bits, with each stand-in replaced by its sign.
fn Signs.unmerged(self, traced: Value) -> List<Bit> {
  traced.own_bits().map(each => {
    :input(wire) = each else return each
    stand_in = @stand_ins.get(wire.upright()) else return each
    if stand_in.is_from_number and traced.shape.is_signed { return each }
    :input(if wire.is_inverted { stand_in.sign.inverted() } else { stand_in.sign })
  })
}

// The lowest position that holds a sign bit counts as the bit itself, and the rest as copies.
pub fn Signs.spreads(self, traced: Value) -> List<Spread> {
  var found = List<Spread>()
  bits = @unmerged(traced)
  for at, each in bits {
    :input(wire) = each else continue
    sign = wire.upright()
    if not @seen.has(sign) or not bits[..at].has(each) { continue }
    if edit found.last() is some(last) and last.sign == sign and last.at.low + last.at.width == at {
      last.at.width += 1
    } else {
      found.push(Spread { sign, at: Span { low: at, width: 1 } })
    }
  }

  found
}

// Whether it's just one number in a wider signed type, with zeros above it if it has no sign.
fn is_widened_number(traced: Value) -> Bool {
  :input(lowest) = traced.bits[0] else return false
  bits = traced.own_bits()
  top = bits.find_where(each => not (each is :input(wire) and wire.source == lowest.source))
    else bits.size
  lowest.index == 0
    and bits[top..].all(each => each is :zero)
    and (top == bits.size or bits[top - 1] == :input(Wire { ..lowest, index: top - 1 }))
}
