// What a trace's unknown bits are made of. A diagram only needs their names, but a word's layout
// needs each reading that went into them.
import ./bit { Bit, Position, Wire }
import ./value { Value }

pub type Mix = word(Bit)  // The word's own bit, at the position that's the wire's index.

// How much of the word some bits have. A later case includes the earlier ones.
pub type Holding = nothing | overwritten | came_in

pub type Mixes {
  by_wire: Map<Wire, Mix> = Map(),       // No key is inverted.
  holdings: Map<Size, Holding> = Map(),  // By source.
}

pub fn Mixes.new() -> Mixes { Mixes {} }

pub fn Mixes.note_word(edit self, named: Bit, held: Bit, holding: Holding) {
  :input(wire) = named else panic("the word has been given a source")
  @by_wire[wire] = :word(held)
  @holdings[wire.source] = holding
}

pub fn Mixes.holding(self, bits: [Bit]) -> Holding {
  var most = Holding.nothing
  for each in bits {
    if each is :input(wire) and @holdings.get(wire.source) is some(held) and Int(held) > Int(most) {
      most = held
    }
  }

  most
}

// Whatever is read from the word came in with it, unless the traced code is known to have stored
// it.
pub fn Mixes.holding_when_read(self, found: Value) -> Holding {
  is_stored = found.wires().all(wire => @holding([:input(wire)]) is :overwritten)
  if is_stored { :overwritten } else { :came_in }
}

// All that goes into one position of a value that's stored in the word.
pub data Makeup {
  readings: List<Wire> = [],
  may_set: Bool = false,  // It may be one, though the word's own bit there is zero.
}

pub fn Mixes.makeup(self, stored: Bit, at: Position) -> Makeup {
  var found = Makeup {}, waiting: List<Bit> = [stored]
  while waiting.pop() is some(next) {
    :input(wire) = next else {
      found.may_set = found.may_set or next is not :zero
      continue
    }

    found.may_set = found.may_set or wire.is_inverted
    mix = @by_wire.get(wire.upright()) else {
      found.readings.push(wire)
      found.may_set = true
      continue
    }

    match mix {
      :word(held) => if wire.index != at { waiting.push(held) }
    }
  }

  found
}
