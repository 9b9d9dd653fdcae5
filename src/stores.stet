// Finds the fields in a value that's stored in a word.
import ./bit { Bit, Wire }
import ./layout { Span }
import ./mixes { Mixes, Reading }
import ./sources { FieldId, Sources }
import ./syntax { Site }
import ./value { Value }

pub data Store {
  path: List<Site>,  // The calls that lead to it from the traced function, and then its own site.
  value: Value,
  condition: Bit?,  // The innermost that it depends on.
}

// Neighboring positions that are filled from one reading.
pub data Piece {
  reading: FieldId,
  bits: Span,
  base: Size,  // The source that the reading is, or is worked out from alone.
  is_joined: Bool,
  indexes: [u8; 64],    // Which of the reading's bits each position has.
  order: (Size, Size),  // That of the store that fills its top bit, and its own in that store.
}

// What a store does to the word.
pub data Effect { pieces: List<Piece>, settable: u64 }

// Has the effect of each of one function's stores.
pub fn effects(all: [Store], mixes: Mixes, sources: Sources) -> List<Effect> {
  var zeroed = Map<Bit, u64>()
  for store in all {
    if store.condition is some(condition) {
      zeroed.get_or_insert(condition, 0) |= store.value.mask_of(each => each is :zero)
    }
  }

  List.filled_by(all.size, number => {
    opposite = all[number].condition.map(each => zeroed.get(each.inverted()) else 0)
    all[number].effect(number, opposite else 0, mixes, sources)
  })
}

// A one is a flag where it's `zeroed` on the other way through its branch.
fn Store.effect(self, number: Size, zeroed: u64, mixes: Mixes, sources: Sources) -> Effect {
  var settable: u64 = 0, single_bits = List<Piece>()
  for at, each in @value.own_bits() {
    var makeup = mixes.makeup(each, at, sources)
    if each is :one and (zeroed >> at) & 1 == 1 and @condition is some(:input(wire)) {
      makeup.readings.push(Reading { wire, is_joined: true })
    }

    if makeup.may_set { settable |= u64(1) << at }
    for rank, reading in makeup.readings {
      wire = reading.wire
      single_bits.push(Piece {
        reading: sources.of(wire).field(),
        bits: Span { low: at, width: 1 },
        base: mixes.base_of(wire.source),
        is_joined: reading.is_joined,
        indexes: [u8(wire.index); 64],
        order: (number, rank),
      })
    }
  }

  // Bits that were shifted together are joined first, in case a reading is also there a second
  // time.
  pieces = joined_by(single_bits, piece => (piece.reading, piece.shift()))
  Effect { pieces: pieces.filter(piece => not @is_load(piece, sources)), settable }
}

// Whether the whole word is loaded from one input.
fn Store.is_load(self, piece: Piece, sources: Sources) -> Bool {
  piece.bits.width == @value.shape.width
    and not piece.is_joined
    and sources.at(piece.base).origin.is_input
}

fn Piece.shift(self) -> Int { @bits.low - Int(@indexes[@bits.low]) }

// The fields that one function's pieces make up, in the order of its code.
pub fn fields_of(pieces: [Piece]) -> List<Piece> {
  joined_by(pieces, piece => piece.reading).sorted_by(piece => piece.order)
}

fn joined_by<K: Key + Copy>(pieces: [Piece], key: fn(Piece) -> K) -> List<Piece> {
  var groups = Map<K, List<Piece>>()
  for piece in pieces {
    edit group = groups.get_or_insert(key(piece), [])
    var grown = copy piece, others = List<Piece>()
    for other in group {
      if grown.fits_with(other) { grown = grown.joined(other) } else { others.push(other) }
    }

    others.push(grown)
    group = others
  }

  groups.values().flat_map(group => copy group)
}

// Whether the two touch, and have the same bits wherever they overlap.
fn Piece.fits_with(self, other: Piece) -> Bool {
  (low, high) = (max(@bits.low, other.bits.low), min(@bits.high(), other.bits.high()))
  low == high + 1 or low <= high and @indexes[low..high + 1] == other.indexes[low..high + 1]
}

fn Piece.joined(self, other: Piece) -> Piece {
  var indexes = @indexes
  for at in other.bits.low..=other.bits.high() { indexes[at] = other.indexes[at] }
  top = if (-@bits.high(), @order) < (-other.bits.high(), other.order) { self } else { other }
  low = min(@bits.low, other.bits.low)
  bits = Span { low, width: top.bits.high() - low + 1 }
  Piece { ..top, bits, is_joined: @is_joined or other.is_joined, indexes }
}
