// Finds the fields in a value that's stored in a word.
import ../bits/bit { Bit, Position, is_set }
import ../bits/layout { Span }
import ../bits/sources { FieldId, Sources }
import ../bits/value { Value }
import ../syntax { Site }
import ./mixes { Mixes, Reading }

pub data Store {
  path: List<Site>,  // The calls that lead to it from the traced function, and then its own site.
  value: Value,
  condition: Bit,  // The innermost that it depends on, or one if there's none.
  deciding: Bit,   // The same, leaving out those that only ask whether its ones are already set.
}

// Neighboring positions that are filled from one reading.
pub data Piece {
  reading: FieldId,
  bits: Span,
  base: Size,           // The source that the reading is, or is worked out from alone.
  joined: u64,          // The positions where it meets something else that varies.
  constant: u64,        // Those where it's only a flag or `set`, and not the reading's own bits.
  indexes: [u8; 64],    // Which of the reading's bits each position has.
  order: (Size, Size),  // That of the store that fills its top bit, and its own in that store.
}

// What one function stores, also by its calls.
pub data Watched {
  stores: List<Store>,
  mixes: Mixes,
  sources: Sources,
  parameter_count: Size,  // The parameters are the first sources.
  skipped: List<Skip>,
  meetings: List<Meeting>,
  set: FieldId?,  // What its `set` fields go by, if it has any.
}

// Two bits that were combined in one position. The earlier may have been cleared to make room. If
// the later is a constant's one, the answer is the flag that it became.
pub data Meeting { earlier: Bit, later: Bit, answer: Bit, is_cleared: Bool }

// For each reading, those that the function combines with it.
pub type Combinations = Map<FieldId, Set<FieldId>>

pub fn Watched.combinations(self) -> Combinations {
  stored = @mixes.wires_in(@stores.flat_map(store => store.value.own_bits()))
  conditions = @mixes.conditions_by_code(@sources)
  var found = Map<FieldId, Set<FieldId>>()
  for meeting in @meetings {
    // What has been sent may be cleared, or looked at as a checksum does, but not added to.
    is_stored = meeting.answer is :input(wire) and stored.has(wire.upright())
    var earlier =
      @mixes.ingredients(meeting.earlier, is_stored and not meeting.is_cleared, @sources)
    var later = @mixes.ingredients(meeting.later, is_stored, @sources)
    if meeting.later is :one and @mixes.flag_at(meeting.answer) is some(flag) {
      later.add_flag(flag, @sources)
    }

    // A plain constant that's replaced was only a default, so nothing is lost.
    if meeting.is_cleared and @set is some(default) { _ = earlier.readings.swap_remove(default) }
    combine(edit found, earlier.readings, later.readings)

    // A case's code has another condition when it's fallen into, but is still that case's flag.
    for shared in later.codes.keys().filter(code => conditions[code].size > 1) {
      for code in earlier.codes {
        (above, below) = (conditions[code], conditions[shared])
        if above.any(each => below.has(each)) {
          combine(edit found, above, below.difference(above))
        }
      }
    }
  }

  found
}

fn combine(edit found: Combinations, firsts: Set<FieldId>, others: Set<FieldId>) {
  for a in firsts {
    for b in others {
      found.get_or_insert(a, Set()).add(b)
      found.get_or_insert(b, Set()).add(a)
    }
  }
}

// A call that wasn't followed after all, as when the trace had taken too many steps.
pub data Skip { site: Site, function: Size, is_given_word: Bool }

// Whether a store says where its fields go. If it doesn't, a caller may.
pub type Placing =
  | fixed
  | handed  // Its whole value is a parameter.
  | open    // It has a mask or a shift that isn't a constant.

// What a store does to the word.
pub data Effect {
  path: List<Site>,
  pieces: List<Piece>,
  settable: u64,
  placing: Placing,
  packers: List<Site>,  // Code that isn't followed, and may have packed the whole value.
}

pub fn Watched.effects(self) -> List<Effect> {
  var zeroed = Map<Bit, u64>()
  for store in @stores {
    zeroed.get_or_insert(store.condition, 0) |= store.value.mask_of(each => each is :zero)
  }

  List.filled_by(@stores.size, number => @effect(number, zeroed))
}

// A one is a flag where it's `zeroed` on the other way through its branch.
fn Watched.effect(self, number: Size, zeroed: Map<Bit, u64>) -> Effect {
  store = @stores[number]
  var settable: u64 = 0, is_open = false, single_bits = List<Piece>()
  for at, each in store.value.own_bits() {
    var makeup = @mixes.makeup(each, at, @sources)
    switch = [store.condition, store.deciding].first_where(condition => {
      is_set(zeroed.get(condition.inverted()) else 0, at)
    })

    if each is :one and switch is some(:input(wire)) {
      makeup.readings.push(Reading { wire, is_joined: true, is_constant: true })
    }

    if makeup.may_set { settable |= u64(1) << at }
    is_open = is_open or makeup.is_open
    for rank, reading in makeup.readings { single_bits.push(@piece(reading, at, (number, rank))) }
  }

  // Bits that were shifted together are merged first, in case their reading is there twice.
  var pieces = merged_by(single_bits, piece => (piece.reading, piece.shift()))

  // A bit that lies in its place among the reading's others is no flag, whatever else has tested
  // it.
  for edit piece in pieces {
    if piece.varying() != 0 { piece.constant = 0 }
  }

  is_open = is_open or pieces.any(piece => @is_mask(piece, store))
  placing: Placing = if is_open {
    :open
  } else if pieces.any(piece => @is_load(piece, store) and piece.base < @parameter_count) {
    :handed
  } else {
    :fixed
  }

  fields = pieces.filter(piece => not (@is_load(piece, store) or is_open and piece.fills(store)))
  packers = pieces
    .filter(piece => @is_whole_value(piece, pieces, store))
    .filter_map(piece => @mixes.packer_of(piece.base))
  Effect { path: store.path, pieces: fields, settable, placing, packers }
}

fn Watched.piece(self, reading: Reading, at: Position, order: (Size, Size)) -> Piece {
  Piece {
    reading: @sources.of(reading.wire).field(),
    bits: Span { low: at, width: 1 },
    base: @mixes.base_of(reading.wire.source),
    joined: if reading.is_joined { u64(1) << at } else { 0 },
    constant: if reading.is_constant { u64(1) << at } else { 0 },
    indexes: [u8(reading.wire.index); 64],
    order,
  }
}

fn Piece.fills(self, store: Store) -> Bool { @bits.width == store.value.shape.width }

// Whether it fills the word, or is unshifted and all that the store puts there.
fn Watched.is_whole_value(self, piece: Piece, all: [Piece], store: Store) -> Bool {
  piece.fills(store)
    or piece.shift() == 0
      and piece.bits.low == 0
      and all.all(other => other.base == piece.base)
      and @mixes.holding(store.value.own_bits()) is :nothing
}

// Whether the whole word is loaded from one input.
fn Watched.is_load(self, piece: Piece, store: Store) -> Bool {
  piece.fills(store) and piece.joined == 0 and @sources.at(piece.base).origin.is_input
}

// In `reg |= bits`, nothing makes room for a field, and nothing says which bits are meant.
fn Watched.is_mask(self, piece: Piece, store: Store) -> Bool {
  piece.joined.count_ones() == store.value.shape.width
    and @mixes.holding(store.value.own_bits()) is :came_in
}

// The positions that have the reading's own bits.
pub fn Piece.varying(self) -> u64 { @bits.mask() & ~@constant }

fn Piece.shift(self) -> Int { @bits.low - Int(@indexes[@bits.low]) }

// The fields that one function's pieces make up, in the order of its code.
pub fn fields_of(pieces: [Piece]) -> List<Piece> {
  merged_by(pieces, piece => piece.reading).sorted_by(piece => piece.order)
}

fn merged_by<K: Key + Copy>(pieces: [Piece], key: fn(Piece) -> K) -> List<Piece> {
  var groups = Map<K, List<Piece>>()
  for piece in pieces {
    edit group = groups.get_or_insert(key(piece), [])
    var grown = copy piece, others = List<Piece>()
    for other in group {
      if grown.fits_with(other) { grown = grown.merged(other) } else { others.push(other) }
    }

    others.push(grown)
    group = others
  }

  groups.values().flat_map(group => copy group)
}

// Whether the two touch, and have the same bits wherever they overlap.
fn Piece.fits_with(self, other: Piece) -> Bool {
  (low, high) = (max(@bits.low, other.bits.low), min(@bits.high(), other.bits.high()))
  low == high + 1 or low <= high and @indexes[low..high + 1] == other.indexes[low..high + 1]
}

fn Piece.merged(self, other: Piece) -> Piece {
  var indexes = @indexes
  for at in other.bits.low..=other.bits.high() { indexes[at] = other.indexes[at] }
  top = if (-@bits.high(), @order) < (-other.bits.high(), other.order) { self } else { other }
  low = min(@bits.low, other.bits.low)
  bits = Span { low, width: top.bits.high() - low + 1 }
  constant = bits.mask() & ~(@varying() | other.varying())
  Piece { ..top, bits, joined: @joined | other.joined, constant, indexes }
}
