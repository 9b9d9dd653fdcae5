// Remembers which fields were joined into a word. Its bits can't show that once a mask has cleared
// them, and the next field that goes there would seem to have the place to itself.
import ../bits/bit { Bit, Position, Wire, is_set }
import ../bits/value { Value }
import ./exposures { Exposed }
import ./marks { Marks }

// A released field has got somewhere else, and so may be replaced. Where a field could be in either
// of two states, the first of these counts.
type State = in_place | cleared | released

// The bit of a field that was joined in at one position. `join` tells one join from another. A
// constant's bit is `:one`, and becomes a field if it turns out to depend on a branch.
pub data FieldBit {
  bit: Bit,
  join: Int,
  state: State = :in_place,
  is_stored: Bool = false,
  is_doubtful: Bool = false,  // It was put in a word that has another name, and may be this one.
}

pub type History {
  fields: Map<Position, FieldBit> = Map(),  // By position.
  // Any bit here that isn't a field's came with the word, and a join doesn't make a field of it.
  own: u64 = 0,
  pub readonly has_room: Bool = false,  // The last step cleared some of it.
}

pub fn History.new() -> History { History {} }

pub data Traced {
  value: Value,
  history: History = History(),
  made_from: List<Size> = [],  // The versions of the stored words that it was worked out from.
  marks: Marks = Marks {},
  known_as: Frozen<Value>? = none,  // Its identity, unless that's its value. See identities.stet.
}

pub fn Traced.identity(self) -> read Value {
  if @known_as is some(identity) { identity.value } else { @value }
}

// The same number, with the bits that it has on some way.
pub fn Traced.narrow(edit self, take bits: Value) {
  if @known_as is none and bits != @value { @known_as = Frozen.of(@value) }
  @value = bits
}

pub fn Traced.of_input(input: Value) -> Traced { Traced { value: input, marks: Marks.of_input() } }

pub fn Traced.origins_with(self, other: Traced) -> List<Size> {
  @made_from + other.made_from.filter(version => not @made_from.has(version))
}

// An operator's two sides. `first_new` is the first source that it made, if it made any.
pub data Operands { left: read Traced, right: read Traced, first_new: Size }

// A position where a field was cleared, and another was then joined in.
pub data Replacement { at: Position, earlier: FieldBit, later: FieldBit }

fn varying(traced: Value) -> u64 { traced.mask_of(each => not each.is_fixed()) }

// For a shift to the left by `offset`, which may be negative or zero, into a word of this width.
pub fn History.moved(self, offset: Int, width: Int) -> History {
  var moved = History { own: if offset == 0 { @own } else { 0 }, has_room: @has_room }
  for at, field in @fields {
    if 0 <= at + offset < width { moved.fields[at + offset] = field }
  }

  moved
}

// The zeros of a constant that have ones both above and below them.
pub fn gaps(mask: Value) -> u64 {
  if not mask.is_fixed() { return 0 }
  lowest = mask.own_bits().find(:one) else return 0
  highest = mask.own_bits().find_last_where(each => each is :one) else return 0
  var found: u64 = 0
  for at in lowest..highest {
    if mask.bits[at] is :zero { found |= u64(1) << at }
  }

  found
}

// For `&` with this mask. Its zeros clear the positions in `room`, and pick off the others.
pub fn Traced.masked(self, mask: Value, room: u64) -> History {
  var masked = History { own: @history.own, has_room: room != 0 }
  for at in 0..@value.shape.width {
    field = @history.fields.get(at) else {
      // Making room among bits that no join put there is treating them as a word.
      if is_set(room, at) and not @value.bits[at].is_fixed() { masked.own = u64.max_value() }
      continue
    }

    if mask.bits[at] is not :zero {
      masked.fields[at] = field
    } else if is_set(room, at) and field.state is not :released and not field.bit.is_fixed() {
      masked.fields[at] = FieldBit { ..field, state: :cleared }
    }
  }

  masked.own &= mask.mask_of(each => each is not :zero)
  masked
}

// The bits that came with the word, and that `&` with this mask removes.
pub fn Traced.own_wires_under(self, mask: Value) -> List<Wire> {
  var found = List<Wire>()
  for at, each in @value.own_bits() {
    is_own = is_set(@history.own, at) and not @history.fields.has(at)
    if is_own and mask.bits[at] is :zero and each is :input(wire) { found.push(wire) }
  }

  found
}

// The same for the bits where a stored word has fields, if it has been read afresh since.
pub fn Traced.reread_wires_under(self, mask: Value) -> List<Wire> {
  @history.fields.filter_map((at, field) => {
    :input(wire) = @value.bits[at] else return none
    is_reread = field.is_stored and wire.index == at and @value.bits[at] != field.bit
    if is_reread and mask.bits[at] is :zero { wire } else { none }
  })
}

// The two sides of a `|`, `^` or `+`, and its result.
pub data Join {
  id: Int,
  left: read Traced,
  right: read Traced,
  answer: read Value,
  is_update: Bool,
}

pub fn Join.history(self) -> History {
  is_left_the_word = @is_update or @left.history.has_room or @left.history.own != 0
  own = if is_left_the_word { @left.history.own } else { @right.history.own }
  var joined = History { own: own & ~(varying(@left.value) & varying(@right.value)) }
  from_left = arrivals(@left, @right.value) & ~if is_left_the_word { own } else { 0 }
  from_right = arrivals(@right, @left.value) & ~if is_left_the_word { 0 } else { own }
  for at, each in @answer.own_bits() {
    sides = if @left.value.bits[at] is :zero { (@right, @left) } else { (@left, @right) }
    is_new = if each.is_fixed() {
      each is :one and not sides.0.history.fields.has(at)
    } else {
      is_set(from_left | from_right, at)
    }

    if is_new {
      joined.fields[at] = FieldBit { bit: each, join: @id }
    } else {
      field = sides.0.history.fields.get(at) else sides.1.history.fields.get(at) else continue
      joined.fields[at] = field
    }
  }

  joined
}

// The positions where this side brings bits that aren't a field yet. A constant that lands on them,
// as in `temp + 40`, changes a reading and doesn't join it into anything.
fn arrivals(side: Traced, other: Value) -> u64 {
  var found = varying(side.value)
  if other.as_constant() is some(constant) and constant & found != 0 { return 0 }
  for at, field in side.history.fields {
    if field.state is not :cleared { found &= ~(u64(1) << at) }
  }

  found
}

// `joined` is the result's history.
pub fn Join.replacements(self, joined: History) -> List<Replacement> {
  var found = List<Replacement>()
  for at in 0..@answer.shape.width {
    later = joined.fields.get(at) else continue
    for side in [@left, @right] {
      earlier = side.history.fields.get(at) else continue

      // If the side may still have a bit there, it's a collision of the plain kind.
      is_gone = earlier.state is :cleared and side.value.bits[at] is :zero
      if is_gone and later.state is not :cleared and not joined.holds(earlier.bit) {
        found.push(Replacement { at, earlier, later })
      }
    }
  }

  found
}

fn History.holds(self, wanted: Bit) -> Bool {
  @fields.any((_, field) => field.state is not :cleared and field.bit == wanted)
}

// Whether it has that bit from that very join.
pub fn History.has(self, wanted: FieldBit) -> Bool {
  @fields.any((_, field) => {
    field.state is not :cleared and field.bit == wanted.bit and field.join == wanted.join
  })
}

pub fn History.has_join(self, join: Int) -> Bool { @fields.any((_, field) => field.join == join) }

// The bits of the fields that are still in the word.
pub fn History.bits(self) -> List<Bit> {
  @fields.filter_map((_, field) => if field.state is :cleared or field.is_doubtful {
    none
  } else {
    field.bit
  })
}

// That of the field which is in this position, or was cleared from it without getting out.
pub fn History.bit_at(self, at: Position) -> Bit {
  if @fields.get(at) is some(field) and field.state is not :released { field.bit } else { :zero }
}

pub fn History.is_cleared(self, at: Position) -> Bool { @fields.get(at)?.state == :cleared }

pub fn History.is_empty(self) -> Bool { @fields.is_empty() }

// The positions that have a field, or had one until it was cleared.
pub fn History.positions(self) -> u64 { @positions_where(_ => true) }

pub fn History.positions_where(self, passes: fn(FieldBit) -> Bool) -> u64 {
  var found: u64 = 0
  for at, field in @fields {
    if passes(field) { found |= u64(1) << at }
  }

  found
}

// Bits that aren't a field yet are released too, if `is_placed`, so that a later join leaves them
// be.
pub fn Traced.release(edit self, all: Exposed, is_placed: Bool) {
  for at, each in @value.own_bits() {
    exposed = if @history.fields.get(at)?.is_stored == true { all.in_words } else { all.bits }
    if is_set(@marks.flagged, at) and exposed.has(each) { @marks.spare |= u64(1) << at }
    if edit @history.fields.get(at) is some(field) {
      if not exposed.has(field.bit) { continue }
      if field.state is :cleared {
        @history.fields.swap_remove(at)
      } else {
        field.state = :released
      }
    } else if is_placed and exposed.has(each) {
      @history.fields[at] = FieldBit { bit: each, join: 0, state: :released }
    }
  }
}

// For a word that has been given other bits, which stand for the ones that it had.
pub fn History.rename(edit self, before: Value, after: Value) {
  for at, edit field in @fields {
    if field.state is not :cleared and before.bits[at] != after.bits[at] {
      field.bit = after.bits[at]
    }
  }
}

// The word has been put in memory.
pub fn History.store(edit self) {
  for _, edit field in @fields { field.is_stored = true }
}

// The other word may be this one.
pub fn History.add_doubts(edit self, other: History) {
  for at, theirs in other.fields {
    if theirs.state is :released or theirs.bit.is_fixed() { continue }
    if @fields.get(at) is some(mine) and mine.state is not :released { continue }
    @fields[at] = FieldBit { ..theirs, is_doubtful: true }
  }
}

// A constant has taken these positions from any flags that were sent.
pub fn History.renew(edit self, positions: u64, join: Int) {
  for at, edit field in @fields {
    if is_set(positions, at) and field.state is :released { field = FieldBit { bit: :one, join } }
  }
}

// Takes back the joins of bits that turn out to have come with the word.
pub fn History.disown(edit self, is_own: fn(Bit) -> Bool) {
  before = @positions()
  @fields.retain((_, field) => not is_own(field.bit))
  @own |= before & ~@positions()
}

// For a word whose bits are no longer known. They stand for whatever it held.
pub fn History.blurred(self) -> History {
  History { fields: @fields.filter((_, field) => not field.bit.is_fixed()), own: u64.max_value() }
}

// For a word that may or may not have been through a pass of a loop, which left it as `after`.
pub fn History.or_after(self, after: History) -> History {
  var either = copy self
  for at, theirs in after.fields {
    edit mine = either.fields.get_or_insert(at, theirs)
    if Int(theirs.state) <= Int(mine.state) { mine = theirs }
  }

  either
}

// For one of two ways that meet in the value `merged`, where `flag` is one on this way. In
// `if hot { w |= 8 }` the constant stands for the field `hot`.
pub fn History.flagged(self, flag: Bit, merged: Value) -> History {
  var named = copy self
  for at, edit field in named.fields {
    if field.bit is :one and not merged.bits[at].is_fixed() {
      field.bit = if flag is :unknown { merged.bits[at] } else { flag }
    }
  }

  named
}

// Where two ways meet in the value `merged`. A field counts if it could be lost on either.
pub fn History.merged(self, other: History, merged: Value) -> History {
  var both = History {
    fields: @fields,
    own: @own | other.own,
    has_room: @has_room or other.has_room,
  }

  for at, theirs in other.fields {
    edit mine = both.fields.get_or_insert(at, theirs)
    if Int(theirs.state) < Int(mine.state) {
      mine = theirs
    } else if mine.state is :in_place and theirs.state is :in_place and mine.bit != theirs.bit {
      mine.bit = merged.bits[at]
    }
  }

  both
}
