// What a trace's unknown bits are made of. A diagram only needs their names, but a word's layout
// needs each reading that went into them.
import ../bits/bases { Basis }
import ../bits/bit { Bit, Position, Wire, is_set }
import ../bits/facts { Known }
import ../bits/sources { FieldId, Sources }
import ../bits/value { Value }
import ../syntax { Site }
import ./trails { Search, Trails }

pub type Mix =
  | word(Bit)  // The word's own bit, at the position that's the wire's index.
  | joined(Bit, Bit)
  | sum(Bit, Bit)                       // The same, but a carry may come in.
  | replaced(earlier: Bit, later: Bit)  // The earlier was cleared to make room.
  | flag(under: Bit, flag: Flag)        // A constant's one.
  | chosen(List<Bit>)                   // It's one of these, by the way that was taken.
  | open                                // It comes of a mask or a shift that isn't a constant.

// A constant that stands for a condition.
pub data Flag {
  condition: Wire,
  code: Basis,           // Tells where it's written, and by which calls that was reached.
  retest: Wire? = none,  // A test that it isn't set yet, which it also depends on.
}

fn Mix.parts(self) -> List<Bit> {
  match self {
    :word(held) | :flag(held, _) => [held]
    :joined(a, b) | :sum(a, b) | :replaced(a, b) => [a, b]
    :chosen(each) => each
    :open => []
  }
}

// How much of the word some bits have. A later case includes the earlier ones.
pub type Holding = nothing | overwritten | came_in

pub type Mixes {
  by_wire: Map<Wire, Mix> = Map(),       // No key is inverted.
  holdings: Map<Size, Holding> = Map(),  // By source.
  // For a source that's worked out from just one other, as `temp + 40` is, the first of that line.
  bases: Map<Size, Size> = Map(),
  packers: Map<Size, Site> = Map(),  // For an input, code that may have packed it unseen.
  // The bits that a branch has made of two constants. Each is usually the branch's own condition.
  constants: Set<Wire> = Set(),
  // The fields that a bit of the word stands for, though it isn't made of them. Whatever is joined
  // to that bit is combined with them.
  behind: Map<Wire, List<Bit>> = Map(),
  // The word's positions that are cleared where a condition is one.
  cleared: Map<Bit, u64> = Map(),
  pub trails: Trails = Trails(),
}

pub fn Mixes.new() -> Mixes { Mixes {} }

pub fn Mixes.note(edit self, named: Bit, take mix: Mix) {
  :input(wire) = named else panic("the mix has been given a source")
  holding = @holding(mix.parts() + [named])
  if holding is not :nothing { @holdings[wire.source] = holding }
  @by_wire[wire.upright()] = mix
}

pub fn Mixes.note_word(edit self, named: Bit, held: Bit, holding: Holding) {
  :input(wire) = named else panic("the word has been given a source")
  @by_wire[wire.upright()] = :word(held)
  @holdings[wire.source] = holding
}

pub fn Mixes.note_behind(edit self, named: Bit, fields: [Bit]) {
  if named is :input(wire) { @behind[wire.upright()] = fields }
}

pub fn Mixes.note_cleared(edit self, condition: Bit, positions: u64) {
  @cleared.get_or_insert(condition, 0) |= positions
}

// For a value that's `a` where the choice is one, and `b` where it's zero. A flag that's set on one
// way because it was clear, and is zero on the other, has been inverted.
pub fn Mixes.note_inversions(edit self, choice: Bit, a: Value, b: Value) {
  for (way, set, other) in [(choice, a, b), (choice.inverted(), b, a)] {
    :input(test) = way else continue
    for at, each in set.own_bits() {
      if other.bits[at] is :zero and @flag_at(@as_stored(each))?.retest == test {
        @note_cleared(way.inverted(), u64(1) << at)
      }
    }
  }
}

// What a bit of the word was given.
fn Mixes.as_stored(self, traced: Bit) -> Bit {
  var found = traced
  while found is :input(wire) and @by_wire.get(wire) is some(:word(held)) { found = held }
  found
}

pub fn Mixes.is_word(self, wire: Wire) -> Bool { @by_wire.get(wire.upright()) is some(:word(_)) }

// What a wire would be, if this were known of the word. A constant that `|` joins to it is one.
pub fn Mixes.supposing(self, wire: Wire, word: Known) -> Bit {
  match @by_wire.get(wire) {
    some(:word(_)) if is_set(word.zeros, wire.index) => :zero
    some(:word(_)) if is_set(word.ones, wire.index) => :one
    some(:flag(:input(under), _)) if not under.is_inverted and @is_word(under) => :one
    else => :input(wire)
  }
}

fn Mixes.is_own_bit(self, wire: Wire, at: Position) -> Bool {
  wire.index == at and not wire.is_inverted and @is_word(wire)
}

// Whether the other value has a one just where the word's own bit is zero, as `^reg & 4` has.
pub fn Mixes.fills_in(self, word: Value, other: Value, at: Position) -> Bool {
  if not (word.bits[at] is :input(own) and @is_own_bit(own, at)) { return false }
  :input(first) = other.bits[at] else return false
  varying = @choices(first).filter(each => each is not :zero)
  not varying.is_empty() and varying.all(each => {
    each is :input(wire) and @is_own_bit((@flag_at(each)?.condition else wire).inverted(), at)
  })
}

// For a variable whose bits were forgotten, and a value that it may really have there. The first is
// the one that it had before.
pub fn Mixes.add_choice(edit self, forgotten: Value, choice: Value) {
  :input(lowest) = forgotten.bits[0] else panic("it has been given a source")
  if not @by_wire.has(lowest) and sources_of([choice]) is [only] { @note_base(lowest.source, only) }
  for at, each in forgotten.own_bits() {
    earlier = @by_wire.get(Wire { ..lowest, index: at })?.parts() else []
    @note(each, :chosen(earlier + [choice.bits[at]]))
  }
}

// For a value that's `a` on one way and `b` on the other.
pub fn Mixes.note_constants(edit self, a: Value, b: Value, merged: Value) {
  if merged.shape is :bool { return }
  for at, each in merged.own_bits() {
    if each is :input(wire) and @is_constant(a.bits[at]) and @is_constant(b.bits[at]) {
      @constants.add(wire.upright())
    }
  }
}

fn Mixes.is_constant(self, traced: Bit) -> Bool {
  if traced is :input(wire) { @constants.has(wire.upright()) } else { traced.is_fixed() }
}

pub fn sources_of(values: [Value]) -> List<Size> {
  Set.of(values.flat_map(each => each.wires()).map(wire => wire.source)).keys()
}

pub fn Mixes.note_base(edit self, source: Size, operand: Size) {
  @bases[source] = @base_of(operand)
}

pub fn Mixes.base_of(self, source: Size) -> Size { @bases.get(source) else source }

pub fn Mixes.note_packer(edit self, source: Size, code: Site) {
  _ = @packers.get_or_insert(source, code)
}

pub fn Mixes.packer_of(self, source: Size) -> Site? { @packers.get(source) }

pub fn Mixes.flag_at(self, traced: Bit) -> Flag? {
  if traced is :input(wire) and @by_wire.get(wire) is some(:flag(_, flag)) { flag } else { none }
}

// What a flag stands for in this position. That's none if it only inverts the word's own bit there.
fn Mixes.condition_of(self, flag: Flag, at: Position) -> Wire? {
  condition = if flag.retest is some(test)
      and is_set(@cleared.get(:input(test.inverted())) else 0, at) {
    test
  } else {
    flag.condition
  }

  if @is_own_bit(condition.upright(), at) { none } else { condition }
}

pub fn Mixes.holding(self, bits: [Bit]) -> Holding {
  var most = Holding.nothing
  for each in bits {
    if each is :input(wire) and @holdings.get(wire.source) is some(held) and Int(held) > Int(most) {
      most = held
    }
  }

  most
}

// Whatever is read from the word came in with it, unless the traced code is known to have stored
// it.
pub fn Mixes.holding_when_read(self, found: Value) -> Holding {
  if @holding(found.own_bits()) is :came_in { return :came_in }
  is_stored = found.wires().all(wire => {
    @choices(wire).all(each => each.is_fixed() or @holding([each]) is :overwritten)
  })

  if is_stored { :overwritten } else { :came_in }
}

// The bits that this one may be, through any number of branches.
fn Mixes.choices(self, first: Wire) -> List<Bit> {
  var found = List<Bit>(), seen = Set<Bit>(), waiting: List<Bit> = [:input(first)]
  while waiting.pop() is some(next) {
    if seen.has(next) { continue }
    seen.add(next)
    if next is :input(wire) and @by_wire.get(wire.upright()) is some(:chosen(parts)) {
      for part in reverse parts {
        waiting.push(if wire.is_inverted { part.inverted() } else { part })
      }
    } else {
      found.push(next)
    }
  }

  found
}

fn Mixes.is_made_from(self, traced: Bit, base: Size) -> Bool {
  traced is :input(wire) and @bases.get(wire.source) == base and not @by_wire.has(wire.upright())
}

// Of the choices that are versions of one reading, as `t` and `-t` are, only one is kept.
fn Mixes.distinct(self, choices: [Bit], sources: Sources) -> List<Bit> {
  var found = List<Bit>(), places = Map<FieldId, Size>()
  for each in choices {
    :input(wire) = each else continue
    base = @base_of(wire.source)
    if @by_wire.has(wire.upright()) {
      found.push(each)
    } else if places.get(sources.at(base).field()) is some(place) {
      if base == wire.source { found[place] = each }
    } else {
      places[sources.at(base).field()] = found.size
      found.push(each)
    }
  }

  found
}

// A bit of a reading. It's joined if something else that varies is in the same position.
pub data Reading {
  wire: Wire,
  is_joined: Bool,
  is_constant: Bool = false,  // What goes into the word is a constant, and this decides which.
}

// All that goes into one position of a value that's stored in the word.
pub data Makeup {
  readings: List<Reading> = [],  // In the order of the code.
  may_set: Bool = false,         // It may be one, though the word's own bit there is zero.
  is_open: Bool = false,
}

pub fn Mixes.makeup(self, stored: Bit, at: Position, sources: Sources) -> Makeup {
  var found = Makeup {}, carry: Reading? = none, flags = List<Reading>()
  var seen = Set<(Bit, Bool)>(), waiting: List<(Bit, Bool, Bool)> = [(stored, false, false)]
  while waiting.pop() is some((next, is_joined, is_in_constant)) {
    if seen.has((next, is_joined)) { continue }
    seen.add((next, is_joined))
    :input(wire) = next else {
      found.may_set = found.may_set or next is not :zero
      continue
    }

    is_constant = is_in_constant or @is_constant(next)
    itself = Reading { wire, is_joined, is_constant }
    found.may_set = found.may_set or wire.is_inverted
    mix = @by_wire.get(wire.upright()) else {
      found.readings.push(itself)
      continue
    }

    match mix {
      :word(held) => if wire.index != at { waiting.push((held, is_joined, is_constant)) }
      :joined(a, b) | :sum(a, b) => {
        meet = is_joined or not (a.is_fixed() or b.is_fixed())
        waiting.extend([(b, meet, is_constant), (a, meet, is_constant)])
        if mix is :sum(_, _) {
          found.may_set = true
          if carry is none and @holding([next]) is :nothing { carry = itself }
        }
      }
      :replaced(earlier, later) =>
        waiting.extend([(later, is_joined, is_constant), (earlier, true, is_constant)])
      :flag(under, flag) => {
        found.may_set = true
        if @condition_of(flag, at) is some(condition) {
          flags.push(Reading { wire: condition, is_joined: true, is_constant: true })
        }

        waiting.push((under, is_joined, is_constant))
      }
      :open => found.is_open = true
      :chosen(_) => {
        // A variable that's only a constant or a count of its own is a reading itself.
        choices = @choices(wire.upright())
        varying = @distinct(choices.filter(each => not @is_made_from(each, wire.source)), sources)
        is_own = choices.any(each => each is :one or @is_made_from(each, wire.source))
        found.may_set = found.may_set or is_own
        if is_own and varying.is_empty() { found.readings.push(itself) }
        for each in reverse varying { waiting.push((each, is_joined, is_constant)) }
      }
    }
  }

  // The top bits of a sum are a reading of their own.
  if found.readings.is_empty() and carry is some(top) { found.readings.push(top) }
  found.readings.extend(flags.reversed())
  found.may_set = found.may_set or found.is_open or not found.readings.is_empty()
  found
}

// What went into a bit, also by earlier stores to the word.
pub data Ingredients {
  readings: Set<FieldId> = Set(),
  codes: Set<Basis> = Set(),  // Of the flags among them.
}

pub fn Ingredients.add_flag(edit self, flag: Flag, sources: Sources) {
  @codes.add(flag.code)
  @readings.add(sources.of(flag.condition).field())
  if flag.retest is some(test) { @readings.add(sources.of(test).field()) }
}

// A word that's read afresh has the fields that it was last given, if `has_old_fields`.
pub fn Mixes.ingredients(self, first: Bit, has_old_fields: Bool, sources: Sources) -> Ingredients {
  var found = Ingredients {}, seen = Set<Wire>(), searches = Set<Search>()
  var waiting: List<Bit> = [first]
  while waiting.pop() is some(next) {
    :input(wire) = next else continue
    if seen.has(wire) { continue }
    seen.add(wire)
    found.readings.add(sources.of(wire).field())
    waiting.extend(@behind.get(wire.upright()) else [])
    if has_old_fields {
      for each in @trails.searches_for(wire) { waiting.extend(@trails.find(each, edit searches)) }
    }

    mix = @by_wire.get(wire.upright()) else continue
    if mix is :flag(_, flag) { found.add_flag(flag, sources) }
    waiting.extend(mix.parts())
  }

  found
}

// The wires that these bits are made of, with none inverted.
pub fn Mixes.wires_in(self, bits: [Bit]) -> Set<Wire> {
  var found = Set<Wire>(), waiting: List<Bit> = bits
  while waiting.pop() is some(next) {
    :input(wire) = next else continue
    if found.has(wire.upright()) { continue }
    found.add(wire.upright())
    waiting.extend(@by_wire.get(wire.upright())?.parts() else [])
  }

  found
}

// For the code of each flag, the conditions that it has stood for.
pub fn Mixes.conditions_by_code(self, sources: Sources) -> Map<Basis, Set<FieldId>> {
  var found = Map<Basis, Set<FieldId>>()
  for _, mix in @by_wire {
    if mix is :flag(_, flag) {
      found.get_or_insert(flag.code, Set()).add(sources.of(flag.condition).field())
    }
  }

  found
}
