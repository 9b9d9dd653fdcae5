// Records what a function stores in the one word that its code has been reduced for. The tracer
// tells it what happens, by way of tracer/watch_hooks.stet.
part conditions
part operations
part rereads

import ../bits/bit { Bit, Wire, is_set }
import ../bits/comparison
import ../bits/facts { Known, Meaning, Merge }
import ../bits/sources { FieldId, Origin, Sources }
import ../bits/value { Value }
import ../checks/history { Operands, Replacement, Traced }
import ../memory/links { Links }
import ../memory/memory { Location }
import ../syntax { Binary, Operator, Site }
import ./mixes { Flag, Holding, Mix, Mixes }
import ./stores { Meeting, Skip, Store, Watched }
import ./trails { Name, Trail }

pub type Watch {
  mixes: Mixes = Mixes(),
  stores: List<Store> = [],
  skipped: Set<Skip> = Set(),
  meetings: Set<Meeting> = Set(),
  set: FieldId? = none,
  // What the running statement depends on, from the outermost. A fixed one hides those before it.
  conditions: List<Bit> = [],
  scopes: List<Size> = [],    // How many of those there were when each open scope was entered.
  picks: Set<Value> = Set(),  // The values that are one constant or another, by the way taken.
}

pub fn Watch.new() -> Watch { Watch {} }

pub fn Watch.finish(take self, take sources: Sources, parameter_count: Size) -> Watched {
  Watched {
    stores: @stores,
    mixes: @mixes,
    sources,
    parameter_count,
    skipped: @skipped.keys(),
    meetings: @meetings.keys(),
    set: @set,
  }
}

pub fn Watch.note_skip(edit self, take skip: Skip) { @skipped.add(skip) }

// An input with a declared width is a reading, whatever made it.
pub fn Watch.note_packer(edit self, input: Value, code: Site, sources: Sources) {
  if input.bits[0] is :input(wire) and sources.of(wire).origin is not :declared_input {
    @mixes.note_packer(wire.source, code)
  }
}

// Returns the bits that stand for a value which has been read from the word.
pub fn Watch.read_word(edit self, found: Value, name: Str, edit sources: Sources) -> Value {
  holding = @mixes.holding_when_read(found)
  Value.of(found.shape, @as_word(found, name, :input, holding, edit sources))
}

// `path` has the calls that lead to the store, and then its own site.
pub fn Watch.store_word(
  edit self,
  take path: List<Site>,
  edit stored: Traced,
  target: Str,
  meanings: Meanings,
  edit sources: Sources,
) {
  ones = stored.value.mask_of(each => each is :one)
  (condition, deciding) = (@condition(), @deciding_condition(ones, meanings))
  @stores.push(Store { path, value: stored.value, condition, deciding })
  @mixes.note_cleared(condition, stored.value.mask_of(each => each is :zero))

  // A word also came in with an input that filled it.
  came_in = @mixes.holding(stored.value.own_bits()) is :came_in or stored.value.is_one_source()
  holding: Holding = if came_in { :came_in } else { :overwritten }

  // If these bits were an input's, its history would take them for its own and forget their fields.
  bits = @as_word(stored.value, target, :computed, holding, edit sources)

  // A one that a branch assigns may turn out to be a flag.
  for at, each in stored.value.own_bits() {
    if each is :one { @mixes.note_behind(bits[at], [condition, deciding]) }
  }

  give_bits(edit stored, bits)
}

// Gives the word's bits a source of their own, so that a later store which leaves them in place
// doesn't count them again. The room that has been made among those that it came in with stays.
fn Watch.as_word(
  edit self,
  held: Value,
  name: Str,
  origin: Origin,
  holding: Holding,
  edit sources: Sources,
) -> [Bit; 64] {
  var bits = sources.any_value(name, held.shape, origin).bits
  for at, each in held.own_bits() {
    if each is :zero and holding is :came_in {
      bits[at] = :zero
    } else {
      @mixes.note_word(bits[at], each, holding)
    }
  }

  bits
}

fn give_bits(edit traced: Traced, bits: [Bit; 64]) {
  after = Value.of(traced.value.shape, bits)
  traced.history.rename(traced.value, after)
  traced.narrow(after)
}

// For a value that's `a` on one way and `b` on the other. `merged` is `merge.mixed`, once its
// unknown bits have a source.
pub fn Watch.note_merge(edit self, a: Value, b: Value, merge: Merge, merged: Value) {
  for at, each in merge.mixed.own_bits() {
    if each is :unknown {
      @mixes.note(merged.bits[at], :chosen([merge.on_first.bits[at], merge.on_second.bits[at]]))
    }
  }

  @mixes.note_constants(a, b, merged)
}

// For a variable or a location that has `a` where the choice is one, and `b` where it's zero.
pub fn Watch.note_sides(edit self, choice: Bit, a: Value, b: Value) {
  @mixes.note_inversions(choice, a, b)
}

// A local whose bits were forgotten, at a loop or a landing, may really have this value there.
pub fn Watch.note_arrival(edit self, forgotten: Value, arriving: Value) {
  @mixes.add_choice(forgotten, arriving)
}

fn Watch.is_pick(self, traced: Value) -> Bool { traced.is_fixed() or @picks.has(traced) }

// A variable that gets one of several constants is one reading, unless its bits are all conditions.
// Those that aren't have sources from `first_new` on. It has `a` on one way and `b` on the other.
pub fn Watch.pick(
  edit self,
  a: Value,
  b: Value,
  edit merged: Value,
  name: Str,
  first_new: Size,
  edit sources: Sources,
) {
  if not (@is_pick(a) and @is_pick(b)) { return }
  var bits = copy merged.bits
  if merged.wires().any(wire => wire.source >= first_new) {
    context = [sources.basis_of(merged)]
    reading = sources.any_value(name, merged.shape, :computed, context)
    for at, each in merged.own_bits() {
      if not each.is_fixed() { bits[at] = reading.bits[at] }
    }
  }

  merged = Value.of(merged.shape, bits)
  @picks.add(merged)
}
