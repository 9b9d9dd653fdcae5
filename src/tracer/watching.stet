// Records what a function stores in the one word that its code has been reduced for.
part of tracer

// Unless it's on, it makes no difference to a trace.
type Watch {
  is_on: Bool = false,
  mixes: Mixes = Mixes(),
  stores: List<Store> = [],
  skipped: Set<Skip> = Set(),
  meetings: Set<Meeting> = Set(),
  set: FieldId? = none,
  // What the running statement depends on, from the outermost. A fixed one hides those before it.
  conditions: List<Bit> = [],
  picks: Set<Value> = Set(),  // The values that are one constant or another, by the way taken.
}

// For the functions of a `WordCode`.
pub fn watch(functions: [Function], index: Size, declarations: [Declaration]) -> Watched {
  var tracer = Tracer { functions, traced: index, frame: Frame { function: index }, declarations }
  tracer.watch.is_on = true
  tracer.run_alone()
  Watched {
    stores: tracer.watch.stores,
    mixes: tracer.watch.mixes,
    sources: tracer.sources,
    parameter_count: functions[index].parameters.size,
    skipped: tracer.watch.skipped.keys(),
    meetings: tracer.watch.meetings.keys(),
    set: tracer.watch.set,
  }
}

fn Tracer.leads_to_word(self, through: Size?) -> Bool {
  @frame.word_pointers.has(through else return true)
}

fn Tracer.word_pointers(self, call: Call) -> List<Size> {
  call.word_pointers.filter(each => @leads_to_word(each.through)).map(each => each.parameter)
}

// One that can't be traced has already been searched for what it may write.
fn Tracer.note_skip(edit self, call: Call) {
  if @functions[call.function].obstacle is not none { return }
  is_given_word = not @word_pointers(call).is_empty()
  @watch.skipped.add(Skip { site: @blamed(call.site), function: call.function, is_given_word })
}

// An input with a declared width is a reading, whatever made it.
fn Tracer.note_packer(edit self, input: Value, code: Packer) {
  if @watch.is_on
      and code is some(site)
      and input.bits[0] is :input(wire)
      and @sources.of(wire).origin is not :declared_input {
    @watch.mixes.note_packer(wire.source, @blamed(site))
  }
}

// For memory that the traced function may have changed, in a way that's no longer known.
fn Tracer.note_lost(edit self, input: Value, location: Location) {
  function = @functions[@traced]
  @note_packer(input, function.unfollowed else Site { ..function.site, text: location.label })
}

fn Tracer.read_word(edit self, access: Access) -> Traced {
  first_new = @sources.size()
  found = @evaluate(access.value)
  if not @leads_to_word(access.through) { return found }
  @trail_read(found.value, first_new, @path.trail, [any_word])
  holding = @watch.mixes.holding_when_read(found.value)
  bits = @as_word(found.value, access.value.site.text, :input, holding)
  Traced { ..found, value: Value.of(found.value.shape, bits) }
}

fn Tracer.store_word(edit self, access: Access, target: Str) -> Traced {
  var stored = @evaluate(access.value, target)
  if not @leads_to_word(access.through) { return stored }
  path = @calls + [access.value.site]
  ones = stored.value.mask_of(each => each is :one)
  (condition, deciding) = (@watch.condition(), @deciding_condition(ones))
  @watch.stores.push(Store { path, value: stored.value, condition, deciding })
  @watch.mixes.note_cleared(condition, stored.value.mask_of(each => each is :zero))

  // A word also came in with an input that filled it.
  came_in =
    @watch.mixes.holding(stored.value.own_bits()) is :came_in or stored.value.is_one_source()

  // If these bits were an input's, its history would take them for its own and forget their fields.
  bits = @as_word(stored.value, target, :computed, if came_in { :came_in } else { :overwritten })

  // A one that a branch assigns may turn out to be a flag.
  for at, each in stored.value.own_bits() {
    if each is :one { @watch.mixes.note_behind(bits[at], [condition, deciding]) }
  }

  give_bits(edit stored, bits)
  @trail_named(any_word, stored.value)
  stored
}

// Gives the word's bits a source of their own, so that a later store which leaves them in place
// doesn't count them again. The room that has been made among those that it came in with stays.
fn Tracer.as_word(
  edit self,
  held: Value,
  name: Str,
  origin: Origin,
  holding: Holding,
) -> [Bit; 64] {
  var bits = @sources.any_value(name, held.shape, origin).bits
  for at, each in held.own_bits() {
    if each is :zero and holding is :came_in {
      bits[at] = :zero
    } else {
      @watch.mixes.note_word(bits[at], each, holding)
    }
  }

  bits
}

fn give_bits(edit traced: Traced, bits: [Bit; 64]) {
  after = Value.of(traced.value.shape, bits)
  traced.history.rename(traced.value, after)
  traced.narrow(after)
}

// `first_new` is the first source that the operator made, if it made any.
data Operands { left: read Traced, right: read Traced, first_new: Size }

// Records what an operator's answer is made of. A bit that hides some of that gets a new source.
fn Tracer.explain(edit self, binary: Binary, operands: Operands, edit answer: Traced) {
  @explain_unknowns(binary.operator, operands, answer.value)
  @note_undoing(binary, operands.left.value, operands.right.value)
  if binary.operator is not :gate(:bit_or | :bit_xor) | :add { return }
  var bits = @explain_ones(binary, operands.left.value, operands.right.value, answer.value)
  @note_meetings(operands, bits)
  join = Join {
    id: @steps,
    left: operands.left,
    right: operands.right,
    answer: answer.value,
    is_update: binary.is_update,
  }

  for each in join.replacements(answer.history) {
    if bits[each.at].is_fixed() or each.earlier.is_doubtful or @replaces_itself(each) { continue }
    bits[each.at] = @mixed_bit(binary, :replaced(each.earlier.bit, bits[each.at]))
  }

  give_bits(edit answer, bits)
}

// Notes the positions where both sides have a field, or where one had before it was cleared.
fn Tracer.note_meetings(edit self, operands: Operands, answer: [Bit; 64]) {
  (left, right) = (operands.left, operands.right)
  for at in 0..left.value.shape.width {
    for (word, other) in [(left, right), (right, left)] {
      // A constant's one only counts if it has become a flag or `set`.
      is_one = other.value.bits[at] is :one or @watch.mixes.fills_in(word.value, other.value, at)
      later: Bit = if is_one { :one } else { other.value.bits[at] }
      if later is :zero or is_one and @watch.mixes.flag_at(answer[at]) is none { continue }
      remembered = (word.history.bit_at(at), word.history.is_cleared(at))
      for (earlier, is_cleared) in [(word.value.bits[at], false), remembered] {
        if not earlier.is_fixed() {
          @watch.meetings.add(Meeting { earlier, later, answer: answer[at], is_cleared })
        }
      }
    }
  }
}

fn Tracer.explain_unknowns(edit self, operator: Operator, operands: Operands, answer: Value) {
  (left, right) = (operands.left.value, operands.right.value)
  involved = mixes.sources_of([left, right])
  for at, each in answer.own_bits() {
    :input(wire) = each else continue
    if wire.source < operands.first_new { continue }
    (a, b) = (left.bits[at], right.bits[at])
    if is_open(operator, left, right) {
      @watch.mixes.note(each, :open)
    } else if operator is :gate(_) {
      @watch.mixes.note(each, :joined(a, b))
    } else if involved is [only] {
      @watch.mixes.note_base(wire.source, only)
    } else if operator is :add and not (a.is_fixed() and b.is_fixed()) {
      @watch.mixes.note(each, :sum(a, b))
    }
  }
}

// For an operator that leaves bits unknown. A shift to the right only picks from a reading.
fn is_open(operator: Operator, left: Value, right: Value) -> Bool {
  match operator {
    :gate(gate) => gate is :bit_and | :and_not
    :shift(direction) => not right.is_fixed() and (direction is :left or left.is_fixed())
    :add | :subtract | :multiply | :divide(_) => false
  }
}

// A one that's joined in may stand for a flag, and with `|` it hides what the other side has there.
fn Tracer.explain_ones(
  edit self,
  binary: Binary,
  left: Value,
  right: Value,
  answer: Value,
) -> [Bit; 64] {
  is_or = binary.operator is :gate(:bit_or)
  is_word_last = is_or
    and @watch.mixes.holding(left.own_bits()) is :nothing
    and @watch.mixes.holding(right.own_bits()) is not :nothing
  (word, other) = if is_word_last { (right, left) } else { (left, right) }
  var ones: u64 = 0
  for at, each in other.own_bits() {
    if each is :one or @watch.mixes.fills_in(word, other, at) { ones |= u64(1) << at }
  }

  found = if ones != 0 { @flag_for(binary, word, other, ones) } else { none }
  var bits = answer.bits
  for at in 0..answer.shape.width {
    (a, b) = (word.bits[at], other.bits[at])
    if (ones >> at) & 1 == 1 and found is some(flag) {
      bits[at] = @mixed_bit(binary, :flag(if is_or or b is not :one { a } else { bits[at] }, flag))
    } else if is_or and bits[at] is :one and not (a.is_fixed() and b.is_fixed()) {
      bits[at] = @mixed_bit(binary, :joined(a, b))
    }
  }

  bits
}

// Its name only shows if it's tested, and so becomes a flag's condition.
fn Tracer.mixed_bit(edit self, binary: Binary, take mix: Mix) -> Bit {
  unique = @sources.bases.of("mix {@sources.size()}")
  source = @sources.add_reading(binary.left.site.text, 1, :computed, [unique])
  named = Bit.input(Wire { source, index: 0 })
  @watch.mixes.note(named, mix)
  named
}

// Where two ways meet, a value is `mixed`, and then `named` once its unknown bits have a source.
fn note_choices(edit known: Mixes, on_first: Value, on_second: Value, mixed: Value, named: Value) {
  for at, each in mixed.own_bits() {
    if each is :unknown {
      known.note(named.bits[at], :chosen([on_first.bits[at], on_second.bits[at]]))
    }
  }
}

// The locals that were forgotten on the way `start` may have what they had on the way `arrival`.
fn note_arrival(edit known: Mixes, start: Path, arrival: Path, slots: [Slot]) {
  for slot in slots {
    held = arrival.locals.get(slot) else continue
    known.add_choice(start.locals[slot].traced.value, arrival.facts.refine(held.traced.value))
  }
}

fn Tracer.is_pick(self, traced: Value) -> Bool { traced.is_fixed() or @watch.picks.has(traced) }

// A variable that gets one of several constants is one reading, unless its bits are all conditions.
// Those that aren't have sources from `first_new` on.
fn Tracer.as_pick(edit self, merged: Value, name: Str, first_new: Size) -> Value {
  var bits = merged.bits
  if merged.wires().any(wire => wire.source >= first_new) {
    context = [@sources.basis_of(merged)]
    reading = @sources.any_value(name, merged.shape, :computed, context)
    for at, each in merged.own_bits() {
      if not each.is_fixed() { bits[at] = reading.bits[at] }
    }
  }

  pick = Value.of(merged.shape, bits)
  @watch.picks.add(pick)
  pick
}
