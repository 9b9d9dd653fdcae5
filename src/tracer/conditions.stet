// Decides which field a constant is, when it's joined to a watched word. That goes by the
// conditions that the statement depends on, but for retests, which only ask whether it's already
// set.
part of tracer

// The innermost that the running statement depends on, or one if there's none.
fn Watch.condition(self) -> Bit { @conditions.last() else :one }

fn Tracer.depend_on(edit self, condition: Bit) {
  if @watch.is_on { @watch.conditions.push(condition) }
}

// What follows `if bad { return }` depends on that condition too. A panic doesn't count.
fn Tracer.note_early_exit(edit self, opening: Opening, condition: Bit, after_true: Path) {
  if after_true.is_reachable != @path.is_reachable and @departures() > opening.departures {
    @depend_on(if @path.is_reachable { condition.inverted() } else { condition })
  }
}

// What the ones at these positions stand for, if they're a field once they're joined to `word`.
fn Tracer.flag_for(edit self, binary: Binary, word: Value, other: Value, ones: u64) -> Flag? {
  is_or = binary.operator is :gate(:bit_or)
  is_switch = binary.is_update and other.is_fixed()
  holding = @watch.mixes.holding(word.own_bits())
  code = @sources.bases.of("{@calls + [binary.right.site]}")
  if holding is :nothing {
    // A branch that adds to a count or to a reading only changes that.
    is_packed = not word.is_fixed() and not @sources.is_whole(word)
    :input(condition) = try @flag else return none
    return if is_switch and (is_or or is_packed) { Flag { condition, code } } else { none }
  }

  (written, deciding) = (@watch.condition(), @deciding_condition(ones))
  retest: Wire? = if written != deciding and written is :input(wire) { wire } else { none }

  // Bits that are known to be clear are set by `^` and `+` too.
  sets = is_or or retest is not none and is_switch or ones != other.mask_of(each => each is :one)
  if deciding is :input(condition) {
    return if sets or is_switch { Flag { condition, code, retest } } else { none }
  }

  if not (sets and holding is :came_in) { return none }
  source = @sources.add_reading("set", 1, :computed, [@sources.bases.of("|")])
  @watch.set = @sources.at(source).field()
  Flag { condition: Wire { source, index: 0 }, code, retest }
}

// The innermost that does more than ask whether these ones are already set, or one if there's none.
fn Tracer.deciding_condition(self, ones: u64) -> Bit {
  for condition in reverse @watch.conditions {
    if condition.is_fixed() { break }
    rest = @without_retests(condition, ones)
    if rest is not :one { return rest }
  }

  :one
}

// Of `on && reg&4 == 0`, that's `on`. Where several parts would be left, it's all of the condition.
fn Tracer.without_retests(self, condition: Bit, ones: u64) -> Bit {
  if condition is :input(wire)
      and @meanings.get(wire.source) is some(:implies(when, a, b))
      and when != wire.is_inverted {
    rest = [a, b].map(each => @without_retests(each, ones))
    return if rest is [:one, only] | [only, :one] { only } else { condition }
  }

  // It holds whenever the ones are clear, and fails for a word that's just the constant.
  is_retest = @supposing(condition, Known { zeros: ones }) is :one
    and @supposing(condition, Known { zeros: ~ones, ones }) is :zero
  if is_retest { :one } else { condition }
}

// What a bit would be, if this were known of the word wherever it was read.
fn Tracer.supposing(self, traced: Bit, word: Known) -> Bit {
  :input(wire) = traced else return traced
  upright = match @meanings.get(wire.source) {
    some(:implies(when, a, b)) =>
      bit.differ(Bit.of(not when), bit.both(@supposing(a, word), @supposing(b, word)))
    some(:compares(relation, a, b)) =>
      comparison.compare(relation, @all_supposing(a.value, word), @all_supposing(b.value, word))
    none => @watch.mixes.supposing(wire.upright(), word)
  }

  if wire.is_inverted { upright.inverted() } else { upright }
}

fn Tracer.all_supposing(self, traced: Value, word: Known) -> Value {
  var bits = traced.bits
  for at, each in traced.own_bits() { bits[at] = @supposing(each, word) }
  Value.of(traced.shape, bits)
}

// What the last store cleared, after the bit that's tested was read, is clear where that was set.
fn Tracer.note_stale_test(edit self, condition: Bit) {
  :input(tested) = condition else return
  store = @watch.stores.last() else return
  if store.condition == @watch.condition()
      and @watch.mixes.is_word(tested)
      and store.value.wires().any(wire => wire.source >= tested.source) {
    @watch.mixes.note_cleared(:input(tested.upright()), store.value.mask_of(each => each is :zero))
  }
}

// An update by `^` or `-` clears the ones of its constant, wherever they're known to be set.
fn Tracer.note_undoing(edit self, binary: Binary, word: Value, other: Value) {
  if binary.operator is :gate(:bit_xor) | :subtract
      and binary.is_update
      and other.is_fixed()
      and @watch.mixes.holding(word.own_bits()) is not :nothing {
    @watch.mixes.note_cleared(@watch.condition(), other.mask_of(each => each is :one))
  }
}
