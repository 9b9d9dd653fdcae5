// Decides which field a constant is, when it's joined to a watched word. That goes by the
// conditions that the statement depends on, but for retests, which only ask whether it's already
// set.
part of watch

// What each condition says, by its source.
pub type Meanings = Map<Size, Meaning>

// The innermost that the running statement depends on, or one if there's none.
fn Watch.condition(self) -> Bit { @conditions.last() else :one }

// That lasts until the scope ends.
pub fn Watch.depend_on(edit self, condition: Bit) { @conditions.push(condition) }

// Begins a scope, which is a block or one side of a branch.
pub fn Watch.enter(edit self, condition: Bit?) {
  @scopes.push(@conditions.size)
  if condition is some(tested) { @depend_on(tested) }
}

pub fn Watch.exit(edit self) {
  @conditions.truncate(@scopes.pop() else panic("it was entered"))
}

// What the ones at these positions stand for, if they're a field once they're joined to `word`.
fn Watch.flag_for(
  edit self,
  operation: Operation,
  word: Value,
  other: Value,
  ones: u64,
  edit sources: Sources,
) -> Flag? {
  (binary, situation) = (operation.binary, operation.situation)
  is_or = binary.operator is :gate(:bit_or)
  is_switch = binary.is_update and other.is_fixed()
  holding = @mixes.holding(word.own_bits())
  code = sources.bases.of("{situation.calls + [binary.right.site]}")
  if holding is :nothing {
    // A branch that adds to a count or to a reading only changes that.
    is_packed = not word.is_fixed() and not sources.is_whole(word)
    :input(condition) = try situation.flag else return none
    return if is_switch and (is_or or is_packed) { Flag { condition, code } } else { none }
  }

  (written, deciding) = (@condition(), @deciding_condition(ones, situation.meanings))
  retest: Wire? = if written != deciding and written is :input(wire) { wire } else { none }

  // Bits that are known to be clear are set by `^` and `+` too.
  sets = is_or or retest is not none and is_switch or ones != other.mask_of(each => each is :one)
  if deciding is :input(condition) {
    return if sets or is_switch { Flag { condition, code, retest } } else { none }
  }

  if not (sets and holding is :came_in) { return none }
  source = sources.add_reading("set", 1, :computed, [sources.bases.of("|")])
  @set = sources.at(source).field()
  Flag { condition: Wire { source, index: 0 }, code, retest }
}

// The innermost that does more than ask whether these ones are already set, or one if there's none.
fn Watch.deciding_condition(self, ones: u64, meanings: Meanings) -> Bit {
  for condition in reverse @conditions {
    if condition.is_fixed() { break }
    rest = @without_retests(condition, ones, meanings)
    if rest is not :one { return rest }
  }

  :one
}

// Of `on && reg&4 == 0`, that's `on`. Where several parts would be left, it's all of the condition.
fn Watch.without_retests(self, condition: Bit, ones: u64, meanings: Meanings) -> Bit {
  if condition is :input(wire)
      and meanings.get(wire.source) is some(:implies(when, a, b))
      and when != wire.is_inverted {
    rest = [a, b].map(each => @without_retests(each, ones, meanings))
    return if rest is [:one, only] | [only, :one] { only } else { condition }
  }

  // It holds whenever the ones are clear, and fails for a word that's just the constant.
  is_retest = @supposing(condition, Known { zeros: ones }, meanings) is :one
    and @supposing(condition, Known { zeros: ~ones, ones }, meanings) is :zero
  if is_retest { :one } else { condition }
}

// What a bit would be, if this were known of the word wherever it was read.
fn Watch.supposing(self, traced: Bit, word: Known, meanings: Meanings) -> Bit {
  :input(wire) = traced else return traced
  upright = match meanings.get(wire.source) {
    some(:implies(when, a, b)) => bit.differ(
      Bit.of(not when),
      bit.both(@supposing(a, word, meanings), @supposing(b, word, meanings)),
    )
    some(:compares(relation, a, b)) => comparison.compare(
      relation,
      @all_supposing(a.value, word, meanings),
      @all_supposing(b.value, word, meanings),
    )
    none => @mixes.supposing(wire.upright(), word)
  }

  if wire.is_inverted { upright.inverted() } else { upright }
}

fn Watch.all_supposing(self, traced: Value, word: Known, meanings: Meanings) -> Value {
  var bits = traced.bits
  for at, each in traced.own_bits() { bits[at] = @supposing(each, word, meanings) }
  Value.of(traced.shape, bits)
}

// What the last store cleared, after the bit that's tested was read, is clear where that was set.
pub fn Watch.note_test(edit self, condition: Bit) {
  :input(tested) = condition else return
  store = @stores.last() else return
  if store.condition == @condition()
      and @mixes.is_word(tested)
      and store.value.wires().any(wire => wire.source >= tested.source) {
    @mixes.note_cleared(:input(tested.upright()), store.value.mask_of(each => each is :zero))
  }
}

// An update by `^` or `-` clears the ones of its constant, wherever they're known to be set.
fn Watch.note_undoing(edit self, binary: Binary, word: Value, other: Value) {
  if binary.operator is :gate(:bit_xor) | :subtract
      and binary.is_update
      and other.is_fixed()
      and @mixes.holding(word.own_bits()) is not :nothing {
    @mixes.note_cleared(@condition(), other.mask_of(each => each is :one))
  }
}
