// Follows the ways through a function, and joins what's known where they meet.
part of tracer

// These limit only how exact a trace is. Past them, it takes a shortcut that's true of any run.
const most_passes = 65  // One for each bit of the widest word, and one to find that the loop ends.
const most_steps = 100_000

// Goes on where the condition is one, and returns the way where it's zero.
fn Tracer.fork(edit self, condition: Bit) -> Path {
  // Each run goes on by the way that it really takes, and all that's assumed there is true of it.
  claim every sources: [u64], outcome: Bool {
    if (old @path).admits(sources)
        and facts.are_true(old @meanings, sources)
        and bit.describes(condition, sources, outcome) {
      if outcome { @path.admits(sources) } else { result.admits(sources) }
    }
  }

  match condition {
    :one => Path { is_reachable: false }
    :zero => replace(edit @path, Path { is_reachable: false })
    :input(_) | :unknown => {
      var other = copy @path
      other.facts.assume(condition.inverted(), @meanings)
      @path.facts.assume(condition, @meanings)
      other.way = @flags.fork(other.way)
      @path.way = @flags.fork(@path.way)
      other
    }
  }
}

fn Tracer.branch(edit self, branch: Branch) {
  condition = @evaluate(branch.condition).value.bits[0]
  opening = @opening()
  @watch_test(condition)
  if_false = @fork(condition)
  @run_side(branch.if_true, condition)
  after_true = replace(edit @path, if_false)
  @run_side(branch.if_false, condition.inverted())
  @watch_early_exit(opening, condition, after_true)
  @join(after_true)
  @close_flags(opening)
}

// For the side of a branch where the condition is one.
fn Tracer.run_side(edit self, body: Body, condition: Bit) {
  if condition.is_fixed() { return @run(body) }
  outer_flag = replace(edit @flag, condition)
  @frame.branches += 1
  @watch_enter(condition)
  @run(body)
  @watch_exit()
  @frame.branches -= 1
  @flag = outer_flag
}

// For `&&` and `||`, whose right side is only evaluated if the left doesn't decide.
fn Tracer.connect(edit self, logical: Logical, site: Site) -> Value {
  // By De Morgan's law, `||` is `&&` with its sides and its result inverted.
  flip = Bit.of(not logical.is_and)
  left = bit.differ(flip, @evaluate(logical.left).value.bits[0])
  if left is :zero { return Value.of(:bool, [flip; 64]) }
  decided = @fork(left)
  right = bit.differ(flip, @evaluate(logical.right).value.bits[0])
  @join(decided)
  @condition(bit.differ(flip, bit.both(left, right)), site, :implies(logical.is_and, left, right))
}

// Makes a bool of the outcome. If it's unknown, a later branch on it can use its meaning.
fn Tracer.condition(edit self, outcome: Bit, site: Site, take meaning: Meaning) -> Value {
  operands = match meaning {
    :compares(_, a, b) => [a.value, b.value]
    :implies(_, a, b) => [Value.of(:bool, [a; 64]), Value.of(:bool, [b; 64])]
  }

  named = @sources.name_unknown(site.text, Value.of(:bool, [outcome; 64]), operands: operands)
  if outcome is :unknown and named.bits[0] is :input(wire) { @meanings[wire.source] = meaning }
  named
}

fn Tracer.run_block(edit self, label: Label, body: Body) {
  opening = @opening()
  @watch_enter()
  @run(body)
  @watch_exit()

  // Each of these split off from the ones after it, so the last is joined first.
  var leavers = @frame.leaving.swap_remove(label) else []
  while leavers.pop() is some(earlier) { @join(earlier, is_return: label == helper_end) }
  @close_flags(opening)
}

fn Tracer.leave(edit self, label: Label) {
  left = replace(edit @path, Path { is_reachable: false })
  @frame.leaving.get_or_insert(label, []).push(left)
}

// Runs the passes one by one for as long as they're sure to happen, and then one more that stands
// for all of the rest, in which nothing is known of what the loop sets.
fn Tracer.repeat(edit self, repeated: Loop) {
  if repeated.condition is some(condition) {
    for _ in 0..most_passes {
      if @steps > most_steps { break }
      outcome = @evaluate(condition).value.bits[0]
      if outcome is :zero { return }
      if outcome is not :one { break }
      @pass(repeated)
      if not @path.is_reachable { return }
    }
  }

  assigned = repeated.assigned + if @frame.is_setter { @borrowed_slots() } else { [] }
  @forget_passes(assigned)
  start = copy @path
  clearings = @clearings
  first_setting = @flags.settings.size
  outer_leavers = replace(edit @frame.leaving, Map())
  var after_pass = @any_pass(repeated, start, assigned)

  // What one pass clears, or switches as a flag, may be a field that an earlier one joined.
  if @steps > most_steps {
    @flags.give_up(first_setting)
  } else if @clearings > clearings or @flags.may_excuse(first_setting) {
    @frame.leaving.clear()
    @path = start
    @carry_fields(after_pass, assigned)
    after_pass = @any_pass(repeated, start, assigned)
  }

  @carry_fields(after_pass, assigned)
  for label, leavers in replace(edit @frame.leaving, outer_leavers) {
    carried = leavers.map(leaver => @after_earlier_passes(leaver, after_pass, assigned))
    @frame.leaving.get_or_insert(label, []).append(carried)
  }
}

// Forgets all that a loop may set, so that the next pass stands for any.
fn Tracer.forget_passes(edit self, assigned: [Slot]) {
  entry = Map.of_pairs(assigned.filter_map(slot => (slot, copy try @path.locals.get(slot))))
  @forget(assigned)
  @forget_memory()
  @watch_loop(entry)
}

// Goes on where the loop ends, and returns the way that took one more pass and leads back to
// `start`.
fn Tracer.any_pass(edit self, repeated: Loop, start: Path, assigned: [Slot]) -> Path {
  outcome = if repeated.condition is some(condition) {
    @evaluate(condition).value.bits[0]
  } else {
    Bit.one
  }

  ended = @fork(outcome)
  @pass(repeated)
  after_pass = copy @path
  @end_path()
  @path = ended
  @watch_next_pass(after_pass, start, assigned)
  after_pass
}

fn Tracer.pass(edit self, repeated: Loop) {
  // Each pass is a case of its own for its flags, whatever the ways that end the loop do.
  first_setting = @flags.settings.size
  outer_branches = replace(edit @frame.branches, 0)
  @run(repeated.body)
  @frame.branches = outer_branches
  @flags.close(first_setting)

  // The `i += 2` of a loop inside a branch doesn't set a flag.
  outer_flag = @flag.take()
  @run(repeated.post)
  @flag = outer_flag
}

fn Tracer.end_path(edit self) {
  @disturb()
  ended = replace(edit @path, Path { is_reachable: false })
  @stop_waiting(ended.overwrites, :unknown)
}

fn Tracer.forget(edit self, slots: [Slot]) {
  for slot in slots {
    context = [@frame.given, @sources.bases.of("{slot}")]
    local = @local(slot)
    unknown = @sources.any_value(local.name, local.shape, :computed, context)
    known = if @path.locals.get(slot) is some(held) {
      @recall(held.value, @path.exposures)
    } else {
      Traced { value: unknown }
    }

    @path.locals[slot] = @unknown_word(unknown, known.history, known.marks)
  }
}

// Two ways that meet. `choice` is one on the first and zero on the second.
data Junction { first: read Path, second: read Path, choice: Bit }

fn Tracer.join(edit self, take first: Path, is_return: Bool = false) {
  if not first.is_reachable { return }
  second = replace(edit @path, Path {})
  if not second.is_reachable {
    @path = first
    return
  }

  choice = first.facts.contrast_with(second.facts)
  junction = Junction { first, second, choice }
  @path.facts = first.facts.shared_with(second.facts)
  @join_storage(junction)
  @watch_join(junction)
  @path.exposures = first.exposures.shared_with(second.exposures)
  @path.overwrites = first.overwrites.shared_with(second.overwrites)
  results = copy @function().results
  @path.way = @join_ways(first.way, second.way, slot => {
    if is_return { results.has(slot) } else { first.locals.has(slot) and second.locals.has(slot) }
  })

  @stop_waiting(first.overwrites, choice)
  @stop_waiting(second.overwrites, choice.inverted())
  for slot, a in first.locals {
    b = second.locals.get(slot) else continue
    joined = if a == b {
      a
    } else {
      merged = @merge_local(junction, slot, a.traced.value, b.traced.value)
      var held = @merge_held(junction, a.value, b.value, merged)
      held.edit_value(best => @identify_extreme(slot, a.traced, b.traced, edit best.traced))
      held
    }

    @path.locals[slot] = joined
  }
}

fn Tracer.merge_local(edit self, junction: Junction, slot: Slot, a: Value, b: Value) -> Value {
  local = copy @local(slot)
  first_new = @sources.size()
  var merged = @merge(junction, a, b, local.name, keeps_name: local.extreme is not none)
  @watch_sides(junction, a, b)
  @watch_pick(a, b, edit merged, local.name, first_new)
  merged
}

// The value that is `a` on the first way and `b` on the second.
fn Tracer.merge(
  edit self,
  junction: Junction,
  a: Value,
  b: Value,
  name: Str,
  keeps_name: Bool = false,
) -> Value {
  claim every sources: [u64], x: u64 {
    if junction.first.facts.hold(sources)
          and bit.describes(junction.choice, sources, true)
          and value.stands_for(a, sources, x)
        or junction.second.facts.hold(sources)
          and bit.describes(junction.choice, sources, false)
          and value.stands_for(b, sources, x)
          and a.shape == b.shape {
      is_true_or_new(result, (old @sources).count(), sources, x)
    }
  }

  merge = junction.first.facts.merge(junction.second.facts, junction.choice, a, b)
  Merge { on_first, on_second, mixed } = merge
  for at, each in mixed.own_bits() {
    if each is not :unknown { continue }
    for side in [on_first.bits[at], on_second.bits[at]] {
      if side is :input(wire) { @inspector.losses.note_use([wire], @sources) }
    }
  }

  choice = @sources.name_run(Run { low: 0, width: 1, first: junction.choice, repeats: false })
  decider = if junction.choice is :unknown {
    @frame.given
  } else {
    @sources.basis_of_bits([junction.choice])
  }

  merged = @sources.name_mix(mixed, on_first, on_second, :computed, name, [decider], (x, y) => {
    if keeps_name { return name }
    if junction.choice is :unknown { "{x} or {y}" } else { "{x} if {choice}, else {y}" }
  })

  if not keeps_name { @watch_merge(a, b, merge, merged) }
  edit signs = @inspector.signs
  if signs.is_number(a) and signs.is_number(b) { signs.note_number(merged) }
  for side in [on_first, on_second] { signs.note_merge(side, mixed, merged) }
  merged
}
