// Keeps each word's marks through operators and variables, and tells `Flags` what each way does.
part of tracer

// A word keeps this many settings that may yet be excused, which is one for each of its bits.
const most_settings = 64

// Whether it's a `|` with a constant, which may turn out to switch a flag on.
fn may_set_flag(operator: Operator, left: Value, right: Value) -> Bool {
  operator is :gate(:bit_or) and (left.is_fixed() or right.is_fixed())
}

// For one that has collided. `answer` is its result.
fn Tracer.note_setting(edit self, site: Site, left: Traced, right: Traced, edit answer: Traced) {
  word = if right.value.is_fixed() { left } else { right }
  bits =
    left.value.mask_of(each => each is not :zero) & right.value.mask_of(each => each is not :zero)

  // A flag doesn't replace itself.
  flag = @flag.map(each => @before_landings(each))
  itself = word.history.positions_where(field => @before_landings(field.bit) == flag)
  spare = word.marks.spare | itself
  if word.history.positions_where(field => field.is_doubtful) & bits & ~itself != 0 {
    @note_gap(site, :two_names)
  }

  answer.history.renew(bits & spare & word.marks.flagged, @steps)
  answer.marks.settings.push(@flags.settings.size)
  @flags.add(@path.way, Setting { word: Frozen.of(word.value), bits, spare })
}

// `answer` has its value and its history.
fn Tracer.marks_after(self, binary: Binary, left: Traced, right: Traced, answer: Traced) -> Marks {
  if binary.operator is not :gate(_) | :add { return Marks {} }
  var after = Marks { settings: left.marks.settings_with(right.marks) }
  after.inherit(left.marks, marks.unchanged(left.value, answer.value))
  if binary.is_update and binary.operator is not :gate(:bit_and) { return after }
  after.inherit(right.marks, marks.unchanged(right.value, answer.value))

  // What's picked out of a word, or joined into one, is a field.
  if binary.operator is :gate(:bit_and) and not answer.history.has_room { after.spare = 0 }
  after.spare &= ~answer.history.positions_where(field => field.join == @steps)
  after
}

// Evaluates what's assigned to the variable or the place that has this name. A value that's only
// copied there, and doesn't fill it, is a field.
fn Tracer.assigned(edit self, expression: Expression, name: Str) -> Traced {
  var traced = @evaluate(expression, name)
  if @form(expression) is :binary(_) or expression.site.text == name { return traced }
  bits = traced.value.own_bits()
  is_narrow = bits.has(:zero) or (bits.size > 1 and bits[bits.size - 1] == bits[bits.size - 2])
  if is_narrow and not @sources.is_input_named(bits[0], name) { traced.marks.spare = 0 }
  traced
}

fn Tracer.home_of(self, slot: Slot) -> Home {
  own = @function().locals.size
  if slot < own { :local(@calls.size, slot) } else { @frame.borrowed[slot - own].home }
}

// What a home holds before it's given a word. If its bits aren't known, they're those of any input
// that has its name.
type Contained = bits(Value) | input(Str) | nothing

// The positions where the word has the home's own bits.
fn Tracer.kept(self, contained: Contained, word: Value) -> u64 {
  match contained {
    :bits(before) => marks.unchanged(@path.facts.refine(before), word)
    :input(name) => {
      var found: u64 = 0
      for at, each in word.own_bits() {
        if each is :input(wire) and wire.index == at and @sources.is_input_named(each, name) {
          found |= u64(1) << at
        }
      }

      found
    }
    :nothing => 0
  }
}

// Notes that a word is put in a home which had the marks `before`, and returns those that it has
// now.
fn Tracer.put(edit self, home: Home, contained: Contained, before: Marks, traced: Traced) -> Marks {
  kept = @kept(contained, traced.value)
  var after = traced.marks
  after.inherit(before, kept)
  after.note_constants(traced.value)
  after.settings.retain(id => @flags.settings[id].is_undecided())
  after.settings.remove_range(0, max(after.settings.size - most_settings, 0))
  for id in after.settings {
    @flags.note_home(id, home, @kept(contained, @flags.settings[id].word.value), before.spare)
  }

  if @path.way != first_way {
    @flags.note_change(@path.way, home, change_to(traced.value, after, kept))
  }

  after
}

// For a home that's given this word, and has its own bits at `kept`.
fn change_to(word: Value, marks: Marks, kept: u64) -> Change {
  decided = word.mask_of(each => each.is_fixed()) | marks.chosen & ~marks.spare
  var sources = List<Size>()
  for each in word.own_bits() {
    if each is :input(wire) { sources.push_unique(wire.source) }
  }

  Change { decided, spoiled: ~(decided | kept), sources }
}

fn Tracer.put_local(edit self, slot: Slot, traced: Traced) -> Marks {
  held = @path.locals.get(slot) else return @put(@home_of(slot), :nothing, Marks {}, traced)
  before = @recall(held.value, @path.exposures)
  @put(@home_of(slot), :bits(before.value), before.marks, traced)
}

// The memory mustn't have the word yet.
fn Tracer.put_stored(edit self, home: Home, location: Location, traced: Traced) -> Marks {
  contained: Contained = match @path.storage.memory.look(location, traced.value.shape) {
    :known(before) => :bits(before.value)
    :zero | :untouched | :uncertain => :input(location.label)
  }

  key = location.rooted_key()
  before = @marks_at(key)
  _ = @path.storage.left_fields.swap_remove(key)
  @put(home, contained, before, traced)
}

fn Tracer.note_output(edit self, output: Output, traced: Traced) {
  target = output.target else {
    _ = @put(:passed(output.label), :nothing, Marks {}, traced)
    return @note_sent(output.value)
  }

  // Nothing else is remembered of such a word, so its flags are kept along with its fields.
  key = Key.of_text(target)
  @watch_unplaced_store(target, traced.value)
  after = @put(:stored(key), :input(target), @marks_at(key), traced)
  _ = @path.storage.left_fields.swap_remove(key)
  @path.storage.leave_fields(key, ~after.spare)
}

// Frees the flags that exposures don't show: those in a word that has no location, and the constant
// that `if on { w |= 4; out <- w }` sends.
fn Tracer.note_sent(edit self, word: Expression) {
  if @form(word) is :outside(_) {
    _ = @path.storage.left_fields.swap_remove(Key.of_text(word.site.text))
  }

  :local(slot) = @form(word) else return
  edit held = @path.locals[slot]
  unsent = held.traced.marks.flagged & ~held.traced.marks.spare
  if unsent != 0 { held.edit_value(sent => sent.traced.marks.spare |= unsent) }
}

fn Tracer.marks_at(self, key: Key) -> Marks {
  var found = if @traced_storage().stored.get(key) is some(held) {
    @recall(held.value, @path.exposures).marks
  } else {
    Marks.of_input()
  }

  found.spare &= ~(@traced_storage().left_fields.get(key) else 0)
  found
}

// A way that breaks out of a loop may have been through whole passes first.
fn Tracer.after_earlier_passes(self, leaver: Path, after_pass: Path, assigned: [Slot]) -> Path {
  var carried = copy leaver
  if not after_pass.is_reachable { return carried }
  for slot in assigned {
    held = leaver.locals.get(slot) else continue
    left = @recall((after_pass.locals.get(slot) else continue).value, after_pass.exposures)
    carried.locals[slot] = held.with_marks(held.traced.marks.merged(left.marks))
  }

  carried.storage.add_left_fields(after_pass.storage.left_fields)
  for key, left in after_pass.storage.stored {
    if leaver.storage.stored.get(key) == left { continue }
    carried.storage.leave_fields(key, ~@recall(left.value, after_pass.exposures).marks.spare)
  }

  carried
}

// `live` has the running function's locals that can be read once the two ways have met.
fn Tracer.join_ways(edit self, first: Way, second: Way, live: fn(Slot) -> Bool) -> Way {
  running = @calls.size
  @flags.join(
    first,
    second,
    home => if home is :local(depth, slot) and depth >= running {
      depth == running and live(slot)
    } else {
      true
    },
    (setting, others) => is_same_word(setting, others, @sources),
  )
}

// Whether bits from the other sources may be another version of the setting's word. Nothing can be
// told of a word that held only flags.
fn is_same_word(setting: Setting, others: [Size], sources: Sources) -> Bool {
  names = setting.word.wires()
    .filter(wire => sources.of(wire).width > 1)
    .map(wire => sources.of(wire).name[..])
  names.is_empty() or others.any(source => names.has(sources.at(source).name))
}

// How many ways have left early, and have yet to meet this one.
fn Tracer.departures(self) -> Size {
  var count = @ended.size
  for _, leavers in @frame.leaving { count += leavers.size }
  count
}

// Where a branch or a block begins.
data Opening { first_setting: Size, departures: Size }

fn Tracer.opening(self) -> Opening {
  Opening { first_setting: @flags.settings.size, departures: @departures() }
}

// Once all the ways through a statement have met again, and it isn't inside another branch of its
// function, its flags are settled. A caller may skip them, and so may an earlier return.
fn Tracer.close_flags(edit self, opening: Opening) {
  if @frame.branches == 0 and @departures() == opening.departures {
    @flags.close(opening.first_setting)
  }
}

// The traced function's returns never meet, but each counts for the flags of the others.
fn Tracer.meet_at_end(edit self) {
  results = copy @function().results
  var last = @ended.pop() else return
  while @ended.pop() is some(earlier) {
    last = @join_ways(earlier, last, slot => results.has(slot))
  }
}
