// Keeps each word's history through operators, variables and branches, and reports the fields that
// are replaced.
part of tracer

// What a variable or a place was last given.
type Held {
  traced: Traced,
  time: Size,    // Whatever is exposed after this is released when it's read.
  came_in: u64,  // The positions of the bits that it began with.
  // Where it may be, if it's in memory.
  aliases: List<Alias> = [],
}

fn Held.with_aliases(self, aliases: [Alias]) -> Frozen<Held> {
  Frozen.of(Held { ..self, aliases: Set.of(aliases).keys() })
}

fn Held.with_marks(self, take changed: Marks) -> Frozen<Held> {
  Frozen.of(Held { ..self, traced: Traced { ..@traced, marks: changed } })
}

fn Tracer.history_after(
  edit self,
  binary: Binary,
  site: Site,
  left: Traced,
  right: Traced,
  answer: Value,
) -> History {
  match binary.operator {
    :gate(:bit_or | :bit_xor) | :add =>
      @join_fields(site, Join { id: @steps, left, right, answer, is_update: binary.is_update })
    :gate(:and_not) =>
      @mask(left, right.value.inverted(), right.value.mask_of(each => each is :one))
    :gate(:bit_and) => if left.value.is_fixed() and not right.value.is_fixed() {
      @mask(right, left.value, @room_made(binary.left, left.value))
    } else {
      @mask(left, right.value, @room_made(binary.right, right.value))
    }
    :shift(direction) => {
      count = right.value.as_constant() else return History()
      if count >= 64 { return History() }
      left.history.moved(
        if direction is :left { Int(count) } else { -Int(count) },
        answer.shape.width,
      )
    }
    :subtract => left.history
    :multiply | :divide(_) => History()
  }
}

fn Tracer.mask(edit self, word: Traced, mask: Value, room: u64) -> History {
  if room != 0 { @clearings += 1 }

  // They may be replaced freely, so they aren't cut off, unless a width says that they all matter.
  dropped =
    word.own_wires_under(mask).filter(wire => @sources.of(wire).origin is not :declared_input)
  reread = word.reread_wires_under(mask)
    .filter(wire => @sources.of(wire).origin is :input and @sources.of(wire).width > 1)
  @inspector.losses.note_use(dropped + reread, @sources)
  word.masked(mask, room)
}

// The positions that `&` with this mask clears.
fn Tracer.room_made(self, expression: Expression, mask: Value) -> u64 {
  if @form(expression) is :invert(_) {
    mask.mask_of(each => each is :zero)
  } else {
    history.gaps(mask)
  }
}

fn Tracer.join_fields(edit self, site: Site, join: Join) -> History {
  joined = join.history()
  var replacements = join.replacements(joined).filter(each => {
    @path.facts.refine_bit(each.earlier.bit) is not :zero and not @replaces_itself(each)
  })

  if replacements.any(
    each => each.earlier.is_doubtful and (each.later.bit is not :one or @flag is not none)
  ) {
    @note_gap(site, :two_names)
  }

  replacements.retain(each => not each.earlier.is_doubtful)
  if not replacements.is_empty() {
    @wait(Overwrite { site: @blamed(site), replacements }.flagged(@flag else :unknown))
  }

  joined
}

fn Tracer.wait(edit self, take overwrite: Overwrite) {
  if @path.overwrites.add(overwrite) is some(oldest) { @report(oldest) }
}

// Reports those of another way's that don't wait on this one. `flag` is one on that way alone.
fn Tracer.stop_waiting(edit self, overwrites: Overwrites, flag: Bit) {
  for each in overwrites.waiting {
    if not @path.overwrites.waiting.has(each) { @report(each.flagged(flag)) }
  }
}

fn Tracer.report(edit self, overwrite: Overwrite) {
  claim if every each in overwrite.replacements { not each.earlier.bit.is_fixed() } {
    every each in overwrite.replacements {
      if each.later.bit is :input(_)
          and not (old @sources).are_one_field(each.earlier.bit, each.later.bit) {
        @inspector.ledger.is_sure_of(overwrite.site, each.at)
      }
    }
  }

  by_other_fields = overwrite.replacements.filter(each => {
    each.later.bit is :input(_) and not @sources.are_one_field(each.earlier.bit, each.later.bit)
  })

  @inspector.replaced(overwrite.site, by_other_fields, @sources)
}

// The value has been sent, stored or given to a call that isn't followed.
fn Tracer.expose(edit self, traced: Traced, is_given: Bool = false) {
  @time += 1
  fields = traced.history.bits()
  bits = BitSet.of(fields + traced.value.own_bits())
  @path.exposures.add(@time, Exposed {
    bits,
    in_words: if is_given { BitSet.of(fields) } else { bits },
  })

  @path.overwrites.excuse(each => traced.history.has(each.earlier))
}

// Releases what has been exposed since the value was made. An input that's logged before it's
// packed isn't in any word yet.
fn Tracer.released(self, take traced: Traced, exposed: Exposed) -> Traced {
  var current = traced
  if not exposed.bits.is_empty() {
    current.release(exposed, not @sources.is_whole(current.value))
  }

  current
}

fn Tracer.recall(self, held: Held, exposures: Exposures) -> Traced {
  is_bare = held.traced.history.is_empty()
    and (held.traced.value.is_fixed() or held.traced.value.is_one_source())
  if is_bare { held.traced } else { @released(held.traced, exposures.after(held.time)) }
}

// A variable begins with any input that fills it or has its name.
fn Tracer.set(edit self, slot: Slot, take given: Traced) {
  var traced = given
  traced.marks = @put_local(slot, traced)
  is_beginning = traced.history.is_empty()
    and (traced.value.is_one_source()
      or @sources.is_input_named(traced.value.bits[0], @local(slot).name)
        and @sources.is_whole(traced.value))
  held = if is_beginning {
    Frozen.of(Held { traced, time: @time, came_in: u64.max_value() })
  } else {
    @hold(traced, own_bits(@path.locals.get(slot)), none)
  }

  @path.locals[slot] = held
}

fn Tracer.set_stored(edit self, location: Location, take traced: Traced) {
  // This releases the bits in every other word that has them.
  @expose(traced)
  traced.history.store()
  key = location.rooted_key()
  held = @hold(traced, own_bits(@path.storage.stored.get(key)), location.label)
  @path.storage.stored[key] = held.with_aliases(@path.storage.links.aliases(location))
  @locations[key] = location
}

// Only the assignment shows that w is the word in `w = w&15 | x<<4`, and not a field. A place also
// began with any input that has its label.
fn Tracer.hold(edit self, take traced: Traced, own: BitSet, label: Str?) -> Frozen<Held> {
  var current = traced
  @path.overwrites.excuse(
    each => is_own(each.earlier.bit, own, label, @sources)
      and current.history.has_join(each.later.join)
  )
  current.history.disown(each => is_own(each, own, label, @sources))
  came_in =
    current.value.mask_of(each => is_own(each, own, label, @sources)) & ~current.history.positions()
  Frozen.of(Held { traced: current, time: @time, came_in })
}

fn is_own(wanted: Bit, own: BitSet, label: Str?, sources: Sources) -> Bool {
  own.has(wanted) or (label is some(name) and sources.is_input_named(wanted, name))
}

fn own_bits(before: Frozen<Held>?) -> BitSet {
  held = before else return BitSet.of([])
  if held.came_in == 0 { return BitSet.of([]) }
  var found = held.traced.value.bits
  for at in 0..64 {
    if not is_set(held.came_in, at) { found[at] = :zero }
  }

  BitSet.of(found)
}

// What's held where two ways meet, if `merged` is its value there.
fn Tracer.merge_held(self, junction: Junction, a: Held, b: Held, merged: Value) -> Frozen<Held> {
  on_first = @recall(a, junction.first.exposures)
  on_second = @recall(b, junction.second.exposures)
  both = on_first.history.flagged(junction.choice, merged)
    .merged(on_second.history.flagged(junction.choice.inverted(), merged), merged)
  came_in = (a.came_in | b.came_in) & ~both.positions()
  Frozen.of(Held {
    traced: Traced {
      value: merged,
      history: both,
      made_from: a.traced.origins_with(b.traced),
      marks: on_first.marks.merged(on_second.marks),
      known_as: if a.traced.known_as == b.traced.known_as { a.traced.known_as } else { none },
    },
    time: @time,
    came_in,
    aliases: Set.of(a.aliases + b.aliases).keys(),
  })
}

// A word whose bits have nothing to do with the traced code, but for the fields in its history.
fn Tracer.unknown_word(self, bits: Value, known: History, marks: Marks) -> Frozen<Held> {
  traced = Traced { value: bits, history: known.blurred(), marks }
  Frozen.of(Held { traced, time: @time, came_in: ~known.positions() })
}

// Gives what a loop sets the fields that one of its passes may have left there.
fn Tracer.carry_fields(edit self, after_pass: Path, assigned: [Slot]) {
  if not (@path.is_reachable and after_pass.is_reachable) { return }
  @path.storage.add_left_fields(after_pass.storage.left_fields)
  @path.storage.links.add(after_pass.storage.links)
  for slot in assigned {
    left = after_pass.locals.get(slot) else continue
    before = @path.locals.get(slot) else continue
    @path.locals[slot] = @carried(before, left, after_pass.exposures)
  }

  for key, left in after_pass.storage.stored {
    before = @path.storage.stored.get(key)
      else @unknown_word(left.traced.value, History(), Marks.of_input())
    if before != left {
      aliases = left.aliases + before.aliases
      @path.storage.stored[key] = @carried(before, left, after_pass.exposures).with_aliases(aliases)
    }
  }
}

fn Tracer.carried(
  self,
  before: Frozen<Held>,
  left: Frozen<Held>,
  exposures: Exposures,
) -> Frozen<Held> {
  known = @recall(before.value, @path.exposures)
  after = @recall(left.value, exposures)
  either = known.marks.merged(after.marks)
  if left.traced.history.is_empty() { return before.with_marks(either) }
  @unknown_word(before.traced.value, known.history.or_after(after.history), either)
}
