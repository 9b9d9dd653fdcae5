// Inside `if i == 3`, b[i] is both the b[i] of the code around it and b[3]. Such a word is kept
// under one of its two locations, and its fields move when it's next reached by the other.
part of tracer

// A word was last stored under the location that isn't `other`.
data Twin { other: Location, kept: Location, is_narrowed: Bool }

fn Referent.narrowed(self) -> read Referent {
  if @twin is some(twin) { twin.value } else { self }
}

fn Referent.with_twin(self, step: fn(Referent) -> Referent) -> Referent {
  Referent { ..step(self), twin: @twin.map(twin => Frozen.of(step(twin.value))) }
}

fn Referent.by_both(self, pick: Pick, step: fn(Referent, Index) -> Referent) -> Referent {
  narrowed = pick.narrowed else return @with_twin(each => step(each, pick.index))
  twin = Referent { ..step(@narrowed(), narrowed), twin: none }
  Referent { ..step(self, pick.index), twin: Frozen.of(twin) }
}

// Where the word is kept. A new one goes by its number, if its index has one.
fn Tracer.chosen(self, referent: Referent) -> Location {
  plain = @settled(referent)
  narrowed = @settled((referent.twin else return plain).value)
  stored = @traced_storage().stored
  is_narrowed = not stored.has(plain.rooted_key())
    and (stored.has(narrowed.rooted_key()) or narrowed.label != plain.label)
  if is_narrowed { narrowed } else { plain }
}

// The same, and it brings there what has been kept under the word's other locations.
fn Tracer.locate(edit self, referent: Referent) -> Location {
  location = @chosen(referent)
  if @twins.is_empty() or @frame.storing is not none { return location }
  names = [@settled(referent).rooted_key(), @settled(referent.narrowed()).rooted_key()]
  elsewhere = @twins.filter_map((key, twin) => {
    is_elsewhere = key != location.rooted_key() and names.has(twin.other.rooted_key())

    // b[3] is only sure to be b[i] while the two are known to hold the same.
    if is_elsewhere
        and (twin.is_narrowed or @path.storage.memory.are_alike(twin.kept, twin.other)) {
      key
    } else {
      none
    }
  })

  for key in elsewhere { @move_word(key, location) }
  location
}

fn Tracer.move_word(edit self, from: Key, to: Location) {
  key = to.rooted_key()
  moved = @path.storage.stored.swap_remove(from) else return
  @path.storage.stored[key] = if @path.storage.stored.swap_remove(key) is some(held) {
    aliases = held.aliases + moved.aliases
    @carried(held, moved, @path.exposures).with_aliases(aliases)
  } else {
    moved
  }

  @locations[key] = to
  if not @path.storage.unfinished.has(key)
      and @path.storage.unfinished.swap_remove(from) is some(draft) {
    @path.storage.unfinished[key] = draft
  }
}

// For a value that has just been stored at the chosen location. The other one has it too.
fn Tracer.store_twin(edit self, referent: Referent, kept: Location, stored: Value) {
  twin = referent.twin else {
    _ = @twins.swap_remove(kept.rooted_key())
    return
  }

  plain = @settled(referent)
  is_narrowed = kept.key != plain.key
  other = if is_narrowed { plain } else { @settled(twin.value) }
  @path.storage.memory.restore(other, stored)
  @twins[kept.rooted_key()] = Twin { other, kept, is_narrowed }
}
