// Finds the location that a place stands for, which in a helper may be one of its caller's.
part of tracer

// What a variable stands for, or a place that's reached from it.
data Referent {
  location: Location,
  is_address: Bool = false,  // It points to the location. Otherwise it has the location's value.
  offset: i128 = 0,          // It has the elements from this index on.
  part: Size? = none,        // It may end before the last of them, and this stands for where.
  lease: Lease? = none,
  twin: Frozen<Referent>? = none,  // The same by its narrowed indexes. See twins.stet.
}

// The way to a location leads through a pointer that's in memory, as in `b.reg.set()`. A setter
// keeps the pointer that it was given, so the caller's name is only sure to mean the same in one
// epoch.
data Lease { id: Size, epoch: Size? }

// A step of a place, once any index has been evaluated.
type Turn = field(Text) | embedded(Text) | pointee | element(Pick)

fn Tracer.turns(edit self, steps: [Step]) -> List<Turn> {
  steps.map(step => match step {
    :field(name) => :field(name)
    :embedded(name) => :embedded(name)
    :pointee => :pointee
    :element(index) => :element(@pick(index))
    :position(n) => :element(Pick { index: Index.of(n) })
    :entry(key, is_string) => :element(@pick_key(key, is_string))
    :written_entry(written) => {
      exact = "written {@sources.bases.joint(@context_of(written))}"
      :element(Pick { index: Index { shown: written.text, exact, likely: exact } })
    }
  })
}

// An index by its identity. Where that isn't all that's known of it, as inside `if i == 3`, it's
// also the index that its bits make.
data Pick { index: Index, narrowed: Index? = none }

fn Tracer.pick(edit self, expression: Expression) -> Pick {
  number = @evaluate(expression)
  (bits, identity) = (number.value, number.identity())
  shown = @index_text(number, expression)
  basis = @sources.basis_of(if bits.is_fixed() { identity } else { bits })
  var found = Pick { index: @index_of(identity, shown, basis) }

  // No other index has the bits of a calculation that has been made again.
  sources = identity.wires().map(wire => wire.source)
  if bits != identity
      and bits.wires().all(wire => sources.has(wire.source) or @sources.of(wire).origin.is_input) {
    found.narrowed = @index_of(bits, shown, basis)
  }

  found
}

fn Tracer.index_of(self, number: Value, shown: Str, basis: Basis) -> Index {
  if number.as_number() is some(n) { return Index.of(n) }
  exact = "{layout.runs(number.own_bits())}"
  Index { shown, exact, likely: @identities.likeness(number), context: [basis] }
}

fn Tracer.pick_key(edit self, key: Expression, is_string: Bool) -> Pick {
  var found = @pick(key)
  edit index = if edit found.narrowed is some(narrowed) { narrowed } else { found.index }
  if index.number is some(n) {
    if is_string { index.shown = @strings.get(n) else key.site.text }
    if key.shape is :bool { index.shown = "{n == 1}" }
  }

  found
}

// Each string has a number of its own.
fn Tracer.number_of(edit self, string: Str) -> Value {
  n = @sources.bases.of(string)
  @strings[i128(n)] = string
  Value.constant(:uint64, u64(n))
}

fn Tracer.follow(edit self, place: Place) -> Referent {
  turns = @turns(place.steps)
  @variable(place).after(turns)
}

fn Referent.after(self, turns: [Turn]) -> Referent {
  var at = copy self
  for turn in turns {
    at = match turn {
      :field(name) => at.with_twin(each => each.inner(each.location.field(name)))
      :embedded(name) => at.with_twin(each => each.inner(each.location.embedded(name)))
      :pointee => at.with_twin(each => each.pointee())
      :element(pick) => at.by_both(pick, (each, index) => each.element(index))
    }
  }

  at
}

fn Referent.inner(self, take location: Location) -> Referent {
  Referent { location, lease: @lease }
}

fn Referent.pointee(self) -> Referent {
  location = if @is_address { copy @location } else { @location.pointee() }
  Referent { location, offset: @offset, part: @part, lease: @lease }
}

fn Referent.element(self, index: Index) -> Referent {
  if index.number is some(n) and @offset != 0 {
    @inner(@location.element(Index.of(@offset + n)))
  } else {
    @inner(@elements().element(index))
  }
}

// As the running function alone would see it.
fn unbound(place: Place) -> Referent {
  Referent { location: Location.of_variable(place.root, place.name) }
}

fn Tracer.root_of(edit self, variable: Place) -> Root { @variable(variable).location.root }

fn Tracer.settled(self, referent: Referent) -> Location {
  if referent.lease is some(lease) and lease.epoch != @traced_storage().memory.epoch {
    referent.location.moved(lease.id)
  } else {
    referent.location
  }
}

fn Referent.elements(self) -> Location {
  if @offset == 0 { @location } else { @location.slice(Index.of(@offset)) }
}

// The elements from this index on.
fn Referent.slice(self, index: Index) -> Referent {
  n = index.number else return Referent { ..self, location: @elements().slice(index), offset: 0 }
  Referent { ..self, offset: @offset + n }
}

// A helper's name for an index means nothing to its caller.
fn Tracer.index_text(self, number: Traced, index: Expression) -> Text {
  if not @is_in_helper() { return index.site.text }
  if @sources.is_whole(number.value) and number.value.bits[0] is :input(wire) {
    return @sources.of(wire).name
  }

  // It may be an input that a condition has narrowed.
  :input(wire) = number.identity().bits[0] else return index.site.text
  source = @sources.of(wire)
  if source.origin.is_input and @sources.is_whole(number.identity()) {
    source.name
  } else {
    index.site.text
  }
}

fn Tracer.variable(edit self, place: Place) -> Referent {
  if not @is_in_helper() { return unbound(place) }
  if not place.is_own {
    return Referent { location: @helpers_variable(place.root, place.name, "global") }
  }

  if not @frame.variables.has(place.root) {
    root = -@new_epoch()
    location = @helpers_variable(root, place.name, "{@function().site.text}'s")
    @frame.variables[place.root] = Referent { location: location.given([@frame.given]) }
  }

  @frame.variables[place.root]
}

// Its label says whose it is, if it could be taken for a variable of the traced function's.
fn Tracer.helpers_variable(self, root: Root, name: Str, owner: Str) -> Location {
  location = Location.of_variable(root, name)
  is_hidden = @functions[@traced].own_names.has(name)
  if is_hidden { location.labeled("{owner} {name}") } else { location }
}

// What a parameter stands for in the call that's about to be made.
fn Tracer.refer(edit self, reference: Reference) -> Referent {
  var passed = @follow(reference.place)
  if reference.offset is some(offset) {
    passed = passed.by_both(@pick(offset), (each, index) => each.slice(index))
  }

  part: Size? = if reference.is_part { @new_epoch() } else { passed.part }
  epoch: Size? = if reference.is_unordered { none } else { @traced_storage().memory.epoch }
  lease: Lease? = if reference.is_fixed { passed.lease } else { Lease { id: @new_epoch(), epoch } }
  passed.with_twin(each => Referent {
    location: if reference.is_fixed { each.location } else { @settled(each) },
    is_address: each.is_address or reference.is_address,
    offset: each.offset,
    part,
    lease,
  })
}
