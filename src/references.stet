// Finds the location that a place stands for, which in a helper may be one of its caller's.
part of tracer

// What a variable stands for, or a place that's reached from it.
data Referent {
  location: Location,
  is_address: Bool = false,  // It points to the location. Otherwise it has the location's value.
  offset: i128 = 0,          // It has the elements from this index on.
  part: Size? = none,        // It may end before the last of them, and this stands for where.
  lease: Lease? = none,
}

// The way to a location leads through a pointer that's in memory, as in `b.reg.set()`. A setter
// keeps the pointer that it was given, so the caller's name is only sure to mean the same in one
// epoch.
data Lease { id: Size, epoch: Size? }

// A step of a place, once any index has been evaluated.
type Turn = field(Text) | embedded(Text) | pointee | element(Index)

fn Tracer.turns(edit self, place: Place) -> List<Turn> {
  place.steps.map(step => match step {
    :field(name) => :field(name)
    :embedded(name) => :embedded(name)
    :pointee => :pointee
    :element(index) => :element(@index(index))
    :entry(key, is_string) => :element(@key(key, is_string))
    :written_entry(written) => {
      exact = "written {@sources.bases.joint(@context_of(written))}"
      :element(Index { shown: written.text, exact, likely: exact })
    }
  })
}

fn Tracer.index(edit self, expression: Expression) -> Index {
  number = @evaluate(expression)
  if number.value.as_number() is some(n) { return Index.of(n) }
  identity = number.identity()
  Index {
    shown: @index_text(number, expression),
    exact: "{layout.runs(identity.own_bits())}",
    likely: @identities.likeness(identity),
    context: [@sources.basis_of(number.value)],
  }
}

fn Tracer.key(edit self, key: Expression, is_string: Bool) -> Index {
  var index = @index(key)
  n = index.number else return index
  if is_string {
    index.shown = @strings.get(n) else key.site.text
  } else if key.shape is :bool {
    index.shown = "{n == 1}"
  }

  index
}

// Each string has a number of its own.
fn Tracer.number_of(edit self, string: Str) -> Value {
  n = @sources.bases.of(string)
  @strings[i128(n)] = string
  Value.constant(:uint64, u64(n))
}

fn Tracer.follow(edit self, place: Place) -> Referent {
  turns = @turns(place)
  @variable(place).after(turns)
}

fn Referent.after(self, turns: [Turn]) -> Referent {
  var at = copy self
  for turn in turns {
    location = match turn {
      :field(name) => at.location.field(name)
      :embedded(name) => at.location.embedded(name)
      :pointee => if at.is_address { at.location } else { at.location.pointee() }
      :element(index) => if index.number is some(n) and at.offset != 0 {
        at.location.element(Index.of(at.offset + n))
      } else {
        at.elements().element(index)
      }
    }

    at = Referent {
      location,
      offset: if turn is :pointee { at.offset } else { 0 },
      part: if turn is :pointee { at.part } else { none },
      lease: at.lease,
    }
  }

  at
}

// As the running function alone would see it.
fn unbound(place: Place) -> Referent {
  Referent { location: Location.of_variable(place.root, place.name) }
}

fn Tracer.root_of(edit self, variable: Place) -> Root { @variable(variable).location.root }

fn Tracer.settled(self, referent: Referent) -> Location {
  if referent.lease is some(lease) and lease.epoch != @storing().memory.epoch {
    referent.location.moved(lease.id)
  } else {
    referent.location
  }
}

fn Referent.elements(self) -> Location {
  if @offset == 0 { @location } else { @location.slice(Index.of(@offset)) }
}

// It has the elements from this index on.
fn Referent.skip(edit self, index: Index) {
  if index.number is some(n) {
    @offset += n
  } else {
    @location = @elements().slice(index)
    @offset = 0
  }
}

// A helper's name for an index means nothing to its caller.
fn Tracer.index_text(self, number: Traced, index: Expression) -> Text {
  if not @is_in_helper() { return index.site.text }
  if @sources.is_whole(number.value) and number.value.bits[0] is :input(wire) {
    return @sources.of(wire).name
  }

  // It may be an input that a condition has narrowed.
  :input(wire) = number.identity().bits[0] else return index.site.text
  source = @sources.of(wire)
  if source.origin.is_input and @sources.is_whole(number.identity()) {
    source.name
  } else {
    index.site.text
  }
}

fn Tracer.variable(edit self, place: Place) -> Referent {
  if not @is_in_helper() { return unbound(place) }
  if not place.is_own {
    return Referent { location: @helpers_variable(place.root, place.name, "global") }
  }

  if not @frame.variables.has(place.root) {
    root = -@new_epoch()
    location = @helpers_variable(root, place.name, "{@function().site.text}'s")
    @frame.variables[place.root] = Referent { location: location.given([@frame.given]) }
  }

  @frame.variables[place.root]
}

// Its label says whose it is, if it could be taken for a variable of the traced function's.
fn Tracer.helpers_variable(self, root: Root, name: Str, owner: Str) -> Location {
  location = Location.of_variable(root, name)
  is_hidden = @functions[@traced].own_names.has(name)
  if is_hidden { location.labeled("{owner} {name}") } else { location }
}

// What a parameter stands for in the call that's about to be made.
fn Tracer.refer(edit self, reference: Reference) -> Referent {
  var passed = @follow(reference.place)
  passed.is_address = passed.is_address or reference.is_address
  if reference.offset is some(offset) { passed.skip(@index(offset)) }
  if reference.is_part { passed.part = @new_epoch() }
  if not reference.is_fixed {
    passed.location = @settled(passed)
    epoch: Size? = if reference.is_unordered { none } else { @storing().memory.epoch }
    passed.lease = Lease { id: @new_epoch(), epoch }
  }

  passed
}
