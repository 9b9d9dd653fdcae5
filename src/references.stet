// Finds the location that a place stands for, which in a helper may be one of its caller's.
part of tracer

// What a variable stands for, or a place that's reached from it.
data Referent {
  location: Location,
  is_address: Bool = false,  // It points to the location. Otherwise it has the location's value.
  offset: i128 = 0,          // It has the elements from this index on.
  lease: Lease? = none,
}

// The way to a location leads through a pointer that's in memory, as in `b.reg.set()`. A setter
// keeps the pointer that it was given, so the caller's name is only sure to mean the same in one
// epoch.
data Lease { id: Size, epoch: Size? }

// A step of a place, once any index has been evaluated.
type Turn =
  | field(Text)
  | embedded(Text)
  | pointee
  | element(Value, Text, Basis)
  | steady_element(source: Size, text: Text, basis: Basis)
  | entry(shown: Text, exact: Text, number: i128?)

fn Tracer.turns(edit self, place: Place) -> List<Turn> {
  place.steps.map(step => match step {
    :field(name) => :field(name)
    :embedded(name) => :embedded(name)
    :pointee => :pointee
    :element(index) => @indexed(@evaluate(index).value, index)
    :entry(key, is_string) => @keyed(key, is_string)
    :written_entry(written) => {
      basis = @sources.bases.joint(@context_of(written))
      :entry(written.text, "written {basis}", none)
    }
  })
}

fn Tracer.indexed(edit self, number: Value, index: Expression) -> Turn {
  (text, basis) = (@index_text(number, index), @sources.basis_of(number))
  sources = Set.of(number.wires().map(wire => wire.source)).keys()
  if sources is [only] and @steady.has(only) {
    return :steady_element(only, text, @sources.basis_of_bits(number.own_bits()))
  }

  :element(number, text, basis)
}

fn Tracer.keyed(edit self, key: Expression, is_string: Bool) -> Turn {
  number = @evaluate(key).value
  n = number.as_number() else return @indexed(number, key)
  shown: Text = if is_string {
    @strings.get(n) else key.site.text
  } else if key.shape is :bool {
    "{n == 1}"
  } else {
    "{n}"
  }

  :entry(shown, "{n}", n)
}

// Each string has a number of its own.
fn Tracer.number_of(edit self, string: Str) -> Value {
  n = @sources.bases.of(string)
  @strings[i128(n)] = string
  Value.constant(:uint64, u64(n))
}

fn Tracer.follow(edit self, place: Place) -> Referent {
  turns = @turns(place)
  @variable(place).after(turns)
}

fn Referent.after(self, turns: [Turn]) -> Referent {
  var at = copy self
  for turn in turns {
    location = match turn {
      :field(name) => at.location.field(name)
      :embedded(name) => at.location.embedded(name)
      :pointee => if at.is_address { at.location } else { at.location.pointee() }
      :entry(shown, exact, number) => at.location.entry(shown, exact, number)
      // Each read of `d.bank` may give other bits, but most likely picks the same word.
      :steady_element(source, text, basis) =>
        at.elements().entry(text, "steady {basis}", none).given([basis]).moved(source)
      :element(index, text, basis) => if index.as_number() is some(n) {
        at.location.element(index_of(at.offset + n), text)
      } else {
        at.elements().element(index, text).given([basis])
      }
    }

    at = Referent {
      location,
      offset: if turn is :pointee { at.offset } else { 0 },
      lease: at.lease,
    }
  }

  at
}

// As the running function alone would see it.
fn unbound(place: Place) -> Referent {
  Referent { location: Location.of_variable(place.root, place.name) }
}

fn Tracer.root_of(edit self, variable: Place) -> Root { @variable(variable).location.root }

fn Tracer.settled(self, referent: Referent) -> Location {
  if referent.lease is some(lease) and lease.epoch != @storing().memory.epoch {
    referent.location.moved(lease.id)
  } else {
    referent.location
  }
}

fn index_of(n: i128) -> Value { Value.constant(:int64, u64.wrap(n)) }

fn Referent.elements(self) -> Location {
  if @offset == 0 { @location } else { @location.slice(index_of(@offset), "") }
}

// A helper's name for an index means nothing to its caller.
fn Tracer.index_text(self, number: Value, index: Expression) -> Text {
  if @is_in_helper() and @sources.is_whole(number) and number.bits[0] is :input(wire) {
    @sources.of(wire).name
  } else {
    index.site.text
  }
}

fn Tracer.variable(edit self, place: Place) -> Referent {
  if not @is_in_helper() { return unbound(place) }
  if not place.is_own {
    return Referent { location: @helpers_variable(place.root, place.name, "global") }
  }

  if not @frame.variables.has(place.root) {
    root = -@new_epoch()
    location = @helpers_variable(root, place.name, "{@function().site.text}'s")
    @frame.variables[place.root] = Referent { location: location.given([@frame.given]) }
  }

  @frame.variables[place.root]
}

// Its label says whose it is, if it could be taken for a variable of the traced function's.
fn Tracer.helpers_variable(self, root: Root, name: Str, owner: Str) -> Location {
  location = Location.of_variable(root, name)
  is_hidden = @functions[@traced].own_names.has(name)
  if is_hidden { location.labeled("{owner} {name}") } else { location }
}

// What a parameter stands for in the call that's about to be made.
fn Tracer.refer(edit self, reference: Reference) -> Referent {
  var passed = @follow(reference.place)
  passed.is_address = passed.is_address or reference.is_address
  if reference.offset is some(offset) {
    number = @evaluate(offset).value
    if number.as_number() is some(n) {
      passed.offset += n
    } else {
      basis = @sources.basis_of(number)
      passed.location = passed.elements().slice(number, @index_text(number, offset)).given([basis])
      passed.offset = 0
    }
  }

  if not reference.is_fixed {
    passed.location = @settled(passed)
    epoch: Size? = if reference.is_unordered { none } else { @storing().memory.epoch }
    passed.lease = Lease { id: @new_epoch(), epoch }
  }

  passed
}
