// Gives an identity to each number that's worked out. See identities.stet.
part of tracer

// The identity of an operator's answer, unless that's the answer itself.
fn Tracer.identify(
  edit self,
  operator: Operator,
  site: Site,
  operands: Operands,
  answer: Value,
) -> Frozen<Value>? {
  (left, right) = (operands.left, operands.right)
  is_exact = left.known_as is none and right.known_as is none
  if is_exact {
    if @sources.size() == operands.first_new { return none }
  } else {
    bits = apply(operator, left.identity(), right.identity())
    if not bits.own_bits().has(:unknown) {
      return if bits == answer { none } else { Frozen.of(bits) }
    }
  }

  outcome = Outcome { name: site.text, value: answer, is_exact }
  @identities.of("{operator}", [left.identity(), right.identity()], outcome, edit @sources)
}

// For the better of two values, where the ways of a min or a max meet.
fn Tracer.identify_extreme(edit self, slot: Slot, a: Traced, b: Traced, edit best: Traced) {
  local = copy @local(slot)
  relation = local.extreme else return
  outcome = Outcome { name: local.name, value: best.value }
  best.known_as = @identities.of("{relation}", [a.identity(), b.identity()], outcome, edit @sources)
}

// Something that a helper which changes no memory has taken in, other than an argument.
data Intake { function: Size, site: Site, identity: Value }

fn Tracer.note_intake(edit self, site: Site, traced: Traced) {
  if @frame.storing is not none {
    @intakes.push(Intake { function: @frame.function, site, identity: traced.identity() })
  }
}

// Such a helper gives the same results if it takes in the same, whichever of its branches the
// caller's conditions rule out. Its intakes are those from `first` on.
fn Tracer.identify_results(
  edit self,
  call: Call,
  arguments: [Traced],
  first: Size,
  edit results: List<Traced>,
) {
  operands =
    arguments.map(each => copy each.identity()) + @intakes[first..].map(each => each.identity)
  if operands.all(each => each.is_fixed()) { return }
  places = @intakes[first..].map(each => (each.function, each.site.line, each.site.column))
  for i, edit traced in results {
    work = "result {i} of {call.function} after {places}"
    outcome = Outcome { name: call.site.text, value: traced.value }
    traced.known_as = @identities.of(work, operands, outcome, edit @sources)
  }
}

// Runs the effects of a formula, and returns the identities of its operands.
fn Tracer.run_operands(edit self, effects: Body) -> List<Value> {
  functions = @functions
  functions[@frame.function].bodies[effects].map(statement => match statement {
    :discard(expression) => copy @discard(expression).identity()
    :output(output) => copy @output(output).identity()
    else => panic("a formula changes nothing")
  })
}

fn Tracer.identify_formula(
  edit self,
  formula: Formula,
  operands: [Value],
  outcome: Outcome,
) -> Frozen<Value>? {
  subjects: List<Value> = if formula.subject is some(place) {
    [@subject(place, formula.is_slice)]
  } else {
    []
  }

  @identities.of(formula.work, subjects + operands, outcome, edit @sources)
}

// What's assigned, as far as its name shows.
type Changed = variable(Root) | field(Text) | unnamed

fn Tracer.change(edit self, subject: Subject) {
  changed: Changed = match subject {
    :variable(place) => :variable(@root_of(place))
    :field(name) => :field(name)
    :unnamed => :unnamed
  }

  @changes.increment(changed)
}

// A number that stands for the slice, the string or the table that's in a place. Code that isn't
// followed may change that, but most likely doesn't.
fn Tracer.subject(edit self, place: Place, is_slice: Bool) -> Value {
  referent = @follow(place)
  location = @settled(referent.inner(referent.elements()))
  way: List<Changed> = [Changed.unnamed, Changed.variable(location.root)]
    + location.names[1..].map(name => Changed.field(name))
  version = "{way.map(each => @changes.get(each) else 0)} {referent.part else 0}"
  own_epoch = if location.root < 0 { @path.storage.memory.epoch } else { 0 }

  // A lease outlasts an assignment to a string or a table, though a struct's copy doesn't get that.
  lease = if is_slice { 0 } else { referent.lease?.id else 0 }
  @identities.of_subject(
    "{location.key} {version} {@traced_storage().memory.epoch} {own_epoch} {lease}",
    "{location.rooted_key().key} {version}",
    edit @sources,
  )
}
