// Tells whether two numbers are one, as two indexes have to be to pick the same element.
//
// Their bits don't show that. Each `i+1` makes a new source, and a test of i narrows its bits. So a
// number also has an identity, which is the same value as it's known with no condition assumed, and
// with one source for each calculation however often that's made.
import ./bases { Basis }
import ./bit { Wire }
import ./layout { Run }
import ./sources { Sources }
import ./value { Shape, Value }

// Some work, and the identities that go into it.
data Calculation { work: Text, operands: List<(Shape, List<Run>)> }

pub type Identities {
  results: Map<Calculation, Frozen<Value>> = Map(),
  // Each read of `d.bank` after a call gives another source, but most likely the same number. Such
  // steady sources have the same basis here.
  steady: Map<Size, Basis> = Map(),
}

pub fn Identities.new() -> Identities { Identities {} }

// For a value that has a source of its own. `origin` says where it comes from.
pub fn Identities.note_steady(edit self, found: Value, origin: Basis) {
  if found.bits[0] is :input(wire) { @steady[wire.source] = origin }
}

fn Identities.is_steady(self, identity: Value) -> Bool {
  identity.own_bits().any(each => each is :input(wire) and @steady.has(wire.source))
}

// It's the same for two identities that only differ in when they read their steady sources.
pub fn Identities.likeness(self, identity: Value) -> Text {
  layout.runs(identity.own_bits())
    .map(run => {
      :input(wire) = run.first else return "{run}"
      origin = @steady.get(wire.source) else return "{run}"
      "steady {Run { ..run, first: :input(Wire { ..wire, source: origin }) }}"
    })
    .join(" ")
}

// What some work gave this time.
pub data Outcome {
  name: Str,
  value: read Value,
  is_exact: Bool = false,  // No condition has had a say in its bits.
}

// The identity of what the work gives for these identities. It's none if that's the outcome itself.
pub fn Identities.of(
  edit self,
  work: Str,
  operands: [Value],
  outcome: Outcome,
  edit sources: Sources,
) -> Frozen<Value>? {
  calculation = Calculation {
    work,
    operands: operands.map(each => (each.shape, layout.runs(each.own_bits()))),
  }

  if @results.get(calculation) is some(earlier) { return earlier }
  is_steady = operands.any(each => @is_steady(each))
  if outcome.is_exact and not is_steady {
    @results[calculation] = Frozen.of(outcome.value)
    return none
  }

  identity = sources.any_value(outcome.name, outcome.value.shape, :computed)
  if is_steady {
    likenesses = operands.map(each => @likeness(each))
    @note_steady(identity, sources.bases.of("{work} of {likenesses}"))
  }

  @results.get_or_insert(calculation, Frozen.of(identity))
}

// A number that stands for something which isn't one. The two texts are as for a memory.Index.
pub fn Identities.of_subject(edit self, exact: Str, likely: Str, edit sources: Sources) -> Value {
  calculation = Calculation { work: exact, operands: [] }
  if @results.get(calculation) is some(earlier) { return earlier.value }
  identity = sources.any_value("", :uint64, :computed)
  @note_steady(identity, sources.bases.of(likely))
  @results[calculation] = Frozen.of(identity)
  identity
}
