// What each source was read from, or worked out from.
//
// A name doesn't show that. A helper's `min(v, 15)` is another field for each v that it's given,
// while a register that's read twice gives two sources and is still one field.

// Two are equal just when they stand for the same things.
pub type Basis = Size

type Definition = written(Text) | joint(List<Basis>)

pub type Bases { known: Map<Definition, Basis> }

pub const nothing: Basis = 0

pub fn Bases.new() -> Bases {
  Bases { known: Map.of_pairs([(Definition.joint([]), nothing)]) }
}

pub fn Bases.of(edit self, text: Str) -> Basis { @number(:written(text)) }

// The order of the parts doesn't matter, and nor does repeating one.
pub fn Bases.joint(edit self, parts: [Basis]) -> Basis {
  var distinct = parts.sorted()
  distinct.dedup()
  if distinct is [only] { only } else { @number(:joint(distinct)) }
}

fn Bases.number(edit self, take definition: Definition) -> Basis {
  unused = @known.size
  @known.get_or_insert(definition, unused)
}
