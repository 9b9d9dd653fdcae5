// Watches a function being traced, and works out what's wrong with it.
import ./bit { Bit }
import ./collisions
import ./comparison { Relation }
import ./history { Replacement }
import ./layout { Span }
import ./losses { Loss, Losses }
import ./signs { Signs, Spread }
import ./sources { Sources, span }
import ./syntax { Operator, Site }
import ./value { Value }

pub table Kind | title: Str {
  collision    | "collision"
  cut_off      | "cut off"
  erased       | "mask erases everything"
  sign_spread  | "sign spreads"
  never_true   | "comparison never succeeds"
  always_true  | "comparison never fails"
}

pub data Finding { site: Site, kind: Kind, message: Text }

// A mask or a comparison may be reached many times, and is only at fault if it is every time.
type Verdict = at_fault(Text) | cleared

pub type Inspector {
  pub losses: Losses = Losses(),
  pub signs: Signs = Signs(),
  found: Set<Finding> = Set(),
  verdicts: Map<(Site, Kind), Verdict> = Map(),
}

pub fn Inspector.new() -> Inspector { Inspector {} }

// Returns whether the two collide.
pub fn Inspector.combined(
  edit self,
  site: Site,
  operator: Operator,
  left: Value,
  right: Value,
  sources: Sources,
) -> Bool {
  overlaps = @add_collisions(site, operator, left, right, sources)
  if overlaps.is_empty() { return false }
  for spread in @signs.spreads(left) + @signs.spreads(right) {
    if not overlaps.any(overlap => overlap.meets(spread.at)) { continue }
    @add_spread(site, spread, sources)
    @signs.forget(spread.sign)  // So that it isn't reported again when it reaches the word.
  }

  true
}

pub fn Inspector.replaced(edit self, site: Site, replacements: [Replacement], sources: Sources) {
  var earlier = [Bit.zero; 64], later = [Bit.zero; 64]
  for each in replacements {
    earlier[each.at] = each.earlier.bit
    later[each.at] = each.later.bit
  }

  _ = @add_collisions(site, :add, Value.of(:uint64, earlier), Value.of(:uint64, later), sources)
}

fn Inspector.add_collisions(
  edit self,
  site: Site,
  operator: Operator,
  left: Value,
  right: Value,
  sources: Sources,
) -> List<Span> {
  overlaps = collisions.find(operator, left, right)
  for overlap in reverse overlaps {
    fields = "{field(left, overlap, sources)} and {field(right, overlap, sources)}"
    @add(site, :collision, "{fields} are combined in {positions(overlap)}")
  }

  overlaps
}

fn field(side: Value, at: Span, sources: Sources) -> Text {
  name = sources.name_span(side, at)
  if side.bits[at.low].is_fixed() { "constant {name}" } else { name }
}

// For a value that leaves the function.
pub fn Inspector.delivered(edit self, site: Site, word: Value, sources: Sources) {
  if word.shape is :bool { return }
  @losses.note_use(word.wires(), sources)
  if signs.is_widened_number(word) { return }
  for spread in @signs.spreads(word) { @add_spread(site, spread, sources) }
}

fn Inspector.add_spread(edit self, site: Site, spread: Spread, sources: Sources) {
  sign = sources.of(spread.sign).part(spread.sign.index, 1)
  @add(site, :sign_spread, "the sign bit {sign} is copied into {positions(spread.at)}")
}

// For `&` and `&^`.
pub fn Inspector.masked(
  edit self,
  site: Site,
  left: Value,
  right: Value,
  answer: Value,
  sources: Sources,
) {
  if answer.as_constant() != 0 {
    @verdicts[(site, :erased)] = :cleared
  } else if not (left.is_fixed() and right.is_fixed()) {
    @accuse(site, :erased, sides(left, right, sources))
  }
}

pub fn Inspector.compared(
  edit self,
  site: Site,
  relation: Relation,
  left: Value,
  right: Value,
  outcome: Bit,
  sources: Sources,
) {
  if outcome is :zero {
    @accuse(site, :never_true, sides(left, right, sources))
  } else {
    @verdicts[(site, :never_true)] = :cleared
  }

  // `x != y` that always holds is the same mistake as `x == y` that never does.
  if outcome is :one and relation is :not_equal {
    @accuse(site, :always_true, sides(left, right, sources))
  } else {
    @verdicts[(site, :always_true)] = :cleared
  }
}

fn Inspector.accuse(edit self, site: Site, kind: Kind, reason: Str) {
  edit verdict = @verdicts.get_or_insert((site, kind), :at_fault(reason))
  if verdict is :at_fault(earlier) and earlier != reason {
    verdict = :at_fault("that's so each time it's reached")
  }
}

fn sides(left: Value, right: Value, sources: Sources) -> Text {
  "the left side {contents(left, sources)}, and the right {contents(right, sources)}"
}

fn contents(side: Value, sources: Sources) -> Text {
  if side.as_number() is some(n) {
    return if n < 10 { "is {n}" } else { "is 0x{u64(n).hex(1)}" }
  }

  parts = layout.runs(side.own_bits()).reversed().filter(run => run.first is not :zero).map(run => {
    "{sources.name_run(run)} in {positions(Span { low: run.low, width: run.width })}"
  })

  "has only {parts.join(" and ")}"
}

fn positions(bits: Span) -> Text {
  "{if bits.width == 1 { "bit" } else { "bits" }} {span(bits.low, bits.width)}"
}

fn Inspector.add(edit self, site: Site, kind: Kind, message: Str) {
  @found.add(Finding { site, kind, message })
}

// In the order of the source.
pub fn Inspector.findings(self, sources: Sources) -> List<Finding> {
  var all = @found
  for loss in @losses.all(sources) {
    all.add(Finding { site: loss.site, kind: :cut_off, message: loss_message(loss, sources) })
  }

  for (site, kind), verdict in @verdicts {
    if verdict is :at_fault(message) { all.add(Finding { site, kind, message }) }
  }

  all.keys().sorted_by(each => (each.site.line, each.site.column))
}

fn loss_message(loss: Loss, sources: Sources) -> Text {
  var marks = [false; 64]
  for at in 0..64 { marks[at] = (loss.lost >> at) & 1 == 1 }
  stretches = layout.spans(marks, [Bit.zero; 64], [Bit.zero; 64]).reversed()
  parts = stretches.map(each => sources.at(loss.source).part(each.low, each.width))
  "no word gets {parts.join(", ")}"
}
