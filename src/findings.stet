// Watches a function being traced, and works out what's wrong with it.
import ./bit { Bit }
import ./collisions
import ./comparison { Relation }
import ./flags { Flags }
import ./history { Replacement }
import ./layout { Span }
import ./losses { Loss, Losses }
import ./operators
import ./signs { Signs, Spread }
import ./sources { Sources, span }
import ./syntax { Operator, Site }
import ./value { Value }

pub table Kind | title: Str {
  collision    | "collision"
  cut_off      | "cut off"
  erased       | "mask erases everything"
  sign_spread  | "sign spreads"
  never_true   | "comparison never succeeds"
  always_true  | "comparison never fails"
}

pub data Finding { site: Site, kind: Kind, message: Text }

// A mask or a comparison may be reached many times, and is only at fault if it is every time.
type Verdict = at_fault(Text) | cleared

// A collision that's reported unless its setting turns out to be a flag's.
data Doubt { site: Site, left: Value, right: Value, setting: Size }

// The findings of one site are listed as they were met, so a doubt keeps its turn among them.
type Entry = sure(Finding) | doubtful(Size)

pub type Inspector {
  pub losses: Losses = Losses(),
  pub signs: Signs = Signs(),
  found: Set<Entry> = Set(),
  doubts: List<Doubt> = [],
  verdicts: Map<(Site, Kind), Verdict> = Map(),
}

pub fn Inspector.new() -> Inspector { Inspector {} }

// Returns whether the two collide. `setting` is for a `|` that may yet be excused.
pub fn Inspector.combined(
  edit self,
  site: Site,
  operator: Operator,
  left: Value,
  right: Value,
  setting: Size?,
  sources: Sources,
) -> Bool {
  overlaps = collisions.find(operator, left, right)
  if overlaps.is_empty() { return false }
  if setting is some(id) {
    @found.add(:doubtful(@doubts.size))
    @doubts.push(Doubt { site, left, right, setting: id })
  } else {
    for each in described(site, overlaps, left, right, sources) { @found.add(:sure(each)) }
  }

  for spread in @signs.spreads(left) + @signs.spreads(right) {
    if not overlaps.any(overlap => overlap.meets(spread.at)) { continue }
    @add_spread(site, spread, sources)
    @signs.forget(spread.sign)  // So that it isn't reported again when it reaches the word.
  }

  true
}

pub fn Inspector.replaced(edit self, site: Site, replacements: [Replacement], sources: Sources) {
  var earlier = [Bit.zero; 64], later = [Bit.zero; 64]
  for each in replacements {
    earlier[each.at] = each.earlier.bit
    later[each.at] = each.later.bit
  }

  (left, right) = (Value.of(:uint64, earlier), Value.of(:uint64, later))
  for each in described(site, collisions.find(:add, left, right), left, right, sources) {
    @found.add(:sure(each))
  }
}

fn described(
  site: Site,
  overlaps: [Span],
  left: Value,
  right: Value,
  sources: Sources,
) -> List<Finding> {
  overlaps.reversed().map(overlap => {
    fields = "{field(left, overlap, sources)} and {field(right, overlap, sources)}"
    Finding { site, kind: :collision, message: "{fields} are combined in {positions(overlap)}" }
  })
}

fn Doubt.findings(self, excused: u64, sources: Sources) -> List<Finding> {
  rest = operators.bitwise(:and_not, @right, Value.constant(@right.shape, excused))
  described(@site, collisions.find(:gate(:bit_or), @left, rest), @left, rest, sources)
}

fn field(side: Value, at: Span, sources: Sources) -> Text {
  name = sources.name_span(side, at)
  if side.bits[at.low].is_fixed() { "constant {name}" } else { name }
}

// For a value that leaves the function. One that's only passed on hasn't got its bits into a word.
pub fn Inspector.delivered(
  edit self,
  site: Site,
  word: Value,
  is_passed_on: Bool,
  sources: Sources,
) {
  if word.shape is :bool { return }
  if not is_passed_on { @losses.note_use(word.wires(), sources) }
  if @signs.is_number(word) { return }
  for spread in @signs.spreads(word) { @add_spread(site, spread, sources) }
}

fn Inspector.add_spread(edit self, site: Site, spread: Spread, sources: Sources) {
  sign = sources.of(spread.sign).part(spread.sign.index, 1)
  @add(site, :sign_spread, "the sign bit {sign} is copied into {positions(spread.at)}")
}

// For `&` and `&^`.
pub fn Inspector.masked(
  edit self,
  site: Site,
  left: Value,
  right: Value,
  answer: Value,
  sources: Sources,
) {
  if answer.as_constant() != 0 {
    @verdicts[(site, :erased)] = :cleared
  } else if not (left.is_fixed() and right.is_fixed()) {
    @accuse(site, :erased, sides(left, right, sources))
  }
}

pub fn Inspector.compared(
  edit self,
  site: Site,
  relation: Relation,
  left: Value,
  right: Value,
  outcome: Bit,
  sources: Sources,
) {
  if outcome is :zero {
    @accuse(site, :never_true, sides(left, right, sources))
  } else {
    @verdicts[(site, :never_true)] = :cleared
  }

  // `x != y` that always holds is the same mistake as `x == y` that never does.
  if outcome is :one and relation is :not_equal {
    @accuse(site, :always_true, sides(left, right, sources))
  } else {
    @verdicts[(site, :always_true)] = :cleared
  }
}

fn Inspector.accuse(edit self, site: Site, kind: Kind, reason: Str) {
  edit verdict = @verdicts.get_or_insert((site, kind), :at_fault(reason))
  if verdict is :at_fault(earlier) and earlier != reason {
    verdict = :at_fault("that's so each time it's reached")
  }
}

fn sides(left: Value, right: Value, sources: Sources) -> Text {
  "the left side {contents(left, sources)}, and the right {contents(right, sources)}"
}

fn contents(side: Value, sources: Sources) -> Text {
  if side.as_number() is some(n) {
    return if n < 10 { "is {n}" } else { "is 0x{u64(n).hex(1)}" }
  }

  parts = layout.runs(side.own_bits()).reversed().filter(run => run.first is not :zero).map(run => {
    "{sources.name_run(run)} in {positions(Span { low: run.low, width: run.width })}"
  })

  "has only {parts.join(" and ")}"
}

fn positions(bits: Span) -> Text {
  "{if bits.width == 1 { "bit" } else { "bits" }} {span(bits.low, bits.width)}"
}

fn Inspector.add(edit self, site: Site, kind: Kind, message: Str) {
  @found.add(:sure(Finding { site, kind, message }))
}

// In the order of the source.
pub fn Inspector.findings(self, flags: Flags, sources: Sources) -> List<Finding> {
  var all = Set<Finding>()
  for entry in @found {
    match entry {
      :sure(finding) => all.add(finding)
      :doubtful(index) => {
        doubt = @doubts[index]
        all.extend(doubt.findings(flags.settings[doubt.setting].excused(), sources))
      }
    }
  }

  for loss in @losses.all(sources) {
    all.add(Finding { site: loss.site, kind: :cut_off, message: loss_message(loss, sources) })
  }

  for (site, kind), verdict in @verdicts {
    if verdict is :at_fault(message) { all.add(Finding { site, kind, message }) }
  }

  all.keys().sorted_by(each => (each.site.line, each.site.column))
}

fn loss_message(loss: Loss, sources: Sources) -> Text {
  var marks = [false; 64]
  for at in 0..64 { marks[at] = (loss.lost >> at) & 1 == 1 }
  stretches = layout.spans(marks, [Bit.zero; 64], [Bit.zero; 64]).reversed()
  parts = stretches.map(each => sources.at(loss.source).part(each.low, each.width))
  "no word gets {parts.join(", ")}"
}
