// Watches a function being traced, and works out what's wrong with it.
import ../bits/bit { Bit, Position, describes }
import ../bits/comparison { Relation }
import ../bits/layout { Span }
import ../bits/sources { Sources }
import ../bits/value { Value, describe_all }
import ../syntax { Operator, Site }
import ./collisions { are_two_fields, overwrites }
import ./flags { Flags }
import ./history { Replacement }
import ./ledger { Doubt, Finding, Kind, Ledger, has_collision, positions }
import ./losses { Loss, Losses }
import ./signs { Signs, Spread }

// A mask or a comparison may be reached many times, and is only at fault if it is every time.
type Verdict = at_fault(Text) | cleared

pub type Inspector {
  pub losses: Losses = Losses(),
  pub signs: Signs = Signs(),
  pub readonly ledger: Ledger = Ledger(),
  verdicts: Map<(Site, Kind), Verdict> = Map(),
}
  claim every method { @ledger.keeps(old @ledger) }
  // A mask or a comparison that has once been seen to work is never accused.
  claim every method {
    every key, verdict in old @verdicts { verdict is not :cleared or @verdicts.get(key) == verdict }
  }

spec fn Inspector.has_cleared(self, site: Site, kind: Kind) -> Bool {
  @verdicts.get((site, kind)) is some(:cleared)
}

pub fn Inspector.new() -> Inspector { Inspector {} }

// Returns whether the two collide. `setting` is for a `|` that may yet be excused.
pub fn Inspector.combined(
  edit self,
  site: Site,
  operator: Operator,
  left: Value,
  right: Value,
  setting: Size?,
  sources: Sources,
) -> Bool {
  claim every at in 0..min(left.shape.width, right.shape.width) {
    spec (a, b) = (left.bits[at], right.bits[at])
    if operator is :gate(_) | :add and are_two_fields(a, b)
        or operator is :gate(:bit_or) and overwrites(a, b) {
      result
        and if setting is some(id) {
          @ledger.suspects(site, at, id)
        } else {
          @ledger.is_sure_of(site, at)
        }
    }
  }

  overlaps = collisions.find(operator, left, right)
  if overlaps.is_empty() { return false }
  if setting is some(id) {
    @ledger.add_doubt(Doubt { site, left, right, setting: id })
  } else {
    @ledger.add_collisions(site, overlaps, left, right, sources)
  }

  for spread in @signs.spreads(left) + @signs.spreads(right) {
    if not overlaps.any(overlap => overlap.meets(spread.at)) { continue }
    @add_spread(site, spread, sources)
    @signs.forget(spread.sign)  // So that it isn't reported again when it reaches the word.
  }

  true
}

pub fn Inspector.replaced(edit self, site: Site, replacements: [Replacement], sources: Sources) {
  claim if every each in replacements { are_two_fields(each.earlier.bit, each.later.bit) } {
    every each in replacements { @ledger.is_sure_of(site, each.at) }
  }

  var earlier = [Bit.zero; 64], later = [Bit.zero; 64]
  for done, each in replacements {
    invariant if every any_one in replacements {
      are_two_fields(any_one.earlier.bit, any_one.later.bit)
    } {
      every past in replacements[..done] { are_two_fields(earlier[past.at], later[past.at]) }
    }

    earlier[each.at] = each.earlier.bit
    later[each.at] = each.later.bit
  }

  (left, right) = (Value.of(:uint64, earlier), Value.of(:uint64, later))
  @ledger.add_collisions(site, collisions.find(:add, left, right), left, right, sources)
}

// For a value that leaves the function. One that's only passed on hasn't got its bits into a word.
pub fn Inspector.delivered(
  edit self,
  site: Site,
  word: Value,
  is_passed_on: Bool,
  sources: Sources,
) {
  if word.shape is :bool { return }
  if not is_passed_on { @losses.note_use(word.wires(), sources) }
  if @signs.is_number(word) { return }
  for spread in @signs.spreads(word) { @add_spread(site, spread, sources) }
}

fn Inspector.add_spread(edit self, site: Site, spread: Spread, sources: Sources) {
  sign = sources.of(spread.sign).part(spread.sign.index, 1)
  message = "the sign bit {sign} is copied into {positions(spread.at)}"
  @ledger.add(Finding { site, kind: :sign_spread, message })
}

// For `&` and `&^`.
pub fn Inspector.masked(
  edit self,
  site: Site,
  left: Value,
  right: Value,
  answer: Value,
  sources: Sources,
) {
  claim every values: [u64], n: u64 {
    if describe_all(answer.bits, values, n) and n != 0 { @has_cleared(site, :erased) }
  }

  if answer.as_constant() != 0 {
    @verdicts[(site, :erased)] = :cleared
  } else if not (left.is_fixed() and right.is_fixed()) {
    @accuse(site, :erased, sides(left, right, sources))
  }
}

pub fn Inspector.compared(
  edit self,
  site: Site,
  relation: Relation,
  left: Value,
  right: Value,
  outcome: Bit,
  sources: Sources,
) {
  claim every values: [u64], holds: Bool {
    if describes(outcome, values, holds) {
      @has_cleared(site, if holds { :never_true } else { :always_true })
    }
  }

  if outcome is :zero {
    @accuse(site, :never_true, sides(left, right, sources))
  } else {
    @verdicts[(site, :never_true)] = :cleared
  }

  // `x != y` that always holds is the same mistake as `x == y` that never does.
  if outcome is :one and relation is :not_equal {
    @accuse(site, :always_true, sides(left, right, sources))
  } else {
    @verdicts[(site, :always_true)] = :cleared
  }
}

fn Inspector.accuse(edit self, site: Site, kind: Kind, reason: Str) {
  edit verdict = @verdicts.get_or_insert((site, kind), :at_fault(reason))
  if verdict is :at_fault(earlier) and earlier != reason {
    verdict = :at_fault("that's so each time it's reached")
  }
}

fn sides(left: Value, right: Value, sources: Sources) -> Text {
  "the left side {contents(left, sources)}, and the right {contents(right, sources)}"
}

fn contents(side: Value, sources: Sources) -> Text {
  if side.as_number() is some(n) {
    return if n < 10 { "is {n}" } else { "is 0x{u64(n).hex(1)}" }
  }

  parts = layout.runs(side.own_bits()).reversed().filter(run => run.first is not :zero).map(run => {
    "{sources.name_run(run)} in {positions(Span { low: run.low, width: run.width })}"
  })

  "has only {parts.join(" and ")}"
}

// In the order of the source.
pub fn Inspector.findings(self, flags: Flags, sources: Sources) -> List<Finding> {
  // A collision is only left out where a switched flag excuses it.
  claim every site: Site, at: Position {
    if @ledger.is_sure_of(site, at) { has_collision(result, site, at) }
  }

  claim every site: Site, at: Position, id: Size {
    if @ledger.suspects(site, at, id) and not flags.excuses(id, at) {
      has_collision(result, site, at)
    }
  }

  claim every finding in result {
    finding.is_final() or finding.kind is :cut_off or not @has_cleared(finding.site, finding.kind)
  }

  entered = @ledger.findings(flags, sources)
  in_order(entered, @others(sources))
}

// The findings that aren't in the ledger, since they're only settled once the function has ended.
fn Inspector.others(self, sources: Sources) -> List<Finding> {
  claim every finding in result {
    finding.kind is :cut_off or not @has_cleared(finding.site, finding.kind)
  }

  var found = @losses.all(sources).map(loss => {
    Finding { site: loss.site, kind: :cut_off, message: loss_message(loss, sources) }
  })

  for (site, kind), verdict in @verdicts {
    if verdict is :at_fault(message) { found.push(Finding { site, kind, message }) }
  }

  found
}

fn in_order(first: [Finding], second: [Finding]) -> List<Finding> {
  claim every finding in first { result.has(finding) }
  claim every finding in second { result.has(finding) }
  claim every finding in result { first.has(finding) or second.has(finding) }

  var all = Set.of(first)
  all.extend(second)
  all.keys().sorted_by(each => (each.site.line, each.site.column))
}

fn loss_message(loss: Loss, sources: Sources) -> Text {
  stretches = layout.spans_in(loss.lost).reversed()
  parts = stretches.map(each => sources.at(loss.source).part(each.low, each.width))
  "no word gets {parts.join(", ")}"
}
