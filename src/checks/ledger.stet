// Keeps a function's findings until they're listed. A collision that's entered here is reported,
// unless a switched flag excuses it.
import ../bits/bit { Position }
import ../bits/layout { Span }
import ../bits/operators
import ../bits/sources { Sources, span }
import ../bits/value { Value }
import ../syntax { Site }
import ./collisions { is_covered, overwrites }
import ./flags { Flags }

pub table Kind | title: Str {
  collision    | "collision"
  cut_off      | "cut off"
  erased       | "mask erases everything"
  sign_spread  | "sign spreads"
  never_true   | "comparison never succeeds"
  always_true  | "comparison never fails"
}

pub data Finding { site: Site, kind: Kind, message: Text }

// Whether it's a collision at this site, whose message names some bits that include `at`.
pub spec fn Finding.is_collision(self, site: Site, at: Int) -> Bool {
  @site == site and @kind is :collision and any bits: Span {
    bits.low <= at < bits.low + bits.width and @message.ends_with(positions(bits))
  }
}

// The other kinds depend on what the rest of the function does.
pub spec fn Finding.is_final(self) -> Bool { @kind is :collision | :sign_spread }

pub spec fn has_collision(findings: [Finding], site: Site, at: Int) -> Bool {
  any finding in findings { finding.is_collision(site, at) }
}

// A `|` that collides, and is reported unless its setting turns out to be a flag's.
pub data Doubt { site: Site, left: Value, right: Value, setting: Size }

pub spec fn Doubt.overwrites_at(self, at: Int) -> Bool {
  0 <= at < min(@left.shape.width, @right.shape.width)
    and overwrites(@left.bits[at], @right.bits[at])
}

// The findings of one site are listed as they were met, so a doubt keeps its turn among them.
type Entry = sure(Finding) | doubtful(Size)

pub type Ledger { entries: Set<Entry> = Set(), doubts: List<Doubt> = [] }
  claim every entry in @entries {
    if entry is :sure(finding) { finding.is_final() }
  }
  claim every method { @keeps(old self) }

// Whether it has a collision that will be reported, whatever else happens.
pub spec fn Ledger.is_sure_of(self, site: Site, at: Int) -> Bool {
  any entry in @entries { entry is :sure(finding) and finding.is_collision(site, at) }
}

// Whether it has one that will be, unless this setting excuses the position.
pub spec fn Ledger.suspects(self, site: Site, at: Int, setting: Size) -> Bool {
  any index in 0..@doubts.size {
    @entries.has(:doubtful(index))
      and @doubts[index].site == site
      and @doubts[index].setting == setting
      and @doubts[index].overwrites_at(at)
  }
}

// Whether nothing has been taken back since.
pub spec fn Ledger.keeps(self, earlier: Ledger) -> Bool {
  (every entry in earlier.entries { @entries.has(entry) }) and earlier.doubts.is_prefix_of(@doubts)
}

pub fn Ledger.new() -> Ledger { Ledger {} }

pub fn Ledger.add(edit self, take finding: Finding) {
  proved require finding.is_final()

  @entries.add(:sure(finding))
}

pub fn Ledger.add_collisions(
  edit self,
  site: Site,
  overlaps: [Span],
  left: Value,
  right: Value,
  sources: Sources,
) {
  claim every at in 0..64 {
    if is_covered(overlaps, at) { @is_sure_of(site, at) }
  }

  found = described(site, overlaps, left, right, sources)
  for done, each in found {
    invariant every finding in found[..done] { @entries.has(:sure(finding)) }

    @add(each)
  }
}

pub fn Ledger.add_doubt(edit self, doubt: Doubt) {
  claim every at in 0..64 {
    if doubt.overwrites_at(at) { @suspects(doubt.site, at, doubt.setting) }
  }

  @entries.add(:doubtful(@doubts.size))
  @doubts.push(doubt)
}

// In the order that they were entered. One may be listed twice.
pub fn Ledger.findings(self, flags: Flags, sources: Sources) -> List<Finding> {
  claim every site: Site, at: Position {
    if @is_sure_of(site, at) { has_collision(result, site, at) }
  }

  claim every site: Site, at: Position, id: Size {
    if @suspects(site, at, id) and not flags.excuses(id, at) { has_collision(result, site, at) }
  }

  claim every finding in result { finding.is_final() }

  var all = List<Finding>()
  for entry in @entries {
    invariant every done in @entries {
      _rest.has(done) or match done {
        :sure(finding) => all.has(finding)
        :doubtful(index) => every at in 0..64 {
          if @doubts.get(index) is some(doubt)
              and doubt.overwrites_at(at)
              and not flags.excuses(doubt.setting, at) {
            has_collision(all, doubt.site, at)
          }
        }
      }
    }

    match entry {
      :sure(finding) => all.push(finding)
      :doubtful(index) => all.append(@doubts[index].findings(flags, sources))
    }
  }

  all
}

fn Doubt.findings(self, flags: Flags, sources: Sources) -> List<Finding> {
  claim every at in 0..64 {
    if @overwrites_at(at) and not flags.excuses(@setting, at) { has_collision(result, @site, at) }
  }

  claim every finding in result { finding.kind is :collision }

  excused = Value.constant(@right.shape, flags.settings[@setting].excused())
  rest = operators.bitwise(:and_not, @right, excused)
  described(@site, collisions.find(:gate(:bit_or), @left, rest), @left, rest, sources)
}

fn described(
  site: Site,
  overlaps: [Span],
  left: Value,
  right: Value,
  sources: Sources,
) -> List<Finding> {
  claim every at in 0..64 {
    if is_covered(overlaps, at) { has_collision(result, site, at) }
  }

  claim every finding in result { finding.kind is :collision }

  var findings = List<Finding>()
  for done, overlap in reverse overlaps {
    invariant every at in 0..64 {
      if is_covered(overlaps[done..], at) { has_collision(findings, site, at) }
    }

    fields = "{field(left, overlap, sources)} and {field(right, overlap, sources)}"
    findings.push(collision(site, fields, overlap))
  }

  findings
}

fn collision(site: Site, fields: Str, overlap: Span) -> Finding {
  claim every at in overlap.low..overlap.low + overlap.width { result.is_collision(site, at) }

  Finding { site, kind: :collision, message: "{fields} are combined in {positions(overlap)}" }
}

fn field(side: Value, at: Span, sources: Sources) -> Text {
  name = sources.name_span(side, at)
  if side.bits[at.low].is_fixed() { "constant {name}" } else { name }
}

pub fn positions(bits: Span) -> Text {
  "{if bits.width == 1 { "bit" } else { "bits" }} {span(bits.low, bits.width)}"
}
