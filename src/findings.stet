// Watches a function being traced, and works out what's wrong with it.
import ./collisions
import ./layout { Span }
import ./sources { Sources, span }
import ./syntax { Operator, Site }
import ./value { Value }

pub table Kind | title: Str {
  collision    | "collision"
}

pub data Finding { site: Site, kind: Kind, message: Text }

pub type Inspector { found: Set<Finding> = Set() }

pub fn Inspector.new() -> Inspector { Inspector {} }

// Returns whether the two collide.
pub fn Inspector.combined(
  edit self,
  site: Site,
  operator: Operator,
  left: Value,
  right: Value,
  sources: Sources,
) -> Bool {
  overlaps = collisions.find(operator, left, right)
  for overlap in reverse overlaps {
    fields = "{sources.name_span(left, overlap)} and {sources.name_span(right, overlap)}"
    @add(site, :collision, "{fields} are combined in {positions(overlap)}")
  }

  not overlaps.is_empty()
}

fn positions(bits: Span) -> Text {
  "{if bits.width == 1 { "bit" } else { "bits" }} {span(bits.low, bits.width)}"
}

fn Inspector.add(edit self, site: Site, kind: Kind, message: Str) {
  @found.add(Finding { site, kind, message })
}

// In the order of the source.
pub fn Inspector.findings(self) -> List<Finding> {
  @found.keys().sorted_by(each => (each.site.line, each.site.column))
}
