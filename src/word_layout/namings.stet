// The names that the user gives to a function's fields, as in `//bits:field reg[6:4]=mode`.
import ../bits/layout { Span }
import ../syntax { Directive, Lines, Site }

pub data Naming { word: Text, bits: Span, name: Text, scope: Lines, written: Site }

// An entry that's well formed, but has no effect.
pub data Ignored { written: Site, fault: Fault }

pub table Fault | reason: Str {
  unmatched     | "isn't exactly a field of that function's"
  too_high      | "runs past the word's top bit"
}

// Each site's text is an entry.
pub data Namings { entries: List<Naming> = [], malformed: List<Site> = [] }

pub fn of_directives(directives: [Directive]) -> Namings {
  var found = Namings {}
  for directive in directives {
    if directive.site.text.is_blank() { found.malformed.push(Site { ..directive.site, text: "" }) }
    for text in directive.site.text.words() {
      written = Site { ..directive.site, text }
      if parse(written, directive.scope) is some(naming) {
        found.entries.push(naming)
      } else {
        found.malformed.push(written)
      }
    }
  }

  found
}

fn parse(written: Site, scope: Lines?) -> Naming? {
  (word, some(rest)) = written.text.cut('[') else return none
  (range, some(name)) = rest.cut_text("]=") else return none
  (top, bottom) = range.cut(':')
  high = try position(top)
  low = try position(bottom else top)
  if word.is_empty() or name.is_empty() or low > high { return none }
  Naming { word, bits: Span { low, width: high - low + 1 }, name, scope: try scope, written }
}

fn position(digits: Str) -> u8? { u8.of(try digits.parse_digits(10)) }
