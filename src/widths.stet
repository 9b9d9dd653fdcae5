// The widths that the user declares for inputs, as in `mode=3` or `level=u10`.
import ./bits/value { Shape }
import ./syntax { Directive, Lines, Site }

type BitCount = Int where 1 <= it <= 64

pub data Declaration {
  name: Text,
  bits: BitCount,
  is_never_negative: Bool,
  scope: Lines?,  // The function that it's for. With none, it's for all of them.
  origin: Text,   // Where it was written, for messages.
}

pub data Invalid { message: Text }

// Reads declarations that have spaces between them.
pub fn parse(text: Str, scope: Lines?, origin: Str) -> List<Declaration> {
  if text.is_blank() { fail Invalid { message: "{origin}: expected NAME=BITS" } }
  text.words().list().map(word => parse_one(word, scope, origin) else fail Invalid {
    message: "{origin}: expected NAME=BITS, with 1 to 64 bits, but got {word}",
  })
}

fn parse_one(word: Str, scope: Lines?, origin: Str) -> Declaration? {
  (name, some(width)) = word.cut_last('=') else return none
  if name.is_empty() { return none }
  bits = try BitCount.of(try width.trim_prefix("u").parse_digits(10))
  Declaration { name, bits, is_never_negative: width.starts_with("u"), scope, origin }
}

// Whether it's for an input that has this name, in the function that starts at `function`.
pub fn Declaration.applies_to(self, name: Str, function: Site) -> Bool {
  lines = @scope else return @name == name.replace(" ", "")
  lines.contain(function) and @name == name.replace(" ", "")
}

pub fn Declaration.is_signed(self, shape: Shape) -> Bool {
  shape.is_signed and not @is_never_negative
}

// Whether the type can hold every value that's declared.
pub fn Declaration.fits(self, shape: Shape) -> Bool {
  @bits <= shape.width - if shape.is_signed and @is_never_negative { 1 } else { 0 }
}

// The declarations in a package's comments. Where several apply to an input the last one wins, so
// those for a single function come last.
pub fn of_directives(directives: [Directive], file_names: [Text]) -> List<Declaration> {
  directives.sorted_by(each => each.scope is not none).flat_map(each => {
    parse(each.site.text, each.scope, each.site.locate(file_names))
  })
}
