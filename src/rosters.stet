// Lists a word's fields, and makes one of those that have been given the same name and bits.
import ./charts { Field }
import ./layout { Span }
import ./namings { Ignored, Naming }
import ./sources { FieldId }
import ./stores { Piece, Watched }
import ./syntax { Site }

pub type Roster {
  namings: [Naming],
  width: Int,  // The word's.
  pub readonly fields: List<Field> = [],
  named: Map<(Text, Span), List<Size>> = Map(),  // The places of the fields that have given names.
  used: Set<Size> = Set(),  // The places of the namings that have found a field.
}

pub fn Roster.new(namings: [Naming], width: Int) -> Roster { Roster { namings, width } }

pub fn Roster.ignored(self) -> List<Ignored> {
  var found = List<Ignored>()
  for index, naming in @namings {
    if @used.has(index) { continue }
    found.push(Ignored {
      written: naming.written,
      fault: if @fits(naming) { :unmatched } else { :too_high },
    })
  }

  found
}

fn Roster.fits(self, naming: Naming) -> Bool { naming.bits.high() < @width }

// Adds one function's fields. The functions come in the order of the source.
pub fn Roster.add(edit self, function: Site, pieces: [Piece], watched: Watched) {
  var members = Map<Size, List<FieldId>>()  // This function's readings, in each named field.
  var combined: Set<(FieldId, FieldId)>? = none
  for piece in pieces {
    name = @given_name(piece.bits, function) else {
      @fields.push(Field { name: piece.reading.name, functions: [function.text], bits: piece.bits })
      continue
    }

    edit places = @named.get_or_insert((name, piece.bits), [])
    if combined is none and places.any(each => members.has(each)) {
      combined = watched.combinations()
    }

    // Two that the function combines stay apart.
    fitting = places.filter(each => {
      (members.get(each) else []).all(other => combined?.has((other, piece.reading)) != true)
    })

    place = fitting.first() else @fields.size
    if place == @fields.size {
      places.push(place)
      @fields.push(Field { name, functions: [], bits: piece.bits })
    }

    if not members.has(place) { @fields[place].functions.push(function.text) }
    members.get_or_insert(place, []).push(piece.reading)
  }
}

// Of two that apply, the later wins.
fn Roster.given_name(edit self, bits: Span, function: Site) -> Text? {
  var name: Text? = none
  for index, naming in @namings {
    if not naming.applies_to(bits, function) { continue }
    @used.add(index)
    name = naming.name
  }

  name
}
