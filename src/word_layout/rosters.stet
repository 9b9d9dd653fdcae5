// Lists a word's fields, and makes one of those that have been given the same name and bits.
import ../bits/layout { Span }
import ../bits/sources { FieldId }
import ../syntax { Site }
import ./charts { Field }
import ./fillings { Filling }
import ./namings { Ignored, Naming }
import ./stores { Combinations, Piece, Watched }

pub type Roster {
  namings: [Naming],
  width: Int,  // The word's.
  pub readonly fields: List<Field> = [],
  named: Map<(Text, Span), List<Size>> = Map(),  // The places of the fields that have given names.
  used: Set<Size> = Set(),  // The places of the namings that could take something.
}

pub fn Roster.new(namings: [Naming], width: Int) -> Roster { Roster { namings, width } }

pub fn Roster.ignored(self) -> List<Ignored> {
  var found = List<Ignored>()
  for index, naming in @namings {
    if @used.has(index) { continue }
    found.push(Ignored {
      written: naming.written,
      fault: if @fits(naming) { :unmatched } else { :too_high },
    })
  }

  found
}

fn Roster.fits(self, naming: Naming) -> Bool { naming.bits.high() < @width }

// What the entries have taken so far from one function.
type Takings {
  places: Set<Size> = Set(),
  bits: Map<FieldId, List<(Size, u64)>> = Map(),  // For each reading, its bits in each place.
  combinations: Combinations? = none,             // They're only worked out if they could matter.
}

// Adds one function's fields. The functions come in the order of the source.
pub fn Roster.add(edit self, function: Site, pieces: [Piece], watched: Watched) {
  var own = List<Size>(), takings = Takings {}
  for index, naming in @namings {
    if @fits(naming) and naming.scope.enclose(function) { own.push(index) }
  }

  entries = own.map(index => @namings[index].bits.mask())
  for piece in pieces {
    field = Filling { bits: piece.bits.mask(), varying: piece.varying() }
    allotment = field.divide(entries)
    for at, taken in allotment.taken {
      if field.open_to(entries[at]) != 0 { @used.add(own[at]) }
      if taken == 0 { continue }
      place = @place_for(@namings[own[at]], piece.reading, taken, edit takings, watched)
      if not takings.places.has(place) { @fields[place].functions.push(function.text) }
      takings.places.add(place)
      takings.bits.get_or_insert(piece.reading, []).push((place, taken))
    }

    for bits in layout.spans_in(allotment.left) {
      @fields.push(Field { name: piece.reading.name, functions: [function.text], bits })
    }
  }
}

// Finds or adds the field for the bits that an entry has taken of a reading. Two that the function
// combines in one position stay apart.
fn Roster.place_for(
  edit self,
  naming: Naming,
  reading: FieldId,
  taken: u64,
  edit takings: Takings,
  watched: Watched,
) -> Size {
  edit places = @named.get_or_insert((naming.name, naming.bits), [])
  if takings.combinations is none and places.any(each => takings.places.has(each)) {
    takings.combinations = watched.combinations()
  }

  rivals = takings.rivals(reading, taken)
  if places.first_where(each => not rivals.has(each)) is some(place) { return place }
  places.push(@fields.size)
  @fields.push(Field { name: naming.name, functions: [], bits: naming.bits })
  @fields.size - 1
}

// The places where any of these bits has something that's combined with the reading.
fn Takings.rivals(self, reading: FieldId, taken: u64) -> Set<Size> {
  var found = Set<Size>()
  others = @combinations?.get(reading) else return found
  for other in others {
    for (place, bits) in @bits.get(other) else [] {
      if bits & taken != 0 { found.add(place) }
    }
  }

  found
}
