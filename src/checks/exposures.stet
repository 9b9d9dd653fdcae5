// The bits that have been sent, stored or passed to a call on the way to some point, and when.
import ../bits/bit { Bit, is_set }

// `in_words` leaves out the bits that a call was only given as they came, and not as a word's
// fields.
type Exposure { time: Size, source: Size, bits: u64, in_words: u64 }

// A call that's given an input hasn't read the stored word that it went into.
pub data Exposed { bits: BitSet = BitSet {}, in_words: BitSet = BitSet {} }

pub type Exposures { oldest_first: List<Exposure> = [] }

// Some bits of sources. A bit and its inverse count as one.
pub type BitSet { by_source: Map<Size, u64> = Map() }

pub fn BitSet.of(bits: [Bit]) -> BitSet {
  var found = BitSet {}
  for each in bits {
    :input(wire) = each else continue
    found.by_source.get_or_insert(wire.source, 0) |= u64(1) << wire.index
  }

  found
}

pub fn BitSet.is_empty(self) -> Bool { @by_source.is_empty() }

pub fn BitSet.has(self, wanted: Bit) -> Bool {
  wanted is :input(wire) and is_set(@of_source(wire.source), wire.index)
}

fn BitSet.of_source(self, source: Size) -> u64 { @by_source.get(source) else 0 }

pub fn Exposures.new() -> Exposures { Exposures {} }

pub fn Exposures.add(edit self, time: Size, exposed: Exposed) {
  for source, bits in exposed.bits.by_source {
    @oldest_first.push(Exposure {
      time,
      source,
      bits,
      in_words: exposed.in_words.of_source(source),
    })
  }
}

pub fn Exposures.after(self, time: Size) -> Exposed {
  total(@oldest_first[@oldest_first.partition_point(each => each.time <= time)..])
}

fn total(exposures: [Exposure]) -> Exposed {
  var exposed = Exposed {}
  for each in exposures {
    exposed.bits.by_source.get_or_insert(each.source, 0) |= each.bits
    if each.in_words != 0 {
      exposed.in_words.by_source.get_or_insert(each.source, 0) |= each.in_words
    }
  }

  exposed
}

// What has been exposed whichever of the two ways was taken.
pub fn Exposures.shared_with(self, other: Exposures) -> Exposures {
  var split = 0
  while split < @oldest_first.size and other.oldest_first.get(split) == @oldest_first[split] {
    split += 1
  }

  theirs = total(other.oldest_first[split..])
  var shared = Exposures { oldest_first: copy @oldest_first[..split] }
  for each in @oldest_first[split..] {
    bits = each.bits & theirs.bits.of_source(each.source)
    in_words = each.in_words & theirs.in_words.of_source(each.source)
    if bits != 0 {
      shared.oldest_first.push(Exposure { ..each, bits, in_words })
    }
  }

  shared
}
