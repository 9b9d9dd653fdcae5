// The bits that have been sent, stored or passed to a call on the way to some point, and when.
import ./bit { Bit }

type Exposure { time: Size, source: Size, bits: u64 }

pub type Exposures { oldest_first: List<Exposure> = [] }

// Some bits of sources. A bit and its inverse count as one.
pub type BitSet { by_source: Map<Size, u64> = Map() }

pub fn BitSet.of(bits: [Bit]) -> BitSet {
  var found = BitSet {}
  for each in bits {
    :input(wire) = each else continue
    found.by_source.get_or_insert(wire.source, 0) |= u64(1) << wire.index
  }

  found
}

pub fn BitSet.is_empty(self) -> Bool { @by_source.is_empty() }

pub fn BitSet.has(self, wanted: Bit) -> Bool {
  wanted is :input(wire) and ((@by_source.get(wire.source) else 0) >> wire.index) & 1 == 1
}

pub fn Exposures.new() -> Exposures { Exposures {} }

pub fn Exposures.add(edit self, time: Size, exposed: BitSet) {
  for source, bits in exposed.by_source { @oldest_first.push(Exposure { time, source, bits }) }
}

pub fn Exposures.after(self, time: Size) -> BitSet {
  total(@oldest_first[@oldest_first.partition_point(each => each.time <= time)..])
}

fn total(exposures: [Exposure]) -> BitSet {
  var exposed = BitSet {}
  for each in exposures { exposed.by_source.get_or_insert(each.source, 0) |= each.bits }
  exposed
}

// What has been exposed whichever of the two ways was taken.
pub fn Exposures.shared_with(self, other: Exposures) -> Exposures {
  var split = 0
  while split < @oldest_first.size and other.oldest_first.get(split) == @oldest_first[split] {
    split += 1
  }

  theirs = total(other.oldest_first[split..])
  var shared = Exposures { oldest_first: copy @oldest_first[..split] }
  for each in @oldest_first[split..] {
    bits = each.bits & (theirs.by_source.get(each.source) else 0)
    if bits != 0 { shared.oldest_first.push(Exposure { ..each, bits }) }
  }

  shared
}
