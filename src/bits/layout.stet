// Groups a word's bits into the fields that a diagram shows.
import ./bit { Bit, is_set }

// Neighboring bits that belong together. `first` is the lowest. The others are the same bit again
// if the run `repeats`, and otherwise the next bits of the same source.
pub data Run { low: Size, width: Size, first: Bit, repeats: Bool }

pub fn Run.high(self) -> Int { @low + @width - 1 }

// Whether the run says that its bit at this offset is `actual`.
spec fn says(run: Run, offset: Int, actual: Bit) -> Bool {
  if run.repeats or offset == 0 { return actual == run.first }
  run.first is :input(first)
    and actual is :input(wire)
    and wire.source == first.source
    and wire.is_inverted == first.is_inverted
    and wire.index == first.index + offset
}

spec fn is_true_of(run: Run, bits: [Bit]) -> Bool {
  run.width > 0
    and run.low + run.width <= bits.size
    and every at in run.low..run.low + run.width { says(run, at - run.low, bits[at]) }
}

// The lowest run is first.
pub fn runs(bits: [Bit]) -> List<Run> {
  // Each run shows exactly the bits that are there, and together they show each bit once.
  claim every run in result { is_true_of(run, bits) }
  claim every i in 0..result.size { result[i].low == end_of(result[..i]) }
  claim end_of(result) == bits.size

  var found = List<Run>(), low = 0
  while low < bits.size {
    run = run_from(bits, low)
    found.push(run)
    low += run.width
  }

  found
}

spec fn end_of(found: [Run]) -> Int {
  if found.size == 0 { 0 } else { found[found.size - 1].low + found[found.size - 1].width }
}

fn run_from(bits: [Bit], low: Size) -> Run {
  require low < bits.size
  claim result.low == low and is_true_of(result, bits)

  first = bits[low]
  repeats = low + 1 < bits.size and bits[low + 1] == first
  var end = low + 1
  while end < bits.size
      and (if repeats { bits[end] == first } else { follows(bits[end - 1], bits[end]) }) {
    end += 1
  }

  Run { low, width: end - low, first, repeats }
}

fn follows(previous: Bit, next: Bit) -> Bool {
  previous is :input(a)
    and next is :input(b)
    and a.source == b.source
    and a.is_inverted == b.is_inverted
    and a.index + 1 == b.index
}

pub data Span { low: Size, width: Size }

pub fn Span.high(self) -> Int { @low + @width - 1 }

pub fn Span.mask(self) -> u64 {
  require 0 < @width and @low + @width <= 64

  (u64.max_value() >> (64 - @width)) << @low
}

pub fn Span.meets(self, other: Span) -> Bool {
  @low < other.low + other.width and other.low < @low + @width
}

// Groups the marked positions, and splits a group wherever `a` or `b` changes to another source.
pub fn spans(marks: [Bool; 64], a: [Bit; 64], b: [Bit; 64]) -> List<Span> {
  claim every span in result { span.width > 0 and span.low + span.width <= 64 }
  claim every at in 0..64 {
    marks[at] == any span in result { span.low <= at < span.low + span.width }
  }

  var found = List<Span>(), low = 0
  while low < 64 {
    var end = low + 1
    if marks[low] {
      while end < 64
          and marks[end]
          and source_of(a[end]) == source_of(a[low])
          and source_of(b[end]) == source_of(b[low]) {
        end += 1
      }

      found.push(Span { low, width: end - low })
    }

    low = end
  }

  found
}

// The runs of ones in a mask.
pub fn spans_in(mask: u64) -> List<Span> {
  var marks = [false; 64]
  for at in 0..64 { marks[at] = is_set(mask, at) }
  spans(marks, [Bit.zero; 64], [Bit.zero; 64])
}

fn source_of(each: Bit) -> Size? {
  if each is :input(wire) { wire.source } else { none }
}
