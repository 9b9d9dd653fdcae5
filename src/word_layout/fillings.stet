// Divides one field's positions among the `//bits:field` entries of its function. Each entry is
// given as the mask of its bits.

// The positions that a field fills. Those that aren't `varying` have a flag or `set`.
pub data Filling { bits: u64, varying: u64 }

// What each entry takes, and what stays under the field's old name.
pub data Allotment { taken: List<u64>, left: u64 }

// The positions that an entry could take.
pub fn Filling.open_to(self, entry: u64) -> u64 {
  claim result & ~(entry & @bits) == 0

  // It gets each bit of a constant that's within it, and a reading only if that has just its bits.
  claim result & ~@varying == entry & @bits & ~@varying
  claim if @varying == @bits {
    result == if entry == @bits { entry } else { 0 }
  }

  is_exact = @varying & ~entry == 0 and entry & ~@bits == 0
  if is_exact { entry } else { entry & @bits & ~@varying }
}

// Whether an entry from `first` on could take the position.
spec fn Filling.is_wanted(self, entries: [u64], first: Int, at: Int) -> Bool {
  any i in first..entries.size { has_bit(@open_to(entries[i]), at) }
}

// The later entry chooses first.
pub fn Filling.divide(self, entries: [u64]) -> Allotment {
  claim result.taken.size == entries.size

  // Each position goes to the last entry that could take it, and stays if none could.
  claim every at in 0..64 {
    has_bit(result.left, at) == (has_bit(@bits, at) and not @is_wanted(entries, 0, at))
  }

  claim every i in 0..entries.size {
    every at in 0..64 {
      has_bit(result.taken[i], at)
        == (has_bit(@open_to(entries[i]), at) and not @is_wanted(entries, i + 1, at))
    }
  }

  // Nothing changes outside the entries' bits.
  claim every at in 0..64 {
    if every entry in entries { not has_bit(entry, at) } {
      has_bit(result.left, at) == has_bit(@bits, at)
    }
  }

  // No position of a field drops out of the layout.
  claim every at in 0..64 {
    if has_bit(@bits, at) {
      has_bit(result.left, at)
        or any i in 0..entries.size { has_bit(result.taken[i] & entries[i], at) }
    }
  }

  var taken = List.filled(entries.size, u64(0)), left = @bits
  for index, entry in reverse entries {
    invariant every at in 0..64 {
      has_bit(left, at) == (has_bit(@bits, at) and not @is_wanted(entries, index, at))
    }

    invariant every i in index..entries.size {
      every at in 0..64 {
        has_bit(taken[i], at)
          == (has_bit(@open_to(entries[i]), at) and not @is_wanted(entries, i + 1, at))
      }
    }

    invariant every at in 0..64 {
      if has_bit(@bits, at) {
        has_bit(left, at) or any i in index..entries.size { has_bit(taken[i] & entries[i], at) }
      }
    }

    taken[index] = left & @open_to(entry)
    left &= ~taken[index]
  }

  Allotment { taken, left }
}
