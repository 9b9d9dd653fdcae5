// Divides one field's positions among the `//bits:field` entries of its function. Each entry is
// given as the mask of its bits.

// The positions that a field fills. Those that aren't `varying` have a flag or `set`.
pub data Filling { bits: u64, varying: u64 }

// What each entry takes, and what stays under the field's old name.
pub data Division { taken: List<u64>, left: u64 }

// The positions that an entry could take.
pub fn Filling.open_to(self, entry: u64) -> u64 {
  is_exact = @varying & ~entry == 0 and entry & ~@bits == 0
  if is_exact { entry } else { entry & @bits & ~@varying }
}

// The later entry chooses first.
pub fn Filling.divide(self, entries: [u64]) -> Division {
  var taken = List.filled(entries.size, u64(0)), left = @bits
  for index, entry in reverse entries {
    taken[index] = left & @open_to(entry)
    left &= ~taken[index]
  }

  Division { taken, left }
}
