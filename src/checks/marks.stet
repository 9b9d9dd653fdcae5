// Tells which of a word's positions a flag may take, and which flags have been set in it.
import ../bits/value { Value }

pub data Marks {
  // No field is lost here. The bit came with the word, is zero, or is a flag that has been sent.
  spare: u64 = 0,
  flagged: u64 = 0,           // The bit may be a flag or a constant, and is otherwise spare.
  chosen: u64 = 0,            // The bit is a constant on each way.
  settings: List<Size> = [],  // The ids of those that went into the word. See flags.stet.
}

// For a word that comes from outside.
pub fn Marks.of_input() -> Marks { Marks { spare: u64.max_value() } }

// The positions where `after` has the bit that `before` had, or its inverse.
pub fn unchanged(before: Value, after: Value) -> u64 {
  var found: u64 = 0
  for at, each in after.own_bits() {
    was = before.bits[at]
    if each == was or (not each.is_fixed() and each.is_opposite(was)) { found |= u64(1) << at }
  }

  found
}

// Adds what `other` says of these positions.
pub fn Marks.inherit(edit self, other: Marks, positions: u64) {
  @spare |= other.spare & positions
  @flagged |= other.flagged & positions
  @chosen |= other.chosen & positions
}

// Adds what the word's own constants show.
pub fn Marks.note_constants(edit self, word: Value) {
  @spare |= word.mask_of(each => each is :zero)
  @chosen |= word.mask_of(each => each.is_fixed())
  @flagged |= @chosen
}

// The positions that are still taken once the word has been sent.
pub fn Marks.fields(self) -> u64 { ~(@spare | @flagged) }

// What's true whichever of the two the word is.
pub fn Marks.merged(self, other: Marks) -> Marks {
  Marks {
    spare: @spare & other.spare,
    flagged: (@flagged | other.flagged) & ~(@fields() | other.fields()),
    chosen: @chosen & other.chosen,
    settings: @settings_with(other),
  }
}

pub fn Marks.settings_with(self, other: Marks) -> List<Size> {
  @settings + other.settings.filter(id => not @settings.has(id))
}
