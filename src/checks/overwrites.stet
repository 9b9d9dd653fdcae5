// Fields that have been replaced, and aren't reported yet. One may still turn up, as each does in
// a swap, or turn out to have come with the word.
import ../bits/bit { Bit }
import ../syntax { Site }
import ./history { Replacement }

pub data Overwrite { site: Site, replacements: List<Replacement> }

// A constant that's only joined where `flag` is one stands for that flag.
pub fn Overwrite.flagged(self, flag: Bit) -> Overwrite {
  var named = copy self
  for edit each in named.replacements {
    if each.later.bit is :one and flag is :input(_) { each.later.bit = flag }
  }

  named
}

pub type Overwrites { pub readonly waiting: List<Overwrite> = [] }

pub fn Overwrites.new() -> Overwrites { Overwrites {} }

// Each branch copies those that wait. Past this many, the oldest has had its chance.
const most_waiting = 16

// Returns any that can't wait longer.
pub fn Overwrites.add(edit self, take overwrite: Overwrite) -> Overwrite? {
  claim old @waiting + [overwrite]
    == if result is some(oldest) { [oldest] + @waiting } else { @waiting }

  @waiting.push(overwrite)
  if @waiting.size > most_waiting { @waiting.remove(0) } else { none }
}

pub fn Overwrites.excuse(edit self, is_harmless: fn(Replacement) -> Bool) {
  for edit overwrite in @waiting { overwrite.replacements.retain(each => not is_harmless(each)) }
  @waiting.retain(overwrite => not overwrite.replacements.is_empty())
}

// Those that are waiting on both ways.
pub fn Overwrites.shared_with(self, other: Overwrites) -> Overwrites {
  Overwrites { waiting: @waiting.filter(each => other.waiting.has(each)) }
}
