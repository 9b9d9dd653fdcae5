// Decides whether a constant that lands on a word's bit is a flag that's switched on or off.
//
// In `if on { w |= 4 } else { w &^= 4 }` the `|` seems to collide with w[2]. It doesn't if that bit
// is spare, and each way that meets this one has decided the bit too, since the two parted.
import ../bits/value { Value }
import ../memory/memory { Key }
import ../syntax { Slot }

// Somewhere that a word is put. A local's `depth` is how many calls lead to its function.
pub type Home = local(depth: Size, slot: Slot) | stored(Key) | passed(Text)

// What some code did to a home. A position that's in neither mask was left as it was.
pub data Change {
  decided: u64 = 0,          // It's made zero or one on every way.
  spoiled: u64 = 0,          // It's given some other bit on some way.
  sources: List<Size> = [],  // Those that the home got bits from.
}

fn Change.then(self, later: Change) -> Change {
  Change {
    decided: later.decided | @decided & ~later.spoiled,
    spoiled: later.spoiled | @spoiled & ~later.decided,
    sources: later.sources,
  }
}

fn Change.or_else(self, other: Change) -> Change {
  Change {
    decided: @decided & other.decided,
    spoiled: @spoiled | other.spoiled,
    sources: @sources + other.sources.filter(source => not @sources.has(source)),
  }
}

// A `|` whose constant has landed on bits of a word.
pub data Setting {
  word: Frozen<Value>,  // As it was before.
  bits: u64,            // Those that no other way has been found to leave undecided.
  spare: u64,
  // Where the result has been put, and for each whether that's where the old bits were.
  homes: Map<Home, Bool> = Map(),
  is_met: Bool = false,     // Another way has decided the bits of the same word.
  is_closed: Bool = false,  // No more ways count.
}

// Some code between one fork or join and the next. A way is known by its latest stretch, so a fork
// copies nothing.
pub type Way = Size

// All the others part from it, so none needs to know what it did.
pub const first_way: Way = 0

type Stretch {
  previous: Way = first_way,  // It's always a lower number, but for the first.
  changes: Map<Home, Change> = Map(),
  settings: Set<Size> = Set(),
}

pub type Flags {
  pub readonly settings: List<Setting> = [],  // By id.
  stretches: List<Stretch> = [Stretch {}],
}

pub fn Flags.new() -> Flags { Flags {} }

// Begins one of the ways that part at the end of this one.
pub fn Flags.fork(edit self, way: Way) -> Way {
  @stretches.push(Stretch { previous: way })
  @stretches.size - 1
}

pub fn Flags.add(edit self, way: Way, take setting: Setting) {
  @stretches[way].settings.add(@settings.size)
  @settings.push(setting)
}

pub fn Flags.note_change(edit self, way: Way, home: Home, change: Change) {
  edit known = @stretches[way].changes.get_or_insert(home, Change {})
  known = known.then(change)
}

// A setting's result is put in a home, which had the old bits at `had` and could spare `spare`.
// Those came with the word, even if they were picked out of it meanwhile.
pub fn Flags.note_home(edit self, id: Size, home: Home, had: u64, spare: u64) {
  edit setting = @settings[id]
  setting.spare |= had & spare
  edit is_in_place = setting.homes.get_or_insert(home, false)
  is_in_place = is_in_place or had & setting.bits != 0
}

// The function at this depth has returned. It made the settings from `first` on.
pub fn Flags.drop_locals(edit self, first: Size, returned: Size) {
  for edit setting in @settings[first..] {
    setting.homes.retain((home, _) => not (home is :local(depth, _) and depth == returned))
  }
}

// Returns the way that goes on from the two. A home is live if it can still be read there.
// `is_same_word` says whether a word has bits from any of some sources.
pub fn Flags.join(
  edit self,
  first: Way,
  second: Way,
  is_live: fn(Home) -> Bool,
  is_same_word: fn(Setting, [Size]) -> Bool,
) -> Way {
  var a = first, b = second, to_first = List<Way>(), to_second = List<Way>()
  while a != b {
    if a > b {
      to_first.push(a)
      a = @stretches[a].previous
    } else {
      to_second.push(b)
      b = @stretches[b].previous
    }
  }

  sides = [@total(to_first), @total(to_second)]
  var joined = Stretch { previous: a }
  for i, side in sides {
    other = sides[1 - i]
    for id in side.settings {
      if not other.settings.has(id) { @settings[id].meet(other.changes, is_live, is_same_word) }
      if @settings[id].bits != 0 { joined.settings.add(id) }
    }

    for home, change in side.changes {
      either = change.or_else(other.changes.get(home) else Change {})
      if either.decided != 0 or is_live(home) { joined.changes[home] = either }
    }
  }

  @stretches.push(joined)
  @stretches.size - 1
}

// What was done in these stretches, of which the latest is first.
fn Flags.total(self, ways: [Way]) -> Stretch {
  var total = Stretch {}
  for way in reverse ways {
    for home, change in @stretches[way].changes {
      edit known = total.changes.get_or_insert(home, Change {})
      known = known.then(change)
    }

    for id in @stretches[way].settings {
      if not @settings[id].is_closed { total.settings.add(id) }
    }
  }

  total
}

spec fn decides(changes: Map<Home, Change>, home: Home, at: Int) -> Bool {
  changes.get(home) is some(change) and has_bit(change.decided, at)
}

fn Setting.meet(
  edit self,
  changes: Map<Home, Change>,
  is_live: fn(Home) -> Bool,
  is_same_word: fn(Setting, [Size]) -> Bool,
) {
  // A bit stays excusable only if the other way decides it somewhere, and wherever the old bit was.
  claim every at in 0..64 {
    if has_bit(@bits, at) {
      has_bit(old @bits, at)
        and (any home, _ in @homes { decides(changes, home, at) })
        and every home, is_in_place in @homes {
          if is_in_place and is_live(home) { decides(changes, home, at) }
        }
    }
  }

  var in_some: u64 = 0, in_each_place = u64.max_value(), is_met = @is_met
  for home, is_in_place in @homes {
    invariant every at in 0..64 {
      if has_bit(in_some, at) {
        any other, _ in @homes { decides(changes, other, at) }
      }
    }

    invariant every at in 0..64 {
      every other, was_there in @homes {
        if has_bit(in_each_place, at) and not _rest.has(other) and was_there and is_live(other) {
          decides(changes, other, at)
        }
      }
    }

    change = changes.get(home) else Change {}
    in_some |= change.decided
    if is_in_place and is_live(home) { in_each_place &= change.decided }

    // A `return 0` leaves no old bit, but it doesn't make a flag of `return 0x80 | temp`.
    if change.decided & @bits != 0 and (is_in_place or is_same_word(self, change.sources)) {
      is_met = true
    }
  }

  @bits &= in_some & in_each_place
  @is_met = is_met
}

// The settings from `first` on have met all the ways through their branches, if they've met any.
pub fn Flags.close(edit self, first: Size) {
  for edit setting in @settings[first..] { setting.is_closed = setting.is_met }
}

pub fn Flags.may_excuse(self, first: Size) -> Bool {
  @settings[first..].any(setting => setting.bits != 0)
}

// The settings from `first` on are all reported.
pub fn Flags.give_up(edit self, first: Size) {
  for edit setting in @settings[first..] { setting.bits = 0 }
}

pub spec fn Flags.excuses(self, id: Size, at: Int) -> Bool {
  @settings.get(id) is some(setting)
    and setting.is_met
    and has_bit(setting.bits & setting.spare, at)
}

// The positions where it's no collision after all.
pub fn Setting.excused(self) -> u64 {
  if @is_met { @bits & @spare } else { 0 }
}

// Whether it can still matter where its result goes.
pub fn Setting.is_undecided(self) -> Bool {
  @bits != 0 and (not @is_closed or @bits & ~@spare != 0)
}
