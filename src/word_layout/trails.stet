// Remembers which stores may have come last before each point. Once a word has been sent or a call
// has run, its bits are read afresh, and only this says which fields they may still be.
import ../bits/bit { Bit, Wire }
import ../bits/value { Value }
import ../memory/memory { is_within }

// A point in a trace, and so all the ways that lead to it.
pub type Trail = Size

pub const first_trail: Trail = 0

type Event =
  | stored(before: Trail, keys: List<Text>, is_sure: Bool, value: Frozen<Value>)
  | moved(before: Trail, pointer: Text)  // What was reached from that key is now somewhere else.
  | met(before: List<Trail>, from_loops: List<Trail>)

// One of a word's names. It's steady unless another pass of a loop may mean another word by it.
pub data Name { key: Text, is_steady: Bool }

// A search for what one bit of a word was last given.
pub data Search { at: Trail, name: Name, index: Size }

pub type Trails {
  events: List<Event> = [:met([], [])],
  reads: Map<Size, (Trail, List<Name>)> = Map(),  // For each source that was read afresh.
}

pub fn Trails.new() -> Trails { Trails {} }

fn Trails.add(edit self, take event: Event) -> Trail {
  @events.push(event)
  @events.size - 1
}

// It's sure if all the keys are for one word, which no longer has what it had before.
pub fn Trails.store(edit self, at: Trail, keys: [Text], is_sure: Bool, stored: Value) -> Trail {
  @add(:stored(at, keys, is_sure, Frozen.of(stored)))
}

pub fn Trails.move(edit self, at: Trail, pointer: Text) -> Trail { @add(:moved(at, pointer)) }

pub fn Trails.meet(edit self, ways: [Trail]) -> Trail { @add(:met(ways, [])) }

// A loop or a goto goes back to `start`, which came from `meet`.
pub fn Trails.go_back(edit self, from: Trail, start: Trail) {
  if edit @events[start] is :met(_, from_loops) { from_loops.push(from) }
}

pub fn Trails.note_read(edit self, source: Size, at: Trail, names: [Name]) {
  _ = @reads.get_or_insert(source, (at, names))
}

pub fn Trails.searches_for(self, wire: Wire) -> List<Search> {
  (at, names) = @reads.get(wire.source) else return []
  names.map(name => Search { at, name, index: wire.index })
}

// Returns the bits that it finds. No search that has been `seen` is made again.
pub fn Trails.find(self, first: Search, edit seen: Set<Search>) -> List<Bit> {
  var found = List<Bit>(), waiting: List<Trail> = [first.at]
  key = first.name.key
  while waiting.pop() is some(at) {
    search = Search { ..first, at }
    if seen.has(search) { continue }
    seen.add(search)
    match @events[at] {
      :stored(before, keys, is_sure, stored) => {
        if keys.has(key) { found.push(stored.bits[first.index]) }
        if not (is_sure and keys.has(key)) { waiting.push(before) }
      }
      :moved(before, pointer) => if not is_within(key, pointer) { waiting.push(before) }
      :met(before, from_loops) => {
        waiting.extend(before)
        if first.name.is_steady { waiting.extend(from_loops) }
      }
    }
  }

  found
}
