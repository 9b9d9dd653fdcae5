// What's known on one way through a function, and which of that crosses a call.
part of tracer

// What's known at one point, on all of the ways that get there.
type Path {
  is_reachable: Bool = true,
  locals: Map<Slot, Frozen<Held>> = Map(),  // The facts are applied when these are read.
  facts: Facts = Facts(),
  storage: Storage = Storage(0),
  exposures: Exposures = Exposures(),
  overwrites: Overwrites = Overwrites(),
  way: Way = first_way,
  trail: Trail = first_trail,  // Only for `--word`.
}

// Whether a run where the sources have these values may be on this way.
spec fn Path.admits(self, sources: [u64]) -> Bool { @is_reachable and @facts.hold(sources) }

// All that's known of the words that aren't in locals.
type Storage {
  memory: Memory,
  unfinished: Map<Key, Draft> = Map(),
  // What each location was last given. It outlasts the memory's knowledge of the bits.
  stored: Map<Key, Frozen<Held>> = Map(),
  links: Links = Links(),
  // Where stored words had fields when code that isn't followed last ran.
  left_fields: Map<Key, u64> = Map(),
}

fn Storage.new(epoch: Size) -> Storage { Storage { memory: Memory(epoch) } }

// A call that isn't followed most likely leaves these where they are, so a flag would replace them.
// A setter's own variables are left out, since each of its calls has new ones.
fn Storage.leave_fields(edit self, key: Key, positions: u64) {
  if positions != 0 and key.root >= 0 { @left_fields.get_or_insert(key, 0) |= positions }
}

fn Storage.add_left_fields(edit self, others: Map<Key, u64>) {
  for key, positions in others { @leave_fields(key, positions) }
}

// Returns the way that a call begins on. This one is then suspended until `resume`.
//
// Any call goes on from its caller's facts, exposures, way and trail, and has locals of its own. A
// setter also takes the storage and the overwrites, where any other helper starts with none.
fn Path.suspend(edit self, is_setter: Bool, epoch: Size) -> Path {
  var inner = Path { facts: @facts, storage: Storage(epoch), way: @way, trail: @trail }
  swap(edit @exposures, edit inner.exposures)
  if is_setter {
    swap(edit @storage, edit inner.storage)
    swap(edit @overwrites, edit inner.overwrites)
  }

  inner
}

// Takes back all that `suspend` gave. If it isn't known how the call returns, the facts, the bits
// in memory and the overwrites are left to end with `inner`, and only the words' fields come back.
fn Path.resume(edit self, edit inner: Path, is_setter: Bool, has_returned: Bool) {
  if inner.is_reachable { (@way, @trail) = (inner.way, inner.trail) }
  swap(edit @exposures, edit inner.exposures)
  if has_returned { swap(edit @facts, edit inner.facts) }
  if not is_setter { return }
  swap(edit @storage, edit inner.storage)
  if has_returned {
    swap(edit @overwrites, edit inner.overwrites)
  } else {
    swap(edit @storage.memory, edit inner.storage.memory)
    swap(edit @storage.unfinished, edit inner.storage.unfinished)
  }
}
