// Keeps the trail of a watched function, so that a word which is read afresh still has its fields.
part of tracer

// Every store to the watched word goes by this name too, for a getter that isn't followed.
const any_word = Name { key: "the word", is_steady: true }

// The word's own key comes first, and then those that don't go by a pointer which has been
// assigned.
fn names_of(word: [Location], known: Links) -> List<Name> {
  own = word.map(each => Name { key: each.rooted_key().key, is_steady: each.context.is_empty() })
  others = known.aliases(word[0]).filter(each => each.guess is none and each.key != own[0].key)
  own + others.map(each => Name { key: each.key, is_steady: false })
}

// Where a condition has fixed an index, a word has two locations.
fn Tracer.locations_of(self, referent: Referent) -> List<Location> {
  plain = @settled(referent)
  if referent.twin is some(twin) { [plain, @settled(twin.value)] } else { [plain] }
}

fn Tracer.trail_store(edit self, target: Referent, stored: Value) {
  if not @watch.is_on { return }
  word = @locations_of(target)
  keys = names_of(word, @path.links).map(name => name.key)
  is_sure = @path.links.aliases(word[0]).size == 1
  @path.trail = @watch.mixes.trails.store(@path.trail, keys, is_sure, stored)
}

// For a word that has no location, such as `find().w`.
fn written_name(text: Str) -> Name { Name { key: text, is_steady: false } }

fn Tracer.trail_named(edit self, name: Name, stored: Value) {
  if @watch.is_on {
    @path.trail = @watch.mixes.trails.store(@path.trail, [name.key], true, stored)
  }
}

fn Tracer.trail_move(edit self, pointer: Location) {
  if @watch.is_on {
    @path.trail = @watch.mixes.trails.move(@path.trail, pointer.rooted_key().key)
  }
}

// For a value that has been read from a word, on the way whose trail is `at`. It's only fresh if
// its source is `first_new` or later.
fn Tracer.trail_read(edit self, found: Value, first_new: Size, at: Trail, names: [Name]) {
  if found.bits[0] is :input(wire) and wire.source >= first_new {
    @watch.mixes.trails.note_read(wire.source, at, names)
  }
}

fn Tracer.trail_load(edit self, found: Value, first_new: Size, word: Referent) {
  if not @watch.is_on { return }
  @trail_read(found, first_new, @path.trail, names_of(@locations_of(word), @storing().links))
}

fn Tracer.meet_trails(edit self, ways: [Trail]) -> Trail {
  if @watch.is_on { @watch.mixes.trails.meet(ways) } else { first_trail }
}

// The way `arrival` goes round a loop, or takes a goto, to where the way `start` begins.
fn Tracer.go_back(edit self, arrival: Path, start: Path, slots: [Slot]) {
  if not @watch.is_on { return }
  note_arrival(edit @watch.mixes, start, arrival, slots)
  @watch.mixes.trails.go_back(arrival.trail, start.trail)
}
