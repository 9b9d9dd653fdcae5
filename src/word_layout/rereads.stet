// Keeps the trail of a watched function, so that a word which is read afresh still has its fields.
// `at` is the trail of the way that the tracer is on.
part of watch

// Every store to the watched word goes by this name too, for a getter that isn't followed.
pub const any_word = Name { key: "the word", is_steady: true }

// The word's own key comes first, and then those that don't go by a pointer which has been
// assigned.
pub fn names_of(word: [Location], known: Links) -> List<Name> {
  own = word.map(each => Name { key: each.rooted_key().key, is_steady: each.context.is_empty() })
  others = known.aliases(word[0]).filter(each => each.guess is none and each.key != own[0].key)
  own + others.map(each => Name { key: each.key, is_steady: false })
}

// For a word that has no location, such as `find().w`.
pub fn written_name(text: Str) -> Name { Name { key: text, is_steady: false } }

pub fn Watch.note_store(edit self, edit at: Trail, word: [Location], known: Links, stored: Value) {
  keys = names_of(word, known).map(name => name.key)
  is_sure = known.aliases(word[0]).size == 1
  at = @mixes.trails.store(at, keys, is_sure, stored)
}

pub fn Watch.note_named_store(edit self, edit at: Trail, name: Name, stored: Value) {
  at = @mixes.trails.store(at, [name.key], true, stored)
}

pub fn Watch.note_move(edit self, edit at: Trail, pointer: Location) {
  at = @mixes.trails.move(at, pointer.rooted_key().key)
}

pub fn Watch.meet(edit self, edit at: Trail, ways: [Trail]) { at = @mixes.trails.meet(ways) }

// A loop or a goto goes back to `start`, which came from `meet`.
pub fn Watch.go_back(edit self, from: Trail, start: Trail) { @mixes.trails.go_back(from, start) }

// For a value that has been read from a word, on the way whose trail is `at`. It's only fresh if
// its source is `first_new` or later.
pub fn Watch.note_read(edit self, found: Value, first_new: Size, at: Trail, names: [Name]) {
  if found.bits[0] is :input(wire) and wire.source >= first_new {
    @mixes.trails.note_read(wire.source, at, names)
  }
}
