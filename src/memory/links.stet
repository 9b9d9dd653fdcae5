// Where the pointers, slices and maps that a function assigns may lead, so that a word which it
// reaches by two names can be told from two words.
import ./memory { Location, Root, is_step_end }

// Somewhere that a location may be. It's written with no pointer that the function has assigned, so
// later assignments don't change its meaning.
pub data Alias {
  root: Root,
  names: List<Text>,
  key: Text,
  is_address: Bool = false,  // For a pointer, which points here.
  guess: Guess? = none,
}

// It may be anywhere that's reached from the key.
pub data Guess {
  fields: List<Text>?,  // Those that are reached from there, if that's known.
  through: Text = "",   // The key of the pointer that it came by.
}

pub fn Alias.of(location: Location) -> Alias {
  Alias { root: location.root, names: location.names, key: location.rooted_key().key }
}

type AssignedPointer { pointer: Alias, targets: List<Alias> }

pub type Links { by_key: Map<Text, AssignedPointer> = Map() }

pub fn Links.new() -> Links { Links {} }

pub fn Links.is_empty(self) -> Bool { @by_key.is_empty() }

// Each branch may double a pointer's targets. Past this many, only their variables are kept.
const most_targets = 16

pub fn Links.set(edit self, pointer: Alias, targets: [Alias]) {
  var distinct = Set.of(targets)
  if distinct.size > most_targets {
    distinct = Set.of(targets.map(each => Alias {
      root: each.root,
      names: copy each.names[..1],
      key: "{each.root}",
      guess: Guess { fields: none },
    }))
  }

  @by_key[pointer.key] = AssignedPointer { pointer, targets: distinct.keys() }
}

pub fn Links.forget(edit self, root: Root) {
  @by_key.retain((_, link) => link.pointer.root != root)
}

// For where two ways meet. A pointer that one of them hasn't assigned leads where it always did.
pub fn Links.add(edit self, other: Links) {
  for key, link in copy @by_key {
    if not other.by_key.has(key) { @set(link.pointer, link.targets + [link.pointer]) }
  }

  for key, link in other.by_key {
    mine: List<Alias> = @by_key.get(key)?.targets else [link.pointer]
    if mine != link.targets { @set(link.pointer, mine + link.targets) }
  }
}

// A location that's reached through no assigned pointer is its own alias.
pub fn Links.aliases(self, location: Location) -> List<Alias> {
  var found = List<Alias>()
  key = location.rooted_key().key
  for end in 1..=key.size {
    if not is_step_end(key, end) { continue }
    link = @by_key.get(key[..end]) else continue
    for target in link.targets {
      var alias = copy target
      alias.names.extend(location.names[link.pointer.names.size..])
      if edit alias.guess is some(guess) {
        guess.through = link.pointer.key
      } else if end < key.size {
        alias.key.add(if target.is_address { key[end..].trim_prefix("*") } else { key[end..] })
        alias.is_address = false
      }

      found.push(alias)
    }
  }

  if found.is_empty() { [Alias.of(location)] } else { found }
}

pub fn Alias.is_within(self, other: Alias) -> Bool { memory.is_within(@key, other.key) }

// Whether two words may be one, if these are among their aliases.
pub fn Alias.may_meet(self, other: Alias, locations: fn() -> (Location, Location)) -> Bool {
  if @guess is none and other.guess is none { return @key == other.key }
  if @guess?.through == other.guess?.through or not (@is_within(other) or other.is_within(self)) {
    return false
  }

  (a, b) = locations()
  memory.may_be_same(a, b) and @allows(a, b) and other.allows(a, b)
}

// A guess only leads to the fields that its type has.
fn Alias.allows(self, a: Location, b: Location) -> Bool {
  guess = @guess else return true
  fields = guess.fields else return true
  may_end_in(a, fields) or may_end_in(b, fields)
}

fn may_end_in(word: Location, fields: [Text]) -> Bool {
  word.names.size == 1 or fields.has(word.names[word.names.size - 1])
}
