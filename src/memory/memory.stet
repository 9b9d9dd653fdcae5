// What's known of the values that aren't in local variables: fields, elements, globals and whatever
// a pointer leads to. Two names may be one place, so a store makes every possible alias unknown.
import ../bits/bases { Basis }
import ../bits/value { Shape, Value }

// How a location is reached from the one that contains it.
type LastStep = variable | field(Text) | element(Text, i128?) | pointee

// Names a variable. It's negative for one of a helper's own, which are new at each call.
pub type Root = Int

pub type Location {
  pub readonly label: Text,
  pub readonly key: Text,  // Two locations with one key are the same place.
  word: Text,  // Two that have this in common most likely are, and are drawn as one word.
  pub readonly names: List<Text>,  // Of the variable and the fields that lead to it.
  pub readonly root: Root,
  pub readonly context: List<Basis> = [],  // What its label leaves out, such as an index's value.
  last_step: LastStep,
}

pub fn Location.of_variable(root: Root, name: Str) -> Location {
  Location { label: name, key: "{root}", word: "{root}", names: [name], root, last_step: :variable }
}

// A key that shows which variable the location is reached from.
pub data Key { root: Root, key: Text }

// For a word that has no location, such as `find().w`, and is only known by how it's written.
// No variable has this root.
pub fn Key.of_text(text: Str) -> Key { Key { root: 0, key: text } }

pub fn Location.rooted_key(self) -> Key { Key { root: @root, key: @word } }

// Where this led before a pointer on the way was perhaps changed. It's drawn as the same word, but
// isn't known to be the same place. `id` tells one such pointer from another.
pub fn Location.moved(self, id: Size) -> Location {
  last_step: LastStep = if @last_step is :element(list, index) {
    :element("{id}@{list}", index)
  } else {
    @last_step
  }

  Location { ..self, key: "{id}@{@key}", last_step }
}

// Whether the memory that has these names is this location, or is reached from it.
pub fn Location.leads_to(self, root: Root, names: [Text]) -> Bool {
  @root == root and names.first_items(@names.size) == @names[..]
}

pub fn Location.labeled(self, label: Str) -> Location { Location { ..self, label } }

pub fn Location.given(self, more: [Basis]) -> Location {
  Location { ..self, context: @context + more }
}

pub fn Location.embedded(self, name: Str) -> Location {
  Location { ..self, key: "{@key}.{name}", word: "{@word}.{name}", names: @names + [name] }
}

pub fn Location.field(self, name: Str) -> Location {
  Location {
    label: "{@label}.{name}",
    key: "{@key}.{name}",
    word: "{@word}.{name}",
    names: @names + [name],
    root: @root,
    context: @context,
    last_step: :field(name),
  }
}

pub fn Location.pointee(self) -> Location {
  Location {
    label: "(*{@label})",
    key: "{@key}*",
    word: "{@word}*",
    names: @names,
    root: @root,
    context: @context,
    last_step: :pointee,
  }
}

// An element's index, or a map's key.
pub data Index {
  shown: Text,           // In a label.
  exact: Text,           // Two indexes that have this in common are equal.
  likely: Text,          // They most likely are if they have this.
  number: i128? = none,  // Two numbers that differ are two elements.
  context: List<Basis> = [],
}

pub fn Index.of(n: i128) -> Index {
  Index { shown: "{n}", exact: "{n}", likely: "{n}", number: n }
}

pub fn Location.element(self, index: Index) -> Location {
  Location {
    label: "{@label}[{index.shown}]",
    key: "{@key}[{index.exact}]",
    word: "{@word}[{index.likely}]",
    names: @names,
    root: @root,
    context: @context + index.context,
    last_step: :element(@key, index.number),
  }
}

// The elements from this index on.
pub fn Location.slice(self, index: Index) -> Location {
  Location {
    ..self,
    label: "{@label}[{index.shown}:]",
    key: "{@key}[{index.exact}:]",
    word: "{@word}[{index.likely}:]",
    context: @context + index.context,
  }
}

pub fn may_be_same(a: Location, b: Location) -> Bool {
  match (a.last_step, b.last_step) {
    (:pointee, _) | (_, :pointee) => true
    (:variable, :variable) => a.root == b.root
    (:field(x), :field(y)) => x == y
    (:element(x, some(i)), :element(y, some(j))) => x != y or i == j
    (:element(_, _), :element(_, _)) => true
    else => false
  }
}

// The value is none once a store to an alias may have changed it. `since` is the latest region that
// had begun when it was stored.
pub data Cell { location: Location, shape: Shape, value: Frozen<Value>?, since: Size = 0 }

// What a literal has been given from elsewhere. That's all that's reached by way of these fields,
// or else it may be anywhere.
pub type Unknown = fields(List<Text>) | everything

fn Unknown.merged(self, other: Unknown) -> Unknown {
  match (self, other) {
    (:fields(mine), :fields(theirs)) => :fields(Set.of(mine + theirs).keys())
    (:everything, _) | (_, :everything) => :everything
  }
}

// What's reached from a place that a declaration or a literal has filled. It began as zeros, but
// for its elements and what's unknown.
pub type Region {
  id: Size,  // A later one's is higher.
  start: Location,
  unknown: Unknown,
  elements: Map<Text, Cell> = Map(),
}

pub fn Region.new(id: Size, start: Location, unknown: Unknown) -> Region {
  Region { id, start, unknown }
}

pub fn Region.put(edit self, location: Location, element: Value) {
  if @covers(location) {
    @elements[location.key] = Cell { location, shape: element.shape, value: Frozen.of(element) }
  }
}

fn Region.covers(self, location: Location) -> Bool {
  is_within(location.key, @start.key)
    and @unknown is :fields(unknown)
    and not location.names[@start.names.size..].any(name => unknown.has(name))
}

pub fn is_step_end(key: Str, at: Int) -> Bool { at == key.size or key[at] is '.' | '[' | '*' }

// Whether the place with this key is the outer one, or is reached from it.
pub fn is_within(key: Str, outer: Str) -> Bool {
  key.starts_with(outer) and is_step_end(key, outer.size)
}

// Whether the way from its start to the location has an index that isn't a constant.
fn Region.has_open_index(self, location: Location) -> Bool {
  location.context.size > @start.context.size
}

// What it began with, at a location that it covers.
fn Region.look(self, location: Location, shape: Shape) -> Contents {
  if @elements.get(location.key)?.value is some(element) { return :known(element) }
  may_be_element = @has_open_index(location) and @elements.any((_, cell) => {
    cell.shape == shape and may_be_same(cell.location, location) and cell.value?.as_constant() != 0
  })

  if may_be_element { :untouched } else { :zero }
}

// Covers the time since anything that isn't followed, such as a call, last had a chance to write.
pub type Memory {
  pub readonly epoch: Size,                     // Names that time.
  pub readonly cells: Map<Text, Cell> = Map(),  // What has been stored since, by key.
  // Those that have begun since. No two overlap, since all but the first are new memory.
  regions: Map<Root, Frozen<Region>> = Map(),
  latest: Size = 0,  // The id of the last of them.
}

pub type Contents = known(Frozen<Value>) | zero | untouched | uncertain

pub fn Memory.new(epoch: Size) -> Memory { Memory { epoch } }

pub fn Memory.look(self, location: Location, shape: Shape) -> Contents {
  if @cells.get(location.key)?.value is some(stored) { return :known(stored) }
  region = region_of(@regions, location)
  begun = region?.id else 0
  if @cells.any((_, cell) => cell.since >= begun and may_change(cell, location, shape, @regions)) {
    return :uncertain
  }

  if region is some(around) { around.look(location, shape) } else { :untouched }
}

fn region_of(regions: Map<Root, Frozen<Region>>, location: Location) -> read Region? {
  region = try regions.get(location.root)
  if region.covers(location) { region.value } else { none }
}

pub fn Memory.has_made(self, location: Location) -> Bool {
  region_of(@regions, location) is not none
}

fn may_change(
  cell: Cell,
  location: Location,
  shape: Shape,
  regions: Map<Root, Frozen<Region>>,
) -> Bool {
  other = cell.location
  if cell.shape != shape or not may_be_same(other, location) { return false }
  region = region_of(regions, location) else return true
  if region_of(regions, other) is none { return true }

  // Each place in a region is reached in just one way.
  other.root == location.root
    and (other.key == location.key
      or region.has_open_index(other)
      or region.has_open_index(location))
}

pub fn Memory.store(edit self, location: Location, stored: Value) {
  for _, edit cell in @cells {
    if may_change(cell, location, stored.shape, @regions) { cell.value = none }
  }

  @restore(location, stored)
}

// Records what a place already holds, which changes no other.
pub fn Memory.restore(edit self, location: Location, held: Value) {
  @cells[location.key] = Cell {
    location,
    shape: held.shape,
    value: Frozen.of(held),
    since: @latest,
  }
}

// Whether the two are known to hold the same.
pub fn Memory.are_alike(self, a: Location, b: Location) -> Bool {
  @cells.get(a.key)?.value is some(held) and @cells.get(b.key)?.value == held
}

pub fn Memory.has_stores_in(self, root: Root) -> Bool {
  @cells.any((_, cell) => cell.location.root == root)
}

pub fn Memory.begin(edit self, take region: Region) {
  @latest = region.id
  root = region.start.root
  @regions[root] = Frozen.of(region)
}

// What's true after either of the two, once all of `cells_beside` have been restored to it.
pub fn Memory.shared_with(self, other: Memory, unused_epoch: Size) -> Memory {
  var shared = Memory {
    epoch: if @epoch == other.epoch { @epoch } else { unused_epoch },
    latest: max(@latest, other.latest),
  }

  for root, mine in @regions {
    theirs = other.regions.get(root) else continue
    if mine.id == theirs.id {
      shared.regions[root] = mine
    } else if mine.start.key == theirs.start.key {
      unknown = mine.unknown.merged(theirs.unknown)
      shared.regions[root] = Frozen.of(Region(min(mine.id, theirs.id), mine.start, unknown))
    }
  }

  shared
}

// The places that may differ between the two.
pub fn Memory.cells_beside(self, other: Memory) -> List<Cell> {
  var listed = @cells.values() + other.cells.values()
  for root, mine in @regions {
    theirs = other.regions.get(root) else continue
    if mine.id != theirs.id and mine.start.key == theirs.start.key {
      for cell in mine.elements.values() + theirs.elements.values() {
        listed.push(Cell { ..cell, since: max(mine.id, theirs.id) })
      }
    }
  }

  var found = Map<Text, Cell>()
  for cell in take listed {
    (key, since) = (copy cell.location.key, cell.since)
    edit known = found.get_or_insert(key, cell)
    known.since = max(known.since, since)
  }

  found.values()
}

// For one of `cells_beside`, which has this value where the ways meet.
pub fn Memory.restore_merged(edit self, cell: Cell, merged: Value) {
  @cells[cell.location.key] = Cell { ..cell, value: Frozen.of(merged) }
}
