const byte = Value.constant(:uint8, 7)

fn variable(root: Size) -> Location { Location.of_variable(root, "v") }

fn at(root: Size, index: i128) -> Location { variable(root).element(Index.of(index)) }

fn after_store(stored: Location, read: Location) -> Contents {
  var memory = Memory(0)
  memory.store(stored, byte)
  memory.look(read, :uint8)
}

test "a store is read back, and leaves other places alone" {
  expect after_store(at(1, 0), at(1, 0)) == :known(Frozen.of(byte))
  expect after_store(at(1, 0), each(at(1, 1), variable(2), variable(2).field("x"))) == :untouched
  expect after_store(variable(1).field("x"), variable(1).field("y")) == :untouched
}

test "a store may change whatever could be the same place" {
  expect after_store(at(1, 0), each(at(2, 1), variable(2).pointee())) == :uncertain
  expect after_store(variable(1).field("x"), variable(2).field("x")) == :uncertain
  expect after_store(variable(1).pointee(), variable(2)) == :uncertain

  var memory = Memory(0)
  memory.store(at(1, 0), byte)
  memory.store(at(2, 0), byte)
  expect memory.look(at(1, 0), :uint8) == :uncertain
}

test "two new variables are zero, and apart" {
  var memory = Memory(0)
  memory.begin(Region(1, variable(1), :fields([])))
  memory.begin(Region(2, variable(2), :fields([])))
  memory.store(at(1, 0), byte)
  expect memory.look(each(at(1, 1), at(2, 0)), :uint8) == :zero
}
