// Memory that a declaration or a literal makes is all zeros, and then has the literal's elements.
part of tracer

// An element waits here until the rest of its literal has been worked out.
fn Tracer.keep_element(edit self, output: Output, take element: Traced) {
  element.history.store()
  @frame.elements[output.value.form] = Held { traced: element, time: @time, came_in: 0 }
}

fn Tracer.begin(edit self, fresh: Fresh) {
  target = @follow(fresh.place)
  location = @chosen(target)
  if fresh.is_declared { @declare(location.root, fresh) }

  // Storing one exposes its bits, which mustn't release those of the others.
  values = fresh.elements.map(element => {
    held = @frame.elements.swap_remove(element.value) else panic("it has been worked out")
    @recall(held, @path.exposures)
  })

  // An array that's laid over part of a slice leaves the rest as it was.
  unknown: Unknown = if target.part is none { fresh.unknown } else { :everything }
  var region = Region(@new_epoch(), location, unknown)
  start = Referent {
    ..if location.key == @settled(target).key { target } else { target.narrowed() },
    twin: none,
  }

  for i, element in fresh.elements {
    place = start.after(@turns(element.steps))
    word = @settled(place)

    // A table may have thousands of constants, which only matter to a flag that's put among them.
    if not values[i].value.is_fixed() or @is_changed(word) { @keep_fields(place, word, values[i]) }
    region.put(word, values[i].value)
  }

  @path.storage.memory.begin(region)
}

// In a loop, what's known of the variable may be of the one that an earlier pass declared.
fn Tracer.declare(edit self, root: Root, fresh: Fresh) {
  is_zero = fresh.elements.is_empty() and fresh.unknown is :fields([])
  may_be_read = not is_zero and @declared.get(root) == @path.storage.memory.epoch
  if may_be_read or @path.storage.memory.has_stores_in(root) { @forget_memory() }
  @declared[root] = @path.storage.memory.epoch
  @forget_words(root)
}
