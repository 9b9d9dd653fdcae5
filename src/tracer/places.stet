// Reads and writes memory, and draws what's stored there.
part of tracer

// A stored word that's still to be drawn.
data Draft { word: Word, version: Size }

// That's the running function's own, unless it's a helper that changes no memory.
fn Tracer.traced_storage(self) -> read Storage {
  if @frame.storing is some(at) { @suspended[at].storage } else { @path.storage }
}

fn Tracer.load(edit self, load: Load, expression: Expression) -> Traced {
  turns = @turns(load.place.steps)
  word = @variable(load.place).after(turns)
  location = @locate(word)
  own = if @is_in_helper() {
    copy unbound(load.place).after(turns).narrowed().location
  } else {
    copy location
  }

  names = [own.label[..], load.as_written]
  first_new = @sources.size()
  found = if load.is_unordered {
    @stored_input(location, names, expression.shape, is_declarable: not @is_changed(location))
  } else {
    (contents, epoch) = @look(location, expression.shape)
    @contents_value(contents, epoch, location, names, expression.shape)
  }

  if load.place.packer is not none and @sources.is_input_named(found.bits[0], location.label) {
    @watch_packer(found, load.place.packer)
  }

  @watch_load(word, found, first_new)
  var traced = @with_fields(location, found)
  if not load.is_unordered
      and @traced_storage().unfinished.get(location.rooted_key()) is some(draft) {
    traced.made_from.push(draft.version)
  }

  // A helper's own literal holds nothing that it hasn't taken in already.
  if not @path.storage.memory.has_made(location) { @note_intake(expression.site, traced) }
  traced
}

// For a value that has been read from the location.
fn Tracer.with_fields(self, location: Location, found: Value) -> Traced {
  var word = Traced {
    value: found,
    history: @history_at(location, found),
    marks: @marks_at(location.rooted_key()),
  }

  word.narrow(@path.facts.refine(found))
  @add_doubts(location, edit word)
  word
}

// Also returns the epoch that the answer is for. A helper that changes no memory reads its
// caller's, but may still point a variable of its own somewhere else.
fn Tracer.look(self, location: Location, shape: Shape) -> (Contents, Size) {
  contents = @traced_storage().memory.look(location, shape)
  if @frame.storing is not none and location.root < 0 and contents is :untouched | :uncertain {
    (@path.storage.memory.look(location, shape), @path.storage.memory.epoch)
  } else {
    (contents, @traced_storage().memory.epoch)
  }
}

fn Tracer.history_at(self, location: Location, found: Value) -> History {
  key = location.rooted_key()
  held = @path.storage.stored.get(key) else @traced_storage().stored.get(key) else return History()
  known = @recall(held.value, @path.exposures).history
  if found == held.traced.value { known } else { known.blurred() }
}

// Stands for what a location held when an epoch began. A width that a helper declares for it is no
// promise to anyone else.
data FirstRead { epoch: Size, key: Text, helpers_declaration: Size? }

fn Tracer.contents_value(
  edit self,
  contents: Contents,
  epoch: Size,
  location: Location,
  names: [Str],
  shape: Shape,
) -> Value {
  match contents {
    :known(stored) => stored.value
    :zero => Value.constant(shape, 0)
    :uncertain => @stored_input(location, names, shape, is_declarable: false)
    :untouched => {
      helpers_declaration = @helpers_declaration(location, names, shape)
      first_read = FirstRead { epoch, key: location.key, helpers_declaration }
      if @first_reads.get(first_read) is some(earlier) { return earlier }
      traced = @stored_input(
        location,
        names,
        shape,
        is_declarable: epoch == 0 or not @is_changed(location),
      )
      @first_reads[first_read] = traced
      traced
    }
  }
}

// `names` are what the running function calls the location.
fn Tracer.stored_input(
  edit self,
  location: Location,
  names: [Str],
  shape: Shape,
  is_declarable: Bool,
) -> Value {
  // A helper's own variable has a new root at each call, so only its location's context counts.
  context = location.context + [@sources.bases.of("{max(location.root, 0)}")]
  found = if @is_in_helper() {
    declaration =
      @helpers_declaration(location, names, shape) else @callers_declaration(location, shape)
    @declared_input(location.label, shape, context, if is_declarable { declaration } else { none })
  } else {
    @input(names, shape, context, is_declarable)
  }

  if not is_declarable { @watch_lost(found, location) }
  if location.root >= 0 and @functions[@traced].leaves_alone(location.names) {
    @identities.note_steady(found, @sources.bases.of(location.rooted_key().key))
  }

  found
}

fn Tracer.callers_declaration(edit self, location: Location, shape: Shape) -> Size? {
  if location.root < 0 { none } else { @declaration_of([location.label[..]], @traced, shape) }
}

// Returns none unless a helper is running, and its declaration beats the traced function's.
fn Tracer.helpers_declaration(edit self, location: Location, names: [Str], shape: Shape) -> Size? {
  if not @is_in_helper() { return none }
  own = try @declaration_of(names, @frame.function, shape)
  if @callers_declaration(location, shape) is some(callers) and callers >= own { none } else { own }
}

// A declared width is for what comes from outside. If the traced function assigns to a place, then
// only its first value is sure to.
fn Tracer.is_changed(self, location: Location) -> Bool {
  @functions[@traced].changes(location.names)
    or (location.root < 0 and @function().changes(location.names))
}

fn Tracer.may_have_changed(self, unplaced: Unplaced) -> Bool {
  (unplaced.is_unordered or @path.storage.memory.epoch != 0)
    and @functions[@traced].changes(unplaced.names)
}

// A word is built up by several stores, so it isn't drawn until something else could read it.
fn Tracer.store(edit self, place: Place, expression: Expression) {
  target = @follow(place)
  stored = @assigned(expression, @chosen(target).label)
  location = @locate(target)
  traced = stored.value
  @keep_fields(target, location, stored)
  @path.storage.memory.store(location, traced)
  @store_twin(target, location, traced)

  word = Word {
    label: "stored in {location.label}",
    calls: @calls,
    site: expression.site,
    step: @steps,
    value: traced,
    is_result: false,
  }

  key = location.rooted_key()
  if @path.storage.unfinished.swap_remove(key) is some(earlier)
      and not stored.made_from.has(earlier.version) {
    @finish_word(earlier.word)
  }

  @path.storage.unfinished[key] = @draft(word)
}

// `location` is the one that's chosen for the target.
fn Tracer.keep_fields(edit self, target: Referent, location: Location, stored: Traced) {
  marks = @put_stored(:stored(target.location.rooted_key()), location, stored)
  @set_stored(location, Traced { ..stored, marks })
  @watch_store(target, stored.value)
}

fn Tracer.draft(edit self, take word: Word) -> Draft {
  @time += 1
  Draft { word, version: @time }
}

fn Tracer.finish_word(edit self, word: Word) {
  is_passed_on = @sources.is_whole(word.value)
  @inspector.delivered(blame(word.calls, word.site), word.value, is_passed_on, @sources)

  // A setter's words share the line of its call, and go in the order that it stored them.
  @words.add(
    if word.calls.is_empty() { Word { ..word, step: @steps } } else { word },
    edit @sources,
  )
}

// Code that isn't followed may now read or write any memory.
fn Tracer.disturb(edit self) {
  for key, held in replace(edit @path.storage.stored, Map()) { @give_away(key, held.value) }
  @forget_memory()
}

// It may write any, but the words that it can't read keep their fields.
fn Tracer.run_unseen(edit self, reads: Reads) {
  if reads != Reads { variables: [], fields: [], runs: [] } {
    for key, held in copy @path.storage.stored {
      route = @route_to([Alias.of(@locations[key])] + held.aliases)
      if @readers.may_read(reads, route, @functions) { @give_word(key) }
    }
  }

  @forget_memory()
}

// A setter has names of its own for what it has been given.
fn Tracer.route_to(self, word: [Alias]) -> Route {
  given = @frame.variables.filter_map((root, referent) => {
    if word.any(each => referent.location.leads_to(each.root, each.names)) { root } else { none }
  })

  Route {
    variables: given + word.map(each => each.root),
    fields: word.flat_map(each => copy each.names[1..]),
  }
}

// A call is given a variable's value, which may be a copy of a stored word. Exposing it frees that
// word's fields, but not its constants.
fn Tracer.give_copy(edit self, given: Value) {
  copied = @path.storage.stored.filter_map((key, held) => {
    has_constants = held.traced.marks.flagged & ~held.traced.marks.spare != 0
    if has_constants and @path.facts.refine(held.traced.value) == given { key } else { none }
  })

  for key in copied { @give_word(key) }
}

fn Tracer.give_word(edit self, key: Key) {
  held = @path.storage.stored.swap_remove(key) else panic("it's one of those that are stored")
  @give_away(key, held.value)
}

fn Tracer.give_away(edit self, key: Key, word: Held) {
  @expose(word.traced, is_given: true)
  @path.storage.leave_fields(key, word.traced.marks.fields())
}

fn Tracer.forget_memory(edit self) {
  for _, draft in replace(edit @path.storage.unfinished, Map()) { @finish_word(draft.word) }
  @path.storage.memory = Memory(@new_epoch())
}

fn Tracer.reassign(edit self, root: Root) {
  @forget_words(root)
  @forget_memory()
}

fn Tracer.forget_words(edit self, root: Root) {
  @path.storage.stored.retain((key, _) => key.root != root)
  @path.storage.left_fields.retain((key, _) => key.root != root)
  @watch_move(Location.of_variable(root, ""))
}

fn Tracer.new_epoch(edit self) -> Size {
  @epochs += 1
  @epochs
}

fn Tracer.join_storage(edit self, junction: Junction) {
  (first, second) = (junction.first.storage, junction.second.storage)
  @path.storage.memory = @join_memory(junction)
  @path.storage.unfinished = @join_unfinished(junction, first.unfinished, second.unfinished)
  @path.storage.stored = @join_stored(junction)
  @path.storage.links = first.links
  @path.storage.links.add(second.links)
  @path.storage.left_fields = first.left_fields
  @path.storage.add_left_fields(second.left_fields)
}

fn Tracer.join_memory(edit self, junction: Junction) -> Memory {
  (first, second) = (junction.first.storage.memory, junction.second.storage.memory)
  var joined = first.shared_with(second, @new_epoch())
  for cell in first.cells_beside(second) {
    a = @held_in(junction.first, cell)
    b = @held_in(junction.second, cell)
    @watch_sides(junction, a, b)
    joined.restore_merged(cell, @merge(junction, a, b, cell.location.label))
  }

  joined
}

fn Tracer.held_in(edit self, side: Path, cell: Cell) -> Value {
  contents = side.storage.memory.look(cell.location, cell.shape)
  names: List<Str> = if @frame.is_setter and cell.location.root >= 0 {
    []
  } else {
    [cell.location.label]
  }

  first_new = @sources.size()
  found = @contents_value(contents, side.storage.memory.epoch, cell.location, names, cell.shape)
  @watch_load_on(side, cell.location, found, first_new)
  found
}

// The memory has to be joined first.
fn Tracer.join_stored(edit self, junction: Junction) -> Map<Key, Frozen<Held>> {
  (first, second) = (junction.first.storage.stored, junction.second.storage.stored)
  var joined = Map<Key, Frozen<Held>>()
  for side in [first, second] {
    for key, held in side {
      if joined.has(key) { continue }
      joined[key] = if first.get(key) == second.get(key) {
        held
      } else {
        merged = @merged_word(junction, key, held.traced.value)
        untouched = @unknown_word(merged, History(), Marks.of_input())
        @merge_held(
          junction,
          (first.get(key) else untouched).value,
          (second.get(key) else untouched).value,
          merged,
        )
      }
    }
  }

  joined
}

// Once a call has left the bits unknown, only the words that were stored show where the ways
// differ. `either` is one of those.
fn Tracer.merged_word(edit self, junction: Junction, key: Key, either: Value) -> Value {
  if @path.storage.memory.cells.get(@locations[key].key)?.value is some(known) {
    return known.value
  }

  sides = [junction.first.storage.stored.get(key), junction.second.storage.stored.get(key)]
  if sides.all(side => side is none or side?.traced.history.is_empty() == true) { return either }
  label = copy @locations[key].label
  words =
    sides.map(side => side?.traced.value else @sources.any_value(label, either.shape, :computed))
  @merge(junction, words[0], words[1], label)
}

// A word that only one of the ways stored is drawn as that way left it.
fn Tracer.join_unfinished(
  edit self,
  junction: Junction,
  first: Map<Key, Draft>,
  second: Map<Key, Draft>,
) -> Map<Key, Draft> {
  var joined = copy second
  for key, draft in first {
    joined[key] = if second.get(key) is some(other) and other.version != draft.version {
      (a, b) = (draft.word, other.word)
      later = if a.line() > b.line() { a } else { b }
      @draft(Word { ..later, value: @merge(junction, a.value, b.value, later.site.text) })
    } else {
      draft
    }
  }

  joined
}
