// Serves only `--word`, and is all that the tracer knows of it. The rest of the tracer calls a
// `watch_` method wherever a `Watch` has to be told something. Without a watch each of them does
// nothing, so a reader of the plain trace can skip those calls.
part of tracer

// For one call of a function.
type WatchedFrame {
  word_pointers: List<Size> = [],      // The roots of the parameters that point to the word.
  landings: Map<Label, Path> = Map(),  // The way on from each.
}

// For the functions of a `WordCode`.
pub fn trace_stores(functions: [Function], index: Size, declarations: [Declaration]) -> Watched {
  frame = Frame { function: index }
  var tracer = Tracer { functions, traced: index, frame, declarations, watch: Watch() }
  tracer.run_alone()
  watch = take tracer.watch else panic("it was given one")
  watch.finish(tracer.sources, functions[index].parameters.size)
}

// The word itself, which only a `WordCode` marks

fn Tracer.read_word(edit self, access: Access) -> Traced {
  first_new = @sources.size()
  var found = @evaluate(access.value)
  if @leads_to_word(access.through) and edit @watch is some(watch) {
    watch.note_read(found.value, first_new, @path.trail, [any_word])
    found.value = watch.read_word(found.value, access.value.site.text, edit @sources)
  }

  found
}

fn Tracer.store_word(edit self, access: Access, target: Str) -> Traced {
  var stored = @evaluate(access.value, target)
  if @leads_to_word(access.through) and edit @watch is some(watch) {
    watch.store_word(@calls + [access.value.site], edit stored, target, @meanings, edit @sources)
    watch.note_named_store(edit @path.trail, any_word, stored.value)
  }

  stored
}

fn Tracer.leads_to_word(self, through: Size?) -> Bool {
  @frame.watched.word_pointers.has(through else return true)
}

// Calls and inputs

fn Tracer.watch_frame(self, call: Call) -> WatchedFrame {
  given = call.word_pointers.filter(each => @leads_to_word(each.through))
  WatchedFrame { word_pointers: given.map(each => each.parameter) }
}

// For a call that isn't followed. One that can't be traced has already been searched for what it
// may write.
fn Tracer.watch_skip(edit self, call: Call) {
  if @functions[call.function].obstacle is not none { return }
  @watch?.note_skip(Skip {
    site: @blamed(call.site),
    function: call.function,
    is_given_word: call.word_pointers.any(each => @leads_to_word(each.through)),
  })
}

// For an input that this code may have packed.
fn Tracer.watch_packer(edit self, input: Value, code: Packer) {
  if code is some(site) { @watch?.note_packer(input, @blamed(site), @sources) }
}

// For memory whose bits are no longer known, which the traced function may have packed itself.
fn Tracer.watch_lost(edit self, input: Value, location: Location) {
  if @watch is none or not @is_changed(location) { return }
  function = @functions[@traced]
  @watch_packer(input, function.unfollowed else Site { ..function.site, text: location.label })
}

// Operators

fn Tracer.watch_operator(edit self, binary: Binary, operands: Operands, edit answer: Traced) {
  if @watch is none { return }
  replacements = @lost_fields(binary, operands, answer)
  situation = Situation { calls: @calls, flag: @flag, meanings: @meanings }
  @watch?.explain(
    Operation { binary, operands, replacements, situation },
    edit answer,
    edit @sources,
  )
}

// The fields that an operator is sure to replace with others.
fn Tracer.lost_fields(
  self,
  binary: Binary,
  operands: Operands,
  answer: Traced,
) -> List<Replacement> {
  if binary.operator is not :gate(:bit_or | :bit_xor) | :add { return [] }
  (left, right) = (operands.left, operands.right)
  join = Join { id: @steps, left, right, answer: answer.value, is_update: binary.is_update }
  replacements = join.replacements(answer.history)
  replacements.filter(each => not each.earlier.is_doubtful and not @replaces_itself(each))
}

// Branches

fn Tracer.watch_test(edit self, condition: Bit) { @watch?.note_test(condition) }

// For a block, or for one side of a branch. `watch_exit` follows it.
fn Tracer.watch_enter(edit self, condition: Bit? = none) { @watch?.enter(condition) }

fn Tracer.watch_exit(edit self) { @watch?.exit() }

// What follows `if bad { return }` depends on that condition too. A panic doesn't count.
fn Tracer.watch_early_exit(edit self, opening: Opening, condition: Bit, after_true: Path) {
  if condition.is_fixed() or after_true.is_reachable == @path.is_reachable { return }
  if @watch is not none and @departures() > opening.departures {
    @watch?.depend_on(if @path.is_reachable { condition.inverted() } else { condition })
  }
}

// Where two ways meet

fn Tracer.watch_join(edit self, junction: Junction) {
  @watch?.meet(edit @path.trail, [junction.first.trail, junction.second.trail])
}

// For any value that's `a` on the first way and `b` on the second. `merged` is `merge.mixed`, once
// its unknown bits have a source.
fn Tracer.watch_merge(edit self, a: Value, b: Value, merge: Merge, merged: Value) {
  @watch?.note_merge(a, b, merge, merged)
}

// For a local's value, or a location's.
fn Tracer.watch_sides(edit self, junction: Junction, a: Value, b: Value) {
  @watch?.note_sides(junction.choice, a, b)
}

// A local may get other bits, which stand for the merged ones.
fn Tracer.watch_pick(
  edit self,
  a: Value,
  b: Value,
  edit merged: Value,
  name: Str,
  first_new: Size,
) {
  @watch?.pick(a, b, edit merged, name, first_new, edit @sources)
}

// Loops and gotos

// For the way on which a pass that stands for any begins. Its locals had these values on entry.
fn Tracer.watch_loop(edit self, entry: Map<Slot, Frozen<Held>>) {
  edit watch = @watch else return
  watch.meet(edit @path.trail, [copy @path.trail])
  for slot, held in entry {
    watch.note_arrival(@path.locals[slot].traced.value, @path.facts.refine(held.traced.value))
  }
}

// The way `arrival` goes round a loop to where the way `start` begins.
fn Tracer.watch_next_pass(edit self, arrival: Path, start: Path, slots: [Slot]) {
  if edit @watch is some(watch) { go_back(edit watch, arrival, start, slots) }
}

fn Tracer.watch_jump(edit self, label: Label) {
  edit watch = @watch else return
  start = @frame.watched.landings.get(label) else return
  go_back(edit watch, @path, start, start.locals.keys())
}

// For the way on from a landing, where these locals have been forgotten.
fn Tracer.watch_landing(edit self, label: Label, arrivals: [Path], slots: [Slot]) {
  edit watch = @watch else return
  watch.depend_on(:one)  // A goto may get here whatever was tested before.
  watch.depend_on(@flag else :one)
  watch.meet(edit @path.trail, arrivals.map(arrival => arrival.trail))
  for arrival in arrivals { note_arrivals(edit watch, arrival, @path, slots) }
  @frame.watched.landings[label] = @path
}

fn go_back(edit watch: Watch, arrival: Path, start: Path, slots: [Slot]) {
  note_arrivals(edit watch, arrival, start, slots)
  watch.go_back(arrival.trail, start.trail)
}

// The locals that were forgotten on the way `start` may have what they had on the way `arrival`.
fn note_arrivals(edit watch: Watch, arrival: Path, start: Path, slots: [Slot]) {
  for slot in slots {
    held = arrival.locals.get(slot) else continue
    watch.note_arrival(start.locals[slot].traced.value, arrival.facts.refine(held.traced.value))
  }
}

// Memory. A value that's read is only fresh if its source is `first_new` or later.

fn Tracer.watch_load(edit self, word: Referent, found: Value, first_new: Size) {
  @watch?.note_read(
    found,
    first_new,
    @path.trail,
    names_of(@locations_of(word), @traced_storage().links),
  )
}

// For what one of two ways that meet has in a location.
fn Tracer.watch_load_on(edit self, side: Path, location: Location, found: Value, first_new: Size) {
  @watch?.note_read(found, first_new, side.trail, names_of([location], side.storage.links))
}

fn Tracer.watch_store(edit self, target: Referent, stored: Value) {
  @watch?.note_store(edit @path.trail, @locations_of(target), @path.storage.links, stored)
}

// These two are for a word that's only known by how it's written, such as `find().w`.
fn Tracer.watch_unplaced_load(edit self, text: Str, found: Value, first_new: Size) {
  @watch?.note_read(found, first_new, @path.trail, [written_name(text)])
}

fn Tracer.watch_unplaced_store(edit self, text: Str, stored: Value) {
  @watch?.note_named_store(edit @path.trail, written_name(text), stored)
}

// What was reached from the pointer is now somewhere else.
fn Tracer.watch_move(edit self, pointer: Location) { @watch?.note_move(edit @path.trail, pointer) }

// Where a condition has fixed an index, a word has two locations.
fn Tracer.locations_of(self, referent: Referent) -> List<Location> {
  plain = @settled(referent)
  if referent.twin is some(twin) { [plain, @settled(twin.value)] } else { [plain] }
}
