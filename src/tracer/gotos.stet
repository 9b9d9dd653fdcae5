// Nothing is known of the bits where a goto lands, but each word's fields are carried there.
part of tracer

// The gotos of one call of a function.
type Jumps {
  ways: Map<Label, List<Path>> = Map(),
  landed: Set<Label> = Set(),
  // Those that have gone to a landing which was already traced.
  backward: Map<Label, Site> = Map(),
}

// A goto that goes back may take a field to code that clears it. So the function is then traced
// again, and each time its fields get past one more such goto.
fn Tracer.run_function(edit self) {
  start: Path? = if @function().has_goto { @path } else { none }
  (steps, clearings) = (@steps, @clearings)
  @run_body()
  if @clearings == clearings { return }
  cost = @steps - steps
  for goto in @frame.jumps.backward.values() {
    if @steps + cost > most_steps { return @note_gap(goto, :call) }
    @path = start else panic("it has a goto")
    @run_body()
  }
}

fn Tracer.run_body(edit self) {
  body = @function().body
  if @is_in_helper() { return @run_block(helper_end, body) }
  @run(body)
  @meet_at_end()
}

fn Tracer.jump(edit self, label: Label, site: Site) {
  edit jumps = @frame.jumps
  jumps.ways.get_or_insert(label, []).push(@path)
  if jumps.landed.has(label) { jumps.backward[label] = site }
  @watch_jump(label)
  @ended.push(@path.way)
  @end_path()
}

fn Tracer.land(edit self, label: Label) {
  @frame.jumps.landed.add(label)
  arrivals = (@frame.jumps.ways.get(label) else []) + [@path]
  @disturb()
  left_fields = copy @path.storage.left_fields
  @end_path()
  @path = Path { storage: Storage { memory: Memory(@new_epoch()), left_fields } }
  slots: List<Slot> = List.filled_by(@function().locals.size, slot => slot) + @borrowed_slots()
  @forget(slots)
  for arrival in arrivals { @carry_fields(arrival, slots) }
  for slot in slots {
    @note_unchanged(slot, arrivals)
    if slot < @function().locals.size and @local(slot).is_set_once {
      @keep_identity(slot, arrivals)
    }
  }

  @watch_landing(label, arrivals, slots)
}

// If a local is the same on all the ways to a landing, its new bits are still the same fields.
fn Tracer.note_unchanged(edit self, slot: Slot, arrivals: [Path]) {
  before = arrivals.filter_map(arrival => {
    held = try arrival.locals.get(slot)
    held.traced.value.own_bits().map(each => @before_landings(each))
  })

  first = before.first() else return
  if before.all(each => each == first) and @path.locals[slot].traced.value.bits[0] is :input(wire) {
    @landed_bits[wire.source] = first
  }
}

// No goto that has yet to be traced can bring another value for such a local.
fn Tracer.keep_identity(edit self, slot: Slot, arrivals: [Path]) {
  before = arrivals.filter_map(arrival => copy (try arrival.locals.get(slot)).traced.identity())
  first = before.first() else return
  if before.all(each => each == first) {
    @path.locals[slot].edit_value(held => held.traced.known_as = Frozen.of(first))
  }
}

fn Tracer.before_landings(self, traced: Bit) -> Bit {
  :input(wire) = traced else return traced
  bits = @landed_bits.get(wire.source) else return traced
  if wire.is_inverted { bits[wire.index].inverted() } else { bits[wire.index] }
}

fn Tracer.replaces_itself(self, replacement: Replacement) -> Bool {
  later = if replacement.later.bit is :one { @flag else :one } else { replacement.later.bit }
  @sources.are_one_field(@before_landings(replacement.earlier.bit), @before_landings(later))
}
