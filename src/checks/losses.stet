// Finds the fields whose top bits are dropped on their way to a word.
//
// Dropping bits is no fault in itself, as in `byte(w>>8), byte(w)`. So each cut is kept until the
// function ends, and only counts if the bits that it dropped went nowhere else.
import ../bits/bit { Wire, is_set }
import ../bits/sources { FieldId, Source, Sources }
import ../bits/value { Value }
import ../syntax { Site }

pub type Cause = too_narrow | mask | shifted_away

type Cut {
  site: Site,
  cause: Cause,
  source: Size,
  dropped: u64,
  // The highest bit that's left. Unless a field ends there, this isn't the cut that sets its size.
  survivor: Wire?,
}

pub data Loss { site: Site, source: Size, lost: u64 }

pub type Losses {
  cuts: List<Cut> = [],
  // By field, since reading one twice may give two sources.
  used: Map<FieldId, u64> = Map(),
}

pub fn Losses.new() -> Losses { Losses {} }

// These bits got to a word, or into a calculation that can't be followed bit by bit.
pub fn Losses.note_use(edit self, wires: [Wire], sources: Sources) {
  for wire in wires {
    @used.get_or_insert(sources.of(wire).field(), 0) |= u64(1) << wire.index
  }
}

pub fn Losses.note_step(edit self, site: Site, cause: Cause, before: [Wire], after: Value) {
  survivors = after.wires()

  // Shifting right drops low bits on purpose, and an empty mask has a finding of its own.
  if cause is :shifted_away and not survivors.is_empty() { return }
  if cause is :mask and survivors.is_empty() { return }

  kept = by_source(survivors)
  for source, present in by_source(before) {
    top = (kept.get(source) else 0).bit_width()
    dropped = if top < 64 { present >> top << top } else { 0 }
    if dropped == 0 { continue }
    survivor = survivors.last_where(wire => wire.source == source) else survivors.last()
    @cuts.push(Cut { site, cause, source, dropped, survivor })
  }
}

fn by_source(wires: [Wire]) -> Map<Size, u64> {
  var masks = Map<Size, u64>()
  for wire in wires { masks.get_or_insert(wire.source, 0) |= u64(1) << wire.index }
  masks
}

pub fn Losses.all(self, sources: Sources) -> List<Loss> {
  var dropped_anywhere = Map<Size, u64>()
  for cut in @cuts { dropped_anywhere.get_or_insert(cut.source, 0) |= cut.dropped }

  var found = @cuts.filter_map(cut => {
    source = sources.at(cut.source)
    used = @used_of(source)

    if cut.dropped & ~used == 0 or is_deliberate(cut.cause, source, used) { return none }
    if cut.survivor is some(wire) and not @is_last_used(wire, sources) { return none }
    cut.loss(dropped_anywhere, used)
  })

  // A field that's dropped whole is lost even if a later step cuts into the one below it.
  var reported = Set.of(found.map(loss => loss.source))
  for cut in reverse @cuts {
    below = cut.survivor else continue
    if reported.has(cut.source) or @used_of(sources.at(cut.source)) != 0 { continue }
    used = @used_of(sources.of(below))
    trimmed = (dropped_anywhere.get(below.source) else 0) & ~used
    if is_set(trimmed, below.index) and (used != 0 or reported.has(below.source)) {
      found.push(cut.loss(dropped_anywhere, 0))
      reported.add(cut.source)
    }
  }

  found
}

// An earlier step may have dropped higher bits, and they're part of the same loss.
fn Cut.loss(self, dropped_anywhere: Map<Size, u64>, used: u64) -> Loss {
  lowest = @dropped.trailing_zeros()
  dropped = dropped_anywhere.get(@source) else panic("every cut has been added")
  Loss { site: @site, source: @source, lost: (dropped >> lowest << lowest) & ~used }
}

// Whether the bit is used, and the next one of its source isn't.
fn Losses.is_last_used(self, wire: Wire, sources: Sources) -> Bool {
  (@used_of(sources.of(wire)) >> wire.index) & 3 == 1
}

fn Losses.used_of(self, source: Source) -> u64 { @used.get(source.field()) else 0 }

// Whether the code is picking part of a value, as `mode & 7` and `uint8(w >> 8)` are. A declared
// width says that all of those bits matter.
fn is_deliberate(cause: Cause, source: Source, used: u64) -> Bool {
  if used == 0 { return false }
  is_from_middle = used & 1 == 0
  is_declared = source.origin is :declared_input
  if cause is :mask {
    is_from_middle or not is_declared
  } else {
    is_from_middle and not is_declared
  }
}
