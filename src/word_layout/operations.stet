// Records what an operator's answer is made of.
part of watch

// Where the tracer is.
pub data Situation {
  calls: [Site],  // Those that led to the running function from the traced one.
  flag: Bit?,     // The condition of the innermost branch that could go either way.
  meanings: read Meanings,
}

pub data Operation {
  binary: read Binary,
  operands: Operands,
  replacements: [Replacement],  // The fields that it's sure to replace with others.
  situation: Situation,
}

// A bit that hides some of what the answer is made of gets a new source.
pub fn Watch.explain(edit self, operation: Operation, edit answer: Traced, edit sources: Sources) {
  (binary, operands) = (operation.binary, operation.operands)
  @explain_unknowns(binary.operator, operands, answer.value)
  @note_undoing(binary, operands.left.value, operands.right.value)
  if binary.operator is not :gate(:bit_or | :bit_xor) | :add { return }
  var bits = @explain_ones(operation, answer.value, edit sources)
  @note_meetings(operands, bits)
  for each in operation.replacements {
    if bits[each.at].is_fixed() { continue }
    bits[each.at] = @mixed_bit(binary, :replaced(each.earlier.bit, bits[each.at]), edit sources)
  }

  give_bits(edit answer, bits)
}

// Notes the positions where both sides have a field, or where one had before it was cleared.
fn Watch.note_meetings(edit self, operands: Operands, answer: [Bit; 64]) {
  (left, right) = (operands.left, operands.right)
  for at in 0..left.value.shape.width {
    for (word, other) in [(left, right), (right, left)] {
      // A constant's one only counts if it has become a flag or `set`.
      is_one = other.value.bits[at] is :one or @mixes.fills_in(word.value, other.value, at)
      later: Bit = if is_one { :one } else { other.value.bits[at] }
      if later is :zero or is_one and @mixes.flag_at(answer[at]) is none { continue }
      remembered = (word.history.bit_at(at), word.history.is_cleared(at))
      for (earlier, is_cleared) in [(word.value.bits[at], false), remembered] {
        if not earlier.is_fixed() {
          @meetings.add(Meeting { earlier, later, answer: answer[at], is_cleared })
        }
      }
    }
  }
}

fn Watch.explain_unknowns(edit self, operator: Operator, operands: Operands, answer: Value) {
  (left, right) = (operands.left.value, operands.right.value)
  involved = mixes.sources_of([left, right])
  for at, each in answer.own_bits() {
    :input(wire) = each else continue
    if wire.source < operands.first_new { continue }
    (a, b) = (left.bits[at], right.bits[at])
    if is_open(operator, left, right) {
      @mixes.note(each, :open)
    } else if operator is :gate(_) {
      @mixes.note(each, :joined(a, b))
    } else if involved is [only] {
      @mixes.note_base(wire.source, only)
    } else if operator is :add and not (a.is_fixed() and b.is_fixed()) {
      @mixes.note(each, :sum(a, b))
    }
  }
}

// For an operator that leaves bits unknown. A shift to the right only picks from a reading.
fn is_open(operator: Operator, left: Value, right: Value) -> Bool {
  match operator {
    :gate(gate) => gate is :bit_and | :and_not
    :shift(direction) => not right.is_fixed() and (direction is :left or left.is_fixed())
    :add | :subtract | :multiply | :divide(_) => false
  }
}

// A one that's joined in may stand for a flag, and with `|` it hides what the other side has there.
fn Watch.explain_ones(
  edit self,
  operation: Operation,
  answer: Value,
  edit sources: Sources,
) -> [Bit; 64] {
  binary = operation.binary
  (left, right) = (operation.operands.left.value, operation.operands.right.value)
  is_or = binary.operator is :gate(:bit_or)
  is_word_last = is_or
    and @mixes.holding(left.own_bits()) is :nothing
    and @mixes.holding(right.own_bits()) is not :nothing
  (word, other) = if is_word_last { (right, left) } else { (left, right) }
  var ones: u64 = 0
  for at, each in other.own_bits() {
    if each is :one or @mixes.fills_in(word, other, at) { ones |= u64(1) << at }
  }

  found = if ones != 0 { @flag_for(operation, word, other, ones, edit sources) } else { none }
  var bits = answer.bits
  for at in 0..answer.shape.width {
    (a, b) = (word.bits[at], other.bits[at])
    if is_set(ones, at) and found is some(flag) {
      under = if is_or or b is not :one { a } else { bits[at] }
      bits[at] = @mixed_bit(binary, :flag(under, flag), edit sources)
    } else if is_or and bits[at] is :one and not (a.is_fixed() and b.is_fixed()) {
      bits[at] = @mixed_bit(binary, :joined(a, b), edit sources)
    }
  }

  bits
}

// Its name only shows if it's tested, and so becomes a flag's condition.
fn Watch.mixed_bit(edit self, binary: Binary, take mix: Mix, edit sources: Sources) -> Bit {
  unique = sources.bases.of("mix {sources.size()}")
  source = sources.add_reading(binary.left.site.text, 1, :computed, [unique])
  named = Bit.input(Wire { source, index: 0 })
  @mixes.note(named, mix)
  named
}
