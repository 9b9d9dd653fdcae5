// Runs a function on bits instead of numbers, and records the words that it makes.
part aliasing
part calls
part control
part formulas
part gotos
part literals
part loans
part packing
part paths
part places
part references
part switching
part twins
part watch_hooks

import ../bits/bases { Basis }
import ../bits/bit { Bit, is_set }
import ../bits/comparison
import ../bits/facts { Facts, Meaning, Merge }
import ../bits/identities { Identities, Outcome }
import ../bits/layout { Run }
import ../bits/operators
import ../bits/sources { FieldId, Origin, Sources, is_true_or_new }
import ../bits/value { Shape, Value, describe_all, go_convert }
import ../checks/collisions { are_two_fields }
import ../checks/exposures { BitSet, Exposed, Exposures }
import ../checks/findings { Inspector }
import ../checks/flags { Change, Flags, Home, Setting, Way, first_way }
import ../checks/history { History, Join, Operands, Replacement, Traced }
import ../checks/ledger { Finding }
import ../checks/losses { Cause }
import ../checks/marks { Marks }
import ../checks/overwrites { Overwrite, Overwrites }
import ../memory/links { Alias, Guess, Links }
import ../memory/memory { Cell, Contents, Index, Key, Location, Memory, Region, Root, Unknown }
import ../memory/reads { Readers, Route }
import ../syntax {
  Access, Binary, Body, Branch, Call, Comparison, Expression, Form, FormIndex, Formula, Fresh,
  Function, Label, Lead, Link, Load, Loan, Local, Logical, Loop, Operator, Output, Outside, Packer,
  Place, Reads, Reference, Site, Slot, Step, Subject, Unplaced, Written, blame,
}
import ../widths { Declaration }
import ../word_layout/stores { Skip, Watched }
import ../word_layout/trails { Trail, first_trail }
import ../word_layout/watch { Operation, Situation, Watch, any_word, names_of, written_name }
import ./dependences
import ./words { Word, Words }

pub data Trace {
  words: List<Word>,
  findings: List<Finding>,
  sources: Sources,
  // A declaration's position, and the type of an input that it's for.
  widths_used: Set<(Int, Shape)>,
  unfollowed: TraceGap?,
}

// Code that may have done something to a word unseen, so that the rest of a trace is incomplete.
pub data TraceGap { site: Site, cause: TraceGapCause }

pub table TraceGapCause | reason: Str {
  call                  | "may change a word that's being packed, and isn't followed"
  two_names             | "may replace a field that was put in the same word under another name"
  untraced              | "gives an integer from a function that isn't traced"
}

// The function that's running, which may be a helper of the one that's traced.
type Frame {
  function: Size,
  is_packing: Bool = false,  // As the traced function's own call says.
  is_setter: Bool = false,  // A setter works on its caller's memory, and other helpers change none.
  variables: Map<Size, Referent> = Map(),  // What a helper's own roots stand for.
  borrowed: List<Borrowed> = [],
  // These tell what one call of a helper reads and works out from what another does.
  objects: List<Basis> = [],     // Its arguments that aren't integers or bools.
  given: Basis = bases.nothing,  // The helper itself, and all of its arguments.
  // For a helper that changes no memory, the position in `suspended` of the way that has it.
  storing: Size? = none,
  leaving: Map<Label, List<Path>> = Map(),  // The ways that are waiting at the end of each block.
  elements: Map<FormIndex, Held> = Map(),   // Of the literals that are being worked out.
  jumps: Jumps = Jumps {},
  branches: Size = 0,  // How many that could go either way are around the running statement.
  watched: WatchedFrame = WatchedFrame {},  // Only for `--word`.
}

type Tracer {
  functions: [Function],
  traced: Size,
  frame: Frame,
  calls: List<Site> = [],  // Those that led to the running function from the traced one.
  declarations: [Declaration],
  widths_used: Set<(Int, Shape)> = Set(),
  unfollowed: TraceGap? = none,
  sources: Sources = Sources(),
  inspector: Inspector = Inspector(),
  words: Words = Words(),
  epochs: Size = 0,
  first_reads: Map<FirstRead, Value> = Map(),
  locations: Map<Key, Location> = Map(),  // Of each word that has been stored, on any way.
  declared: Map<Root, Size> = Map(),      // The epoch in which each variable last was.
  twins: Map<Key, Twin> = Map(),
  strings: Map<i128, Text> = Map(),  // The keys of maps, by the numbers that stand for them.
  landed_bits: Map<Size, List<Bit>> = Map(),  // What a source stands for, if a landing made it.
  identities: Identities = Identities(),
  intakes: List<Intake> = [],          // Since the outermost helper that changes no memory began.
  changes: Map<Changed, Int> = Map(),  // How often each has been assigned, on any way.
  readers: Readers = Readers(),
  steps: Int = 0,       // How many expressions have been evaluated.
  time: Size = 0,       // Moves on at each exposure, and at each version of a stored word.
  clearings: Size = 0,  // How many masks have cleared bits.
  meanings: Map<Size, Meaning> = Map(),
  path: Path = Path {},
  suspended: List<Path> = [],  // What's left of each caller's way.
  flag: Bit? = none,           // The condition of the innermost branch that could go either way.
  flags: Flags = Flags(),
  ended: List<Way> = [],  // The ways that have returned from the traced function, or taken a goto.
  watch: Watch? = none,   // Only for `--word`. See watch_hooks.stet.
}
  // A finding outlasts whatever is traced after it.
  claim every method { @inspector.ledger.keeps(old @inspector.ledger) }

pub fn trace(functions: [Function], index: Size, declarations: [Declaration]) -> Trace {
  function = functions[index]
  var tracer = Tracer { functions, traced: index, frame: Frame { function: index }, declarations }
  tracer.run_alone()
  if dependences.first_use(functions, index, declarations) is some(call) {
    tracer.note_gap(call, :untraced)
  }

  Trace {
    words: tracer.words.worth_drawing(tracer.sources),
    findings: tracer.inspector.findings(tracer.flags, tracer.sources),
    sources: tracer.sources,
    widths_used: tracer.widths_used,
    unfollowed: function.unfollowed.map(site => TraceGap { site, cause: :call })
      else tracer.unfollowed,
  }
}

// Runs the traced function, whose parameters are the first sources.
fn Tracer.run_alone(edit self) {
  functions = @functions
  for slot in functions[@traced].parameters {
    parameter = functions[@traced].locals[slot]
    @set(slot, Traced.of_input(@input([parameter.name], parameter.shape, [])))
  }

  @run_function()
}

// Only the first is kept.
fn Tracer.note_gap(edit self, site: Site, cause: TraceGapCause) {
  if @unfollowed is none { @unfollowed = TraceGap { site: @blamed(site), cause } }
}

fn Tracer.function(self) -> read Function { @functions[@frame.function] }

fn Tracer.form(self, expression: Expression) -> read Form { @function().forms[expression.form] }

// A new value from outside the function. It's shown by its first name, and its width can be
// declared by any of them.
fn Tracer.input(
  edit self,
  names: [Str],
  shape: Shape,
  context: [Basis],
  is_declarable: Bool = true,
) -> Value {
  declaration = @declaration_of(names, @frame.function, shape)
  @declared_input(names[0], shape, context, if is_declarable { declaration } else { none })
}

// The position of the declaration that counts for an input of that function.
fn Tracer.declaration_of(edit self, names: [Str], function: Size, shape: Shape) -> Size? {
  var chosen: Size? = none
  for index, declaration in @declarations {
    if not names.any(name => declaration.applies_to(name, @functions[function].site)) { continue }
    @widths_used.add((index, shape))
    if declaration.fits(shape) { chosen = index }
  }

  chosen
}

fn Tracer.declared_input(
  edit self,
  name: Str,
  shape: Shape,
  context: [Basis],
  declaration: Size?,
) -> Value {
  index = declaration else return @sources.any_value(name, shape, :input, context)
  declarations = @declarations
  declared = declarations[index]
  source = @sources.add_reading(name, declared.bits, :declared_input, context)
  traced = Value.of_source(shape, source, declared.bits, declared.is_signed(shape))
  @inspector.signs.note(traced)
  traced
}

fn Tracer.run(edit self, body: Body) {
  functions = @functions
  for statement in functions[@frame.function].bodies[body] {
    if not @path.is_reachable and statement is not :landing(_) { continue }
    match statement {
      :set(slot, expression) => @assign(slot, expression)
      :store(place, expression) => if @borrowed_slot(place) is some(slot) {
        @assign(slot, expression)
      } else {
        @store(place, expression)
      }
      :begin(fresh) => @begin(fresh)
      :reassign(variable) => @reassign(@root_of(variable))
      :change(subject) => @change(subject)
      :link(links) => @link(links)
      :disturb => @disturb()
      :run_unseen(reads) => @run_unseen(reads)
      :call(call) => @call(call)
      :discard(expression) => _ = @discard(expression)
      :output(output) => _ = @output(output)
      :branch(branch) => @branch(branch)
      :block(label, inner) => @run_block(label, inner)
      :repeat(repeated) => @repeat(repeated)
      :leave(label) => @leave(label)
      :jump(label, site) => @jump(label, site)
      :landing(label) => @land(label)
      :finish if @is_in_helper() => @leave(helper_end)
      :finish => {
        @ended.push(@path.way)
        @end_path()
      }
      :panic => @end_path()
    }
  }
}

fn Tracer.discard(edit self, expression: Expression) -> Traced {
  traced = @evaluate(expression)
  if not @is_passed_on(expression, traced.value) {
    @inspector.losses.note_use(traced.value.wires(), @sources)
  }

  traced
}

fn Tracer.output(edit self, output: Output) -> Traced {
  leaving = if output.target is some(target) {
    @assigned(output.value, target)
  } else if output.is_element {
    @assigned(output.value, output.label)
  } else {
    @evaluate(output.value)
  }

  @deliver(output, leaving)
  if output.is_element { @keep_element(output, leaving) }
  leaving
}

fn Tracer.deliver(edit self, output: Output, leaving: Traced) {
  traced = leaving.value
  if output.is_result and @is_in_helper() { return }
  if output.written_as is some(place) {
    written = @follow(place)
    @keep_fields(written, @locate(written), leaving)
  } else {
    @expose(leaving, is_given: output.is_argument)
    if not output.is_result { @note_output(output, leaving) }
  }

  if output.is_argument and @form(output.value) is :local(_) { @give_copy(traced) }
  if @is_in_helper() and not @frame.is_setter {
    return @inspector.losses.note_use(traced.wires(), @sources)
  }

  site = output.value.site
  is_passed_on = not output.is_result and @is_passed_on(output.value, traced)
  @inspector.delivered(@blamed(site), traced, is_passed_on, @sources)
  @words.add(
    Word {
      label: output.label,
      calls: @calls,
      site,
      step: @steps,
      value: traced,
      is_result: output.is_result,
    },
    edit @sources,
  )
}

// Whether an input is just being passed on, as to a log. That mustn't hide that packing cuts it
// off.
fn Tracer.is_passed_on(self, expression: Expression, traced: Value) -> Bool {
  @form(expression) is :local(_) | :load(_) and @sources.is_whole(traced)
}

// No bit of the result is `:unknown`, since such bits have been given a source. `target` is the
// name of the variable or the label of the place that it's for.
fn Tracer.evaluate(edit self, expression: Expression, target: Str = "") -> Traced {
  @steps += 1
  functions = @functions
  match functions[@frame.function].forms[expression.form] {
    :constant(n) => Traced { value: Value.constant(expression.shape, n) }
    :string(quoted) => Traced { value: @number_of(quoted) }
    :local(slot) => @read_local(slot)
    :load(load) => if @borrowed_slot(load.place) is some(slot) {
      @read_local(slot)
    } else {
      @load(load, expression)
    }
    :outside(outside) => @read_outside(outside, expression)
    :after(statements, last) => {
      @run(statements)
      @evaluate(last)
    }
    :convert(operand) => @convert(operand, expression.shape, expression.site)
    :invert(operand) => @invert(operand)
    :binary(binary) => @calculate(binary, expression.site, target)
    :compare(parts) => Traced { value: @compare(parts, expression.site) }
    :logical(logical) => Traced { value: @connect(logical, expression.site) }
    :of_word(access) => @read_word(access)
    :into_word(access) => @store_word(access, target)
  }
}

fn Tracer.read_outside(edit self, outside: Outside, expression: Expression) -> Traced {
  var operands = List<Value>()
  if outside.formula is none {
    @run(outside.effects)
  } else {
    operands = @run_operands(outside.effects)
  }

  traced = @outside_input(outside, expression, operands)
  @note_intake(expression.site, traced)
  traced
}

fn Tracer.outside_input(
  edit self,
  outside: Outside,
  expression: Expression,
  operands: [Value],
) -> Traced {
  (text, shape) = (expression.site.text[..], expression.shape)
  var declaration = @declaration_of([outside.name[..], text], @frame.function, shape)
  if outside.unplaced is some(unplaced) and @may_have_changed(unplaced) {
    // Only a width that's declared for the temp of `temp := reg` still holds.
    declaration = if outside.name == text {
      none
    } else {
      @declaration_of([outside.name[..]], @frame.function, shape)
    }
  }

  context = @context_of(outside.written)
  first_new = @sources.size()
  found = @declared_input(outside.name, shape, context, declaration)
  @watch_packer(found, outside.written.packer)
  if outside.unplaced is some(unplaced) and unplaced.written_as is some(place) {
    word = @follow(place)
    @watch_load(word, found, first_new)
    return @with_fields(@locate(word), found)
  }

  if outside.unplaced is not none { @watch_unplaced_load(text, found, first_new) }
  var traced = Traced { value: found, marks: @marks_at(Key.of_text(text)) }
  if outside.formula is some(formula) {
    traced.known_as = @identify_formula(formula, operands, Outcome { name: text, value: found })
  }

  traced
}

fn Tracer.context_of(edit self, written: Written) -> List<Basis> {
  var context = @frame.objects + [@sources.bases.of(written.text)]
  for slot in written.locals {
    held = @path.locals.get(slot) else continue
    context.push(@sources.basis_of(held.traced.value))
  }

  context
}

fn Tracer.assign(edit self, slot: Slot, expression: Expression) {
  name = copy @local(slot).name
  @set(slot, @assigned(expression, name))
}

fn Tracer.read_local(self, slot: Slot) -> Traced {
  stored = @path.locals.get(slot) else panic("a variable is set where it's declared")
  var traced = @recall(stored.value, @path.exposures)
  traced.narrow(@path.facts.refine(traced.value))
  traced
}

fn Tracer.invert(edit self, operand: Expression) -> Traced {
  before = @evaluate(operand)
  known_as = before.known_as.map(identity => Frozen.of(identity.inverted()))
  Traced { ..before, value: before.value.inverted(), known_as }
}

fn Tracer.convert(edit self, operand: Expression, shape: Shape, site: Site) -> Traced {
  traced = @evaluate(operand)
  before = traced.value
  after = Value.of(shape, before.bits)
  @inspector.signs.note(before)
  if @inspector.signs.is_number(before) { @inspector.signs.note_number(after) }
  @inspector.losses.note_step(@blamed(site), :too_narrow, before.wires(), after)
  var converted = Traced { ..traced, value: after, history: traced.history.moved(0, shape.width) }
  converted.known_as = traced.known_as.map(identity => Frozen.of(Value.of(shape, identity.bits)))

  // It's a field of the wider word.
  if shape.width > before.shape.width { converted.marks.spare = 0 }
  converted
}

// A chain such as `a | b | c` may be too long to recurse down.
fn Tracer.calculate(edit self, binary: Binary, site: Site, target: Str) -> Traced {
  functions = @functions
  forms = functions[@frame.function].forms
  var earlier = List<(read Binary, read Site)>(), first: read Expression = binary.left
  while forms[first.form] is :binary(inner) {
    @steps += 1
    earlier.push((inner, first.site))
    first = inner.left
  }

  var left = @evaluate(first)
  while earlier.pop() is some((inner, inner_site)) { left = @combine(inner, inner_site, left, "") }
  @combine(binary, site, left, target)
}

// `first` is the value of the left side.
fn Tracer.combine(
  edit self,
  binary: Binary,
  site: Site,
  take first: Traced,
  target: Str,
) -> Traced {
  time = @time
  right = @evaluate(binary.right)
  left = @released(first, @path.exposures.after(time))
  setting: Size? = if may_set_flag(binary.operator, left.value, right.value) {
    @flags.settings.size
  } else {
    none
  }

  collides = @collides(binary, @blamed(site), left.value, right.value, target, setting)
  first_new = @sources.size()
  answer =
    @operate(binary, site, left.value, right.value, if collides { :collision } else { :computed })
  var traced = Traced {
    value: answer,
    history: @history_after(binary, site, left, right, answer),
    made_from: left.origins_with(right),
    known_as: @identify(binary.operator, site, Operands { left, right, first_new }, answer),
  }

  traced.marks = @marks_after(binary, left, right, traced)
  if collides and setting is not none { @note_setting(site, left, right, edit traced) }
  @watch_operator(binary, Operands { left, right, first_new }, edit traced)
  traced
}

// What Go gives for the operator, or none if it panics.
spec fn go_operate(operator: Operator, x: u64, y: u64, shape: Shape) -> u64? {
  match operator {
    :gate(gate) => go_convert(operators.go_gate(gate, x, y), shape)
    :shift(direction) => operators.go_shift(direction, x, min(Int(y), 64), shape)
    :add => go_convert(x +% y, shape)
    :subtract => go_convert(x -% y, shape)
    :multiply => go_convert(x *% y, shape)
    :divide(division) => if y == 0 { none } else { operators.go_divide(division, x, y, shape) }
  }
}

fn Tracer.operate(
  edit self,
  binary: Binary,
  site: Site,
  left: Value,
  right: Value,
  origin: Origin,
) -> Value {
  claim every sources: [u64], x: u64, y: u64 {
    if value.stands_for(left, sources, x)
        and value.stands_for(right, sources, y)
        and (binary.operator is :shift(_) or left.shape == right.shape)
        and go_operate(binary.operator, x, y, left.shape) is some(real) {
      is_true_or_new(result, (old @sources).count(), sources, real)
    }
  }

  answer = apply(binary.operator, left, right)

  // A helper's masks and comparisons are there for other arguments too.
  if binary.operator is :gate(:bit_and | :and_not) and not @is_in_helper() {
    @inspector.masked(site, left, right, answer, @sources)
  }

  if binary.operator is :shift(:right) { @inspector.signs.note(left) }
  @note_losses(binary.operator, @blamed(site), left, right, answer)
  if binary.operator is :gate(_) {
    return @sources.name_mix(answer, left, right, origin, site.text, [], (a, b) => "{a} with {b}")
  }

  // Adding a constant to a field doesn't make another of it.
  operands =
    [left, right].filter(each => not (binary.operator is :add | :subtract and each.is_fixed()))
  @sources.name_unknown(site.text, without_fragments(answer, left, right), origin, operands)
}

fn apply(operator: Operator, left: Value, right: Value) -> Value {
  claim every sources: [u64], x: u64, y: u64 {
    if value.stands_for(left, sources, x)
        and value.stands_for(right, sources, y)
        and (operator is :shift(_) or left.shape == right.shape)
        and go_operate(operator, x, y, left.shape) is some(real) {
      describe_all(result.bits, sources, real)
    }
  }

  match operator {
    :gate(gate) => operators.bitwise(gate, left, right)
    :shift(direction) => operators.shift(direction, left, right)
    :add => operators.add(left, right)
    :subtract => operators.subtract(left, right)
    :multiply => operators.multiply(left, right)
    :divide(division) => operators.divide(division, left, right)
  }
}

fn Tracer.note_losses(
  edit self,
  operator: Operator,
  site: Site,
  left: Value,
  right: Value,
  answer: Value,
) {
  operands = if operator is :shift(_) { left.wires() } else { left.wires() + right.wires() }
  if answer.own_bits().has(:unknown) { return @inspector.losses.note_use(operands, @sources) }
  cause: Cause = match operator {
    :shift(:left) | :multiply => :too_narrow
    :shift(:right) | :divide(:quotient) => :shifted_away
    :gate(:bit_and | :and_not) | :divide(:remainder) => :mask
    :gate(:bit_or | :bit_xor) | :add | :subtract => return
  }

  @inspector.losses.note_step(site, cause, operands, answer)
}

// A constant that updates a variable needs a second look. In `if hot { w |= 8 }` it stands for the
// field `hot`. In a plain `w |= 8`, setting one of w's own bits isn't overwriting a field.
fn Tracer.collides(
  edit self,
  binary: Binary,
  site: Site,
  left: Value,
  right: Value,
  target: Str,
  setting: Size?,
) -> Bool {
  proved require setting is none or left.is_fixed() or right.is_fixed()

  // Two fields in one position are reported, and no branch, name or flag can excuse that.
  claim every at in 0..min(left.shape.width, right.shape.width) {
    if binary.operator is :gate(_) | :add and are_two_fields(left.bits[at], right.bits[at]) {
      @inspector.ledger.is_sure_of(site, at)
    }
  }

  // A constant that a branch sets counts as a field, though it may yet be a switched flag.
  claim every at in 0..min(left.shape.width, right.shape.width) {
    if binary.operator is :gate(:bit_or | :bit_xor) | :add
        and binary.is_update
        and right.is_fixed()
        and right.bits[at] is :one
        and old @flag is some(flag)
        and are_two_fields(left.bits[at], flag) {
      if setting is some(id) {
        @inspector.ledger.suspects(site, at, id)
      } else {
        @inspector.ledger.is_sure_of(site, at)
      }
    }
  }

  sets_bits = binary.operator is :gate(:bit_or | :bit_xor) | :add
  if not (sets_bits and binary.is_update and right.is_fixed()) {
    return @inspector.combined(site, binary.operator, left, right, setting, @sources)
  }

  if @flag is some(flag) {
    field = as_field(flag, right)
    return @inspector.combined(site, :gate(:bit_or), left, field, setting, @sources)
  }

  var bits = right.bits
  for at, each in left.bits {
    :input(wire) = each else continue
    name = @sources.of(wire).name
    if name == target or name == binary.left.site.text { bits[at] = :zero }
  }

  @inspector.combined(site, binary.operator, left, Value.of(right.shape, bits), setting, @sources)
}

// The constant, with the flag in place of each of its ones.
fn as_field(flag: Bit, constant: Value) -> Value {
  claim result.shape == constant.shape
  claim every at in 0..constant.shape.width {
    if constant.bits[at] is :one { result.bits[at] == flag }
  }

  var bits = constant.bits
  for edit each in bits {
    if each is :one { each = flag }
  }

  Value.of(constant.shape, bits)
}

// The low bits of `temp + 40` are temp's own, but a reader thinks of the sum as one field. So when
// arithmetic on a single source leaves any bit unknown, all that vary are treated that way.
fn without_fragments(answer: Value, left: Value, right: Value) -> Value {
  claim result.shape == answer.shape
  claim every i in 0..answer.shape.width {
    result.bits[i] is :unknown or result.bits[i] == answer.bits[i]
  }

  involved = Set.of((left.wires() + right.wires()).map(wire => wire.source))
  if involved.size > 1 or not answer.own_bits().has(:unknown) { return answer }
  var bits = answer.bits
  for edit each in bits {
    if not each.is_fixed() { each = :unknown }
  }

  Value.of(answer.shape, bits)
}

fn Tracer.compare(edit self, parts: Comparison, site: Site) -> Value {
  left = @evaluate(parts.left).value
  right = @evaluate(parts.right).value
  outcome = comparison.compare(parts.relation, left, right)
  if parts.is_written and not @is_in_helper() {
    @inspector.compared(site, parts.relation, left, right, outcome, @sources)
  }

  @condition(outcome, site, :compares(parts.relation, Frozen.of(left), Frozen.of(right)))
}
