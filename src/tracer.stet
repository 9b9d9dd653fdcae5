// Runs a function on bits instead of numbers, and records the words that it makes.
import ./comparison
import ./operators
import ./sources { Source, Sources }
import ./syntax { Binary, Comparison, Expression, Function, Site, Slot, Statement }
import ./value { Shape, Value }
import ./widths { Declaration }

// A value that leaves the function.
pub data Word { label: Text, site: Site, value: Value }

pub data Trace {
  words: List<Word>,
  sources: Sources,
  // A declaration's position, and the type of an input that it's for.
  widths_used: Set<(Int, Shape)>,
}

type Tracer {
  function: read Function,
  declarations: [Declaration],
  widths_used: Set<(Int, Shape)> = Set(),
  sources: Sources = Sources(),
  words: List<Word> = [],
  locals: Map<Slot, Value> = Map(),
  is_reachable: Bool = true,
}

pub fn trace(function: Function, declarations: [Declaration]) -> Trace {
  var tracer = Tracer { function, declarations }
  for slot in function.parameters {
    parameter = function.locals[slot]
    traced = tracer.input([parameter.name], parameter.shape)
    tracer.locals[slot] = traced
  }

  tracer.run(function.body)
  Trace { words: tracer.words, sources: tracer.sources, widths_used: tracer.widths_used }
}

// A new value from outside the function. It's shown by its first name, and its width can be
// declared by any of them.
fn Tracer.input(edit self, names: [Str], shape: Shape) -> Value {
  var chosen: Declaration? = none
  for index, declaration in @declarations {
    if not names.any(name => declaration.applies_to(name, @function.site)) { continue }
    @widths_used.add((index, shape))
    if declaration.fits(shape) { chosen = declaration }
  }

  declared = chosen else return @sources.any_value(names[0], shape, :input)
  source = @sources.add(Source { name: names[0], width: declared.bits, origin: :declared_input })
  Value.of_source(shape, source, declared.bits, declared.is_signed(shape))
}

fn Tracer.run(edit self, statements: [Statement]) {
  for statement in statements {
    if not @is_reachable { continue }
    match statement {
      :set(slot, expression) => {
        traced = @evaluate(expression)
        @locals[slot] = traced
      }
      :discard(expression) => _ = @evaluate(expression)
      :output(output) => {
        traced = @evaluate(output.value)
        @words.push(Word { label: output.label, site: output.value.site, value: traced })
      }
      :finish => @is_reachable = false
    }
  }
}

// No bit of the result is `:unknown`, since such bits have been given a source.
fn Tracer.evaluate(edit self, expression: Expression) -> Value {
  match expression.form {
    :constant(n) => Value.constant(expression.shape, n)
    :local(slot) => @locals.get(slot) else panic("a variable is set where it's declared")
    :convert(operand) => Value.of(expression.shape, @evaluate(operand).bits)
    :invert(operand) => @evaluate(operand).inverted()
    :binary(binary) => @calculate(binary, expression.site)
    :compare(parts) => @compare(parts, expression.site)
  }
}

fn Tracer.calculate(edit self, binary: Binary, site: Site) -> Value {
  left = @evaluate(binary.left)
  right = @evaluate(binary.right)
  answer = match binary.operator {
    :gate(gate) => operators.bitwise(gate, left, right)
    :shift(direction) => operators.shift(direction, left, right)
    :add => operators.add(left, right)
    :subtract => operators.subtract(left, right)
    :multiply => operators.multiply(left, right)
    :divide(division) => operators.divide(division, left, right)
  }

  @sources.name_unknown(site.text, answer)
}

fn Tracer.compare(edit self, parts: Comparison, site: Site) -> Value {
  left = @evaluate(parts.left)
  right = @evaluate(parts.right)
  outcome = comparison.compare(parts.relation, left, right)
  @sources.name_unknown(site.text, Value.of(:bool, [outcome; 64]))
}
