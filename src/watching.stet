// Records what a function stores in the one word that its code has been reduced for.
part of tracer

// Unless it's on, it stays empty and makes no difference to a trace.
type Watch { is_on: Bool = false, mixes: Mixes = Mixes(), stores: List<Store> = [] }

pub data Watched { stores: List<Store>, mixes: Mixes, sources: Sources }

// For the functions of a `WordCode`.
pub fn watch(functions: [Function], index: Size, declarations: [Declaration]) -> Watched {
  var tracer = Tracer { functions, traced: index, frame: Frame { function: index }, declarations }
  tracer.watch.is_on = true
  tracer.run_alone()
  Watched { stores: tracer.watch.stores, mixes: tracer.watch.mixes, sources: tracer.sources }
}

fn Tracer.read_word(edit self, expression: Expression) -> Traced {
  found = @evaluate(expression)
  @as_word(found, expression.site.text, @watch.mixes.holding_when_read(found.value))
}

fn Tracer.store_word(edit self, expression: Expression, target: Str) -> Traced {
  stored = @evaluate(expression, target)
  @watch.stores.push(Store { path: @calls + [expression.site], value: stored.value })

  // A word also came in with an input that filled it.
  came_in =
    @watch.mixes.holding(stored.value.own_bits()) is :came_in or stored.value.is_one_source()
  @as_word(stored, target, if came_in { :came_in } else { :overwritten })
}

// Gives the word's bits a source of their own, so that a later store which leaves them in place
// doesn't count them again. The room that has been made among those that it came in with stays.
fn Tracer.as_word(edit self, take traced: Traced, name: Str, holding: Holding) -> Traced {
  before = traced.value
  var bits = @sources.any_value(name, before.shape, :input).bits
  for at, each in before.own_bits() {
    if each is :zero and holding is :came_in {
      bits[at] = :zero
    } else {
      @watch.mixes.note_word(bits[at], each, holding)
    }
  }

  with_bits(traced, bits)
}

fn with_bits(take traced: Traced, bits: [Bit; 64]) -> Traced {
  after = Value.of(traced.value.shape, bits)
  var renamed = traced
  renamed.history.rename(renamed.value, after)
  renamed.value = after
  renamed
}
