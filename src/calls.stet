// Traces a call of one of the package's own helpers in place, with the caller's bits.
part of tracer

// The block that a helper's `return` leaves. The labels of its own blocks begin at 1.
const helper_end: Label = 0

fn Tracer.call(edit self, call: Call) {
  arguments = call.arguments.map(argument => @evaluate(argument))
  traced = @run_helper(call, arguments)
  if traced is none {
    for argument in arguments {
      @inspector.losses.note_use(argument.value.wires(), @sources)
      @expose(argument)
    }
  }

  for i, slot in call.results {
    answer = if traced is some(results) {
      results[i]
    } else {
      Traced { value: @input([call.site.text[..]], @function().locals[slot].shape) }
    }

    @set(slot, answer)
  }
}

// Returns none if the helper isn't traced after all, or never returns.
fn Tracer.run_helper(edit self, call: Call, arguments: [Traced]) -> List<Traced>? {
  functions = @functions
  helper = functions[call.function]
  if helper.obstacle is not none or @steps > most_steps { return none }

  // It changes no memory, so the caller's stands. It gets the caller's facts, and may add to them.
  inner = Path { memory: Memory(@new_epoch()), facts: @path.facts, exposures: @path.exposures }
  var outer = replace(edit @path, inner)
  frame = Frame { function: call.function, call: @frame.call else call.site }
  outer_frame = replace(edit @frame, frame)
  for i, slot in helper.parameters { @set(slot, arguments[i]) }

  @run_block(helper_end, helper.body)
  var results: List<Traced>? = none
  if @path.is_reachable {
    results = helper.results.map(slot => @read_local(slot))
    outer.facts = @path.facts
    outer.exposures = @path.exposures
    for each in @path.overwrites.waiting { outer.overwrites.add(each) }
  }

  @frame = outer_frame
  @path = outer
  results
}

fn Tracer.is_in_helper(self) -> Bool { @frame.call is not none }

// What goes wrong inside a helper is reported at its call, since the arguments are the cause.
fn Tracer.blamed(self, site: Site) -> Site {
  call = @frame.call else return site
  Site { ..call, text: "{call.text}, which runs {site.text}" }
}
