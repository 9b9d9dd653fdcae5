// Traces a call of one of the package's own helpers in place, with the caller's bits.
part of tracer

// The block that a helper's `return` leaves. The labels of its own blocks begin at 1.
const helper_end: Label = 0

// Skipping a setter may leave its caller only partly traced, so loops take their shortcut well
// before that.
const most_steps_for_setters = 2 * most_steps

fn Tracer.call(edit self, call: Call) {
  arguments = call.arguments.map(argument => @evaluate(argument))
  borrowed = @loans(call)
  limit = if call.is_setter { most_steps_for_setters } else { most_steps }
  is_followed = @functions[call.function].obstacle is none and @steps <= limit
  if not is_followed and (call.rewrites or call.is_setter and @is_packing(call)) {
    @note_gap(call.site, :call)
  }

  if not is_followed { @watch_skip(call) }
  first_intake = @intakes.size
  var traced = if is_followed { @run_helper(call, arguments, borrowed) } else { none }
  if not call.is_setter and edit traced is some(results) {
    @identify_results(call, arguments, first_intake, edit results)
  }

  if @frame.storing is none { @intakes.clear() }
  if traced is none and call.is_setter {
    if is_followed { @forget_memory() } else { @run_unseen(call.reads) }
    @forget(borrowed.map(each => each.callers_slot))
    for each in borrowed {
      @watch_packer(@read_local(each.callers_slot).value, call.site)
    }
  }

  if traced is none and not (is_followed and call.is_setter) {
    for argument in arguments {
      @inspector.losses.note_use(argument.value.wires(), @sources)
      @expose(argument, is_given: true)
    }
  }

  for i, slot in call.results {
    @set(slot, @result(call, arguments, slot, traced.map(results => results[i])))
  }
}

// A setter may also be what takes a reading, so a width that's declared for its result counts.
fn Tracer.result(
  edit self,
  call: Call,
  arguments: [Traced],
  slot: Slot,
  take traced: Traced?,
) -> Traced {
  local = copy @function().locals[slot]
  names = [if call.is_setter { local.name[..] } else { call.site.text[..] }, call.site.text[..]]
  if traced is some(found) {
    if not call.is_setter or @declaration_of(names, @frame.function, local.shape) is none {
      return found
    }

    @inspector.losses.note_use(found.value.wires(), @sources)
  }

  context = @frame.objects + [@sources.bases.of(call.site.text)] + @bases_of(arguments)
  reading = @input(names, local.shape, context)
  @watch_packer(reading, call.site)
  taken = Traced.of_input(reading)
  @note_intake(call.site, taken)
  taken
}

fn Tracer.bases_of(edit self, arguments: [Traced]) -> List<Basis> {
  arguments.map(argument => @sources.basis_of(argument.value))
}

// For a call's arguments that aren't integers or bools. Those that are only known by how they're
// written may stand for any of the running function's own.
fn Tracer.objects(edit self, call: Call, referents: [Referent]) -> List<Basis> {
  var objects = call.others.map(text => @sources.bases.of(text))
  if not objects.is_empty() { objects.extend(@frame.objects) }
  for each in referents {
    referent = each.narrowed()
    objects.push(@sources.bases.of(referent.elements().label))
    objects.extend(referent.location.context)
  }

  objects
}

// Returns none if it isn't known how the helper returns.
fn Tracer.run_helper(
  edit self,
  call: Call,
  arguments: [Traced],
  borrowed: [Borrowed],
) -> List<Traced>? {
  if call.is_setter { @steps += 1 }
  frame = @frame_for(call, arguments, borrowed)
  outer_frame = replace(edit @frame, frame)
  @calls.push(call.site)
  first_setting = @flags.settings.size
  @enter_helper(arguments)
  @run_function()
  @forget_own_variables(call)
  @flags.drop_locals(first_setting, @calls.size)
  results = @leave_helper()
  @frame = outer_frame
  @calls.truncate(@calls.size - 1)
  results
}

fn Tracer.frame_for(edit self, call: Call, arguments: [Traced], borrowed: [Borrowed]) -> Frame {
  functions = @functions
  variables = Map.of(call.references, each => (each.parameter, @refer(each)))
  objects = @objects(call, variables.values())
  given = objects + [@sources.bases.of(functions[call.function].site.text)] + @bases_of(arguments)
  storing: Size? = if call.is_setter { none } else { @frame.storing else @suspended.size }
  Frame {
    function: call.function,
    is_setter: call.is_setter,
    is_packing: @is_packing(call),
    variables,
    borrowed,
    objects,
    given: @sources.bases.joint(given),
    storing,
    watched: @watch_frame(call),
  }
}

// Begins the way of the helper whose frame is the running one, and suspends its caller's.
fn Tracer.enter_helper(edit self, arguments: [Traced]) {
  epoch = @new_epoch()
  var inner = @path.suspend(@frame.is_setter, epoch)
  for i, slot in @borrowed_slots() {
    inner.locals[slot] = @path.locals[@frame.borrowed[i].callers_slot]
  }

  @suspended.push(replace(edit @path, inner))
  functions = @functions
  for i, slot in functions[@frame.function].parameters { @set(slot, arguments[i]) }
}

// They end with the call, and so do the words and second names that they lead to.
fn Tracer.forget_own_variables(edit self, call: Call) {
  for root, referent in copy @frame.variables {
    if not call.references.any(each => each.parameter == root) {
      @forget_words(referent.location.root)
      @path.storage.links.forget(referent.location.root)
    }
  }
}

// Goes back to the caller's way, and returns the helper's results if they're known.
fn Tracer.leave_helper(edit self) -> List<Traced>? {
  // A deferred call may recover from a panic, so the ways that returned needn't be all of them.
  has_returned = @path.is_reachable and not @function().has_defer
  var results: List<Traced>? = none
  var caller = @suspended.pop() else panic("enter_helper pushed it")
  if has_returned {
    results = @function().results.map(slot => @read_local(slot))
    if @frame.is_setter {
      for i, slot in @borrowed_slots() {
        caller.locals[@frame.borrowed[i].callers_slot] = @path.locals[slot]
      }
    }
  }

  caller.resume(edit @path, @frame.is_setter, has_returned)
  if not has_returned { @end_path() }

  // What a helper has replaced among its own words may still turn up in its caller.
  for each in replace(edit @path, caller).overwrites.waiting { @wait(each) }
  results
}

// Only the traced function's own call shows what that function is packing.
fn Tracer.is_packing(self, call: Call) -> Bool {
  if @is_in_helper() { @frame.is_packing } else { call.is_packing }
}

fn Tracer.is_in_helper(self) -> Bool { not @calls.is_empty() }

fn Tracer.blamed(self, site: Site) -> Site { blame(@calls, site) }
