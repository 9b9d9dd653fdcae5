// A local that's lent to a helper, as in `set(&w)`, is one of the helper's locals during the call.
part of tracer

data Borrowed {
  local: Local,
  callers_slot: Slot,
  home: Home,
  parameters: List<Size>,  // The roots of those that point to it.
}

// The borrowed locals come after the function's own.
fn Tracer.local(self, slot: Slot) -> read Local {
  own = @function().locals.size
  if slot < own { @function().locals[slot] } else { @frame.borrowed[slot - own].local }
}

fn Tracer.borrowed_slots(self) -> List<Slot> {
  List.filled_by(@frame.borrowed.size, i => @function().locals.size + i)
}

// The slot of the local that a place's root points to. The place is `*p`, or else p is passed on.
fn Tracer.borrowed_slot(self, place: Place) -> Slot? {
  @function().locals.size + try @frame.borrowed.find_where(each => each.parameters.has(place.root))
}

// What the helper borrows, which may be what this one has borrowed itself.
fn Tracer.loans(self, call: Call) -> List<Borrowed> {
  passed_on = call.references.filter_map(each => Loan {
    parameter: each.parameter,
    slot: try @borrowed_slot(each.place),
  })

  var by_slot = Map<Slot, Borrowed>()
  for loan in call.loans + passed_on {
    borrowed = Borrowed {
      local: @local(loan.slot),
      callers_slot: loan.slot,
      home: @home_of(loan.slot),
      parameters: [],
    }

    by_slot.get_or_insert(loan.slot, borrowed).parameters.push(loan.parameter)
  }

  by_slot.values()
}
