// Finds where a function depends on an integer from one of the package's that isn't traced.
import ../syntax { Dependence, Function, Site, blame }
import ../widths { Declaration }

// Returns the first call that gives such an integer, or that may run code which uses one. One that
// has a declared width is a reading, and doesn't count.
pub fn first_use(functions: [Function], index: Size, declarations: [Declaration]) -> Site? {
  var reached = Set<Size>()
  for call in functions[index].dependences {
    if is_undeclared(call, functions[index], declarations) { return call.site }
    var waiting = copy call.runs
    while waiting.pop() is some(next) {
      if reached.has(next) { continue }
      reached.add(next)
      for inner in functions[next].dependences {
        if is_undeclared(inner, functions[next], declarations) {
          return blame([call.site], inner.site)
        }

        waiting.extend(inner.runs)
      }
    }
  }

  none
}

fn is_undeclared(call: Dependence, caller: Function, declarations: [Declaration]) -> Bool {
  call.uses.any(names => {
    not names.any(name => declarations.any(each => each.applies_to(name, caller.site)))
  })
}
