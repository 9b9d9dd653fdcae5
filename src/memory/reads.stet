// Decides whether code that isn't followed may read a word that's in memory.
import ../syntax { Function, Reads }
import ./memory { Root }

// The variables and the fields that lead to a word.
pub data Route { variables: List<Root>, fields: List<Text> }

pub type Readers {
  // The functions that are known not to read a word, and to run none that does.
  blind_to: Map<Route, Set<Size>> = Map(),
}

pub fn Readers.new() -> Readers { Readers {} }

pub fn Readers.may_read(edit self, reads: Reads, word: Route, functions: [Function]) -> Bool {
  if names(reads, word) { return true }
  if reads.runs.is_empty() { return false }
  edit blind = @blind_to.get_or_insert(word, Set())
  var reached = Set<Size>(), waiting = copy reads.runs
  while waiting.pop() is some(index) {
    if blind.has(index) or reached.has(index) { continue }
    if names(functions[index].reads, word) { return true }
    reached.add(index)
    waiting.extend(functions[index].reads.runs)
  }

  blind.add_all(reached)
  false
}

fn names(reads: Reads, word: Route) -> Bool {
  reads.variables.any(root => word.variables.has(root))
    or word.fields.any(name => reads.fields.has(name))
}
