// Words that are a map's elements.
import ../testing/go_code { findings, unfollowed, words }
import ../testing/updates { Update, Wording, around, overlap, statement }

// What's done to a map or a key, and not to one element.
type Change = give | move | renumber
type Action = update(Update) | change(Change)
type Index = first | second | variable
data Step { action: Action, index: Index, is_other: Bool, is_conditional: Bool }
type Steps = List<Step> where it.size <= 7

// A type for the registers and for their keys, and two keys. Those are equally long, since the
// length of a description decides whether it's shortened.
table Store | regs: Str          | key: Str | first: Str | second: Str {
  slice     | "[]uint8"          | "int"    | "30030"    | "40040"
  numbered  | "map[int]uint8"    | "int"    | "30030"    | "40040"
  named     | "map[string]uint8" | "string" | `"ctl"`    | `"adc"`
}

fn code_of(step: Step, store: Store, i: Int) -> Text {
  regs = if step.is_other { "d.more" } else { "regs" }
  key = match step.index {
    :first => store.first
    :second => store.second
    :variable => "k"
  }

  wording = Wording { setter: "put({regs}, {key}", log: "log(0)" }
  match step.action {
    :update(update) => statement(update, "{regs}[{key}]", i, wording)
    :change(:give) => "log({regs})"
    :change(:move) => "regs = d.more"
    :change(:renumber) => "k = {if step.index is :variable { "next" } else { key }}"
  }
}

fn program(store: Store, body: Str) -> Text {
  """
    var out chan uint8
    var log func(any)
    type dev struct\{ more {store.regs}; w uint8; name {store.key} }
    func put(to {store.regs}, k {store.key}, v uint8, at int) \{ to[k] = to[k]&^(7<<at) | (v&7)<<at }
    func f(regs {store.regs}, d *dev, k, next {store.key}, v0, v1, v2, v3, v4, v5, v6 uint8, c0, c1, c2, c3, c4, c5, c6, on bool) \{
      {body}
    }
    """
}

// Each key is written as a slice's would be.
fn report(store: Store, steps: Steps) -> List<Text> {
  var body = ""
  for i, step in steps {
    line = code_of(step, store, i)
    body.add(if step.is_conditional { "if on \{ {line} }\n" } else { "{line}\n" })
  }

  code = program(store, body)
  gap = unfollowed(code)

  // A word then has two names.
  expect gap is none or steps.any(step => step.action is :change(:move))
  (words(code) + findings(code) + [gap else ""]).map(line => {
    line.replace(store.first, Store.slice.first).replace(store.second, Store.slice.second)
  })
}

test "a map's elements get the report that a slice's do" (steps: Steps) {
  expect report(:numbered, steps) == report(:slice, steps)
}

test "a map whose keys are strings gets the report that a slice does" (steps: Steps) {
  // A key that a branch chooses is drawn by its bits, and those are only a number's own.
  plain = steps.map(step => {
    Step { ..step, is_conditional: step.is_conditional and step.action is not :change(:renumber) }
  })

  expect report(:named, plain) == report(:slice, plain)
}

test "an element isn't taken as fixed once anything may have changed it, or its key" {
  between = each(
    "delete(regs, next)",
    "delete(d.more, k)",
    "if on \{ delete(regs, k) }",
    "drop(regs, k)",
    "clear(regs)",
    "regs = d.more",
    "d.more[next] = v0",
    "regs[d.name] = v0",
    "log(0)",
    "k = next",
    "k += next",
    "k, on = any(v0).(string)",
    "for k = range d.more \{}",
    "func() \{ k = next }()",
  )
  body = "regs[k] = 0xFF; {between}; out <- regs[k] >> 1"
  drop = "func drop(from map[string]uint8, k string) \{ delete(from, k) }"
  expect words("{program(:named, body)}\n{drop}").last() is some(word)
    and word.starts_with("value sent on out = 7 always 0, 6")
    and not word.contains("always 1")
}

test "a deleted element is zero, and no other word loses its fields to a change in a map" {
  expect words(program(:numbered, "delete(regs, 3); regs[3] |= v0 & 7"))
    == ["stored in regs[3] = 7:3 always 0, 2:0 v0[2:0]"]
  expect findings(program(:numbered, around("regs[3]", "delete(regs, 4)")))
    == ["collision: {overlap}"]
  expect findings(program(:numbered, around("regs[3]", "delete(regs, 3)"))) == []

  between = each("regs[3]++", "delete(regs, k)", "d.more = regs", "regs = nil")
  expect findings(program(:numbered, around("d.w", between))) == ["collision: {overlap}"]
}

test "an element has its fields when it's read along with whether it's there" {
  body = "regs[3] = regs[3]&^0x70 | (v0&7)<<4; if w, ok := regs[3]; ok \{ regs[3] = w&^0xC0 | (v1&3)<<6 }"
  expect findings(program(:numbered, body)) == ["collision: {overlap}"]
}

test "an element with any other key keeps its fields, but not its bits" {
  (kind, key) = each(
    ("hw.Pin", "k"),
    ("hw.Pin", "hw.Fan"),
    ("int", "hw.Fan"),
    ("float64", "k"),
    ("any", "k"),
    ("[2]int", "k"),
    ("string", "d.name"),
  )
  with_body = "import \"example.com/hw\"\nfunc f(regs map[{kind}]uint8, k {kind}, d struct\{ name string }, v0, v1 uint8) uint8 \{ #; return regs[{key}] }"
  expect findings(with_body.replace("#", around("regs[{key}]", "hw.Wait()")))
    == ["collision: {overlap}"]
  expect words(with_body.replace("#", "regs[{key}] = 1")) == ["result = 7:0 regs[{key}][7:0]"]
}

test "a value from a map that nothing packs is still a reading" {
  code = `
    var gains map[string]uint8
    //bits:width gain=2
    func f(name string) uint8 { gain := gains[name]; return gain }
    `
  expect words(code) == ["result = 7:2 always 0, 1:0 gain[1:0]"]
}
