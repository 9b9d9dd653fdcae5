// Flags that are switched on or off, from Go source to findings.
import ../testing/go_code { collisions }

table Storage | word: Str | start: Str {
  parameter   | "old"     | ""
  copied      | "w"       | "w := old"
  global      | "status"  | ""
  field       | "s.w"     | ""
  pointee     | "*p"      | ""
}

// What's done to the word before the flag in bit 2 is switched. # stands for the word.
table Earlier    | code: Str                            | takes_the_bit: Bool {
  nothing        | ""                                   | false
  field_beside   | "# = #&^0xF0 | m<<4"                 | false
  picked         | "# &= 0x3F"                          | false
  flag_beside    | "if d \{ # |= 8 } else \{ # &^= 8 }" | false
  joined_field   | "# = #&^7 | m&7"                     | true
  assigned_field | "# = m & 7"                          | true
  shifted_field  | "# = (m&15) << 1"                    | true
  field_on_a_way | "if d \{ # = #&^7 | m&7 }"           | true
  flag           | "if d \{ # |= 4 } else \{ # &^= 4 }" | true
}

// What one way through the branches does.
table Action | code: Str                   | decides_the_bit: Bool {
  set        | "# |= 4"                    | true
  set_first  | "# = 4 | #"                 | true
  clear      | "# &^= 4"                   | true
  pick       | "# &= 3"                    | true
  reset      | "# = 0"                     | true
  either     | "# &^= 4; if e \{ # |= 4 }" | true
  leave      | "_ = #"                     | false
  other_bit  | "# &^= 2"                   | false
  sometimes  | "if e \{ # &^= 4 }"         | false
  refill     | "# = #&^4 | n&4"            | false
}

type Form = chain | switch | early_returns
type Depth = written_out | ways_in_helpers | all_in_helper | ways_in_setters | all_in_setter
type Actions = List<Action> where it.size <= 2

// `ways` has the code of each way, and `exit` leaves the function.
fn branches(form: Form, ways: [Text], exit: Str) -> Text {
  var code = if form is :switch { "switch \{\n" } else { "" }
  for i, way in ways[..ways.size - 1] {
    code.add(match form {
      :chain => "if c{i} \{ {way} } else "
      :switch => "case c{i}: {way}\n"
      :early_returns => "if c{i} \{ {way}; {exit} }\n"
    })
  }

  last = ways[ways.size - 1]
  code + if form is :switch { "default: {last} }" } else { "\{ {last} }" }
}

const inputs = "n uint8, c0, c1, c2, c3, c4, e bool"
const arguments = "n, c0, c1, c2, c3, c4, e"

// Returns the code that switches the flag, and the functions that it calls.
fn switching(word: Str, actions: [Action], form: Form, depth: Depth) -> (Text, Text) {
  codes = actions.map(action => "{action.code}")
  is_helper = depth is :ways_in_helpers | :all_in_helper
  exit = if is_helper { "return x" } else { "return" }
  bodies: List<Text> = if depth is :all_in_helper | :all_in_setter {
    [branches(form, codes, exit)]
  } else {
    codes
  }

  var calls = List<Text>(), callees = ""
  for i, body in bodies {
    if is_helper {
      callees.add("func h{i}(x uint8, {inputs}) uint8 \{ {body.replace("#", "x")}; return x }\n")
      calls.push("# = h{i}(#, {arguments})")
    } else {
      // The count makes it a setter, whatever else it does.
      callees.add("func h{i}(x *uint8, {inputs}) \{ calls = 1; {body.replace("#", "*x")} }\n")
      calls.push("h{i}(&#, {arguments})")
    }
  }

  code = match depth {
    :written_out => branches(form, codes, "return #")
    :ways_in_helpers | :ways_in_setters => branches(form, calls, "return #")
    :all_in_helper | :all_in_setter => calls[0]
  }

  (code.replace("#", word), callees)
}

// One way that isn't the last sets the flag, and the others do anything.
test "a flag collides just if a field has its bit, or some way leaves that bit undecided" (
  storage: Storage,
  earlier: Earlier,
  before: Actions,
  after: Actions,
  last: Action,
  form: Form,
  depth: Depth,
) {
  actions = before + [Action.set] + after + [last]
  (code, callees) = switching(storage.word, actions, form, depth)
  found = collisions("""
    var status uint8
    var calls int
    {callees}
    func f(old, m uint8, s *struct\{ w uint8 }, p *uint8, d bool, {inputs}) uint8 \{
      {storage.start}
      {earlier.code.replace("#", storage.word)}
      {code}
      return {storage.word}
    }
    """)
  is_harmless = not earlier.takes_the_bit and actions.all(action => action.decides_the_bit)
  expect found.is_empty() == is_harmless
}

// The collisions in a function that has this body, and then returns w.
fn in_body(body: Str) -> List<Text> {
  collisions("""
    var reg, spare uint8
    var out chan uint8
    var log func(any)
    func fan(on bool) \{ if on \{ reg |= 4 } else \{ reg &^= 4 } }
    func locked(v uint8) \{ defer log(0); reg = reg&^7 | v&7 }
    func with(v, bit uint8, on bool) uint8 \{ if on \{ return v | bit }; return v &^ bit }
    //bits:width narrow=4
    func f(w, m, narrow uint8, on, c bool, many [3]bool, n int) uint8 \{
      {body}
      return w
    }
    """)
}

fn switched(word: Str) -> Text { "if on \{ {word} |= 4 } else \{ {word} &^= 4 }" }

test "a flag may be switched in a word that's returned, sent or assigned to another" {
  body = each(
    `if !on { return w & 0x7B }; return w | 4`,
    `if on { w |= 4; return w }; return w &^ 4`,
    `if on { w |= 4 } else { return w &^ 4 }`,
    `if on { w |= 4; return w }; if c { w = 0; return w }; w = 0`,
    `if c { return 0 }; if on { return w | 4 }; return w & 3`,
    `if on { out <- w | 4 } else { out <- w &^ 4 }`,
    `if on { spare = w | 4 } else { spare = w &^ 4 }`,
    `if on { v := reg; v |= 4; reg = v } else { reg &^= 4 }`,
    `if on { reg |= 4; log(1) } else { reg &^= 4; log(0); reg &^= 1 }`,
    `switch n { case 0: w |= 4; break; case 1: w &^= 4; default: panic(n) }`,
    `return with(with(w, 4, on), 8, c)`,
  )
  expect in_body(body) == []
}

test "a flag is only switched if the other way decides its bit in the same word" {
  other = each("spare = w &^ 4", "m &^= 4", "log(w &^ 4)", "v := w; w &^= 4; w = v")
  expect in_body("if on \{ w |= 4; log(w) } else \{ {other} }")
    == ["w[2] and on are combined in bit 2"]
  expect in_body(`if on { reg |= 4 } else { return reg &^ 4 }`)
    == ["reg[2] and on are combined in bit 2"]
  expect in_body("if c \{ return {each("0", "m & 3", "w")} }; return 4 | w")
    == ["constant 1 and w[2] are combined in bit 2"]
}

test "only the bits that every way decides are excused, and only for a `|`" {
  expect in_body(`if on { w |= 6 } else { w &^= 4 }`) == ["w[1] and on are combined in bit 1"]
  expect in_body("if on \{ w {each("^", "+")}= 4 } else \{ w &^= 4 }")
    == ["w[2] and on are combined in bit 2"]
}

test "a branch around the flag's counts, but an earlier return or a caller's branch doesn't" {
  expect in_body("if c \{ {switched("reg")} }") == ["reg[2] and on are combined in bit 2"]
  expect in_body("if c \{ return 0 }; {switched("reg")}") == []
  expect in_body(`if c { fan(on) }`) == []
}

test "an input that doesn't fill the word is a field, unless it's put back where it was read" {
  start = each("v := m & 15", "v := narrow", "v := m<<4 | narrow", "m &= 15; v := m", "v := m / 3")
  expect in_body("{start}; {switched("v")}; w = v").size == 1
  expect in_body("{switched("narrow")}") == []
  expect in_body("v := reg&15 | m<<4; {switched("v")}; reg = v") == []
}

test "a flag doesn't replace itself" {
  expect in_body(`fan(on); fan(on)`) == []
  expect in_body(`fan(on); fan(c)`) == ["on and c are combined in bit 2"]
}

test "a call that may read the word frees an earlier flag's bit, but not a field's" {
  between =
    each("log(0)", "log(&reg)", "out <- reg", "if c \{ log(0) }", "log(0); reg &^= 16; log(1)")
  expect in_body("reg = reg&^7 | m&7; {between}; fan(on)").size == 1
  expect in_body("reg = reg&^3 | m&3; {between}; fan(on)") == []
  expect in_body("reg = m & 7; {between}; reg = spare; fan(on)") == []
  expect in_body(`locked(m); fan(on)`) == ["reg[2] and on are combined in bit 2"]
  expect in_body("reg = m & 7; again: fan(on); if c \{ goto again }").size == 1

  earlier = each("fan(c)", "if n > 0 \{ fan(c) }")
  expect in_body("{earlier}; log(&reg); fan(on)") == []
  expect in_body("{earlier}; log(0); fan(on)") == ["reg[2] and on are combined in bit 2"]
}

// Each has a flag named on.
fn any_loop(body: Str) -> Text {
  header = each(
    "for _, on := range many \{",
    "for _, on := range many[:n] \{",
    "for \{ on := <-out > 0; if c \{ break };",
    "for range 3 \{",
    "for range n \{",
  )
  "{header} {body} }"
}

test "a flag may be switched in a loop that sends the word on each pass" {
  word = each("w", "reg")
  pass = each(
    "{switched(word)}; out <- {word}",
    "out <- {word}; {switched(word)}",
    "if on \{ {word} |= 0x80 } else \{ {word} &= 0x7F }; out <- {word}",
    "if on \{ {word} |= 4; out <- {word} } else \{ {word} &^= 4; out <- {word} }",
    "{word} = with({word}, 4, on); spare = {word}",
  )
  expect in_body("{each("", "{word} = 0;")} {any_loop(pass)}") == []
}

test "a loop doesn't hide a field that's put in the flag's place, before it or in any pass" {
  word = each("w", "reg")
  field = each("{word} = (m&15) << 1", "{word} = {word}&0xF8 | m&7")
  flag = "if on \{ {word} |= 4 } else \{ {word} &= 3 }; out <- {word}"
  body = match each(0..3) {
    0 => "{field}; {any_loop(flag)}"
    1 => any_loop("{flag}; {field}; {each("", "log(0)")}")
    else => "{any_loop("_ = on; {field}")}; {flag}"
  }

  expect in_body(body).any(each => each.ends_with("combined in bit 2"))
}

test "a flag that's replaced before it's sent is lost" {
  expect in_body("for _, on := range many \{ {switched(each("w", "reg"))} }").size == 2
  expect in_body("for _, on := range many[:n] \{ if on \{ w |= 4 } else \{ w &= 3 } }").size == 1
  expect in_body("w = with(w, 4, c); out <- w; {switched("w")}; w = w&^7 | m&7")
    == ["on and m[2] are combined in bit 2"]
}

test "a flag may be switched in a map's element, and in a package that imports unsafe" {
  (start, word) = each(("", "regs[1]"), (`import "unsafe"; var _ unsafe.Pointer`, "reg"))
  (body, count) = each(
    (switched(word), 0),
    ("for \{ {switched(word)}; out <- {word} }", 0),
    ("{word} = {word}&^0xF0 | m<<4; {switched(word)}", 0),
    ("{word} = {word}&^7 | m&7; {switched(word)}", 1),
    ("m &= 7; {word} = m; {switched(word)}", 1),
    ("{switched(word)}; on = m > 9; {switched(word)}", 1),
  )
  code = "{start}\nvar reg uint8\nfunc f(regs map[int]uint8, m uint8, on bool, out chan uint8) \{ {body} }"
  expect collisions(code).size == count
}

test "a select, or a type switch with a default, always takes one of its ways" {
  expect in_body(`select { case <-out: w |= 4; case out <- 0: w &^= 4 }`) == []
  expect in_body(`switch any(n).(type) { default: w &^= 4; case int: w |= 4 }`) == []
  expect in_body(`switch any(n).(type) { case bool: w &^= 4; case int: w |= 4 }`).size == 1

  command = "case v := <-out: on = v > 0; {switched("reg")}; out <- reg"
  expect in_body("for \{ select \{ {command}; case <-out: return 0 } }") == []
}

test "a select whose clauses all return doesn't hide the branch beside it" {
  clauses = "select \{ case <-out: reg &^= 4; return 0; case out <- 0: reg |= 4; return 0 }"
  expect in_body("if on \{ {clauses} } else \{ reg &^= 4 }") == []
  expect in_body("if on \{ {clauses} } else \{ reg &^= 1 }").size == 1
}

test "a field that an earlier pass left in memory collides, though the loop ends by a break" {
  passes = "for \{ if n > 3 \{ break }; n++; reg = m >> 6 << 1; log(0) }"
  expect in_body("{passes}; {switched("reg")}") == ["reg[2] and on are combined in bit 2"]
}

test "a flag that a select returns from each clause is no collision" {
  clauses = "select \{ case <-out: return w | 4; case out <- 0: return w &^ 4 }"
  expect in_body("if on \{ {clauses} } else \{ w &^= 4 }") == []
}

test "a statement that has to take one of its clauses has the collisions of an if and its else" {
  word = each("w", "reg")
  actions = [
    "{word} |= 4",
    "{word} &^= 4",
    "return {word} | 4",
    "return {word} &^ 4",
    "return {word}",
  ]
  (first, second) = (actions[each(0..5)], actions[each(0..5)])
  clauses = each(
    "select \{ case <-out: {first}; default: {second} }",
    "switch any(n).(type) \{ default: {first}; case int: {second} }",
  )
  around = each("%", "if on \{ % } else \{ {word} &^= 4 }")
  counts = [clauses, "if c \{ {first} } else \{ {second} }"].map(choice => {
    in_body(around.replace("%", choice)).size
  })

  expect counts[0] == counts[1]
}
