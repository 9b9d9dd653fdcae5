// Flags that are switched on or off, from Go source to findings.
import ./traces { findings }

fn collisions(code: Str) -> List<Text> {
  findings(code).filter_map(each => each.strip_prefix("collision: ").map(rest => copy rest))
}

table Home  | word: Str | start: Str {
  parameter | "old"     | ""
  copied    | "w"       | "w := old"
  global    | "status"  | ""
  field     | "s.w"     | ""
  pointee   | "*p"      | ""
}

// What's done to the word before the flag in bit 2 is switched. # stands for the word.
table Earlier    | code: Str                            | takes_the_bit: Bool {
  nothing        | ""                                   | false
  field_beside   | "# = #&^0xF0 | m<<4"                 | false
  picked         | "# &= 0x3F"                          | false
  flag_beside    | "if d \{ # |= 8 } else \{ # &^= 8 }" | false
  joined_field   | "# = #&^7 | m&7"                     | true
  assigned_field | "# = m & 7"                          | true
  shifted_field  | "# = (m&15) << 1"                    | true
  field_on_a_way | "if d \{ # = #&^7 | m&7 }"           | true
  flag           | "if d \{ # |= 4 } else \{ # &^= 4 }" | true
}

// What one way through the branches does.
table Action | code: Str                   | decides_the_bit: Bool {
  set        | "# |= 4"                    | true
  set_first  | "# = 4 | #"                 | true
  clear      | "# &^= 4"                   | true
  pick       | "# &= 3"                    | true
  reset      | "# = 0"                     | true
  either     | "# &^= 4; if e \{ # |= 4 }" | true
  leave      | "_ = #"                     | false
  other_bit  | "# &^= 2"                   | false
  sometimes  | "if e \{ # &^= 4 }"         | false
  refill     | "# = #&^4 | n&4"            | false
}

type Form = chain | switch | early_returns
type Depth = written_out | ways_in_helpers | all_in_helper | ways_in_setters | all_in_setter
type Actions = List<Action> where it.size <= 2

// `ways` has the code of each way, and `exit` leaves the function.
fn branches(form: Form, ways: [Text], exit: Str) -> Text {
  var code = if form is :switch { "switch \{\n" } else { "" }
  for i, way in ways[..ways.size - 1] {
    code.add(match form {
      :chain => "if c{i} \{ {way} } else "
      :switch => "case c{i}: {way}\n"
      :early_returns => "if c{i} \{ {way}; {exit} }\n"
    })
  }

  last = ways[ways.size - 1]
  code + if form is :switch { "default: {last} }" } else { "\{ {last} }" }
}

const inputs = "n uint8, c0, c1, c2, c3, c4, e bool"
const arguments = "n, c0, c1, c2, c3, c4, e"

// Returns the code that switches the flag, and the functions that it calls.
fn switching(word: Str, actions: [Action], form: Form, depth: Depth) -> (Text, Text) {
  codes = actions.map(action => "{action.code}")
  is_helper = depth is :ways_in_helpers | :all_in_helper
  exit = if is_helper { "return x" } else { "return" }
  bodies: List<Text> = if depth is :all_in_helper | :all_in_setter {
    [branches(form, codes, exit)]
  } else {
    codes
  }

  var calls = List<Text>(), callees = ""
  for i, body in bodies {
    if is_helper {
      callees.add("func h{i}(x uint8, {inputs}) uint8 \{ {body.replace("#", "x")}; return x }\n")
      calls.push("# = h{i}(#, {arguments})")
    } else {
      // The count makes it a setter, whatever else it does.
      callees.add("func h{i}(x *uint8, {inputs}) \{ calls = 1; {body.replace("#", "*x")} }\n")
      calls.push("h{i}(&#, {arguments})")
    }
  }

  code = match depth {
    :written_out => branches(form, codes, "return #")
    :ways_in_helpers | :ways_in_setters => branches(form, calls, "return #")
    :all_in_helper | :all_in_setter => calls[0]
  }

  (code.replace("#", word), callees)
}

// One way that isn't the last sets the flag, and the others do anything.
test "a flag collides just if a field has its bit, or some way leaves that bit undecided" (
  home: Home,
  earlier: Earlier,
  before: Actions,
  after: Actions,
  last: Action,
  form: Form,
  depth: Depth,
) {
  actions = before + [Action.set] + after + [last]
  (code, callees) = switching(home.word, actions, form, depth)
  found = collisions("""
    var status uint8
    var calls int
    {callees}
    func f(old, m uint8, s *struct\{ w uint8 }, p *uint8, d bool, {inputs}) uint8 \{
      {home.start}
      {earlier.code.replace("#", home.word)}
      {code}
      return {home.word}
    }
    """)
  is_harmless = not earlier.takes_the_bit and actions.all(action => action.decides_the_bit)
  expect found.is_empty() == is_harmless
}
