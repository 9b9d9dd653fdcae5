// Elements whose indexes are worked out, or are tested between two updates.
import ../testing/go_code { collisions, findings, unfollowed, words }
import ../testing/updates { Update, Wording, put, statement }

fn program(body: Str) -> Text {
  """
    import "example.com/hw"
    type dev struct\{ pos int; spare []uint8 }
    var places = map[int]int\{1: 2}
    var offsets [8]int
    func slot(n int) int \{ if n > 3 \{ return n*2 }; return n+1 }
    func (d *dev) after() int \{ if d.pos > 9 \{ return 0 }; return d.pos+1 }
    {put}
    func putAt(list []uint8, n int, v uint8, at int) \{ list[n] = list[n]&^(7<<at) | (v&7)<<at }
    func putFirst(list []uint8, v uint8, at int) \{ list[0] = list[0]&^(7<<at) | (v&7)<<at }
    func f(b, s []uint8, d *dev, name string, i, j int, u uint, v0, v1, v2, v3 uint8, c0, c1, c2, c3 bool) \{
      {body}
    }
    """
}

table Index | code: Str {
  plain     | "i"
  next      | "i+1"
  row       | "3*i"
  ring      | "i%8"
  half      | "i>>1"
  sum       | "2*(i-1)+1"
  unsigned  | "int(u/4)"
  inverted  | "^i"
  clamped   | "min(i, 7)"
  helper    | "slot(i)"
  method    | "d.after()"
  stored    | "d.pos+1"
  listed    | "offsets[i&7]+1"
  mapped    | "places[i]"
  last      | "len(b)-1"
  held      | "cap(d.spare)/2"
  named     | "len(name)+1"
}

// Tests of what the indexes are made of, before or around a statement, which is %.
table Check | code: Str {
  unchecked | "%"
  before    | "if i < 0 || u > 99 || d.pos < 0 \{ return }; %"
  around    | "if i >= 0 && u < 64 \{ % }"
  odd       | "if i&1 == 1 \{ % }"
}

// A setter is given either the element's address or its index.
data Step { update: Update, is_by_index: Bool, check: Check }
type Steps = List<Step> where it.size <= 4

// Where each collision is, and the lines that are drawn. Their names for the word differ.
fn outline(body: Str) -> List<Text> {
  code = program(body)
  expect unfollowed(code) is none
  collisions(code).filter_map(each => each.cut_text(" in bit").1.map(place => copy place))
    + ["{words(code).count(each => each.starts_with("stored"))} words"]
}

fn with_index(index: Str, steps: Steps) -> Text {
  var body = ""
  for n, step in steps {
    setter = if step.is_by_index { "putAt(b, {index}" } else { "put(&#" }
    wording = Wording { setter, send: "hw.Send(#)", log: "hw.Wait()" }
    body.add("{step.check.code.replace("%", statement(step.update, "b[{index}]", n, wording))}\n")
  }

  body
}

test "an index that's written the same way gets a plain index's answer" (
  index: Index,
  steps: Steps,
) {
  expect outline(with_index(index.code, steps)) == outline(with_index("j", steps))
}

const gain_meets_mode: List<Text> = ["collision: v0[0] and v1[2] are combined in bit 6"]

// Puts a field in bits 7:6 of one element, and then one in bits 6:4 of another.
fn both(first: Str, between: Str, second: Str) -> Text {
  "{first} = {first}&^0xC0 | (v0&3)<<6; {between}; {second} = {second}&^0x70 | (v1&7)<<4"
}

test "a slice that begins at an index that's written the same way gives a setter the same element" {
  index = each(Index.all).code
  between = each("", "if i < 0 \{ return }", "hw.Wait()")
  body = "putFirst(b[{index}:], v0, 6); {between}; putFirst(b[{index}:], v1, 4)"
  expect findings(program(body)).has(gain_meets_mode[0])
}

test "a variable that's never assigned again picks the same element where a goto lands" {
  element = "b[{each("i", "i+1", "k")}]"
  jump = each("goto on; on:", "again: if hw.IsBusy() \{ goto again }")
  expect findings(program("k := j/2; _ = k; {both(element, jump, element)}")) == gain_meets_mode
}

test "an index is the same element where a condition gives its very value" {
  gain = "b[i] = b[i]&^0xC0 | (v0&3)<<6"
  mode = "b[i] = b[i]&^0x70 | (v1&7)<<4"
  body = each(
    "if i == 3 \{ {gain} }; {mode}",
    "{gain}; if i == 3 \{ {mode} }",
    "switch i \{ case 1: {gain}; case 2: b[i] = 0 }; {mode}",
    "if i == 3 \{ putAt(b, i, v0&3, 6) }; put(&b[i], v1, 4)",
    "if i == 3 \{ {gain}; {mode.replace("[i]", "[3]")} }",
    "{gain.replace("[i]", "[3]")}; if i == 3 \{ {mode} }",
    "if i == 3 \{ {gain} }; {mode.replace("[i]", "[3]")}",
    "if i < 0 || i > 7 \{ return }; {gain}; {mode.replace("[i]", "[i&7]")}",
  )
  expect findings(program(body)) == gain_meets_mode
}

test "correct code isn't accused where an index is tested, or is written in two ways" {
  body = each(
    "b[i] = 0; if i == 3 \{ b[i] |= (v0&3)<<6 }; b[i] |= v1&7",
    "if i == 3 \{ b[i] = (v0&3)<<6 } else \{ b[i] = 0 }; b[i] |= v1&7",
    "if i == 3 \{ b[i] |= 4 } else \{ b[i] &^= 4 }",
    "if i < 0 \{ return }; b[2*i] = (v0&3)<<6; b[i<<1] |= v1&7",
    "k := i+1; b[k] = (v0&3)<<6; b[i+1] |= v1&7",
  )
  expect findings(program(body)) == []
}

test "a case's element keeps its own number and its own diagram" {
  expect words(program("switch i \{ case 1: b[i] = v0&3\ncase 2: b[i] = v1&7 }"))
    == ["stored in b[1] = 7:2 always 0, 1:0 v0[1:0]", "stored in b[2] = 7:3 always 0, 2:0 v1[2:0]"]
}

test "an index that differs, or whose values have changed, is another element" {
  (first, between, second) = each(
    ("b[i+1]", "", "b[i+2]"),
    ("b[i+1]", "", "b[j+1]"),
    ("b[i-1]", "", "b[1-i]"),
    ("b[min(i, 7)]", "", "b[max(i, 7)]"),
    ("b[len(s)]", "", "b[cap(s)]"),
    ("b[i+1]", "i++", "b[i+1]"),
    ("b[slot(i)]", "if c0 \{ i = j }", "b[slot(i)]"),
    ("b[places[i]]", "i++", "b[places[i]]"),
    ("b[d.pos+1]", "d.pos++", "b[d.pos+1]"),
    ("b[d.pos+1]", "p := &d.pos; *p = j; hw.Wait()", "b[d.pos+1]"),
    ("b[d.after()]", "d.pos++", "b[d.after()]"),
    ("b[len(s)]", "s = s[1:]", "b[len(s)]"),
    ("b[len(name)]", "name += \"x\"", "b[len(name)]"),
  )
  expect findings(program(both(first, between, second))) == []
}

test "setters that work out an index themselves share its element" {
  (index, second) = each(("c-1", "n-1"), ("len(d.regs)-1", "len(e.regs)-1"), ("d.at+1", "e.at+1"))
  code = """
    type dev struct\{ regs []uint8; at int }
    func (d *dev) gain(c int, v uint8) \{ d.regs[{index}] = d.regs[{index}]&^0xC0 | (v&3)<<6 }
    func (e *dev) mode(n int, v uint8) \{ e.regs[{second}] = e.regs[{second}]&^0x70 | (v&7)<<4 }
    func f(d *dev, ch int, v0, v1 uint8, log func(int)) \{
      d.gain(ch, v0); {each("", "if ch < 1 \{ return }", "log(ch)")}; d.mode(ch, v1)
    }
    """
  expect findings(code) == gain_meets_mode
}
