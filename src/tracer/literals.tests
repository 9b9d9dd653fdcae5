// Words that begin in a literal.
import ../testing/go_code { collisions, findings, layout_of, unfollowed, words }
import ../testing/updates { Update, Wording, put, statement }

fn program(body: Str) -> Text {
  """
    import "example.com/hw"
    type frame struct\{ id int; w uint8 }
    type packet struct \{ frame; name string; raw []uint8; all [4]frame; next *frame }
    {put}
    func (p *packet) start(w uint8) \{ *p = packet\{frame: frame\{w: w}} }
    var last *frame
    func f(p *packet, q *frame, out []uint8, i int, g, v0, v1, v2 uint8, c, c0, c1, c2 bool) (made []uint8) \{
      {body}
      return
    }
    """
}

// Code that begins a word with the value #, and the word.
table Start | code: Str                                        | word: Str {
  slice     | "b := []uint8\{0xA5, #}"                         | "b[1]"
  array     | "b := [...]uint8\{2: 7, #}"                      | "b[3]"
  declared  | "var b = [4]uint8\{#}"                           | "b[0]"
  record    | "r := frame\{id: 1, w: #}"                       | "r.w"
  in_order  | "r := &frame\{1, #}"                             | "r.w"
  pointed   | "b := &[]uint8\{#}"                              | "(*b)[0]"
  promoted  | "r := packet\{name: \"x\", frame: frame\{w: #}}" | "r.w"
  nested    | "r := &packet\{all: [4]frame\{2: \{w: #}}}"      | "r.all[2].w"
  behind    | "r := packet\{raw: out, next: &frame\{w: #}}"    | "r.next.w"
  elided    | "b := []*frame\{\{}, \{w: #}}"                   | "b[1].w"
  mapped    | "m := map[string]uint8\{\"a\": 1, \"b\": #}"     | "m[\"b\"]"
  paired    | "n, b := 2, []uint8\{1, #}; _ = n"               | "b[1]"
  after     | "out[0] = 1; b := []uint8\{1, #}"                | "b[1]"
  before    | "b := []uint8\{1, #}; other := &packet\{next: q}; _ = other" | "b[1]"
  result    | "made = []uint8\{0xA5, #}"                       | "made[1]"
  again     | "out = []uint8\{out[1], #}"                      | "out[1]"
  global    | "last = &frame\{w: #}"                           | "last.w"
  field     | "p.raw = []uint8\{1, #}"                         | "p.raw[1]"
  element   | "p.all[i&3] = frame\{w: #}"                      | "p.all[i&3].w"
  whole     | "*q = frame\{w: #}"                              | "q.w"
  by_setter | "p.start(#)"                                     | "p.w"
  chosen    | "if c \{ made = []uint8\{1, #} } else \{ made = []uint8\{2, #} }" | "made[1]"
}

table First | code: Str {
  zero      | "0"
  constant  | "0x41"
  field     | "1 | (g&3)<<6"
  assigned  | "(g&3)<<6"
  two       | "g&3 | (v0&3)<<4"
}

type Updates = List<Update> where it.size <= 3

fn fully_traced_collisions(body: Str) -> List<Text> {
  expect unfollowed(program(body)) is none
  collisions(program(body))
}

test "a literal's word collides just as one that's assigned does" (
  start: Start,
  first: First,
  updates: Updates,
) {
  wording = Wording { send: "hw.Send(#)", log: "hw.Wait()" }
  var rest = ""
  for n, update in updates {
    // A map's element has no address.
    if start is :mapped and update is :by_setter(_) { continue }
    rest.add("{statement(update, start.word, n, wording)}\n")
  }

  assigned = "{start.code.replace("#", "0")}; {start.word} = {first.code}"
  expect fully_traced_collisions("{start.code.replace("#", first.code)}; {start.word} |= 0; {rest}")
    == fully_traced_collisions("{assigned}; {start.word} |= 0; {rest}")
}

test "a field that a literal puts in a word is never replaced unseen" {
  start = each(Start.all)
  word = start.word
  between = each("", "hw.Wait()")
  body = "{start.code.replace("#", "1 | (g&3)<<6")}; {between}; {word} = {word}&^0x70 | (v0&7)<<4"
  expect fully_traced_collisions(body) == ["g[0] and v0[2] are combined in bit 6"]
}

test "what a literal leaves out is zero, and so is what's made afresh" {
  (start, word) = each(
    ("b := [4]uint8\{1}", "b[2]"),
    ("b := []frame\{\{w: 1}, \{id: 2}}", "b[1].w"),
    ("b := []frame\{\{id: 1}, \{id: 2}}", "b[i].w"),
    ("r := &packet\{name: \"x\", next: q}", "r.w"),
    ("r := packet\{raw: make([]uint8, 4), next: nil}", "r.raw[i]"),
    ("b := []uint8\{0, 0}", "b[i]"),
    ("b := []frame\{\{id: 1}, \{id: 2}}; b[0].w = 1", "b[1].w"),
    ("made = make([]uint8, 2)", "made[1]"),
    ("q = new(frame)", "q.w"),
    ("p.frame = frame\{}", "p.w"),
  )
  expect words(program("{start}; {word} |= (g&3)<<6"))
    == ["stored in {word} = 7:6 g[1:0], 5:0 always 0"]
}

test "what a literal is given from elsewhere isn't zero, nor is what may be one of its elements" {
  (start, word) = each(
    ("r := packet\{next: q}", "r.next.w"),
    ("r := packet\{frame: *q}", "r.w"),
    ("r := packet\{raw: out}", "r.raw[0]"),
    ("b := []frame\{\{}, *q}", "b[i].w"),
    ("b := []uint8\{0, 255}", "b[i]"),
    ("m := map[int]uint8\{i: 255}", "m[0]"),
    ("p.all[i] = frame\{}", "p.all[0].w"),
    ("p.frame = frame\{}", "p.all[0].w"),
    ("if c \{ out = []uint8\{0} }; hw.Wait()", "out[0]"),
    ("var r frame; r, r.w = frame\{}, 255", "r.w"),
    ("b := []uint8\{0}; r := packet\{raw: b}; r.raw[0] = 255", "b[0]"),
  )
  expect words(program("{start}; {word} |= (g&3)<<6")).last() is some(last)
    and last.ends_with("5:0 {word}[5:0]")
}

test "an element keeps its own diagram, and isn't drawn again until it's updated" {
  expect words(program("b := []uint8\{g&3, v0&7}; b[1] |= 8")) == [
    "element 0 = 7:2 always 0, 1:0 g[1:0]",
    "element 1 = 7:3 always 0, 2:0 v0[2:0]",
    "stored in b[1] = 7:4 always 0, 3 always 1, 2:0 v0[2:0]",
  ]
}

test "a field that begins in a helper's literal collides" {
  code = `
    func pack(g, m uint8) uint8 { b := [1]uint8{1 | (g&3)<<6}; return b[0]&^0x70 | (m&7)<<4 }
    func slot(n int) int { at := [...]int{4, 2, 0}; return at[n] }
    func f(b []uint8, n int, x, y uint8) { b[slot(n)] = 0; b[slot(n)] |= pack(x, y) }
    `
  expect findings(code) == ["collision: x[0] and y[2] are combined in bit 6"]
}

test "a constant that's joined to a word after its literal is a field of the layout" {
  start = each("d := &Dev\{id: 1}", "d := Dev\{w: 0}", "var d *Dev; d = new(Dev)")
  code = "type Dev struct\{ id int; w uint8 }\nfunc f() any \{ {start}; d.w |= 0x10; return d }"
  expect layout_of(code, "Dev.w") == ["7:5 always 0", "4 set (f)", "3:0 always 0"]
}

test "a field that comes by way of a literal is in the layout" {
  code = "var reg uint8\nfunc f(m uint8) \{ s := struct\{ w uint8 }\{m<<4}; reg = s.w }"
  expect layout_of(code) == ["7:4 m (f)", "3:0 always 0"]
}
