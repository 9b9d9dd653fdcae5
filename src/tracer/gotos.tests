// What's known where a goto lands, and the fields that get to the code that replaces them that way.
import ../testing/go_code { collisions, findings, unfollowed, words }
import ../testing/updates { Update, statement }

fn program(body: Str) -> Text {
  """
    var reg uint8
    var out chan uint8
    func f(w, gain, mode, v0, v1, v2 uint8, c bool, ok func() bool) uint8 \{ {body}; return w }
    """
}

test "a local's bits are unknown where a goto lands" {
  code = `
    func f(n int) uint8 {
      w := uint8(1)
    again:
      if n == 0 { return w & 3 }
      w, n = 2, n-1
      goto again
    }
    `
  expect words(code) == ["result = 7:2 always 0, 1:0 unknown: w[1:0]"]
}

test "a field isn't lost track of where a goto lands" {
  body = "w = 0; w |= gain<<6; retry: if !ok() \{ goto retry }; w = w&^0x70 | mode&7<<4"
  expect findings(program(body)).has("collision: gain[0] and mode[2] are combined in bit 6")
}

// The bits aren't known where a goto lands, so any other update may collide with them there.
type FieldOrSend = Update where it is :replace(_) | :send

// The same code with a goto and without one. A, B and C stand for statements.
table Detour | by_goto: Str                                         | plain: Str {
  retry      | "A; l: B; if ok() \{ goto l }; C"                    | "A; for \{ B; if !ok() \{ break } }; C"
  skip       | "A; if c \{ goto l }; B; l: C"                       | "A; if !c \{ B }; C"
  only_by    | "if c \{ A; goto l }; B; return w; l: C"             | "if c \{ A; C } else \{ B }"
  back       | "A; l: if ok() \{ B; goto l }; C"                    | "A; for ok() \{ B }; C"
  upward     | "A; goto m; l: C; return w; m: B; goto l"            | "A; B; C"
  twice      | "goto n; l: C; return w; m: B; goto l; n: A; goto m" | "A; B; C"
}

fn has_collision(code: Str) -> Bool {
  expect unfollowed(code) is none
  not collisions(code).is_empty()
}

test "code with a goto has a collision just if the same code without one has" (
  detour: Detour,
  updates: [FieldOrSend?; 3],
  is_stored: Bool,
  is_in_setter: Bool,
) {
  word = if is_stored { "reg" } else { "w" }
  found = [detour.by_goto, detour.plain].map(shape => {
    var body = copy shape
    for i, mark in ["A", "B", "C"] {
      body = body.replace(mark, updates[i].map(update => statement(update, word, i)) else "")
    }

    has_collision(if is_in_setter { in_setter(body) } else { program(body) })
  })

  expect found[0] == found[1]
}

// Its caller has put a field in bit 0 of both words.
fn in_setter(body: Str) -> Text {
  setter = program("calls = 1; {body}").replace("func f(", "func set(")
  """
    var calls int
    {setter}
    func f(w, m, v0, v1, v2 uint8, c bool, ok func() bool) \{
      reg = reg&^1 | m&1
      set(w&^1 | m>>1&1, 0, 0, v0, v1, v2, c, ok)
    }
    """
}

test "a goto that only refreshes a field leaves its diagram as it was, and gets no finding" {
  put = "w = w&^0x70 | (mode&7)<<4"
  code = program("{each("", "{put};")} again: {put}; if !ok() \{ goto again }")
  expect words(code) == ["result = 7 unknown: w[7], 6:4 unknown: mode[2:0], 3:0 unknown: w[3:0]"]
  expect findings(code) == [] and unfollowed(code) is none
}

test "a flag doesn't replace itself by way of a goto" {
  flag = each("if c \{ reg |= 4 } else \{ reg &^= 4 }", "if c \{ reg = reg&^4 | 4 }")
  expect not has_collision(program("again: {flag}; if !ok() \{ goto again }"))
}

test "a function isn't fully traced if it's too long to follow a goto back" {
  busy = "for range 60 \{ for range 60 \{ for range 60 \{ v0++ } } }"
  expect unfollowed(program("again: {busy}; w = w&^7 | mode&7; if ok() \{ goto again }"))
    == "goto again"
}
