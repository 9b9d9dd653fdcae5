// Words that are changed under two names.
import ../testing/go_code { collisions, findings, unfollowed }

fn program(body: Str) -> Text {
  """
    type reg struct\{ w, x uint8 }
    type dev struct \{ a, b reg; all [4]reg; cur *reg; raw []uint8; regs map[int]uint8; port *port }
    type port struct\{ baud int }
    var only reg
    var log func(any)
    func find() *reg \{ return &only }
    func open(p *port) *dev \{ return &dev\{port: p} }
    func (d *dev) unit(i int) *reg \{ return &d.all[i] }
    func put(to *uint8, v, mask uint8, at int) \{ *to = *to&^(mask<<at) | (v&mask)<<at }
    func f(r, s *reg, d *dev, gain, mode uint8, i int, c bool) \{ {body} }
    """
}

fn is_clean(code: Str) -> Bool { unfollowed(code) is none and collisions(code).is_empty() }

test "a field that's replaced through a pointer to its word isn't passed off as clean" {
  expect not is_clean(program("r.w = r.w&^0xC0 | gain<<6; p := &r.w; *p = *p&^0x70 | mode&7<<4"))
}

// Code that makes a second name, and the two names.
const one_word: List<(Text, Text, Text)> = [
  ("p := &r.w", "r.w", "*p"),
  ("var w uint8; p := &w", "w", "*p"),
  ("q := r", "r.w", "q.w"),
  ("s = r", "r.w", "s.w"),
  ("q := r; p := &q.w", "r.w", "*p"),
  ("p, q := &r.w, &r.w", "*p", "*q"),
  ("q := &reg\{}; t := q", "q.w", "t.w"),
  ("q := &d.all[i]", "d.all[i].w", "q.w"),
  ("p := &r.x; if c \{ p = &r.w }", "r.w", "*p"),
  ("if c \{ r = &d.a \}; q := &d.a", "r.w", "q.w"),
  ("p := &r.x; for range i \{ p = &r.w }", "r.w", "*p"),
  ("p := &r.w; goto l; l:", "r.w", "*p"),
  ("list := d.raw", "d.raw[1]", "list[1]"),
  ("list := d.raw[1:]", "d.raw[1]", "list[0]"),
  ("list := d.all[:]", "d.all[1].w", "list[1].w"),
  ("regs := d.regs", "d.regs[1]", "regs[1]"),
  ("d.cur = &d.a", "d.a.w", "d.cur.w"),
  ("h := dev\{cur: r}", "r.w", "h.cur.w"),
  ("q := d.unit(i)", "d.all[0].w", "q.w"),
  ("q, t := d.unit(0), d.unit(i)", "q.w", "t.w"),
  ("q := find()", "only.w", "q.w"),
  ("var q *reg; for _, q = range []*reg\{r} \{}", "r.w", "q.w"),
]

// The same for names of two words.
const two_words: List<(Text, Text, Text)> = [
  ("", "r.w", "s.w"),
  ("p := &r.x", "r.w", "*p"),
  ("p, q := &r.w, &r.x", "*p", "*q"),
  ("p, q := &r.w, &s.w", "*p", "*q"),
  ("q := d", "d.a.w", "q.b.w"),
  ("q, t := &d.all[0], &d.all[1]", "q.w", "t.w"),
  ("p := &r.w; p = &r.x", "r.w", "*p"),
  ("q := r; r = s", "r.w", "q.w"),
  ("q := *r", "r.w", "q.w"),
  ("var q reg; for _, q = range d.all \{}", "d.all[0].w", "q.w"),
  ("list := d.raw", "d.raw[1]", "list[0]"),
  ("list := make([]uint8, len(d.raw))", "d.raw[1]", "list[1]"),
  ("q, t := open(d.port), open(d.port)", "q.a.w", "t.a.w"),
  ("list := d.all[1:]", "list[0].w", "list[1].w"),
]

fn field(word: Str, input: Str, at: Int) -> Text {
  if not word.contains("regs") and each(false, true) { return "put(&{word}, {input}, 3, {at})" }
  "{word} = {word}&^{3 << at} | ({input}&3)<<{at}"
}

// Puts gain in bits 7:6 by one of the names, and then does more to the word by the other.
fn by_both(names: (Text, Text, Text), between: Str, then: fn(Str) -> Text) -> Text {
  (first, second) = each((names.1, names.2), (names.2, names.1))
  program("{names.0}\n{field(first, "gain", 6)}; {between.replace("#", first)}; {then(second)}")
}

fn flag(word: Str) -> Text { "if c \{ {word} |= 0x40 } else \{ {word} &^= 0x40 }" }

test "a field that's replaced under any other name for its word is never passed off as clean" {
  names = one_word[each(0..one_word.size)]
  expect not is_clean(by_both(names, each("", "log(0)"), word => {
    if each(false, true) { flag(word) } else { field(word, "mode", 5) }
  }))
}

test "a second name is harmless if nothing is lost by it" {
  (between, input, at) = each(("", "mode", 4), ("", "gain", 6), ("log(#)", "mode", 5))
  names = one_word[each(0..one_word.size)]
  expect is_clean(by_both(names, between, word => field(word, input, at)))
}

test "names for two different words get no collision and no warning" {
  names = two_words[each(0..two_words.size)]
  expect is_clean(by_both(names, "", word => field(word, "mode", 5)))
}

test "a field stays in its word when the pointer that put it there moves on" {
  moved = each(
    "p := &r.w; {field("*p", "gain", 6)}; p = &r.x",
    "for range i \{ p := &r.w; *p = *p&^0xC0 | gain<<6 }",
  )
  expect not is_clean(program("{moved}; {field("r.w", "mode", 5)}"))
}

test "a loop may pack each of several words through one pointer" {
  header = each(
    "for n := range d.all \{ q := &d.all[n]",
    "for n := range 4 \{ q := d.unit(n)",
    "for n, q := range [2]*reg\{r, s} \{",
  )
  expect is_clean(program("{header}\nq.w = q.w&^7 | d.raw[n]&7 }"))
}

test "a word may be read by any of its names" {
  (start, word, given) = each(
    ("p := &r.w", "*p", "r"),
    ("p := &r.w", "r.w", "p"),
    ("list := []uint8\{1}", "list[0]", "list"),
  )
  body = "{start}; {field(word, "gain", 6)}; log({given}); {field(word, "mode", 5)}"
  expect is_clean(program(body))
}
