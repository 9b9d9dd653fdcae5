// Words that are built by the package's own functions and methods.
import ../testing/go_code { findings, unfollowed, words }

// What the caller and its setter call the word, and how the setter is declared and called. The two
// names are equally long, since the length of a description decides whether it's shortened.
table Home | word: Str | inner: Str | declaration: Str      | call: Str {
  global   | "status"  | "status"   | "set#("               | "set#("
  receiver | "s.w"     | "r.w"      | "(r *box) set#("      | "s.set#("
  nested   | "o.in.w"  | "self.w"   | "(self *box) set#("   | "o.in.set#("
  embedded | "o.w"     | "r.w"      | "(r *box) set#("      | "o.set#("
  address  | "s.w"     | "*to"      | "set#(to *uint8, "    | "set#(&s.w, "
  element  | "list[2]" | "rest[1]"  | "set#(rest []uint8, " | "set#(list[1:], "
  local    | "own"     | "*to"      | "set#(to *uint8, "    | "set#(&own, "
}

type Width = Int where 1 <= it <= 4
type Offset = Int where 0 <= it <= 6
type Action = join(Width, Offset) | replace(Width, Offset) | raise(Offset) | reset | send | log
type Depth = written_out | in_setter | in_setter_of_setter
data Step { action: Action, is_conditional: Bool, depth: Depth }
type Steps = List<Step> where it.size <= 4

fn statement(action: Action, word: Str, input: Str) -> Text {
  match action {
    :join(width, offset) => "{word} |= ({input}&{(1 << width) - 1})<<{offset}"
    :replace(width, offset) => {
      ones = (1 << width) - 1
      "{word} = {word}&^{(ones << offset) & 0xFF} | ({input}&{ones})<<{offset}"
    }
    :raise(offset) => "{word} |= {1 << offset}"
    :reset => "{word} = 0"
    :send => "out <- {word}"
    :log => "log()"
  }
}

fn program(home: Home, steps: Steps, has_setters: Bool) -> Text {
  var setters = "", body = ""
  for i, step in steps {
    var line = statement(step.action, home.word, "v{i}")
    if has_setters and step.depth is not :written_out {
      // The count makes it a setter, whatever else it does.
      inside = statement(step.action, home.inner, "v{i}")
      setters.add(
        "func {home.declaration.replace("#", "{i}")}v{i} uint8) \{ calls = 1; {inside} }\n"
      )
      line = "{home.call.replace("#", "{i}")}v{i})"
      if step.depth is :in_setter_of_setter {
        onward = home.call.replace("#", "{i}").replace("&own", "w")
        setters.add(
          "func via{i}(s *box, o *outer, list []uint8, w *uint8, v{i} uint8) \{ {onward}v{i}) }\n"
        )
        line = "via{i}(s, o, list, {if home is :local { "&own" } else { "nil" }}, v{i})"
      }
    }

    body.add(if step.is_conditional { "if c{i} \{ {line} }\n" } else { "{line}\n" })
  }

  """
    type box struct\{ w uint8 }
    type outer struct\{ box; in *box }
    var status uint8
    var calls int
    var out chan uint8
    var log func()
    {setters}
    func f(s *box, o *outer, list []uint8, v0, v1, v2, v3 uint8, c0, c1, c2, c3 bool) uint8 \{
      var own uint8
      {body}
      return own
    }
    """
}

// Bits with a long description are named after their code, which has the setter's name for the
// word.
fn in_callers_words(home: Home, lines: [Text]) -> List<Text> {
  lines.map(line => {
    line.replace("{home.inner} |=", "{home.word} |=").replace("{home.inner}&^", "{home.word}&^")
  })
}

// A setter's masks are checked when it's traced alone.
fn collisions_and_cuts(code: Str) -> List<Text> {
  findings(code).filter(each => not each.starts_with("mask"))
}

test "a caller gets what it would with its setters written out" (home: Home, steps: Steps) {
  called = program(home, steps, has_setters: true)
  written = program(home, steps, has_setters: false)
  expect unfollowed(called) is none
  expect in_callers_words(home, words(called)) == words(written)
  expect in_callers_words(home, collisions_and_cuts(called)).sorted()
    == collisions_and_cuts(written).sorted()
}

test "a setter's result is followed, unless its width is declared" {
  code = `
    var count, adc uint8
    func read() uint8 { count = 2; return adc >> 1 }
    `
  caller = "func f() uint8 \{ temp := read(); return temp }"
  expect words("{code}\n{caller}") == ["result = 7 always 0, 6:0 adc[7:1]"]
  expect words("{code}\n//bits:width {each("temp", "read()")}=3\n{caller}")
    == ["result = 7:3 always 0, 2:0 temp[2:0]"]
}

test "a setter reads with its caller's declared widths and with its own, which don't leak" {
  code = `
    var status, mode, gain uint8

    //bits:width gain=2
    func pack() { status = gain<<6 | mode }

    //bits:width mode=3
    func f(on bool) uint8 { status = 0; if on { pack() }; return gain }
    `
  expect findings(code) == []
  expect words(code).has("result = 7:0 gain[7:0]")
}

test "a width isn't applied to a global that a parameter hides, or that a setter has changed" {
  code = `
    var status, mode uint8
    func pack() { status = mode >> 1 }
    func grow() { mode <<= 4 }

    //bits:width mode=3
    func hides(mode uint8) { pack() }

    //bits:width mode=3
    func f(log func()) uint8 { grow(); log(); return mode }
    `
  expect words(code, "hides") == ["stored in status = 7 always 0, 6:0 (global mode)[7:1]"]
  expect words(code).last() == "result = 7:0 mode[7:0]"
}

test "each word that a setter sends is drawn, in order" {
  code = `
    var status uint8
    var out chan uint8
    func put(v uint8) { status = 0; out <- v << 4 >> 4 }
    func both(a, b uint8) {
      put(a & 15)
      put(b & 15)
    }
    func f(a, b uint8) { both(a, b) }
    `
  expect words(code) == [
    "value sent on out = 7:4 always 0, 3:0 a[3:0]",
    "value sent on out = 7:4 always 0, 3:0 b[3:0]",
  ]
}

test "nothing is taken for granted after a setter that may recover from a panic" {
  code = `
    var status uint8
    var rescue func()
    func set(v uint8) uint8 { defer rescue(); if v > 3 { panic(v) }; status = v << 4; return 1 }
    func f(v uint8) (uint8, uint8, uint8) { return set(v), v, status }
    `
  expect words(code) == [
    "stored in status = 7:6 always 0, 5:4 v[1:0], 3:0 always 0",
    "result 1 = 7:0 set(v)[7:0]",
    "result 2 = 7:0 v[7:0]",
    "result 3 = 7:0 status[7:0]",
  ]
}

const devices = `
  type reg struct{ w uint8 }
  func (r *reg) set(v uint8) { r.w = r.w&^15 | v&15 }
  type status uint8
  func (s *status) set(v uint8) { *s = *s&^15 | status(v&15) }
  func put(list []uint8, i int, v uint8) { list[i] = list[i]&^15 | v&15 }
  type hides struct{ reg; w uint8 }
  type handle struct{ r *reg }
  func (h handle) set(v uint8) { h.r.set(v) }
  type board struct { status; inner reg; r *reg; all [4]reg; raw [4]uint8; h handle }
  var global *reg
  var read func() uint8
  `

test "a setter's word has its caller's name, however it's passed" {
  (call, label) = each(
    ("x.inner.set(", "x.inner.w"),
    ("(&x.inner).set(", "x.inner.w"),
    ("(*reg).set(x.r, ", "x.r.w"),
    ("x.all[n].set(", "x.all[n].w"),
    ("x.set(", "x.status"),
    ("(*status)(&x.raw[1]).set(", "x.raw[1]"),
    ("put(x.raw[:], n, ", "x.raw[n]"),
    ("put(x.raw[n:], 1, ", "x.raw[n:][1]"),
    ("x.h.set(", "x.h.r.w"),
    ("y.set(", "y.reg.w"),
    ("global.set(", "global.w"),
  )
  code = "{devices}\nfunc f(x *board, y hides, n int, a, b uint8) \{ {call}a); {call}b) }"
  expect words(code) == ["stored in {label} = 7:4 {label}[7:4], 3:0 b[3:0]"]
  expect findings(code)
    == ["collision: a[3:0] and b[3:0] are combined in bits 3:0", "cut off: no word gets a[7:0]"]
}

test "a call among a setter's arguments doesn't hide a collision" {
  expect findings("{devices}\nfunc f(b uint8) \{ global.set(read()); global.set(b) }")
    .has("collision: read()[3:0] and b[3:0] are combined in bits 3:0")
}

test "a setter's store isn't taken for granted where two pointers may lead to one word" {
  code = `
    type reg struct{ w uint8 }
    var global, other *reg
    func both(p, q *reg) uint8 { p.w = 1; q.w = 2; return p.w }
    func (r *reg) leave() { global = other; r.w = 1 }
    func copied(r reg, p *reg) uint8 { p.w = 1; return r.w }
    `
  caller = "func f(p, q *reg) uint8"
  expect words("{code}\n{caller} \{ return both(p, p) }")
    == ["result = 7:2 always 0, 1 always 1, 0 always 0"]
  expect words("{code}\n{caller} \{ return both(p, q) }") == ["result = 7:0 p.w[7:0]"]
  expect words("{code}\n{caller} \{ global.leave(); return global.w }")
    == ["result = 7:0 global.w[7:0]"]
  expect words("{code}\n{caller} \{ return copied(*p, p) }") == ["result = 7:0 r.w[7:0]"]
}

test "a struct that's passed by value has its caller's names and widths" {
  code = `
    type reading struct{ mode, gain uint8 }
    func pack(w *uint8, r reading) { *w = r.gain<<3 | r.mode }

    //bits:width now.mode=3 now.gain=2
    func f(s *struct{ w uint8 }, now reading) { pack(&s.w, now) }
    `
  expect words(code) == ["stored in s.w = 7:5 always 0, 4:3 now.gain[1:0], 2:0 now.mode[2:0]"]
}

test "a variable has what its own method stores in it" {
  code = `
    type word uint8
    func (w *word) set() { *w = 1 }
    func f() word { var w word; w.set(); return w }
    `
  expect words(code) == ["result = 7:1 always 0, 0 always 1"]
}

test "a helper that only reads sees what has been stored" {
  code = `
    type reg struct{ bits uint8 }
    func (r *reg) get() uint8 { return r.bits }
    func (r *reg) set(v uint8) { r.bits = v }
    func (r *reg) replace(v, mask uint8, at int) { r.set(r.get()&^(mask<<at) | (v&mask)<<at) }
    func f(x *struct{ ctl reg }, mode, gain uint8) {
      x.ctl.set(0)
      x.ctl.replace(gain, 3, 6)
      x.ctl.replace(mode, 7, 4)
    }
    `
  expect words(code) == ["stored in x.ctl.bits = 7 gain[1], 6:4 mode[2:0], 3:0 always 0"]
  expect findings(code) == ["collision: gain[0] and mode[2] are combined in bit 6"]
}

const lenders = `
  var kept *uint8
  func set(w *uint8, v uint8) { *w |= v }
  func both(p, q *uint8) { *p = 1; *q = 2 }
  func keep(w *uint8) { *w = 1; kept = w }
  func next(w *uint8) uint8 { *w = 2; return 0 }
  func count(w *uint8, n int) { for range n { *w = 2 } }
  `

test "a local that's only lent to setters is as safe from other calls as any" {
  code = """
    {lenders}
    //bits:width read()=4
    func f(read func() uint8) (w uint8) \{ set(&w, 0x80); set(&w, read()); return }
    """
  expect words(code) == ["result w = 7 always 1, 6:4 always 0, 3:0 read()[3:0]"]
  expect words("{lenders}\nfunc f() (w uint8) \{ both(&w, &w); return }")
    == ["result w = 7:2 always 0, 1 always 1, 0 always 0"]
}

test "a lent local isn't taken as fixed if it may have changed unseen" {
  body = each(
    "keep(&w); log()",
    "w = 1; w = w | next(&w)",
    "w = 1; count(&w, n)",
    "w = 1; for range n \{ next(&w) }",
  )
  code = "{lenders}\nfunc f(n int, log func()) (w uint8) \{ {body}; return }"
  expect words(code).last() is some(word)
    and word.starts_with("result w = 7:0 ")
    and not word.contains("always")
}

test "setters may be chained" {
  code = `
    type reg struct{ w uint8 }
    func (r *reg) gain(v uint8) *reg { r.w = r.w&^0xC0 | (v&3)<<6; return r }
    func (r *reg) mode(v uint8) *reg { r.w = r.w&^0x70 | (v&7)<<4; return r }
    func (r *reg) word() uint8 { return r.w }
    func f(g, m uint8) uint8 { var x reg; return x.gain(g).mode(m).word() }
    `
  layout = "7 g[1], 6:4 m[2:0], 3:0 always 0"
  expect words(code) == ["stored in x.w = {layout}", "result = {layout}"]
  expect findings(code) == ["collision: g[0] and m[2] are combined in bit 6"]
}

test "a flag collides though its setter returns early when it's off" {
  code = `
    var status uint8
    func set(on bool) { status &^= 4; if !on { return }; status |= 4 }
    `
  caller = "func f(hot, low bool) \{ status = 1; set(hot);"
  expect findings("{code}\n{caller} set(low) }") == ["collision: hot and low are combined in bit 2"]
  expect findings("{code}\n{caller} set(hot) }") == []
}

test "a setter's element isn't taken for the caller's, once the slice may begin elsewhere" {
  moved = `
    type box struct{ row []uint8 }
    func set(b *box, s []uint8) { b.row = b.row[1:]; b.row[0] = 1; s[1] = 7 }
    func f(b *box) uint8 { set(b, b.row); return b.row[0] }
    `
  expect words(moved) == ["result = 7:0 b.row[0][7:0]"]

  offset = `
    func set(s []uint8, i int) { s[i] = 7 }
    func f(row []uint8, i int) uint8 { row[i] = 1; set(row[1:], i); return row[i] }
    `
  expect words(offset) == ["result = 7:0 row[i][7:0]"]
}

test "of a setter's width and its caller's for one input, the later wins" {
  setter = "//bits:width r.g=4\nfunc set(r *box) \{ status = r.g << 1 }"
  caller = "//bits:width r.g=2\nfunc f(r *box) \{ set(r) }"
  start = "var status uint8\ntype box struct\{ g uint8 }"
  expect words("{start}\n{setter}\n{caller}")
    == ["stored in status = 7:3 always 0, 2:1 r.g[1:0], 0 always 0"]
  expect words("{start}\n{caller}\n{setter}")
    == ["stored in status = 7:5 always 0, 4:1 r.g[3:0], 0 always 0"]
}

test "a setter's width isn't applied to a variable of its own that it has changed" {
  code = `
    var status uint8
    var scan func()

    //bits:width t.g=2
    func set() { var t struct{ g uint8 }; t.g = 255; scan(); status = t.g << 1 }

    func f() { set() }
    `
  expect words(code) == ["stored in status = 7:1 t.g[6:0], 0 always 0"]
}

test "a local that's lent to a setter which can't be traced isn't known afterwards" {
  code = `
    import "example.com/pins"
    func set(w *uint8) { _ = pins.Mask | 1; *w |= 4 }
    func f() uint8 { var w uint8; set(&w); return w }
    `
  expect words(code) == ["result = 7:0 unknown: w"]
  expect unfollowed(code) == "set(&w)"
}

test "a helper's helper sees what has been stored too" {
  code = `
    type box struct{ g uint8 }
    func inner(r *box) uint8 { return r.g }
    func outer(r *box) uint8 { return inner(r) }
    func f(r *box) uint8 { r.g = 5; return outer(r) }
    `
  expect words(code) == ["result = 7:3 always 0, 2 always 1, 1 always 0, 0 always 1"]
}

test "two parts of a slice that are passed as arrays aren't taken for one" {
  code = `
    func set(p *[2]uint8) { (*p)[0] = 1 }
    func get(p *[2]uint8) uint8 { return (*p)[0] }
    func f(s []uint8) uint8 { set((*[2]uint8)(s[0:])); return get((*[2]uint8)(s[2:])) }
    `
  expect words(code) == ["result = 7:0 s[2][7:0]"]
}

// A way to pass the elements of `all` from index # on, and to reach the second of them.
table Window | parameter: Str | argument: Str          | element: Str {
  slice      | "[]uint8"      | "all[#:]"              | "p[1]"
  pointer    | "*[2]uint8"    | "(*[2]uint8)(all[#:])" | "p[1]"
  followed   | "*[2]uint8"    | "(*[2]uint8)(all[#:])" | "(*p)[1]"
}

test "an element has what's stored through any window onto it, and through no other" {
  (setter, getter) = (each(Window.all), each(Window.all))
  (stored_at, read_at) = (each(0, 2), each(0, 2))
  found = words("""
    func set(p {setter.parameter}) \{ {setter.element} = 1 }
    func get(p {getter.parameter}) uint8 \{ return {getter.element} }
    func f(all {each("[]uint8", "[4]uint8", "*[4]uint8")}) uint8 \{
      set({setter.argument.replace("#", "{stored_at}")})
      return get({getter.argument.replace("#", "{read_at}")})
    }
    """)
  is_stored = stored_at == read_at
  expect found == [
    if is_stored {
      "result = 7:1 always 0, 0 always 1"
    } else {
      "result = 7:0 all[{read_at + 1}][7:0]"
    },
  ]
}
