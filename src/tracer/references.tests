// Ties a setter's words to its caller's places.
import ../testing/go_code { findings, words }

const devices = `
  type reg struct{ w uint8 }
  func (r *reg) set(v uint8) { r.w = r.w&^15 | v&15 }
  type status uint8
  func (s *status) set(v uint8) { *s = *s&^15 | status(v&15) }
  func put(list []uint8, i int, v uint8) { list[i] = list[i]&^15 | v&15 }
  type hides struct{ reg; w uint8 }
  type handle struct{ r *reg }
  func (h handle) set(v uint8) { h.r.set(v) }
  type board struct { status; inner reg; r *reg; all [4]reg; raw [4]uint8; h handle }
  var global *reg
  var read func() uint8
  `

test "a setter's word has its caller's name, however it's passed" {
  (call, label) = each(
    ("x.inner.set(", "x.inner.w"),
    ("(&x.inner).set(", "x.inner.w"),
    ("(*reg).set(x.r, ", "x.r.w"),
    ("x.all[n].set(", "x.all[n].w"),
    ("x.set(", "x.status"),
    ("(*status)(&x.raw[1]).set(", "x.raw[1]"),
    ("put(x.raw[:], n, ", "x.raw[n]"),
    ("put(x.raw[n:], 1, ", "x.raw[n:][1]"),
    ("x.h.set(", "x.h.r.w"),
    ("y.set(", "y.reg.w"),
    ("global.set(", "global.w"),
  )
  code = "{devices}\nfunc f(x *board, y hides, n int, a, b uint8) \{ {call}a); {call}b) }"
  expect words(code) == ["stored in {label} = 7:4 {label}[7:4], 3:0 b[3:0]"]
  expect findings(code)
    == ["collision: a[3:0] and b[3:0] are combined in bits 3:0", "cut off: no word gets a[7:0]"]
}

test "a call among a setter's arguments doesn't hide a collision" {
  expect findings("{devices}\nfunc f(b uint8) \{ global.set(read()); global.set(b) }")
    .has("collision: read()[3:0] and b[3:0] are combined in bits 3:0")
}

test "a struct that's passed by value has its caller's names and widths" {
  code = `
    type reading struct{ mode, gain uint8 }
    func pack(w *uint8, r reading) { *w = r.gain<<3 | r.mode }

    //bits:width now.mode=3 now.gain=2
    func f(s *struct{ w uint8 }, now reading) { pack(&s.w, now) }
    `
  expect words(code) == ["stored in s.w = 7:5 always 0, 4:3 now.gain[1:0], 2:0 now.mode[2:0]"]
}

test "a variable has what its own method stores in it" {
  code = `
    type word uint8
    func (w *word) set() { *w = 1 }
    func f() word { var w word; w.set(); return w }
    `
  expect words(code) == ["result = 7:1 always 0, 0 always 1"]
}

test "a setter's store isn't taken for granted where two pointers may lead to one word" {
  code = `
    type reg struct{ w uint8 }
    var global, other *reg
    func both(p, q *reg) uint8 { p.w = 1; q.w = 2; return p.w }
    func (r *reg) leave() { global = other; r.w = 1 }
    func copied(r reg, p *reg) uint8 { p.w = 1; return r.w }
    `
  caller = "func f(p, q *reg) uint8"
  expect words("{code}\n{caller} \{ return both(p, p) }")
    == ["result = 7:2 always 0, 1 always 1, 0 always 0"]
  expect words("{code}\n{caller} \{ return both(p, q) }") == ["result = 7:0 p.w[7:0]"]
  expect words("{code}\n{caller} \{ global.leave(); return global.w }")
    == ["result = 7:0 global.w[7:0]"]
  expect words("{code}\n{caller} \{ return copied(*p, p) }") == ["result = 7:0 r.w[7:0]"]
}

test "a setter's element isn't taken for the caller's, once the slice may begin elsewhere" {
  moved = `
    type box struct{ row []uint8 }
    func set(b *box, s []uint8) { b.row = b.row[1:]; b.row[0] = 1; s[1] = 7 }
    func f(b *box) uint8 { set(b, b.row); return b.row[0] }
    `
  expect words(moved) == ["result = 7:0 b.row[0][7:0]"]

  offset = `
    func set(s []uint8, i int) { s[i] = 7 }
    func f(row []uint8, i int) uint8 { row[i] = 1; set(row[1:], i); return row[i] }
    `
  expect words(offset) == ["result = 7:0 row[i][7:0]"]
}

test "two parts of a slice that are passed as arrays aren't taken for one" {
  code = `
    func set(p *[2]uint8) { (*p)[0] = 1 }
    func get(p *[2]uint8) uint8 { return (*p)[0] }
    func f(s []uint8) uint8 { set((*[2]uint8)(s[0:])); return get((*[2]uint8)(s[2:])) }
    `
  expect words(code) == ["result = 7:0 s[2][7:0]"]
}

// A way to pass the elements of `all` from index # on, and to reach the second of them.
table Window | parameter: Str | argument: Str          | element: Str {
  slice      | "[]uint8"      | "all[#:]"              | "p[1]"
  pointer    | "*[2]uint8"    | "(*[2]uint8)(all[#:])" | "p[1]"
  followed   | "*[2]uint8"    | "(*[2]uint8)(all[#:])" | "(*p)[1]"
}

test "an element has what's stored through any window onto it, and through no other" {
  (setter, getter) = (each(Window.all), each(Window.all))
  (stored_at, read_at) = (each(0, 2), each(0, 2))
  found = words("""
    func set(p {setter.parameter}) \{ {setter.element} = 1 }
    func get(p {getter.parameter}) uint8 \{ return {getter.element} }
    func f(all {each("[]uint8", "[4]uint8", "*[4]uint8")}) uint8 \{
      set({setter.argument.replace("#", "{stored_at}")})
      return get({getter.argument.replace("#", "{read_at}")})
    }
    """)
  is_stored = stored_at == read_at
  expect found == [
    if is_stored {
      "result = 7:1 always 0, 0 always 1"
    } else {
      "result = 7:0 all[{read_at + 1}][7:0]"
    },
  ]
}
