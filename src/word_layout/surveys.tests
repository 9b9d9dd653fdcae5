// The fields that `--word` finds, from Go source to layouts.
import ../testing/go_code { layout_of }

// For a package whose word is `var reg uint8`, on one line.
fn summary(code: Str) -> Text { layout_of("var reg uint8\n{code}").join("; ") }

test "each function's field is in the layout, and its callers add none" {
  code = `
    var log func()
    func SetMode(m uint8) { reg = reg&^0x70 | (m&7)<<4 }
    func SetGain(g uint8) { reg &^= 0xC0; log(); reg = reg&0x3F | g<<6 }
    func Setup(a, b uint8) { SetMode(a); SetGain(b); reg = reg&^1 | a&1 }
    `
  expect layout_of("var reg uint8\n{code}") == [
    "7:6 g (SetGain)",
    "6:4 m (SetMode)",
    "3:1 always 0",
    "0 a (Setup)",
    "collision: g (SetGain) and m (SetMode) share bit 6",
  ]
}

test "a store counts by whatever path it takes" {
  store = each(
    "d.w = m&7",
    "(*d).w = m&7",
    "b.devs[m].w = m&7",
    "b.w = m&7",
    "b.byName[\"x\"].w = m&7",
    "find().w = m&7",
    "d.w, m = m&7, 0",
    "_ = Dev\{w: m&7}",
    "_ = &Dev\{0, m&7}",
    "_ = []*Dev\{\{w: m&7}}",
    "_ = Bench\{devs: [2]Dev\{1: \{w: m&7}}}",
    "_ = Alias\{w: m&7}",
  )

  code = """
    {each("", `import "unsafe"`)}
    type Dev struct\{ id int; w uint8 }
    type Alias = Dev
    type Bench struct\{ *Dev; devs [2]Dev; byName map[string]*Dev }
    var find func() *Dev
    func f(d *Dev, b *Bench, m uint8) \{ {store} }
    """
  expect layout_of(code, "Dev.w") == ["7:3 always 0", "2:0 m (f)"]
}

test "another type's field, or a local, isn't the word" {
  code = `
    type Dev struct{ w uint8 }
    type Twin struct{ w uint8 }
    type Copy Dev
    func f(t *Twin, c *Copy, m uint8) { t.w = m&7; c.w = m&3; _ = Copy{w: 1} }
    `
  expect layout_of(code, "Dev.w") == ["7:0 always 0"]
  expect summary(`func f(m uint8) uint8 { reg := m&7; return reg }`) == "7:0 always 0"
}

test "an initial value, a function literal and a generic type's method count too" {
  expect layout_of("var id uint8\nvar reg = 0x80 | id&3")
    == ["7 no field", "6:2 always 0", "1:0 id (var reg)"]
  expect summary(`func f() any { return func(m uint8) { reg = m&7 } }`)
    == "7:3 always 0; 2:0 m (f.func1)"
  code = "type Dev[T any] struct\{ w uint8 }\nfunc (d *Dev[T]) Set(m uint8) \{ d.w = m&7 }"
  expect layout_of(code, "Dev.w") == ["7:3 always 0", "2:0 m (Dev[T].Set)"]
}

test "a field is a run of adjacent bits from one reading" {
  expect summary(`func f(x uint8) { reg = x&3 | (x>>2&3)<<6 }`)
    == "7:6 x (f); 5:2 always 0; 1:0 x (f)"
  expect summary(`func f(x uint8) { reg = (x&3)<<2 | x>>2&3 }`) == "7:4 always 0; 3:0 x (f)"
  expect summary(`func f(x uint8) { reg = reg&^3 | x&3; reg = reg&^12 | x&12 }`)
    == "7:4 always 0; 3:0 x (f)"
  expect summary("//bits:width t=3\nfunc f(t int8) \{ reg = uint8(t)<<1 }")
    == "7:1 t (f); 0 always 0"
}

test "constants, the word's own bits and a whole input are no field" {
  expect summary(`func f() { reg = 0x90 }`) == "7 no field; 6:5 always 0; 4 no field; 3:0 always 0"
  expect summary(`func f() { reg &^= 1; old := reg; reg = 0; reg = old }`) == "7:0 always 0"
  expect summary(`func f() { reg ^= 0x0F }`) == "7:4 always 0; 3:0 no field"
  expect summary("func f(raw []uint16) \{ reg = uint8(raw[0] >> {each(0, 8)}) }") == "7:0 no field"
  expect summary(`func f(raw, m uint8) { reg = raw; reg = reg&^7 | m&7 }`)
    == "7:3 no field; 2:0 m (f)"
  expect layout_of("type D struct\{ w uint8 }\nfunc f(a, b *D) \{ a.w = b.w }", "D.w")
    == ["7:0 always 0"]
}

test "the word's own bits are a field once they're moved" {
  expect summary(`func f() { reg >>= 4 }`) == "7:4 always 0; 3:0 reg (f)"
}

test "a width that names no input is an error, unless its function isn't traced" {
  expect summary("//bits:width y=3\nfunc f(x uint8) \{}")
    == "7:0 always 0; a.go:3:1: no input named y is read"
  expect summary("//bits:width x=3\nfunc f[T ~uint8](x uint8, a T) T \{ return a | a }")
    == "7:0 always 0"
}

test "two fields that one function combines keep their whole ranges" {
  body = each(
    "reg = (g&3)<<6 | (m&7)<<4",
    "reg = (g&3)<<6 ^ (m&7)<<4",
    "reg = (g&3)<<6 + (m&7)<<4",
    "reg |= (g&3)<<6; reg |= (m&7)<<4",
    "reg = reg&^0xC0 | g<<6; reg = reg&^0x70 | (m&7)<<4",
    "w := reg; w = w&^0xC0 | g<<6; w = w&^0x70 | (m&7)<<4; reg = w",
    "w := reg; if on \{ w |= g<<6 } else \{ w |= (m&7)<<4 }; reg = w",
    "reg = with(with(reg, 0xC0, g<<6), 0x70, (m&7)<<4)",
  )

  code = "func with(w, mask, v uint8) uint8 \{ return w&^mask | v }"
  expect summary("{code}\nfunc f(g, m uint8, on bool) \{ {body} }")
    == "7:6 g (f); 6:4 m (f); 3:0 always 0; collision: g (f) and m (f) share bit 6"
}

test "a reading that isn't narrowed fills the word, and collides" {
  expect summary(`func f(m, level uint8) { reg = (m&7)<<4 | level }`)
    == "7:0 level (f); 6:4 m (f); collision: level (f) and m (f) share bits 6:4"
  expect summary(`func f(level uint8) { reg = reg&^7 | level }`) == "7:0 level (f)"
  expect summary(`func f(level uint8) { reg &^= 7; reg |= level }`) == "7:0 level (f)"
}

test "a reading collides with itself in another position" {
  expect summary(`func f(m uint8) { reg = m&7 | (m&7)<<1 }`)
    == "7:4 always 0; 3:1 m (f); 2:0 m (f); collision: m (f) and m (f) share bits 2:1"
}

test "fields that tie are in the order of the code" {
  expect summary(`func f(a, b uint8) { reg = b&2 | a&3 }; func e(c uint8) { reg = c&2 }`)
    .starts_with("7:2 always 0; 1 b (f); 1:0 a (f); 1 c (e); ")
}

test "a constant that overwrites a field doesn't split it" {
  expect summary(`func f(m uint8) { reg = m&7 | 2 }`) == "7:3 always 0; 2:0 m (f)"
}

test "a reading that's clamped or adjusted is one field" {
  change =
    each("if t > 7 \{ t = 7 }", "if on \{ t = -t }", "if on \{ t >>= 1 }", "if on \{ t *= 3 }")
  expect summary("func f(t uint8, on bool) \{ {change}; reg = reg&^0x70 | (t&7)<<4 }")
    == "7 always 0; 6:4 t (f); 3:0 always 0"
}

test "arithmetic makes a reading, and a whole word of it is loaded if it has one input" {
  expect summary(`func f(t uint8) { reg = (t+40)&15 }`) == "7:4 always 0; 3:0 t+40 (f)"
  expect summary(`func f(t uint8) { reg = t+40 }; func g() { reg++ }`) == "7:0 no field"
  expect summary(`func f(a, b uint8) { reg = a*b }`) == "7:0 a*b (f)"
  expect summary(`func f(m uint8) { reg += (m&7)<<4 }`) == "7 no field; 6:4 m (f); 3:0 always 0"
  expect summary(`func f(a, b uint8) { reg = (a&15 + b&15)>>4 }`)
    == "7:1 always 0; 0 a&15 + b&15 (f)"
}

test "a variable that gets one of several constants is one reading" {
  code = `
    func f(mode string) {
      var code uint8
      switch mode { case "a": code = 1; case "b": code = 2; case "c": code = 4 }
      reg = reg&^0x70 | code<<4
    }
    `
  expect summary(code) == "7 always 0; 6:4 code (f); 3:0 always 0"
}

test "a flag has its condition's name, however it's written" {
  body = each(
    "if on \{ reg |= 6 }",
    "if on \{ reg = 6 | reg }",
    "if on \{ reg ^= 6 }",
    "if on \{ reg |= 6 } else \{ reg &^= 6 }",
    "if !on \{ reg &^= 6; return }; reg |= 6",
    "if on \{ reg = 6 } else \{ reg = 0 }",
    "if ready \{ if on \{ reg |= 6 } }",
    "reg = 0; if on \{ reg |= 6 }",
    "w := reg; if on \{ w |= 6 }; reg = w",
    "var w uint8; if on \{ w += 6 }; reg = w",
    "var w uint8; if on \{ w = 6 }; reg = reg&^6 | w",
    "switch \{ case on: reg |= 6; default: reg &^= 6 }",
  )

  expect summary("func f(on, ready bool) \{ {body} }") == "7:3 always 0; 2:1 on (f); 0 always 0"
}

test "a flag collides with a field or another flag of its own function" {
  body = each(
    "w := m&1; if on \{ w |= 1 }; reg = w",
    "reg = m&1; if on \{ reg |= 1 }",
    "var w uint8; if !on \{ w |= m&1 } else \{ w |= 1 }; reg = w",
    "w := reg | m&1; w &^= 1; if on \{ w |= 1 }; reg = w",
  )

  expect summary("func f(m uint8, on bool) \{ {body} }")
    == "7:1 always 0; 0 m (f); 0 on (f); collision: m (f) and on (f) share bit 0"
  expect summary(`func f(a, b bool) { w := reg; if a { w |= 1 }; if b { w |= 1 }; reg = w }`)
    .ends_with("collision: a (f) and b (f) share bit 0")
}

test "ones that are always joined to the word's own bits are named set" {
  body = each(
    "reg |= 0x30",
    "reg = reg&^0x30 | 0x30",
    "w := reg; w |= 0x30; reg = w",
    "if bad \{ panic(0) }; reg |= 0x30",
    "for bad \{ if more() \{ break } }; reg |= 0x30",
    "if bad \{ reg = 0 }; reg |= 0x30",
  )

  expect summary("func f(bad bool, more func() bool) \{ {body} }")
    == "7:6 always 0; 5:4 set (f); 3:0 always 0"
}

test "a constant that's neither a flag nor joined to the word's own bits is no field" {
  body = each(
    "reg = 0x80 | m&1",
    "reg = m&1; reg |= 0x80",
    "reg = m&1; if on \{ reg = 0x80 }",
    "reg = m&1; if on \{ reg &^= 2 }; reg ^= 0x80",
    "if reg&0x80 == 0 \{ reg |= 0x80 } else \{ reg &^= 0x80 }; reg = reg&^1 | m&1",
  )

  expect summary("func f(m uint8, on bool) \{ {body} }") == "7 no field; 6:1 always 0; 0 m (f)"
}

test "a flag that tests a bit has the name of what it tests" {
  expect summary(`func f(s uint8) { if s&4 != 0 { reg |= 1 } }`) == "7:1 always 0; 0 s (f)"
  expect summary(`func f(on bool) { w := reg; if on { w |= 1; if w&1 != 0 { w |= 2 } }; reg = w }`)
    == "7:2 always 0; 1 w (f); 0 on (f)"
}

test "a branch that adds to a reading sets no flag" {
  expect summary(`func f(t uint8, cold bool) { if cold { t += 40 }; reg = t&63 }`)
    == "7:6 always 0; 5:0 t (f)"
}

test "a local keeps its fields through a loop or a goto" {
  body = each(
    "for more() \{ w |= (m&7)<<4 }",
    "for \{ w = w&^0x70 | (m&7)<<4; if more() \{ break } }",
    "for more() \{ for more() \{ w ^= (m&7)<<4 } }",
    "next := w; for more() \{ w = next; next |= (m&7)<<4 }",
    "w |= (m&7)<<4; if more() \{ goto done }; println(); done:",
    "again: if more() \{ w |= (m&7)<<4; goto again }",
  )

  code = "func f(g, m uint8, more func() bool) \{ w := {each("uint8(0)", "reg")}; w |= g<<6; {body}\nreg = w }"
  expect summary(code)
    == "7:6 g (f); 6:4 m (f); 3:0 always 0; collision: g (f) and m (f) share bit 6"
}

test "a loop's passes fill one field with one reading" {
  expect summary(
    `func f(xs []uint8) { var w uint8; for _, x := range xs { w = w<<4 | x&3 }; reg = w }`
  ) == "7:6 always 0; 5:4 x (f); 3:2 always 0; 1:0 x (f)"
  expect summary(`func f(n uint8) { for n > 100 { n /= 3 }; reg = n&3 }`)
    == "7:2 always 0; 1:0 n (f)"
  expect summary(`func f(more func() bool) { var n uint8; for more() { n++ }; reg |= n&3 }`)
    == "7:2 always 0; 1:0 n (f)"
}

test "a loop that moves the word's own bits may set the others" {
  expect summary(`func f(more func() bool) { w := reg&1; for more() { w <<= 1 }; reg = w }`)
    == "7:1 reg (f); 0 always 0"
}

const general_setters = `
  func put(mask uint8, at uint, v uint8) { reg = reg&^mask | v<<at&mask }
  func inSteps(mask, v uint8) { reg &^= mask; reg |= v }
  func write(v uint8) { println(v); reg = v }
  func nibble(at uint, v uint8) { put(15<<at, at, v) }
  func raise(bits uint8) { reg |= bits }
  func bit(n int) { reg |= 1<<n }
  func none() { put(0, 0, 0); inSteps(0, 0); write(0); nibble(8, 0); raise(0); bit(8) }
  `

test "a general setter counts for its callers, and theirs add none" {
  call = each(
    "put(0x70, 4, m)",
    "inSteps(0x70, (m&7)<<4)",
    "write(reg&^0x70 | (m&7)<<4)",
    "nibble(4, m&7)",
    "raise((m&7)<<4)",
  )

  code = "{general_setters}\nfunc f(m uint8) \{ {call} }\nfunc menu(v uint8) \{ f(v); f(5) }"
  expect summary(code) == "7 always 0; 6:4 m (f); 3:0 always 0"
}

test "a general setter's constants are its caller's flags and set bits" {
  call = each("put(4, 2, 1)", "write(reg | 4)", "raise(4)", "bit(2)")
  expect summary("{general_setters}\nfunc f() \{ {call} }\nfunc g(on bool) \{ if on \{ {call} } }")
    == "7:3 always 0; 2 set (f); 2 on (g); 1:0 always 0; collision: set (f) and on (g) share bit 2"
}

test "a store that a general setter fixes itself is its own" {
  code = `
    func put(mask, v uint8) { reg = reg&^mask | v&mask; reg |= 0x80 }
    func f(a uint8) { put(3, a) }
    func g(b uint8) { put(12, b<<2) }
    `
  expect summary(code) == "7 set (put); 6:4 always 0; 3:2 b (g); 1:0 a (f)"
}

test "a constructor, and a setter of a word that comes from a call, count for their callers" {
  code = `
    type Dev struct{ w uint8 }
    var find func() *Dev
    func literal(w uint8) *Dev { return &Dev{w} }
    func logged(w uint8) *Dev { println(); d := new(Dev); d.w = w; return d }
    func (d *Dev) put(at uint, v uint8) { d.w |= v<<at }
    func f(a, b, c uint8) { literal(a&1); _ = logged(b&2); find().put(2, c&1) }
    `
  expect layout_of(code, "Dev.w") == ["7:3 always 0", "2 c (f)", "1 b (f)", "0 a (f)"]
}

test "another package may hand an exported general setter anything" {
  expect summary(
    `func Put(at uint, v uint8) { reg |= v<<at&0x7F }; func f(m uint8) { Put(0, m&7) }`
  ) == "7 always 0; 6:3 no field; 2:0 m (f)"
}

test "a mask or a shift that's left open makes the layout incomplete" {
  (store, quoted) = each(
    ("reg |= 1<<n", "reg |= 1<<n"),
    ("reg |= 0x80>>n", "reg |= 0x80>>n"),
    ("reg |= n", "reg |= n"),
    ("reg &^= n", "reg &^= n"),
    ("raise(n)", "raise(n), which runs reg |= bits"),
    ("put(n, 0, m)", "put(n, 0, m), which runs reg&^mask | v<<at&mask"),
  )

  found = layout_of("var reg uint8\n{general_setters}\nfunc f(m, n uint8) \{ reg |= m&3; {store} }")
  expect found[..2] == ["7:2 no field", "1:0 m (f)"] and found.size == 3
  expect found[2].ends_with(
    "reg isn't fully traced: `{quoted}` in f has a mask or a shift that's left open"
  )
}

test "a reading that's picked out by any shift is still one field" {
  expect summary(`func f(x, n uint8) { reg = reg&^3 | x>>n&3 }`) == "7:2 always 0; 1:0 x>>n (f)"
}

test "a store through a pointer to the word counts for the function that takes its address" {
  body = each(
    "p := &d.Status; *p = *p&^0x70 | Status(m&7)<<4",
    "*cursor = *cursor&^0x70 | Status(m&7)<<4",
    "*&d.Status |= Status(m&7)<<4",
    "d.Status.SetMode(m)",
    "d.SetMode(m)",
    "cursor.SetMode(m)",
    "d.Locked(m)",
    "d.Status = d.WithMode(m)",
    "setMode((*uint8)(&d.Status), m)",
    "setMode((*uint8)(&find().Status), m)",
  )

  code = `
    type Status uint8
    type Dev struct{ Status; other Status }
    var find func() *Dev
    var cursor = &find().Status
    func setMode(w *uint8, v uint8) { *w = *w&^0x70 | (v&7)<<4 }
    func (s Status) WithMode(v uint8) Status { return s&^0x70 | Status(v&7)<<4 }
    func (s *Status) SetMode(v uint8) { *s = s.WithMode(v) }
    func (s *Status) Locked(v uint8) { defer println(); s.SetMode(v) }
    func other(d *Dev, x uint8) { d.other.SetMode(x); p := &d.other; *p = 1 }
    `
  expect layout_of("{code}\nfunc f(d *Dev, m uint8) \{ {body} }", "Dev.Status")
    == ["7 always 0", "6:4 m (f)", "3:0 always 0"]
}
