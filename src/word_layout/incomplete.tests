// Code that may write a word without showing in its layout.
import ../testing/go_code { layout_of }

const driver = `
  import ("encoding/json"; "fmt"; "sync/atomic"; "example.com/hw")
  type Dev struct{ id int; Word uint32 }
  type Twin Dev
  type Putter interface{ put(at uint, v uint32) }
  var kept *uint32
  func (d *Dev) SetMode(m uint32) { d.Word = d.Word&^0x70 | (m&7)<<4 }
  func (d *Dev) put(at uint, v uint32) { d.Word |= v<<at }
  func (d *Dev) write(v uint32) { d.Word = v }
  func (d *Dev) clear() { d.put(0, 0); d.write(0) }
  func raise(w *uint32) { *w |= 1 }
  func raiseAll(w *uint32, bits ...uint32) { for _, bit := range bits { *w |= bit } }
  func raiseAny[T ~uint32](w *T) { *w |= 1 }
  func raiseLater(w *uint32) { defer func() { *w |= 1 }() }
  func keep(w *uint32) { kept = w }
  func show(w *uint32, more ...int) { if w != nil { fmt.Println(*w, w) } }
  `

fn with_body(body: Str) -> List<Text> {
  layout_of("{driver}\nfunc f(d *Dev, p Putter, m uint32) \{ {body} }", "Dev.Word")
}

test "code that may write the word unseen is named, and no bit is then always 0" {
  (before, code) = each(
    ("", "fmt.Sscan(\"1\", &d.Word)"),
    ("", "atomic.OrUint32(&d.Word, 1)"),
    ("", "json.Unmarshal(nil, d)"),
    ("var v any = d;", "hw.Load(v)"),
    ("defer", "raise(&d.Word)"),
    ("", "raiseAll(&d.Word, 1)"),
    ("", "raiseAny(&d.Word)"),
    ("", "raiseLater(&d.Word)"),
    ("", "keep(&d.Word)"),
    ("w := &m;", "w = &d.Word"),
    ("w := &d.Word; go", "raise(w)"),
    ("_ =", "[]*uint32\{&d.Word}"),
    ("defer", "d.put(8, m&1)"),
    ("go", "d.write(m&1)"),
    ("", "p.put(8, m&1)"),
    ("_ =", "d.write"),
    ("*d =", "Dev(Twin\{Word: m})"),
    ("_ =", "(*Twin)(d)"),
    ("*d =", "struct\{ id int; Word uint32 }\{0, m}"),
    ("", "d.Word |= hw.A | hw.B"),
    ("_ = hw.A | hw.B;", "d.put(8, m&1)"),
    ("_ = hw.A | hw.B; _ =", "Dev\{Word: 1}"),
    ("", "hw.Pick[*Dev].Word = 1"),
    ("_ = map[hw.Pin]func()\{hw.A: func() \{", "d.Word |= 1 }}"),
    ("_ = map[hw.Pin]func()\{hw.A: func() \{", "d.put(8, 1) }}"),
    ("_ = map[hw.Pin]Dev\{hw.A:", "\{Word: 1} }"),
  )

  found = with_body("{before} {code}")
  expect found[..3] == ["31:7 no field", "6:4 m (Dev.SetMode)", "3:0 no field"] and found.size == 4
  quoted = code.trim_suffix(" }}").trim_suffix(" }")
  expect found[3].ends_with(
    "Dev.Word isn't fully traced: `{quoted}` in f may write it, and isn't traced or followed"
  )
}

test "code that can't affect the word doesn't matter" {
  body = each(
    "_ = hw.A | hw.B; d.SetMode(d.Word); d.id = 1",
    "defer d.SetMode(m); go d.SetMode(m); hw.On(d.SetMode)",
    "fmt.Println(d, &d.Word); json.Marshal(d); hw.Send(*d); hw.Send(d.Word)",
    "_ = atomic.LoadUint32(&d.Word)",
    "show(&d.Word); defer show(&d.Word)",
    "raiseAll(&m, 1); fmt.Sscan(\"1\", &d.id)",
    "_ = Twin(*d); *d = Dev\{}",
    "var other struct\{ id int; Word uint32 }; other.Word = m",
  )

  expect with_body(body) == ["31:7 always 0", "6:4 m (Dev.SetMode)", "3:0 always 0"]
}

test "a library can only write a field that isn't exported by way of unsafe" {
  code = "import (\"unsafe\"; \"example.com/hw\")\ntype Dev struct\{ w uint8 }\nfunc f(d *Dev) "
  expect layout_of("{code}\{ hw.Load(d) }", "Dev.w") == ["7:0 always 0"]
  found = layout_of("{code}\{ *(*uint8)(unsafe.Pointer(d)) = 1 }", "Dev.w")
  expect found[0] == "7:0 no field" and found[1].contains("Dev.w isn't fully traced")
}

test "a package variable may be written by code that Go's checker skips" {
  code =
    "import \"example.com/hw\"\nvar reg uint8\nvar on = map[hw.Pin]func()\{hw.A: func() \{ reg++ }}"
  expect layout_of(code) == [
    "7:0 no field",
    "a.go:4:43: reg isn't fully traced: `reg++` in var on may write it, and isn't traced or followed",
  ]
}

test "an embedded word may be written by its methods, where they're the struct's" {
  code = `
    type status uint8
    type Dev struct{ status }
    type Both interface{ start(); isOn() bool }
    func (s *status) start() { *s |= 1 }
    func (s *status) isOn() bool { return *s&1 != 0 }
    `
  found = layout_of(
    "{code}\nfunc f(d *Dev) \{ {each("Both(d).start()", "(*Dev).start(d)")} }",
    "Dev.status",
  )
  expect found[0] == "7:0 no field" and found[1].contains("Dev.status isn't fully traced")
  expect layout_of("{code}\nfunc f(d *Dev) \{ Both(d).isOn() }", "Dev.status") == ["7:0 always 0"]
}

const packers = `
  import "example.com/hw"
  type frame struct{ w uint8 }
  var reg, shadow uint8
  var read func() uint8
  var hot bool
  func logged(m uint8) uint8 { hw.Log(); return m<<4 }
  func fromState() uint8 { hw.Log(); return shadow*16 }
  func fromFlag() uint8 { hw.Log(); if hot { return 8 }; return 0 }
  func generic[T ~uint8](m T) T { return m<<4 }
  func pair(m uint8) (uint8, error) { hw.Log(); return m<<4, nil }
  func framed(m uint8) frame { return frame{m<<4} }
  func fill(w *uint8, ms ...uint8) { *w |= ms[0]<<4 }
  func untraced(w *uint8) { *w |= hw.A | hw.B }
  func relay() uint8 { hw.Log(); return hw.Read(7) }
  func locked() uint8 { defer hw.Log(); copied := reg; return copied }
  `

test "a whole value that may be packed unseen leaves the layout incomplete" {
  (body, code) = each(
    ("reg = logged(m)", "logged(m)"),
    ("w := logged(m); if hot \{ w = 0 }; reg = w", "logged(m)"),
    ("reg = fromState()", "fromState()"),
    ("reg = fromFlag()", "fromFlag()"),
    ("reg = generic(m)", "generic(m)"),
    ("reg, _ = pair(m)", "pair(m)"),
    ("reg = hw.Pack(m)", "hw.Pack(m)"),
    ("reg = framed(m).w", "framed(m)"),
    ("s := framed(m); reg = s.w", "framed(m)"),
    ("s := frame\{m<<4}; hw.Log(); reg = s.w", "m<<4"),
    ("var w uint8; fill(&w, m); reg = w", "fill(&w, m)"),
    ("var w uint8; untraced(&w); reg = w", "untraced(&w)"),
    ("w := m<<4; defer func() \{ reg = w }()", "m<<4"),
    ("go func() \{ reg = m }()", "m"),
    ("for _, w := range all \{ reg = w }", "all"),
    ("shadow = m<<4; hw.Log(); reg = shadow", "shadow"),
  )

  found = layout_of("{packers}\nfunc f(m uint8, all ...uint8) \{ {body} }")
  expect found.size >= 2 and not found.any(line => line.contains("always 0"))
  expect found.last() is some(last) and last.contains("reg isn't fully traced: `{code}` in f")
}

test "a whole value that a caller may pack inside an argument leaves the layout incomplete" {
  code = "{packers}\nfunc apply(f frame, ws []uint8) \{ reg = f.w; reg = ws[0] }\nfunc f(m uint8) "
  found = layout_of("{code}\{ apply({each("frame\{m<<4}, nil", "frame\{}, []uint8\{m<<4}")}) }")
  expect found[0] == "7:0 no field" and found[1].contains("reg isn't fully traced: `m<<4`")
  expect layout_of("{code}\{ apply(frame\{1}, hw.Frame()) }") == ["7:0 no field"]
}

test "a plain reading is loaded, and one in a field's place may come from anywhere" {
  load = each(
    "reg = read()",
    "reg = relay()",
    "reg = hw.Read(7)",
    "reg = shadow",
    "reg = <-in",
    "frame := hw.Frame(); reg = frame[1]",
    "var w uint8; hw.Scan(&w); reg = w",
    "\n//bits:width raw=8\nraw := logged(m); reg = raw",
  )

  expect layout_of("{packers}\nfunc f(m uint8, in chan uint8) \{ {load} }") == ["7:0 no field"]
  expect layout_of("{packers}\nfunc f(m uint8) \{ reg = reg&^3 | logged(m)&3 }")
    == ["7:2 always 0", "1:0 logged(m) (f)"]
}

test "a getter gives the word's own bits, though it isn't followed" {
  expect layout_of("{packers}\nfunc f(m uint8) \{ reg = locked()&^3 | m&3 }")
    == ["7:2 always 0", "1:0 m (f)"]
}
