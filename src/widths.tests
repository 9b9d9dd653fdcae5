import ./testing/go_code { words }

test "a declared width follows the type's sign, unless it begins with u" {
  code = `
    //bits:width a=3 b=3
    //bits:width c=u3
    func f(a uint8, b, c int8) (uint8, int8, int8) { return a, b, c }
    `
  expect words(code) == [
    "result 1 = 7:3 always 0, 2:0 a[2:0]",
    "result 2 = 7:3 copies of b[2], 2:0 b[2:0]",
    "result 3 = 7:3 always 0, 2:0 c[2:0]",
  ]
}

test "a function's own declaration beats the package's, and isn't for other functions" {
  code = `
    //bits:width a=4 b=4

    //bits:width a=1 b=1
    func other(a, b uint8) {}

    //bits:width a=2
    func f(a, b uint8) (uint8, uint8) { return a, b }
    `
  expect words(code)
    == ["result 1 = 7:2 always 0, 1:0 a[1:0]", "result 2 = 7:4 always 0, 3:0 b[3:0]"]
}

test "a malformed declaration is refused" {
  text = each("", "a", "=3", "a=", "a=0", "a=65", "a=-1", "a=s3", "a=99999999999999999999", "a=3 b")
  expect parse(text, none, "here") fails Invalid { .. }
}

test "a parameter's width isn't applied to a later value of that name" {
  change = each(
    "mode = turn(mode)",
    "mode, _ = two()",
    "poke(&mode)",
    "for _, mode = range [1]uint8\{} \{}",
  )
  code = """
    //bits:width mode=3
    func f(mode uint8, turn func(uint8) uint8, two func() (uint8, bool), poke func(*uint8)) uint8 \{
      {change}
      return mode
    }
    """
  expect words(code).last() is some(word) and word.starts_with("result = 7:0 ")
}

test "a field's width holds after a call, unless the function assigns to that field" {
  code = `
    type reading struct{ mode, gain uint8 }

    //bits:width r.mode=3 r.gain=2
    func f(r *reading, log func()) (uint8, uint8) {
      r.mode <<= 4
      log()
      return r.mode, r.gain
    }
    `
  expect words(code) == [
    "stored in r.mode = 7 always 0, 6:4 r.mode[2:0], 3:0 always 0",
    "result 1 = 7:0 r.mode[7:0]",
    "result 2 = 7:2 always 0, 1:0 r.gain[1:0]",
  ]
}

test "a closure gets the width of a parameter that isn't changed" {
  code = `
    //bits:width mode=3 gain=2
    func f(mode, gain uint8) any {
      mode <<= 4
      return func() (uint8, uint8) { return mode, gain }
    }
    `
  expect words(code, "f.func1")
    == ["result 1 = 7:0 mode[7:0]", "result 2 = 7:2 always 0, 1:0 gain[1:0]"]
}

test "a field's width isn't applied to what the function stores with the whole struct" {
  code = `
    type reading struct{ gain uint8 }

    //bits:width r.gain=2
    func f(r *reading, log func()) (uint8, uint8) {
      *r = reading{gain: 255}
      stored := r.gain
      log()
      return stored, r.gain
    }
    `
  expect words(code) == ["result 1 = 7:0 always 1", "result 2 = 7:0 r.gain[7:0]"]
}

test "a width is only for the value on entry, however the function then assigns that word" {
  (word, changes) = each(
    (
      "b.in.gain",
      ["b.in.gain = 200", "b.in = high.in", "*b = high", "b.in, n = high.in, 1", "reset(b)"],
    ),
    (
      "b.rows[1].gain",
      [
        "b.rows[n] = high.in",
        "b.rows = high.rows",
        "*b = high",
        "for _, b.rows[1] = range high.rows \{}",
        "reset(b)",
      ],
    ),
    (
      "b.raw[1]",
      ["b.raw[n] = 200", "b.raw = high.raw", "*b = high", "func() \{ *b = high }()", "reset(b)"],
    ),
  )
  found = words("""
    type reading struct\{ gain uint8 }
    type bench struct \{ in reading; rows [2]reading; raw [2]uint8 }
    var high bench
    func reset(b *bench) \{ *b = high }

    //bits:width {word}=2
    func f(b *bench, n int, log func()) (uint8, uint8) \{
      before := {word}
      {changes[each(0..5)]}
      log()
      return before, {word}
    }
    """)
  expect found == ["result 1 = 7:2 always 0, 1:0 {word}[1:0]", "result 2 = 7:0 {word}[7:0]"]
}

test "a field keeps its width when its struct is copied elsewhere, or is a new reading" {
  code = """
    type reading struct\{ gain uint8 }
    var last reading

    //bits:width r.gain=2
    func f(r *reading, read func() reading, in chan reading) uint8 \{
      {each("last = *r", "last = reading\{gain: 200}", "*r = read()", "*r = <-in", "r = &last")}
      return r.gain
    }
    """
  expect words(code) == ["result = 7:2 always 0, 1:0 r.gain[1:0]"]
}

// A word that has a declared width, and a pointer by which it can be assigned.
table Target | word: Str        | kind: Str  | pointer: Str         | value: Str {
  field      | "b.in.gain"      | "uint8"    | "&b.in.gain"         | "200"
  around     | "b.in.gain"      | "reading"  | "&b.in"              | "high.in"
  whole      | "b.in.gain"      | "bench"    | "b"                  | "high"
  row        | "b.rows[1].gain" | "reading"  | "&b.rows[n]"         | "reading\{200}"
  element    | "b.raw[1]"       | "uint8"    | "&b.raw[n]"          | "200"
  array      | "b.raw[1]"       | "[2]uint8" | "&b.raw"             | "high.raw"
  converted  | "b.level"        | "uint8"    | "(*uint8)(&b.level)" | "200"
  global     | "last"           | "uint8"    | "&last"              | "200"
}

// Ways to hand a pointer on, from # to %. Its type is *T.
table Hop  | code: Str {
  copied   | "% := #"
  assigned | "var % *T; % = #"
  chosen   | "% := new(T); if n > 0 \{ % = # }"
  held     | "h% := holder\{#}; % := h%.to"
  put      | "var h% holder; h%.to = #; % := h%.to"
  kept     | "var h% holder; h%.keep(#); % := h%.to"
  listed   | "var % *T; for _, % = range append([]*T\{}, #) \{}"
  indirect | "var % *T; h% := &%; *h% = #"
  returned | "% := same(#)"
  closed   | "h% := #; % := func() (p *T) \{ p = h%; return }()"
  boxed    | "% := any(#).(*T)"
  switched | "var % *T; switch h% := any(#).(type) \{ case *T: % = h% }"
  sent     | "h% := make(chan *T, 1); h% <- #; % := <-h%"
}

// Ways to store % through #.
table Poke  | code: Str {
  plain     | "*# = %"
  paired    | "*#, n = %, 1"
  in_loop   | "for range n \{ *# = % }"
  by_call   | "*same(#) = %"
  by_setter | "set(#, %)"
  captured  | "func() \{ *# = % }()"
  given     | "func(p *T) \{ *p = % }(#)"
}

type Hops = List<Hop> where it.size <= 3

// The legends of the word and of another, after the pointer has been handed on and then used.
fn after_use(target: Target, hops: [Hop], use: Str) -> List<Text> {
  var body = "p0 := {target.pointer}\n"
  for i, hop in hops {
    body.add("{hop.code.replace("#", "p{i}").replace("%", "p{i + 1}")}\n")
  }

  found = words("""
    type reading struct\{ gain uint8 }
    type level uint8
    type bench struct \{ in reading; rows [2]reading; raw [2]uint8; level level }
    type T = {target.kind}
    type holder struct\{ to *T }
    func (h *holder) keep(p *T) \{ h.to = p }
    func same(p *T) *T \{ return p }
    func set(p *T, v T) \{ *p = v }
    var high bench
    var last, other uint8

    //bits:width {target.word}=2 other=2
    func f(b *bench, n int, log func()) (uint8, uint8) \{
      {body}{use.replace("#", "p{hops.size}").replace("%", target.value)}
      spare := &other
      _ = *spare
      log()
      return uint8({target.word}), other
    }
    """)
  found.filter(word => word.starts_with("result"))
}

const other_width = "result 2 = 7:2 always 0, 1:0 other[1:0]"

test "a store through any pointer to a word, or around it, ends its width" (
  target: Target,
  hops: Hops,
  poke: Poke,
) {
  expect after_use(target, hops, poke.code) == ["result 1 = 7:0 {target.word}[7:0]", other_width]
}

test "a pointer that's only read leaves the width" (target: Target, hops: Hops) {
  expect after_use(target, hops, "_ = *#")
    == ["result 1 = 7:2 always 0, 1:0 {target.word}[1:0]", other_width]
}

test "a width also ends by a slice, a method's pointer, a callee's own pointer or unsafe" {
  (imports, body) = each(
    ("", "s := b.raw[1:]; s[0] = 200"),
    ("", "s := b.raw[:]; t := s[:2]; t[1]++"),
    ("", "*b.second() = 200"),
    ("", "b.raise()"),
    ("", "p := &b.raw[1]; again(p, 1)"),
    (`import "unsafe"`, "p := &b.raw[1]; *p = 200"),
    (`import "unsafe"`, "*(*uint16)(unsafe.Pointer(b)) = 0xFFFF"),
  )

  found = words("""
    {imports}
    type bench struct\{ raw [2]uint8 }
    func (b *bench) second() *uint8 \{ return &b.raw[1] }
    func (b *bench) raise() \{ p := &b.raw[1]; *p = 200 }
    func again(p *uint8, n int) \{ if n > 0 \{ *p |= 200; again(p, n-1) } }

    //bits:width b.raw[1]=2
    func f(b *bench, log func()) uint8 \{ {body}; log(); return b.raw[1] }
    """)
  expect found.last() == "result = 7:0 b.raw[1][7:0]"
}

test "a width outlasts a store to a copy, or through a pointer that leads elsewhere" {
  body = each(
    "c := b.raw; c[1] = 200",
    "c := append([]uint8\{}, b.raw[:]...); c[1] = 200",
    "c := b; c.list[1] = 200",
    "*given = 200",
    "p := &b.raw[1]; scan(p)",
    "p := b; *p = read()",
  )

  found = words("""
    type bench struct\{ raw [2]uint8; list []uint8 }
    var read func() bench
    func caller(b *bench) \{ f(b, &b.raw[1], nil) }

    //bits:width b.raw[1]=2
    func f(b *bench, given *uint8, scan func(*uint8)) uint8 \{ {body}; scan(nil); return b.raw[1] }
    """)
  expect found.last() == "result = 7:2 always 0, 1:0 b.raw[1][1:0]"
}
