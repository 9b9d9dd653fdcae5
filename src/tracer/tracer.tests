import ../testing/go_code { findings, words }

test "bits are followed through variables, masks and shifts" {
  code = `
    func f(mode, level uint8) uint16 {
      var w uint16
      w |= uint16(mode&7) << 12
      w = w + uint16(^level)*2
      w++
      return w
    }
    `
  expect words(code)
    == ["result = 15 always 0, 14:12 mode[2:0], 11:9 always 0, 8:1 not level[7:0], 0 always 1"]
}

test "a shift happens in its operand's type" {
  expect words(`func f(x uint8) (uint16, uint16) { return uint16(x << 4), uint16(x) << 4 }`) == [
    "result 1 = 15:8 always 0, 7:4 x[3:0], 3:0 always 0",
    "result 2 = 15:12 always 0, 11:4 x[7:0], 3:0 always 0",
  ]
}

test "a parallel assignment reads before it writes" {
  expect words(`func f(x, y uint8) (a, b uint8) { a, b = x, y; a, b = b, a; return b, a }`)
    == ["result a = 7:0 x[7:0]", "result b = 7:0 y[7:0]"]
}

test "a computed reading is followed as one field" {
  expect words(`func f(raw uint8) uint8 { return raw / 10 << 2 }`)
    == ["result = 7 always 0, 6:2 unknown: raw / 10, 1:0 always 0"]
}

test "a bit that a branch sets is its condition" {
  code = `
    func f(hot, low bool, temp uint8) uint8 {
      var w uint8
      if hot { w |= 1 } else { w |= 2 }
      if temp > 90 && !low { w += 8 }
      return w
    }
    `
  expect words(code)
    == ["result = 7:4 always 0, 3 unknown: temp > 90 && !low, 2 always 0, 1 not hot, 0 hot"]
  expect findings(code) == []
}

test "a flag collides with a field or another flag, however it's set" {
  set = "w {each("|=", "+=", "^=", "= w |", "= w +")} 8"
  start = "func f(a, b bool, x uint8) uint8 \{ var w uint8;"
  expect findings("{start} w = x; if a \{ {set} }; return w }")
    == ["collision: x[3] and a are combined in bit 3"]
  expect findings("{start} if a \{ {set} }; if b \{ {set} }; return w }")
    == ["collision: a and b are combined in bit 3"]
  expect findings("{start} if a \{ {set}; if b \{ {set} } }; return w }")
    == ["collision: constant 1 and b are combined in bit 3"]
  expect findings("{start} if a \{ {set} } else if b \{ {set} }; return w }") == []
}

test "a range check or a clamp narrows a value" {
  code = `
    func f(mode int, level uint16) uint8 {
      if mode > 7 || mode < 0 { return 0 }
      if level > 15 { level = 15 }
      return uint8(mode)<<4 | uint8(level)
    }
    `
  expect words(code) == [
    "result = 7:0 always 0",
    "result = 7 always 0, 6:4 mode[2:0], 3:0 unknown: 15 if level > 15, else level[3:0]",
  ]
  expect findings(code) == []
}

test "a switch tries its default last, falls through and breaks" {
  code = `
    func f(mode uint8, quiet bool) (w uint8) {
      switch mode & 1 {
      default:
        w |= 1
        fallthrough
      case 1:
        w |= 2
        if quiet { break }
        w |= 4
      case 2:
        w |= 8
      }
      return
    }
    `
  expect words(code) == ["result w = 7:3 always 0, 2 not quiet, 1 always 1, 0 not mode[0]"]
  expect findings(code) == ["comparison never succeeds: the left side is 0, and the right is 2"]
}

test "what comes from outside is an input, and its width can be declared" {
  code = `
    var read func() (uint8, error)
    var clock func() uint8

    //bits:width temp=4 clock()=2
    func f(volts float64) uint8 {
      temp, _ := read()
      return clock()<<6 | uint8(volts*10)&3<<4 | temp
    }
    `
  expect words(code) == ["result = 7:6 clock()[1:0], 5:4 uint8(volts*10)[1:0], 3:0 temp[3:0]"]
  expect findings(code) == []
}

test "a word that's passed, sent or put in a literal is drawn, unless it has no layout" {
  code = `
    type frame struct{ low byte }

    func f(w uint16, out chan byte, log func(...any)) {
      log(w, 7, frame{low: byte(w)})
      out <- byte(w >> 8)
    }
    `
  expect words(code) == ["element low = 7:0 w[7:0]", "value sent on out = 7:0 w[15:8]"]
  expect findings(code) == []
}

test "logging an input doesn't hide that it's cut off" {
  expect findings(`func f(w uint16, log func(any)) byte { log(w); return byte(w) }`)
    == ["cut off: no word gets w[15:8]"]
}

test "a collision is found inside code of any type" {
  use = each(
    "_ = table[a|b]",
    "_ = float64(a|b) / 2",
    "_ = table[a|b:]",
    "defer print(a|b)",
    "var _ any = a|b",
  )
  expect findings("func f(a, b uint8, table []string) \{ {use} }").size == 1
}

test "a variable that a pointer or a closure may change isn't taken as fixed" {
  change = each("p := &w; *p = 1", "func() \{ w = 1 }()", "set := w.set; set()")
  code = """
    type word uint8
    func (w *word) set() \{ *w = 1 }
    func f() word \{ var w word; {change}; return w }
    """
  expect words(code).last() == "result = 7:0 w[7:0]"
}

test "a loop with a known count is followed pass by pass" {
  header = each("i := 0; i < 4; i++", "i := range 4", "i := range [4]string\{}")
  code = "func f(x uint8) (w uint8) \{ for {header} \{ w |= x >> i & 1 << (2 * i) }; return }"
  expect words(code)
    == ["result w = 7 always 0, 6 x[3], 5 always 0, 4 x[2], 3 always 0, 2 x[1], 1 always 0, 0 x[0]"]
  expect findings(code) == []
}

test "after any other loop, what it sets is unknown" {
  header = each("range n", "i := 0; i < 1000; i++", "range make([]int, n)")
  code = "func f(n int) uint8 \{ a, b := uint8(1), uint8(1); for {header} \{ a = 3 - a }; return a<<4 | b }"
  expect words(code) == ["result = 7:4 unknown: a[3:0], 3:1 always 0, 0 always 1"]
}

test "break and continue go to the loop that they name" {
  code = `
    func f(stop bool) (w uint8) {
    rows:
      for i := range 2 {
        for j := range 4 {
          switch { case j == 1: continue; case j == 3: continue rows }
          if i == 1 && stop { break rows }
          w |= 1 << (4*i + j)
        }
        w |= 0x80
      }
      return
    }
    `
  expect words(code) == [
    "result w = 7 always 0, 6 not stop, 5 always 0, 4 not stop, 3 always 0, 2 always 1, 1 always 0, 0 always 1",
  ]
  expect findings(code) == []
}

test "a word in a loop shows what's true of every pass" {
  code = `
    func f(read func() uint8, send func(uint16)) {
      for i := range uint16(4) { send(i<<8 | uint16(read())) }
    }
    `
  expect words(code) == [
    "argument 1 of send = 15:10 always 0, 9:8 unknown: (i<<8 | uint16(read()))[9:8], 7:0 read()[7:0]",
  ]
}

test "nothing is known where a goto lands" {
  code = `
    func f(n int) uint8 {
      w := uint8(1)
    again:
      if n == 0 { return w & 3 }
      w, n = 2, n-1
      goto again
    }
    `
  expect words(code) == ["result = 7:2 always 0, 1:0 unknown: w[1:0]"]
}

test "any clause of a select or a type switch may run" {
  code = `
    func f(in chan uint8, x any) (uint8, bool) {
      select {
      case got := <-in: return got << 4 >> 4, false
      default:
      }
      switch v := x.(type) {
      case uint8: return v >> 4, true
      case string:
      }
      panic(x)
    }
    `
  expect words(code) == [
    "result 1 = 7:4 always 0, 3:0 got[3:0]",
    "result 2 = 0 always 0",
    "result 1 = 7:4 always 0, 3:0 v[7:4]",
    "result 2 = 0 always 1",
  ]
}

test "function literals and the initializers of package variables are traced too" {
  code = `
    var a, b uint8
    var status = a | b
    func f(x uint8) func(uint8) uint8 { return func(y uint8) uint8 { return x + y } }
    `
  expect findings(code, "var status") == ["collision: a[7:0] and b[7:0] are combined in bits 7:0"]
  expect findings(code, "f.func1") == ["collision: x[7:0] and y[7:0] are combined in bits 7:0"]
}

test "a word that's built up in a field is drawn once, from inputs that are fields" {
  code = `
    type bench struct { status, mode uint8; hot bool }

    //bits:width b.mode=3
    func f(b *bench) {
      b.status = b.mode << 4
      if b.hot { b.status |= 1 }
      b.status |= 0x80
    }
    `
  expect words(code) == ["stored in b.status = 7 always 1, 6:4 b.mode[2:0], 3:1 always 0, 0 b.hot"]
  expect findings(code) == []
}

test "a stored word that's rebuilt from its own value is drawn once" {
  rebuild = each(
    "status = status&^15 | b&15",
    "status = b&15 | status&0xF0",
    "w := status; w &^= 15; status = w | b&15",
    "status = with(status, b)",
  )
  start = """
    var status uint8
    func with(w, v uint8) uint8 \{ return w&^15 | v&15 }
    func f(a, b uint8) \{ status = (a&15) << 4
    """
  expect words("{start}; {rebuild} }") == ["stored in status = 7:4 a[3:0], 3:0 b[3:0]"]

  // These replace it with another word.
  expect words("{start}; status = b & 15 }").size == 2
  expect words("{start}; was := status; status = b & 15; status = was | 1 }").size == 3
}

test "a new buffer starts as zeros, and each element is a word" {
  buffer = each("var out [2]byte", "out := make([]byte, 2)", "out := &[2]byte\{}")
  code = "func f(w uint16) \{ {buffer}; for i := range 2 \{ out[i] |= byte(w >> (8 * i)) } }"
  expect words(code) == ["stored in out[0] = 7:0 w[7:0]", "stored in out[1] = 7:0 w[15:8]"]
  expect findings(code) == []
}

test "the elements of an array are inputs" {
  expect words(
    `func f(on [2]bool) (w uint8) { for i, x := range on { if x { w |= 1 << i } }; return }`
  ) == ["result w = 7:2 always 0, 1 on[1], 0 on[0]"]
}

test "a stored value isn't trusted after anything that may change it" {
  change = each("q.x = 2", "*n = 2", "call()", "p = q", "*q = box\{}", "<-done", "for *n > 0 \{}")
  code = """
    type box struct\{ x uint8 }
    func f(p, q *box, n *uint8, call func(), done chan int) uint8 \{ p.x = 1; {change}; return p.x }
    """
  expect words(code).last() == "result = 7:0 p.x[7:0]"
}

test "a global that's read beside a call may be read after it" {
  expect words(`var g uint8; func f(call func() uint8) uint8 { g = 1; return g | call()&0 }`)
    == ["result = 7:0 g[7:0]"]
}

test "a deferred function may change a result" {
  expect words(`func f() (w uint8) { defer func() { w = 2 }(); return 1 }`)
    == ["result w = 7:0 w[7:0]"]
}

const helpers = `
  type Mode uint8
  func (m Mode) code() uint8 { return uint8(m) & 3 }
  func bit(on bool) uint8 { if on { return 1 }; return 0 }
  func put(w, v uint8, at int) uint8 { if at > 7 { panic(at) }; return w | v<<at }
  func halves(w uint8) (uint8, error, uint8) { return w >> 4, nil, w & 15 }
  `

test "bits are followed through helpers that only compute" {
  code = """
    {helpers}
    func f(m Mode, hot bool, x uint8) uint8 \{
      _, _, low := halves(x)
      return put(put(low, m.code(), 4), bit(hot), 7)
    }
    """
  expect words(code) == ["result = 7 hot, 6 always 0, 5:4 m[1:0], 3:0 x[3:0]"]
  expect findings(code) == []
}

test "a collision inside a helper is reported for the caller" {
  expect findings(
    "{helpers}\nfunc f(m Mode, hot bool) uint8 \{ return put(m.code(), bit(hot), 1) }"
  ) == ["collision: m[1] and hot are combined in bit 1"]
}

test "a function that calls itself or never returns is a call like any other" {
  callee = each("if x == 0 \{ return 1 }; return h(x - 1)", "panic(x)", "panic(h(x))")
  code = "func h(x uint8) uint8 \{ {callee} }\nfunc f(x uint8) uint8 \{ return h(x) }"
  expect words(code) == ["result = 7:0 h(x)[7:0]"]
}

test "min and max narrow a value as a clamp does" {
  code = `func f(t int, mode uint8) uint8 { return uint8(min(max(t, 0), 15)) | min(3, mode)<<4 }`
  expect findings(code) == []
  expect words(code)
    == ["result = 7:6 always 0, 5:4 unknown: min(3, mode), 3:0 unknown: min(max(t, 0), 15)"]
}

test "a long expression and a long switch are traced" {
  terms = List.filled_by(300, i => "x&{i}").join(" | ")
  expect words("func f(x uint16) uint16 \{ return {terms} }")
    == ["result = 15:9 always 0, 8:0 x[8:0]"]

  cases = List.filled_by(300, i => "case {i}: w = 1").join("; ")
  expect words("func f(x int) (w uint8) \{ switch x \{ {cases}; default: w = 1 }; return }")
    == ["result w = 7:1 always 0, 0 always 1"]
}

test "a counter that's printed has no layout, but a collision does" {
  expect words(`func f(log func(any)) { for i := range 10 { log(i) } }`) == []
  expect words(`func f(a, b uint8, log func(any)) { log(a | b) }`)
    == ["argument 1 of log = 7:0 unknown, collision: a[7:0] with b[7:0]"]
}

test "a variable that a loop declares is zero again on each pass" {
  body = "for range 2 \{ var s struct\{ x uint8 }; r = s.x; s.x = 5 }; return"
  expect words("func f() (r uint8) \{ {body} }") == ["result r = 7:0 always 0"]
}

test "a word in a loop only shows an input's bit if every pass has that very bit there" {
  next = each("x = ^x", "x >>= 4")
  expect words("func f(x uint8, out chan uint8) \{ for range 2 \{ out <- x << 4; {next} } }")
    == ["value sent on out = 7:4 unknown: (x << 4)[7:4], 3:0 always 0"]
}

const selecting = `
  var status uint8
  var read func() uint8
  func next() uint8 { status++; return status }
  func port() chan uint8 { status++; return nil }
  `

fn after_select(clause: Str) -> List<Text> {
  body = "status = 1; select \{ {clause}: panic(0); default: return status }"
  words("{selecting}\nfunc f(out chan uint8) uint8 \{ {body} }")
}

test "a select evaluates each clause's operands once, whichever clause it takes" {
  clause = each("case out <- next()", "case port() <- 3", "case <-(port())", "case _, _ = <-port()")
  expect after_select(clause) == ["result = 7:2 always 0, 1 always 1, 0 always 0"]
  expect after_select("case out <- read()") == ["result = 7:0 status[7:0]"]
  expect after_select("case out <- status") == ["result = 7:1 always 0, 0 always 1"]

  sending = "status = 1; select \{ case out <- next()<<6 | x>>4: case <-port(): }"
  expect words("{selecting}\nfunc f(out chan uint8, x uint8) \{ {sending} }")
    == ["value sent on out = 7 always 1, 6:4 always 0, 3:0 x[7:4]"]
}

test "an iterator may change memory after its loop has been left" {
  start = "var status uint8\nfunc each(yield func() bool) \{ yield(); status = 9 }"
  body = each(
    "outer: for \{ for range each \{ status = 5; break outer } }; return status",
    "outer: for range 1 \{ for range each \{ status = 5; continue outer }; status = 5 }; return status",
    "set(); return status",
  )
  setter = "func set() \{ for range each \{ status = 5; return }; status = 5 }"
  expect words("{start}\n{setter}\nfunc f() uint8 \{ {body} }") is [result]
    and not result.contains("always")

  returning = "for range func(yield func() bool) \{ yield(); r = 4 } \{ return 1 }; panic(0)"
  expect words("func f() (r uint8) \{ {returning} }") == ["result r = 7:0 r[7:0]"]
}

fn words_after(body: Str) -> List<Text> {
  words("""
    var status uint8
    var cursor *struct\{ x uint8 }
    func set() uint8 \{ status = 2; return 0 }
    func move() uint8 \{ cursor = new(struct\{ x uint8 }); return 5 }
    func f(s []uint8) (r uint8) \{ {body} }
    """)
}

test "a built-in function may change a slice's elements" {
  call = each("_ = append(s[:1], 7)", "clear(s)", `copy(s, "ab")`)
  expect words_after("s[1] = 1; {call}; return s[1]") == ["result r = 7:0 s[1][7:0]"]
}

test "a store isn't taken for granted where Go may make it late, elsewhere or not at all" {
  expect words_after(`status = 1; go set(); return status`) == ["result r = 7:0 status[7:0]"]
  expect words_after(`cursor.x = move(); return cursor.x`) == ["result r = 7:0 cursor.x[7:0]"]
  expect words_after(`var k uint8; func() { for k = range uint8(3) {} }(); return k`)
    == ["result r = 7:0 k[7:0]"]
}

test "a loop over an array doesn't see what it stores there" {
  expect words_after(`var b [2]uint8; for _, v := range b { b[1] = 9; r = v }; return`)
    == ["result r = 7:0 b[1][7:0]"]
}

test "a condition may read a variable before or after the call beside it" {
  choice = each(
    "if status+set() == 1 \{ return 1 }",
    "for status+set() == 1 \{ return 1 }",
    "switch status + set() \{ case 1: return 1 }",
  )
  expect words_after("status = 1; {choice}; return 0")
    == ["result r = 7:1 always 0, 0 always 1", "result r = 7:0 always 0"]
}

test "a shift's count may be a shift of an untyped constant" {
  expect words(`func f(x uint8) uint8 { for i := range 2 { x >>= 1 << i }; return x }`)
    == ["result = 7:5 always 0, 4:0 x[7:3]"]
  expect words(`func f(x uint8) uint8 { n := 1; return x >> (1 << n) }`)
    == ["result = 7:6 always 0, 5:0 x[7:2]"]
}
