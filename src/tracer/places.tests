// Words that are stored in memory, and what may change them there.
import ../testing/go_code { findings, words }

test "a word that's built up in a field is drawn once, from inputs that are fields" {
  code = `
    type bench struct { status, mode uint8; hot bool }

    //bits:width b.mode=3
    func f(b *bench) {
      b.status = b.mode << 4
      if b.hot { b.status |= 1 }
      b.status |= 0x80
    }
    `
  expect words(code) == ["stored in b.status = 7 always 1, 6:4 b.mode[2:0], 3:1 always 0, 0 b.hot"]
  expect findings(code) == []
}

test "a stored word that's rebuilt from its own value is drawn once" {
  rebuild = each(
    "status = status&^15 | b&15",
    "status = b&15 | status&0xF0",
    "w := status; w &^= 15; status = w | b&15",
    "status = with(status, b)",
  )
  start = """
    var status uint8
    func with(w, v uint8) uint8 \{ return w&^15 | v&15 }
    func f(a, b uint8) \{ status = (a&15) << 4
    """
  expect words("{start}; {rebuild} }") == ["stored in status = 7:4 a[3:0], 3:0 b[3:0]"]

  // These replace it with another word.
  expect words("{start}; status = b & 15 }").size == 2
  expect words("{start}; was := status; status = b & 15; status = was | 1 }").size == 3
}

test "a new buffer starts as zeros, and each element is a word" {
  buffer = each("var out [2]byte", "out := make([]byte, 2)", "out := &[2]byte\{}")
  code = "func f(w uint16) \{ {buffer}; for i := range 2 \{ out[i] |= byte(w >> (8 * i)) } }"
  expect words(code) == ["stored in out[0] = 7:0 w[7:0]", "stored in out[1] = 7:0 w[15:8]"]
  expect findings(code) == []
}

test "the elements of an array are inputs" {
  expect words(
    `func f(on [2]bool) (w uint8) { for i, x := range on { if x { w |= 1 << i } }; return }`
  ) == ["result w = 7:2 always 0, 1 on[1], 0 on[0]"]
}

test "a variable that a pointer or a closure may change isn't taken as fixed" {
  change = each("p := &w; *p = 1", "func() \{ w = 1 }()", "set := w.set; set()")
  code = """
    type word uint8
    func (w *word) set() \{ *w = 1 }
    func f() word \{ var w word; {change}; return w }
    """
  expect words(code).last() == "result = 7:0 w[7:0]"
}

test "a stored value isn't trusted after anything that may change it" {
  change = each("q.x = 2", "*n = 2", "call()", "p = q", "*q = box\{}", "<-done", "for *n > 0 \{}")
  code = """
    type box struct\{ x uint8 }
    func f(p, q *box, n *uint8, call func(), done chan int) uint8 \{ p.x = 1; {change}; return p.x }
    """
  expect words(code).last() == "result = 7:0 p.x[7:0]"
}

test "a deferred function may change a result" {
  expect words(`func f() (w uint8) { defer func() { w = 2 }(); return 1 }`)
    == ["result w = 7:0 w[7:0]"]
}

fn words_after(body: Str) -> List<Text> {
  words("""
    var status uint8
    var cursor *struct\{ x uint8 }
    func set() uint8 \{ status = 2; return 0 }
    func move() uint8 \{ cursor = new(struct\{ x uint8 }); return 5 }
    func f(s []uint8) (r uint8) \{ {body} }
    """)
}

test "a built-in function may change a slice's elements" {
  call = each("_ = append(s[:1], 7)", "clear(s)", `copy(s, "ab")`)
  expect words_after("s[1] = 1; {call}; return s[1]") == ["result r = 7:0 s[1][7:0]"]
}

test "a store isn't taken for granted where Go may make it late, elsewhere or not at all" {
  expect words_after(`status = 1; go set(); return status`) == ["result r = 7:0 status[7:0]"]
  expect words_after(`cursor.x = move(); return cursor.x`) == ["result r = 7:0 cursor.x[7:0]"]
  expect words_after(`var k uint8; func() { for k = range uint8(3) {} }(); return k`)
    == ["result r = 7:0 k[7:0]"]
}

test "a loop over an array doesn't see what it stores there" {
  expect words_after(`var b [2]uint8; for _, v := range b { b[1] = 9; r = v }; return`)
    == ["result r = 7:0 b[1][7:0]"]
}

test "a global that's read beside a call may be read after it" {
  expect words(`var g uint8; func f(call func() uint8) uint8 { g = 1; return g | call()&0 }`)
    == ["result = 7:0 g[7:0]"]
}

test "a condition may read a variable before or after the call beside it" {
  choice = each(
    "if status+set() == 1 \{ return 1 }",
    "for status+set() == 1 \{ return 1 }",
    "switch status + set() \{ case 1: return 1 }",
  )
  expect words_after("status = 1; {choice}; return 0")
    == ["result r = 7:1 always 0, 0 always 1", "result r = 7:0 always 0"]
}
