// Loops, whether or not their passes can be counted.
import ../testing/go_code { findings, words }

test "a loop with a known count is followed pass by pass" {
  header = each("i := 0; i < 4; i++", "i := range 4", "i := range [4]string\{}")
  code = "func f(x uint8) (w uint8) \{ for {header} \{ w |= x >> i & 1 << (2 * i) }; return }"
  expect words(code)
    == ["result w = 7 always 0, 6 x[3], 5 always 0, 4 x[2], 3 always 0, 2 x[1], 1 always 0, 0 x[0]"]
  expect findings(code) == []
}

test "after a loop that can't be counted, what it sets is unknown" {
  header = each("range n", "i := 0; i < 1000; i++", "range make([]int, n)")
  code = "func f(n int) uint8 \{ a, b := uint8(1), uint8(1); for {header} \{ a = 3 - a }; return a<<4 | b }"
  expect words(code) == ["result = 7:4 unknown: a[3:0], 3:1 always 0, 0 always 1"]
}

test "break and continue go to the loop that they name" {
  code = `
    func f(stop bool) (w uint8) {
    rows:
      for i := range 2 {
        for j := range 4 {
          switch { case j == 1: continue; case j == 3: continue rows }
          if i == 1 && stop { break rows }
          w |= 1 << (4*i + j)
        }
        w |= 0x80
      }
      return
    }
    `
  expect words(code) == [
    "result w = 7 always 0, 6 not stop, 5 always 0, 4 not stop, 3 always 0, 2 always 1, 1 always 0, 0 always 1",
  ]
  expect findings(code) == []
}

test "a variable that a loop declares is zero again on each pass" {
  body = "for range 2 \{ var s struct\{ x uint8 }; r = s.x; s.x = 5 }; return"
  expect words("func f() (r uint8) \{ {body} }") == ["result r = 7:0 always 0"]
}

test "a word in a loop shows what's true of every pass" {
  code = `
    func f(read func() uint8, send func(uint16)) {
      for i := range uint16(4) { send(i<<8 | uint16(read())) }
    }
    `
  expect words(code) == [
    "argument 1 of send = 15:10 always 0, 9:8 unknown: (i<<8 | uint16(read()))[9:8], 7:0 read()[7:0]",
  ]
}

test "a word in a loop only shows an input's bit if every pass has that very bit there" {
  next = each("x = ^x", "x >>= 4")
  expect words("func f(x uint8, out chan uint8) \{ for range 2 \{ out <- x << 4; {next} } }")
    == ["value sent on out = 7:4 unknown: (x << 4)[7:4], 3:0 always 0"]
}

test "an iterator may change memory after its loop has been left" {
  start = "var status uint8\nfunc each(yield func() bool) \{ yield(); status = 9 }"
  body = each(
    "outer: for \{ for range each \{ status = 5; break outer } }; return status",
    "outer: for range 1 \{ for range each \{ status = 5; continue outer }; status = 5 }; return status",
    "set(); return status",
  )
  setter = "func set() \{ for range each \{ status = 5; return }; status = 5 }"
  expect words("{start}\n{setter}\nfunc f() uint8 \{ {body} }") is [result]
    and not result.contains("always")

  returning = "for range func(yield func() bool) \{ yield(); r = 4 } \{ return 1 }; panic(0)"
  expect words("func f() (r uint8) \{ {returning} }") == ["result r = 7:0 r[7:0]"]
}
