// Straight code: its expressions, its inputs and the words that leave it.
import ../testing/go_code { findings, words }

test "bits are followed through variables, masks and shifts" {
  code = `
    func f(mode, level uint8) uint16 {
      var w uint16
      w |= uint16(mode&7) << 12
      w = w + uint16(^level)*2
      w++
      return w
    }
    `
  expect words(code)
    == ["result = 15 always 0, 14:12 mode[2:0], 11:9 always 0, 8:1 not level[7:0], 0 always 1"]
}

test "a shift happens in its operand's type" {
  expect words(`func f(x uint8) (uint16, uint16) { return uint16(x << 4), uint16(x) << 4 }`) == [
    "result 1 = 15:8 always 0, 7:4 x[3:0], 3:0 always 0",
    "result 2 = 15:12 always 0, 11:4 x[7:0], 3:0 always 0",
  ]
}

test "a shift's count may be a shift of an untyped constant" {
  expect words(`func f(x uint8) uint8 { for i := range 2 { x >>= 1 << i }; return x }`)
    == ["result = 7:5 always 0, 4:0 x[7:3]"]
  expect words(`func f(x uint8) uint8 { n := 1; return x >> (1 << n) }`)
    == ["result = 7:6 always 0, 5:0 x[7:2]"]
}

test "a parallel assignment reads before it writes" {
  expect words(`func f(x, y uint8) (a, b uint8) { a, b = x, y; a, b = b, a; return b, a }`)
    == ["result a = 7:0 x[7:0]", "result b = 7:0 y[7:0]"]
}

test "a computed reading is followed as one field" {
  expect words(`func f(raw uint8) uint8 { return raw / 10 << 2 }`)
    == ["result = 7 always 0, 6:2 unknown: raw / 10, 1:0 always 0"]
}

test "what comes from outside is an input, and its width can be declared" {
  code = `
    var read func() (uint8, error)
    var clock func() uint8

    //bits:width temp=4 clock()=2
    func f(volts float64) uint8 {
      temp, _ := read()
      return clock()<<6 | uint8(volts*10)&3<<4 | temp
    }
    `
  expect words(code) == ["result = 7:6 clock()[1:0], 5:4 uint8(volts*10)[1:0], 3:0 temp[3:0]"]
  expect findings(code) == []
}

test "logging an input doesn't hide that it's cut off" {
  expect findings(`func f(w uint16, log func(any)) byte { log(w); return byte(w) }`)
    == ["cut off: no word gets w[15:8]"]
}

test "a word that's passed, sent or put in a literal is drawn, unless it has no layout" {
  code = `
    type frame struct{ low byte }

    func f(w uint16, out chan byte, log func(...any)) {
      log(w, 7, frame{low: byte(w)})
      out <- byte(w >> 8)
    }
    `
  expect words(code) == ["element low = 7:0 w[7:0]", "value sent on out = 7:0 w[15:8]"]
  expect findings(code) == []
}

test "a counter that's printed has no layout, but a collision does" {
  expect words(`func f(log func(any)) { for i := range 10 { log(i) } }`) == []
  expect words(`func f(a, b uint8, log func(any)) { log(a | b) }`)
    == ["argument 1 of log = 7:0 unknown, collision: a[7:0] with b[7:0]"]
}

test "a collision is found inside code of any type" {
  use = each(
    "_ = table[a|b]",
    "_ = float64(a|b) / 2",
    "_ = table[a|b:]",
    "defer print(a|b)",
    "var _ any = a|b",
  )
  expect findings("func f(a, b uint8, table []string) \{ {use} }").size == 1
}

test "function literals and the initializers of package variables are traced" {
  code = `
    var a, b uint8
    var status = a | b
    func f(x uint8) func(uint8) uint8 { return func(y uint8) uint8 { return x + y } }
    `
  expect findings(code, "var status") == ["collision: a[7:0] and b[7:0] are combined in bits 7:0"]
  expect findings(code, "f.func1") == ["collision: x[7:0] and y[7:0] are combined in bits 7:0"]
}

test "a long expression and a long switch are traced" {
  terms = List.filled_by(300, i => "x&{i}").join(" | ")
  expect words("func f(x uint16) uint16 \{ return {terms} }")
    == ["result = 15:9 always 0, 8:0 x[8:0]"]

  cases = List.filled_by(300, i => "case {i}: w = 1").join("; ")
  expect words("func f(x int) (w uint8) \{ switch x \{ {cases}; default: w = 1 }; return }")
    == ["result w = 7:1 always 0, 0 always 1"]
}
