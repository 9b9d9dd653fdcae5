import ./traces { words }

test "a declared width follows the type's sign, unless it begins with u" {
  code = `
    //bits:width a=3 b=3
    //bits:width c=u3
    func f(a uint8, b, c int8) (uint8, int8, int8) { return a, b, c }
    `
  expect words(code) == [
    "result 1 = 7:3 always 0, 2:0 a[2:0]",
    "result 2 = 7:3 copies of b[2], 2:0 b[2:0]",
    "result 3 = 7:3 always 0, 2:0 c[2:0]",
  ]
}

test "a function's own declaration beats the package's, and isn't for other functions" {
  code = `
    //bits:width a=4 b=4

    //bits:width a=1 b=1
    func other(a, b uint8) {}

    //bits:width a=2
    func f(a, b uint8) (uint8, uint8) { return a, b }
    `
  expect words(code)
    == ["result 1 = 7:2 always 0, 1:0 a[1:0]", "result 2 = 7:4 always 0, 3:0 b[3:0]"]
}

test "a malformed declaration is refused" {
  text = each("", "a", "=3", "a=", "a=0", "a=65", "a=-1", "a=s3", "a=99999999999999999999", "a=3 b")
  expect parse(text, none, "here") fails Invalid { .. }
}

test "a parameter's width isn't applied to a later value of that name" {
  change = each(
    "mode = turn(mode)",
    "mode, _ = two()",
    "poke(&mode)",
    "for _, mode = range [1]uint8\{} \{}",
  )
  code = """
    //bits:width mode=3
    func f(mode uint8, turn func(uint8) uint8, two func() (uint8, bool), poke func(*uint8)) uint8 \{
      {change}
      return mode
    }
    """
  expect words(code).last() is some(word) and word.starts_with("result = 7:0 ")
}

test "a field's width holds after a call, unless the function assigns to that field" {
  code = `
    type reading struct{ mode, gain uint8 }

    //bits:width r.mode=3 r.gain=2
    func f(r *reading, log func()) (uint8, uint8) {
      r.mode <<= 4
      log()
      return r.mode, r.gain
    }
    `
  expect words(code) == [
    "stored in r.mode = 7 always 0, 6:4 r.mode[2:0], 3:0 always 0",
    "result 1 = 7:0 r.mode[7:0]",
    "result 2 = 7:2 always 0, 1:0 r.gain[1:0]",
  ]
}

test "a closure gets the width of a parameter that isn't changed" {
  code = `
    //bits:width mode=3 gain=2
    func f(mode, gain uint8) any {
      mode <<= 4
      return func() (uint8, uint8) { return mode, gain }
    }
    `
  expect words(code, "f.func1")
    == ["result 1 = 7:0 mode[7:0]", "result 2 = 7:2 always 0, 1:0 gain[1:0]"]
}

test "a field's width isn't applied to what the function stores with the whole struct" {
  code = `
    type reading struct{ gain uint8 }

    //bits:width r.gain=2
    func f(r *reading) uint8 { *r = reading{gain: 200}; return r.gain }
    `
  expect words(code) == ["result = 7:0 r.gain[7:0]"]
}

test "a width is only for the value on entry, however the function then assigns that word" {
  (word, changes) = each(
    (
      "b.in.gain",
      ["b.in.gain = 200", "b.in = high.in", "*b = high", "b.in, n = high.in, 1", "reset(b)"],
    ),
    (
      "b.rows[1].gain",
      [
        "b.rows[n] = high.in",
        "b.rows = high.rows",
        "*b = high",
        "for _, b.rows[1] = range high.rows \{}",
        "reset(b)",
      ],
    ),
    (
      "b.raw[1]",
      ["b.raw[n] = 200", "b.raw = high.raw", "*b = high", "func() \{ *b = high }()", "reset(b)"],
    ),
  )
  found = words("""
    type reading struct\{ gain uint8 }
    type bench struct \{ in reading; rows [2]reading; raw [2]uint8 }
    var high bench
    func reset(b *bench) \{ *b = high }

    //bits:width {word}=2
    func f(b *bench, n int, log func()) (uint8, uint8) \{
      before := {word}
      {changes[each(0..5)]}
      log()
      return before, {word}
    }
    """)
  expect found == ["result 1 = 7:2 always 0, 1:0 {word}[1:0]", "result 2 = 7:0 {word}[7:0]"]
}

test "a field keeps its width when its struct is copied elsewhere, or is a new reading" {
  code = """
    type reading struct\{ gain uint8 }
    var last reading

    //bits:width r.gain=2
    func f(r *reading, read func() reading, in chan reading) uint8 \{
      {each("last = *r", "last = reading\{gain: 200}", "*r = read()", "*r = <-in", "r = &last")}
      return r.gain
    }
    """
  expect words(code) == ["result = 7:2 always 0, 1:0 r.gain[1:0]"]
}
