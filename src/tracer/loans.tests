// Locals whose addresses are lent to setters.
import ../testing/go_code { unfollowed, words }

const lenders = `
  var kept *uint8
  func set(w *uint8, v uint8) { *w |= v }
  func both(p, q *uint8) { *p = 1; *q = 2 }
  func keep(w *uint8) { *w = 1; kept = w }
  func next(w *uint8) uint8 { *w = 2; return 0 }
  func count(w *uint8, n int) { for range n { *w = 2 } }
  `

test "a local that's only lent to setters is as safe from other calls as any" {
  code = """
    {lenders}
    //bits:width read()=4
    func f(read func() uint8) (w uint8) \{ set(&w, 0x80); set(&w, read()); return }
    """
  expect words(code) == ["result w = 7 always 1, 6:4 always 0, 3:0 read()[3:0]"]
  expect words("{lenders}\nfunc f() (w uint8) \{ both(&w, &w); return }")
    == ["result w = 7:2 always 0, 1 always 1, 0 always 0"]
}

test "a lent local isn't taken as fixed if it may have changed unseen" {
  body = each(
    "keep(&w); log()",
    "w = 1; w = w | next(&w)",
    "w = 1; count(&w, n)",
    "w = 1; for range n \{ next(&w) }",
  )
  code = "{lenders}\nfunc f(n int, log func()) (w uint8) \{ {body}; return }"
  expect words(code).last() is some(word)
    and word.starts_with("result w = 7:0 ")
    and not word.contains("always")
}

test "a local that's lent to a setter which can't be traced isn't known afterwards" {
  code = `
    import "example.com/pins"
    func set(w *uint8) { _ = pins.Mask | 1; *w |= 4 }
    func f() uint8 { var w uint8; set(&w); return w }
    `
  expect words(code) == ["result = 7:0 unknown: w"]
  expect unfollowed(code) == "set(&w)"
}
