// Code that can go more than one way.
import ../testing/go_code { findings, words }

test "a bit that a branch sets is its condition" {
  code = `
    func f(hot, low bool, temp uint8) uint8 {
      var w uint8
      if hot { w |= 1 } else { w |= 2 }
      if temp > 90 && !low { w += 8 }
      return w
    }
    `
  expect words(code)
    == ["result = 7:4 always 0, 3 unknown: temp > 90 && !low, 2 always 0, 1 not hot, 0 hot"]
  expect findings(code) == []
}

test "a flag collides with a field or another flag, however it's set" {
  set = "w {each("|=", "+=", "^=", "= w |", "= w +")} 8"
  start = "func f(a, b bool, x uint8) uint8 \{ var w uint8;"
  expect findings("{start} w = x; if a \{ {set} }; return w }")
    == ["collision: x[3] and a are combined in bit 3"]
  expect findings("{start} if a \{ {set} }; if b \{ {set} }; return w }")
    == ["collision: a and b are combined in bit 3"]
  expect findings("{start} if a \{ {set}; if b \{ {set} } }; return w }")
    == ["collision: constant 1 and b are combined in bit 3"]
  expect findings("{start} if a \{ {set} } else if b \{ {set} }; return w }") == []
}

test "a range check or a clamp narrows a value" {
  code = `
    func f(mode int, level uint16) uint8 {
      if mode > 7 || mode < 0 { return 0 }
      if level > 15 { level = 15 }
      return uint8(mode)<<4 | uint8(level)
    }
    `
  expect words(code) == [
    "result = 7:0 always 0",
    "result = 7 always 0, 6:4 mode[2:0], 3:0 unknown: 15 if level > 15, else level[3:0]",
  ]
  expect findings(code) == []
}

test "min and max narrow a value as a clamp does" {
  code = `func f(t int, mode uint8) uint8 { return uint8(min(max(t, 0), 15)) | min(3, mode)<<4 }`
  expect findings(code) == []
  expect words(code)
    == ["result = 7:6 always 0, 5:4 unknown: min(3, mode), 3:0 unknown: min(max(t, 0), 15)"]
}

test "a switch tries its default last, falls through and breaks" {
  code = `
    func f(mode uint8, quiet bool) (w uint8) {
      switch mode & 1 {
      default:
        w |= 1
        fallthrough
      case 1:
        w |= 2
        if quiet { break }
        w |= 4
      case 2:
        w |= 8
      }
      return
    }
    `
  expect words(code) == ["result w = 7:3 always 0, 2 not quiet, 1 always 1, 0 not mode[0]"]
  expect findings(code) == ["comparison never succeeds: the left side is 0, and the right is 2"]
}

test "any clause of a select or a type switch may run" {
  code = `
    func f(in chan uint8, x any) (uint8, bool) {
      select {
      case got := <-in: return got << 4 >> 4, false
      default:
      }
      switch v := x.(type) {
      case uint8: return v >> 4, true
      case string:
      }
      panic(x)
    }
    `
  expect words(code) == [
    "result 1 = 7:4 always 0, 3:0 got[3:0]",
    "result 2 = 0 always 0",
    "result 1 = 7:4 always 0, 3:0 v[7:4]",
    "result 2 = 0 always 1",
  ]
}

const selecting = `
  var status uint8
  var read func() uint8
  func next() uint8 { status++; return status }
  func port() chan uint8 { status++; return nil }
  `

fn after_select(clause: Str) -> List<Text> {
  body = "status = 1; select \{ {clause}: panic(0); default: return status }"
  words("{selecting}\nfunc f(out chan uint8) uint8 \{ {body} }")
}

test "a select evaluates each clause's operands once, whichever clause it takes" {
  clause = each("case out <- next()", "case port() <- 3", "case <-(port())", "case _, _ = <-port()")
  expect after_select(clause) == ["result = 7:2 always 0, 1 always 1, 0 always 0"]
  expect after_select("case out <- read()") == ["result = 7:0 status[7:0]"]
  expect after_select("case out <- status") == ["result = 7:1 always 0, 0 always 1"]

  sending = "status = 1; select \{ case out <- next()<<6 | x>>4: case <-port(): }"
  expect words("{selecting}\nfunc f(out chan uint8, x uint8) \{ {sending} }")
    == ["value sent on out = 7 always 1, 6:4 always 0, 3:0 x[7:4]"]
}
