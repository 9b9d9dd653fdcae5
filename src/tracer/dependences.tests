// Integers that come from a function of the package's that isn't traced.
import ../testing/go_code { unfollowed }

const callees = `
  import "example.com/hw"
  var calls int
  func pure(v uint8) uint8 { return hw.Ready | v<<4 }
  func logging(v uint8) uint8 { hw.Log(); return hw.Ready | v<<4 }
  func counting(v uint8) uint8 { calls = 1; return hw.Ready | v<<4 }
  func generic[T ~uint8](v T) T { return v << 4 }
  func skipped(v uint8) uint8 { hw.Run(map[hw.Pin]any{hw.N: &v}); return v }
  func foreign(v uint8) hw.Word { return hw.Ready | hw.Word(v) }
  func pair(v uint8) (uint8, error) { hw.Log(); return hw.Ready | v<<4, nil }
  func open() (*hw.Port, bool) { return hw.Open(hw.Fast | hw.Raw), true }
  type packer interface{ pack(uint8) uint8 }
  type dev struct{}
  func (dev) pack(v uint8) uint8 { return hw.Ready | v<<4 }
  var hook func(uint8) uint8 = pure
  var out chan uint8
  `

fn program(body: Str, widths: Str = "") -> Text {
  "{callees}\n{widths}\nfunc f(p packer, v uint8) (w uint8) \{ {body}; return }"
}

fn any_call() -> Text {
  each("pure(v)", "logging(v)", "counting(v)", "generic(v)", "skipped(v)", "p.pack(v)", "hook(v)")
}

test "a function that uses an untraced function's integer in any way isn't fully traced" {
  call = any_call()
  use = each(
    "w = #",
    "t := #; w = t",
    "return #",
    "w = # >> 1",
    "out <- #",
    "hw.Log(#)",
    "if # > 0 \{}",
  )
  expect unfollowed(program(use.replace("#", call))) == call
}

test "an untraced integer counts if it's one of several results, or has a type that wasn't loaded" {
  expect unfollowed(program("w, _ = pair(v)")) == "pair(v)"
  expect unfollowed(program("w = uint8(foreign(v))")) == "foreign(v)"
}

test "the callers of a function that uses an untraced integer aren't fully traced either" {
  (middle, call) = each(
    ("func middle(v uint8) uint8 \{ return pure(v) }", "middle(v)"),
    ("func middle(v uint8) \{ hw.Log(pure(v)) }", "middle(v)"),
    ("func middle(v uint8) \{ if v > 0 \{ middle(v - 1) }; out <- pure(v) }", "middle(v)"),
    ("func inner(v uint8) \{ out <- pure(v) }\nfunc middle() \{ inner(1) }", "hw.Run(middle)"),
  )
  expect unfollowed("{program(call)}\n{middle}") == "{call}, which runs pure(v)"
}

test "the caller of an untraced function is fully traced if it uses none of its integers" {
  body = each(
    any_call(),
    "_ = {any_call()}",
    "defer {any_call()}",
    "_, err := pair(v); hw.Log(err)",
    "if port, ok := open(); ok \{ hw.Log(port) }",
  )
  expect unfollowed(program(body)) is none
}

test "a function is fully traced if a width is declared for each untraced integer that it uses" {
  call = any_call()
  expect unfollowed(program("w = {call}", "//bits:width {call}=4")) is none
  expect unfollowed(program("t := logging(v); w = t", "//bits:width t=4")) is none
  expect unfollowed(program("w, _ = pair(v)", "//bits:width pair(v)#1=4")) is none
  expect unfollowed(program("t := logging(v); w = t | pure(v)", "//bits:width t=4")) == "pure(v)"

  middle = "//bits:width pure(v)=4\nfunc middle(v uint8) uint8 \{ return pure(v) }"
  expect unfollowed("{program("w = middle(v)")}\n{middle}") is none
  expect unfollowed("{program("w = pure(v)")}\n{middle}") == "pure(v)"
}
