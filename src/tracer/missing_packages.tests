// Code that uses a package which isn't loaded.
import ../testing/go_code { attempt }

const imports = `import "example.com/hw"`

test "a constant that's copied from an unloaded package isn't taken for zero" {
  code = "{imports}\nconst ready uint8 = hw.Ready\nfunc f(x uint8) uint8 \{ return x&3 | ready }"
  expect attempt(code) is none
}

// The same code, with the package's names declared in its own.
fn loaded(code: Str, n: u8) -> Text {
  """
    const hw_N, hw_Name = {n}, "{"x".repeat(Int(n))}"
    type hw_Pin int
    type hw_List []uint8
    type hw_Table map[*uint8]int
    var hw_Readings map[uint8]uint8
    var hw_Run func(...any)
    {code.replace("hw.", "hw_")}
    """
}

// f has one result and one return.
fn expect_true_once_loaded(code: Str, n: u8) {
  real = attempt(loaded(code, n)) else panic("all of it is loaded")
  guessed = attempt("{imports}\n{code}") else return
  (some(drawn), some(actual)) = (guessed.words.last(), real.words.last()) else panic("no result")
  for at, each in drawn.value.own_bits() {
    if each.is_fixed() { expect actual.value.bits[at] == each }
  }
}

test "a bit that's drawn as fixed is so whatever an unloaded package's constants are" (n: u8) {
  declaration = each(
    "const c uint8 = hw.N",
    "const c = uint8(hw.N)",
    "const one, c uint8 = 1, hw.N",
    "const ( _ uint8 = hw.N >> iota; c )",
    "type flag = uint8; const a flag = hw.N; const c = ^a",
    "const a int = hw.N; const c uint8 = 1 << (a % 8)",
    "const a uint8 = hw.N; const c = max(a, 3)",
    "const a float64 = hw.N; const c = uint8(a)",
    "const s string = hw.Name; const c uint8 = uint8(len(s))",
    "const s string = hw.Name; var list [len(s)]bool; const c = uint8(len(list))",
  )
  use = each(
    "w = c",
    "w = x & c",
    "w |= c",
    "if c > 9 \{ w = 1 }",
    "const on bool = c > 9; if on \{ w = 1 }",
  )
  expect_true_once_loaded("{declaration}\nfunc f(x uint8) (w uint8) \{ {use}; return }", n)
}

test "a table of functions that has an unloaded package's keys doesn't stop the program" {
  code = "{imports}\nvar on = map[hw.Pin]func()\{hw.Fan: func() \{}}\nfunc f(x uint8) uint8 \{ return x }"
  expect attempt(code) is not none
}

test "a variable that a loop over an unloaded package's values assigns doesn't keep its bits" {
  code = "{imports}\nfunc f() (w uint8) \{ for w = range hw.Readings \{}; return }"
  expect attempt(code) is none
}

test "a bit that's drawn as fixed is so, whatever is written beside an unloaded package's names" {
  change =
    each("&w", "&(w)", "(*word)(&w).set", "set(&w)", "func() *uint8 \{ w = 1; return nil }()")
  statement = each(
    "hw.Run({change})",
    "hw.Run(map[hw.Pin]any\{hw.N: {change}})",
    "hw.Run([]map[hw.Pin]any\{\{hw.N: {change}}})",
    "hw.Run(hw.Table\{any({change}).(*uint8): 1})",
    "hw.Run(make(hw.List, len([]any\{{change}})))",
    "for w = range hw.Readings \{}",
    "for _, w = range hw.Readings \{}",
    "for w = range uint8(hw.N) \{}",
  )
  code = """
    type word uint8
    func (w *word) set() \{ *w = 1 }
    func set(w *uint8) *uint8 \{ *w = 1; return nil }
    func keep(w *uint8) *uint8 \{ *w = 0; hw.Run(map[hw.Pin]any\{hw.N: w}); return nil }
    func f() (w uint8) \{ {each("", "keep(&w); w = 0;")} {statement}; hw.Run(); return }
    """
  expect_true_once_loaded(code, 2)
}

test "a function that only reads a number beside an unloaded package's names is still traced" {
  use = each("make(hw.List, w)", "map[hw.Pin]uint8\{hw.N: w}", "hw.Frame\{w: w, f: 1}")
  expect attempt("{imports}\nfunc f(w uint8) any \{ return {use} }") is not none
}
