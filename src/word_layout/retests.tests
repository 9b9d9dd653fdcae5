// A flag that's only set once a test shows that it isn't set yet.
import ../testing/go_code { layout_of }

fn summary(body: Str, entry: Str = "") -> Text {
  code = """
    var reg uint8
    func send(uint8)
    func has(mask uint8) bool \{ return reg&mask == mask }
    func put(w uint8) \{ reg = w }
    func gain(g uint8) \{ put(reg&^0xC0 | g<<6) }
    {entry}
    func f(on bool, m uint8) \{ {body} }
    """
  layout_of(code).join("; ")
}

// Each is a way to say that K's ones aren't all set yet, and then to say that they are.
const tests: List<(Text, Text)> = [
  ("reg&K == 0", "reg&K != 0"),
  ("reg&K != K", "reg&K == K"),
  ("!has(K)", "has(K)"),
  ("^reg&K != 0", "^reg&K == 0"),
  ("reg|K != reg", "reg|K == reg"),
  ("int(reg)>>1&(K>>1) == 0", "reg&K > 0"),
]

// Each runs SET only where CLEAR holds.
const checks: List<Text> = [
  "if CLEAR \{ SET }",
  "if DONE \{ return }; SET",
  "if DONE \{ send(m) } else \{ SET }",
  "switch \{ case DONE: default: SET }",
  "if done := DONE; !done \{ send(m); SET }",
  "if CLEAR \{ if DONE \{ return }; SET }",
]

const sets: List<Text> = [
  "reg |= K",
  "reg = K | reg",
  "put(reg | K)",
  "w := reg; w |= K; reg = w",
  "reg &^= K; reg |= K",
  "reg |= K; send(reg); reg &^= K",
]

const settings: List<Text> = [
  "FLAG",
  "if on \{ FLAG }",
  "if !on \{ reg &^= K } else \{ FLAG }",
  "if !on \{ reg &^= K; return }; FLAG",
  "reg = reg&^0x41 | m&0x41; send(reg); FLAG",
  "for on \{ FLAG }",
]

type Choice = Int where 0 <= it < 6

test "testing that a flag isn't set yet changes nothing in the layout" (
  condition: Choice,
  check: Choice,
  set: Choice,
  setting: Choice,
  has_two_bits: Bool,
  has_entry: Bool,
) {
  (clear, done) = tests[condition]
  checked = checks[check].replace("CLEAR", clear).replace("DONE", done).replace("SET", sets[set])
  ones = if has_two_bits { "0x50" } else { "0x40" }
  entry = if has_entry { "//bits:field reg[6]=enable" } else { "" }
  plain = summary(settings[setting].replace("FLAG", sets[set]).replace("K", ones), entry)
  expect plain.contains("collision: g (gain) and")
  expect summary(settings[setting].replace("FLAG", checked).replace("K", ones), entry) == plain
}

test "a test that a flag isn't set yet changes nothing, however it and the flag are written" {
  (checked, plain) = each(
    ("if on && reg&0x40 == 0 \{ reg |= 0x40 }", "if on \{ reg |= 0x40 }"),
    ("if reg&0x40 != 0 || !on \{ return }; reg |= 0x40", "if on \{ reg |= 0x40 }"),
    ("if on && m > 3 && !has(0x40) \{ reg |= 0x40 }", "if on && m > 3 \{ reg |= 0x40 }"),
    ("if on && !has(4) \{ reg |= 4 } else if !on && has(4) \{ reg &^= 4 }", "if on \{ reg |= 4 }"),
    ("if !on \{ reg &^= 0x40 }; if !has(0x40) \{ reg |= 0x40 }", "reg |= 0x40"),
    ("if !has(0x40) || !has(0x10) \{ reg |= 0x50 }", "reg |= 0x50"),
    ("if reg&0x40 == 0 \{ reg |= 0x60 }", "reg |= 0x60"),
    ("if reg&0x70 != 0x50 \{ reg = reg&^0x70 | 0x50 }", "reg = reg&^0x70 | 0x50"),
    ("w := reg &^ 0x70; if reg&0x40 == 0 \{ reg = w | 0x40 }", "reg = reg&^0x70 | 0x40"),
    ("w := reg; if w&0x40 == 0 \{ w |= 0x40 }; reg = w", "reg |= 0x40"),
    ("w := reg; if w&0x40 == 0 \{ w += 0x40 }; reg = w", "reg |= 0x40"),
    ("if reg&0x40 == 0 \{ reg ^= 0x40 }", "reg |= 0x40"),
    ("reg |= ^reg & 0x40", "reg |= 0x40"),
    ("var w uint8; if reg&0x40 == 0 \{ w |= 0x40 }; reg |= w", "reg |= 0x40"),
    ("if !on \{ reg = 0 } else if reg&0x40 == 0 \{ reg = 0x40 }", "if on \{ reg |= 0x40 }"),
  )

  expect summary(checked) == summary(plain)
}

test "a bit that's only inverted is no field" {
  body = each(
    "reg ^= 0x40",
    "if reg&0x40 == 0 \{ reg |= 0x40 } else \{ reg &^= 0x40 }",
    "if reg&0x40 == 0 \{ reg |= 0x40; send(reg) } else \{ put(reg & 0xBF); send(reg) }",
    "if reg&0x40 != 0 \{ reg &^= 0x40; return }; reg |= 0x40",
    "if reg&0x40 == 0 \{ reg |= 0x40; return }; reg ^= 0x40",
    "w := reg; if w&0x40 == 0 \{ w |= 0x40 } else \{ w &^= 0x40 }; reg = w",
    "w := reg; if w&0x40 == 0 \{ w += 0x40 } else \{ w -= 0x40 }; reg = w",
    "w := reg &^ 0x40; if !has(0x40) \{ w |= 0x40 }; reg = w",
    "was := has(0x40); reg &^= 0x40; if !was \{ reg |= 0x40 }",
    "was := has(0x40); reg &^= 0x40; if was \{ return }; reg |= 0x40",
    "var w uint8; if !has(0x40) \{ w |= 0x40 }; reg = reg&^0x40 | w",
    "reg = reg&^0x40 | ^reg&0x40",
  )

  expect summary(body) == "7:6 g (gain); 5:0 always 0"
}

test "a flag that tests another bit of the word is still named by that" {
  test = each("reg&1 == 0", "reg&1 != 0")
  expect summary("if {test} \{ reg |= 4 }") == "7:6 g (gain); 5:3 always 0; 2 reg (f); 1:0 always 0"
}
