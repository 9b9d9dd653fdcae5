// `//bits:field` entries, from Go source to layouts.
import ../testing/go_code { layout_of }

fn summary(code: Str) -> Text { layout_of("var reg, other uint8\n{code}").join("; ") }

test "fields are one only if they have the same given name and the same bits" {
  code = `
    //bits:field reg[2:0]=mode reg[7]=fan
    func a(x uint8, on bool) { reg = x&7; if on { reg |= 0x80 } }
    //bits:field reg[7:7]=fan
    func b() { reg |= 0x80 }
    //bits:field reg[1:0]=mode
    func c(x uint8) { reg = x&3 }
    `
  expect summary(code)
    == "7 fan (a, b); 6:3 always 0; 2:0 mode (a); 1:0 mode (c); collision: mode (a) and mode (c) share bits 1:0"
}

test "a reading's own name, or another given one, doesn't do" {
  code = "//bits:field reg[0]=on\nfunc a(x uint8) \{ reg = x&1 }\n"
  other = each("", "//bits:field reg[0]=off\n", "//bits:field other[0]=on\n")
  expect summary("{code}{other}func b(on uint8) \{ reg = on&1; other = on&1 }")
    .ends_with(" (b) share bit 0")
}

fn named(body: Str) -> Text {
  summary("var log func()\n//bits:field reg[0]=n\nfunc f(a, b uint8, x, y bool) \{ {body} }")
}

test "two fields that one function combines still collide" {
  body = each(
    "reg = a&1 | b&1",
    "reg |= a&1; reg |= b&1",
    "reg |= a&1; log(); reg |= b&1",
    "reg = reg&^1 | a&1; reg = reg&^1 | b&1",
    "reg = reg&^1 | a&1; log(); reg &^= 1; reg |= b&1",
    "w := reg | a&1; w = w&^1 | b&1; reg = w",
    "reg = a&1; if x \{ reg |= 1 }",
    "if x \{ reg |= 1 }; if y \{ reg |= 1 }",
  )

  expect named(body) == "7:1 always 0; 0 n (f); 0 n (f); collision: n (f) and n (f) share bit 0"
}

test "two fields that one function writes as alternatives are one, under an entry" {
  body = each(
    "if x \{ reg = reg&^1 | a&1 } else \{ reg = reg&^1 | b&1 }",
    "if x \{ reg |= 1 } else if y \{ reg |= 1 }",
    "reg = a&1; log(); reg = b&1",
  )

  expect named(body) == "7:1 always 0; 0 n (f)"
}

test "a malformed entry is quoted and ignored, and the others still count" {
  entry =
    each("reg", "reg=m", "reg[2:0]", "reg[2:0]=", "reg[0:2]=m", "reg[a]=m", "[2:0]=m", "reg[999]=m")
  expect summary("//bits:field {entry} reg[2:0]=mode\nfunc f(x uint8) \{ reg = x&7 }")
    == "7:3 always 0; 2:0 mode (f); a.go:3:1: expected WORD[HIGH:LOW]=NAME above a function, but got `{entry}`"
  expect summary("//bits:field reg[0]=on\n").ends_with("above a function, but got `reg[0]=on`")
  expect summary("//bits:field\nfunc f() \{}").ends_with("but got ``")
}

test "an entry is quoted and ignored if it has no constant to take, and isn't exactly a reading" {
  entry = each("reg[1:0]=m", "reg[3:0]=m", "reg[7]=m", "rag[2:0]=m")
  code = "//bits:field {entry}\nfunc f(x uint8) \{ reg = x&7; g() }\nfunc g() \{ reg |= 0x80 }"
  expect summary(code)
    == "7 set (g); 6:3 always 0; 2:0 x (f); a.go:3:1: `{entry}` isn't exactly a field of that function's"
}

test "an entry covers its function's literals, and no other function on the same line" {
  code = `
    //bits:field reg[0]=n
    func f(a uint8) any { reg = a&1; return func(b uint8) { reg = b&1 } }; func g(c uint8) { reg = c&1 }
    `
  expect summary(code)
    == "7:1 always 0; 0 n (f, f.func1); 0 c (g); collision: n (f, f.func1) and c (g) share bit 0"
}

test "an entry that runs past the word's top bit is quoted and ignored" {
  entry = each("reg[8:4]=m", "reg[8]=m", "reg[70]=m", "reg[255:0]=m")
  expect summary("//bits:field reg[7:4]=top {entry}\nfunc f() \{ reg |= 0xF0 }")
    == "7:4 top (f); 3:0 always 0; a.go:3:1: `{entry}` runs past the word's top bit"
}

// For a function f that has these entries.
fn with_entries(entries: Str, body: Str) -> Text {
  summary(
    "var log func(); func send(uint8)\n//bits:field {entries}\nfunc f(m, n uint8, x, y bool) \{ {body} }"
  )
}

test "an entry takes in flags and set bits, and is drawn with all of its own" {
  body = each(
    "reg = reg&^0x70 | 0x50",
    "reg |= 0x20",
    "if x \{ reg |= 0x10 }; if y \{ reg |= 0x40 }",
    "if x \{ reg = 0x50 } else \{ reg = 0 }",
    "reg = reg&^0x70 | 0x10; if x \{ reg |= 0x40 }",
    "switch n \{ case 1: reg |= 0x10; case 2: reg |= 0x30; default: reg |= 0x50 }",
    "w := reg&^0x70; switch n \{ case 1, 2: w |= 0x10; case 3: w |= 0x30 }; reg = w",
    "if x \{ reg = reg&^0x70 | 0x50; return }; reg = reg&^0x70 | (m&7)<<4",
  )

  expect with_entries("reg[6:4]=mode", body) == "7 always 0; 6:4 mode (f); 3:0 always 0"
}

test "an entry can have every bit of the widest word" {
  expect layout_of("var reg int64\n//bits:field reg[63:0]=all\nfunc f() \{ reg |= -1<<63 | 5 }")
    == ["63:0 all (f)"]
}

test "the parts of a constant that are outside stay fields, under the old name" {
  (body, name) = each(("reg |= 0xFC", "set"), ("if x \{ reg |= 0xFC }", "x"))
  expect with_entries("reg[6:4]=mode", body)
    == "7 {name} (f); 6:4 mode (f); 3:2 {name} (f); 1:0 always 0"
}

test "a reading that lies within an entry isn't taken with the constants" {
  expect with_entries("reg[6:4]=mode", "reg = reg&^0x70 | 0x40 | (m&3)<<4")
    == "7 always 0; 6:4 mode (f); 5:4 m (f); 3:0 always 0; collision: mode (f) and m (f) share bits 5:4"
}

test "a flag and a reading that are drawn as one field can be taken together or apart" {
  body = "reg |= (m&7)<<4; if m&8 != 0 \{ reg |= 0x80 }"
  expect with_entries("reg[7:4]=all", body) == "7:4 all (f); 3:0 always 0"
  expect with_entries("reg[7]=top", body) == "7 top (f); 6:4 m (f); 3:0 always 0"
  expect with_entries("reg[6:4]=mode", body) == "7 m (f); 6:4 mode (f); 3:0 always 0"
}

test "the later entry takes a bit, and one that's left with nothing is no error" {
  body = "reg |= 0x50"
  expect with_entries("reg[4]=low reg[6:4]=mode", body) == "7 always 0; 6:4 mode (f); 3:0 always 0"
  expect with_entries("reg[6:4]=mode reg[6]=high reg[4]=low", body)
    == "7 always 0; 6 high (f); 5 always 0; 4 low (f); 3:0 always 0"
  expect with_entries("reg[6:4]=mode reg[4]=low", body)
    == "7 always 0; 6:4 mode (f); 4 low (f); 3:0 always 0; collision: mode (f) and low (f) share bit 4"
  expect with_entries("reg[6:4]=mode reg[6:4]=mode", body)
    == "7 always 0; 6:4 mode (f); 3:0 always 0"
}

test "an entry that runs past the top bit takes nothing from an earlier one" {
  expect with_entries("reg[6:4]=mode reg[8:4]=wide", "reg |= 0x50")
    == "7 always 0; 6:4 mode (f); 3:0 always 0; a.go:4:1: `reg[8:4]=wide` runs past the word's top bit"
}

test "a function that only clears the bits, or assigns a constant, has nothing to take" {
  (body, bits) = each(("reg &^= 0xFF", "always 0"), ("reg = 0xFF", "no field"))
  expect with_entries("reg[6:4]=mode", body)
    == "7:0 {bits}; a.go:4:1: `reg[6:4]=mode` isn't exactly a field of that function's"
}

test "an entry takes nothing from a function that its own calls" {
  code = "//bits:field reg[6:4]=mode\nfunc f() \{ reg |= 0x10; g() }\nfunc g() \{ reg |= 0x40 }"
  expect summary(code)
    == "7 always 0; 6:4 mode (f); 6 set (g); 3:0 always 0; collision: mode (f) and set (g) share bit 6"
}

const combined = "7 always 0; 6:4 mode (f); 6:4 mode (f); 3:0 always 0; collision: mode (f) and mode (f) share bits 6:4"

test "a constant that's combined with another field in one position still collides" {
  body = each(
    "reg |= (m&7)<<4; reg |= 0x50",
    "reg |= 0x50; log(); reg |= (m&7)<<4",
    "reg = reg&^0x70 | (m&7)<<4; if x \{ reg |= 0x40 }",
    "reg = reg&^0x70 | (m&7)<<4; if x \{ reg = reg&^0x70 | 0x50 }",
    "reg = reg&^0x70 | (m&7)<<4; reg = reg&^0x70 | 0x50",
    "reg = reg&^0x70 | 0x10; if x \{ reg |= 0x50 }",
    "reg |= 0x10; reg = reg&^0x70 | 0x10; if x \{ reg |= 0x50 }",
    "if x \{ reg |= 0x10 }; if y \{ reg |= 0x30 }",
  )

  expect with_entries("reg[6:4]=mode", body) == combined
}

test "two flags that only meet outside an entry are one field inside it" {
  expect with_entries("reg[6:4]=mode", "if x \{ reg |= 0x90 }; if y \{ reg |= 0xA0 }")
    == "7 x (f); 7 y (f); 6:4 mode (f); 3:0 always 0; collision: x (f) and y (f) share bit 7"
}

test "a flag is taken in when it comes by way of a variable or a helper" {
  body = each(
    "w := uint8(0x10); if x \{ w = 0x40 }; reg = reg&^0x70 | w",
    "w := uint8(1); if m&8 != 0 \{ w = 2 }; reg = reg&^0x70 | w<<4",
    "w := uint8(0x10); if reg&1 != 0 \{ w = 0x40 }; reg = reg&^0x70 | w",
    "reg = reg&^0x70 | one(x)<<4 | one(m > 9)<<6",
    "if x \{ other = 1 } else \{ other = 2 }; reg = reg&^0x70 | other<<4",
    "switch n \{ case 1: other = 1; case 2: other = 2; default: other = 3 }; reg |= other<<4",
  )

  code = "func one(is bool) uint8 \{ if is \{ return 1 }; return 0 }\n//bits:field reg[6:4]=mode"
  expect summary("{code}\nfunc f(m, n uint8, x bool) \{ {body} }")
    == "7 always 0; 6:4 mode (f); 3:0 always 0"
}

test "a reading stays one when it's tested, clamped or picked from several constants" {
  body = each(
    "if m&1 != 0 \{ other = 1 } else \{ other = 2 }; reg |= (m&3)<<4",
    "if m > 3 \{ m = 3 }; reg |= m<<4",
    "switch n \{ case 1: m = 1; case 2: m = 2; default: m = 3 }; reg |= m<<4",
  )

  expect with_entries("reg[6:4]=mode", body)
    == "7:6 always 0; 5:4 m (f); 3:0 always 0; a.go:4:1: `reg[6:4]=mode` isn't exactly a field of that function's"
}

test "a reading of one bit isn't a flag" {
  body = each("", "if m&1 != 0 \{ log() }", "if m&1 != 0 \{ x = true } else \{ x = false }")
  expect with_entries("reg[6:4]=mode", "{body}; reg |= (m&1)<<4")
    == "7:5 always 0; 4 m (f); 3:0 always 0; a.go:4:1: `reg[6:4]=mode` isn't exactly a field of that function's"
}

test "a field that's assigned is combined with what's then joined to it, even after a call" {
  body = each(
    "if x \{ reg = 0x10 } else \{ reg = 0 }; reg |= m<<4",
    "if x \{ reg = 0x10 } else \{ reg = 0 }; log(); if y \{ reg |= 0x30 }",
    "reg = m<<4; log(); reg |= 0x40",
    "reg = m<<4; log(); reg |= 0x80; log(); reg &^= 0x80; if x \{ reg |= 0x10 }",
  )

  expect with_entries("reg[7:4]=mode", body)
    .ends_with("collision: mode (f) and mode (f) share bits 7:4")
}

test "sending the word, or falling through to a case, doesn't hide what's combined" {
  body = each(
    "reg = reg&^0x70 | (m&7)<<4; send(reg); reg |= (n&7)<<4",
    "reg &^= 0x70; if x \{ reg |= 0x10 }; send(reg); if y \{ reg |= 0x30 }",
    "reg &^= 0x70; switch n \{ case 0: reg |= 0x10; fallthrough; case 1: reg |= 0x30 }",
  )

  expect with_entries("reg[6:4]=mode", body) == combined
}

test "a mode that's sent, then cleared and replaced, is one field" {
  first = each("reg = reg&^0x70 | (m&7)<<4", "reg &^= 0x70; if x \{ reg |= 0x10 }")
  second = each("reg = reg&^0x70 | (n&7)<<4", "reg &^= 0x70; send(reg); if y \{ reg |= 0x30 }")
  expect with_entries("reg[6:4]=mode", "{first}; send(reg); {second}")
    == "7 always 0; 6:4 mode (f); 3:0 always 0"
  other = each("reg |= m&3", "reg = m&3 | reg", "reg = reg&^3 | m&3; log()")
  expect with_entries("reg[6:4]=mode", "{first}; send(reg); {other}; {second}")
    == "7 always 0; 6:4 mode (f); 3:2 always 0; 1:0 m (f)"
}

test "a mode that a function of the package's sends, and that's then replaced, is one field" {
  code = """
    func send(uint8)
    func flush() \{ {each("send(reg)", "write()")} }
    func write() \{ send(reg) }
    //bits:field reg[6:4]=mode
    func f(m, n uint8) \{ reg = reg&^0x70 | (m&7)<<4; flush(); reg = reg&^0x70 | (n&7)<<4 }
    """
  expect summary(code) == "7 always 0; 6:4 mode (f); 3:0 always 0"
}

test "a default isn't combined with what replaces it" {
  body = each(
    "if x \{ reg = reg&^0x70 | 0x50 }",
    "reg = reg&^0x70 | (m&7)<<4",
    "log(); reg &^= 0x70; log(); reg |= (m&7)<<4",
    "switch n \{ case 1: reg = reg&^0x70 | 0x30; case 2: reg = reg&^0x70 | 0x50 }",
  )

  expect with_entries("reg[6:4]=mode", "reg = reg&^0x70 | 0x10; {body}")
    == "7 always 0; 6:4 mode (f); 3:0 always 0"
}

test "a switch's cases aren't combined with each other by what comes after them" {
  cases = "switch n \{ case 1: reg |= 0x10; case 2: reg |= 0x30; case 3: reg |= 0x50 }"
  expect with_entries("reg[6:4]=mode", "{cases}; reg ^= 0x10")
    == "7 always 0; 6:4 mode (f); 3:0 always 0"
  expect with_entries("reg[6:4]=mode", "{cases}; if x \{ reg |= 0x10 }") == combined
}

type At = Int where 0 <= it <= 7
type Top = Int where 0 <= it <= 8  // The highest is past the word's top bit.

// An entry, whose ends may come in either order.
data Entry { end: Top, other_end: At, is_mode: Bool }

fn Entry.low(self) -> Int { min(@end, @other_end) }

fn Entry.high(self) -> Int { max(@end, @other_end) }

fn Entry.name(self) -> Str {
  if @is_mode { "mode" } else { "gain" }
}

fn Entry.text(self) -> Text { "reg[{@high()}:{@low()}]={@name()}" }

// A function that either joins a constant to the word, or else a reading.
data Setter { ones: u8, reading: (At, At), entries: [Entry?; 3] }

fn Setter.given(self) -> List<Entry> { @entries.filter_map(each => each) }

fn Setter.reading_ends(self) -> (Int, Int) {
  (min(@reading.0, @reading.1), max(@reading.0, @reading.1))
}

fn Setter.code(self, name: Str) -> Text {
  (low, high) = @reading_ends()
  mask = (2 << high) - (1 << low)
  comments = @given().map(entry => "//bits:field {entry.text()}\n").join("")
  """
    {comments}func {name}(on bool, m uint8) \{
      if on \{ reg |= {@ones} } else \{ reg = reg&^{mask} | m&{mask} }
    }
    """
}

// A slow model of what the entries take, a bit at a time.
type Model {
  named: Map<Text, List<Text>> = Map(),  // The functions of each named field, by its bits and name.
  others: List<Text> = [],
  quoted: List<Text> = [],
}

fn range_text(low: Int, high: Int) -> Text {
  if low == high { "{low}" } else { "{high}:{low}" }
}

fn Model.take_in(edit self, entry: Entry, function: Str) {
  key = "{range_text(entry.low(), entry.high())} {entry.name()}"
  @named.get_or_insert(key, []).push_unique(function)
}

fn Model.add(edit self, setter: Setter, function: Str) {
  (low, high) = setter.reading_ends()

  // A whole word that's loaded from one input is no field.
  reading: (Int, Int)? = if (low, high) == (0, 7) { none } else { (low, high) }
  is_one = List.filled_by(8, at => (setter.ones >> at) & 1 == 1)
  for entry in setter.given() {
    if entry.high() > 7
        or not (is_one[entry.low()..=entry.high()].has(true)
          or (entry.low(), entry.high()) == reading) {
      @quoted.push(entry.text())
    }
  }

  entries = setter.given().filter(entry => entry.high() <= 7)
  if entries.last_where(entry => (entry.low(), entry.high()) == reading) is some(entry) {
    @take_in(entry, function)
  } else if reading is not none {
    @others.push("{range_text(low, high)} m ({function})")
  }

  var start = 0
  for at in 0..=8 {
    if at < 8 and is_one[at] {
      taker = entries.last_where(entry => entry.low() <= at <= entry.high()) else continue
      @take_in(taker, function)
    }

    if start < at { @others.push("{range_text(start, at - 1)} on ({function})") }
    start = at + 1
  }
}

test "the fields and the quoted entries are a model's" (first: Setter, second: Setter) {
  var model = Model {}
  model.add(first, "f")
  model.add(second, "g")
  lines = layout_of("var reg uint8\n{first.code("f")}\n{second.code("g")}")
  fields = lines.filter(line => line[0].is_digit() and line.ends_with(")"))
  named = model.named.map((field, functions) => "{field} ({functions.join(", ")})")
  expect fields.sorted() == (named + model.others).sorted()
  quoted =
    lines.filter(line => line.starts_with("a.go:")).filter_map(line => line.split('`').get(1))
  expect quoted.join(" ") == model.quoted.join(" ")
}
