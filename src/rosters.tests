import ./traces { layout_of }

fn summary(code: Str) -> Text { layout_of("var reg, other uint8\n{code}").join("; ") }

test "fields are one only if they have the same given name and the same bits" {
  code = `
    //bits:field reg[2:0]=mode reg[7]=fan
    func a(x uint8, on bool) { reg = x&7; if on { reg |= 0x80 } }
    //bits:field reg[7:7]=fan
    func b() { reg |= 0x80 }
    //bits:field reg[1:0]=mode
    func c(x uint8) { reg = x&3 }
    `
  expect summary(code)
    == "7 fan (a, b); 6:3 always 0; 2:0 mode (a); 1:0 mode (c); collision: mode (a) and mode (c) share bits 1:0"
}

test "a reading's own name, or another given one, doesn't do" {
  code = "//bits:field reg[0]=on\nfunc a(x uint8) \{ reg = x&1 }\n"
  other = each("", "//bits:field reg[0]=off\n", "//bits:field other[0]=on\n")
  expect summary("{code}{other}func b(on uint8) \{ reg = on&1; other = on&1 }")
    .ends_with(" (b) share bit 0")
}

fn named(body: Str) -> Text {
  summary("var log func()\n//bits:field reg[0]=n\nfunc f(a, b uint8, x, y bool) \{ {body} }")
}

test "two fields that one function combines still collide" {
  body = each(
    "reg = a&1 | b&1",
    "reg |= a&1; reg |= b&1",
    "reg |= a&1; log(); reg |= b&1",
    "reg = reg&^1 | a&1; reg = reg&^1 | b&1",
    "reg = reg&^1 | a&1; log(); reg &^= 1; reg |= b&1",
    "w := reg | a&1; w = w&^1 | b&1; reg = w",
    "reg = a&1; if x \{ reg |= 1 }",
    "if x \{ reg |= 1 }; if y \{ reg |= 1 }",
  )

  expect named(body) == "7:1 always 0; 0 n (f); 0 n (f); collision: n (f) and n (f) share bit 0"
}

test "two that it writes as alternatives are one" {
  body = each(
    "if x \{ reg = reg&^1 | a&1 } else \{ reg = reg&^1 | b&1 }",
    "if x \{ reg |= 1 } else if y \{ reg |= 1 }",
    "reg = a&1; log(); reg = b&1",
  )

  expect named(body) == "7:1 always 0; 0 n (f)"
}

test "a malformed entry is quoted and ignored, and the others still count" {
  entry =
    each("reg", "reg=m", "reg[2:0]", "reg[2:0]=", "reg[0:2]=m", "reg[a]=m", "[2:0]=m", "reg[999]=m")
  expect summary("//bits:field {entry} reg[2:0]=mode\nfunc f(x uint8) \{ reg = x&7 }")
    == "7:3 always 0; 2:0 mode (f); a.go:3:1: expected WORD[HIGH:LOW]=NAME above a function, but got `{entry}`"
  expect summary("//bits:field reg[0]=on\n").ends_with("above a function, but got `reg[0]=on`")
  expect summary("//bits:field\nfunc f() \{}").ends_with("but got ``")
}

test "so is one that isn't exactly a field of that function's" {
  entry = each("reg[1:0]=m", "reg[3:0]=m", "reg[7]=m", "rag[2:0]=m")
  code = "//bits:field {entry}\nfunc f(x uint8) \{ reg = x&7; g() }\nfunc g() \{ reg |= 0x80 }"
  expect summary(code)
    == "7 set (g); 6:3 always 0; 2:0 x (f); a.go:3:1: `{entry}` isn't exactly a field of that function's"
}

test "an entry covers its function's literals, and no other function on the same line" {
  code = `
    //bits:field reg[0]=n
    func f(a uint8) any { reg = a&1; return func(b uint8) { reg = b&1 } }; func g(c uint8) { reg = c&1 }
    `
  expect summary(code)
    == "7:1 always 0; 0 n (f, f.func1); 0 c (g); collision: n (f, f.func1) and c (g) share bit 0"
}

test "an entry that runs past the word's top bit is quoted and ignored" {
  entry = each("reg[8:4]=m", "reg[8]=m", "reg[70]=m", "reg[255:0]=m")
  expect summary("//bits:field reg[7:4]=top {entry}\nfunc f() \{ reg |= 0xF0 }")
    == "7:4 top (f); 3:0 always 0; a.go:3:1: `{entry}` runs past the word's top bit"
}
