// Declared widths inside the helpers and setters that are followed.
import ../testing/go_code { findings, words }

test "a helper reads with its caller's declared widths, and with its own" {
  code = `
    type sensor struct{ gain, mode uint8 }

    //bits:width s.gain=2
    func (s *sensor) pack() uint8 { return s.gain<<3 | s.mode }

    //bits:width now.mode=3
    func f(now *sensor) (uint8, uint8) { return now.pack(), now.gain }
    `
  expect words(code) == [
    "result 1 = 7:5 always 0, 4:3 now.gain[1:0], 2:0 now.mode[2:0]",
    "result 2 = 7:0 now.gain[7:0]",
  ]
}

test "a setter reads with its caller's declared widths and with its own, which don't leak" {
  code = `
    var status, mode, gain uint8

    //bits:width gain=2
    func pack() { status = gain<<6 | mode }

    //bits:width mode=3
    func f(on bool) uint8 { status = 0; if on { pack() }; return gain }
    `
  expect findings(code) == []
  expect words(code).has("result = 7:0 gain[7:0]")
}

test "of a setter's width and its caller's for one input, the later wins" {
  setter = "//bits:width r.g=4\nfunc set(r *box) \{ status = r.g << 1 }"
  caller = "//bits:width r.g=2\nfunc f(r *box) \{ set(r) }"
  start = "var status uint8\ntype box struct\{ g uint8 }"
  expect words("{start}\n{setter}\n{caller}")
    == ["stored in status = 7:3 always 0, 2:1 r.g[1:0], 0 always 0"]
  expect words("{start}\n{caller}\n{setter}")
    == ["stored in status = 7:5 always 0, 4:1 r.g[3:0], 0 always 0"]
}

test "a width isn't applied to a global that a parameter hides, or that a setter has changed" {
  code = `
    var status, mode uint8
    func pack() { status = mode >> 1 }
    func grow() { mode <<= 4 }

    //bits:width mode=3
    func hides(mode uint8) { pack() }

    //bits:width mode=3
    func f(log func()) uint8 { grow(); log(); return mode }
    `
  expect words(code, "hides") == ["stored in status = 7 always 0, 6:0 (global mode)[7:1]"]
  expect words(code).last() == "result = 7:0 mode[7:0]"
}

test "a setter's width isn't applied to a variable of its own that it has changed" {
  code = `
    var status uint8
    var scan func()

    //bits:width t.g=2
    func set() { var t struct{ g uint8 }; t.g = 255; scan(); status = t.g << 1 }

    func f() { set() }
    `
  expect words(code) == ["stored in status = 7:1 t.g[6:0], 0 always 0"]
}

test "a setter's result is followed, unless its width is declared" {
  code = `
    var count, adc uint8
    func read() uint8 { count = 2; return adc >> 1 }
    `
  caller = "func f() uint8 \{ temp := read(); return temp }"
  expect words("{code}\n{caller}") == ["result = 7 always 0, 6:0 adc[7:1]"]
  expect words("{code}\n//bits:width {each("temp", "read()")}=3\n{caller}")
    == ["result = 7:3 always 0, 2:0 temp[2:0]"]
}
