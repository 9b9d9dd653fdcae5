// These tests run the real main on a simulated machine.
import server/scenarios { CommandResult, run_command, write_file }

// Go isn't installed on that machine, so test/run.sh covers the standard library.
fn with_files(files: [(Str, Str)], scene: fn()) {
  scenarios.run(main, autostart: false, other_programs: _ => 127, () => {
    for (name, contents) in files { write_file("./{name}", contents) }
    scene()
  })
}

fn with_code(code: Str, scene: fn()) { with_files([("a.go", "package a\n{code}")], scene) }

test "each result is drawn, and a bool or a constant takes one line" with scenarios {
  with_code(`func f(w uint8) (uint8, bool, int8) { return w >> 2, w&4 != 0, -1 }`, () => {
    expect run_command("a.go") == CommandResult {
      stdout: """
        == f (a.go:2)

        result 1 (uint8, line 2)
          7   6   5   4   3   2   1   0
        ┌───────┬───────────────────────┐
        │ 0   0 │        w[7:2]         │
        └───────┴───────────────────────┘
           7:6  always 0
           5:0  w[7:2]

        result 2 (bool, line 2): w[2]

        result 3 (int8, line 2): always -1

        """,
    }
  })
}

fn refusal(message: Str) -> CommandResult {
  CommandResult { exit_code: 2, stderr: "bittrace: {message}\n" }
}

test "input that can't be read is refused" with scenarios {
  with_code(`func f() uint8 { return x }`, () => {
    expect run_command("a.go") == refusal("a.go:2:25: undefined: x")
    expect run_command("b.go") == refusal("b.go: no such file or folder")
    expect run_command("").exit_code == 2
  })
}

test "a function that can't be traced isn't passed off as clean" with scenarios {
  with_code(`func f[T ~uint8](a, b T) T { return a | b }`, () => {
    expect run_command("a.go") == refusal(
      "a.go:2:37: f isn't traced: `a | b` has a type that's generic, or that comes from a package that wasn't loaded"
    )
  })
}

test "the --width option beats a comment" with scenarios {
  with_code("//bits:width x=5\nfunc f(x uint8) uint8 \{ return x }", () => {
    expect run_command("a.go").stdout.contains("4:0  x[4:0]")
    expect run_command("a.go --width x=2").stdout.contains("1:0  x[1:0]")
  })
}

test "a width that can't be used is an error" with scenarios {
  with_code(`func f(x int8) {}`, () => {
    expect run_command("a.go -w y=3") == refusal("--width: no input named y is read")
    expect run_command("a.go -w {each("x=9", "x=u8")}")
      == refusal("--width: x is declared wider than its type, int8")
    expect run_command("a.go -w x=0")
      == refusal("--width: expected NAME=BITS, with 1 to 64 bits, but got x=0")
  })
}

test "a collision is drawn and reported, and the exit code is 1" with scenarios {
  with_code(`func f(a, b uint8) uint8 { return a&0xF8 | b>>3 }`, () => {
    expect run_command("a.go") == CommandResult {
      exit_code: 1,
      stdout: """
        == f (a.go:2)

        result (uint8, line 2)
          7   6   5   4   3   2   1   0
        ┌───────────┬───────┬───────────┐
        │  a[7:5]   │  !!   │  b[5:3]   │
        └───────────┴───────┴───────────┘
           7:5  a[7:5]
           4:3  unknown, collision: a[4:3] with b[7:6]
           2:0  b[5:3]

        a.go:2:42: collision: a[4:3] and b[7:6] are combined in bits 4:3
            a&0xF8 | b>>3

        """,
    }
  })
}

test "a package that isn't loaded only stops the functions that need its types" with scenarios {
  code = `
    import "example.com/go-rpio/v4"
    func good(m uint8) { var t uint8 = rpio.Read(); if rpio.Ready() && m > 0 { rpio.Write(t<<4 | m&15) } }
    func bad(m uint8) uint8 { return rpio.Read()<<4 | m }
    `
  with_code(code, () => {
    result = run_command("a.go -w t=4")
    expect result.stdout.contains("argument 1 of rpio.Write")
      and result.stdout.contains("7:4  t[3:0]")
    expect result.exit_code == 2
      and result.stderr.starts_with("bittrace: a.go:4:34: bad isn't traced")
  })
}

test "--func leaves out the other functions and their findings" with scenarios {
  with_code(`func any(a, b int) int { return a | b }; func on() bool { return true }`, () => {
    expect run_command("a.go").exit_code == 1
    expect run_command("a.go --func on")
      == CommandResult { stdout: "== on (a.go:2)\n\nresult (bool, line 2): always 1\n" }
    expect run_command("a.go --func off") == refusal("--func: there's no function named off")
  })
}

test "--func leaves out another function that can't be traced" with scenarios {
  with_code(`func f[T ~uint8](a, b T) T { return a | b }; func on() bool { return true }`, () => {
    expect run_command("a.go --func on")
      == CommandResult { stdout: "== on (a.go:2)\n\nresult (bool, line 2): always 1\n" }
    expect run_command("a.go --func f").exit_code == 2
  })
}

test "--arch sets the width of int, uint and uintptr" with scenarios {
  kind = each("int", "uint", "uintptr")
  sign = if kind == "int" { "" } else { "u" }
  with_code("func f(x uint8) {kind} \{ return {kind}(x) << 28 }", () => {
    wide = run_command("a.go")
    expect wide.exit_code == 0 and wide.stdout.contains("result ({sign}int64, line 2)")
    expect wide.stdout.ends_with(" 63:36  always 0\n 35:28  x[7:0]\n  27:0  always 0\n")
    for arch in ["amd64", "arm64", "riscv64"] { expect run_command("a.go --arch {arch}") == wide }

    narrow = run_command("a.go --arch arm")
    expect narrow.exit_code == 1 and narrow.stdout.contains("result ({sign}int32, line 2)")
    expect narrow.stdout.contains("┘\n 31:28  x[3:0]\n  27:0  always 0\n")
    expect narrow.stdout.contains("cut off: no word gets x[7:4]\n")
    for arch in ["386", "mips"] { expect run_command("a.go --arch {arch}") == narrow }
  })
}

test "--arch sets where an int has its sign" with scenarios {
  code = `
    func f(x uint32) uint64 { return uint64(int(x)) }
    func g(x uint32) bool { return int(x) < 0 }
    `
  with_code(code, () => {
    expect run_command("a.go -f f").exit_code == 0
    expect run_command("a.go -f f --arch arm").stdout
      .contains("sign spreads: the sign bit x[31] is copied into bits 63:32")
    expect run_command("a.go -f g").stdout.contains("comparison never succeeds")
    expect run_command("a.go -f g --arch arm")
      == CommandResult { stdout: "== g (a.go:3)\n\nresult (bool, line 3): x[31]\n" }
  })
}

test "constants and declared widths have to fit the machine that --arch names" with scenarios {
  with_code(`func f(x int) uint { return ^uint(0) }`, () => {
    expect run_command("a.go -w x=33").stdout.ends_with("always 18446744073709551615\n")
    expect run_command("a.go -w x=32 --arch arm").stdout.ends_with("always 4294967295\n")
    too_wide = run_command("a.go -w x=33 --arch arm")
    expect too_wide.exit_code == 2
    expect too_wide.stderr == "bittrace: --width: x is declared wider than its type, int32\n"
  })
}

test "a machine that Go doesn't have is refused" with scenarios {
  with_code(`func f() {}`, () => {
    expect run_command("a.go --arch z80") == refusal(`Go has no architecture named "z80"`)
  })
}

test "a field that clears its place collides with the field that was there" with scenarios {
  code = `
    //bits:width mode=3 gain=2
    func Pack(mode, gain uint8) uint8 {
    	var w uint8
    	w = w&^0xC0 | gain<<6
    	w = w&^0x70 | mode<<4
    	return w
    }
    `
  with_code(code, () => {
    expect run_command("a.go") == CommandResult {
      exit_code: 1,
      stdout: """
        == Pack (a.go:3)

        result (uint8, line 7)
          7   6   5   4   3   2   1   0
        ┌───┬───────────┬───────────────┐
        │ga…│ mode[2:0] │ 0   0   0   0 │
        └───┴───────────┴───────────────┘
             7  gain[1]
           6:4  mode[2:0]
           3:0  always 0

        a.go:6:14: collision: gain[0] and mode[2] are combined in bit 6
            w&^0x70 | mode<<4

        """,
    }
  })
}

test "a field collides though a helper clears its place" with scenarios {
  code = `
    func put(w, v, mask uint8, at uint) uint8 { return w&^(mask<<at) | (v&mask)<<at }
    func Pack(mode, gain uint8) uint8 {
    	w := put(0, mode, 7, 4)
    	return put(w, gain, 3, 6)
    }
    `
  with_code(code, () => {
    expect run_command("a.go --func Pack") == CommandResult {
      exit_code: 1,
      stdout: """
        == Pack (a.go:3)

        result (uint8, line 5)
          7   6   5   4   3   2   1   0
        ┌───────┬───────┬───────────────┐
        │ gain  │ mode  │ 0   0   0   0 │
        └───────┴───────┴───────────────┘
           7:6  gain[1:0]
           5:4  mode[1:0]
           3:0  always 0

        a.go:5:9: collision: mode[2] and gain[0] are combined in bit 6
            put(w, gain, 3, 6), which runs w&^(mask<<at) | (v&mask)<<at

        """,
    }
  })
}

test "bits that came with the word, were picked off or were sent may be replaced" with scenarios {
  code = `
    var reg uint8
    func SetMode(m uint8) { reg = reg&^0x70 | (m&7)<<4 }
    func Adc(hi, lo, ch uint8) uint16 {
    	return (uint16(hi)<<8|uint16(lo))&0x3FF | uint16(ch&7)<<10
    }
    func Sent(out chan uint8, id, a, b uint8) {
    	w := (id&15)<<4 | a&15
    	out <- w
    	w = w&^15 | b&15
    	out <- w
    }
    `
  with_code(code, () => {
    expect run_command("a.go") == CommandResult {
      stdout: """
        == SetMode (a.go:3)

        stored in reg (uint8, line 3)
          7   6   5   4   3   2   1   0
        ┌───┬───────────┬───────────────┐
        │reg│  m[2:0]   │   reg[3:0]    │
        └───┴───────────┴───────────────┘
             7  reg[7]
           6:4  m[2:0]
           3:0  reg[3:0]

        == Adc (a.go:4)

        result (uint16, line 5)
         15  14  13  12  11  10   9   8   7   6   5   4   3   2   1   0
        ┌───────────┬───────────┬───────┬───────────────────────────────┐
        │ 0   0   0 │  ch[2:0]  │hi[1:0]│            lo[7:0]            │
        └───────────┴───────────┴───────┴───────────────────────────────┘
         15:13  always 0
         12:10  ch[2:0]
           9:8  hi[1:0]
           7:0  lo[7:0]

        == Sent (a.go:7)

        value sent on out (uint8, line 9)
          7   6   5   4   3   2   1   0
        ┌───────────────┬───────────────┐
        │    id[3:0]    │    a[3:0]     │
        └───────────────┴───────────────┘
           7:4  id[3:0]
           3:0  a[3:0]

        value sent on out (uint8, line 11)
          7   6   5   4   3   2   1   0
        ┌───────────────┬───────────────┐
        │    id[3:0]    │    b[3:0]     │
        └───────────────┴───────────────┘
           7:4  id[3:0]
           3:0  b[3:0]

        """,
    }
  })
}

test "a word that methods build is drawn, with its collision" with scenarios {
  code = `
    type S struct{ w uint8 }
    func (s *S) hot() { s.w |= 4 }
    func (s *S) low() { s.w |= 4 }
    func (s *S) Pack(h, l bool) {
    	s.w = 0
    	if h { s.hot() }
    	if l { s.low() }
    }
    `
  with_code(code, () => {
    expect run_command("a.go --func S.Pack") == CommandResult {
      exit_code: 1,
      stdout: """
        == S.Pack (a.go:5)

        stored in s.w (uint8, line 8)
          7   6   5   4   3   2   1   0
        ┌───────────────────┬───┬───────┐
        │ 0   0   0   0   0 │ ? │ 0   0 │
        └───────────────────┴───┴───────┘
           7:3  always 0
             2  unknown: 1 if l, else h
           1:0  always 0

        a.go:8:9: collision: h and l are combined in bit 2
            s.low(), which runs s.w |= 4

        """,
    }
  })
}

test "a collision is found in a word that's changed through a pointer" with scenarios {
  code = `
    func set(w *uint8, v uint8, at uint) { *w |= v << at }
    type S struct{ w uint8 }
    //bits:width a=4 b=4
    func Pack(s *S, a, b uint8) {
    	s.w = 0
    	set(&s.w, a, 0)
    	set(&s.w, b, 3)
    }
    `
  with_code(code, () => {
    expect run_command("a.go --func Pack") == CommandResult {
      exit_code: 1,
      stdout: """
        == Pack (a.go:5)

        stored in s.w (uint8, line 8)
          7   6   5   4   3   2   1   0
        ┌───┬───────────┬───┬───────────┐
        │ 0 │  b[3:1]   │!! │  a[2:0]   │
        └───┴───────────┴───┴───────────┘
             7  always 0
           6:4  b[3:1]
             3  unknown, collision: a[3] with b[0]
           2:0  a[2:0]

        a.go:8:2: collision: a[3] and b[0] are combined in bit 3
            set(&s.w, b, 3), which runs *w |= v << at

        """,
    }
  })
}

test "a word that setters rebuild is drawn once" with scenarios {
  code = `
    var status uint8
    func setMode(m uint8) { status = status&^0x38 | (m&7)<<3 }
    func setGain(g uint8) { status = status&^0xC0 | (g&3)<<6 }
    func Pack(mode, gain uint8) {
    	status = 0
    	setMode(mode)
    	setGain(gain)
    }
    `
  with_code(code, () => {
    expect run_command("a.go --func Pack") == CommandResult {
      stdout: """
        == Pack (a.go:5)

        stored in status (uint8, line 8)
          7   6   5   4   3   2   1   0
        ┌───────┬───────────┬───────────┐
        │ gain  │ mode[2:0] │ 0   0   0 │
        └───────┴───────────┴───────────┘
           7:6  gain[1:0]
           5:3  mode[2:0]
           2:0  always 0

        """,
    }
  })
}

test "a setter's field collides though it clears its place" with scenarios {
  code = `
    var status uint8
    func setMode(m uint8) { status = status&^0x70 | (m&7)<<4 }
    func setGain(g uint8) { status = status&^0xC0 | (g&3)<<6 }
    func Pack(mode, gain uint8) {
    	status = 0
    	setMode(mode)
    	setGain(gain)
    }
    `
  with_code(code, () => {
    expect run_command("a.go --func Pack") == CommandResult {
      exit_code: 1,
      stdout: """
        == Pack (a.go:5)

        stored in status (uint8, line 8)
          7   6   5   4   3   2   1   0
        ┌───────┬───────┬───────────────┐
        │ gain  │ mode  │ 0   0   0   0 │
        └───────┴───────┴───────────────┘
           7:6  gain[1:0]
           5:4  mode[1:0]
           3:0  always 0

        a.go:8:2: collision: mode[2] and gain[0] are combined in bit 6
            setGain(gain), which runs status&^0xC0 | (g&3)<<6

        """,
    }
  })
}

fn warning(at: Str, function: Str, call: Str) -> Text {
  reason = "`{call}` may change a word that's being packed, and isn't followed"
  "bittrace: a.go:{at}: {function} isn't fully traced: {reason}\n"
}

test "a caller whose setter isn't followed isn't passed off as clean" with scenarios {
  code = `
    var status uint8
    func set(n uint8) { if n > 0 { status |= 4; set(n - 1) } }
    func Pack(a, b uint8) { status = 0; set(a); set(b) }
    `
  with_code(code, () => {
    expect run_command("a.go --func Pack")
      == CommandResult { exit_code: 2, stderr: warning("4:37", "Pack", "set(a)") }
  })
}

test "a function that reads a sensor keeps its report" with scenarios {
  code = `
    type Sensor interface{ Read() uint16 }
    type adc struct{ hi, lo uint8; last uint16 }
    func (a *adc) Read() uint16 {
    	a.last = uint16(a.hi)<<8 | uint16(a.lo)
    	return a.last
    }
    func Sample(s Sensor, ch uint8) uint8 {
    	v := s.Read()
    	return (ch&3)<<5 | uint8(v&63)
    }
    `
  with_code(code, () => {
    expect run_command("a.go --func Sample") == CommandResult {
      exit_code: 2,
      stderr: warning("9:7", "Sample", "s.Read()"),
      stdout: """
        == Sample (a.go:8)

        result (uint8, line 10)
          7   6   5   4   3   2   1   0
        ┌───┬───┬───┬───────────────────┐
        │ 0 │ch │!! │      v[4:0]       │
        └───┴───┴───┴───────────────────┘
             7  always 0
             6  ch[1]
             5  unknown, collision: ch[0] with v[5]
           4:0  v[4:0]

        a.go:10:19: collision: ch[0] and v[5] are combined in bit 5
            (ch&3)<<5 | uint8(v&63)

        """,
    }
  })
}

test "what an unfollowed call may change isn't known afterwards" with scenarios {
  code = `
    type Setter interface{ Set(uint8) }
    var reg uint8
    type low struct{}
    func (low) Set(v uint8) { reg |= v & 31 }
    func Pack(s Setter, a, b uint8) uint8 {
    	reg = (a & 15) << 4
    	s.Set(b)
    	return reg
    }
    `
  with_code(code, () => {
    expect run_command("a.go --func Pack") == CommandResult {
      exit_code: 2,
      stderr: warning("8:2", "Pack", "s.Set(b)"),
      stdout: """
        == Pack (a.go:6)

        stored in reg (uint8, line 7)
          7   6   5   4   3   2   1   0
        ┌───────────────┬───────────────┐
        │    a[3:0]     │ 0   0   0   0 │
        └───────────────┴───────────────┘
           7:4  a[3:0]
           3:0  always 0

        result (uint8, line 9)
          7   6   5   4   3   2   1   0
        ┌───────────────────────────────┐
        │           reg[7:0]            │
        └───────────────────────────────┘
           7:0  reg[7:0]

        """,
    }
  })
}

test "the callers of a function that's partly traced keep their reports too" with scenarios {
  code = `
    type Sensor interface{ Read() uint8 }
    type adc struct{ last uint8 }
    func (a *adc) Read() uint8 { a.last |= 1; return a.last }
    func Sample(s Sensor) uint8 { return s.Read() >> 1 }
    func Status(s Sensor, id uint8) uint8 { return Sample(s)&15 | (id&31)<<3 }
    `
  with_code(code, () => {
    result = run_command("a.go")
    expect result.exit_code == 2
    expect result.stderr
      == warning("5:38", "Sample", "s.Read()") + warning("6:48", "Status", "Sample(s)")
    expect result.stdout.contains("   7:4  id[4:1]\n")
    expect result.stdout.contains(
      "a.go:6:61: collision: Sample(s)[3] and id[0] are combined in bit 3"
    )
  })
}

test "a flag that's switched on or off is no collision" with scenarios {
  code = `
    var reg uint8
    func SetFan(on bool) {
    	if on { reg |= 4 } else { reg &^= 4 }
    }
    `
  with_code(code, () => {
    expect run_command("a.go") == CommandResult {
      stdout: """
        == SetFan (a.go:3)

        stored in reg (uint8, line 4)
          7   6   5   4   3   2   1   0
        ┌───────────────────┬───┬───────┐
        │     reg[7:3]      │on │  reg  │
        └───────────────────┴───┴───────┘
           7:3  reg[7:3]
             2  on
           1:0  reg[1:0]

        """,
    }
  })
}

test "a flag may be switched in either order, and with an early return" with scenarios {
  code = `
    func Top(w uint8, on bool) uint8 {
    	if !on { w &= 0x7F } else { w |= 0x80 }
    	return w
    }
    func Early(w uint8, on bool) uint8 {
    	if on { return w | 4 }
    	return w &^ 4
    }
    `
  with_code(code, () => {
    expect run_command("a.go") == CommandResult {
      stdout: """
        == Top (a.go:2)

        result (uint8, line 4)
          7   6   5   4   3   2   1   0
        ┌───┬───────────────────────────┐
        │on │          w[6:0]           │
        └───┴───────────────────────────┘
             7  on
           6:0  w[6:0]

        == Early (a.go:6)

        result (uint8, line 7)
          7   6   5   4   3   2   1   0
        ┌───────────────────┬───┬───────┐
        │      w[7:3]       │ 1 │w[1:0] │
        └───────────────────┴───┴───────┘
           7:3  w[7:3]
             2  always 1
           1:0  w[1:0]

        result (uint8, line 8)
          7   6   5   4   3   2   1   0
        ┌───────────────────┬───┬───────┐
        │      w[7:3]       │ 0 │w[1:0] │
        └───────────────────┴───┴───────┘
           7:3  w[7:3]
             2  always 0
           1:0  w[1:0]

        """,
    }
  })
}

test "a flag may be switched by a setter" with scenarios {
  code = `
    var reg uint8
    func flag(bit uint8, on bool) {
    	if on { reg |= bit } else { reg &^= bit }
    }
    func Both(a, b bool) {
    	flag(4, a)
    	flag(8, b)
    }
    `
  with_code(code, () => {
    expect run_command("a.go --func Both") == CommandResult {
      stdout: """
        == Both (a.go:6)

        stored in reg (uint8, line 8)
          7   6   5   4   3   2   1   0
        ┌───────────────┬───┬───┬───────┐
        │   reg[7:4]    │ b │ a │  reg  │
        └───────────────┴───┴───┴───────┘
           7:4  reg[7:4]
             3  b
             2  a
           1:0  reg[1:0]

        """,
    }
  })
}

test "a switched flag collides with a field that was put in its place" with scenarios {
  code = `
    var reg uint8
    func Mix(m uint8, on bool) {
    	reg = reg&^7 | m&7
    	if on { reg |= 4 } else { reg &^= 4 }
    }
    func Shifted(r uint8, on bool) uint8 {
    	w := (r & 15) << 1
    	if on { w |= 4 } else { w &^= 4 }
    	return w
    }
    `
  with_code(code, () => {
    expect run_command("a.go") == CommandResult {
      exit_code: 1,
      stdout: """
        == Mix (a.go:3)

        stored in reg (uint8, line 5)
          7   6   5   4   3   2   1   0
        ┌───────────────────┬───┬───────┐
        │     reg[7:3]      │on │m[1:0] │
        └───────────────────┴───┴───────┘
           7:3  reg[7:3]
             2  on
           1:0  m[1:0]

        a.go:5:14: collision: m[2] and on are combined in bit 2
            reg |= 4

        == Shifted (a.go:7)

        result (uint8, line 10)
          7   6   5   4   3   2   1   0
        ┌───────────┬───────┬───┬───┬───┐
        │ 0   0   0 │r[3:2] │on │ r │ 0 │
        └───────────┴───────┴───┴───┴───┘
           7:5  always 0
           4:3  r[3:2]
             2  on
             1  r[0]
             0  always 0

        a.go:9:12: collision: r[1] and on are combined in bit 2
            w |= 4

        """,
    }
  })
}

test "setters that each take a lock still collide" with scenarios {
  code = """

    import "sync"

    type Dev struct \{
    	mu     sync.Mutex
    	status uint8
    }

    func (d *Dev) SetMode(m uint8) \{
    	d.mu.Lock()
    	defer d.mu.Unlock()
    	d.status = d.status&^0x70 | (m&7)<<4
    }

    func (d *Dev) SetGain(g uint8) \{
    	d.mu.Lock()
    	defer d.mu.Unlock()
    	d.status = d.status&^0xC0 | (g&3)<<6
    }

    func (d *Dev) Setup(m, g uint8) \{
    	d.SetMode(m)
    	d.SetGain(g)
    }
    """
  with_code(code, () => {
    expect run_command("a.go --func Dev.Setup") == CommandResult {
      exit_code: 1,
      stdout: """
        == Dev.Setup (a.go:22)

        stored in d.status (uint8, line 23)
          7   6   5   4   3   2   1   0
        ┌───┬───────────┬───────────────┐
        │st…│  m[2:0]   │ d.status[3:0] │
        └───┴───────────┴───────────────┘
             7  d.status[7]
           6:4  m[2:0]
           3:0  d.status[3:0]

        stored in d.status (uint8, line 24)
          7   6   5   4   3   2   1   0
        ┌───────┬───────────────────────┐
        │g[1:0] │     d.status[5:0]     │
        └───────┴───────────────────────┘
           7:6  g[1:0]
           5:0  d.status[5:0]

        a.go:24:2: collision: m[2] and g[0] are combined in bit 6
            d.SetGain(g), which runs d.status&^0xC0 | (g&3)<<6

        """,
    }
  })
}

test "a log line and a reading don't hide a collision" with scenarios {
  code = """

    import (
    	"fmt"
    	"log"
    )

    var status uint8

    func readGain() uint8 \{
    	var n uint8
    	fmt.Scan(&n)
    	return n
    }

    func Poll(m uint8) \{
    	status = status&^0x70 | (m&7)<<4
    	log.Println("mode set")
    	g := readGain()
    	status = status&^0xC0 | (g&3)<<6
    }
    """
  with_code(code, () => {
    expect run_command("a.go --func Poll") == CommandResult {
      exit_code: 1,
      stdout: """
        == Poll (a.go:16)

        stored in status (uint8, line 17)
          7   6   5   4   3   2   1   0
        ┌───┬───────────┬───────────────┐
        │st…│  m[2:0]   │  status[3:0]  │
        └───┴───────────┴───────────────┘
             7  status[7]
           6:4  m[2:0]
           3:0  status[3:0]

        stored in status (uint8, line 20)
          7   6   5   4   3   2   1   0
        ┌───────┬───────────────────────┐
        │g[1:0] │      status[5:0]      │
        └───────┴───────────────────────┘
           7:6  g[1:0]
           5:0  status[5:0]

        a.go:20:24: collision: m[2] and g[0] are combined in bit 6
            status&^0xC0 | (g&3)<<6

        """,
    }
  })
}

test "a field may be replaced after a call that may read its word" with scenarios {
  code = """

    import "fmt"

    type Dev struct\{ status uint8 }

    func (d *Dev) flush() \{ fmt.Println(d.status) }

    func (d *Dev) Shown(m, g uint8) \{
    	d.status = d.status&^0x70 | (m&7)<<4
    	d.flush()
    	d.status = d.status&^0xC0 | (g&3)<<6
    }

    func (d *Dev) Lent(m, g uint8) \{
    	d.status = d.status&^0x70 | (m&7)<<4
    	fmt.Println(d)
    	d.status = d.status&^0xC0 | (g&3)<<6
    }
    """
  with_code(code, () => {
    expect run_command("a.go --func Dev.Shown --func Dev.Lent") == CommandResult {
      stdout: """
        == Dev.Shown (a.go:9)

        stored in d.status (uint8, line 10)
          7   6   5   4   3   2   1   0
        ┌───┬───────────┬───────────────┐
        │st…│  m[2:0]   │ d.status[3:0] │
        └───┴───────────┴───────────────┘
             7  d.status[7]
           6:4  m[2:0]
           3:0  d.status[3:0]

        stored in d.status (uint8, line 12)
          7   6   5   4   3   2   1   0
        ┌───────┬───────────────────────┐
        │g[1:0] │     d.status[5:0]     │
        └───────┴───────────────────────┘
           7:6  g[1:0]
           5:0  d.status[5:0]

        == Dev.Lent (a.go:15)

        stored in d.status (uint8, line 16)
          7   6   5   4   3   2   1   0
        ┌───┬───────────┬───────────────┐
        │st…│  m[2:0]   │ d.status[3:0] │
        └───┴───────────┴───────────────┘
             7  d.status[7]
           6:4  m[2:0]
           3:0  d.status[3:0]

        stored in d.status (uint8, line 18)
          7   6   5   4   3   2   1   0
        ┌───────┬───────────────────────┐
        │g[1:0] │     d.status[5:0]     │
        └───────┴───────────────────────┘
           7:6  g[1:0]
           5:0  d.status[5:0]

        """,
    }
  })
}

test "`(*r).w` is the same word as `r.w`" with scenarios {
  code = """

    type Reg struct\{ w uint8 }

    func Fill(r *Reg, m, g uint8) \{
    	r.w = 0
    	(*r).w |= (g & 3) << 6
    	r.w = r.w&^0x70 | (m&7)<<4
    }
    """
  with_code(code, () => {
    expect run_command("a.go") == CommandResult {
      exit_code: 1,
      stdout: """
        == Fill (a.go:5)

        stored in r.w (uint8, line 8)
          7   6   5   4   3   2   1   0
        ┌───┬───────────┬───────────────┐
        │ g │  m[2:0]   │ 0   0   0   0 │
        └───┴───────────┴───────────────┘
             7  g[1]
           6:4  m[2:0]
           3:0  always 0

        a.go:8:18: collision: g[0] and m[2] are combined in bit 6
            r.w&^0x70 | (m&7)<<4

        """,
    }
  })
}

test "a map's element is a word, as a slice's is" with scenarios {
  code = """

    func Wrong(regs map[int]uint8, m, g uint8) \{
    	regs[3] = regs[3]&^0xC0 | (g&3)<<6
    	regs[3] = regs[3]&^0x70 | (m&7)<<4
    }

    func Right(regs map[int]uint8, m, g uint8) \{
    	regs[4] = (g & 3) << 6
    	regs[4] |= m & 7
    }
    """
  with_code(code, () => {
    expect run_command("a.go") == CommandResult {
      exit_code: 1,
      stdout: """
        == Wrong (a.go:3)

        stored in regs[3] (uint8, line 5)
          7   6   5   4   3   2   1   0
        ┌───┬───────────┬───────────────┐
        │ g │  m[2:0]   │ regs[3][3:0]  │
        └───┴───────────┴───────────────┘
             7  g[1]
           6:4  m[2:0]
           3:0  regs[3][3:0]

        a.go:5:26: collision: g[0] and m[2] are combined in bit 6
            regs[3]&^0x70 | (m&7)<<4

        == Right (a.go:8)

        stored in regs[4] (uint8, line 10)
          7   6   5   4   3   2   1   0
        ┌───────┬───────────┬───────────┐
        │g[1:0] │ 0   0   0 │  m[2:0]   │
        └───────┴───────────┴───────────┘
           7:6  g[1:0]
           5:3  always 0
           2:0  m[2:0]

        """,
    }
  })
}

test "packing by sync/atomic isn't passed off as clean" with scenarios {
  code = """

    import "sync/atomic"

    var status uint32

    func Mark(m, g uint32) \{
    	atomic.OrUint32(&status, (g&3)<<6)
    	atomic.OrUint32(&status, (m&7)<<4)
    }
    """
  with_code(code, () => {
    expect run_command("a.go") == CommandResult {
      exit_code: 2,
      stderr: warning("8:2", "Mark", "atomic.OrUint32(&status, (g&3)<<6)"),
      stdout: """
        == Mark (a.go:7)

        argument 2 of atomic.OrUint32 (uint32, line 8)
         31  30  29  28  27  26  25  24  23  22  21  20  19  18  17  16
        ┌───────────────────────────────────────────────────────────────┐
        │ 0   0   0   0   0   0   0   0   0   0   0   0   0   0   0   0 │
        └───────────────────────────────────────────────────────────────┘
         15  14  13  12  11  10   9   8   7   6   5   4   3   2   1   0
        ┌───────────────────────────────┬───────┬───────────────────────┐
        │ 0   0   0   0   0   0   0   0 │g[1:0] │ 0   0   0   0   0   0 │
        └───────────────────────────────┴───────┴───────────────────────┘
          31:8  always 0
           7:6  g[1:0]
           5:0  always 0

        argument 2 of atomic.OrUint32 (uint32, line 9)
         31  30  29  28  27  26  25  24  23  22  21  20  19  18  17  16
        ┌───────────────────────────────────────────────────────────────┐
        │ 0   0   0   0   0   0   0   0   0   0   0   0   0   0   0   0 │
        └───────────────────────────────────────────────────────────────┘
         15  14  13  12  11  10   9   8   7   6   5   4   3   2   1   0
        ┌───────────────────────────────────┬───────────┬───────────────┐
        │ 0   0   0   0   0   0   0   0   0 │  m[2:0]   │ 0   0   0   0 │
        └───────────────────────────────────┴───────────┴───────────────┘
          31:7  always 0
           6:4  m[2:0]
           3:0  always 0

        """,
    }
  })
}

test "the word of a function that isn't traced isn't passed off as clean" with scenarios {
  code = """

    import "example.com/hw"

    func pack(m, g uint8) uint8 \{ return uint8(hw.Level()) | hw.Ready | (g&3)<<6 | (m&7)<<4 }

    func Status(m, g uint8) uint8 \{
    	w := pack(m, g)
    	return w
    }
    """
  reason = "`pack(m, g)` gives an integer from a function that isn't traced"
  with_code(code, () => {
    expect run_command("a.go --func Status") == CommandResult {
      exit_code: 2,
      stderr: "bittrace: a.go:8:7: Status isn't fully traced: {reason}\n",
      stdout: """
        == Status (a.go:7)

        result (uint8, line 9)
          7   6   5   4   3   2   1   0
        ┌───────────────────────────────┐
        │            w[7:0]             │
        └───────────────────────────────┘
           7:0  w[7:0]

        """,
    }
  })
}

test "a method of an embedded type that isn't loaded doesn't refuse the package" with scenarios {
  code = """

    import "example.com/serial"

    type Bench struct \{
    	*serial.Port
    }

    func (b *Bench) Start() \{ b.Write([]byte("go")) }

    func Pack(m, g uint8) uint8 \{ return (g&3)<<6 | (m&7)<<4 }
    """
  with_code(code, () => {
    expect run_command("a.go") == CommandResult {
      exit_code: 1,
      stdout: """
        == Pack (a.go:11)

        result (uint8, line 11)
          7   6   5   4   3   2   1   0
        ┌───┬───┬───────┬───────────────┐
        │ g │!! │m[1:0] │ 0   0   0   0 │
        └───┴───┴───────┴───────────────┘
             7  g[1]
             6  unknown, collision: g[0] with m[2]
           5:4  m[1:0]
           3:0  always 0

        a.go:11:47: collision: g[0] and m[2] are combined in bit 6
            (g&3)<<6 | (m&7)<<4

        """,
    }
  })
}

test "--word finds the overlap of setters that are never called together" with scenarios {
  code = """

    import (
      "sync"
      "time"
    )

    type Dev struct \{
      mu     sync.Mutex
      status uint16
      when   time.Time
    }

    func (d *Dev) SetMode(m uint8) \{
      d.mu.Lock()
      defer d.mu.Unlock()
      d.status = d.status&^0x70 | uint16(m&7)<<4
      d.when = time.Now()
    }

    func (d *Dev) SetGain(g uint8) \{
      d.mu.Lock()
      defer d.mu.Unlock()
      d.status = d.status&^0xC0 | uint16(g&3)<<6
      d.when = time.Now()
    }

    func (d *Dev) Menu(key byte, v uint8) \{
      switch key \{
      case 'm':
        d.SetMode(v)
      case 'g':
        d.SetGain(v)
      }
    }
    """
  with_code(code, () => {
    expect run_command("a.go --word Dev.status") == CommandResult {
      exit_code: 1,
      stdout: """
        == Dev.status (uint16, a.go:10)
         15  14  13  12  11  10   9   8   7   6   5   4   3   2   1   0
        ┌───────────────────────────────┬───┬───┬───────┬───────────────┐
        │ 0   0   0   0   0   0   0   0 │ g │!! │   m   │ 0   0   0   0 │
        └───────────────────────────────┴───┴───┴───────┴───────────────┘
          15:8  always 0
           7:6  g (Dev.SetGain)
           6:4  m (Dev.SetMode)
           3:0  always 0

        collision: g (Dev.SetGain) and m (Dev.SetMode) share bit 6

        """,
    }
  })
}

test "a --word that names no word is refused, and so is --func beside it" with scenarios {
  code = """
    type Dev struct\{ status uint8; on bool }
    type Bench struct\{ Dev }
    var dev Dev
    var on bool
    const top = 3
    func (d *Dev) SetMode(m uint8) \{ d.status = d.status&^0x70 | (m&7)<<4 }
    """
  with_code(code, () => {
    name =
      each("Dev.state", "Dev.on", "Dev", "dev.status", "Bench.status", "status", "on", "top", "m")
    expect run_command("a.go --word Dev.status --word {name}") == refusal(
      "--word: {name} isn't an integer that's a package variable or a struct type's field"
    )

    both = run_command("a.go --word Dev.status --func Dev.SetMode")
    expect both.exit_code == 2 and both.stdout == ""
    expect both.stderr.contains("--word can't be used with --func")
  })
}

test "each word's layout is printed, in the order asked" with scenarios {
  code = """

    type Dev struct\{ status uint8 }
    type Bench struct\{ devs [4]Dev }

    var trim uint16

    func New(id uint8) Dev \{ return Dev\{status: (id & 3) << 6} }

    func (d *Dev) Load(raw uint8) \{ d.status = raw }

    func (b *Bench) SetLevel(i int, level uint8) \{
      b.devs[i].status = b.devs[i].status&^7 | level
    }

    //bits:width offset=4
    func SetOffset(offset int8) \{ trim = trim&^0xF0 | uint16(offset)<<4 }

    func SetProbe(probe uint8) \{ trim = trim&^0xF00 | uint16(probe&15)<<8 }
    """
  with_code(code, () => {
    expect run_command("a.go --word trim --word Dev.status --width level=3") == CommandResult {
      exit_code: 1,
      stdout: """
        == trim (uint16, a.go:6)
         15  14  13  12  11  10   9   8   7   6   5   4   3   2   1   0
        ┌───────────────┬───────────────┬───────────────┬───────────────┐
        │    offset     │!! collision !!│    offset     │ 0   0   0   0 │
        └───────────────┴───────────────┴───────────────┴───────────────┘
          15:4  offset (SetOffset)
          11:8  probe (SetProbe)
           3:0  always 0

        collision: offset (SetOffset) and probe (SetProbe) share bits 11:8

        == Dev.status (uint8, a.go:3)
          7   6   5   4   3   2   1   0
        ┌───────┬───────────┬───────────┐
        │  id   │           │   level   │
        └───────┴───────────┴───────────┘
           7:6  id (New)
           5:3  no field
           2:0  level (Bench.SetLevel)

        """,
    }
  })
}

test "a layout has flags, set bits, and bits that no field fills" with scenarios {
  code = """

    var reg uint8 = 0x80

    func Reset() \{ reg = 0x90 }
    func Start() \{ reg |= 1 }
    func Stop()  \{ reg &^= 1 }

    func SetRange(r uint8) \{ reg = reg&^0x30 | (r&3)<<4 }

    func SetFan(on bool) \{
      if on \{
        reg |= 4
      } else \{
        reg &^= 4
      }
    }

    func Check(celsius int) \{
      if celsius > 90 \{
        reg |= 8
      }
    }
    """
  with_code(code, () => {
    expect run_command("a.go --word reg") == CommandResult {
      stdout: """
        == reg (uint8, a.go:3)
          7   6   5   4   3   2   1   0
        ┌───┬───┬───────┬───┬───┬───┬───┐
        │   │ 0 │   r   │ce…│on │ 0 │set│
        └───┴───┴───────┴───┴───┴───┴───┘
             7  no field
             6  always 0
           5:4  r (SetRange)
             3  celsius > 90 (Check)
             2  on (SetFan)
             1  always 0
             0  set (Start)

        """,
    }
  })
}

test "a setter that's handed a mask, a shift or an address counts for its callers" with scenarios {
  code = """

    type Dev struct\{ status uint16 }

    func (d *Dev) put(mask uint16, at uint, v uint8) \{
      d.status = d.status&^mask | uint16(v)<<at&mask
    }

    func flag(w *uint16, bit uint16, yes bool) \{
      if yes \{
        *w |= bit
      } else \{
        *w &^= bit
      }
    }

    func (d *Dev) SetChannel(ch uint8) \{ d.put(0xF00, 8, ch) }
    func (d *Dev) SetMode(mode uint8)  \{ d.put(0x70, 4, mode) }
    func (d *Dev) SetFan(on bool)      \{ flag(&d.status, 4, on) }
    func (d *Dev) SetDoor(on bool)     \{ flag(&d.status, 4, on) }
    """
  with_code(code, () => {
    expect run_command("a.go --word Dev.status") == CommandResult {
      exit_code: 1,
      stdout: """
        == Dev.status (uint16, a.go:3)
         15  14  13  12  11  10   9   8   7   6   5   4   3   2   1   0
        ┌───────────────┬───────────────┬───┬───────────┬───┬───┬───────┐
        │ 0   0   0   0 │      ch       │ 0 │   mode    │ 0 │!! │ 0   0 │
        └───────────────┴───────────────┴───┴───────────┴───┴───┴───────┘
         15:12  always 0
          11:8  ch (Dev.SetChannel)
             7  always 0
           6:4  mode (Dev.SetMode)
             3  always 0
             2  on (Dev.SetFan)
             2  on (Dev.SetDoor)
           1:0  always 0

        collision: on (Dev.SetFan) and on (Dev.SetDoor) share bit 2

        """,
    }
  })
}

test "a layout that a library may add to is printed, and isn't passed off as complete"
    with scenarios {
  code = """

    import "fmt"

    var reg uint8

    func SetMode(m uint8) \{ reg = reg&^0x70 | (m&7)<<4 }

    func Restore(line string) \{ fmt.Sscan(line, &reg) }
    """
  with_code(code, () => {
    expect run_command("a.go --word reg") == CommandResult {
      exit_code: 2,
      stdout: """
        == reg (uint8, a.go:5)
          7   6   5   4   3   2   1   0
        ┌───┬───────────┬───────────────┐
        │   │     m     │               │
        └───┴───────────┴───────────────┘
             7  no field
           6:4  m (SetMode)
           3:0  no field

        """,
      stderr: "bittrace: a.go:9:29: reg isn't fully traced: `fmt.Sscan(line, &reg)` in Restore may write it, and isn't traced or followed\n",
    }
  })
}

test "without --word, a comment that names fields is only a comment" with scenarios {
  with_code("//bits:field nonsense\nfunc f() \{}", () => {
    expect run_command("a.go") == CommandResult {}
  })
}

test "fields that are given one name don't collide, and the others still do" with scenarios {
  code = """

    var reg uint8

    //bits:field reg[6:4]=mode
    func Init(m, g uint8) \{ reg = (m&7)<<4 | g&3 }

    //bits:field reg[6:4]=mode
    func SetMode(v uint8) \{ reg = reg&^0x70 | (v&7)<<4 }

    func SetGain(g uint8) \{ reg = reg&^3 | g&3 }
    """
  with_code(code, () => {
    expect run_command("a.go --word reg") == CommandResult {
      exit_code: 1,
      stdout: """
        == reg (uint8, a.go:3)
          7   6   5   4   3   2   1   0
        ┌───┬───────────┬───────┬───────┐
        │ 0 │   mode    │ 0   0 │  !!   │
        └───┴───────────┴───────┴───────┘
             7  always 0
           6:4  mode (Init, SetMode)
           3:2  always 0
           1:0  g (Init)
           1:0  g (SetGain)

        collision: g (Init) and g (SetGain) share bits 1:0

        """,
    }
  })
}

test "an entry that names no field is quoted, and the layout is still printed" with scenarios {
  code = """

    var reg uint8

    //bits:field reg[5:3]=mode
    func SetMode(m uint8) \{ reg = reg&^0x70 | (m&7)<<4 }
    """
  with_code(code, () => {
    expect run_command("a.go --word reg") == CommandResult {
      exit_code: 2,
      stdout: """
        == reg (uint8, a.go:3)
          7   6   5   4   3   2   1   0
        ┌───┬───────────┬───────────────┐
        │ 0 │     m     │ 0   0   0   0 │
        └───┴───────────┴───────────────┘
             7  always 0
           6:4  m (SetMode)
           3:0  always 0

        """,
      stderr: "bittrace: a.go:5:1: `reg[5:3]=mode` isn't exactly a field of that function's\n",
    }
  })
}

test "a mode that's written as constants and as a reading is one field" with scenarios {
  code = """

    var reg uint8

    //bits:field reg[6:4]=mode
    func Fast() \{ reg = reg&^0x70 | 0x50 }

    //bits:field reg[6:4]=mode
    func Slow() \{ reg = reg&^0x70 | 0x10 }

    func Off() \{ reg &^= 0x70 }

    //bits:field reg[6:4]=mode
    func SetMode(m uint8) \{ reg = reg&^0x70 | (m&7)<<4 }

    func Start() \{ reg |= 1 }
    """
  with_code(code, () => {
    expect run_command("a.go --word reg") == CommandResult {
      stdout: """
        == reg (uint8, a.go:3)
          7   6   5   4   3   2   1   0
        ┌───┬───────────┬───────────┬───┐
        │ 0 │   mode    │ 0   0   0 │set│
        └───┴───────────┴───────────┴───┘
             7  always 0
           6:4  mode (Fast, Slow, SetMode)
           3:1  always 0
             0  set (Start)

        """,
    }
  })
}

test "a switch's constants are one field, with bits that none of them sets" with scenarios {
  code = """

    type Dev struct\{ status uint16 }

    //bits:field Dev.status[10:8]=range
    func (d *Dev) SetRange(name string) \{
      d.status &^= 0x700
      switch name \{
      case "2V":
        d.status |= 0x100
      case "20V":
        d.status |= 0x200
      case "200V":
        d.status |= 0x300
      }
    }

    func (d *Dev) SetFan(on bool) \{
      if on \{
        d.status |= 4
      } else \{
        d.status &^= 4
      }
    }
    """
  with_code(code, () => {
    expect run_command("a.go --word Dev.status") == CommandResult {
      stdout: """
        == Dev.status (uint16, a.go:3)
         15  14  13  12  11  10   9   8   7   6   5   4   3   2   1   0
        ┌───────────────────┬───────────┬───────────────────┬───┬───────┐
        │ 0   0   0   0   0 │   range   │ 0   0   0   0   0 │on │ 0   0 │
        └───────────────────┴───────────┴───────────────────┴───┴───────┘
         15:11  always 0
          10:8  range (Dev.SetRange)
           7:3  always 0
             2  on (Dev.SetFan)
           1:0  always 0

        """,
    }
  })
}

test "two entries divide a constant that goes through a general setter" with scenarios {
  code = """

    var reg uint8

    func put(mask, v uint8) \{ reg = reg&^mask | v&mask }

    //bits:field reg[6:4]=mode reg[3:2]=gain
    func Preset() \{ put(0x7C, 0x18) }

    //bits:field reg[6:4]=mode
    func Fast() \{ put(0x70, 0x50) }

    //bits:field reg[3:2]=gain
    func SetGain(g uint8) \{ put(0x0C, g<<2) }
    """
  with_code(code, () => {
    expect run_command("a.go --word reg") == CommandResult {
      stdout: """
        == reg (uint8, a.go:3)
          7   6   5   4   3   2   1   0
        ┌───┬───────────┬───────┬───────┐
        │ 0 │   mode    │ gain  │ 0   0 │
        └───┴───────────┴───────┴───────┘
             7  always 0
           6:4  mode (Preset, Fast)
           3:2  gain (Preset, SetGain)
           1:0  always 0

        """,
    }
  })
}

test "the part of a constant that's outside its entry still collides" with scenarios {
  code = """

    var reg uint8

    //bits:field reg[6:4]=mode
    func Slow() \{ reg = reg&^0x70 | 0x10 }

    //bits:field reg[6:4]=mode
    func Turbo() \{ reg = reg&^0x70 | 0xC0 }

    func SetFan(on bool) \{
      if on \{
        reg |= 0x80
      } else \{
        reg &^= 0x80
      }
    }
    """
  with_code(code, () => {
    expect run_command("a.go --word reg") == CommandResult {
      exit_code: 1,
      stdout: """
        == reg (uint8, a.go:3)
          7   6   5   4   3   2   1   0
        ┌───┬───────────┬───────────────┐
        │!! │   mode    │ 0   0   0   0 │
        └───┴───────────┴───────────────┘
             7  set (Turbo)
             7  on (SetFan)
           6:4  mode (Slow, Turbo)
           3:0  always 0

        collision: set (Turbo) and on (SetFan) share bit 7

        """,
    }
  })
}

test "an entry's field collides with those of functions that have no entry" with scenarios {
  code = """

    var reg uint8

    //bits:field reg[6:4]=mode
    func Slow() \{ reg = reg&^0x70 | 0x10 }

    func Mid() \{ reg = reg&^0x70 | 0x20 }

    func SetGain(g uint8) \{ reg = reg&^0xC0 | (g&3)<<6 }
    """
  with_code(code, () => {
    expect run_command("a.go --word reg") == CommandResult {
      exit_code: 1,
      stdout: """
        == reg (uint8, a.go:3)
          7   6   5   4   3   2   1   0
        ┌───┬───┬───┬───┬───────────────┐
        │ g │!! │!! │mo…│ 0   0   0   0 │
        └───┴───┴───┴───┴───────────────┘
           7:6  g (SetGain)
           6:4  mode (Slow)
             5  set (Mid)
           3:0  always 0

        collision: g (SetGain) and mode (Slow) share bit 6
        collision: mode (Slow) and set (Mid) share bit 5

        """,
    }
  })
}

test "an entry takes a constant and a reading that are alternatives" with scenarios {
  code = """

    var reg uint8

    //bits:field reg[6:4]=mode
    func SetMode(m uint8, auto bool) \{
      reg &^= 0x70
      if auto \{
        reg |= 0x50
      } else \{
        reg |= (m & 7) << 4
      }
    }
    """
  with_code(code, () => {
    expect run_command("a.go --word reg") == CommandResult {
      stdout: """
        == reg (uint8, a.go:3)
          7   6   5   4   3   2   1   0
        ┌───┬───────────┬───────────────┐
        │ 0 │   mode    │ 0   0   0   0 │
        └───┴───────────┴───────────────┘
             7  always 0
           6:4  mode (SetMode)
           3:0  always 0

        """,
    }
  })
}

test "an entry doesn't take a narrower reading" with scenarios {
  code = """

    var reg uint8

    //bits:field reg[6:4]=mode
    func SetMode(m uint8) \{ reg = reg&^0x70 | (m&3)<<4 }

    //bits:field reg[2:0]=gain
    func Loud() \{ reg = reg&^7 | 5 }
    """
  with_code(code, () => {
    expect run_command("a.go --word reg") == CommandResult {
      exit_code: 2,
      stdout: """
        == reg (uint8, a.go:3)
          7   6   5   4   3   2   1   0
        ┌───────┬───────┬───┬───────────┐
        │ 0   0 │   m   │ 0 │   gain    │
        └───────┴───────┴───┴───────────┘
           7:6  always 0
           5:4  m (SetMode)
             3  always 0
           2:0  gain (Loud)

        """,
      stderr: "bittrace: a.go:5:1: `reg[6:4]=mode` isn't exactly a field of that function's\n",
    }
  })
}

test "an entry that runs past the top bit leaves the constants as they were" with scenarios {
  code = """

    var reg uint8

    //bits:field reg[8:4]=mode
    func Fast() \{ reg = reg&^0xF0 | 0x50 }
    """
  with_code(code, () => {
    expect run_command("a.go --word reg") == CommandResult {
      exit_code: 2,
      stdout: """
        == reg (uint8, a.go:3)
          7   6   5   4   3   2   1   0
        ┌───┬───┬───┬───┬───────────────┐
        │ 0 │set│ 0 │set│ 0   0   0   0 │
        └───┴───┴───┴───┴───────────────┘
             7  always 0
             6  set (Fast)
             5  always 0
             4  set (Fast)
           3:0  always 0

        """,
      stderr: "bittrace: a.go:5:1: `reg[8:4]=mode` runs past the word's top bit\n",
    }
  })
}

test "a declared width doesn't outlast a store through a pointer" with scenarios {
  code = """

    type Dev struct\{ mode uint8 }

    func settle()

    //bits:width d.mode=3
    func Raise(d *Dev) uint8 \{
    \tp := &d.mode
    \t*p = 0xFF
    \tsettle()
    \treturn d.mode
    }
    """
  with_code(code, () => {
    expect run_command("a.go") == CommandResult {
      stdout: """
        == Raise (a.go:8)

        result (uint8, line 12)
          7   6   5   4   3   2   1   0
        ┌───────────────────────────────┐
        │          d.mode[7:0]          │
        └───────────────────────────────┘
           7:0  d.mode[7:0]

        """,
    }
  })
}

test "fields collide in an element whose index is worked out" with scenarios {
  code = """

    func Set(b []byte, i int, g, m uint8) \{
    \tb[i+1] = b[i+1]&^0xC0 | (g&3)<<6
    \tb[i+1] = b[i+1]&^0x70 | (m&7)<<4
    }
    """
  with_code(code, () => {
    expect run_command("a.go") == CommandResult {
      exit_code: 1,
      stdout: """
        == Set (a.go:3)

        stored in b[i+1] (uint8, line 5)
          7   6   5   4   3   2   1   0
        ┌───┬───────────┬───────────────┐
        │ g │  m[2:0]   │  b[i+1][3:0]  │
        └───┴───────────┴───────────────┘
             7  g[1]
           6:4  m[2:0]
           3:0  b[i+1][3:0]

        a.go:5:24: collision: g[0] and m[2] are combined in bit 6
            b[i+1]&^0x70 | (m&7)<<4

        """,
    }
  })
}

test "one such index is one element, and another is another" with scenarios {
  code = """

    func Fill(b []byte, i int, g, m uint8) \{
    \tb[3*i] = (g & 3) << 6
    \tb[3*i] |= (m & 3) << 4
    }

    func Next(b []byte, i int, g, m uint8) \{
    \tb[i+1] = b[i+1]&^0xC0 | (g&3)<<6
    \tb[i+2] = b[i+2]&^0x70 | (m&7)<<4
    }
    """
  with_code(code, () => {
    expect run_command("a.go") == CommandResult {
      stdout: """
        == Fill (a.go:3)

        stored in b[3*i] (uint8, line 5)
          7   6   5   4   3   2   1   0
        ┌───────┬───────┬───────────────┐
        │g[1:0] │m[1:0] │ 0   0   0   0 │
        └───────┴───────┴───────────────┘
           7:6  g[1:0]
           5:4  m[1:0]
           3:0  always 0

        == Next (a.go:8)

        stored in b[i+1] (uint8, line 9)
          7   6   5   4   3   2   1   0
        ┌───────┬───────────────────────┐
        │g[1:0] │      b[i+1][5:0]      │
        └───────┴───────────────────────┘
           7:6  g[1:0]
           5:0  b[i+1][5:0]

        stored in b[i+2] (uint8, line 10)
          7   6   5   4   3   2   1   0
        ┌───┬───────────┬───────────────┐
        │b[…│  m[2:0]   │  b[i+2][3:0]  │
        └───┴───────────┴───────────────┘
             7  b[i+2][7]
           6:4  m[2:0]
           3:0  b[i+2][3:0]

        """,
    }
  })
}

test "fields collide in a word that begins in a literal" with scenarios {
  code = """

    func Cmd(g, m uint8) []byte \{
    \tb := []byte\{0xA5, 1 | (g&3)<<6}
    \tb[1] = b[1]&^0x70 | (m&7)<<4
    \treturn b
    }
    """
  with_code(code, () => {
    expect run_command("a.go") == CommandResult {
      exit_code: 1,
      stdout: """
        == Cmd (a.go:3)

        element 1 (uint8, line 4)
          7   6   5   4   3   2   1   0
        ┌───────┬───────────────────┬───┐
        │g[1:0] │ 0   0   0   0   0 │ 1 │
        └───────┴───────────────────┴───┘
           7:6  g[1:0]
           5:1  always 0
             0  always 1

        stored in b[1] (uint8, line 5)
          7   6   5   4   3   2   1   0
        ┌───┬───────────┬───────────┬───┐
        │ g │  m[2:0]   │ 0   0   0 │ 1 │
        └───┴───────────┴───────────┴───┘
             7  g[1]
           6:4  m[2:0]
           3:1  always 0
             0  always 1

        a.go:5:20: collision: g[0] and m[2] are combined in bit 6
            b[1]&^0x70 | (m&7)<<4

        """,
    }
  })
}

test "a literal's zeros and constants are known" with scenarios {
  code = """

    type Dev struct \{
    \tname string
    \tw    uint8
    }

    func Cmd(g uint8) []byte \{
    \tb := []byte\{0xA5, 0x01}
    \tb[1] |= (g & 3) << 6
    \treturn b
    }

    func New(g uint8) *Dev \{
    \td := &Dev\{name: "x"}
    \td.w |= (g & 3) << 6
    \treturn d
    }
    """
  with_code(code, () => {
    expect run_command("a.go") == CommandResult {
      stdout: """
        == Cmd (a.go:8)

        stored in b[1] (uint8, line 10)
          7   6   5   4   3   2   1   0
        ┌───────┬───────────────────┬───┐
        │g[1:0] │ 0   0   0   0   0 │ 1 │
        └───────┴───────────────────┴───┘
           7:6  g[1:0]
           5:1  always 0
             0  always 1

        == New (a.go:14)

        stored in d.w (uint8, line 16)
          7   6   5   4   3   2   1   0
        ┌───────┬───────────────────────┐
        │g[1:0] │ 0   0   0   0   0   0 │
        └───────┴───────────────────────┘
           7:6  g[1:0]
           5:0  always 0

        """,
    }
  })
}

test "a flag that's set unless it's already set is a field" with scenarios {
  code = """

    var reg uint8

    func SetGain(g uint8) \{ reg = reg&^0xC0 | g<<6 }

    func Enable() \{
    \tif reg&0x40 != 0 \{
    \t\treturn
    \t}
    \treg |= 0x40
    }

    func Fan(on bool) \{
    \tif !on \{
    \t\treg &^= 4
    \t} else if reg&4 == 0 \{
    \t\treg |= 4
    \t}
    }
    """
  with_code(code, () => {
    expect run_command("a.go --word reg") == CommandResult {
      exit_code: 1,
      stdout: """
        == reg (uint8, a.go:3)
          7   6   5   4   3   2   1   0
        ┌───┬───┬───────────┬───┬───────┐
        │ g │!! │ 0   0   0 │on │ 0   0 │
        └───┴───┴───────────┴───┴───────┘
           7:6  g (SetGain)
             6  set (Enable)
           5:3  always 0
             2  on (Fan)
           1:0  always 0

        collision: g (SetGain) and set (Enable) share bit 6

        """,
    }
  })
}

test "an entry doesn't hide a field that's joined to one that has been sent" with scenarios {
  code = """

    var reg uint8

    func send(uint8)

    //bits:field reg[6:4]=mode
    func Start(m, g uint8) \{
    \treg = reg&^0x70 | (m&7)<<4
    \tsend(reg)
    \treg |= (g & 7) << 4
    }
    """
  with_code(code, () => {
    expect run_command("a.go --word reg") == CommandResult {
      exit_code: 1,
      stdout: """
        == reg (uint8, a.go:3)
          7   6   5   4   3   2   1   0
        ┌───┬───────────┬───────────────┐
        │ 0 │    !!     │ 0   0   0   0 │
        └───┴───────────┴───────────────┘
             7  always 0
           6:4  mode (Start)
           6:4  mode (Start)
           3:0  always 0

        collision: mode (Start) and mode (Start) share bits 6:4

        """,
    }
  })
}

test "a field whose top bit is shifted out is cut off" with scenarios {
  code = """
    package bench

    //bits:width channel=4 reading=13
    func Pack(channel, reading uint16) uint16 \{
    \treturn channel<<13 | reading
    }
    """
  with_files([("bench.go", code)], () => {
    expect run_command("bench.go") == CommandResult {
      exit_code: 1,
      stdout: """
        == Pack (bench.go:4)

        result (uint16, line 5)
         15  14  13  12  11  10   9   8   7   6   5   4   3   2   1   0
        ┌───────────┬───────────────────────────────────────────────────┐
        │  channel  │                   reading[12:0]                   │
        └───────────┴───────────────────────────────────────────────────┘
         15:13  channel[2:0]
          12:0  reading[12:0]

        bench.go:5:16: cut off: no word gets channel[3]
            channel<<13

        """,
    }
  })
}

test "a sign that spreads over a field is drawn and reported" with scenarios {
  code = """
    package bench

    func Trim(probe uint8, offset int8) uint16 \{
    \treturn uint16(probe&3)<<8 | uint16(offset)
    }
    """
  with_files([("bench.go", code)], () => {
    expect run_command("bench.go") == CommandResult {
      exit_code: 1,
      stdout: """
        == Trim (bench.go:3)

        result (uint16, line 4)
         15  14  13  12  11  10   9   8   7   6   5   4   3   2   1   0
        ┌───────────────────────┬───────┬───────────────────────────────┐
        │  copies of offset[7]  │  !!   │          offset[7:0]          │
        └───────────────────────┴───────┴───────────────────────────────┘
         15:10  copies of offset[7]
           9:8  unknown, collision: probe[1:0] with copies of offset[7]
           7:0  offset[7:0]

        bench.go:4:28: collision: probe[1:0] and copies of offset[7] are combined in bits 9:8
            uint16(probe&3)<<8 | uint16(offset)

        bench.go:4:28: sign spreads: the sign bit offset[7] is copied into bits 15:8
            uint16(probe&3)<<8 | uint16(offset)

        """,
    }
  })
}

test "a mask that erases everything is reported, and so is a comparison that can't go both ways"
    with scenarios {
  code = """
    package bench

    func Mode(status uint8) uint8 \{
    \treturn status >> 4 & 0x70
    }

    func Idle(status uint8) bool \{
    \treturn status&0x70 == 3
    }

    func Busy(status uint8) bool \{
    \treturn status&0x70 != 3
    }
    """
  with_files([("bench.go", code)], () => {
    expect run_command("bench.go") == CommandResult {
      exit_code: 1,
      stdout: """
        == Mode (bench.go:3)

        result (uint8, line 4): always 0

        bench.go:4:21: mask erases everything: the left side has only status[7:4] in bits 3:0, and the right is 0x70
            status >> 4 & 0x70

        == Idle (bench.go:7)

        result (bool, line 8): always 0

        bench.go:8:21: comparison never succeeds: the left side has only status[6:4] in bits 6:4, and the right is 3
            status&0x70 == 3

        == Busy (bench.go:11)

        result (bool, line 12): always 1

        bench.go:12:21: comparison never fails: the left side has only status[6:4] in bits 6:4, and the right is 3
            status&0x70 != 3

        """,
    }
  })
}

test "a package's files are read together, for the machine that --arch names" with scenarios {
  layout = """
    package bench

    const countShift = 12
    """
  pack = """
    package bench

    func Stamp(count, level uint) uint \{
    \treturn count&0xFFFFF<<countShift | level&0x3FF
    }
    """
  with_files([("layout.go", layout), ("pack.go", pack)], () => {
    expect run_command("layout.go pack.go --arch arm") == CommandResult {
      stdout: """
        == Stamp (pack.go:3)

        result (uint32, line 4)
         31  30  29  28  27  26  25  24  23  22  21  20  19  18  17  16
        ┌───────────────────────────────────────────────────────────────┐
        │                          count[19:4]                          │
        └───────────────────────────────────────────────────────────────┘
         15  14  13  12  11  10   9   8   7   6   5   4   3   2   1   0
        ┌───────────────┬───────┬───────────────────────────────────────┐
        │  count[3:0]   │ 0   0 │              level[9:0]               │
        └───────────────┴───────┴───────────────────────────────────────┘
         31:12  count[19:0]
         11:10  always 0
           9:0  level[9:0]

        """,
    }
  })
}

test "a loop that reverses a reading is drawn bit by bit" with scenarios {
  code = """
    package bench

    func Reverse(nibble uint8) uint8 \{
    \tvar w uint8
    \tfor i := 0; i < 4; i++ \{
    \t\tw |= nibble >> i & 1 << (7 - i)
    \t}
    \treturn w
    }
    """
  with_files([("bench.go", code)], () => {
    expect run_command("bench.go") == CommandResult {
      stdout: """
        == Reverse (bench.go:3)

        result (uint8, line 8)
          7   6   5   4   3   2   1   0
        ┌───┬───┬───┬───┬───────────────┐
        │ni…│ni…│ni…│ni…│ 0   0   0   0 │
        └───┴───┴───┴───┴───────────────┘
             7  nibble[0]
             6  nibble[1]
             5  nibble[2]
             4  nibble[3]
           3:0  always 0

        """,
    }
  })
}

test "a word that's updated under two names keeps its diagrams, and isn't passed off as clean"
    with scenarios {
  code = """
    package bench

    type Reg struct\{ w uint8 }

    func Fill(r *Reg, gain, mode uint8) \{
    \tr.w = r.w&^0xC0 | (gain&3)<<6
    \tp := &r.w
    \t*p = *p&^0x70 | (mode&7)<<4
    }
    """
  with_files([("bench.go", code)], () => {
    expect run_command("bench.go") == CommandResult {
      exit_code: 2,
      stdout: """
        == Fill (bench.go:5)

        stored in r.w (uint8, line 6)
          7   6   5   4   3   2   1   0
        ┌───────┬───────────────────────┐
        │ gain  │       r.w[5:0]        │
        └───────┴───────────────────────┘
           7:6  gain[1:0]
           5:0  r.w[5:0]

        stored in (*p) (uint8, line 8)
          7   6   5   4   3   2   1   0
        ┌───┬───────────┬───────────────┐
        │(*…│ mode[2:0] │   (*p)[3:0]   │
        └───┴───────────┴───────────────┘
             7  (*p)[7]
           6:4  mode[2:0]
           3:0  (*p)[3:0]

        """,
      stderr: "bittrace: bench.go:8:16: Fill isn't fully traced: `*p&^0x70 | (mode&7)<<4` may replace a field that was put in the same word under another name\n",
    }
  })
}

test "an entry makes one field of two readings that are each sent" with scenarios {
  code = """
    package bench

    var reg uint8

    func send(uint8)

    //bits:field reg[6:4]=mode
    func Sweep(first, second uint8) \{
    \treg = reg&^0x70 | (first&7)<<4
    \tsend(reg)
    \treg = reg&^0x70 | (second&7)<<4
    \tsend(reg)
    }
    """
  with_files([("bench.go", code)], () => {
    expect run_command("bench.go --word reg") == CommandResult {
      stdout: """
        == reg (uint8, bench.go:3)
          7   6   5   4   3   2   1   0
        ┌───┬───────────┬───────────────┐
        │ 0 │   mode    │ 0   0   0   0 │
        └───┴───────────┴───────────────┘
             7  always 0
           6:4  mode (Sweep)
           3:0  always 0

        """,
    }
  })
}

test "a width that names no input is an error, and the diagram is still printed" with scenarios {
  code = """
    package bench

    func Pack(mode uint8) uint8 \{
    \treturn mode&7<<4 | 1
    }
    """
  with_files([("bench.go", code)], () => {
    expect run_command("bench.go --width mdoe=3") == CommandResult {
      exit_code: 2,
      stdout: """
        == Pack (bench.go:3)

        result (uint8, line 4)
          7   6   5   4   3   2   1   0
        ┌───┬───────────┬───────────┬───┐
        │ 0 │ mode[2:0] │ 0   0   0 │ 1 │
        └───┴───────────┴───────────┴───┘
             7  always 0
           6:4  mode[2:0]
           3:1  always 0
             0  always 1

        """,
      stderr: "bittrace: --width: no input named mdoe is read\n",
    }
  })
}
