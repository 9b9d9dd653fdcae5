// The command's options, and what it refuses. Its whole reports are in command_tests/.
import server/scenarios { CommandResult, run_command }
import ./testing/command { refusal, with_code, with_files }

test "each result is drawn, and a bool or a constant takes one line" with scenarios {
  with_code(`func f(w uint8) (uint8, bool, int8) { return w >> 2, w&4 != 0, -1 }`, () => {
    expect run_command("a.go") == CommandResult {
      stdout: """
        == f (a.go:2)

        result 1 (uint8, line 2)
          7   6   5   4   3   2   1   0
        ┌───────┬───────────────────────┐
        │ 0   0 │        w[7:2]         │
        └───────┴───────────────────────┘
           7:6  always 0
           5:0  w[7:2]

        result 2 (bool, line 2): w[2]

        result 3 (int8, line 2): always -1

        """,
    }
  })
}

test "input that can't be read is refused" with scenarios {
  with_code(`func f() uint8 { return x }`, () => {
    expect run_command("a.go") == refusal("a.go:2:25: undefined: x")
    expect run_command("b.go") == refusal("b.go: no such file or folder")
    expect run_command("").exit_code == 2
  })
}

test "the --width option beats a comment" with scenarios {
  with_code("//bits:width x=5\nfunc f(x uint8) uint8 \{ return x }", () => {
    expect run_command("a.go").stdout.contains("4:0  x[4:0]")
    expect run_command("a.go --width x=2").stdout.contains("1:0  x[1:0]")
  })
}

test "a width that can't be used is an error" with scenarios {
  with_code(`func f(x int8) {}`, () => {
    expect run_command("a.go -w y=3") == refusal("--width: no input named y is read")
    expect run_command("a.go -w {each("x=9", "x=u8")}")
      == refusal("--width: x is declared wider than its type, int8")
    expect run_command("a.go -w x=0")
      == refusal("--width: expected NAME=BITS, with 1 to 64 bits, but got x=0")
  })
}

test "a width that names no input is an error, and the diagram is still printed" with scenarios {
  code = """
    package bench

    func Pack(mode uint8) uint8 \{
    \treturn mode&7<<4 | 1
    }
    """
  with_files([("bench.go", code)], () => {
    expect run_command("bench.go --width mdoe=3") == CommandResult {
      exit_code: 2,
      stdout: """
        == Pack (bench.go:3)

        result (uint8, line 4)
          7   6   5   4   3   2   1   0
        ┌───┬───────────┬───────────┬───┐
        │ 0 │ mode[2:0] │ 0   0   0 │ 1 │
        └───┴───────────┴───────────┴───┘
             7  always 0
           6:4  mode[2:0]
           3:1  always 0
             0  always 1

        """,
      stderr: "bittrace: --width: no input named mdoe is read\n",
    }
  })
}

test "--func leaves out the other functions and their findings" with scenarios {
  with_code(`func any(a, b int) int { return a | b }; func on() bool { return true }`, () => {
    expect run_command("a.go").exit_code == 1
    expect run_command("a.go --func on")
      == CommandResult { stdout: "== on (a.go:2)\n\nresult (bool, line 2): always 1\n" }
    expect run_command("a.go --func off") == refusal("--func: there's no function named off")
  })
}

test "--func leaves out another function that can't be traced" with scenarios {
  with_code(`func f[T ~uint8](a, b T) T { return a | b }; func on() bool { return true }`, () => {
    expect run_command("a.go --func on")
      == CommandResult { stdout: "== on (a.go:2)\n\nresult (bool, line 2): always 1\n" }
    expect run_command("a.go --func f").exit_code == 2
  })
}

test "--arch sets the width of int, uint and uintptr" with scenarios {
  kind = each("int", "uint", "uintptr")
  sign = if kind == "int" { "" } else { "u" }
  with_code("func f(x uint8) {kind} \{ return {kind}(x) << 28 }", () => {
    wide = run_command("a.go")
    expect wide.exit_code == 0 and wide.stdout.contains("result ({sign}int64, line 2)")
    expect wide.stdout.ends_with(" 63:36  always 0\n 35:28  x[7:0]\n  27:0  always 0\n")
    for arch in ["amd64", "arm64", "riscv64"] { expect run_command("a.go --arch {arch}") == wide }

    narrow = run_command("a.go --arch arm")
    expect narrow.exit_code == 1 and narrow.stdout.contains("result ({sign}int32, line 2)")
    expect narrow.stdout.contains("┘\n 31:28  x[3:0]\n  27:0  always 0\n")
    expect narrow.stdout.contains("cut off: no word gets x[7:4]\n")
    for arch in ["386", "mips"] { expect run_command("a.go --arch {arch}") == narrow }
  })
}

test "--arch sets where an int has its sign" with scenarios {
  code = `
    func f(x uint32) uint64 { return uint64(int(x)) }
    func g(x uint32) bool { return int(x) < 0 }
    `
  with_code(code, () => {
    expect run_command("a.go -f f").exit_code == 0
    expect run_command("a.go -f f --arch arm").stdout
      .contains("sign spreads: the sign bit x[31] is copied into bits 63:32")
    expect run_command("a.go -f g").stdout.contains("comparison never succeeds")
    expect run_command("a.go -f g --arch arm")
      == CommandResult { stdout: "== g (a.go:3)\n\nresult (bool, line 3): x[31]\n" }
  })
}

test "constants and declared widths have to fit the machine that --arch names" with scenarios {
  with_code(`func f(x int) uint { return ^uint(0) }`, () => {
    expect run_command("a.go -w x=33").stdout.ends_with("always 18446744073709551615\n")
    expect run_command("a.go -w x=32 --arch arm").stdout.ends_with("always 4294967295\n")
    too_wide = run_command("a.go -w x=33 --arch arm")
    expect too_wide.exit_code == 2
    expect too_wide.stderr == "bittrace: --width: x is declared wider than its type, int32\n"
  })
}

test "a package's files are read together, for the machine that --arch names" with scenarios {
  layout = """
    package bench

    const countShift = 12
    """
  pack = """
    package bench

    func Stamp(count, level uint) uint \{
    \treturn count&0xFFFFF<<countShift | level&0x3FF
    }
    """
  with_files([("layout.go", layout), ("pack.go", pack)], () => {
    expect run_command("layout.go pack.go --arch arm") == CommandResult {
      stdout: """
        == Stamp (pack.go:3)

        result (uint32, line 4)
         31  30  29  28  27  26  25  24  23  22  21  20  19  18  17  16
        ┌───────────────────────────────────────────────────────────────┐
        │                          count[19:4]                          │
        └───────────────────────────────────────────────────────────────┘
         15  14  13  12  11  10   9   8   7   6   5   4   3   2   1   0
        ┌───────────────┬───────┬───────────────────────────────────────┐
        │  count[3:0]   │ 0   0 │              level[9:0]               │
        └───────────────┴───────┴───────────────────────────────────────┘
         31:12  count[19:0]
         11:10  always 0
           9:0  level[9:0]

        """,
    }
  })
}

test "a machine that Go doesn't have is refused" with scenarios {
  with_code(`func f() {}`, () => {
    expect run_command("a.go --arch z80") == refusal(`Go has no architecture named "z80"`)
  })
}

test "a --word that names no word is refused, and so is --func beside it" with scenarios {
  code = """
    type Dev struct\{ status uint8; on bool }
    type Bench struct\{ Dev }
    var dev Dev
    var on bool
    const top = 3
    func (d *Dev) SetMode(m uint8) \{ d.status = d.status&^0x70 | (m&7)<<4 }
    """
  with_code(code, () => {
    name =
      each("Dev.state", "Dev.on", "Dev", "dev.status", "Bench.status", "status", "on", "top", "m")
    expect run_command("a.go --word Dev.status --word {name}") == refusal(
      "--word: {name} isn't an integer that's a package variable or a struct type's field"
    )

    both = run_command("a.go --word Dev.status --func Dev.SetMode")
    expect both.exit_code == 2 and both.stdout == ""
    expect both.stderr.contains("--word can't be used with --func")
  })
}

test "each word's layout is printed, in the order asked" with scenarios {
  code = """

    type Dev struct\{ status uint8 }
    type Bench struct\{ devs [4]Dev }

    var trim uint16

    func New(id uint8) Dev \{ return Dev\{status: (id & 3) << 6} }

    func (d *Dev) Load(raw uint8) \{ d.status = raw }

    func (b *Bench) SetLevel(i int, level uint8) \{
      b.devs[i].status = b.devs[i].status&^7 | level
    }

    //bits:width offset=4
    func SetOffset(offset int8) \{ trim = trim&^0xF0 | uint16(offset)<<4 }

    func SetProbe(probe uint8) \{ trim = trim&^0xF00 | uint16(probe&15)<<8 }
    """
  with_code(code, () => {
    expect run_command("a.go --word trim --word Dev.status --width level=3") == CommandResult {
      exit_code: 1,
      stdout: """
        == trim (uint16, a.go:6)
         15  14  13  12  11  10   9   8   7   6   5   4   3   2   1   0
        ┌───────────────┬───────────────┬───────────────┬───────────────┐
        │    offset     │!! collision !!│    offset     │ 0   0   0   0 │
        └───────────────┴───────────────┴───────────────┴───────────────┘
          15:4  offset (SetOffset)
          11:8  probe (SetProbe)
           3:0  always 0

        collision: offset (SetOffset) and probe (SetProbe) share bits 11:8

        == Dev.status (uint8, a.go:3)
          7   6   5   4   3   2   1   0
        ┌───────┬───────────┬───────────┐
        │  id   │           │   level   │
        └───────┴───────────┴───────────┘
           7:6  id (New)
           5:3  no field
           2:0  level (Bench.SetLevel)

        """,
    }
  })
}
