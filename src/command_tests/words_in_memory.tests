// The whole report for a word that's reached by a pointer, a key or an index, or begins in a
// literal.
import server/scenarios { CommandResult, run_command }
import ../testing/command { with_code }

test "`(*r).w` is the same word as `r.w`" with scenarios {
  code = """

    type Reg struct\{ w uint8 }

    func Fill(r *Reg, m, g uint8) \{
    	r.w = 0
    	(*r).w |= (g & 3) << 6
    	r.w = r.w&^0x70 | (m&7)<<4
    }
    """
  with_code(code, () => {
    expect run_command("a.go") == CommandResult {
      exit_code: 1,
      stdout: """
        == Fill (a.go:5)

        stored in r.w (uint8, line 8)
          7   6   5   4   3   2   1   0
        ┌───┬───────────┬───────────────┐
        │ g │  m[2:0]   │ 0   0   0   0 │
        └───┴───────────┴───────────────┘
             7  g[1]
           6:4  m[2:0]
           3:0  always 0

        a.go:8:18: collision: g[0] and m[2] are combined in bit 6
            r.w&^0x70 | (m&7)<<4

        """,
    }
  })
}

test "a declared width doesn't outlast a store through a pointer" with scenarios {
  code = """

    type Dev struct\{ mode uint8 }

    func settle()

    //bits:width d.mode=3
    func Raise(d *Dev) uint8 \{
    \tp := &d.mode
    \t*p = 0xFF
    \tsettle()
    \treturn d.mode
    }
    """
  with_code(code, () => {
    expect run_command("a.go") == CommandResult {
      stdout: """
        == Raise (a.go:8)

        result (uint8, line 12)
          7   6   5   4   3   2   1   0
        ┌───────────────────────────────┐
        │          d.mode[7:0]          │
        └───────────────────────────────┘
           7:0  d.mode[7:0]

        """,
    }
  })
}

test "a map's element is a word, as a slice's is" with scenarios {
  code = """

    func Wrong(regs map[int]uint8, m, g uint8) \{
    	regs[3] = regs[3]&^0xC0 | (g&3)<<6
    	regs[3] = regs[3]&^0x70 | (m&7)<<4
    }

    func Right(regs map[int]uint8, m, g uint8) \{
    	regs[4] = (g & 3) << 6
    	regs[4] |= m & 7
    }
    """
  with_code(code, () => {
    expect run_command("a.go") == CommandResult {
      exit_code: 1,
      stdout: """
        == Wrong (a.go:3)

        stored in regs[3] (uint8, line 5)
          7   6   5   4   3   2   1   0
        ┌───┬───────────┬───────────────┐
        │ g │  m[2:0]   │ regs[3][3:0]  │
        └───┴───────────┴───────────────┘
             7  g[1]
           6:4  m[2:0]
           3:0  regs[3][3:0]

        a.go:5:26: collision: g[0] and m[2] are combined in bit 6
            regs[3]&^0x70 | (m&7)<<4

        == Right (a.go:8)

        stored in regs[4] (uint8, line 10)
          7   6   5   4   3   2   1   0
        ┌───────┬───────────┬───────────┐
        │g[1:0] │ 0   0   0 │  m[2:0]   │
        └───────┴───────────┴───────────┘
           7:6  g[1:0]
           5:3  always 0
           2:0  m[2:0]

        """,
    }
  })
}

test "fields collide in an element whose index is worked out" with scenarios {
  code = """

    func Set(b []byte, i int, g, m uint8) \{
    \tb[i+1] = b[i+1]&^0xC0 | (g&3)<<6
    \tb[i+1] = b[i+1]&^0x70 | (m&7)<<4
    }
    """
  with_code(code, () => {
    expect run_command("a.go") == CommandResult {
      exit_code: 1,
      stdout: """
        == Set (a.go:3)

        stored in b[i+1] (uint8, line 5)
          7   6   5   4   3   2   1   0
        ┌───┬───────────┬───────────────┐
        │ g │  m[2:0]   │  b[i+1][3:0]  │
        └───┴───────────┴───────────────┘
             7  g[1]
           6:4  m[2:0]
           3:0  b[i+1][3:0]

        a.go:5:24: collision: g[0] and m[2] are combined in bit 6
            b[i+1]&^0x70 | (m&7)<<4

        """,
    }
  })
}

test "an index that's worked out the same way is one element, and a different one is another"
    with scenarios {
  code = """

    func Fill(b []byte, i int, g, m uint8) \{
    \tb[3*i] = (g & 3) << 6
    \tb[3*i] |= (m & 3) << 4
    }

    func Next(b []byte, i int, g, m uint8) \{
    \tb[i+1] = b[i+1]&^0xC0 | (g&3)<<6
    \tb[i+2] = b[i+2]&^0x70 | (m&7)<<4
    }
    """
  with_code(code, () => {
    expect run_command("a.go") == CommandResult {
      stdout: """
        == Fill (a.go:3)

        stored in b[3*i] (uint8, line 5)
          7   6   5   4   3   2   1   0
        ┌───────┬───────┬───────────────┐
        │g[1:0] │m[1:0] │ 0   0   0   0 │
        └───────┴───────┴───────────────┘
           7:6  g[1:0]
           5:4  m[1:0]
           3:0  always 0

        == Next (a.go:8)

        stored in b[i+1] (uint8, line 9)
          7   6   5   4   3   2   1   0
        ┌───────┬───────────────────────┐
        │g[1:0] │      b[i+1][5:0]      │
        └───────┴───────────────────────┘
           7:6  g[1:0]
           5:0  b[i+1][5:0]

        stored in b[i+2] (uint8, line 10)
          7   6   5   4   3   2   1   0
        ┌───┬───────────┬───────────────┐
        │b[…│  m[2:0]   │  b[i+2][3:0]  │
        └───┴───────────┴───────────────┘
             7  b[i+2][7]
           6:4  m[2:0]
           3:0  b[i+2][3:0]

        """,
    }
  })
}

test "fields collide in a word that begins in a literal" with scenarios {
  code = """

    func Cmd(g, m uint8) []byte \{
    \tb := []byte\{0xA5, 1 | (g&3)<<6}
    \tb[1] = b[1]&^0x70 | (m&7)<<4
    \treturn b
    }
    """
  with_code(code, () => {
    expect run_command("a.go") == CommandResult {
      exit_code: 1,
      stdout: """
        == Cmd (a.go:3)

        element 1 (uint8, line 4)
          7   6   5   4   3   2   1   0
        ┌───────┬───────────────────┬───┐
        │g[1:0] │ 0   0   0   0   0 │ 1 │
        └───────┴───────────────────┴───┘
           7:6  g[1:0]
           5:1  always 0
             0  always 1

        stored in b[1] (uint8, line 5)
          7   6   5   4   3   2   1   0
        ┌───┬───────────┬───────────┬───┐
        │ g │  m[2:0]   │ 0   0   0 │ 1 │
        └───┴───────────┴───────────┴───┘
             7  g[1]
           6:4  m[2:0]
           3:1  always 0
             0  always 1

        a.go:5:20: collision: g[0] and m[2] are combined in bit 6
            b[1]&^0x70 | (m&7)<<4

        """,
    }
  })
}

test "a literal's zeros and constants are known" with scenarios {
  code = """

    type Dev struct \{
    \tname string
    \tw    uint8
    }

    func Cmd(g uint8) []byte \{
    \tb := []byte\{0xA5, 0x01}
    \tb[1] |= (g & 3) << 6
    \treturn b
    }

    func New(g uint8) *Dev \{
    \td := &Dev\{name: "x"}
    \td.w |= (g & 3) << 6
    \treturn d
    }
    """
  with_code(code, () => {
    expect run_command("a.go") == CommandResult {
      stdout: """
        == Cmd (a.go:8)

        stored in b[1] (uint8, line 10)
          7   6   5   4   3   2   1   0
        ┌───────┬───────────────────┬───┐
        │g[1:0] │ 0   0   0   0   0 │ 1 │
        └───────┴───────────────────┴───┘
           7:6  g[1:0]
           5:1  always 0
             0  always 1

        == New (a.go:14)

        stored in d.w (uint8, line 16)
          7   6   5   4   3   2   1   0
        ┌───────┬───────────────────────┐
        │g[1:0] │ 0   0   0   0   0   0 │
        └───────┴───────────────────────┘
           7:6  g[1:0]
           5:0  always 0

        """,
    }
  })
}
