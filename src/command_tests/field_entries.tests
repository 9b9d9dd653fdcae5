// The whole report of `--word`, for code that has `//bits:field` entries.
import server/scenarios { CommandResult, run_command }
import ../testing/command { with_code, with_files }

test "without --word, a comment that names fields is only a comment" with scenarios {
  with_code("//bits:field nonsense\nfunc f() \{}", () => {
    expect run_command("a.go") == CommandResult {}
  })
}

test "fields that are given one name don't collide, and the others still do" with scenarios {
  code = """

    var reg uint8

    //bits:field reg[6:4]=mode
    func Init(m, g uint8) \{ reg = (m&7)<<4 | g&3 }

    //bits:field reg[6:4]=mode
    func SetMode(v uint8) \{ reg = reg&^0x70 | (v&7)<<4 }

    func SetGain(g uint8) \{ reg = reg&^3 | g&3 }
    """
  with_code(code, () => {
    expect run_command("a.go --word reg") == CommandResult {
      exit_code: 1,
      stdout: """
        == reg (uint8, a.go:3)
          7   6   5   4   3   2   1   0
        ┌───┬───────────┬───────┬───────┐
        │ 0 │   mode    │ 0   0 │  !!   │
        └───┴───────────┴───────┴───────┘
             7  always 0
           6:4  mode (Init, SetMode)
           3:2  always 0
           1:0  g (Init)
           1:0  g (SetGain)

        collision: g (Init) and g (SetGain) share bits 1:0

        """,
    }
  })
}

test "an entry makes one field of two readings that are each sent" with scenarios {
  code = """
    package bench

    var reg uint8

    func send(uint8)

    //bits:field reg[6:4]=mode
    func Sweep(first, second uint8) \{
    \treg = reg&^0x70 | (first&7)<<4
    \tsend(reg)
    \treg = reg&^0x70 | (second&7)<<4
    \tsend(reg)
    }
    """
  with_files([("bench.go", code)], () => {
    expect run_command("bench.go --word reg") == CommandResult {
      stdout: """
        == reg (uint8, bench.go:3)
          7   6   5   4   3   2   1   0
        ┌───┬───────────┬───────────────┐
        │ 0 │   mode    │ 0   0   0   0 │
        └───┴───────────┴───────────────┘
             7  always 0
           6:4  mode (Sweep)
           3:0  always 0

        """,
    }
  })
}

test "an entry that names no field is quoted, and the layout is still printed" with scenarios {
  code = """

    var reg uint8

    //bits:field reg[5:3]=mode
    func SetMode(m uint8) \{ reg = reg&^0x70 | (m&7)<<4 }
    """
  with_code(code, () => {
    expect run_command("a.go --word reg") == CommandResult {
      exit_code: 2,
      stdout: """
        == reg (uint8, a.go:3)
          7   6   5   4   3   2   1   0
        ┌───┬───────────┬───────────────┐
        │ 0 │     m     │ 0   0   0   0 │
        └───┴───────────┴───────────────┘
             7  always 0
           6:4  m (SetMode)
           3:0  always 0

        """,
      stderr: "bittrace: a.go:5:1: `reg[5:3]=mode` isn't exactly a field of that function's\n",
    }
  })
}

test "an entry that runs past the top bit leaves the constants as they were" with scenarios {
  code = """

    var reg uint8

    //bits:field reg[8:4]=mode
    func Fast() \{ reg = reg&^0xF0 | 0x50 }
    """
  with_code(code, () => {
    expect run_command("a.go --word reg") == CommandResult {
      exit_code: 2,
      stdout: """
        == reg (uint8, a.go:3)
          7   6   5   4   3   2   1   0
        ┌───┬───┬───┬───┬───────────────┐
        │ 0 │set│ 0 │set│ 0   0   0   0 │
        └───┴───┴───┴───┴───────────────┘
             7  always 0
             6  set (Fast)
             5  always 0
             4  set (Fast)
           3:0  always 0

        """,
      stderr: "bittrace: a.go:5:1: `reg[8:4]=mode` runs past the word's top bit\n",
    }
  })
}

test "a mode that's written as constants and as a reading is one field" with scenarios {
  code = """

    var reg uint8

    //bits:field reg[6:4]=mode
    func Fast() \{ reg = reg&^0x70 | 0x50 }

    //bits:field reg[6:4]=mode
    func Slow() \{ reg = reg&^0x70 | 0x10 }

    func Off() \{ reg &^= 0x70 }

    //bits:field reg[6:4]=mode
    func SetMode(m uint8) \{ reg = reg&^0x70 | (m&7)<<4 }

    func Start() \{ reg |= 1 }
    """
  with_code(code, () => {
    expect run_command("a.go --word reg") == CommandResult {
      stdout: """
        == reg (uint8, a.go:3)
          7   6   5   4   3   2   1   0
        ┌───┬───────────┬───────────┬───┐
        │ 0 │   mode    │ 0   0   0 │set│
        └───┴───────────┴───────────┴───┘
             7  always 0
           6:4  mode (Fast, Slow, SetMode)
           3:1  always 0
             0  set (Start)

        """,
    }
  })
}

test "a switch's constants are one field, with bits that none of them sets" with scenarios {
  code = """

    type Dev struct\{ status uint16 }

    //bits:field Dev.status[10:8]=range
    func (d *Dev) SetRange(name string) \{
      d.status &^= 0x700
      switch name \{
      case "2V":
        d.status |= 0x100
      case "20V":
        d.status |= 0x200
      case "200V":
        d.status |= 0x300
      }
    }

    func (d *Dev) SetFan(on bool) \{
      if on \{
        d.status |= 4
      } else \{
        d.status &^= 4
      }
    }
    """
  with_code(code, () => {
    expect run_command("a.go --word Dev.status") == CommandResult {
      stdout: """
        == Dev.status (uint16, a.go:3)
         15  14  13  12  11  10   9   8   7   6   5   4   3   2   1   0
        ┌───────────────────┬───────────┬───────────────────┬───┬───────┐
        │ 0   0   0   0   0 │   range   │ 0   0   0   0   0 │on │ 0   0 │
        └───────────────────┴───────────┴───────────────────┴───┴───────┘
         15:11  always 0
          10:8  range (Dev.SetRange)
           7:3  always 0
             2  on (Dev.SetFan)
           1:0  always 0

        """,
    }
  })
}

test "two entries divide a constant that goes through a general setter" with scenarios {
  code = """

    var reg uint8

    func put(mask, v uint8) \{ reg = reg&^mask | v&mask }

    //bits:field reg[6:4]=mode reg[3:2]=gain
    func Preset() \{ put(0x7C, 0x18) }

    //bits:field reg[6:4]=mode
    func Fast() \{ put(0x70, 0x50) }

    //bits:field reg[3:2]=gain
    func SetGain(g uint8) \{ put(0x0C, g<<2) }
    """
  with_code(code, () => {
    expect run_command("a.go --word reg") == CommandResult {
      stdout: """
        == reg (uint8, a.go:3)
          7   6   5   4   3   2   1   0
        ┌───┬───────────┬───────┬───────┐
        │ 0 │   mode    │ gain  │ 0   0 │
        └───┴───────────┴───────┴───────┘
             7  always 0
           6:4  mode (Preset, Fast)
           3:2  gain (Preset, SetGain)
           1:0  always 0

        """,
    }
  })
}

test "the part of a constant that's outside its entry still collides" with scenarios {
  code = """

    var reg uint8

    //bits:field reg[6:4]=mode
    func Slow() \{ reg = reg&^0x70 | 0x10 }

    //bits:field reg[6:4]=mode
    func Turbo() \{ reg = reg&^0x70 | 0xC0 }

    func SetFan(on bool) \{
      if on \{
        reg |= 0x80
      } else \{
        reg &^= 0x80
      }
    }
    """
  with_code(code, () => {
    expect run_command("a.go --word reg") == CommandResult {
      exit_code: 1,
      stdout: """
        == reg (uint8, a.go:3)
          7   6   5   4   3   2   1   0
        ┌───┬───────────┬───────────────┐
        │!! │   mode    │ 0   0   0   0 │
        └───┴───────────┴───────────────┘
             7  set (Turbo)
             7  on (SetFan)
           6:4  mode (Slow, Turbo)
           3:0  always 0

        collision: set (Turbo) and on (SetFan) share bit 7

        """,
    }
  })
}

test "an entry takes a constant and a reading that are alternatives" with scenarios {
  code = """

    var reg uint8

    //bits:field reg[6:4]=mode
    func SetMode(m uint8, auto bool) \{
      reg &^= 0x70
      if auto \{
        reg |= 0x50
      } else \{
        reg |= (m & 7) << 4
      }
    }
    """
  with_code(code, () => {
    expect run_command("a.go --word reg") == CommandResult {
      stdout: """
        == reg (uint8, a.go:3)
          7   6   5   4   3   2   1   0
        ┌───┬───────────┬───────────────┐
        │ 0 │   mode    │ 0   0   0   0 │
        └───┴───────────┴───────────────┘
             7  always 0
           6:4  mode (SetMode)
           3:0  always 0

        """,
    }
  })
}

test "an entry doesn't take a narrower reading" with scenarios {
  code = """

    var reg uint8

    //bits:field reg[6:4]=mode
    func SetMode(m uint8) \{ reg = reg&^0x70 | (m&3)<<4 }

    //bits:field reg[2:0]=gain
    func Loud() \{ reg = reg&^7 | 5 }
    """
  with_code(code, () => {
    expect run_command("a.go --word reg") == CommandResult {
      exit_code: 2,
      stdout: """
        == reg (uint8, a.go:3)
          7   6   5   4   3   2   1   0
        ┌───────┬───────┬───┬───────────┐
        │ 0   0 │   m   │ 0 │   gain    │
        └───────┴───────┴───┴───────────┘
           7:6  always 0
           5:4  m (SetMode)
             3  always 0
           2:0  gain (Loud)

        """,
      stderr: "bittrace: a.go:5:1: `reg[6:4]=mode` isn't exactly a field of that function's\n",
    }
  })
}

test "an entry's field collides with those of functions that have no entry" with scenarios {
  code = """

    var reg uint8

    //bits:field reg[6:4]=mode
    func Slow() \{ reg = reg&^0x70 | 0x10 }

    func Mid() \{ reg = reg&^0x70 | 0x20 }

    func SetGain(g uint8) \{ reg = reg&^0xC0 | (g&3)<<6 }
    """
  with_code(code, () => {
    expect run_command("a.go --word reg") == CommandResult {
      exit_code: 1,
      stdout: """
        == reg (uint8, a.go:3)
          7   6   5   4   3   2   1   0
        ┌───┬───┬───┬───┬───────────────┐
        │ g │!! │!! │mo…│ 0   0   0   0 │
        └───┴───┴───┴───┴───────────────┘
           7:6  g (SetGain)
           6:4  mode (Slow)
             5  set (Mid)
           3:0  always 0

        collision: g (SetGain) and mode (Slow) share bit 6
        collision: mode (Slow) and set (Mid) share bit 5

        """,
    }
  })
}

test "an entry doesn't hide a field that's joined to one that has been sent" with scenarios {
  code = """

    var reg uint8

    func send(uint8)

    //bits:field reg[6:4]=mode
    func Start(m, g uint8) \{
    \treg = reg&^0x70 | (m&7)<<4
    \tsend(reg)
    \treg |= (g & 7) << 4
    }
    """
  with_code(code, () => {
    expect run_command("a.go --word reg") == CommandResult {
      exit_code: 1,
      stdout: """
        == reg (uint8, a.go:3)
          7   6   5   4   3   2   1   0
        ┌───┬───────────┬───────────────┐
        │ 0 │    !!     │ 0   0   0   0 │
        └───┴───────────┴───────────────┘
             7  always 0
           6:4  mode (Start)
           6:4  mode (Start)
           3:0  always 0

        collision: mode (Start) and mode (Start) share bits 6:4

        """,
    }
  })
}
