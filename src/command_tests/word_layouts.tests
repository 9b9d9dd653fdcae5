// The whole report of `--word`.
import server/scenarios { CommandResult, run_command }
import ../testing/command { with_code }

test "--word finds the overlap of setters that are never called together" with scenarios {
  code = """

    import (
      "sync"
      "time"
    )

    type Dev struct \{
      mu     sync.Mutex
      status uint16
      when   time.Time
    }

    func (d *Dev) SetMode(m uint8) \{
      d.mu.Lock()
      defer d.mu.Unlock()
      d.status = d.status&^0x70 | uint16(m&7)<<4
      d.when = time.Now()
    }

    func (d *Dev) SetGain(g uint8) \{
      d.mu.Lock()
      defer d.mu.Unlock()
      d.status = d.status&^0xC0 | uint16(g&3)<<6
      d.when = time.Now()
    }

    func (d *Dev) Menu(key byte, v uint8) \{
      switch key \{
      case 'm':
        d.SetMode(v)
      case 'g':
        d.SetGain(v)
      }
    }
    """
  with_code(code, () => {
    expect run_command("a.go --word Dev.status") == CommandResult {
      exit_code: 1,
      stdout: """
        == Dev.status (uint16, a.go:10)
         15  14  13  12  11  10   9   8   7   6   5   4   3   2   1   0
        ┌───────────────────────────────┬───┬───┬───────┬───────────────┐
        │ 0   0   0   0   0   0   0   0 │ g │!! │   m   │ 0   0   0   0 │
        └───────────────────────────────┴───┴───┴───────┴───────────────┘
          15:8  always 0
           7:6  g (Dev.SetGain)
           6:4  m (Dev.SetMode)
           3:0  always 0

        collision: g (Dev.SetGain) and m (Dev.SetMode) share bit 6

        """,
    }
  })
}

test "a layout has flags, set bits, and bits that no field fills" with scenarios {
  code = """

    var reg uint8 = 0x80

    func Reset() \{ reg = 0x90 }
    func Start() \{ reg |= 1 }
    func Stop()  \{ reg &^= 1 }

    func SetRange(r uint8) \{ reg = reg&^0x30 | (r&3)<<4 }

    func SetFan(on bool) \{
      if on \{
        reg |= 4
      } else \{
        reg &^= 4
      }
    }

    func Check(celsius int) \{
      if celsius > 90 \{
        reg |= 8
      }
    }
    """
  with_code(code, () => {
    expect run_command("a.go --word reg") == CommandResult {
      stdout: """
        == reg (uint8, a.go:3)
          7   6   5   4   3   2   1   0
        ┌───┬───┬───────┬───┬───┬───┬───┐
        │   │ 0 │   r   │ce…│on │ 0 │set│
        └───┴───┴───────┴───┴───┴───┴───┘
             7  no field
             6  always 0
           5:4  r (SetRange)
             3  celsius > 90 (Check)
             2  on (SetFan)
             1  always 0
             0  set (Start)

        """,
    }
  })
}

test "a flag that's set unless it's already set is a field" with scenarios {
  code = """

    var reg uint8

    func SetGain(g uint8) \{ reg = reg&^0xC0 | g<<6 }

    func Enable() \{
    \tif reg&0x40 != 0 \{
    \t\treturn
    \t}
    \treg |= 0x40
    }

    func Fan(on bool) \{
    \tif !on \{
    \t\treg &^= 4
    \t} else if reg&4 == 0 \{
    \t\treg |= 4
    \t}
    }
    """
  with_code(code, () => {
    expect run_command("a.go --word reg") == CommandResult {
      exit_code: 1,
      stdout: """
        == reg (uint8, a.go:3)
          7   6   5   4   3   2   1   0
        ┌───┬───┬───────────┬───┬───────┐
        │ g │!! │ 0   0   0 │on │ 0   0 │
        └───┴───┴───────────┴───┴───────┘
           7:6  g (SetGain)
             6  set (Enable)
           5:3  always 0
             2  on (Fan)
           1:0  always 0

        collision: g (SetGain) and set (Enable) share bit 6

        """,
    }
  })
}

test "a setter that's handed a mask, a shift or an address counts for its callers" with scenarios {
  code = """

    type Dev struct\{ status uint16 }

    func (d *Dev) put(mask uint16, at uint, v uint8) \{
      d.status = d.status&^mask | uint16(v)<<at&mask
    }

    func flag(w *uint16, bit uint16, yes bool) \{
      if yes \{
        *w |= bit
      } else \{
        *w &^= bit
      }
    }

    func (d *Dev) SetChannel(ch uint8) \{ d.put(0xF00, 8, ch) }
    func (d *Dev) SetMode(mode uint8)  \{ d.put(0x70, 4, mode) }
    func (d *Dev) SetFan(on bool)      \{ flag(&d.status, 4, on) }
    func (d *Dev) SetDoor(on bool)     \{ flag(&d.status, 4, on) }
    """
  with_code(code, () => {
    expect run_command("a.go --word Dev.status") == CommandResult {
      exit_code: 1,
      stdout: """
        == Dev.status (uint16, a.go:3)
         15  14  13  12  11  10   9   8   7   6   5   4   3   2   1   0
        ┌───────────────┬───────────────┬───┬───────────┬───┬───┬───────┐
        │ 0   0   0   0 │      ch       │ 0 │   mode    │ 0 │!! │ 0   0 │
        └───────────────┴───────────────┴───┴───────────┴───┴───┴───────┘
         15:12  always 0
          11:8  ch (Dev.SetChannel)
             7  always 0
           6:4  mode (Dev.SetMode)
             3  always 0
             2  on (Dev.SetFan)
             2  on (Dev.SetDoor)
           1:0  always 0

        collision: on (Dev.SetFan) and on (Dev.SetDoor) share bit 2

        """,
    }
  })
}

test "a layout that a library may add to is printed, and isn't passed off as complete"
    with scenarios {
  code = """

    import "fmt"

    var reg uint8

    func SetMode(m uint8) \{ reg = reg&^0x70 | (m&7)<<4 }

    func Restore(line string) \{ fmt.Sscan(line, &reg) }
    """
  with_code(code, () => {
    expect run_command("a.go --word reg") == CommandResult {
      exit_code: 2,
      stdout: """
        == reg (uint8, a.go:5)
          7   6   5   4   3   2   1   0
        ┌───┬───────────┬───────────────┐
        │   │     m     │               │
        └───┴───────────┴───────────────┘
             7  no field
           6:4  m (SetMode)
           3:0  no field

        """,
      stderr: "bittrace: a.go:9:29: reg isn't fully traced: `fmt.Sscan(line, &reg)` in Restore may write it, and isn't traced or followed\n",
    }
  })
}
