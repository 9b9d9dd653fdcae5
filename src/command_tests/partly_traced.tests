// The whole report for code that isn't traced, or isn't fully.
import server/scenarios { CommandResult, run_command }
import ../testing/command { refusal, warning, with_code, with_files }

test "a function that can't be traced isn't passed off as clean" with scenarios {
  with_code(`func f[T ~uint8](a, b T) T { return a | b }`, () => {
    expect run_command("a.go") == refusal(
      "a.go:2:37: f isn't traced: `a | b` has a type that's generic, or that comes from a package that wasn't loaded"
    )
  })
}

test "the word of a function that isn't traced isn't passed off as clean" with scenarios {
  code = """

    import "example.com/hw"

    func pack(m, g uint8) uint8 \{ return uint8(hw.Level()) | hw.Ready | (g&3)<<6 | (m&7)<<4 }

    func Status(m, g uint8) uint8 \{
    	w := pack(m, g)
    	return w
    }
    """
  reason = "`pack(m, g)` gives an integer from a function that isn't traced"
  with_code(code, () => {
    expect run_command("a.go --func Status") == CommandResult {
      exit_code: 2,
      stderr: "bittrace: a.go:8:7: Status isn't fully traced: {reason}\n",
      stdout: """
        == Status (a.go:7)

        result (uint8, line 9)
          7   6   5   4   3   2   1   0
        ┌───────────────────────────────┐
        │            w[7:0]             │
        └───────────────────────────────┘
           7:0  w[7:0]

        """,
    }
  })
}

test "a package that isn't loaded only stops the functions that need its types" with scenarios {
  code = `
    import "example.com/go-rpio/v4"
    func good(m uint8) { var t uint8 = rpio.Read(); if rpio.Ready() && m > 0 { rpio.Write(t<<4 | m&15) } }
    func bad(m uint8) uint8 { return rpio.Read()<<4 | m }
    `
  with_code(code, () => {
    result = run_command("a.go -w t=4")
    expect result.stdout.contains("argument 1 of rpio.Write")
      and result.stdout.contains("7:4  t[3:0]")
    expect result.exit_code == 2
      and result.stderr.starts_with("bittrace: a.go:4:34: bad isn't traced")
  })
}

test "a method of an embedded type that isn't loaded doesn't refuse the package" with scenarios {
  code = """

    import "example.com/serial"

    type Bench struct \{
    	*serial.Port
    }

    func (b *Bench) Start() \{ b.Write([]byte("go")) }

    func Pack(m, g uint8) uint8 \{ return (g&3)<<6 | (m&7)<<4 }
    """
  with_code(code, () => {
    expect run_command("a.go") == CommandResult {
      exit_code: 1,
      stdout: """
        == Pack (a.go:11)

        result (uint8, line 11)
          7   6   5   4   3   2   1   0
        ┌───┬───┬───────┬───────────────┐
        │ g │!! │m[1:0] │ 0   0   0   0 │
        └───┴───┴───────┴───────────────┘
             7  g[1]
             6  unknown, collision: g[0] with m[2]
           5:4  m[1:0]
           3:0  always 0

        a.go:11:47: collision: g[0] and m[2] are combined in bit 6
            (g&3)<<6 | (m&7)<<4

        """,
    }
  })
}

test "a caller whose setter isn't followed isn't passed off as clean" with scenarios {
  code = `
    var status uint8
    func set(n uint8) { if n > 0 { status |= 4; set(n - 1) } }
    func Pack(a, b uint8) { status = 0; set(a); set(b) }
    `
  with_code(code, () => {
    expect run_command("a.go --func Pack")
      == CommandResult { exit_code: 2, stderr: warning("4:37", "Pack", "set(a)") }
  })
}

test "a function that reads a sensor keeps its report" with scenarios {
  code = `
    type Sensor interface{ Read() uint16 }
    type adc struct{ hi, lo uint8; last uint16 }
    func (a *adc) Read() uint16 {
    	a.last = uint16(a.hi)<<8 | uint16(a.lo)
    	return a.last
    }
    func Sample(s Sensor, ch uint8) uint8 {
    	v := s.Read()
    	return (ch&3)<<5 | uint8(v&63)
    }
    `
  with_code(code, () => {
    expect run_command("a.go --func Sample") == CommandResult {
      exit_code: 2,
      stderr: warning("9:7", "Sample", "s.Read()"),
      stdout: """
        == Sample (a.go:8)

        result (uint8, line 10)
          7   6   5   4   3   2   1   0
        ┌───┬───┬───┬───────────────────┐
        │ 0 │ch │!! │      v[4:0]       │
        └───┴───┴───┴───────────────────┘
             7  always 0
             6  ch[1]
             5  unknown, collision: ch[0] with v[5]
           4:0  v[4:0]

        a.go:10:19: collision: ch[0] and v[5] are combined in bit 5
            (ch&3)<<5 | uint8(v&63)

        """,
    }
  })
}

test "what an unfollowed call may change isn't known afterwards" with scenarios {
  code = `
    type Setter interface{ Set(uint8) }
    var reg uint8
    type low struct{}
    func (low) Set(v uint8) { reg |= v & 31 }
    func Pack(s Setter, a, b uint8) uint8 {
    	reg = (a & 15) << 4
    	s.Set(b)
    	return reg
    }
    `
  with_code(code, () => {
    expect run_command("a.go --func Pack") == CommandResult {
      exit_code: 2,
      stderr: warning("8:2", "Pack", "s.Set(b)"),
      stdout: """
        == Pack (a.go:6)

        stored in reg (uint8, line 7)
          7   6   5   4   3   2   1   0
        ┌───────────────┬───────────────┐
        │    a[3:0]     │ 0   0   0   0 │
        └───────────────┴───────────────┘
           7:4  a[3:0]
           3:0  always 0

        result (uint8, line 9)
          7   6   5   4   3   2   1   0
        ┌───────────────────────────────┐
        │           reg[7:0]            │
        └───────────────────────────────┘
           7:0  reg[7:0]

        """,
    }
  })
}

test "the callers of a function that's partly traced keep their reports too" with scenarios {
  code = `
    type Sensor interface{ Read() uint8 }
    type adc struct{ last uint8 }
    func (a *adc) Read() uint8 { a.last |= 1; return a.last }
    func Sample(s Sensor) uint8 { return s.Read() >> 1 }
    func Status(s Sensor, id uint8) uint8 { return Sample(s)&15 | (id&31)<<3 }
    `
  with_code(code, () => {
    result = run_command("a.go")
    expect result.exit_code == 2
    expect result.stderr
      == warning("5:38", "Sample", "s.Read()") + warning("6:48", "Status", "Sample(s)")
    expect result.stdout.contains("   7:4  id[4:1]\n")
    expect result.stdout.contains(
      "a.go:6:61: collision: Sample(s)[3] and id[0] are combined in bit 3"
    )
  })
}

test "packing by sync/atomic isn't passed off as clean" with scenarios {
  code = """

    import "sync/atomic"

    var status uint32

    func Mark(m, g uint32) \{
    	atomic.OrUint32(&status, (g&3)<<6)
    	atomic.OrUint32(&status, (m&7)<<4)
    }
    """
  with_code(code, () => {
    expect run_command("a.go") == CommandResult {
      exit_code: 2,
      stderr: warning("8:2", "Mark", "atomic.OrUint32(&status, (g&3)<<6)"),
      stdout: """
        == Mark (a.go:7)

        argument 2 of atomic.OrUint32 (uint32, line 8)
         31  30  29  28  27  26  25  24  23  22  21  20  19  18  17  16
        ┌───────────────────────────────────────────────────────────────┐
        │ 0   0   0   0   0   0   0   0   0   0   0   0   0   0   0   0 │
        └───────────────────────────────────────────────────────────────┘
         15  14  13  12  11  10   9   8   7   6   5   4   3   2   1   0
        ┌───────────────────────────────┬───────┬───────────────────────┐
        │ 0   0   0   0   0   0   0   0 │g[1:0] │ 0   0   0   0   0   0 │
        └───────────────────────────────┴───────┴───────────────────────┘
          31:8  always 0
           7:6  g[1:0]
           5:0  always 0

        argument 2 of atomic.OrUint32 (uint32, line 9)
         31  30  29  28  27  26  25  24  23  22  21  20  19  18  17  16
        ┌───────────────────────────────────────────────────────────────┐
        │ 0   0   0   0   0   0   0   0   0   0   0   0   0   0   0   0 │
        └───────────────────────────────────────────────────────────────┘
         15  14  13  12  11  10   9   8   7   6   5   4   3   2   1   0
        ┌───────────────────────────────────┬───────────┬───────────────┐
        │ 0   0   0   0   0   0   0   0   0 │  m[2:0]   │ 0   0   0   0 │
        └───────────────────────────────────┴───────────┴───────────────┘
          31:7  always 0
           6:4  m[2:0]
           3:0  always 0

        """,
    }
  })
}

test "a word that's updated under two names keeps its diagrams, and isn't passed off as clean"
    with scenarios {
  code = """
    package bench

    type Reg struct\{ w uint8 }

    func Fill(r *Reg, gain, mode uint8) \{
    \tr.w = r.w&^0xC0 | (gain&3)<<6
    \tp := &r.w
    \t*p = *p&^0x70 | (mode&7)<<4
    }
    """
  with_files([("bench.go", code)], () => {
    expect run_command("bench.go") == CommandResult {
      exit_code: 2,
      stdout: """
        == Fill (bench.go:5)

        stored in r.w (uint8, line 6)
          7   6   5   4   3   2   1   0
        ┌───────┬───────────────────────┐
        │ gain  │       r.w[5:0]        │
        └───────┴───────────────────────┘
           7:6  gain[1:0]
           5:0  r.w[5:0]

        stored in (*p) (uint8, line 8)
          7   6   5   4   3   2   1   0
        ┌───┬───────────┬───────────────┐
        │(*…│ mode[2:0] │   (*p)[3:0]   │
        └───┴───────────┴───────────────┘
             7  (*p)[7]
           6:4  mode[2:0]
           3:0  (*p)[3:0]

        """,
      stderr: "bittrace: bench.go:8:16: Fill isn't fully traced: `*p&^0x70 | (mode&7)<<4` may replace a field that was put in the same word under another name\n",
    }
  })
}
