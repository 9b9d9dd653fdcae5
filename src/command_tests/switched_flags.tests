// The whole report for a flag that's switched on or off.
import server/scenarios { CommandResult, run_command }
import ../testing/command { with_code }

test "a flag that's switched on or off is no collision" with scenarios {
  code = `
    var reg uint8
    func SetFan(on bool) {
    	if on { reg |= 4 } else { reg &^= 4 }
    }
    `
  with_code(code, () => {
    expect run_command("a.go") == CommandResult {
      stdout: """
        == SetFan (a.go:3)

        stored in reg (uint8, line 4)
          7   6   5   4   3   2   1   0
        ┌───────────────────┬───┬───────┐
        │     reg[7:3]      │on │  reg  │
        └───────────────────┴───┴───────┘
           7:3  reg[7:3]
             2  on
           1:0  reg[1:0]

        """,
    }
  })
}

test "a flag may be switched in either order, and with an early return" with scenarios {
  code = `
    func Top(w uint8, on bool) uint8 {
    	if !on { w &= 0x7F } else { w |= 0x80 }
    	return w
    }
    func Early(w uint8, on bool) uint8 {
    	if on { return w | 4 }
    	return w &^ 4
    }
    `
  with_code(code, () => {
    expect run_command("a.go") == CommandResult {
      stdout: """
        == Top (a.go:2)

        result (uint8, line 4)
          7   6   5   4   3   2   1   0
        ┌───┬───────────────────────────┐
        │on │          w[6:0]           │
        └───┴───────────────────────────┘
             7  on
           6:0  w[6:0]

        == Early (a.go:6)

        result (uint8, line 7)
          7   6   5   4   3   2   1   0
        ┌───────────────────┬───┬───────┐
        │      w[7:3]       │ 1 │w[1:0] │
        └───────────────────┴───┴───────┘
           7:3  w[7:3]
             2  always 1
           1:0  w[1:0]

        result (uint8, line 8)
          7   6   5   4   3   2   1   0
        ┌───────────────────┬───┬───────┐
        │      w[7:3]       │ 0 │w[1:0] │
        └───────────────────┴───┴───────┘
           7:3  w[7:3]
             2  always 0
           1:0  w[1:0]

        """,
    }
  })
}

test "a flag may be switched by a setter" with scenarios {
  code = `
    var reg uint8
    func flag(bit uint8, on bool) {
    	if on { reg |= bit } else { reg &^= bit }
    }
    func Both(a, b bool) {
    	flag(4, a)
    	flag(8, b)
    }
    `
  with_code(code, () => {
    expect run_command("a.go --func Both") == CommandResult {
      stdout: """
        == Both (a.go:6)

        stored in reg (uint8, line 8)
          7   6   5   4   3   2   1   0
        ┌───────────────┬───┬───┬───────┐
        │   reg[7:4]    │ b │ a │  reg  │
        └───────────────┴───┴───┴───────┘
           7:4  reg[7:4]
             3  b
             2  a
           1:0  reg[1:0]

        """,
    }
  })
}

test "a switched flag collides with a field that was put in its place" with scenarios {
  code = `
    var reg uint8
    func Mix(m uint8, on bool) {
    	reg = reg&^7 | m&7
    	if on { reg |= 4 } else { reg &^= 4 }
    }
    func Shifted(r uint8, on bool) uint8 {
    	w := (r & 15) << 1
    	if on { w |= 4 } else { w &^= 4 }
    	return w
    }
    `
  with_code(code, () => {
    expect run_command("a.go") == CommandResult {
      exit_code: 1,
      stdout: """
        == Mix (a.go:3)

        stored in reg (uint8, line 5)
          7   6   5   4   3   2   1   0
        ┌───────────────────┬───┬───────┐
        │     reg[7:3]      │on │m[1:0] │
        └───────────────────┴───┴───────┘
           7:3  reg[7:3]
             2  on
           1:0  m[1:0]

        a.go:5:14: collision: m[2] and on are combined in bit 2
            reg |= 4

        == Shifted (a.go:7)

        result (uint8, line 10)
          7   6   5   4   3   2   1   0
        ┌───────────┬───────┬───┬───┬───┐
        │ 0   0   0 │r[3:2] │on │ r │ 0 │
        └───────────┴───────┴───┴───┴───┘
           7:5  always 0
           4:3  r[3:2]
             2  on
             1  r[0]
             0  always 0

        a.go:9:12: collision: r[1] and on are combined in bit 2
            w |= 4

        """,
    }
  })
}
