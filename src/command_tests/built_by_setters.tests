// The whole report for a word that's built by the package's own functions.
import server/scenarios { CommandResult, run_command }
import ../testing/command { with_code }

test "a word that methods build is drawn, with its collision" with scenarios {
  code = `
    type S struct{ w uint8 }
    func (s *S) hot() { s.w |= 4 }
    func (s *S) low() { s.w |= 4 }
    func (s *S) Pack(h, l bool) {
    	s.w = 0
    	if h { s.hot() }
    	if l { s.low() }
    }
    `
  with_code(code, () => {
    expect run_command("a.go --func S.Pack") == CommandResult {
      exit_code: 1,
      stdout: """
        == S.Pack (a.go:5)

        stored in s.w (uint8, line 8)
          7   6   5   4   3   2   1   0
        ┌───────────────────┬───┬───────┐
        │ 0   0   0   0   0 │ ? │ 0   0 │
        └───────────────────┴───┴───────┘
           7:3  always 0
             2  unknown: 1 if l, else h
           1:0  always 0

        a.go:8:9: collision: h and l are combined in bit 2
            s.low(), which runs s.w |= 4

        """,
    }
  })
}

test "a collision is found in a word that's changed through a pointer" with scenarios {
  code = `
    func set(w *uint8, v uint8, at uint) { *w |= v << at }
    type S struct{ w uint8 }
    //bits:width a=4 b=4
    func Pack(s *S, a, b uint8) {
    	s.w = 0
    	set(&s.w, a, 0)
    	set(&s.w, b, 3)
    }
    `
  with_code(code, () => {
    expect run_command("a.go --func Pack") == CommandResult {
      exit_code: 1,
      stdout: """
        == Pack (a.go:5)

        stored in s.w (uint8, line 8)
          7   6   5   4   3   2   1   0
        ┌───┬───────────┬───┬───────────┐
        │ 0 │  b[3:1]   │!! │  a[2:0]   │
        └───┴───────────┴───┴───────────┘
             7  always 0
           6:4  b[3:1]
             3  unknown, collision: a[3] with b[0]
           2:0  a[2:0]

        a.go:8:2: collision: a[3] and b[0] are combined in bit 3
            set(&s.w, b, 3), which runs *w |= v << at

        """,
    }
  })
}

test "a word that setters rebuild is drawn once" with scenarios {
  code = `
    var status uint8
    func setMode(m uint8) { status = status&^0x38 | (m&7)<<3 }
    func setGain(g uint8) { status = status&^0xC0 | (g&3)<<6 }
    func Pack(mode, gain uint8) {
    	status = 0
    	setMode(mode)
    	setGain(gain)
    }
    `
  with_code(code, () => {
    expect run_command("a.go --func Pack") == CommandResult {
      stdout: """
        == Pack (a.go:5)

        stored in status (uint8, line 8)
          7   6   5   4   3   2   1   0
        ┌───────┬───────────┬───────────┐
        │ gain  │ mode[2:0] │ 0   0   0 │
        └───────┴───────────┴───────────┘
           7:6  gain[1:0]
           5:3  mode[2:0]
           2:0  always 0

        """,
    }
  })
}

test "a setter's field collides though it clears its place" with scenarios {
  code = `
    var status uint8
    func setMode(m uint8) { status = status&^0x70 | (m&7)<<4 }
    func setGain(g uint8) { status = status&^0xC0 | (g&3)<<6 }
    func Pack(mode, gain uint8) {
    	status = 0
    	setMode(mode)
    	setGain(gain)
    }
    `
  with_code(code, () => {
    expect run_command("a.go --func Pack") == CommandResult {
      exit_code: 1,
      stdout: """
        == Pack (a.go:5)

        stored in status (uint8, line 8)
          7   6   5   4   3   2   1   0
        ┌───────┬───────┬───────────────┐
        │ gain  │ mode  │ 0   0   0   0 │
        └───────┴───────┴───────────────┘
           7:6  gain[1:0]
           5:4  mode[1:0]
           3:0  always 0

        a.go:8:2: collision: mode[2] and gain[0] are combined in bit 6
            setGain(gain), which runs status&^0xC0 | (g&3)<<6

        """,
    }
  })
}
