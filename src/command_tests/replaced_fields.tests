// The whole report for a field that clears its place, also with a call between the two updates.
import server/scenarios { CommandResult, run_command }
import ../testing/command { with_code }

test "a field that clears its place collides with the field that was there" with scenarios {
  code = `
    //bits:width mode=3 gain=2
    func Pack(mode, gain uint8) uint8 {
    	var w uint8
    	w = w&^0xC0 | gain<<6
    	w = w&^0x70 | mode<<4
    	return w
    }
    `
  with_code(code, () => {
    expect run_command("a.go") == CommandResult {
      exit_code: 1,
      stdout: """
        == Pack (a.go:3)

        result (uint8, line 7)
          7   6   5   4   3   2   1   0
        ┌───┬───────────┬───────────────┐
        │ga…│ mode[2:0] │ 0   0   0   0 │
        └───┴───────────┴───────────────┘
             7  gain[1]
           6:4  mode[2:0]
           3:0  always 0

        a.go:6:14: collision: gain[0] and mode[2] are combined in bit 6
            w&^0x70 | mode<<4

        """,
    }
  })
}

test "a field collides though a helper clears its place" with scenarios {
  code = `
    func put(w, v, mask uint8, at uint) uint8 { return w&^(mask<<at) | (v&mask)<<at }
    func Pack(mode, gain uint8) uint8 {
    	w := put(0, mode, 7, 4)
    	return put(w, gain, 3, 6)
    }
    `
  with_code(code, () => {
    expect run_command("a.go --func Pack") == CommandResult {
      exit_code: 1,
      stdout: """
        == Pack (a.go:3)

        result (uint8, line 5)
          7   6   5   4   3   2   1   0
        ┌───────┬───────┬───────────────┐
        │ gain  │ mode  │ 0   0   0   0 │
        └───────┴───────┴───────────────┘
           7:6  gain[1:0]
           5:4  mode[1:0]
           3:0  always 0

        a.go:5:9: collision: mode[2] and gain[0] are combined in bit 6
            put(w, gain, 3, 6), which runs w&^(mask<<at) | (v&mask)<<at

        """,
    }
  })
}

test "bits that came with the word, were picked off or were sent may be replaced" with scenarios {
  code = `
    var reg uint8
    func SetMode(m uint8) { reg = reg&^0x70 | (m&7)<<4 }
    func Adc(hi, lo, ch uint8) uint16 {
    	return (uint16(hi)<<8|uint16(lo))&0x3FF | uint16(ch&7)<<10
    }
    func Sent(out chan uint8, id, a, b uint8) {
    	w := (id&15)<<4 | a&15
    	out <- w
    	w = w&^15 | b&15
    	out <- w
    }
    `
  with_code(code, () => {
    expect run_command("a.go") == CommandResult {
      stdout: """
        == SetMode (a.go:3)

        stored in reg (uint8, line 3)
          7   6   5   4   3   2   1   0
        ┌───┬───────────┬───────────────┐
        │reg│  m[2:0]   │   reg[3:0]    │
        └───┴───────────┴───────────────┘
             7  reg[7]
           6:4  m[2:0]
           3:0  reg[3:0]

        == Adc (a.go:4)

        result (uint16, line 5)
         15  14  13  12  11  10   9   8   7   6   5   4   3   2   1   0
        ┌───────────┬───────────┬───────┬───────────────────────────────┐
        │ 0   0   0 │  ch[2:0]  │hi[1:0]│            lo[7:0]            │
        └───────────┴───────────┴───────┴───────────────────────────────┘
         15:13  always 0
         12:10  ch[2:0]
           9:8  hi[1:0]
           7:0  lo[7:0]

        == Sent (a.go:7)

        value sent on out (uint8, line 9)
          7   6   5   4   3   2   1   0
        ┌───────────────┬───────────────┐
        │    id[3:0]    │    a[3:0]     │
        └───────────────┴───────────────┘
           7:4  id[3:0]
           3:0  a[3:0]

        value sent on out (uint8, line 11)
          7   6   5   4   3   2   1   0
        ┌───────────────┬───────────────┐
        │    id[3:0]    │    b[3:0]     │
        └───────────────┴───────────────┘
           7:4  id[3:0]
           3:0  b[3:0]

        """,
    }
  })
}

test "setters that each take a lock still collide" with scenarios {
  code = """

    import "sync"

    type Dev struct \{
    	mu     sync.Mutex
    	status uint8
    }

    func (d *Dev) SetMode(m uint8) \{
    	d.mu.Lock()
    	defer d.mu.Unlock()
    	d.status = d.status&^0x70 | (m&7)<<4
    }

    func (d *Dev) SetGain(g uint8) \{
    	d.mu.Lock()
    	defer d.mu.Unlock()
    	d.status = d.status&^0xC0 | (g&3)<<6
    }

    func (d *Dev) Setup(m, g uint8) \{
    	d.SetMode(m)
    	d.SetGain(g)
    }
    """
  with_code(code, () => {
    expect run_command("a.go --func Dev.Setup") == CommandResult {
      exit_code: 1,
      stdout: """
        == Dev.Setup (a.go:22)

        stored in d.status (uint8, line 23)
          7   6   5   4   3   2   1   0
        ┌───┬───────────┬───────────────┐
        │st…│  m[2:0]   │ d.status[3:0] │
        └───┴───────────┴───────────────┘
             7  d.status[7]
           6:4  m[2:0]
           3:0  d.status[3:0]

        stored in d.status (uint8, line 24)
          7   6   5   4   3   2   1   0
        ┌───────┬───────────────────────┐
        │g[1:0] │     d.status[5:0]     │
        └───────┴───────────────────────┘
           7:6  g[1:0]
           5:0  d.status[5:0]

        a.go:24:2: collision: m[2] and g[0] are combined in bit 6
            d.SetGain(g), which runs d.status&^0xC0 | (g&3)<<6

        """,
    }
  })
}

test "a log line and a reading don't hide a collision" with scenarios {
  code = """

    import (
    	"fmt"
    	"log"
    )

    var status uint8

    func readGain() uint8 \{
    	var n uint8
    	fmt.Scan(&n)
    	return n
    }

    func Poll(m uint8) \{
    	status = status&^0x70 | (m&7)<<4
    	log.Println("mode set")
    	g := readGain()
    	status = status&^0xC0 | (g&3)<<6
    }
    """
  with_code(code, () => {
    expect run_command("a.go --func Poll") == CommandResult {
      exit_code: 1,
      stdout: """
        == Poll (a.go:16)

        stored in status (uint8, line 17)
          7   6   5   4   3   2   1   0
        ┌───┬───────────┬───────────────┐
        │st…│  m[2:0]   │  status[3:0]  │
        └───┴───────────┴───────────────┘
             7  status[7]
           6:4  m[2:0]
           3:0  status[3:0]

        stored in status (uint8, line 20)
          7   6   5   4   3   2   1   0
        ┌───────┬───────────────────────┐
        │g[1:0] │      status[5:0]      │
        └───────┴───────────────────────┘
           7:6  g[1:0]
           5:0  status[5:0]

        a.go:20:24: collision: m[2] and g[0] are combined in bit 6
            status&^0xC0 | (g&3)<<6

        """,
    }
  })
}

test "a field may be replaced after a call that may read its word" with scenarios {
  code = """

    import "fmt"

    type Dev struct\{ status uint8 }

    func (d *Dev) flush() \{ fmt.Println(d.status) }

    func (d *Dev) Shown(m, g uint8) \{
    	d.status = d.status&^0x70 | (m&7)<<4
    	d.flush()
    	d.status = d.status&^0xC0 | (g&3)<<6
    }

    func (d *Dev) Lent(m, g uint8) \{
    	d.status = d.status&^0x70 | (m&7)<<4
    	fmt.Println(d)
    	d.status = d.status&^0xC0 | (g&3)<<6
    }
    """
  with_code(code, () => {
    expect run_command("a.go --func Dev.Shown --func Dev.Lent") == CommandResult {
      stdout: """
        == Dev.Shown (a.go:9)

        stored in d.status (uint8, line 10)
          7   6   5   4   3   2   1   0
        ┌───┬───────────┬───────────────┐
        │st…│  m[2:0]   │ d.status[3:0] │
        └───┴───────────┴───────────────┘
             7  d.status[7]
           6:4  m[2:0]
           3:0  d.status[3:0]

        stored in d.status (uint8, line 12)
          7   6   5   4   3   2   1   0
        ┌───────┬───────────────────────┐
        │g[1:0] │     d.status[5:0]     │
        └───────┴───────────────────────┘
           7:6  g[1:0]
           5:0  d.status[5:0]

        == Dev.Lent (a.go:15)

        stored in d.status (uint8, line 16)
          7   6   5   4   3   2   1   0
        ┌───┬───────────┬───────────────┐
        │st…│  m[2:0]   │ d.status[3:0] │
        └───┴───────────┴───────────────┘
             7  d.status[7]
           6:4  m[2:0]
           3:0  d.status[3:0]

        stored in d.status (uint8, line 18)
          7   6   5   4   3   2   1   0
        ┌───────┬───────────────────────┐
        │g[1:0] │     d.status[5:0]     │
        └───────┴───────────────────────┘
           7:6  g[1:0]
           5:0  d.status[5:0]

        """,
    }
  })
}
