#!/bin/sh
# Runs the built program, $PROGRAM, on real files. It starts in an empty folder.
set -eu

# Types and constants come from the installed standard library, and from the package's other files.
cat > a.go <<'GO'
package a

import (
	"encoding/binary"
	"math"
)

func pack(mode Mode, raw []byte) uint32 {
	return uint32(mode&7)<<8 | uint32(binary.BigEndian.Uint16(raw)&math.MaxUint8)
}
GO
printf 'package a\n\ntype Mode uint8\n' > b.go
"$PROGRAM" a.go b.go > out
grep -qxF '  10:8  mode[2:0]' out
grep -qxF '   7:0  binary.BigEndian.Uint16(raw)[7:0]' out

# The standard library is loaded for the machine that --arch names.
cat > c.go <<'GO'
package a

import (
	"math"
	"math/bits"
)

func sizes() (uint8, uint64) { return bits.UintSize, math.MaxInt }
GO
"$PROGRAM" c.go > out
grep -qxF 'result 1 (uint8, line 8): always 64' out
grep -qxF 'result 2 (uint64, line 8): always 9223372036854775807' out
"$PROGRAM" c.go --arch arm > out
grep -qxF 'result 1 (uint8, line 8): always 32' out
grep -qxF 'result 2 (uint64, line 8): always 2147483647' out

# The standard library's locks and logs read no word, even where their own fields have its name.
cat > d.go <<'GO'
package a

import (
	"fmt"
	"log"
	"os"
	"sync"
	"time"
)

type Dev struct {
	sync.Mutex
	out   *log.Logger
	state uint8
}

func (d *Dev) Setup(m, g uint8) {
	d.Lock()
	d.state = d.state&^0x70 | (m&7)<<4
	d.Unlock()
	d.out.Printf("mode %d at %v", m, time.Now())
	if _, err := fmt.Fprintln(os.Stderr, "set"); err != nil {
		log.Println(err)
	}
	d.Lock()
	defer d.Unlock()
	d.state = d.state&^0xC0 | (g&3)<<6
}
GO
code=0
"$PROGRAM" d.go > out || code=$?
test "$code" = 1
grep -qF 'collision: m[2] and g[0] are combined in bit 6' out

# Another machine's standard library has its types too.
cat > e.go <<'GO'
package bench

import (
	"log"
	"time"
)

func Start(g, m uint8) uint8 {
	log.Println("starting")
	time.Sleep(5 * time.Millisecond)
	return (g&3)<<6 | (m&7)<<4
}
GO
cat > expected <<'TEXT'
== Start (e.go:8)

result (uint8, line 11)
  7   6   5   4   3   2   1   0
┌───┬───┬───────┬───────────────┐
│ g │!! │m[1:0] │ 0   0   0   0 │
└───┴───┴───────┴───────────────┘
     7  g[1]
     6  unknown, collision: g[0] with m[2]
   5:4  m[1:0]
   3:0  always 0

e.go:11:18: collision: g[0] and m[2] are combined in bit 6
    (g&3)<<6 | (m&7)<<4
TEXT
code=0
"$PROGRAM" e.go --arch arm > out || code=$?
test "$code" = 1
diff expected out
