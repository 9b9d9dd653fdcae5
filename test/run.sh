#!/bin/sh
# Runs the built program, $PROGRAM, on real files. It starts in an empty folder.
set -eu

# Types and constants come from the installed standard library, and from the package's other files.
cat > a.go <<'GO'
package a

import (
	"encoding/binary"
	"math"
)

func pack(mode Mode, raw []byte) uint32 {
	return uint32(mode&7)<<8 | uint32(binary.BigEndian.Uint16(raw)&math.MaxUint8)
}
GO
printf 'package a\n\ntype Mode uint8\n' > b.go
"$PROGRAM" a.go b.go > out
grep -qxF '  10:8  mode[2:0]' out
grep -qxF '   7:0  binary.BigEndian.Uint16(raw)[7:0]' out

# The standard library is loaded for the machine that --arch names.
cat > c.go <<'GO'
package a

import (
	"math"
	"math/bits"
)

func sizes() (uint8, uint64) { return bits.UintSize, math.MaxInt }
GO
"$PROGRAM" c.go > out
grep -qxF 'result 1 (uint8, line 8): always 64' out
grep -qxF 'result 2 (uint64, line 8): always 9223372036854775807' out
"$PROGRAM" c.go --arch arm > out
grep -qxF 'result 1 (uint8, line 8): always 32' out
grep -qxF 'result 2 (uint64, line 8): always 2147483647' out
