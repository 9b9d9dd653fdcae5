#!/bin/sh
# Runs the built program, $PROGRAM, on real files. It starts in an empty folder.
set -eu

# Types and constants come from the installed standard library, and from the package's other files.
cat > a.go <<'GO'
package a

import (
	"encoding/binary"
	"math"
)

func pack(mode Mode, raw []byte) uint32 {
	return uint32(mode&7)<<8 | uint32(binary.BigEndian.Uint16(raw)&math.MaxUint8)
}
GO
printf 'package a\n\ntype Mode uint8\n' > b.go
"$PROGRAM" a.go b.go > out
grep -qxF '  10:8  mode[2:0]' out
grep -qxF '   7:0  binary.BigEndian.Uint16(raw)[7:0]' out
