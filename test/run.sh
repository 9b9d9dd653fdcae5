#!/bin/sh
# Runs the built program, $PROGRAM, on a real file. It starts in an empty folder.
set -eu

cat > a.go <<'GO'
package a

func pack(mode, level uint8) uint16 { return uint16(mode&7)<<8 | uint16(level) }
GO
"$PROGRAM" a.go > out
grep -qxF '  10:8  mode[2:0]' out
