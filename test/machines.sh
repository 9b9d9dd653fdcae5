#!/bin/sh
# For each machine that the installed Go has sizes for, the standard library is loaded, and is that
# machine's. These packages lead to the runtime and to system calls, which differ for each.
set -eu

machines=$(sed -n '/^var gcArchSizes/,/^}/s/^[[:space:]]*"\([a-z0-9]*\)": *{\([48]\),.*/\1:\2/p' "$(go env GOROOT)/src/go/types/sizes.go")
test "$(echo "$machines" | wc -l)" -ge 16

for machine in $machines; do
  arch=${machine%:*}
  cat > a.go <<GO
package a

import (
	"encoding/binary"
	"log"
	"math/bits"
	"net"
	"os"
	"reflect"
	"runtime"
	"sync/atomic"
	"time"
)

func sizes() (uint8, bool) { return bits.UintSize / 8, runtime.GOARCH == "$arch" }

func uses(b []byte, n *atomic.Uint32) {
	log.Println(binary.BigEndian.Uint16(b)>>12, log.Flags()&1, net.FlagUp<<1, os.Getpid()&1)
	log.Println(reflect.TypeOf(b).Size()>>1, runtime.NumCPU()&1, n.Load()>>1, 5*time.Millisecond)
}
GO
  # Packages that fail to load are tried again by each that imports them, which takes minutes.
  timeout 30 "$PROGRAM" a.go --arch "$arch" > out || { echo "$arch failed"; exit 1; }
  grep -qxF "result 1 (uint8, line 15): always ${machine#*:}" out
  grep -qxF 'result 2 (bool, line 15): always 1' out
done
