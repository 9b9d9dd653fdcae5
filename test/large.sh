#!/bin/sh
# Runs $PROGRAM on far more code than a test bench has, and on code whose tracing could blow up.
set -eu

# 2,000 packing functions, of which each has one collision.
{
  echo 'package a'
  for i in $(seq 2000); do
    echo "func f$i(a, b uint8, hot bool) uint32 { w := uint32(a)<<7 | uint32(b); if hot { w |= 1<<20 }; return w }"
  done
} > many.go
code=0
"$PROGRAM" many.go > out || code=$?
test "$code" = 1
test "$(grep -c ': collision: a\[0\] and b\[7\]' out)" = 2000

# Each helper calls the next twice, and the loops nest, for some 2^40 steps if all were followed.
{
  echo 'package a'
  echo 'func h0(x uint8) uint8 { return x }'
  for i in $(seq 40); do echo "func h$i(x uint8) uint8 { return h$((i - 1))(h$((i - 1))(x)) }"; done
  echo 'func f(x uint8) uint8 {'
  for i in $(seq 7); do echo 'for range 60 {'; done
  echo 'x = h40(x) } } } } } } }'
  echo 'return x & 15 }'
} > deep.go
"$PROGRAM" --func f deep.go > out
grep -qxF '   7:4  always 0' out
