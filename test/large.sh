#!/bin/sh
# Runs $PROGRAM on far more code than a test bench has, and on code whose tracing could blow up.
set -eu

# 2,000 packing functions, of which each has one collision.
{
  echo 'package a'
  for i in $(seq 2000); do
    echo "func f$i(a, b uint8, hot bool) uint32 { w := uint32(a)<<7 | uint32(b); if hot { w |= 1<<20 }; return w }"
  done
} > many.go
code=0
"$PROGRAM" many.go > out || code=$?
test "$code" = 1
test "$(grep -c ': collision: a\[0\] and b\[7\]' out)" = 2000

# Each helper calls the next twice, and the loops nest, for some 2^40 steps if all were followed.
{
  echo 'package a'
  echo 'func h0(x uint8) uint8 { return x }'
  for i in $(seq 40); do echo "func h$i(x uint8) uint8 { return h$((i - 1))(h$((i - 1))(x)) }"; done
  echo 'func f(x uint8) uint8 {'
  for i in $(seq 7); do echo 'for range 60 {'; done
  echo 'x = h40(x) } } } } } } }'
  echo 'return x & 15 }'
} > deep.go
"$PROGRAM" --func f deep.go > out
grep -qxF '   7:4  always 0' out

# 2,000 callers, whose setters share a bit.
{
  echo 'package a'
  echo 'type reg struct{ w uint8 }'
  echo 'func (r *reg) put(v, mask uint8, at int) { r.w = r.w&^(mask<<at) | (v&mask)<<at }'
  for i in $(seq 2000); do echo "func f$i(r *reg, a, b uint8) { r.put(a, 3, 6); r.put(b, 7, 4) }"; done
} > callers.go
code=0
"$PROGRAM" callers.go > out || code=$?
test "$code" = 1
test "$(grep -c ': collision: a\[0\] and b\[2\]' out)" = 2000

# Setters that call the next twice can't all be followed. Those in loops that nest still are.
{
  echo 'package a'
  echo 'var status uint8'
  echo 'func s0() { status |= 4 }'
  for i in $(seq 20); do echo "func s$i() { s$((i - 1))(); s$((i - 1))() }"; done
  echo 'func f(x uint8) { for range 60 { for range 60 { for range 60 { s0() } } }; status = x >> 4; s0() }'
} > setters.go
code=0
"$PROGRAM" --func f --func s20 setters.go > out 2> err || code=$?
test "$code" = 2
test "$(grep -c "isn't fully traced" err)" = 1
grep -q "s20 isn't fully traced" err
grep -qxF '   7:4  always 0' out

# Thousands of fields, of which each replaces the one before.
cat > replaced.go <<'GO'
package a

func f(x *[60][60]uint16, hot bool) (w uint32) {
	for i := range 60 {
		for j := range 60 {
			w = w&^0xFFFF | uint32(x[i][j])
			if hot { w = w&^(1<<20) | 1<<20 }
		}
	}
	return
}
GO
code=0
"$PROGRAM" replaced.go > out || code=$?
test "$code" = 1
test "$(grep -c ': collision: ' out)" = 3599

# Thousands of flags, in the ways of one switch and one after another. Only the very last collides.
{
  echo 'package a'
  echo 'var reg uint8'
  echo 'func fan(on bool) { if on { reg |= 4 } else { reg &^= 4 } }'
  echo 'func f(w uint8, n int) uint8 { switch n {'
  for i in $(seq 1000); do echo "case $i: w |= 4"; done
  echo 'default: w &^= 4 }; return w }'
  echo 'func g(on []bool, out chan uint8) {'
  for i in $(seq 3000); do echo "out <- reg; fan(on[$i])"; done
  echo 'fan(on[0]) }'
} > flags.go
code=0
"$PROGRAM" flags.go > out || code=$?
test "$code" = 1
test "$(grep -c ': collision: ' out)" = 1
grep -qF 'collision: on[3000] and on[0]' out

# The steps run out before this loop, so its second pass isn't traced. The flag can't then be excused,
# since the pass before may have put a field in its place.
cat > spent.go <<'GO'
package a

func f(w, x, mode uint8, on bool, more func() bool) uint8 {
	for range 60 { for range 60 { for range 60 { x++ } } }
	for more() {
		if on { w |= 4 } else { w &= 3 }
		w = mode & 15 << 1
	}
	return w
}
GO
code=0
"$PROGRAM" spent.go > out || code=$?
test "$code" = 1
grep -q '^spent.go:6:13: collision: .* and on are combined in bit 2$' out

# Thousands of elements of one buffer, and of one literal. Only the last update of each collides.
{
  echo 'package a'
  echo 'func f(b, g []byte, i int, m uint8) {'
  for k in $(seq 4000); do echo "b[i+$k] = b[i+$k]&^0xC0 | g[$k]<<6"; done
  echo 'b[i+1] = b[i+1]&^0x70 | (m&7)<<4 }'
  echo 'func g(x []uint8, m uint8) []byte { b := []byte{'
  for k in $(seq 3000); do echo "1 | x[$k]<<6,"; done
  echo '}; b[7] |= (m&3)<<4; b[9] = b[9]&^0x70 | (m&7)<<4; return b }'
} > elements.go
code=0
"$PROGRAM" elements.go > out || code=$?
test "$code" = 1
test "$(grep -c ': collision: ' out)" = 2
grep -qF 'collision: g[1][0] and m[2]' out
grep -qF 'collision: x[10][0] and m[2]' out
