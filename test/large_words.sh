#!/bin/sh
# Runs $PROGRAM --word on far more code than a driver has, and on code whose tracing could blow up.
set -eu

# 2,048 callers of a general setter take turns at 64 bits, and a menu calls them all.
{
  echo 'package a'
  echo 'type Dev struct{ w uint64 }'
  echo 'func (d *Dev) put(at int, v uint64) { d.w = d.w&^(1<<at) | (v&1)<<at }'
  for i in $(seq 0 2047); do echo "func (d *Dev) f$i(v uint64) { d.put($((i % 64)), v) }"; done
  echo 'func (d *Dev) menu(key int, v uint64) { switch key {'
  for i in $(seq 0 2047); do echo "case $i: d.f$i(v)"; done
  echo '} }'
} > many.go
code=0
"$PROGRAM" many.go --word Dev.w > out || code=$?
test "$code" = 1
test "$(grep -c '^collision: ' out)" = $((64 * 32 * 31 / 2))

# Thousands of flags in one function, which are all given one name.
{
  echo 'package a'
  echo 'var reg uint8'
  echo '//bits:field reg[2]=fan'
  echo 'func f(n int) { switch n {'
  for i in $(seq 2000); do echo "case $i: reg |= 4"; done
  echo '} }'
} > flags.go
"$PROGRAM" flags.go --word reg > out
grep -qxF '     2  fan (f)' out

# Thousands of constants in one switch, and in as many functions, which entries divide in two.
{
  echo 'package a'
  echo 'var reg uint32'
  entries='//bits:field reg[15:8]=range reg[7:0]=mode'
  echo "$entries"
  echo 'func f(n int) { switch n {'
  for i in $(seq 2000); do echo "case $i: reg = reg&^0xFFFF | $((i * 21845 % 65536))"; done
  echo '} }'
  for i in $(seq 2000); do printf '%s\nfunc g%d() { reg = reg&^0xFFFF | 0x5555 }\n' "$entries" "$i"; done
} > modes.go
"$PROGRAM" modes.go --word reg > out
functions="f$(printf ', g%d' $(seq 2000))"
grep -qxF "  15:8  range ($functions)" out
grep -qxF "   7:0  mode ($functions)" out

# Hundreds of fields, of which each replaces the one before on its way to the word.
cat > replaced.go <<'GO'
package a

var reg uint32

//bits:field reg[15:0]=level
func f(x *[20][20]uint16) {
	w := reg
	for i := range 20 {
		for j := range 20 {
			w = w&^0xFFFF | uint32(x[i][j])
			reg = w
		}
	}
}
GO
code=0
"$PROGRAM" replaced.go --word reg > out || code=$?
test "$code" = 1
test "$(grep -c '^  15:0  level (f)$' out)" = 400

# Thousands of modes that are each sent, and flags that are each tested first. Only the last is combined.
{
  echo 'package a'
  echo 'var reg uint8; func send(uint8)'
  echo '//bits:field reg[6:4]=mode'
  echo 'func f(x []uint8, hot bool) {'
  for i in $(seq 2000); do echo "reg = reg&^0x70 | (x[$i]&7)<<4; send(reg); if reg&1 == 0 { reg |= 1 }"; done
  echo 'if hot { reg |= 0x10 } }'
} > sent.go
code=0
"$PROGRAM" sent.go --word reg > out || code=$?
test "$code" = 1
test "$(grep -c '^collision: ' out)" = 1
grep -qxF '     0  set (f)' out

# The steps run out before the last calls. Only the general setter's leaves a word incomplete.
{
  echo 'package a'
  echo 'var fixed, general, lent uint8'
  echo 'func s0() { fixed |= 4 }'
  for i in $(seq 20); do echo "func s$i() { s$((i - 1))(); s$((i - 1))() }"; done
  echo 'func put(at int) { general |= 1<<at }'
  echo 'func set(w *uint8) { *w |= 1 }'
  echo 'func f() { s20(); s0(); put(1); set(&lent) }'
} > setters.go
code=0
"$PROGRAM" setters.go --word fixed --word general --word lent > out 2> err || code=$?
test "$code" = 2
test "$(wc -l < err)" = 2
grep -q "general isn't fully traced: .put(1). in f" err
grep -q "lent isn't fully traced: .set(&lent). in f" err
grep -qxF '     2  set (s0)' out

# The longest and deepest code that's traced has room on the stack for a word too.
nested() {
  awk -v count="$1" -v opening="$2" -v middle="$3" -v closing="$4" 'BEGIN {
    print "package a; var reg uint8; var read func(uint8) uint8"
    printf "func f(x uint8, c bool) { "
    for (i = 0; i < count; i++) printf "%s", opening
    printf "%s", middle
    for (i = 0; i < count; i++) printf "%s", closing
    print " }"
  }' > nested.go
  "$PROGRAM" nested.go --word reg > out
  grep -qxF '     0  x (f)' out
}
nested 10000 'if c {' 'reg = x&1' '}'
nested 3300 'for c {' 'reg = x&1' '}'
nested 12000 '' 'reg = x&1' ' | 0'
