#!/bin/sh
# Code that nests too deeply for the stack is traced or reported as not traced, and the rest of the
# package gets its report.
set -eu

nested() {
  awk -v count="$1" -v start="$2" -v opening="$3" -v middle="$4" -v closing="$5" -v end="$6" 'BEGIN {
    print "package a; var read func(int) int"
    print "func other(a, b uint8) uint8 { return a<<4 | b }"
    printf "%s", start
    for (i = 0; i < count; i++) printf opening, i, i + 1
    printf "%s", middle
    for (i = 0; i < count; i++) printf "%s", closing
    print end
  }' > nested.go
  code=0
  "$PROGRAM" nested.go --func other --func f > out 2> err || code=$?
  grep -qF 'nested.go:2:44: collision: a[3:0] and b[7:4]' out
  test "$code" = 1 || grep -q "f isn't .*traced" err
  test "$code" -le 2
}
nested 12000 'func f(x int) int { return x' ' | x' '' '' ' }'
nested 30000 'func f(x int) (w uint8) { switch x {' 'case %d: w = 1\n' '' '' '}; return }'

# The same for each way that code can nest, at sizes on both sides of what's traced.
for count in 1000 3300 5000 10000 40000; do
  nested $count 'func f(x int) int { return ' 'x | (' 'x' ')' ' }'
  nested $count 'func f(x bool) bool { return x' ' && x' '' '' ' }'
  nested $count 'func f(x int) int { return ' '^' 'x' '' ' }'
  nested $count 'func f(a []int) int { return ' 'a[' '0' ']' ' }'
done
for count in 1000 3300 5000 10000 20000; do
  nested $count 'func f(c bool) (w int) { ' 'if c {' 'w = 1' '}' '; return }'
  nested $count 'func f(c bool) (w int) { ' 'for c {' 'w = 1' '}' '; return }'
done
for count in 3300 9000; do
  nested $count 'func f() int { return ' 'read(' '0' ')' ' }'
done
nested 30000 'func f(x int) (w int) { switch x { case -1' ', %d' '' '' ': w = 1 }; return }'

# Each of these helpers could be traced alone, but not inside the others.
helper="func h%d(x int) int { return $(printf '^%.0s' $(seq 4000))h%d(x) }\n"
nested 20 '' "$helper" 'func h20(x int) int { return x }; func f(x int) int { return h0(x) }' '' ''

# What's merely long is still traced.
nested 12000 'func f(x int) int { return x' ' | x' '' '' ' }'
test "$code" = 1
nested 10000 'func f(x int) (w uint8) { switch x {' 'case %d: w = 1\n' '' '' '}; return }'
test "$code" = 1
