#!/bin/sh
# Every Or and And that the installed sync/atomic has leaves its callers not fully traced, however
# it's reached, and nothing else there does.
set -eu

atomic="$(go env GOROOT)/src/sync/atomic"
{
  echo 'package a'
  echo 'import "sync/atomic"'
  cat "$atomic"/doc*.go | sed -nE 's/^func ([A-Z][A-Za-z0-9]*)\(addr \*([a-z0-9]+), (mask|val|new|delta) [a-z0-9]+\).*/\1 \2/p' | sort -u |
    while read -r name type; do
      echo "func $name(w *$type) { atomic.$name(w, 4) }"
      echo "func ${name}Value(w *$type) { f := atomic.$name; f(w, 4) }"
    done
  sed -nE 's/^func \(x \*([A-Za-z0-9]+)\) ([A-Za-z]+)\((mask|val|new|delta) u?int[a-z0-9]*\).*/\1 \2/p' "$atomic/type.go" |
    while read -r type name; do
      echo "func $name${type}Method(w *atomic.$type) { w.$name(4) }"
      echo "func $name${type}Promoted(w *struct{ atomic.$type }) { defer w.$name(4) }"
      echo "func $name${type}Bound(w *atomic.$type) { f := w.$name; f(4) }"
      echo "func $name${type}Caller() { func() { $name${type}Method(nil) }() }"
    done
} > a.go

code=0
"$PROGRAM" a.go > out 2> err || code=$?
test "$code" = 2
sed -nE 's/^func ((Or|And)[A-Za-z0-9]*).*/\1/p' a.go | sort > expected
sed -E "s/.* ([A-Za-z0-9]+)(\.func1)? isn't fully traced.*/\1/" err | sort -u > warned
test "$(wc -l < expected)" -ge 60
grep -q '^func AddInt32(' a.go
diff expected warned
