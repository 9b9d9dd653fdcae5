#!/bin/sh
# Runs against_go.py with --arch 386, and with its functions compiled for that machine.
set -eu

printf 'package main\nfunc main() {}\n' > empty.go
if ! GOARCH=386 GOCACHE="$PWD/cache" GOTOOLCHAIN=local go run empty.go; then
  echo "this machine can't run programs for the 386" > "$SKIP_FILE"
  exit 0
fi

exec python3 "$(dirname "$0")/against_go.py" 2 700 386
