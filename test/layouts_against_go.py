#!/usr/bin/env python3
"""Checks the layouts that $PROGRAM draws for random drivers against what compiled Go does with them.

Each word has a few functions, which Go runs in a random order. No bit that's drawn as always 0 may
ever be set. Each call is also repeated with one argument changed, and a bit that then differs has to
be in a field of that function's. Two functions that both change a bit so have to be said to collide.

Usage: layouts_against_go.py [SEED [WORDS]]
"""
import itertools
import os
import random
import re
import subprocess
import sys

rng = random.Random(int(sys.argv[1]) if len(sys.argv) > 1 else 1)
WORDS = int(sys.argv[2]) if len(sys.argv) > 2 else 150
PRELUDE = """package main
import ("fmt"; "math/rand")
var calls uint32
func log() { fmt.Sprint(calls) }
func more() bool { calls = calls*1664525 + 1013904223; return calls>>31 == 0 }
func with(w, mask, v uint32) uint32 { return w&^mask | v&mask }
func logged(w uint32) uint32 { log(); return w }
func put(w *uint32, mask uint32, at uint, v uint32) { *w = *w&^mask | v<<at&mask }
func flag(w *uint32, bit uint32, yes bool) { if yes { *w |= bit } else { *w &^= bit } }
func relay(w *uint32, at uint, v uint32) { defer log(); put(w, 3<<at, at, v) }
type function func(a, b uint32, on bool)
func try(name string, word *uint32, functions ...function) {
	seen, changed := *word, make([]uint32, len(functions))
	for range 400 {
		i, a, b, on := rand.Intn(len(functions)), rand.Uint32(), rand.Uint32()>>rand.Intn(32), rand.Intn(2) == 0
		before, count := *word, calls
		run := func(a, b uint32, on bool) uint32 {
			*word, calls = before, count
			functions[i](a, b, on)
			seen |= *word
			return *word
		}
		others := []uint32{run(^a, b, on), run(a, b^1<<rand.Intn(4), on), run(a, b, !on)}
		for _, other := range others {
			changed[i] |= other ^ run(a, b, on)
		}
	}
	fmt.Println(name, seen, changed)
}
"""


def reading():
    return rng.choice(["a", "b", "a", "b", "(a+3)", "(b>>2)", "^a", "min(b, 5)", "logged(a)", "(a*b)", "uint32(int8(a)>>6)"])


def update(word, setters):
    """A statement in which a, b and on only decide the bits that they fill."""
    at, ones = rng.randrange(30), rng.choice([1, 3, 7])
    mask, v, bit = ones << at & 0xFFFFFFFF, reading(), 1 << at
    field = f"({v}&{ones})<<{at}"
    choices = [
        f"{word} = {word}&^{mask} | {field}", f"{word} |= {field}", f"{word} ^= {field}",
        f"{word} &^= {mask}; {word} += {field}", f"{word} = with({word}, {mask}, {v}<<{at})",
        f"{word} |= {bit}", f"{word} &^= {mask}", f"{word} ^= {bit}", f"{word} = {mask}", f"{word} = {field}",
        f"if on {{ {word} |= {bit} }}", f"if a > 99999 {{ {word} ^= {bit} }}",
        f"if on {{ {word} |= {bit} }} else {{ {word} &^= {bit} }}",
        f"{{ v := b; if v > 3 {{ v = 3 }}; {word} = {word}&^{3 << at} | v<<{at} }}",
        f"{{ var v uint32; switch b&3 {{ case 0: v = 1; case 1: v = 2 }}; {word} |= v<<{at} }}",
        f"{word} = {word}&^{mask} | {word}>>1&{mask}", "log()"]
    if setters:
        choices += [f"put(&{word}, {mask}, {at}, {v})", f"flag(&{word}, {bit}, on)", f"relay(&{word}, {at}, {v})",
                    f"{{ p := &{word}; *p |= {field} }}", f"{setters}.put({mask}, {at}, {v})",
                    f"{setters}.write({word}&^{mask} | {field})"]
    return rng.choice(choices)


def unseen(word, setters):
    """A statement that leaves the layout incomplete, or else has to be in it."""
    at = rng.randrange(30)
    return rng.choice([
        f"{word} |= 1<<(a&3)", f"{word} = logged({word} | (a&1)<<{at})", f"defer put(&{word}, {1 << at}, {at}, a)",
        f"func(p *uint32) {{ *p |= (a&1)<<{at} }}(&{word})", f"defer {setters}.put({1 << at}, {at}, a)",
        f"{{ set := {setters}.write; set((a&1)<<{at}) }}", f"for _, p := range []*uint32{{&{word}}} {{ *p |= b&2 }}",
        f"{{ s := []uint32{{(a&1)<<{at}}}; {word} = s[0] }}"])


def block(word, setters, depth):
    statements = []
    for _ in range(rng.randint(1, 3)):
        choice = rng.randrange(14) if depth > 0 else 9
        inner = lambda target=word, by=setters: block(target, by, depth - 1)
        if choice == 0:
            statements.append(f"if more() {{ {inner()} }} else {{ {inner()} }}")
        elif choice == 1:
            statements.append(f"for more() {{ {inner()}; if more() {{ {rng.choice(['break', 'continue'])} }} }}")
        elif choice == 2:
            statements.append(f"for range 2 {{ {inner()} }}")
        elif choice in (3, 4) and setters:
            statements.append(f"{{ w := {rng.choice([word, 'uint32(0)'])}; {inner('w', None)}; {word} = w }}")
        elif choice == 5:
            label = f"l{next(labels)}"
            statements.append(f"{label}: {{ {inner()} }}; if more() && more() {{ goto {label} }}")
        elif choice == 6 and setters and rng.randrange(5) == 0:
            statements.append(unseen(word, setters))
        else:
            statements.append(update(word, setters))
    return "; ".join(statements)


labels = itertools.count()
source, tries, names = [PRELUDE], [], []
for n in range(WORDS):
    name, word = rng.choice([(f"reg{n}", f"reg{n}"), (f"Dev{n}.w", f"dev{n}.w")])
    functions = [f"f{n}x{i}" for i in range(rng.randint(1, 3))]
    source += [
        f"type Dev{n} struct{{ w uint32 }}\nvar dev{n}, reg{n} = &Dev{n}{{w: {rng.choice([0, 0, 64])}}}, uint32({rng.choice([0, 0, 1])})",
        f"func (*Dev{n}) put(mask uint32, at uint, v uint32) {{ {word} = {word}&^mask | v<<at&mask }}",
        f"func (*Dev{n}) write(v uint32) {{ log(); {word} = v }}",
        f"func init() {{ dev{n}.put(0, 0, 0); dev{n}.write({word}) }}"]
    source += [f"func {f}(a, b uint32, on bool) {{ {block(word, f'dev{n}', 2)} }}" for f in functions]
    tries.append(f'try("{name}", &{word}, {", ".join(functions)})')
    names.append(name)

# The tool doesn't get main, which hands each word's address to code that writes it.
open("driver.go", "w").write("\n".join(source) + "\n")
open("main.go", "w").write("package main\nfunc main() {\n" + "\n".join(tries) + "\n}\n")
runs = subprocess.run(["go", "run", "driver.go", "main.go"], stdout=subprocess.PIPE, text=True, check=True, timeout=120,
                      env=os.environ | {"GOCACHE": os.path.abspath("cache"), "GOTOOLCHAIN": "local"})
report = subprocess.run([os.environ["PROGRAM"], "driver.go"] + [f"--word={name}" for name in names],
                        capture_output=True, text=True)
incomplete = set(re.findall(r": (\S+) isn't fully traced", report.stderr))
assert report.returncode == (2 if incomplete else 1), report.stderr
layouts = dict(zip(names, re.split(r"^== ", report.stdout, flags=re.M)[1:], strict=True))


def bits(high, low):
    return (2 << int(high)) - (1 << int(low or high))


zeros_checked = 0
for n, line in enumerate(runs.stdout.splitlines()):
    name, seen, *changed = re.split(r"[ \[\]]+", line.strip("]"))
    layout = layouts[name]
    code = "\n".join(each for each in source if re.match(rf"func f{n}x", each))
    legend = [(bits(high, low), text) for high, low, text in re.findall(r"^ +(\d+)(?::(\d+))?  (\S*[^\s\d].*)$", layout, flags=re.M)]
    zeros = sum(mask for mask, text in legend if text == "always 0")
    assert zeros & int(seen) == 0, f"{name} has had bits {zeros & int(seen):#x}\n{code}\n{layout}"
    zeros_checked += zeros.bit_count()
    if name in incomplete:
        assert zeros == 0, layout
        continue
    for i, of_function in enumerate(changed):
        missed = int(of_function)
        for mask, text in legend:
            missed &= ~mask if text.endswith(f"(f{n}x{i})") else -1
        assert missed == 0, f"no field of f{n}x{i} has bits {missed:#x}\n{code}\n{layout}"
    for i, j in itertools.combinations(range(len(changed)), 2):
        shared = int(changed[i]) & int(changed[j])
        for pair, high, low in re.findall(r"^collision: (.*) share bits? (\d+)(?::(\d+))?$", layout, flags=re.M):
            shared &= ~bits(high, low) if f"(f{n}x{i})" in pair and f"(f{n}x{j})" in pair else -1
        assert shared == 0, f"no collision has bits {shared:#x}\n{code}\n{layout}"

# Giving up on every word would pass the checks above.
assert len(incomplete) < WORDS // 4 and zeros_checked > WORDS * 8, (len(incomplete), zeros_checked)
print(f"{WORDS} words, of which {len(incomplete)} are incomplete, and {zeros_checked} bits that are always 0")
