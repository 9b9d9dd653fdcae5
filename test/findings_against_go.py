#!/usr/bin/env python3
"""Checks what $PROGRAM flags in random packing functions against where Go really puts each field.

Each function is compiled, and run with one bit of one input set at a time. That shows which positions
each bit reaches, and so which fields collide, are cut off or spread their signs.

Usage: findings_against_go.py [SEED [FUNCTIONS]]
"""
import collections
import itertools
import os
import random
import re
import subprocess
import sys

WORDS = {"uint8": 8, "uint16": 16, "uint32": 32, "uint64": 64}
PRELUDE = """package main
import "fmt"
var global uint8
func scan() { fmt.Sscan("5", &global) }
func log(v any) { if v == nil { fmt.Println() } }
func again(n int) { if n > 0 { global ^= 0x81; again(n - 1) } }
""" + "".join(f"""
type reg{n} struct{{ w uint{n}; row [2]uint{n} }}
var status{n} uint{n}
func bit{n}(on bool) uint{n} {{ if on {{ return 1 }}; return 0 }}
func with{n}(w, v uint{n}) uint{n} {{ return w | v }}
func over{n}(w, v, mask uint{n}) uint{n} {{ return w&^mask | v }}
func join{n}(w *uint{n}, v uint{n}) {{ *w |= v }}
func put{n}(w *uint{n}, v, mask uint{n}) {{ *w &^= mask; join{n}(w, v) }}
func flip{n}(w *uint{n}, on bool, mask uint{n}) {{ if on {{ *w |= mask; return }}; *w &^= mask }}
""" for n in WORDS.values())

# In these, w is the word, n its width, x an input, t that input moved to its place, and m the place's mask.
HOMES = ["w", "w", "status{n}", "r.w", "r.row[1]"]
JOINS = ["{w} |= {t}", "{w} = {t} | {w}", "{w} ^= {t}", "{w} += {t}", "{w} = with{n}({w}, {t})", "join{n}(&{w}, {t})"]
CLEARING_JOINS = ["{w} = {w}&^{m} | {t}", "{w} &^= {m}; {w} |= {t}", "{w} = {w} & ^uint{n}({m}) + {t}",
                  "{w} = over{n}({w}, {t}, {m})", "put{n}(&{w}, {t}, {m})"]
FLAGS = ["if {x} {{ {w} |= {m} }}", "if {x} {{ {w} += {m} }}", "if {x} {{ {w} ^= {m} }}"]
CLEARING_FLAGS = ["if {x} {{ {w} |= {m} }} else {{ {w} &^= {m} }}", "if !{x} {{ {w} &^= {m} }} else {{ {w} |= {m} }}",
                  "{w} &^= {m}; if {x} {{ {w} |= {m} }}", "flip{n}(&{w}, {x}, {m})"]
BRANCHES = ["if live[{i}] {{ {s} }}", "switch {{ case !live[{i}]: default: {s} }}"]
EXITS = ["return {w}", "out <- {w}; return 0", "log({w}); return 0"]

rng = random.Random(int(sys.argv[1]) if len(sys.argv) > 1 else 1)


class Field:
    def __init__(self, name, offset):
        self.name, self.offset = name, offset
        self.kind = rng.choice(["bool", "bool", "uint8", "uint8", "uint16", "uint32", "int8", "int16"])
        self.width = 1 if self.kind == "bool" else rng.randint(2, 8)
        self.is_branched = rng.random() < 0.15
        self.clears = set()  # The positions that are cleared to make room for it.
        self.reach = {}  # The positions that each bit gets to, as compiled Go shows.

    def term(self, word, may_spread):
        """The field in its place. It's often right, and sometimes has one of the usual mistakes."""
        x, at, mask = self.name, self.offset, (1 << self.width) - 1
        if self.kind == "bool":
            return f"(bit{WORDS[word]}({x}) << {at})"
        choices = [f"(({word}({x}) & {mask}) << {at})"] * 6 + [f"(({word}({x}) & {mask >> 1}) << {at})"]
        if may_spread or self.kind.startswith("u"):
            choices += [f"({word}({x}) << {at})", f"({word}({x}) * {1 << at})", f"{word}(uint64({x}) << {at})"] * 2
            choices.append(f"{word}({x} << {at})")
        return rng.choice(choices)

    def positions(self):
        return {at for reached in self.reach.values() for at in reached}

    def signs(self):
        """The positions of the bit that gets to more than one. After a shift that may not be the top bit."""
        return {at for reached in self.reach.values() if len(reached) > 1 for at in reached}


class Packer:
    """Packs some fields side by side, of which a few overlap. Each statement has a line of its own."""

    def __init__(self, name):
        self.name, self.word = name, rng.choice(list(WORDS))
        self.n = WORDS[self.word]
        self.home = rng.choice(HOMES).format(n=self.n)
        self.is_reused = rng.random() < 0.3  # It keeps the bits that it came with, between its fields.
        self.fields, offset = [], rng.randrange(3)
        while offset < self.n and len(self.fields) < 5:
            self.fields.append(Field("abcde"[len(self.fields)], offset))
            offset = max(offset + self.fields[-1].width + rng.choice([0] * 8 + [1, 1, -1, -2]), 0)
        rng.shuffle(self.fields)
        self.lines = [] if self.is_reused else [f"{self.home} = 0"]
        for i, field in enumerate(self.fields):
            self.lines += self.distraction(field) + [self.statement(i, field)]
        self.lines.append(rng.choice(EXITS).format(w=self.home))

    def distraction(self, field):
        """Calls that aren't followed. They can't see a local, and so they excuse nothing."""
        if self.home != "w" or rng.random() < 0.8:
            return []
        return [rng.choice([f"log({field.name})", "scan()", "again(1)"])]

    def statement(self, i, field):
        clears = self.is_reused or rng.random() < 0.3
        mask = ((1 << field.width) - 1 << field.offset) % (1 << self.n)
        field.clears = {at for at in range(self.n) if clears and mask >> at & 1}
        parts = dict(w=self.home, n=self.n, x=field.name, m=mask)
        if field.kind == "bool" and rng.random() < 0.7:
            field.is_branched = False
            record = f"<unseen>if {field.name} {{ term({i}, uint64({mask})) }}</unseen>"
            return rng.choice(CLEARING_FLAGS if clears else FLAGS).format(**parts) + f"; {record}"
        term = f"<term:{i}>{field.term(self.word, may_spread=not self.is_reused)}</>"
        joined = rng.choice(CLEARING_JOINS if clears else JOINS).format(t=term, **parts)
        return rng.choice(BRANCHES).format(i=i, s=joined) if field.is_branched else joined

    def cleared_after(self, field):
        return {at for later in self.fields[self.fields.index(field) + 1:] for at in later.clears}

    def source(self):
        widths = " ".join(f"{each.name}={each.width}" for each in self.fields if each.kind != "bool")
        parameters = "".join(f"{each.name} {each.kind}, " for each in self.fields)
        return (f"//bits:width {widths}\n" * bool(widths)
                + f"func {self.name}({parameters}w {self.word}, r *reg{self.n}, live [5]bool, out chan any) {self.word} {{\n"
                + "".join(f"\t{line}\n" for line in self.lines) + "}\n")

    def runs(self):
        """A call for each bit of each field, in which that's the only bit that's set."""
        for i, field in enumerate(self.fields):
            for index in range(field.width):
                is_sign = field.kind.startswith("i") and index == field.width - 1
                value = "true" if field.kind == "bool" else str(-(1 << index) if is_sign else 1 << index)
                values = [value if each is field else "false" if each.kind == "bool" else "0" for each in self.fields]
                call = f"{self.name}({', '.join(values)}, 0, new(reg{self.n}), live, make(chan any, 1))"
                yield field, index, f"clear(terms[:]); {call}; fmt.Println(terms[{i}])\n"


def plain(marked):
    return re.sub(r"<unseen>.*</unseen>|<term:\d>|</>", "", marked)


def measure(packers, marked):
    """Fills in each field's reach."""
    runs = [run for packer in packers for run in packer.runs()]
    watched = re.sub(r"</?unseen>", "", re.sub(r"<term:(\d)>", r"term(\1, ", marked)).replace("</>", ")")
    with open("watched.go", "w") as file:
        file.write(watched + """
var terms [5]uint64
var live = [5]bool{true, true, true, true, true}
func term[T uint8 | uint16 | uint32 | uint64](i int, v T) T { terms[i] = uint64(v); return v }
func main() { for _, run := range runs { run() } }
var runs = []func(){
""" + "".join(f"func() {{ {call} }},\n" for _, _, call in runs) + "}\n")

    environment = dict(os.environ, GOCACHE=os.path.abspath("cache"), GOTOOLCHAIN="local")
    terms = subprocess.check_output(["go", "run", "watched.go"], env=environment, text=True).split()
    for (field, index, _), term in zip(runs, terms, strict=True):
        field.reach[index] = {at for at in range(64) if int(term) >> at & 1}


def read_findings(report):
    """Returns each function's messages, by their kind."""
    findings = collections.defaultdict(lambda: collections.defaultdict(list))
    for line in report.splitlines():
        if heading := re.match(r"== (\w+) ", line):
            name = heading[1]
        elif finding := re.fullmatch(r"a\.go:\d+:\d+: ([\w ]+): (.*)", line):
            findings[name][finding[1]].append(finding[2])
    return findings


def span(text):
    """Reads "7:4" or "3"."""
    high, _, low = text.partition(":")
    return set(range(int(low or high), int(high) + 1))


def positions(messages):
    return {at for message in messages for at in span(message.split()[-1])}


def may_carry(packer):
    """Whether a sum of fields that overlap may change the positions above them."""
    overlaps = any(a.positions() & b.positions() for a, b in itertools.combinations(packer.fields, 2))
    return overlaps and any("+" in line for line in packer.lines)


def check_collisions(packer, found):
    pairs = list(itertools.combinations(packer.fields, 2))
    shared = {at for a, b in pairs for at in a.positions() & b.positions()}
    # A copy of a sign may be cleared and replaced, since the bit is still elsewhere in the word.
    harmful = {at for a, b in pairs for at in a.positions() & b.positions() - (a.signs() & packer.cleared_after(a))}
    reported = positions(found["collision"])
    assert harmful <= reported, f"the collision in {harmful - reported} is missed"
    assert reported <= shared or may_carry(packer), f"nothing collides in {reported - shared}"
    return bool(harmful)


def check_cuts(packer, found):
    reach = [((each.name, index), each, reached) for each in packer.fields for index, reached in each.reach.items()]
    dropped = {bit for bit, _, reached in reach if not reached}
    wiped = {bit for bit, field, reached in reach if reached & packer.cleared_after(field)}
    cut = set()
    for message in found["cut off"]:
        for name, bits in re.findall(r"(?:gets|,) ([a-e])(?:\[([\d:]+)\])?(?=,|$)", message):
            cut |= {(name, index) for index in span(bits or "0")}
    # Once some of a field has been wiped, which is reported, the rest may seem to be picked on purpose.
    missed = {(name, index) for name, index in dropped - cut if not any(name == other for other, _ in wiped)}
    assert not missed, f"{sorted(missed)} is cut off"
    assert cut <= dropped | wiped, f"{sorted(cut - dropped - wiped)} isn't cut off"
    assert dropped or wiped or not found["cut off"] or found["collision"], "nothing is cut off"
    return bool(dropped)


def check_signs(packer, found):
    for field in packer.fields:
        said = positions(each for each in found["sign spreads"] if f"sign bit {field.name}[" in each)
        copies = set(sorted(field.signs())[1:])
        assert said <= copies, f"the sign of {field.name} isn't copied into {said - copies}"
        others = {at for each in packer.fields if each is not field for at in each.positions() | each.clears}
        is_blurred = field.signs() & others or may_carry(packer)
        assert said == copies or is_blurred, f"the sign of {field.name} is copied into {copies - said}"
    return any(field.signs() for field in packer.fields)


def main():
    packers = [Packer(f"f{i}") for i in range(int(sys.argv[2]) if len(sys.argv) > 2 else 1000)]
    marked = PRELUDE + "".join(packer.source() for packer in packers)
    with open("a.go", "w") as file:
        file.write(plain(marked))
    traced = subprocess.run([os.environ["PROGRAM"], "a.go"], capture_output=True, encoding="utf-8")
    warned = set(re.findall(r"(\w+) isn't fully traced", traced.stderr))
    assert warned == {each.name for each in packers if "again(1)" in each.lines} | {"again"}, traced.stderr
    assert len(warned) == len(traced.stderr.splitlines()) and traced.returncode == 2, traced.stderr

    measure(packers, marked)
    findings, checked, wrong = read_findings(traced.stdout), collections.Counter(), []
    for packer, check in itertools.product(packers, [check_collisions, check_cuts, check_signs]):
        try:
            checked[check.__name__, check(packer, findings[packer.name])] += 1
        except AssertionError as error:
            wrong.append(f"{plain(packer.source())}{error}, by the findings {dict(findings[packer.name])}\n")

    print(dict(checked), *sorted(wrong, key=len), sep="\n")
    assert not wrong, f"{len(wrong)} functions have the wrong findings"
    assert len(checked) == 6 and min(checked.values()) >= len(packers) // 20, "too little was checked"


main()
