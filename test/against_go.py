#!/usr/bin/env python3
"""Checks what $PROGRAM says of random functions against what they do once Go has compiled them.

Usage: against_go.py [SEED [FUNCTIONS [ARCH]]], where ARCH is a GOARCH whose int has 32 bits.
"""
import collections
import itertools
import os
import random
import re
import subprocess
import sys

ARCH = sys.argv[3] if len(sys.argv) > 3 else None
INT_WIDTH = 32 if ARCH else 64
TYPES = {f"{u}int{w}": (w, not u) for u in ("u", "") for w in (8, 16, 32, 64)}
TYPES |= {"int": (INT_WIDTH, True), "uint": (INT_WIDTH, False), "uintptr": (INT_WIDTH, False)}
RUNS_PER_FUNCTION = 60
PRELUDE = """package main
import "fmt"
type box struct{ x, y uint8; s [2]uint8 }
var global uint8
var cursor *box
//bits:width level=3
var level uint8
func scan() { fmt.Sscan("5", &global) }
func (p *box) low(v uint8) *box { p.x = p.x&^15 | v&15; return p }
func (p *box) get() uint8 { return p.x }
func store(w *uint8, v uint8) { *w = v }
func both(w, z *uint8) { *w = 1; *z = *w + 130 }
func fill(s []uint8, v uint8) { s[0] = v }
func move(p, q *box) { cursor = q; p.x = 9 }
func copied(p box, q *box) { q.x = 3; q.y = p.x }
func maybe(w *uint8, v uint8) { if v&1 == 0 { return }; *w = 6 }
func spin(w *uint8, n uint8) { for range n & 3 { *w += 64 } }
func guarded(w *uint8, v uint8) { defer func() { recover() }(); if v > 3 { panic(v) }; *w = 7 }
func nested(p *box, w *uint8) { p.low(*w); scan(); store(w, p.get()); p.y = 4 }
func checked(w, v uint8) (uint8, bool) { if v > 200 { scan(); return 0, false }; return w&^0x70 | v<<4, true }
type sensor interface{ read() uint8 }
func (p *box) read() uint8 { p.y = p.y<<1 | 1; return p.y }
func again(w *uint8, n int) { if n > 0 { *w ^= 0x81; again(w, n-1) } }
func all(s []uint8, v ...uint8) { for _, each := range v { s[0] |= each } }
func widen(n int) { if n > 0 { level |= 0xF0; widen(n - 1) } }
func relay(s sensor) uint8 { return s.read() }
func bump() uint8 { global += 77; return global }
func bit(on bool) uint8 { if on { return 1 }; return 0 }
func put(w, v uint16, at uint8) uint16 { if v > 15 { v = 15 }; return w | v<<at }
func swap(w uint8) (low, high uint8) { low = w & 15; for range 4 { w /= 2 }; return low, w }
var status8, posted uint8
var status16 int16
var status32 uint32
var status64 int64
var coins [4]bool
var wire, table, anything = make(chan any, 4096), map[int]uint16{}, any(nil)
func ticks(yield func(uint8) bool) { _ = yield(1) && yield(2); global ^= 0x55; cursor.x++ }
func idle() chan uint8 { global += 3; cursor.y = 17; return nil }
func sink(v any) { if v == nil { fmt.Println() } }
func post(v uint16) { posted = 1; sink(v) }
func lookup() map[int]uint16 { return table }
var regs, spare, named, floats = map[int]uint8{}, map[int]uint8{}, map[string]uint8{}, map[float64]uint8{}
var names, ratio = [2]string{"a", "b"}, 0.0
func poke(to map[int]uint8, at int, v uint8) { to[at] = v }
func trade(to map[int]uint8) { regs = spare; to[1] = 3 }
func name(key string, v uint8) { named[key] = v }
func drop(key string) { posted = 2; delete(named, key) }
var long, slots = make([]uint8, 16), map[uint8]uint8{1: 5, 2: 6, 3: 7}
func slot(n uint8) uint8 { if n > 3 { return n / 2 }; return n + 1 }
func (p *box) next() uint8 { if p.x > 99 { return 0 }; return p.x + 1 }
type crate struct{ box; list []uint8; to *box; rows [2]box }
func (p *box) start(v uint8) { *p = box{y: v, s: [2]uint8{1: 9}} }
func wipe(s *[1]uint8) { *s = [1]uint8{} }
func setAt(s []uint8, n, v uint8) { s[(n+1)&7] = v }
"""
MEMORY = ["p.x", "q.x", "p.y", "*r", "global", "p.s[0]", "q.s[1]", "p.s[a&1]", "buf[0]", "buf[b&1]"]
STATUS = {"status8": "uint8", "status16": "int16", "status32": "uint32", "status64": "int64"}
# Ways for a word to get out, each with the word's type if that's fixed, and its diagram's label.
EXITS = [
    ("wire <- {}", None, "value sent on wire"), ("sink({})", None, "argument 1 of sink"),
    ("defer sink({})", None, "argument 1 of sink"), ("post({})", "uint16", "argument 1 of sink"),
    ("sink(box{{y: {}}})", "uint8", "element y"), ("lookup()[1] = {}", "uint16", "stored in lookup()[1]"),
    ("anything = {}", None, "stored in anything")]
CLOSURE = "func() { global = 5 }()"  # It isn't followed, so its caller may get a warning.
ASSIGNS_POINTER = r"p, q = q, p|r = &buf|move\("  # A word may then have two names, which may get one too.

rng = random.Random(int(sys.argv[1]) if len(sys.argv) > 1 else 1)
watch_ids = itertools.count()

# A word that leaves a function. Its diagram's label begins with `label`, and is for one of the
# `lines` lines that end where it's recorded. If it `has_layout`, it has to be drawn once it varies.
Exit = collections.namedtuple("Exit", "label lines has_layout")
exits = {}


def bounds(width, is_signed):
    return (-(1 << width - 1), (1 << width - 1) - 1) if is_signed else (0, (1 << width) - 1)


def number(width, is_signed):
    low, high = bounds(width, is_signed)
    power = 1 << rng.randrange(width)
    choices = [low, high, -1, power, power - 1, -power, rng.randrange(9), rng.randint(low, high)]
    return rng.choice([n for n in choices if low <= n <= high])


def watched(watcher, left, operator, right):
    """An operation whose results the compiled copy records. See `plain` and `instrumented`."""
    n = next(watch_ids)
    return f"<{watcher}:{n}>({left} <@{n}>{operator} {right})</>"


def recorded(word, exit):
    """A word whose values the compiled copy records."""
    n = next(watch_ids)
    exits[n] = exit
    return f"<word:{n}>({word})</>"


class Function:
    def __init__(self, name):
        self.name = name
        self.variables = {v: rng.choice(list(TYPES)) for v in "abcuv"}
        self.widths = {}
        for v in "abc":
            width, is_signed = TYPES[self.variables[v]]
            self.widths[v] = (rng.choice([width, rng.randint(1, 8)]), is_signed)
        self.result = rng.choice(list(TYPES)) if type(self) is Function else "uint64"
        self.labels = itertools.count()

    def value(self, kind, depth):
        """An expression that isn't constant, since Go rejects a constant that overflows."""
        choice = rng.randrange(14) if depth > 0 else 0
        inner = lambda of=kind: self.value(of, depth - 1)
        if choice <= 1:
            return f"{kind}({rng.choice(list(self.variables) * 8 + MEMORY + ['bump()'])})"
        if choice == 2:
            return f"{kind}({inner(rng.choice(list(TYPES)))})"
        if choice == 3:
            return f"({rng.choice('^-')}{inner()})"
        if choice <= 6:
            count = rng.choice([rng.randrange(9), rng.randrange(70), f"({inner('uint8')}&7)", inner("uint8"),
                                self.untyped_count(inner("uint8"))])
            return f"({inner()} {rng.choice(['<<', '>>'])} {count})"
        if choice <= 8:
            return watched("mask", inner(), rng.choice(["&", "&^"]), self.operand(kind, depth - 1))
        if choice <= 10:
            return f"({inner()} {rng.choice('||^+-*')} {self.operand(kind, depth - 1)})"
        if choice == 11:
            return f"({inner()} {rng.choice('/%')} {rng.choice([4, 10, f'({inner()}|1)'])})"
        if choice == 12:
            return f"{rng.choice(['min', 'max'])}({inner()}, {self.operand(kind, depth - 1)})"
        helper = rng.choice([f"bit({self.condition(depth - 1)})", f"put({inner('uint16')}, {inner('uint16')}, 5)"])
        return f"{kind}({helper})"

    def untyped_count(self, n):
        """A count whose type nothing in the code gives, so that its width and sign are Go's choice."""
        return rng.choice([f"(1 << ({n}&3))", f"(9 - 1 << ({n}&3))", f"(3 << ({n}&63) >> {rng.choice([29, 61])})",
                           f"(^(1 << {n}) & 5)", f"(-(1.0 << ({n}&1)) + 4)"])

    def operand(self, kind, depth):
        return f"({number(*TYPES[kind])})" if rng.random() < 0.6 else self.value(kind, depth)

    def condition(self, depth):
        if depth > 0 and rng.random() < 0.3:
            operator = rng.choice(["&&", "||", "&& !", "!="])
            return f"({self.condition(depth - 1)} {operator}{self.condition(depth - 1)})"
        variable = rng.choice(list(self.variables))
        kind = self.variables[variable]
        left = rng.choice([variable, self.value(kind, depth)])
        return watched("test", left, rng.choice("== != < <= > >=".split()), self.operand(kind, 0))

    def block(self, depth, jumps):
        return "".join(self.statement(depth, jumps) + "\n" for _ in range(rng.randint(1, 3)))

    def statement(self, depth, jumps):
        choice = rng.randrange(14 if depth > 0 else 8)
        variable = rng.choice(list(self.variables) + ["u", "v"])
        kind = self.variables[variable]
        inner = lambda *more: self.block(depth - 1, jumps + list(more))
        if choice <= 1:
            return f"{variable} = {self.operand(kind, 2)}"
        if choice <= 3:
            return f"{variable} {rng.choice('| ^ + & &^'.split())}= {self.operand(kind, 2)}"
        if choice <= 5:
            return f"{rng.choice(MEMORY)} {rng.choice(['', '', '|'])}= {self.operand('uint8', 1)}"
        if choice == 6:
            return f"if {self.condition(1)} {{\n{rng.choice(jumps + [self.finish()])}\n}}"
        if choice == 7:
            return rng.choice(["p, q = q, p", "r = &buf[0]", "*q = box{y: 3}", "buf[1], p.y = swap(q.x)",
                               CLOSURE, "scan()", "buf, p.s = p.s, buf", f"{variable}--"])
        if choice <= 10:
            return f"if {self.condition(1)} {{\n{inner()}}} else {{\n{rng.choice(['', inner()])}}}"
        if choice == 11:
            falls = rng.choice(["", "fallthrough\n"])
            return (f"switch {self.value('uint8', 1)} & 3 {{\ncase 0, 5:\n{inner('break')}{falls}"
                    f"default:\n{inner('break')}{falls}case 2:\n{inner('break')}}}")
        label = f"loop{next(self.labels)}"
        header = rng.choice(["i := range 3", "i := 0; i < 70; i++", "i := range a & 3", "_, i := range p.s"])
        body = inner("break", "continue", f"break {label}", f"continue {label}")
        return f"{label}:\nfor {header} {{\n{variable} ^= {kind}(i)\n{body}continue {label}\n}}"

    def finish(self):
        return f"return {self.value(self.result, 3)}, <line>"

    def source(self):
        parameters = ", ".join(f"{v} {self.variables[v]}" for v in "abc")
        return (f"//bits:width {' '.join(f'{v}={w}' for v, (w, _) in self.widths.items())}\n"
                f"func {self.name}({parameters}, p, q *box, r *uint8) ({self.result}, int) {{\n"
                f"var u {self.variables['u']}\nvar v {self.variables['v']}\nvar buf [2]uint8\nvar w uint8\n_, _, _, _ = u, v, buf, w\n"
                f"{self.block(2, [])}{self.finish()}\n}}\n")


class MemoryFunction(Function):
    """Stores constants and reads them back, so that a missed alias shows as a wrong fixed bit."""

    places = MEMORY

    def statement(self, depth, jumps):
        if rng.random() < 0.4:
            return super().statement(depth, jumps)
        return "; ".join(f"{place} = {rng.randrange(256)}" for place in rng.sample(self.places, 2))

    def finish(self):
        places = rng.sample(self.places, 8)
        return f"return {' | '.join(f'uint64({place})<<{8 * i}' for i, place in enumerate(places))}, <line>"


class SetterFunction(MemoryFunction):
    """Does the same through setters, whose pointers may lead to one word or be moved meanwhile."""

    places = MEMORY + ["w", "w", "cursor.x", "cursor.y"]

    def statement(self, depth, jumps):
        calls = "; ".join(self.call() for _ in range(rng.randint(1, 3)))
        return rng.choice([calls, f"{super().statement(depth, jumps)}\n{calls}"])

    def call(self):
        box = lambda: rng.choice(["p", "q", "cursor"])
        word = lambda: rng.choice(["r", "&w", f"&{rng.choice(self.places)}"])
        value = rng.choice([rng.randrange(256), "uint8(a)", f"{box()}.get()", "bump()"])
        row = rng.choice(["buf[:]", "buf[1:]", "p.s[1:]", "cursor.s[b&1:]"])
        return rng.choice([
            f"{box()}.low({value})", f"{box()}.low(3).low({value})", f"store({word()}, {value})",
            f"both({word()}, {word()})", f"fill({row}, {value})", f"move({box()}, {box()})",
            f"copied(*{box()}, {box()})", f"{rng.choice(['maybe', 'spin', 'guarded'])}({word()}, {value})",
            f"nested({box()}, {word()})", f"w, _ = checked(w, {value})"])


class MapFunction(MemoryFunction):
    """Does the same in maps, which may be one map, and by keys that may be equal or be changed meanwhile."""

    numbered = ["regs[0]", "regs[1]", "regs[int(a&1)]", "spare[1]", "own[0]", "own[1]"]
    places = numbered + ['named["a"]', 'named["b"]', "named[key]", "named[names[1]]", "floats[ratio/ratio]"]

    def source(self):
        start = 'var w uint8\nown, key := map[int]uint8{}, names[b&1]\n_, _ = own, key\n'
        return super().source().replace("var w uint8\n", start, 1)

    def statement(self, depth, jumps):
        key, regs = rng.choice(['"a"', '"b"', "key", "names[1]"]), rng.choice(["regs", "spare", "own"])
        change = rng.choice([
            f"delete({regs}, {rng.choice(['0', '1', 'int(b&1)'])})", f"delete(named, {key})", f"drop({key})",
            f"clear({regs})", f"{regs} = {rng.choice(['regs', 'spare', 'own'])}", f"key = {key}", 'key += "a"',
            f"for _, key = range names {{ named[key] = uint8(c); named[{key}] = 9 }}", f"poke({regs}, 1, 77)",
            f"trade({regs})", f"name({key}, 200)", f"w, _ = {regs}[1]; own[0] = w"])
        return f"{super().statement(depth, jumps)}\n{rng.choice([change, f'if {self.condition(0)} {{ {change} }}'])}"


class IndexFunction(MemoryFunction):
    """Does the same in one slice, by indexes that are worked out from what's tested and changed meanwhile."""

    indexes = ["i+1", "i+2", "j+1", "1-i", "3*i", "i", "j", "i/2", "min(i, 5)", "max(i, 5)", "slot(i)", "slot(j)", "p.x+1",
               "p.next()", "q.next()", "slots[i]", "uint8(len(part))", "uint8(cap(part))", "uint8(len(text))", "3"]

    def source(self):
        self.chosen = rng.sample(self.indexes, rng.randint(1, 2))
        start = 'var w uint8\ni, j, part, text := uint8(a)&3, uint8(b), long[:2], names[0]\n_, _, _, _ = i, j, part, text\n'
        return super().source().replace("var w uint8\n", start, 1)

    def place(self):
        return f"long[({rng.choice(self.chosen)})&7]"

    def statement(self, depth, jumps):
        n = rng.randrange(256)
        store = rng.choice([f"{self.place()} = {n}"] * 3 + [f"setAt(long, i, {n})", f"fill(long[({self.chosen[0]})&7:], {n})"])
        change = rng.choice(["", "", "i++", "i, j = j, i", "q.x++", "*r = 1", "scan()", "part = long[1:4]", 'text += "a"',
                             "part = make([]uint8, i&3)", "slots = nil", f"if i == {n % 4} {{ {store} }}"])
        return rng.choice([
            f"{store}; {change}", f"{store}; {change}", f"if i == {n % 4} {{ {store}; {change} }}",
            f"if i > 1 {{ {change} }} else {{ {store} }}", f"if j < 8 {{ {store}; {self.finish()} }}",
            f"for k := range 2 {{ part, text := make([]uint8, k), names[0][k:]; _, _ = part, text; w = {self.place()}; {store} }}",
            f"for range j&3 {{ {store}; {change} }}"])

    def finish(self):
        return f"return uint64(w)<<16 | uint64({self.place()})<<8 | uint64({self.place()}), <line>"


class LiteralFunction(MemoryFunction):
    """Does the same in memory that literals make or overwrite, and that may lead to other memory."""

    places = MEMORY + ["t.x", "t.y", "t.s[0]", "t.list[0]", "t.list[1]", "t.list[a&1]", "t.to.x", "t.to.y", "t.rows[0].x",
                       "t.rows[1].x", "t.rows[b&1].y", "row[0]", "row[1]", "row[b&1]"]

    def source(self):
        start = f"var w uint8\nrow := {self.row('buf[:]')}\nt := &{self.crate()}\n_, _ = t, row\n"
        return super().source().replace("var w uint8\n", start, 1)

    def byte(self):
        return rng.choice([rng.randrange(256), rng.randrange(256), "uint8(a)", "p.x", "bump()"])

    def row(self, *others):
        return rng.choice([f"[]uint8{{{self.byte()}, {self.byte()}}}", f"[]uint8{{1: {self.byte()}}}", "make([]uint8, 2)", *others])

    def box(self):
        return rng.choice([f"box{{x: {self.byte()}}}", f"box{{{self.byte()}, 5, [2]uint8{{{self.byte()}}}}}", "box{}"])

    def crate(self):
        to, inner = rng.choice(["p", "new(box)", f"&{self.box()}"]), rng.choice(["*q", self.box()])
        rows = rng.choice(["", f"{{y: {self.byte()}}}", f"1: {inner}", f"{self.box()}, *p"])
        return f"crate{{box: {inner}, list: {self.row('row', 'p.s[:]')}, to: {to}, rows: [2]box{{{rows}}}}}"

    def statement(self, depth, jumps):
        begin = lambda: rng.choice([
            f"row = {self.row('t.list')}", f"t = &{self.crate()}", f"*t = {self.crate()}", f"t.list = {self.row()}",
            f"*t.to = {self.box()}", f"t.rows[b&1] = {self.box()}", f"*p = {self.box()}", f"q = &{self.box()}",
            f"buf = [2]uint8{{buf[1], {self.byte()}}}", f"t.to.start({self.byte()})", "wipe((*[1]uint8)(row))",
            f"t.box, t.x = {self.box()}, 3", f"row, q = {self.row()}, &{self.box()}", f"{rng.choice(self.places)} = 77"])
        return rng.choice([
            begin(), f"{begin()}; {rng.choice(self.places)} = {self.byte()}",
            f"if {self.condition(0)} {{ {begin()} }} else {{ {rng.choice(['', begin()])} }}",
            f"if b&2 == 0 {{ row := {self.row()}; t := {self.crate()}; _, _ = row, t; {self.finish()} }}",
            f"for k := range uint8(2) {{ row := []uint8{{k, k + 4}}; if k == 1 && row[b&1] != w {{ {self.finish()} }}; w = row[b&1] }}"])


class UnfollowedFunction(MemoryFunction):
    """Does the same around calls that pack words unseen. Its first line has a collision."""

    places = MEMORY + ["w", "level"]

    def block(self, depth, jumps):
        return "w = p.x&3 | (q.y&1)<<1 // collides at <line>\n" + super().block(depth, jumps)

    def statement(self, depth, jumps):
        place = rng.choice(MEMORY + ["w"])
        return f"{place} = {rng.randrange(256)}; {self.call()}"

    def call(self):
        place = rng.choice(self.places)
        return rng.choice([
            "sensor(p).read()", "w |= relay(q)", f"again(&{place}, 1)", "all(buf[:], 3, 48)", "widen(1)",
            f"func() {{ {place} ^= 0x18 }}()", f"defer again(&{place}, 1)", "{ low := q.low; low(9) }"])


class DetourFunction(SetterFunction):
    """Does the same around the statements that run code, or skip it, where that's easily missed."""

    def statement(self, depth, jumps):
        stores = lambda: MemoryFunction.statement(self, 0, jumps) + "\n"
        ending = lambda *more: stores() + rng.choice(["", self.finish(), *jumps, *more]) + "\n"
        label = f"detour{next(self.labels)}"
        operand = rng.choice(["<-idle()", "idle() <- 1", "chan uint8(nil) <- bump()", "w = <-idle()", "<-chan int(nil)"])
        clauses = [f"case {operand}:\n{ending()}", f"default:\n{ending('break')}"]
        return stores() + rng.choice([
            f"select {{\n{''.join(rng.sample(clauses, 2))}}}",
            f"{label}:\nfor range 1 {{\nfor range ticks {{\n{ending('break')}}}\n{stores()}continue {label}\n}}",
            f"{label}:\nfor {{\nfor range ticks {{\n{stores()}break {label}\n}}\n}}",
            f"switch any(bump()).(type) {{\ncase int:\n{ending()}case uint8:\n{ending('break')}}}",
            f"if {self.condition(1)} {{ goto {label} }}\n{stores()}{label}:\n{self.call()}"])


class GuardFunction(Function):
    """Returns the variables that it tests, so that a wrong conclusion from a condition shows."""

    def condition(self, depth):
        if depth > 0 and rng.random() < 0.6:
            return f"{rng.choice(['', '!'])}({self.condition(depth - 1)} {rng.choice(['&&', '||'])} {self.condition(depth)})"
        variable = rng.choice("abc")
        return watched("test", variable, rng.choice("== != < <= > >=".split()), number(4, False))

    def statement(self, depth, jumps):
        variable = rng.choice("abc")
        action = rng.choice([self.finish(), f"{variable} = {rng.randrange(16)}"])
        return f"if {self.condition(1)} {{\n{action}\n}}"

    def finish(self):
        return "return uint64(uint16(a))<<32 | uint64(uint16(b))<<16 | uint64(uint16(c)), <line>"


class OutputFunction(Function):
    """Stores, sends and passes on its words, from anywhere among its branches and loops."""

    def statement(self, depth, jumps):
        choice = rng.randrange(4)
        if choice == 0:
            return self.hand_over()
        return self.build_up(bool(jumps)) if choice == 1 else super().statement(depth, jumps)

    def hand_over(self):
        code, kind, label = rng.choice(EXITS)
        word = self.value(kind or rng.choice(list(TYPES)), 3)
        has_layout = rng.random() < 0.5
        return code.format(recorded(f"{word} << 1" if has_layout else word, Exit(label, 1, has_layout)))

    def build_up(self, is_retraced):
        """Stores a word and updates it, and then lets something see it. It's drawn once, as it ends up.

        Code in a loop, or that a switch falls into, is traced more than once. A word would rightly have
        two diagrams if its index or one of its branches were settled only some of those times, or if a
        branch settled its index. So there it has a plain place, or a coin has a say in its branches.
        """
        place = rng.choice([each for each in MEMORY if not (is_retraced and "&" in each)] + list(STATUS) * 3)
        kind = STATUS.get(place, "uint8")
        lines = [f"{place} {rng.choice(['', '', '|'])}= {self.operand(kind, 2)}"]
        for _ in range(rng.randrange(4)):
            update = lambda: self.update(place, kind)
            coin = f"coins[{len(lines) % 4}] != " if is_retraced or "&" in place else ""
            condition = coin + self.condition(1)
            lines += rng.choice([[update()], [f"if {condition} {{", update(), "}"],
                                 [f"if {condition} {{", update(), "} else {", update(), "}"]])
        has_layout = rng.random() < 0.3
        lines += [f"{place} <<= 1"] * has_layout
        record = recorded(place, Exit("stored in ", len(lines) + 1, has_layout))
        return "\n".join(lines + [f"<unseen>{record}</unseen>", rng.choice(["scan()", "sink(0)", "wire <- 0"])])

    def update(self, place, kind):
        operand = self.operand(kind, 2)
        updates = [f"{place} {rng.choice('| ^ + - * & &^'.split())}= {operand}",
                   f"{place} = {place}&^({number(*TYPES[kind])}) | {operand}",
                   f"{place} {rng.choice(['<<', '>>'])}= {rng.randrange(9)}"]
        if kind == "uint8":
            updates.append(f"store(&{place}, {place} | {operand})")
        return rng.choice(updates + [f"p.low({operand})"] * 3 * (place == "p.x"))

    def value(self, kind, depth):
        """It stores nothing, so that each diagram among a word's lines is that word's."""
        if depth > 1 and rng.random() < 0.3:
            return f"({kind}({rng.choice('abc')})<<{rng.randrange(8)} | {kind}({rng.choice('abc')})&7)"
        return super().value(kind, depth).replace("bump()", "global")


def plain(marked):
    """Returns the code for the tracer, and the id of the watched operation at each position."""
    lines, ids = [], {}
    for row, line in enumerate(re.sub(r"<unseen>.*</unseen>|<(mask|test|word):\d+>|</>", "", marked).split("\n"), 1):
        while mark := re.search(r"<@(\d+)>", line):
            ids[row, mark.start() + 1] = int(mark[1])
            line = line[:mark.start()] + line[mark.end():]
        lines.append(line)
    return "\n".join(lines), ids


def instrumented(marked):
    return re.sub(r"<@\d+>|</?unseen>", "", re.sub(r"<(mask|test|word):(\d+)>", r"\1(\2, ", marked)).replace("</>", ")")


def driver(runs):
    """Prints each run's words and result, and each outcome of a watched operation. The pointers often alias."""
    calls = "".join(f"try({', '.join(str(n % (1 << 64)) for n in inputs)}, {f.name})\n" for f, inputs in runs)
    return """package main
import ("bufio"; "fmt"; "os")
type integer interface{ int8 | int16 | int32 | int64 | uint8 | uint16 | uint32 | uint64 | int | uint | uintptr }
var out, seen, count = bufio.NewWriter(os.Stdout), map[string]bool{}, 0
func test(id int, holds bool) bool { seen[fmt.Sprint(id, " ", holds)] = true; return holds }
func mask[T integer](id int, v T) T { test(id, v != 0); return v }
var printed = map[[2]uint64]bool{}
func word[T integer](id uint64, v T) T {
    if key := [2]uint64{id, uint64(v)}; !printed[key] { printed[key] = true; fmt.Fprintln(out, "word", count, id, key[1]) }
    return v
}
func try[A, B, C, R integer](a, b, c uint64, f func(A, B, C, *box, *box, *uint8) (R, int)) {
    count++
    boxes := [2]box{{uint8(count * 37), uint8(count * 11), [2]uint8{uint8(count * 5), 200}}, {255, 1, [2]uint8{0, 255}}}
    places := []*uint8{&boxes[0].x, &boxes[0].y, &global, &boxes[0].s[0], new(uint8)}
    cursor, level = &boxes[count/2%2], uint8(count%8)
    coins = [4]bool{count%2 == 0, count%3 == 0, count%5 < 2, count%7 < 3}
    regs, spare, named = map[int]uint8{0: 1, 1: 254}, map[int]uint8{1: 128}, map[string]uint8{"a": 85}
    if count%3 == 0 { spare = regs }
    slots = map[uint8]uint8{1: 5, 2: 6, 3: 7}
    for i := range long { long[i] = uint8(count * (i + 3)) }
    clear(floats)
    clear(printed)
    result, line := f(A(a), B(b), C(c), &boxes[0], &boxes[count%2], places[count%5])
    fmt.Fprintln(out, "run", count, line, uint64(result))
}
func main() {
go func() { for range wire {} }()
""" + calls + 'for outcome := range seen { fmt.Fprintln(out, "saw", outcome) }\nout.Flush()\n}\n'


def read_report(report):
    """Returns each line's diagrams by their labels, and the outcomes that are said never to happen.

    A diagram gives what's said of each bit: 0, 1, or a parameter, an index and whether it's inverted.
    """
    diagrams, never = collections.defaultdict(dict), {}
    for paragraph in report.split("\n\n"):
        if finding := re.match(r"a\.go:(\d+):(\d+): (mask erases|comparison never \w+)", paragraph):
            never[int(finding[1]), int(finding[2])] = "false" if finding[3].endswith("fails") else "true"
        elif heading := re.match(r"(.*) \((u?int\d+), line (\d+)\)(?:: always (-?\d+))?", paragraph):
            if heading[4]:
                claims = {at: int(heading[4]) >> at & 1 for at in range(TYPES[heading[2]][0])}
            else:
                claims = read_legend(paragraph)
                assert read_boxes(paragraph) == {at: c for at, c in claims.items() if c in (0, 1)}, paragraph
            diagrams[int(heading[3])][heading[1]] = claims
    return diagrams, never


def read_legend(diagram):
    claims = {}
    for high, low, text in re.findall(r"^ +(?:(\d+):)?(\d+)  ([^\d ].*)", diagram, re.MULTILINE):
        field = re.fullmatch(r"(copies of )?(not )?([abc])(?:\[(?:\d+:)?(\d+)\])?", text)
        for at in range(int(low), int(high or low) + 1):
            if text.startswith("always"):
                claims[at] = int(text[-1])
            elif field:
                index = int(field[4] or 0) + (0 if field[1] else at - int(low))
                claims[at] = ("abc".index(field[3]), index, int(bool(field[2])))
    return claims


def read_boxes(diagram):
    """Returns each digit that's drawn in a box of digits, by the number that's above it."""
    fixed = {}
    for ruler, row in re.findall(r"^([ \d]+)\n┌.*\n(│.*)", diagram, re.MULTILINE):
        for box in re.finditer(r"(?<=│) [01](   [01])* (?=│)", row):
            for column in range(box.start() + 1, box.end(), 4):
                fixed[int(ruler[column - 1:column + 1])] = int(row[column])
    return fixed


def check_word(word, claims, inputs, where):
    """Returns how many fixed bits were checked, and how many of a parameter's."""
    fixed = 0
    for at, claim in claims.items():
        expected = claim if claim in (0, 1) else inputs[claim[0]] >> claim[1] & 1 ^ claim[2]
        assert word >> at & 1 == expected, f"{where}, bit {at}, for the inputs {inputs}"
        fixed += claim in (0, 1)
    return fixed, len(claims) - fixed


def check_exits(marked, diagrams, runs, words, checked):
    """Holds each word that was stored, sent or passed on to its diagram."""
    for row, line in enumerate(marked.split("\n"), 1):
        for n in map(int, re.findall(r"<word:(\d+)>", line)):
            exit = exits[n]
            drawn = [claims for at in range(row - exit.lines + 1, row + 1)
                     for label, claims in diagrams[at].items() if label.startswith(exit.label)]
            assert len(drawn) <= 1, f"the word on line {row} is drawn {len(drawn)} times"
            varies = len({word for _, word in words[n]}) > 1
            assert drawn or not (exit.has_layout and varies), f"the word on line {row} isn't drawn"
            for claims, (run, word) in itertools.product(drawn, words[n]):
                fixed, moved = check_word(word, claims, runs[run - 1][1], f"the word on line {row}")
                kind = exit.label.strip() if exit.lines == 1 else "built up"
                checked.update({f"{kind}: fixed bits": fixed, f"{kind}: input bits": moved})


def main():
    styles = [Function, Function, MemoryFunction, GuardFunction, SetterFunction, SetterFunction, UnfollowedFunction,
              OutputFunction, OutputFunction, OutputFunction, DetourFunction, MapFunction, IndexFunction,
              LiteralFunction]
    functions = [styles[i % len(styles)](f"f{i}") for i in range(int(sys.argv[2]) if len(sys.argv) > 2 else 1400)]
    marked = PRELUDE + "".join(f.source() for f in functions)
    marked = "\n".join(line.replace("<line>", str(row)) for row, line in enumerate(marked.split("\n"), 1))
    code, ids = plain(marked)
    runs = [(f, [number(*f.widths[v]) for v in "abc"]) for f in functions for _ in range(RUNS_PER_FUNCTION)]
    for name, text in [("a.go", code), ("watched.go", instrumented(marked)), ("driver.go", driver(runs))]:
        with open(name, "w") as file:
            file.write(text)

    options = ["--arch", ARCH] if ARCH else []
    traced = subprocess.run([os.environ["PROGRAM"], "a.go", *options], capture_output=True, encoding="utf-8")
    warned = set(re.findall(r"(\w+) isn't fully traced: `.*` may change", traced.stderr))
    hiding = {f.name for f in functions if type(f) is UnfollowedFunction} | {"again", "widen", "relay"}
    closing = set(re.findall(rf"func (f\d+)(?:(?!\nfunc f).)*?{re.escape(CLOSURE)}", code, re.DOTALL))
    renamed = set(re.findall(r"(\w+) isn't fully traced: `.*` may replace a field .* another name", traced.stderr))
    pointing = set(re.findall(rf"func (f\d+)(?:(?!\nfunc f).)*?(?:{ASSIGNS_POINTER})", code, re.DOTALL))
    assert renamed <= pointing and len(renamed) <= len(functions) // 100, traced.stderr
    assert len(warned) + len(renamed) == len(traced.stderr.splitlines()), traced.stderr
    assert hiding <= warned <= hiding | closing and len(warned - hiding) <= len(functions) // 10, traced.stderr
    assert traced.returncode == 2
    for line in re.findall(r"collides at (\d+)", code):
        assert f"a.go:{line}:11: collision: p.x[1] and q.y[0]" in traced.stdout, f"line {line} collides"
    diagrams, never = read_report(traced.stdout)
    environment = dict(os.environ, GOCACHE=os.path.abspath("cache"), GOTOOLCHAIN="local", GOARCH=ARCH or "")
    output = subprocess.check_output(["go", "run", "watched.go", "driver.go"], env=environment, text=True)
    records = [line.split() for line in output.splitlines()]
    results = [map(int, record[1:]) for record in records if record[0] == "run"]
    assert len(results) == len(runs)

    checked = collections.Counter()
    for (_, inputs), (_, line, result) in zip(runs, results):
        assert "result 1" in diagrams[line], f"the return on line {line} was reached, but isn't drawn"
        fixed, moved = check_word(result, diagrams[line]["result 1"], inputs, f"the result on line {line}")
        checked.update({"result: fixed bits": fixed, "result: input bits": moved})

    words = collections.defaultdict(list)
    for run, n, word in (map(int, record[1:]) for record in records if record[0] == "word"):
        words[n].append((run, word))
    check_exits(marked, diagrams, runs, words, checked)

    seen = {(int(record[1]), record[2]) for record in records if record[0] == "saw"}
    for position, outcome in never.items():
        if position in ids:
            assert (ids[position], outcome) not in seen, f"the finding at {position} is wrong"
            checked["findings"] += 1

    print(dict(checked))
    kinds = {"result", "built up"} | {label for _, _, label in EXITS}
    assert len(checked) == 2 * len(kinds) + 1, "a kind of word wasn't checked"
    assert min(checked.values()) >= len(functions) // 4, "too little was checked"


main()
