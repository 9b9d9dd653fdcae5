# Reviews

## 2027-01-09, at ac9967d
Tried by hand: some 300 small functions, on entries, flags, odd ways to write a word, aliases, order of
evaluation, loops, closures and comments that look like directives. Also empty, cut, linked, piped and
repeated files, a BOM with CR LF, and generated functions of up to 1,600 cases or 4,096 stores. Go's
standard library (360 packages, and 462 words under `--word`) gave no panic, and took 47 s at worst.
No bit in the usual report was seen to be drawn wrongly.

### Bugs, worst first
Each input begins with `package p`. Those of 1 to 4 go on with `var reg uint8`, and are run with
`--word reg`.

**1. A flag that's set unless it's already set is no field, and its collision is missed.**

```go
func SetGain(g uint8) { reg = reg&^0xC0 | g<<6 }
func Enable()         { if reg&0x40 != 0 { return }; reg |= 0x40 }
```

- Right: Enable has a field at bit 6, which collides with g, and the exit code is 1. That's the answer
  without the `if`, and the two versions do the same. NOTES.md's rules 7 and 9 ask for it. It excuses
  only bits that are inverted or counted up, and Enable does neither.
- Got: `7:6 g (SetGain)`, `5:0 always 0`, no collision, no warning, and exit code 0.
- So too with `func Fan(on bool) { if !on { reg &^= 0x40 } else if reg&0x40 == 0 { reg |= 0x40 } }`.
  An entry `reg[6]=enable` above Enable is refused, with exit code 2.

**2. Of the flags that an `else if` chain or a switch assigns, all but the last are missed.**

```go
func SetGain(g uint8) { reg = reg&^0xC0 | g<<6 }
func Report(t uint8, hot, cold bool) {
	if hot { reg = t&15 | 0x40 } else if cold { reg = t&15 | 0x10 } else { reg = t&15 }
}
```

- Right: hot is a field at bit 6, which collides with g, and the exit code is 1. Bit 6 is assigned as 1
  on one way of the `if` and as 0 on the other, which NOTES.md makes a flag. That's the answer without
  the `cold` arm, or if the arms assign to a local that's then stored.
- Got: g, cold and t, but no hot, no collision, no warning, and exit code 0. With the two arms swapped,
  hot collides, and cold is missing.
- So too with `reg = t&15; if hot { reg = t&15 | 0x40 }`, though the notes don't speak of that form.

**3. A named mode collides with itself if its function combines bits outside the word.**

```go
func parity(b uint8) uint8 { b ^= b >> 4; b ^= b >> 2; b ^= b >> 1; return b & 1 }

//bits:field reg[6:4]=mode
func Set(m int) {
	reg &^= 0x70
	switch m { case 0: reg |= 0x10; case 1: reg |= 0x30; case 2: reg |= 0x50 }
	println(reg, parity(reg))
}
```

- Right: one `6:4 mode (Set)`, and exit code 0, as without `parity(reg)`. It's the ticket's switch, and
  no two of its cases are ever combined in reg.
- Got: mode three times, three lines of `collision: mode (Set) and mode (Set) share bits 6:4`, and exit
  code 1.
- So too when the conditions meet in another word. With `var irq uint8` and the same entry, this gets
  one such line, which goes away without the last two statements:
  `reg &^= 0x70; if fast { reg |= 0x50 } else if slow { reg |= 0x10 }; if fast { irq |= 1 }; if slow { irq |= 1 }`

**4. A default collides with what replaces it, if an early return comes first.**

```go
//bits:field reg[6:4]=mode
func Set(ready, fast bool) {
	if !ready { return }
	reg = reg&^0x70 | 0x10
	if fast { reg = reg&^0x70 | 0x50 }
}
```

- Right: one `6:4 mode (Set)`, and exit code 0, as without the first line. README.md says that a plain
  constant that's cleared and replaced doesn't collide, and NOTES.md gives these very two statements as
  one field, "as in the usual report". The usual report finds nothing in this function.
- Got: mode twice, `collision: mode (Set) and mode (Set) share bits 6:4`, and exit code 1.

**5. Filling a 64 by 64 display takes a minute and a half.** It's run with no options.

```go
var fb [64][64]uint8

func Draw(on *[64][64]bool) {
	for y := range 64 { for x := range 64 { if on[y][x] { fb[y][x] = 1 } } }
}
```

- Right: a few seconds, as the same code takes at 128 by 128 (3 s).
- Got: 97 s, to print nothing. It takes 17 s at 32 by 64. Unpacking a `[64]uint64` into fb, with an `if`
  and an `else` for each bit, takes 93 s.

**6. A struct literal in a generic function is missed, and its bits are drawn as always 0.** Few drivers
would have this. It's run with `--word D.w`.

```go
type D struct{ w uint8 }

func mk[T ~struct{ w uint8 }](x uint8) T { return T{w: x & 0xF0} }
func New(x uint8) D                      { return mk[D](x) }
```

- Right: a field at 7:4, or "isn't fully traced", by rules 8 and 9. In Go, `New(0xFF).w` is 0xF0.
- Got: `7:0 always 0`, no warning, and exit code 0.

### For the owner to decide
These look deliberate, and most are in README.md or NOTES.md. Each was tried, and could hurt a user.

In the usual report, these lose or overlap a field with no finding, and exit with 0:
- `w := gain&3<<6; w = w&^0x70 | mode&7<<4` loses gain[0], since gain was only assigned.
- `w |= gain&3<<6; w = w&^0x70 | 0x50` loses gain[0] to a constant.
- `w |= mode&7<<4; w = w&0x3F | gain&3<<6` loses mode[2], though `w&^0xC0` is the same mask.
- `reg = reg&^0xC0 | gain&3<<6; <-ch; reg = reg&^0x70 | mode&7<<4` is hidden by the receive.
- For a parameter temp, `temp &= 15; temp <<= 4; temp |= 0x10` loses temp[0], though
  `temp&15<<4 | 0x10` collides. So does `temp := read(); temp |= 0x80` lose temp[7].
- After `w := t&15`, `if hot { return w + 8 }` isn't reported, though `if hot { w += 8 }` is.
- `if g == 1 { return t&15 + g }` isn't reported, since g is a constant there.
- A `//bits:width mode=3` that a blank line parts from its function, or that's above `var f = func…`,
  is for the whole package. It then hides the collision in another function's `mode | g&31<<3`.

With `--word`, these set bit 6 and don't collide with bug 1's SetGain, so the exit code is 0:
- `reg = t&15; reg |= 0x40`, and `reg = reg&^0x70 + 0x50`. README.md says that the ones in a plain
  `reg |= 1` are a field. That's only so on bits that the word came in with, which it doesn't say. An
  entry above `d := &Dev{}; d.ctl |= 0x10`, or above `reg = 0; reg |= 0x50`, is refused for that reason.
- `saved = m&7<<4` in one function, and `reg = saved` in another.

Under an entry, `if m == 0 { reg |= 0x10 }; if m == 1 { reg |= 0x30 }` collides, though only one can run.
