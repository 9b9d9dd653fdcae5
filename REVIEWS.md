# Reviews

Bugs 1, 7, 8, 9 and 12 are fixed, and are marked so. The rest are open.

## 2027-01-09, at ac9967d
Tried by hand: some 300 small functions, on entries, flags, odd ways to write a word, aliases, order of
evaluation, loops, closures and comments that look like directives. Also empty, cut, linked, piped and
repeated files, a BOM with CR LF, and generated functions of up to 1,600 cases or 4,096 stores. Go's
standard library (360 packages, and 462 words under `--word`) gave no panic, and took 47 s at worst.
No bit in the usual report was seen to be drawn wrongly.

### Bugs, worst first
Each input begins with `package p`. Those of 1 to 4 go on with `var reg uint8`, and are run with
`--word reg`.

**1. A flag that's set unless it's already set is no field, and its collision is missed.** Fixed.

```go
func SetGain(g uint8) { reg = reg&^0xC0 | g<<6 }
func Enable()         { if reg&0x40 != 0 { return }; reg |= 0x40 }
```

- Right: Enable has a field at bit 6, which collides with g, and the exit code is 1. That's the answer
  without the `if`, and the two versions do the same. NOTES.md's rules 7 and 9 ask for it. It excuses
  only bits that are inverted or counted up, and Enable does neither.
- Got: `7:6 g (SetGain)`, `5:0 always 0`, no collision, no warning, and exit code 0.
- So too with `func Fan(on bool) { if !on { reg &^= 0x40 } else if reg&0x40 == 0 { reg |= 0x40 } }`.
  An entry `reg[6]=enable` above Enable is refused, with exit code 2.

**2. Of the flags that an `else if` chain or a switch assigns, all but the last are missed.**

```go
func SetGain(g uint8) { reg = reg&^0xC0 | g<<6 }
func Report(t uint8, hot, cold bool) {
	if hot { reg = t&15 | 0x40 } else if cold { reg = t&15 | 0x10 } else { reg = t&15 }
}
```

- Right: hot is a field at bit 6, which collides with g, and the exit code is 1. Bit 6 is assigned as 1
  on one way of the `if` and as 0 on the other, which NOTES.md makes a flag. That's the answer without
  the `cold` arm, or if the arms assign to a local that's then stored.
- Got: g, cold and t, but no hot, no collision, no warning, and exit code 0. With the two arms swapped,
  hot collides, and cold is missing.
- So too with `reg = t&15; if hot { reg = t&15 | 0x40 }`, though the notes don't speak of that form.

**3. A named mode collides with itself if its function combines bits outside the word.**

```go
func parity(b uint8) uint8 { b ^= b >> 4; b ^= b >> 2; b ^= b >> 1; return b & 1 }

//bits:field reg[6:4]=mode
func Set(m int) {
	reg &^= 0x70
	switch m { case 0: reg |= 0x10; case 1: reg |= 0x30; case 2: reg |= 0x50 }
	println(reg, parity(reg))
}
```

- Right: one `6:4 mode (Set)`, and exit code 0, as without `parity(reg)`. It's the ticket's switch, and
  no two of its cases are ever combined in reg.
- Got: mode three times, three lines of `collision: mode (Set) and mode (Set) share bits 6:4`, and exit
  code 1.
- So too when the conditions meet in another word. With `var irq uint8` and the same entry, this gets
  one such line, which goes away without the last two statements:
  `reg &^= 0x70; if fast { reg |= 0x50 } else if slow { reg |= 0x10 }; if fast { irq |= 1 }; if slow { irq |= 1 }`

**4. A default collides with what replaces it, if an early return comes first.**

```go
//bits:field reg[6:4]=mode
func Set(ready, fast bool) {
	if !ready { return }
	reg = reg&^0x70 | 0x10
	if fast { reg = reg&^0x70 | 0x50 }
}
```

- Right: one `6:4 mode (Set)`, and exit code 0, as without the first line. README.md says that a plain
  constant that's cleared and replaced doesn't collide, and NOTES.md gives these very two statements as
  one field, "as in the usual report". The usual report finds nothing in this function.
- Got: mode twice, `collision: mode (Set) and mode (Set) share bits 6:4`, and exit code 1.

**5. Filling a 64 by 64 display takes a minute and a half.** It's run with no options.

```go
var fb [64][64]uint8

func Draw(on *[64][64]bool) {
	for y := range 64 { for x := range 64 { if on[y][x] { fb[y][x] = 1 } } }
}
```

- Right: a few seconds, as the same code takes at 128 by 128 (3 s).
- Got: 97 s, to print nothing. It takes 17 s at 32 by 64. Unpacking a `[64]uint64` into fb, with an `if`
  and an `else` for each bit, takes 93 s.

**6. A struct literal in a generic function is missed, and its bits are drawn as always 0.** Few drivers
would have this. It's run with `--word D.w`.

```go
type D struct{ w uint8 }

func mk[T ~struct{ w uint8 }](x uint8) T { return T{w: x & 0xF0} }
func New(x uint8) D                      { return mk[D](x) }
```

- Right: a field at 7:4, or "isn't fully traced", by rules 8 and 9. In Go, `New(0xFF).w` is 0xF0.
- Got: `7:0 always 0`, no warning, and exit code 0.

### For the owner to decide
These look deliberate, and most are in README.md or NOTES.md. Each was tried, and could hurt a user.

In the usual report, these lose or overlap a field with no finding, and exit with 0:
- `w := gain&3<<6; w = w&^0x70 | mode&7<<4` loses gain[0], since gain was only assigned.
- `w |= gain&3<<6; w = w&^0x70 | 0x50` loses gain[0] to a constant.
- `w |= mode&7<<4; w = w&0x3F | gain&3<<6` loses mode[2], though `w&^0xC0` is the same mask.
- `reg = reg&^0xC0 | gain&3<<6; <-ch; reg = reg&^0x70 | mode&7<<4` is hidden by the receive.
- For a parameter temp, `temp &= 15; temp <<= 4; temp |= 0x10` loses temp[0], though
  `temp&15<<4 | 0x10` collides. So does `temp := read(); temp |= 0x80` lose temp[7].
- After `w := t&15`, `if hot { return w + 8 }` isn't reported, though `if hot { w += 8 }` is.
- `if g == 1 { return t&15 + g }` isn't reported, since g is a constant there.
- A `//bits:width mode=3` that a blank line parts from its function, or that's above `var f = func…`,
  is for the whole package. It then hides the collision in another function's `mode | g&31<<3`.

With `--word`, these set bit 6 and don't collide with bug 1's SetGain, so the exit code is 0:
- `reg = t&15; reg |= 0x40`, and `reg = reg&^0x70 + 0x50`. README.md says that the ones in a plain
  `reg |= 1` are a field. That's only so on bits that the word came in with, which it doesn't say. An
  entry above `d := &Dev{}; d.ctl |= 0x10`, or above `reg = 0; reg |= 0x50`, is refused for that reason.
- `saved = m&7<<4` in one function, and `reg = saved` in another.

Under an entry, `if m == 0 { reg |= 0x10 }; if m == 1 { reg |= 0x30 }` collides, though only one can run.

## 2027-01-09, second review, at bceea8d
This looked where the first didn't: `--arch`, declared widths, cuts, signs, masks and comparisons,
indexes and literals, methods on a word's own type, packages that aren't loaded, several files, and names
that aren't ASCII. That was some 300 small functions by hand, and 23 large ones such as CRCs, fonts and
frame buffers, of which the slowest took 10 s. Go also ran 18,000 random functions that store through
pointers, slices, maps, embedded structs and setters that overlap. They had no declared widths, and no
bit that was drawn as fixed in their results was wrong. The first review's bugs were all still open.

### Bugs, worst first
Each input begins with `package p`, and is run with no options unless it says so.

**7. An element loses its fields if its index is worked out, or is tested between two updates.** Fixed, but
for two separate loops over a slice, which README.md gives as a limit.

```go
func Set(b []byte, i int, g, m uint8) {
	b[i+1] = b[i+1]&^0xC0 | g&3<<6
	b[i+1] = b[i+1]&^0x70 | m&7<<4
}
```

- Right: g[0] and m[2] collide in bit 6, and the exit code is 1, by SPEC.md and rule 3. That's the
  answer with `j := i+1` and `b[j]`. README.md only excuses such an index after a call.
- Got: two diagrams, no finding, no warning, and exit code 0.
- So too with `b[3*i]`, `b[i%8]` and `b[len(b)-1]`, and with two setters that each use `d.regs[c-1]`.
- So too with a plain `b[i]`, if `if i < 0 { return }` comes between the two lines, or if each line is
  in its own `for i := range b`. Those loops do collide if b is a `*[4]byte`.
- Correct code is accused too. `b[i+1] = g&3<<6; b[i+1] |= m&3<<4` gets a collision in bits 5:4.

**8. With `--arch arm`, much of the standard library isn't loaded, and trying can take minutes.** Fixed.

```go
import "time"

func Start(g, m uint8) uint8 { time.Sleep(5 * time.Millisecond); return g&3<<6 | m&7<<4 }
```

- Right: the collision in bit 6, and exit code 1, as with amd64 or arm64. README.md says that the standard
  library is loaded, and `--arch arm` is its own example.
- Got: no diagram and exit code 2, since `5 * time.Millisecond` "has a type that's generic, or that comes
  from a package that wasn't loaded". So too with 386, mips and wasm, and with
  `binary.BigEndian.Uint16(b) >> 12`. This was with Go 1.26.8, whose `GOARCH=arm go vet` accepts the latter.
- A file with one small function takes 36 s under `--arch arm` if it has `import _ "log"`, and 1 s without
  the option. With `import _ "net/http"` it was stopped after 9 minutes, and takes 3 s without.

**9. A word that begins in a literal loses its fields and its zeros.** Fixed.

```go
func Cmd(g, m uint8) []byte {
	b := []byte{0xA5, 1 | g&3<<6}
	b[1] = b[1]&^0x70 | m&7<<4
	return b
}
```

- Right: g[0] and m[2] collide in bit 6, by rule 3, since the word hasn't been anywhere but b[1]. That's
  the answer if b comes from `make`, and its two bytes are then assigned.
- Got: no finding, and exit code 0. So too with `f := Frame{id: 1, w: 1 | g&3<<6}` and `f.w`.
- Correct code is accused too. `b := []byte{0xA5, 0}; b[1] |= g&3<<6` gets "collision: b[1][7:6] and
  g[1:0]", and exit code 1, though b[1] is written as 0. So do `d := &Dev{name: "x"}; d.w |= g&3<<6`, and
  `b = make([]byte, 2); b[1] |= g&3<<6` where b is a named result. README.md lists no such limit.

**10. A word loses its fields if a value method is called on a pointer to it, or on a struct that embeds it.**

```go
type Reg uint8

func (r Reg) WithGain(g uint8) Reg { return r&^0xC0 | Reg(g&3)<<6 }
func (r Reg) WithMode(m uint8) Reg { return r&^0x70 | Reg(m&7)<<4 }
func (r *Reg) Setup(g, m uint8)    { *r = r.WithGain(g); *r = r.WithMode(m) }
```

- Right: g[0] and m[2] collide in bit 6, as they do with `(*r).WithGain(g)` and `(*r).WithMode(m)`. In Go
  that's the same code.
- Got: no finding, no warning, and exit code 0.
- So too with `type Dev struct{ Reg }` and `d.Reg = d.WithGain(g); d.Reg = d.WithMode(m)`. The diagram
  then has `d[5:0]`, though d is a pointer to a struct.

**11. A loop's counter is no field if the passes can be counted.**

```go
func Scan(adc, out []uint16) { for ch := range uint16(16) { out[ch] = ch<<12 + adc[ch]&0x1FFF } }
```

- Right: ch[0] and the reading's bit 12 collide, by SPEC.md. That's the answer with `range n`, for a
  parameter n. Channel 0 with a reading of 0x1000 gives the same word as channel 1 with 0.
- Got: no finding, and exit code 0. So too with `^` for `+`. With `|` it's reported.
- With `ch<<13 | adc[ch]&0x1FFF`, channels 8 to 15 get the numbers of 0 to 7. That's README.md's own
  example of a cut, but there's no finding, with either bound.

**12. A declared width outlasts an assignment through a pointer, so bits are wrongly drawn as fixed.** Fixed.

```go
type Cfg struct{ gain uint8 }
type Dev struct{ cfg Cfg }

//bits:width d.cfg.gain=3
func Reset(d *Dev) bool { c := &d.cfg; *c = Cfg{gain: 0xFF}; return d.cfg.gain == 0xFF }
```

- Right: no finding, as with `d.cfg = Cfg{gain: 0xFF}`. In Go it returns true. NOTES.md says that a width
  is only about the value on entry if the function assigns to a struct around the field.
- Got: `always 0`, "comparison never succeeds", and exit code 1, against rules 1 and 5.
- So too under `d.mode=3`, where `p := &d.mode; *p <<= 4; log.Println(); return d.mode` is drawn with
  `7:3 always 0`.

**13. After a long loop, helpers aren't followed, and nothing says so.**

```go
//bits:width hi=4 lo=4
func nibbles(hi, lo uint8) uint8 { return hi<<4 | lo }

func Frame(px *[64][64][3]uint8, g, m uint8) (w, peak uint8) {
	for y := range 64 { for x := range 64 { for c := range 3 { peak = max(peak, px[y][x][c]) } } }
	return nibbles(g&15, m&31), peak
}
```

- Right: g[0] and m[4] collide in bit 4, as they do with 32 for each 64. Or else Frame "isn't fully
  traced", by rule 6. NOTES.md limits the steps for loops and setters, and not for helpers.
- Got: w is drawn as one reading, with no finding, no warning, and exit code 0.

**14. Logging a field through a conversion hides that it's cut off.**

```go
import "log"

//bits:width ch=4 v=13
func Pack(ch, v uint16) uint16 { log.Println(int(ch)); return ch<<13 | v }
```

- Right: "cut off: no word gets ch[3]", and exit code 1, as with `log.Println(ch)`. The bit gets to no
  word that's drawn, and to no calculation.
- Got: no finding, and exit code 0. So too with `fmt.Errorf("ch %d", int(ch))` in an early return.

### For the owner to decide
These follow from README.md or NOTES.md. Each was tried, and loses or overlaps a field with exit code 0.

- Under bug 14's widths, ch[3] isn't said to be cut off if anything else uses it. `if ch%3 == 0 {…}` hides
  the cut, and so does another branch that returns `uint32(ch)<<13 | uint32(v)`.
- If bug 13's nibbles logs its arguments, it isn't followed, and `nibbles(g&15, m&31)` isn't reported even
  without the loop. Nothing checks an argument against the width that's declared for it.
- Bug 7's two updates of a `d.w` don't collide if `d.next = nil` comes between them, or if they go through
  a getter and a setter that each take a lock. Nor do they if the second clears by `d.w - d.w&0x70`.
- After `c.w |= g&3<<6; e := c`, `e.w = e.w&^0x70 | m&7<<4` loses g[0], even if only e is returned.
- With `--word`, a flag that's active low is no field in `d.w = 0x4F; if on { d.w &^= 0x40 }`, so it
  collides with nothing. It is one if the same is done to a local that's then stored.
