# Packed Bits Tracer
`bittrace` is for Go code that packs several readings into one status word, when nobody has written the
layout down. It reads the code without running it, and draws which bits of each word hold what. To do
that, it tracks every bit as zero, one, a particular bit of an input, or unknown.

It also reports four kinds of mistake:
- Two fields **collide**, because they're put in the same bits, or the top of a field is **cut off**.
- A mask **erases everything** that it's given.
- A **sign bit spreads** over another field or into a word.
- A comparison **can never succeed**.

## Running it
You need Stet, Go 1.23 or later and a C compiler to build it. `stet build` writes the program to tmp/main.
If you move the program, keep the folder main.foreign beside it.

Give it all the files of one Go package. It reports on every function, unless `--func` names some. This
one is in examples/bench.go:

```go
package bench

//bits:width channel=4 reading=10 gain=2
func Sample(channel, gain uint8, reading uint16) uint16 {
	return uint16(channel)<<13 | uint16(gain)<<9 | reading // collision: gain[0] and reading[9]
}
```

    tmp/main examples/bench.go --func Sample

```text
== Sample (examples/bench.go:23)

result (uint16, line 24)
 15  14  13  12  11  10   9   8   7   6   5   4   3   2   1   0
┌───────────┬───────┬───┬───┬───────────────────────────────────┐
│  channel  │ 0   0 │ga…│!! │           reading[8:0]            │
└───────────┴───────┴───┴───┴───────────────────────────────────┘
 15:13  channel[2:0]
 12:11  always 0
    10  gain[1]
     9  unknown, collision: gain[0] with reading[9]
   8:0  reading[8:0]

examples/bench.go:24:24: cut off: no word gets channel[3]
    uint16(channel)<<13

examples/bench.go:24:47: collision: gain[0] and reading[9] are combined in bit 9
    uint16(channel)<<13 | uint16(gain)<<9 | reading
```

The line `15:13  channel[2:0]` says that bits 15 to 13 of the word hold bits 2 to 0 of channel, and `!!`
marks a collision. The findings follow the diagram, each with the code that it's about.

The `//bits:width` comment says how many bits each input really uses. Without it, an input is as wide as
its type. The option `--width` says the same, and overrides the comment. With these widths, nothing is wrong:

    tmp/main examples/bench.go --func Sample --width channel=3 --width reading=9

```text
== Sample (examples/bench.go:23)

result (uint16, line 24)
 15  14  13  12  11  10   9   8   7   6   5   4   3   2   1   0
┌───────────┬───────┬───────┬───────────────────────────────────┐
│  channel  │ 0   0 │ gain  │           reading[8:0]            │
└───────────┴───────┴───────┴───────────────────────────────────┘
 15:13  channel[2:0]
 12:11  always 0
  10:9  gain[1:0]
   8:0  reading[8:0]
```

The exit code is 0 if nothing is flagged, 1 if something is, and 2 if the input was refused or the report
is incomplete. `int` has 64 bits, unless you name another machine, as in `--arch arm`.

### One layout for a word
When several functions each set a part of one word, `--word NAME` draws that word's layout from all the
code that writes it, in place of the usual report. NAME is an integer that's a package variable, or a
struct type's field. The option can be repeated.

    tmp/main examples/driver.go --word Dev.status

```text
== Dev.status (uint8, examples/driver.go:4)
  7   6   5   4   3   2   1   0
┌───┬───┬───────┬───┬───┬───────┐
│ g │!! │   m   │   │on │ 0   0 │
└───┴───┴───────┴───┴───┴───────┘
   7:6  g (Dev.SetGain)
   6:4  m (Dev.SetMode)
     3  no field
     2  on (Dev.SetFan)
   1:0  always 0

collision: g (Dev.SetGain) and m (Dev.SetMode) share bit 6
```

## What's proved, and what's only tested
The single steps of a trace are proved, such as what one shift does to the bits. Reading the Go and putting
those steps together are only tested. So no proof says that a whole diagram is right, or that every
mistake is found, and the known limits below list cases where one isn't.

The following are **proved** for every integer type and every value within the declared widths. The
proofs about bits would allow the answer "unknown".
- **Operators.** Whatever is said of a bit is true after one conversion, comparison, shift, `&`, `|`,
  `^`, `&^`, `+`, `-`, `*`, `/` or `%`, if what was said of its operands was. The proofs use Go's widths
  and signs, and leave out dividing by zero. Giving unknown bits a name changes no other bit.
- **Branches.** The way that a run really takes is never ruled out, and a bit that a condition narrows
  really has that value there. Where two ways meet, what's kept of a value is true on both. That
  each condition is recorded as it's written, and that every variable is merged, is only tested.
- **Diagrams.** A word that's reached many times only has a fixed bit if it had that one each time.
  Grouping its bits into a diagram's boxes covers each bit once, and changes none.
- **Collisions.** If the two sides of a `|`, `^`, `&`, `&^` or `+` hold different varying bits in one
  position, the function's findings have a collision there. A bit that a condition has fixed, as g's are
  inside `if g == 1`, doesn't count as varying. Finding a field that's overwritten by a constant, or
  that's cleared and replaced, is only tested. A plain `w |= 0x80` overwrites w's own bit with no finding.
- **Flags.** A constant that's joined to a field inside a branch collides with it, unless it's excused as
  a flag that's switched on or off. That's proved for `w |= 8`, `w ^= 8` and `w += 8`, also when written
  as `w = w + 8`, but not for `return w + 8`, which gets no finding. Which flags are excused is mostly
  only tested.
- **Masks and comparisons.** One isn't reported if, any time it was checked, its result could have
  been other than the finding says. That a faulty one is reported is only tested.
- **The report.** It has a line for each finding of each function that's shown, and the exit code then
  isn't 0. It's 2 if such a function is marked as not traced, or not fully. Marking it is only tested.
- **Layouts.** Of the fields that were found for a word, each pair that shares a bit has a line in the
  report, and the exit code then isn't 0. It's 2 if the word is marked as not fully traced, and no bit is
  then always 0. Nor is a bit that a field has, or that's marked as one that a store may set. Finding the
  fields and making those marks is only tested, so no proof says that a layout has every field.
- **Entries.** Each bit of a constant goes to the last of its function's entries that has that bit. A
  field that's all a reading only goes to one that has exactly its bits. A bit that's outside every entry
  stays in its field, and no bit is dropped. Telling constants from readings, finding a function's
  entries, and deciding whether what an entry takes is one field or a collision are only tested.

Everything that joins those steps is **only tested**, and so is that bits are kept where they can be. That
covers reading the Go, declared widths and what ends them, `--arch`, loops, gotos, memory, indexes,
literals, maps, what a call may read, second names for a word, helpers, setters, cuts, spreading signs,
deciding what to warn of or refuse, the names in messages, and the printed diagrams, layouts and text.
- test/against_go.py compiles random functions with Go and runs them, including ones that are only
  partly traced. It checks the bits that are drawn as fixed or as a parameter's in the words that they
  return, store, send and pass on, and the findings about masks and comparisons. It runs again for a
  32-bit machine, where this one can run such programs. Bits that are drawn as a field's or a global's
  are only checked by examples.
- test/findings_against_go.py has Go show where each input bit of a random packing function ends up,
  and checks the collisions, cuts and spreading signs against that. Those functions have no loops.
- test/layouts_against_go.py has Go run the functions of random drivers in a random order. No bit that's
  drawn as always 0 may be set. In a complete layout, a bit that depends on a function's argument has to
  be in a field of that function's, and two functions that share such a bit have to collide.
- Generated tests compare cleared fields, switched flags, cuts, signs and entries with models, and callers
  of setters and helpers with the same code written out. Code that uses a package which isn't loaded is
  compared with the same code once it is. Code with a lock or a log line, a `goto`, a map or an embedded
  port is compared with the same code with none, or with a slice or a named field. So is an index that's
  worked out with a plain one, a literal with assignments, and a flag that's tested first with one that
  isn't.
- test/machines.sh loads the standard library for each machine that `--arch` accepts.
- test/readme.py runs the examples on this page.

## Known limits
NOTES.md lists the rules that must always hold. **These five bugs break them.** Each gives no warning and
exits with 0.
- With `--word`, only the last of the flags that an `else if` chain or a switch assigns is found, as in
  `if hot { reg = t&15 | 0x40 } else if cold { reg = t&15 | 0x10 } else { reg = t&15 }`. The flag in
  `reg = t&15; if hot { reg = t&15 | 0x40 }` is missed too. That breaks the rule that overlapping fields
  are reported, and the rule that an incomplete layout says so.
- With `--word`, a generic function's `T{w: x}` is missed, and its bits are drawn as always 0. That breaks
  the rule that what's drawn is true, and the rule that an incomplete layout says so.
- A word loses its fields when a value method is called on a pointer to it, or on a struct that embeds
  it, as in `*r = r.WithGain(g); *r = r.WithMode(m)`. That breaks the rule that overlapping fields are
  reported. Write `(*r).WithGain(g)`.
- A loop's counter is no field if the passes can be counted. In `for ch := range uint16(16)`, the overlap
  in `ch<<12 + adc[ch]&0x1FFF` is missed, and so it is with `^`. That breaks the same rule. The cut in
  `ch<<13` is missed too.
- After a long loop, such as one of 64 by 64 by 3 passes, helpers aren't followed and their collisions are
  missed. That breaks the same rule, and the rule that an incomplete trace says so.

**These bugs break none of those rules.**
- An index that's a sum of two inputs, as in `b[off+i]`, is reported as a collision.
- `for _, p := range [2]uint8{a&15<<4, b&15} { w |= p }` gets a false collision.
- Where a `goto` lands, a parameter loses its declared width, and may get a false collision or cut.
- A mode that has a `//bits:field` entry falsely collides with itself if its function also combines those
  bits or conditions outside the word, as a parity check does. So does a default with what replaces it,
  if an early return comes first.
- Logging a field through a conversion, as in `log.Println(int(ch))`, hides that it's cut off.
- A label can print a negative constant as a huge number, as after `if t < -40 { t = -40 }`.
- Filling a 64 by 64 array with a branch for each element takes about a minute and a half.

**These gaps follow from how the rules are drawn.** In each, a field can be lost or overlapped with no
finding, so they narrow what "always reported" means. So do the limits that come with each detailed rule.
- A constant may set a bit of the variable that an input came in. So `temp := read(); temp |= 0x80` loses
  temp[7], and for a parameter, `temp &= 15; temp <<= 4; temp |= 0x10` loses temp[0].
- Two updates of a word don't collide if they go through a getter and a setter that each take a lock, or
  if the second clears its place by `w - w&0x70`.
- A cut isn't reported if the lost bits have any other use, as in `if ch%3 == 0`, or get into a wider
  word on another branch.
- An argument isn't checked against the width that its function declares. So a field that's too wide is
  missed in a packing function that isn't followed, such as one that logs.
- A `//bits:width` comment is for the whole package if a blank line parts it from its function, or if
  it's above `var f = func…`. It can then hide a collision in another function.
- With `--word`, a constant is only a `set` field where `|` joins it to bits that the word came in with.
  There's none in `reg = t&15; reg |= 0x40` or `reg = reg&^0x70 + 0x50`, and an entry above
  `reg = 0; reg |= 0x50` or `d := &Dev{}; d.ctl |= 0x10` is refused.
- With `--word`, a flag that's active low is no field in `d.w = 0x4F; if on { d.w &^= 0x40 }`.

### What it can't see
- Only the standard library is loaded, from the Go that's installed. A function that does arithmetic
  on a type or a constant from any other package, or on a generic type, is reported as not traced. So is
  one with a call, a pointer or a function literal where Go's checker then gives up, as in the values
  of `map[hw.Pin]func(){…}`. If your type embeds such a type, any capitalized name that it lacks is
  taken to be that one's, even a misspelled one.
- The library is loaded for the machine that `--arch` names, and for your operating system if Go has that
  for it. Otherwise it's Linux's, or js's for wasm. Go has none for amd64p32 or sparc64, which get those
  of 386 and mips64.
- Packing that a library does isn't seen, and only sync/atomic's Or and And get a warning.
- A helper's name is drawn for a reading that it takes, as in `v := read()`, and for all that it reads
  in a package that imports unsafe. So two different inputs in a diagram can have the same name.
- A map's element is followed as a slice's is if its key is an integer, a bool, or a string that's a
  constant or a local. With any other key its bits aren't remembered, so `|=` collides with them, and
  its fields are only found again by a key that's written the same way.
- It knows bits and not ranges. `if t > 255 { t = 255 }` narrows an unsigned t to 8 bits, but a check
  for -40 to 87 narrows nothing. It may then flag what can't happen, or miss a comparison that can't succeed.
- It loses sight of a sign's copies in arithmetic, in a loop that it can't count, and where a branch
  chooses a signed number that's then packed into a signed word.
- It assumes that no other goroutine or device changes a variable between one call and the next.
- A function isn't traced if it has a switch of more than some 10,000 cases, or nests thousands of
  levels deep, counting its helpers. That allows for the usual stack of 8 MiB. go/parser refuses a file
  that has an expression of 100,000 operators.

## The rules in detail
The usual report draws each integer that a function returns, and each packed one that it stores, sends or
passes on. It follows branches, loops, struct fields, arrays, maps and the package's own functions. A
*helper* is such a function that changes no memory, and a *setter* is one that changes a word. A word that's
built by setters is drawn for their caller, as if their code were written out at each call.

### Declaring widths
An input is as wide as its type. To say that it's narrower, put a comment above the function:

```go
package bench

type Range struct{ Gain uint8 }

var readTemp func() uint16

//bits:width r.Gain=2 offset=6 level=u10 readTemp()=12
func Frame(r Range, offset int8, level int16) uint32 {
	return uint32(r.Gain)<<28 | uint32(offset&0x3F)<<22 | uint32(level)<<12 | uint32(readTemp())
}
```

Name an input as the diagram does. A signed input of 6 bits runs from -32 to 31, and `u10` says that
one is never negative. A comment that's outside any function is for the whole package, and so is
the option, which overrides the comments.

### A field that clears its place
```go
package bench

func Pack(w, gain, mode uint8) uint8 {
	w = w&^0xC0 | (gain&3)<<6
	return w&^0x70 | (mode&7)<<4 // collision: gain[0] and mode[2] are combined in bit 6
}
```

Code can't always show whether a mask makes room or trims a reading, so there's a rule. It's a
collision when a field that was joined into a word by `|`, `^` or `+` has bits cleared, and a
different field is then joined into those positions. Clearing means `&^ m`, `& ^m`, or `&` with a
constant that has ones both above and below those bits. Bits that the word came in with may be
replaced freely. So may bits that are still elsewhere in it, or that were first sent, stored
somewhere else or exposed to a call that may read them.

The rule has limits:
- Any other mask picks part of a value, so `w&0x3F | gain<<6` isn't a collision, whatever it drops.
  Trimming a packed value with `&^`, and then filling the gap, is reported even if it's meant.
- A send or a receive exposes every word in memory. So does copying a struct or an array, and
  assigning to a struct, a slice or a pointer that's in one. So `<-ch`, `d.when = time.Now()` or
  `d.next = nil` between two updates hides their overlap.
- Fields aren't kept for a word that's reached from a call, as `find().w` is, or for any memory in a
  package that imports unsafe.
- A constant doesn't replace a field, unless a branch sets it. After `w |= gain<<6`,
  `w = w&^0x70 | 0x50` loses gain[0] without a finding.
- A field that's only assigned hasn't been joined, so a mask is taken to trim it.
  `w := gain<<6; w = w&^0x70 | mode<<4` loses gain[0] without a finding too.

### A call between two updates
After a call that isn't followed, a word in memory has unknown bits. Its fields still count as being
there, unless the call may read it. So a lock, a log line or a reading hides no collision.

A call may read a word if its receiver or arguments name that word, or a variable or a field that
leads to it, or have a type of the package's that holds a field of its name. It also may if it can run
code of the package's that mentions any of those. A method that only takes or releases a lock reads
nothing. Being given an input that went into the word, as in `log.Println(mode)`, isn't reading it.

The rule has limits:
- It goes by names. A call that's given `other.status`, `regs[0]` or any `*Dev` is taken to read
  `d.status`, `regs[1]` or all of a Dev, whether it does or not, and so can hide a collision. An
  interface's method is taken to be any of the package's that has its name.
- A call may read a word unnoticed, and its fields are then reported when they're replaced. That's so
  if the call has kept a pointer or a function from earlier, or gets to the word through a field or a
  parameter that's an interface, or through a pointer to a lone integer that's kept in a field.
- `regs[d.bank]` is taken to be the same word after the call, unless the function or its setters
  assign to d.bank. So are `regs[d.bank+1]` and `regs[len(d.regs)-1]`.

### Elements and their indexes
An index that's written the same way, from values that haven't changed, picks the same element. So
`b[i+1]` gets the answer that `b[j]` does, also in a setter, and whatever is tested of i in between. An
index may be worked out by operators, conversions, `min`, `max`, `len`, `cap`, math/bits and the package's
helpers, and from variables, fields, elements, a string's bytes and tables.

The rule has limits. With any other index, an element is taken for another word. A field that's replaced
there is missed, and `|=` collides with bits that were in fact zero.
- Each loop has an index of its own, unless its passes can be counted. So two separate loops of
  `for i := range b` share no element of a slice. Update a byte in one loop.
- `b[i+1]` and `b[1+i]` aren't written the same way, and `b[i+1]` isn't the `b[i]` that follows `i++`.
- Each call that isn't followed gives another index, as in `b[next()]`. So does a helper that's given a
  string, or reads memory in a loop that can't be counted, and a map that the package deletes from.
- A field or a global that the function assigns anywhere is taken to have changed during any call that
  isn't followed. So is a local that it assigns twice, where a `goto` lands.
- After a store to one element, the bits of those that may be the same aren't known, though their fields
  are. So `b[i] = 0; b[i+1] = 0; b[i] |= 4*g` collides with b[i]'s own bits, as it does with `b[j]`.

### A word that begins in a literal
```go
package bench

func Command(gain, mode uint8) []byte {
	b := []byte{0xA5, 1 | (gain&3)<<6}
	b[1] = b[1]&^0x70 | (mode&7)<<4 // collision: gain[0] and mode[2] are combined in bit 6
	return b
}
```

A slice, array or struct literal that's assigned counts as zeroed memory whose elements are then assigned.
So it does behind `&`, or inside another. What `make` and `new` give is zeroed too, wherever it's assigned.
Each element still has its own diagram.

The rule has limits:
- What a literal is given from elsewhere, as in `Dev{bus: bus}`, isn't known. Nor is a literal that's
  converted, sliced or appended to before it's assigned, or a map's whose keys aren't constants.
- Where one statement assigns several values, it only counts if they all go to variables.
- As for any memory, the bits aren't known after a call that isn't followed, in a loop that can't be
  counted, or once a pointer, a slice or a struct has been assigned. The fields still are.

### A flag that's switched on or off
```go
package bench

var reg uint8

func Switch(on bool) { if on { reg |= 4 } else { reg &^= 4 } }
func Raise(on bool)  { if on { reg |= 4 } } // collision: reg[2] and on are combined in bit 2
```

Setting a bit that the word came in with, by `|` and a constant, is no collision if every other way
through the branches also sets that bit or makes it zero, by any mask. The ways may be a switch's, may
return early, and may go through helpers and setters. A field that was put in that position still
collides with the flag. So does an earlier flag, unless it has been sent, as on each pass of a loop.

The rule has limits:
- The ways are taken as they're written. A switch needs a default, unless it's on a single bit, and
  `if on { w |= 4 }; if !on { w &^= 4 }` is still reported. So is a local's flag after a `goto` lands.
- A field isn't seen if it was put there by code that isn't followed.

### Calls that aren't followed
A setter isn't followed if it's recursive, generic or variadic, is run by `go` or `defer`, or is called
through an interface or a function value, such as a closure. Nor is it if its word can't be tied to
a place of the caller's, as with `find().set(v)`, or when it makes a pointer of its own to that word.

A function that's given a word, clears some of its bits and returns it is followed too, even if it
logs or makes an error. The same limits apply to it. Nor is its word followed if it has a `defer`, or
if the word is in a struct or an array that's passed by value, as in `s = s.WithMode(m)`.

If such code of the package's may change a word that's being packed, the caller "isn't fully
traced". Standard error says so and names the call, and the exit code is 2, even if something is
flagged. The caller still gets its diagrams and findings, in which whatever the call may change isn't
known afterwards. Its own callers are treated in the same way.

An integer that the code assigns is being packed if that code uses bit operators, or if the caller
assigns or declares it too. Storing constants and counting with `++` or `--` isn't enough, if that's
all that either does to it.

This goes by names, and takes a function value to be any of the package's that has its type. So it
can warn of a call that's harmless. It misses a word that's packed only by `+`, and never
assigned by the caller. In `r := device(); r.w |= 4` it takes r to be new memory, unless device is
passed a pointer or itself returns a package variable.

Two other kinds of function aren't fully traced, and nor are their callers. One calls any Or or And of
sync/atomic. The other uses an integer that's returned by a function of the package's which isn't
traced, and declares no width for it. An integer that's returned inside a struct, an array or a slice
gets no warning.

### One word under two names
```go
package bench

func Fill(r *struct{ w uint8 }, gain, mode uint8) {
	r.w = r.w&^0xC0 | (gain&3)<<6
	p := &r.w
	*p = *p&^0x70 | (mode&7)<<4 // may replace a field that was put in the same word under another name
}
```

If a function assigns a pointer, a slice or a map, and a field may then be replaced under another name
for its word, the function "isn't fully traced". A pointer that comes from a call, a loop or a slice
with an offset may lead to anything that its source does, so two words can be taken for one. Two
pointers that are passed in separately are taken to be two words. So is one that has come by way of an
interface, a channel, a copied struct or a call that's given nothing and doesn't itself return a
package variable.

### The fields in a word's layout
This section is about `--word`. Every store counts, and so do initial values and struct literals. A field
is a run of bits that a function fills from one reading. A flag has its condition's name, and the ones in
a plain `reg |= 1` are named `set`. Other constants are no field, and nor are the word's own bits or a
whole word that's loaded from one input. A bit outside every field is `always 0` if nothing in the package
can set it.

A flag that's set unless it's already set, as in `if reg&0x40 == 0 { reg |= 0x40 }`, is the field that it
is without that test. If the test's other way clears it, the bit is only inverted, and is no field.

Any two fields that share a bit collide, and the exit code is then 1. Other findings are left to the
usual report. If two functions rightly write one field, give it one name above each, in a comment such as
`//bits:field Dev.status[6:4]=mode reg[2]=fan`. Each name in that comment is an *entry*.

An entry takes a reading of that function's which has exactly its bits. It also takes in the function's
flags and `set` fields, as far as they lie within its bits, so a mode can be written as constants:

```go
package bench

var reg uint8

//bits:field reg[6:4]=mode
func Fast() { reg = reg&^0x70 | 0x50 }

//bits:field reg[6:4]=mode
func Slow() { reg = reg&^0x70 | 0x10 }

func Off() { reg &^= 0x70 }
```

`--word reg` draws that as `6:4  mode (Fast, Slow)`. Off has no field, and needs no entry. Any part of a
constant that's outside the entry stays a field, under its old name. If two entries could take the same
bit, the later does. An entry that's malformed, has nothing to take or runs past the word's top bit is
quoted and ignored, and the exit code is 2.

Entries have limits:
- Two fields that one function combines in the same position still collide, and the name is then drawn
  twice. That goes for `if a { reg |= 0x10 }; if b { reg |= 0x30 }`, so choose a mode with `else` or a
  switch. It also does if the word is sent between the two, or if one case falls through to the other. A
  field that's sent, then cleared and replaced, doesn't collide. Nor does a plain constant that's cleared
  and replaced, which is only a default, as in
  `reg = reg&^0x70 | 0x10; if fast { reg = reg&^0x70 | 0x50 }`.
- Each branch is taken to go either way, even in `if m == 0 {…}; if m == 1 {…}`, and at each pass of a
  loop. So a mode that a loop chooses has to be cleared in that loop, and not under a test.
- A variable that gets its constant from a switch, or from more than one `if`, is a reading. An entry
  needs exactly the bits that it's drawn with.
- A reading is taken for a flag if the function also tests each of its bits to choose between constants,
  as it may with a reading of one bit.
- A loop that replaces one flag with another, and doesn't send the word in between, is taken to combine
  them. It can also get a field with the word's own name, which isn't a constant.

#### General setters
A field belongs to the function that fixes its word and position. A store is general, and counts for
the callers instead, if its function alone doesn't show where it goes. That's so if it's through a
pointer parameter, its whole value is a parameter, it has a mask or a left shift that isn't a constant,
or it joins a value of the word's full width to all of the word's own bits, as `reg |= bits` does.

The rule has limits:
- It goes by whole stores. In `reg = reg&^mask | v&mask | 0x80`, each caller gets a `set` of its own.
- A parameter that's narrower than the word, is masked by a constant, or is joined to a word that has
  had room made in it, is a field of that function's. So `reg = v & 0x7F` has the field v, and whatever
  its callers pack into v isn't seen.
- A reading that's as wide as the word is taken for a mask in `reg |= level`. Declare its width.
- Any `&` of two values that vary is an open mask. So is a mask that's kept in a variable of the
  package's, or in a struct.
- Another package may call an exported general setter, so no bit that it could set is `always 0`.

#### An incomplete layout
The word "isn't fully traced" if code that isn't traced or followed may write it or pack its whole
value, or if a general setter's mask or shift is left open, as it is when nothing calls it. Standard
error names that code, no bit is `always 0`, and the exit code is 2.

- The word's address is followed into setters, and through a variable that only ever points to it.
  Printing it, encoding it or loading it with sync/atomic is harmless. Any other use may write it.
- A struct's word may be written by a conversion from another type, or by way of unsafe. If it's
  exported, it also may by a package that isn't loaded, by reflect, or by a library function that reads,
  scans or decodes. An `any` that such code is given is taken to hold the struct.
- A call that isn't followed may pack its result if it's given an integer or a bool that isn't a
  constant, or runs code of the package's that does arithmetic. Declare a width to make it a reading.
- A whole word that's read from a channel, a package variable or through a pointer parameter is loaded
  from one input, even if another function packed it there. Ask for that word's layout too.
- A field that a local loses on its way to the word only counts whole by the rule in the next section.

## A map of the code
A run reads the Go, traces each function on bits instead of numbers, and reports what it saw. Each source
file begins by saying what it's for.

| Where | What's there |
|-|-|
| src/main.stet, report.stet, widths.stet | The command, its report, and the widths that the user declares. |
| src/gosource/ | Go code that parses and checks a package, and answers questions about it. |
| src/syntax.go, syntax.stet | The few kinds of statement that the Go is reduced to. `stet foreign` writes stet_types.go. |
| src/tracer/ | Runs those statements. Start reading at `trace` in tracer.stet. |
| src/bits/ | What's known of a bit or a value, Go's operators on those, and their diagrams. |
| src/memory/ | What's known of fields, elements and globals, and which names may be one word. |
| src/checks/ | Decides what's a collision, a cut or another finding. |
| src/word_layout/ | Serves only `--word`, as do tracer/watch_hooks.stet, gosource/word*.go and the last section of syntax.go. Start reading at surveys.stet. |
| src/command_tests/ | Whole reports of the command, by topic. The other tests are the .tests files beside the code. |
| src/testing/ | The helpers that tests share. |
| test/ | Scripts that run the built program, and compare it with Go. |
