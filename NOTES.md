# Notes

## Open questions about the spec
There are none.

## Rules that must always hold
README.md's known limits say where the program still breaks these.
1. What's drawn is true for every input within the declared widths. A bit that's drawn as 0 or 1 has that
   value, and one that's drawn as an input's bit is that bit. That holds when two pointers lead to one
   word, and whatever a call that isn't followed does. In a layout, a bit that's drawn as always 0 is 0
   whichever of the package's functions run, in any order.
2. Two fields that are put into the same position are always reported, however the word is indexed,
   begun or named. That's also so when the second clears its place first or a setter puts it there, with
   a lock between them, and in a function that's only partly traced. README.md says what counts as
   clearing. Where the word has two names, the function is said not to be fully traced instead. With
   `--word`, two fields anywhere in the package's code count, unless they were given one name. Even then
   they're reported if one function combines them.
3. Shifts and conversions follow the exact width and signedness of their Go types.
4. A comparison that's said never to succeed can't succeed, and a mask that's said to erase
   everything does.
5. What's incomplete says so. Code that couldn't be traced is never passed off as clean, and a layout
   that may be missing a field is never passed off as complete.
6. A `//bits:field` entry changes nothing outside its own bits, and takes nothing from a function that it
   isn't above.

## Other rules
Words
- Each `return` has its own diagram, which is true of the runs that end there.
- A stored word is drawn after its last update, when a call or a return could next expose it. An
  update is any store that's worked out from the word's own value.
- What a helper or a setter reads, stores, sends or passes on has the caller's name, and a setter's word
  has the call's line. If one of the caller's variables has the same name, a global is called
  `global NAME`, and a helper's own variable `HELPER's NAME`.
- Where a condition fixes an index, as `i == 3` does, its element is drawn as b[3], unless it has already
  been stored as b[i]. Either way it's the b[i] of the code around that condition.
- A word in a loop shows what's true of every pass.
- Code that can't be reached within the declared widths isn't drawn or checked.

Inputs
- A field, an element, a global or a variable whose address is taken is drawn as an input, which
  means its value when it was read. A local whose address is only lent to setters, each called in a
  statement of its own, stays a local.
- A map counts as memory if the package assigns to an integer or a bool in any map of its type, and
  `delete` then stores a zero. Any other map is a table, and what's looked up in it is a reading.
- `(*r).w` and `(&r).w` are the word r.w, and are drawn as that.
- After `temp := read()` the input is named temp, unless that hides another variable. Otherwise it's
  named `read()`, or `read()#2` for a second result.
- A declared width is a promise about every value that's read by that name. If the function assigns to
  that field or variable, or to a struct or an array around it, it's only about the value that it has on
  entry. So it is if the function or its setters may do that through a pointer or a slice that the
  package made, however it was handed on. One that the function is given as a parameter is taken to lead
  elsewhere. So it is too in a function with a call that may pack a word unseen, if its calls assign to
  that name or are lent it. A struct that's assigned from a call or a channel is a new reading, so after
  `*r = read()` a width for r.Gain still holds.
- A function's declaration beats the package's, and of two alike the later wins. One that names no
  input, or is wider than the input's type, is an error. With `--word`, one for a function that isn't
  traced isn't checked.
- What a helper or a setter reads has the widths that it or the traced function declares. A setter's
  result is followed, unless the caller declares a width for it.

Findings
- `|`, `^`, `&`, `&^` and `+` combine fields, so a deliberate sum or checksum is reported too, and
  nothing silences it. `-`, `*`, `/` and `%` compute a new reading.
- In `if hot { w |= 8 }` the constant stands for the field `hot`, and so with `^=`, `+=` and
  `w = w + 8`. That also flags `if cold { temp += 40 }`. Any other constant only collides by
  overwriting a field with `|`, and `++` never does.
- The ways that count against a switched flag are those of the whole statement that it's in, so
  `if ready { if on { reg |= 4 } else { reg &^= 4 } }` is reported. If some of those leave early, all of
  the function's returns count. Otherwise an earlier return doesn't, and nor does a caller's
  `if ready { SetFan(on) }`, a panic, or a way that ends a loop.
- Returning something else doesn't make a flag's bit zero, so `if bad { return 0 }; return 0x80 | temp`
  collides. Assigning to the word itself, as in `else { reg = 0 }`, does.
- A switched flag may take a bit that's zero before a loop, or that has that same flag. A 1 that the
  function put there collides with it, until the word is sent. A field still does after it has been sent
  or read, although `reg &^= 4; if on { reg |= 4 }` may then replace it freely.
- A word came in with the bits that were read from its own variable or place, or from an input that
  filled it. It also did with any that it had, unjoined, when some of those were cleared. For a
  switched flag, that's only so of an input that was cleared as it was read, as in `w := old &^ 3`.
- To be replaced freely, a field has to be sent after it was put in its place. Logging an input before
  packing it excuses nothing, and nor does sending an earlier word.
- A deferred call reads its words when the function returns. Code that only assigns to a word doesn't
  read it.
- A field doesn't replace itself, even if it has been read again or had a constant added. Two values are
  one field only if they have one name and come from the same inputs, or from the same code with the same
  arguments. So `adc(i)` is another field for each i, and `read()` twice is one.
- A field that's replaced on any way through the branches collides, unless it's zero on that way.
  It doesn't if an earlier copy of the word gets out after all, before that way meets another.
- Top bits are cut off if a left shift, a product or a conversion drops them, and they get to no word
  and no other calculation. A mask cuts off only an input with a declared width. A field that's
  dropped whole is cut off either way, but the bits that a word came in with may all be masked away.
  Taking bits from the middle of a value, as `byte(w >> 8)` does, is only a cut if its width is
  declared, and never with a mask.
- A sign that spreads on any way through the branches is reported, even if that's meant, as when
  `^(x >> 31)` saturates a value. A signed word that's just one number, widened, clamped or chosen by a
  branch, isn't a spreading sign.
- A `!=` that always holds is reported, as "comparison never fails".
- A mask or a comparison in a loop is only reported if it's at fault on every pass. A helper's or a
  setter's isn't checked for each caller, since it's there for other arguments too.
- Expressions made only of constants are worked out by Go, and aren't checked.

How far code is followed
- A helper is followed if it changes no memory and isn't recursive, generic or variadic. Its collisions
  and cuts are reported at the call. It's also traced alone, with its own declared widths.
- A setter is followed in the same way. It's a function that changes an integer which outlasts the
  call, or one that isn't a helper, clears bits, and returns a type that it's given. Where it may
  recover from a panic, its results and all memory are unknown afterwards.
- Any other call may change all memory, except into math, math/bits or errors.New. So may an iterator,
  before each pass of its loop and once that's left.
- A loop is followed for up to 65 passes that are sure to happen. After that, or after a function has
  taken 100,000 steps, what the loop sets is unknown. Setters are followed for 200,000 steps.
- All bits are unknown where a `goto` lands, but fields are carried there. A function that clears bits
  is traced again for each label that a `goto` goes back to, and isn't fully traced if that would take
  it past 100,000 steps.
- An untraced function's result counts as an integer if its type wasn't loaded, unless it's written as
  a pointer. It's used unless it's dropped, or assigned to `_`.
- In a package that imports unsafe, nothing is remembered about memory, and no setter is followed.

One word's layout (`--word`)
- A promoted field goes by the type that declares it. One bad NAME refuses the whole command.
- Each store counts, even if the next one moves or masks its bits. The same field of another value of
  the type is the word too, so copying it adds nothing.
- The word's own bits are a field if they're moved, and none if they're only inverted or counted up.
- A whole word that's worked out from one input, as in `reg = raw + 1`, is loaded from it.
- A reading that's clamped or adjusted by a branch is one field. Two that a branch chooses between are two.
- A variable that gets one of several constants is a reading with that variable's name. Constants that a
  switch joins to the word itself are a flag for each case, and may collide until an entry takes them in.
- The constant in `reg = reg&^0x70 | 0x50` is a field, as `set` at bits 6 and 4.
- A reading that's put in twice, so that it overlaps itself, is two fields.
- The word has its own bits after a literal that isn't empty, so `d := &Dev{id: 1}; d.w |= 0x10` has a `set`.
- A function that only returns the word gives its own bits, even if it isn't followed.
- A flag is named by the innermost condition that it depends on, which may be that of an earlier return.
  The name has no `!`, and a flag that tests one bit of s is named s.
- A test doesn't count for that if it holds whenever the constant's ones are clear in the word, and fails
  for a word that's just the constant. So `if on && reg&4 == 0 { reg |= 4 }` has the flag `on`. Under such
  a test, `^=` and `+=` set a flag too, and `reg |= ^reg&4` is a `set` anywhere.
- A bit that's only cleared is no flag. One that the two ways of an `if` assign as 1 and as 0 is.
- An entry for a word that wasn't asked for is only checked for its form and its word's name. A function's
  entries cover its function literals, and no other function on the same line.
- An entry is drawn with all of its bits, however few it takes. One that's left with nothing because a
  later entry took them isn't drawn, and is no error.
- Under an entry, a constant that's joined to a reading or replaces it collides with it, unless the
  reading was sent before it was replaced.
- Under an entry, a word that's read again has the fields that it was last given, whatever has run
  since. A getter that isn't followed gives those of the last store to the word, in any value of its
  type. A loop only combines its passes' fields in a word that's reached with no index but constants.
- Where a flag and a reading of one name are drawn as one field, an entry may take them together or apart.
  A flag that one store puts just where that bit of the reading would go is part of the reading.
