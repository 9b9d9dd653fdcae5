# Notes

## Open questions about the spec
- **How is a width declared?** The spec doesn't say. An input is as wide as its Go type, unless a
  `//bits:width` comment or the `--width` option narrows it.
- **Which operators "combine" fields?** `|`, `^`, `&`, `&^` and `+` are taken to, so a deliberate
  sum or checksum is reported too, and nothing silences it. `-`, `*`, `/` and `%` are taken to
  compute a new reading.
- **When is a constant a field?** In `if hot { w |= 8 }` it stands for the field `hot`, and so with
  `^=`, `+=` and `w = w + 8`. That also flags `if cold { temp += 40 }`. Any other constant only
  collides by overwriting a field with `|`, and `++` never does.

## Rules that must always hold
1. A bit that's drawn as 0 or 1 has that value for every input within the declared widths.
2. A bit that's drawn as an input's bit is that bit, for every such input.
3. Two fields that are combined into the same position are always reported.
4. Shifts and conversions follow the exact width and signedness of their Go types.
5. A comparison that's said never to succeed can't succeed, and a mask that's said to erase
   everything does.
6. Code that couldn't be traced is never passed off as clean.

## Other rules
Words
- Each `return` has its own diagram, which is true of the runs that end there.
- A stored word is drawn after its last update, when a call or a return could next expose it.
- A word in a loop shows what's true of every pass.
- Code that can't be reached within the declared widths isn't drawn or checked.

Inputs
- A field, an element, a global or a variable whose address is taken is drawn as an input, which
  means its value when it was read.
- After `temp := read()` the input is named temp, unless that hides another variable. Otherwise it's
  named `read()`, or `read()#2` for a second result.
- A declared width is a promise about every value that's read by that name. If the function assigns
  to that field or variable, it's only about the value that it has on entry.
- A function's declaration beats the package's, and of two alike the later wins. One that names no
  input, or is wider than the input's type, is an error.

Findings
- A plain `w |= 0x80`, on bits that w came in with, isn't a collision.
- Top bits are cut off if a left shift, a product or a conversion drops them, and they get to no word
  and no other calculation. A mask cuts off only an input with a declared width. A field that's
  dropped whole is cut off either way.
- Taking bits from the middle of a value, as `byte(w >> 8)` does, isn't a cut, unless its width is
  declared. With a mask it never is.
- A signed word that's just one number, widened, isn't a spreading sign.
- A `!=` that always holds is reported, as "comparison never fails".
- A mask or a comparison in a loop is only reported if it's at fault on every pass.
- Expressions made only of constants are worked out by Go, and aren't checked.

How far code is followed
- A helper is followed if it changes no memory and isn't recursive, generic or variadic. Its collisions
  and cuts are reported at the call. It's also traced alone, with its own declared widths.
- Any other call may change all memory, except into math, math/bits or errors.New.
- A loop is followed for up to 65 passes that are sure to happen. After that, or after a function has
  taken 100,000 steps, what the loop sets is unknown. So is everything where a `goto` lands.
- In a package that imports unsafe, nothing is remembered about memory.
