# Notes

## Open questions about the spec
- **How is a width declared?** The spec doesn't say. An input is as wide as its Go type, unless a
  `//bits:width` comment or the `--width` option narrows it.
- **Which operators "combine" fields?** `|`, `^`, `&`, `&^` and `+` are taken to, so a deliberate
  sum or checksum is reported too. `-`, `*`, `/` and `%` are taken to compute a new reading.

## Rules that must always hold
1. A bit that's drawn as 0 or 1 has that value for every input within the declared widths.
2. A bit that's drawn as an input's bit is that bit, for every such input.
3. Two fields that are combined into the same position are always reported.
4. Shifts and conversions follow the exact width and signedness of their Go types.
5. A comparison that's said never to succeed can't succeed, and a mask that's said to erase
   everything does.
6. Code that couldn't be traced is never passed off as clean.
