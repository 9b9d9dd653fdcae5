// Fields that clear their place first, from Go source to findings.
import ../bits/sources { span }
import ../testing/go_code { collisions, findings }

table Home  | word: Str | start: Str {
  new_local | "w"       | "var w uint16"
  parameter | "old"     | ""
  copied    | "w"       | "w := old"
  global    | "status"  | ""
  field     | "s.w"     | "s.w = 0"
  pointee   | "*p"      | ""
}

table Join | operator: Str {
  with_or  | "|"
  with_xor | "^"
  with_sum | "+"
}

type Style = and_not | and_inverse | and_constant | field_first | two_statements | helper
type Width = Int where 1 <= it <= 6
type Offset = Int where 0 <= it <= 10
data Put { width: Width, offset: Offset, style: Style, join: Join }
type Step = put(Put) | send
type Steps = List<Step> where it.size <= 8

fn statement(word: Str, input: Str, put: Put) -> Text {
  ones = (u64(1) << put.width) - 1
  mask = ones << put.offset
  field = "({input}&{ones})<<{put.offset}"
  join = put.join.operator
  match put.style {
    :and_not => "{word} = {word}&^{mask} {join} {field}"
    :and_inverse => "{word} = {word} & ^uint16({mask}) {join} {field}"
    :and_constant => "{word} = {word}&{0xFFFF ^ mask} {join} {field}"
    :field_first => "{word} = {field} {join} {word}&^{mask}"
    :two_statements => "{word} &^= {mask}; {word} {join}= {field}"
    :helper => "{word} = put({word}, {input}, {ones}, {put.offset})"
  }
}

// The model knows which step's field holds each position, unless that field has been sent.
test "no field is replaced unnoticed, and nothing else is blamed" (home: Home, steps: Steps) {
  var body = "", expected = Set<Text>(), holders: [(Int, Offset)?; 16] = [none; 16]
  for i, step in steps {
    :put(put) = step else {
      body.add("out <- {home.word}\n")
      holders = [none; 16]
      continue
    }

    body.add("{statement(home.word, "v{i}", put)}\n")
    end = put.offset + put.width
    is_picking = put.style is :and_constant and (put.offset == 0 or end == 16)
    var low = put.offset
    for run in holders[put.offset..end].chunks_by(holder => holder) {
      if run[0] is some((earlier, offset)) and not is_picking {
        bits = "{if run.size == 1 { "bit" } else { "bits" }} {span(low, run.size)}"
        lost = "v{earlier}[{span(low - offset, run.size)}]"
        expected.add("{lost} and v{i}[{span(low - put.offset, run.size)}] are combined in {bits}")
      }

      low += run.size
    }

    for at in put.offset..end { holders[at] = (i, put.offset) }
  }

  expect Set.of(collisions("""
    var status uint16
    func put(w, v, mask uint16, at int) uint16 \{ return w&^(mask<<at) | (v&mask)<<at }
    func f(old, v0, v1, v2, v3, v4, v5, v6, v7 uint16, s *struct\{ w uint16 }, p *uint16, out chan uint16) uint16 \{
      {home.start}
      {body}
      return {home.word}
    }
    """))
    == expected
}

// The collisions in a function that has this body, and then returns w.
fn in_body(body: Str) -> List<Text> {
  collisions("""
    var reg, spare uint8
    func keep(a uint8) uint8 \{ return a }
    //bits:width a=4 b=4 id=4
    func f(old, a, b, id uint8, c, d bool, log func(any), p, q *struct\{ w uint8 }) (w uint8) \{
      {body}
      return w
    }
    """)
}

const a_is_lost: List<Text> = ["a[3:0] and b[3:0] are combined in bits 3:0"]

test "a field counts on either side of the join, and wherever its word has been" {
  pack = each(
    "w = id<<4 | a",
    "w = a | id<<4",
    "w = a; w |= id << 4",
    "w = id; w = w<<4 | a",
    "w = id*16 + a",
    "w |= a &^ 0xF0",
    "w |= a << 4; w >>= 4",
    "w = uint8(uint16(id)<<4 | uint16(a))",
    "w = keep(id<<4 | a)",
    "log(a); w |= a",
    "w |= a; log(w); w = 0; w |= a",
    "if c \{ w |= a }",
    "w |= a; if c \{ log(w) }",
    "w = id<<4 | a; log(w >> 4)",
  )
  expect in_body("{pack}; w = w&^15 | b") == a_is_lost
}

test "either of two fields that a branch chooses can be lost" {
  expect in_body(`if c { w |= a } else { w |= b }; w = w&^15 | a`)
    == ["a[3:0] if c, else b[3:0] and a[3:0] are combined in bits 3:0"]
  expect in_body(`if c { w |= a } else { w = w&^15 | b }`) == []
  expect in_body(`w |= a; if a == 0 { w = w&^15 | b }`) == []
}

test "a store to what may be the same place doesn't hide a lost field" {
  expect in_body(`p.w = id<<4 | a; q.w = 0; p.w = p.w&^15 | b`) == a_is_lost
}

test "the bits that a word came in with may be replaced, after any update" {
  update = each("w = w&^0xF0 | id<<4", "w = w&15 | id<<4", "w &= 15; w |= id << 4", "w ^= 0x80")
  expect in_body("w = {each("old", "reg")}; {update}; w = w&^15 | b") == []
  expect in_body(`reg = reg&15 | id<<4; reg = reg&^15 | b`) == []
  expect in_body(`w = (old&^0xF0 | id<<4)&^15 | b`) == []
}

test "a field that has got somewhere else may be replaced" {
  exposure =
    each("log(w)", "log(w & 15)", "spare = w", "p.w = w", "if c \{ log(w) } else \{ reg = w }")
  expect in_body("w = id<<4 | a; {exposure}; w |= 0; w = w&^15 | b") == []
  expect in_body("w = id<<4 | a; was := w; w &^= 15; log(was); w |= b") == []
  expect in_body("w = id << 4; log(w); w |= a; w = w&^0xF0 | b<<4") == []
  expect in_body("reg = id<<4 | a; log(&reg); reg = reg&^15 | b") == []
  expect in_body("w = a<<4 | a; w = w&^15 | b") == []
}

test "a field doesn't replace itself, and a constant or a trimmed reading is no field" {
  later = each("a", "w&15", "(w+1)&15", "(w-1)&15", "5")
  expect in_body("w = id<<4 | a; w = w&^15 | {later}") == []
  expect in_body(`w = (old+40)&^15 | b`) == []
  expect in_body(`w = a << 2; w = w&^15 | b`) == []
}

test "a field that turns up again hasn't been lost" {
  expect in_body(`w = id<<4 | a; w = w&^0xFF | w>>4 | w<<4`) == []
  expect in_body(`w = id<<4 | a; low := w & 15; w = w&^15 | b; w = w&^0x0F0 | low<<4`)
    == ["id[3:0] and a[3:0] are combined in bits 7:4"]
  expect in_body(`first := id<<4 | a; w = first&^15 | b; log(first)`) == []
}

test "a field has been lost if it only turns up on another way, or is joined afresh" {
  expect in_body(`w = id<<4 | a; if c { w = w&^15 | b }`) == a_is_lost
  expect in_body(`w = id<<4 | a; if c { return w&^15 | b }`) == a_is_lost
  expect in_body(`first := id<<4 | a; w = first&^15 | b; if c { log(first) }`) == a_is_lost
  expect in_body(`w = id<<4 | a; w = w&^15 | b; w = w&^15 | a`).size == 2
}

test "bits that are put back where they were read came with that word" {
  expect in_body(`w = reg&15 | id<<4; w = w&^15 | b; reg = w`) == []
  expect in_body(`old = (old&15 | id<<4)&^15 | b`) == []
  expect in_body(`w = id<<4 | a; w = w&^15 | b; a = 0`) == a_is_lost
}

test "a constant that a branch sets is a field, whether it comes first or second" {
  set = each("w |= 1", "w = w&^1 | 1", "w = keep(w | 1)")
  expect in_body("if c \{ {set} }; w = w&^15 | b") == ["c and b[0] are combined in bit 0"]

  replace = each("if d \{ w = w&^1 | 1 }", "w &^= 1; if d \{ w |= 1 }")
  expect in_body("w |= a; {replace}") == ["a[0] and d are combined in bit 0"]
  expect in_body("if c \{ {set} }; {replace}") == ["c and d are combined in bit 0"]
}

test "a default may be replaced, and a flag may be set twice" {
  expect in_body(`w |= 5; if c { w = w&^15 | b }`) == []
  expect in_body(`if c { w |= 5; w = w&^15 | b }`) == []
  expect in_body(`if c { w |= 1 }; if c { w = w&^1 | 1 }`) == []
  expect in_body(`if c { w |= 1 }; if !c { w = w&^15 | b }`) == []
}

test "a field is lost though a loop of unknown length comes into it" {
  word = each("w", "p.w")
  (first, second) = ("{word} = {word}&^15 | a", "{word} = {word}&^15 | b")
  body = each(
    "{first}; for range old \{ {second} }",
    "for range old \{ {first} }; {second}",
    "for \{ if d \{ break }; {first} }; {second}",
    "{first}; for range old \{}; {second}",
    "{first}; for range []*int\{} \{ r := q; _ = r }; {second}",
  )
  expect in_body(body) == a_is_lost
  expect in_body("for i := range old \{ if i > 9 \{ {first} } else \{ {second} } }").size == 2
}

test "a loop may refresh a field, and replace one that it has sent" {
  expect in_body(`for range old { w = w&^15 | a; w = w&^0xF0 | id<<4 }`) == []
  expect in_body(`for range old { w = w&^15 | a; log(w); w = w&^15 | b; log(w) }`) == []
}

test "a word's fields stay behind when its pointer moves on, or it's copied with its struct" {
  between = each("p = q", "was := *p; _ = was")
  expect in_body("p.w = id<<4 | a; {between}; p.w = p.w&^15 | b") == []
}

test "replacing all of the bits that a word came in with cuts nothing off" {
  word = each("w", "reg")
  (high, low) = each(("&^0xF0", "&^15"), ("&15", "&0xF0"))
  updates = "{word} = {word}{high} | (a&15)<<4; {word} = {word}{low} | b&15"
  expect findings("var reg uint8\nfunc f(w, a, b uint8) uint8 \{ {updates}; return {word} }") == []
}

test "a mask clears a field from either side of the `&`" {
  mask = each("0xCF", "^uint8(0x30)")
  expect collisions("func f(a, b uint8) (w uint8) \{ w |= a&3<<4; return {mask}&w | b&3<<4 }")
    == ["a[1:0] and b[1:0] are combined in bits 5:4"]
}

test "one part of an input doesn't get to replace another" {
  expect collisions(`func f(a uint8) (w uint8) { w |= a & 3; return w&^3 | a>>2&3 }`)
    == ["a[1:0] and a[3:2] are combined in bits 1:0"]
}

test "a constant is a field even if no one condition sets it" {
  body = "for range 1 \{ if a \{ if b \{ break } }; w |= 8 }; return w&^8 | x&1<<3"
  expect collisions("func f(a, b bool, x uint8) (w uint8) \{ {body} }")
    == ["0 or 1 and x[0] are combined in bit 3"]
}

test "each of more replaced fields than can wait is reported" {
  body = "for i := range 20 \{ w = w&^0xFF | uint16(x[i]) }; return"
  expect collisions("func f(x [20]uint8) (w uint16) \{ {body} }")
    == List.filled_by(19, i => "x[{i}][7:0] and x[{i + 1}][7:0] are combined in bits 7:0")
}
