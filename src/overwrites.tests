// Fields that clear their place first, from Go source to findings.
import ./sources { span }
import ./traces { findings }

fn collisions(code: Str) -> List<Text> {
  findings(code).filter_map(each => each.strip_prefix("collision: ").map(rest => copy rest))
}

table Home  | word: Str | start: Str {
  new_local | "w"       | "var w uint16"
  parameter | "old"     | ""
  copied    | "w"       | "w := old"
  global    | "status"  | ""
  field     | "s.w"     | "s.w = 0"
  pointee   | "*p"      | ""
}

table Join | operator: Str {
  with_or  | "|"
  with_xor | "^"
  with_sum | "+"
}

type Style = and_not | and_inverse | and_constant | field_first | two_statements | helper
type Width = Int where 1 <= it <= 6
type Offset = Int where 0 <= it <= 10
data Put { width: Width, offset: Offset, style: Style, join: Join }
type Step = put(Put) | send
type Steps = List<Step> where it.size <= 8

fn statement(word: Str, input: Str, put: Put) -> Text {
  ones = (u64(1) << put.width) - 1
  mask = ones << put.offset
  field = "({input}&{ones})<<{put.offset}"
  join = put.join.operator
  match put.style {
    :and_not => "{word} = {word}&^{mask} {join} {field}"
    :and_inverse => "{word} = {word} & ^uint16({mask}) {join} {field}"
    :and_constant => "{word} = {word}&{0xFFFF ^ mask} {join} {field}"
    :field_first => "{word} = {field} {join} {word}&^{mask}"
    :two_statements => "{word} &^= {mask}; {word} {join}= {field}"
    :helper => "{word} = put({word}, {input}, {ones}, {put.offset})"
  }
}

// The model knows which step's field holds each position, unless that field has been sent.
test "no field is replaced unnoticed, and nothing else is blamed" (home: Home, steps: Steps) {
  var body = "", expected = Set<Text>(), holders: [(Int, Offset)?; 16] = [none; 16]
  for i, step in steps {
    :put(put) = step else {
      body.add("out <- {home.word}\n")
      holders = [none; 16]
      continue
    }

    body.add("{statement(home.word, "v{i}", put)}\n")
    end = put.offset + put.width
    is_picking = put.style is :and_constant and (put.offset == 0 or end == 16)
    var low = put.offset
    for run in holders[put.offset..end].chunks_by(holder => holder) {
      if run[0] is some((earlier, offset)) and not is_picking {
        bits = "{if run.size == 1 { "bit" } else { "bits" }} {span(low, run.size)}"
        lost = "v{earlier}[{span(low - offset, run.size)}]"
        expected.add("{lost} and v{i}[{span(low - put.offset, run.size)}] are combined in {bits}")
      }

      low += run.size
    }

    for at in put.offset..end { holders[at] = (i, put.offset) }
  }

  expect Set.of(collisions("""
    var status uint16
    func put(w, v, mask uint16, at int) uint16 \{ return w&^(mask<<at) | (v&mask)<<at }
    func f(old, v0, v1, v2, v3, v4, v5, v6, v7 uint16, s *struct\{ w uint16 }, p *uint16, out chan uint16) uint16 \{
      {home.start}
      {body}
      return {home.word}
    }
    """))
    == expected
}
