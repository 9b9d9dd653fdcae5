// Words that are built from what the package's own functions read and work out.
import ../testing/go_code { findings, unfollowed, words }

const helpers = `
  type Mode uint8
  func (m Mode) code() uint8 { return uint8(m) & 3 }
  func bit(on bool) uint8 { if on { return 1 }; return 0 }
  func put(w, v uint8, at int) uint8 { if at > 7 { panic(at) }; return w | v<<at }
  func halves(w uint8) (uint8, error, uint8) { return w >> 4, nil, w & 15 }
  `

test "bits are followed through helpers that only compute" {
  code = """
    {helpers}
    func f(m Mode, hot bool, x uint8) uint8 \{
      _, _, low := halves(x)
      return put(put(low, m.code(), 4), bit(hot), 7)
    }
    """
  expect words(code) == ["result = 7 hot, 6 always 0, 5:4 m[1:0], 3:0 x[3:0]"]
  expect findings(code) == []
}

test "a collision inside a helper is reported for the caller" {
  expect findings(
    "{helpers}\nfunc f(m Mode, hot bool) uint8 \{ return put(m.code(), bit(hot), 1) }"
  ) == ["collision: m[1] and hot are combined in bit 1"]
}

test "a function that calls itself or never returns is a call like any other" {
  callee = each("if x == 0 \{ return 1 }; return h(x - 1)", "panic(x)", "panic(h(x))")
  code = "func h(x uint8) uint8 \{ {callee} }\nfunc f(x uint8) uint8 \{ return h(x) }"
  expect words(code) == ["result = 7:0 h(x)[7:0]"]
}

test "a helper that only reads sees what has been stored" {
  code = `
    type reg struct{ bits uint8 }
    func (r *reg) get() uint8 { return r.bits }
    func (r *reg) set(v uint8) { r.bits = v }
    func (r *reg) replace(v, mask uint8, at int) { r.set(r.get()&^(mask<<at) | (v&mask)<<at) }
    func f(x *struct{ ctl reg }, mode, gain uint8) {
      x.ctl.set(0)
      x.ctl.replace(gain, 3, 6)
      x.ctl.replace(mode, 7, 4)
    }
    `
  expect words(code) == ["stored in x.ctl.bits = 7 gain[1], 6:4 mode[2:0], 3:0 always 0"]
  expect findings(code) == ["collision: gain[0] and mode[2] are combined in bit 6"]
}

test "a helper's helper sees what has been stored" {
  code = `
    type box struct{ g uint8 }
    func inner(r *box) uint8 { return r.g }
    func outer(r *box) uint8 { return inner(r) }
    func f(r *box) uint8 { r.g = 5; return outer(r) }
    `
  expect words(code) == ["result = 7:3 always 0, 2 always 1, 1 always 0, 0 always 1"]
}

test "what a helper reads is drawn as the place that it was given" {
  code = `
    type sensor struct{ v uint8 }
    func (s *sensor) get() uint8 { return s.v }
    func f(s, t *sensor) uint16 { return uint16(t.get())<<8 | uint16(s.v) }
    `
  expect words(code) == ["result = 15:8 t.v[7:0], 7:0 s.v[7:0]"]
}

// A place of the caller's, and a call that reads it. The helpers' names are all the caller's too,
// for other things.
table Reading | place: Str | call: Str {
  receiver    | "t.v"      | "t.get()"
  namesake    | "s.v"      | "s.get()"
  by_value    | "s.next.v" | "s.next.copied()"
  nested      | "t.next.v" | "t.ahead()"
  address     | "t.raw[1]" | "at(&t.raw[1])"
  element     | "t.raw[3]" | "item(t.raw[1:], 2)"
  indexed     | "list[i]"  | "item(list, i)"
  reindexed   | "list[n]"  | "item(list, n)"
  global      | "only.v"   | "only.get()"
}

type Use = join | replace | cut

type Lane = Int where 0 <= it <= 2

data Step { reading: Reading, use: Use, lane: Lane, is_written_out: Bool }

type Steps = List<Step> where it.size <= 4

fn program(steps: Steps, has_helpers: Bool) -> Text {
  body = steps.map(step => {
    reading = if has_helpers and not step.is_written_out {
      step.reading.call
    } else {
      step.reading.place
    }

    at = 8 * step.lane
    match step.use {
      :join => "w |= uint32({reading}) << {at}"
      :replace => "w = w&^(0xFF<<{at}) | uint32({reading})<<{at}"
      :cut => "w |= uint32({reading}) << 28"
    }
  })

  """
    type sensor struct\{ v uint8; next *sensor; raw [4]uint8 }
    var only sensor
    func (s *sensor) get() uint8 \{ return s.v }
    func (t sensor) copied() uint8 \{ return t.v }
    func (s *sensor) ahead() uint8 \{ return s.next.get() }
    func at(t *uint8) uint8 \{ return *t }
    func item(list []uint8, i int) uint8 \{ return list[i] }
    func f(s, t *sensor, list []uint8, i, n int) (w uint32) \{
      {body.join("\n")}
      return
    }
    """
}

// Bits with a long description are named after their code.
fn in_callers_words(lines: [Text]) -> List<Text> {
  lines.map(line => {
    var plain = copy line
    for reading in Reading.all { plain = plain.replace(reading.call, reading.place) }
    plain
  })
}

test "a caller gets what it would if it read each place itself" (steps: Steps) {
  called = program(steps, has_helpers: true)
  written = program(steps, has_helpers: false)
  expect in_callers_words(words(called)) == words(written)
  expect in_callers_words(findings(called)) == findings(written)
}

test "a helper's own variable isn't drawn as one of its caller's" {
  helper = each(
    "func get(t *sensor) uint8 \{ s := t.next; return s.v }",
    "func get(t *sensor) uint8 \{ status = 1; s := t.next; return s.v }",
    "func get(s *sensor) uint8 \{ s = s.next; return s.v }",
  )
  code = """
    type sensor struct\{ v uint8; next *sensor }
    var status uint8
    {helper}
    func f(s *sensor) uint8 \{ return get(s) }
    """
  expect words(code) == ["result = 7:0 (get's s.v)[7:0]"]
}

test "a field isn't replaced unnoticed by a helper that checks its input" {
  code = `
    var failure func(string) error
    func with(w, v uint8, at int) (uint8, error) {
      if v > 3 { return w, failure("too wide") }
      return w&^(3<<at) | v<<at, nil
    }
    func f(gain, mode uint8) uint8 {
      w, _ := with(0, gain&3, 6)
      w, _ = with(w, mode&3, 5)
      return w
    }
    `
  expect findings(code) == ["collision: gain[0] and mode[1] are combined in bit 6"]
}

// Ways to have the package's own code put a field into a word and hand that back. In the
// declaration `%` is the new word, and in the call `#` is the field and its position.
table Rewriter | is_followed: Bool | declaration: Str                                         | call: Str {
  plain        | true              | "func put(w, v, at uint8) uint8 \{ return % }"           | "w = put(w, #)"
  logging      | true              | "func put(w, v, at uint8) uint8 \{ log(); return % }"    | "w = put(w, #)"
  checking     | true              | "func put(w, v, at uint8) (uint8, error) \{ if at > 7 \{ return 0, log() }; return %, nil }" | "w, _ = put(w, #)"
  relayed      | true              | "func in(w, v, at uint8) uint8 \{ return % }; func put(w, v, at uint8) uint8 \{ log(); return in(w, v, at) }" | "w = put(w, #)"
  deferring    | false             | "func put(w, v, at uint8) uint8 \{ defer log(); return % }" | "w = put(w, #)"
  recursive    | false             | "func put(w, v, at uint8) uint8 \{ if at > 7 \{ return put(w, v, at-8) }; return % }" | "w = put(w, #)"
  variadic     | false             | "func put(w, v, at uint8, _ ...any) uint8 \{ return % }" | "w = put(w, #)"
  generic      | false             | "func put[T ~uint8](w, v, at T) T \{ return % }"         | "w = put(w, #)"
  literal      | false             | "var put = func(w, v, at uint8) uint8 \{ return % }"     | "w = put(w, #)"
  untraced     | false             | "func put(w, v, at uint8) uint8 \{ _ = hw.Mask | 1; return % }" | "w = put(w, #)"
  builder      | false             | "func (s box) put(v, at uint8) box \{ w := s.w; s.w = %; return s }" | "s = s.put(#)"
  new_box      | false             | "func (s box) put(v, at uint8) box \{ w := s.w; return box\{%} }" | "s = s.put(#)"
  boxed_inside | false             | "func (s box) in(v, at uint8) box \{ w := s.w; return box\{%} }; func put(w, v, at uint8) uint8 \{ return box\{w}.in(v, at).w }" | "w = put(w, #)"
}

test "a word that's handed back is either followed, or isn't passed off as clean" {
  rewriter = each(Rewriter.all)
  new_word = each("w&^(3<<at) | (v&3)<<at", "(v&3)<<at + w & ^(3<<at)")
  position = each(4, 5)
  overlap: List<Text> = if position == 5 {
    ["collision: gain[0] and mode[1] are combined in bit 6"]
  } else {
    []
  }

  code = """
    import "example.com/hw"
    type box struct\{ w uint8 }
    var log func() error
    {rewriter.declaration.replace("%", new_word)}
    func f(gain, mode uint8, s box) (w uint8) \{
      {rewriter.call.replace("#", "gain, 6")}
      {rewriter.call.replace("#", "mode, {position}")}
      return
    }
    """
  expect (unfollowed(code) is none) == rewriter.is_followed
  if rewriter.is_followed { expect findings(code) == overlap }
}

test "a mask with ones on both sides of a field clears it in a word that's handed back" {
  code = `
    var log func()
    func put(w, v uint8) uint8 { log(); return w&0x8F | v&7<<4 }
    func f(a, b uint8) uint8 { return put(put(0, a), b) }
    `
  expect findings(code) == ["collision: a[2:0] and b[2:0] are combined in bits 6:4"]
}

test "a call that clears no field of a word that it's given stays an input" {
  callee = each(
    "func get(x uint8) uint8 \{ return read(x)&0x7F | 1 }",
    "func get(x uint8) uint8 \{ if x == 0 \{ return 0 }; return get(x>>1) << 1 }",
    "func get(_ any) uint8 \{ return read(0) &^ 0x70 }",
  )
  code = "var read func(uint8) uint8\n{callee}\nfunc f(x uint8) uint8 \{ return get(x) }"
  expect words(code) == ["result = 7:0 get(x)[7:0]"]
  expect unfollowed(code) is none
}
