// Words that are built from what the package's own functions read and work out.
import ./traces { findings, words }

test "what a helper reads is drawn as the place that it was given" {
  code = `
    type sensor struct{ v uint8 }
    func (s *sensor) get() uint8 { return s.v }
    func f(s, t *sensor) uint16 { return uint16(t.get())<<8 | uint16(s.v) }
    `
  expect words(code) == ["result = 15:8 t.v[7:0], 7:0 s.v[7:0]"]
}

// A place of the caller's, and a call that reads it. The helpers' names are all the caller's too,
// for other things.
table Reading | place: Str | call: Str {
  receiver    | "t.v"      | "t.get()"
  namesake    | "s.v"      | "s.get()"
  by_value    | "s.next.v" | "s.next.copied()"
  nested      | "t.next.v" | "t.ahead()"
  address     | "t.raw[1]" | "at(&t.raw[1])"
  element     | "t.raw[3]" | "item(t.raw[1:], 2)"
  indexed     | "list[i]"  | "item(list, i)"
  reindexed   | "list[n]"  | "item(list, n)"
  global      | "only.v"   | "only.get()"
}

type Use = join | replace | cut
type Lane = Int where 0 <= it <= 2
data Step { reading: Reading, use: Use, lane: Lane, is_written_out: Bool }
type Steps = List<Step> where it.size <= 4

fn program(steps: Steps, has_helpers: Bool) -> Text {
  body = steps.map(step => {
    reading = if has_helpers and not step.is_written_out {
      step.reading.call
    } else {
      step.reading.place
    }

    at = 8 * step.lane
    match step.use {
      :join => "w |= uint32({reading}) << {at}"
      :replace => "w = w&^(0xFF<<{at}) | uint32({reading})<<{at}"
      :cut => "w |= uint32({reading}) << 28"
    }
  })

  """
    type sensor struct\{ v uint8; next *sensor; raw [4]uint8 }
    var only sensor
    func (s *sensor) get() uint8 \{ return s.v }
    func (t sensor) copied() uint8 \{ return t.v }
    func (s *sensor) ahead() uint8 \{ return s.next.get() }
    func at(t *uint8) uint8 \{ return *t }
    func item(list []uint8, i int) uint8 \{ return list[i] }
    func f(s, t *sensor, list []uint8, i, n int) (w uint32) \{
      {body.join("\n")}
      return
    }
    """
}

// Bits with a long description are named after their code.
fn in_callers_words(lines: [Text]) -> List<Text> {
  lines.map(line => {
    var plain = copy line
    for reading in Reading.all { plain = plain.replace(reading.call, reading.place) }
    plain
  })
}

test "a caller gets what it would if it read each place itself" (steps: Steps) {
  called = program(steps, has_helpers: true)
  written = program(steps, has_helpers: false)
  expect in_callers_words(words(called)) == words(written)
  expect in_callers_words(findings(called)) == findings(written)
}

test "a helper's own variable isn't drawn as one of its caller's" {
  helper = each(
    "func get(t *sensor) uint8 \{ s := t.next; return s.v }",
    "func get(t *sensor) uint8 \{ status = 1; s := t.next; return s.v }",
    "func get(s *sensor) uint8 \{ s = s.next; return s.v }",
  )
  code = """
    type sensor struct\{ v uint8; next *sensor }
    var status uint8
    {helper}
    func f(s *sensor) uint8 \{ return get(s) }
    """
  expect words(code) == ["result = 7:0 (get's s.v)[7:0]"]
}

test "a helper reads with its caller's declared widths, and with its own" {
  code = `
    type sensor struct{ gain, mode uint8 }

    //bits:width s.gain=2
    func (s *sensor) pack() uint8 { return s.gain<<3 | s.mode }

    //bits:width now.mode=3
    func f(now *sensor) (uint8, uint8) { return now.pack(), now.gain }
    `
  expect words(code) == [
    "result 1 = 7:5 always 0, 4:3 now.gain[1:0], 2:0 now.mode[2:0]",
    "result 2 = 7:0 now.gain[7:0]",
  ]
}

test "a field isn't replaced unnoticed by a helper that checks its input" {
  code = `
    var failure func(string) error
    func with(w, v uint8, at int) (uint8, error) {
      if v > 3 { return w, failure("too wide") }
      return w&^(3<<at) | v<<at, nil
    }
    func f(gain, mode uint8) uint8 {
      w, _ := with(0, gain&3, 6)
      w, _ = with(w, mode&3, 5)
      return w
    }
    `
  expect findings(code) == ["collision: gain[0] and mode[1] are combined in bit 6"]
}
