// Words that are built by the package's own functions and methods.
import ../testing/go_code { findings, unfollowed, words }

// What the caller and its setter call the word, and how the setter is declared and called. The two
// names are equally long, since the length of a description decides whether it's shortened.
table Home | word: Str | inner: Str | declaration: Str      | call: Str {
  global   | "status"  | "status"   | "set#("               | "set#("
  receiver | "s.w"     | "r.w"      | "(r *box) set#("      | "s.set#("
  nested   | "o.in.w"  | "self.w"   | "(self *box) set#("   | "o.in.set#("
  embedded | "o.w"     | "r.w"      | "(r *box) set#("      | "o.set#("
  address  | "s.w"     | "*to"      | "set#(to *uint8, "    | "set#(&s.w, "
  element  | "list[2]" | "rest[1]"  | "set#(rest []uint8, " | "set#(list[1:], "
  local    | "own"     | "*to"      | "set#(to *uint8, "    | "set#(&own, "
}

type Width = Int where 1 <= it <= 4

type Offset = Int where 0 <= it <= 6

type Action = join(Width, Offset) | replace(Width, Offset) | raise(Offset) | reset | send | log

type Depth = written_out | in_setter | in_setter_of_setter

data Step { action: Action, is_conditional: Bool, depth: Depth }

type Steps = List<Step> where it.size <= 4

fn statement(action: Action, word: Str, input: Str) -> Text {
  match action {
    :join(width, offset) => "{word} |= ({input}&{(1 << width) - 1})<<{offset}"
    :replace(width, offset) => {
      ones = (1 << width) - 1
      "{word} = {word}&^{(ones << offset) & 0xFF} | ({input}&{ones})<<{offset}"
    }
    :raise(offset) => "{word} |= {1 << offset}"
    :reset => "{word} = 0"
    :send => "out <- {word}"
    :log => "log()"
  }
}

fn program(home: Home, steps: Steps, has_setters: Bool) -> Text {
  var setters = "", body = ""
  for i, step in steps {
    var line = statement(step.action, home.word, "v{i}")
    if has_setters and step.depth is not :written_out {
      // The count makes it a setter, whatever else it does.
      inside = statement(step.action, home.inner, "v{i}")
      setters.add(
        "func {home.declaration.replace("#", "{i}")}v{i} uint8) \{ calls = 1; {inside} }\n"
      )
      line = "{home.call.replace("#", "{i}")}v{i})"
      if step.depth is :in_setter_of_setter {
        onward = home.call.replace("#", "{i}").replace("&own", "w")
        setters.add(
          "func via{i}(s *box, o *outer, list []uint8, w *uint8, v{i} uint8) \{ {onward}v{i}) }\n"
        )
        line = "via{i}(s, o, list, {if home is :local { "&own" } else { "nil" }}, v{i})"
      }
    }

    body.add(if step.is_conditional { "if c{i} \{ {line} }\n" } else { "{line}\n" })
  }

  """
    type box struct\{ w uint8 }
    type outer struct\{ box; in *box }
    var status uint8
    var calls int
    var out chan uint8
    var log func()
    {setters}
    func f(s *box, o *outer, list []uint8, v0, v1, v2, v3 uint8, c0, c1, c2, c3 bool) uint8 \{
      var own uint8
      {body}
      return own
    }
    """
}

// Bits with a long description are named after their code, which has the setter's name for the
// word.
fn in_callers_words(home: Home, lines: [Text]) -> List<Text> {
  lines.map(line => {
    line.replace("{home.inner} |=", "{home.word} |=").replace("{home.inner}&^", "{home.word}&^")
  })
}

// A setter's masks are checked when it's traced alone.
fn collisions_and_cuts(code: Str) -> List<Text> {
  findings(code).filter(each => not each.starts_with("mask"))
}

test "a caller gets what it would with its setters written out" (home: Home, steps: Steps) {
  called = program(home, steps, has_setters: true)
  written = program(home, steps, has_setters: false)
  expect unfollowed(called) is none
  expect in_callers_words(home, words(called)) == words(written)
  expect in_callers_words(home, collisions_and_cuts(called)).sorted()
    == collisions_and_cuts(written).sorted()
}

test "each word that a setter sends is drawn, in order" {
  code = `
    var status uint8
    var out chan uint8
    func put(v uint8) { status = 0; out <- v << 4 >> 4 }
    func both(a, b uint8) {
      put(a & 15)
      put(b & 15)
    }
    func f(a, b uint8) { both(a, b) }
    `
  expect words(code) == [
    "value sent on out = 7:4 always 0, 3:0 a[3:0]",
    "value sent on out = 7:4 always 0, 3:0 b[3:0]",
  ]
}

test "nothing is taken for granted after a setter that may recover from a panic" {
  code = `
    var status uint8
    var rescue func()
    func set(v uint8) uint8 { defer rescue(); if v > 3 { panic(v) }; status = v << 4; return 1 }
    func f(v uint8) (uint8, uint8, uint8) { return set(v), v, status }
    `
  expect words(code) == [
    "stored in status = 7:6 always 0, 5:4 v[1:0], 3:0 always 0",
    "result 1 = 7:0 set(v)[7:0]",
    "result 2 = 7:0 v[7:0]",
    "result 3 = 7:0 status[7:0]",
  ]
}

test "setters may be chained" {
  code = `
    type reg struct{ w uint8 }
    func (r *reg) gain(v uint8) *reg { r.w = r.w&^0xC0 | (v&3)<<6; return r }
    func (r *reg) mode(v uint8) *reg { r.w = r.w&^0x70 | (v&7)<<4; return r }
    func (r *reg) word() uint8 { return r.w }
    func f(g, m uint8) uint8 { var x reg; return x.gain(g).mode(m).word() }
    `
  layout = "7 g[1], 6:4 m[2:0], 3:0 always 0"
  expect words(code) == ["stored in x.w = {layout}", "result = {layout}"]
  expect findings(code) == ["collision: g[0] and m[2] are combined in bit 6"]
}

test "a flag collides though its setter returns early when it's off" {
  code = `
    var status uint8
    func set(on bool) { status &^= 4; if !on { return }; status |= 4 }
    `
  caller = "func f(hot, low bool) \{ status = 1; set(hot);"
  expect findings("{code}\n{caller} set(low) }") == ["collision: hot and low are combined in bit 2"]
  expect findings("{code}\n{caller} set(hot) }") == []
}
