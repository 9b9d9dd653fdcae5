// An entry may only make one field of two if no run has both in the word at once.
import ../testing/go_code { layout_of }

type Step = reading | flag | clear | replace | send | log | other_word

// A run takes one of its two ways. Any number of runs may follow each other, if it's a loop.
data Stage { steps: [Step; 2], has_choice: Bool, is_loop: Bool }

// It's written for the word W, which the stage's field `name` is put in.
fn Step.code(self, name: Str) -> Text {
  match self {
    :reading => "W |= (m{name}&7)<<4"
    :flag => "if on{name} \{ W |= 0x30 }"
    :clear => "W &^= 0x70"
    :replace => "send(W); W = W&^0x70 | (m{name}&7)<<4"
    :send => "send(W)"
    :log => "log()"
    :other_word => "other.w &^= 0x70"
  }
}

fn Stage.code(self, number: Size) -> Text {
  [first, second] = [0, 1].map(way => @steps[way].code("{number}{way}")) else panic("there are two")
  body = if @has_choice { "if more() \{ {first} } else \{ {second} }" } else { first }
  if @is_loop { "for more() \{ {body} }" } else { body }
}

// A slow model, of the fields that may be in the word at one point.
type Model { present: Set<Text> = Set(), is_combined: Bool = false }

fn Model.step(edit self, step: Step, name: Str) {
  if step is :clear | :replace { @present.clear() }
  if step is :reading | :flag | :replace {
    @is_combined = @is_combined or @present.any(each => each != name)
    @present.add(name)
  }
}

fn Model.add(edit self, other: Model) {
  for each in other.present { @present.add(each) }
  @is_combined = @is_combined or other.is_combined
}

fn Model.run(edit self, stage: Stage, number: Size) {
  for _ in 0..if stage.is_loop { 2 } else { 1 } {
    var after = if stage.is_loop { copy self } else { Model {} }
    for way in 0..if stage.has_choice { 2 } else { 1 } {
      var taken = copy self
      taken.step(stage.steps[way], "{number}{way}")
      after.add(taken)
    }

    self = after
  }
}

type Spelling = Int where 0 <= it < 4

const spellings: List<Text> = ["d.w", "(*d).w", "devs[2].w", "d.next.w"]

test "under an entry, fields collide just if some run has two of them in the word" (
  stages: [Stage; 3],
  spelling: Spelling,
) {
  var model = Model {}, body = List<Text>()
  for number, stage in stages {
    model.run(stage, number)

    // Any field may then be cleared, since it has been sent.
    body.push("send(W); {stage.code(number)}".replace("W &^=", "send(W); W &^="))
  }

  code = """
    type Dev struct\{ w uint8; next *Dev }
    func send(uint8)
    var log func()
    var more func() bool
    //bits:field Dev.w[6:4]=mode
    func f(d, other *Dev, devs []Dev, m00, m01, m10, m11, m20, m21 uint8, on00, on01, on10, on11, on20, on21 bool) \{
      {body.join("; ").replace("W", spellings[spelling])}
    }
    """
  expect layout_of(code, "Dev.w").any(line => line.starts_with("collision")) == model.is_combined
}

// A case of a switch, which joins its ones to bits 6:4.
data Case { ones: Int where 0 <= it < 8, falls_through: Bool }

test "under an entry, a switch's cases collide just if one falls through to another's bits" (
  cases: [Case; 4],
  is_local: Bool,
) {
  word = if is_local { "w" } else { "reg" }
  var present = 0, is_combined = false, clauses = List<Text>()
  for number, each in cases {
    is_combined = is_combined or present & each.ones != 0
    falls = each.falls_through and number < cases.size - 1
    present = if falls { present | each.ones } else { 0 }
    clauses.push(
      "case {number}: {word} |= {each.ones << 4}; {if falls { "fallthrough" } else { "" }}"
    )
  }

  code = """
    var reg uint8
    //bits:field reg[6:4]=mode
    func f(k int) \{
      reg &^= 0x70; w := reg
      switch k \{ {clauses.join("\n")} }
      reg = {word}; _ = w
    }
    """
  expect layout_of(code).any(line => line.starts_with("collision")) == is_combined
}

// M and G stand for two readings in the entry's bits.
fn collides(body: Str) -> Bool {
  code = """
    import "sync"
    type Dev struct\{ w uint8; next *Dev; mu sync.Mutex }
    func send(uint8)
    func find(int) *Dev
    func (d *Dev) get() uint8 \{ d.mu.Lock(); defer d.mu.Unlock(); return d.w }
    func (d *Dev) put(w uint8) \{ d.mu.Lock(); defer d.mu.Unlock(); d.w = w; send(w) }
    func (d *Dev) or(bits uint8) \{ d.w |= bits; send(d.w) }
    //bits:field Dev.w[6:4]=mode
    func f(d, e *Dev, devs []Dev, i, j int, m, g uint8, x, y bool) \{
      {body.replace("M", "(m&7)<<4").replace("G", "(g&7)<<4")}
    }
    """
  layout_of(code, "Dev.w").any(line => line.starts_with("collision"))
}

test "under an entry, fields that are combined collide however the word is named" {
  body = each(
    "d.or(M); d.or(G)",
    "d.put(d.get() | M); d.put(d.get() | G)",
    "p := d; d.w |= M; send(d.w); p.w |= G",
    "p := &d.w; *p |= M; send(d.w); d.w |= G",
    "p := find(1); p.w |= M; send(p.w); p.w |= G",
    "find(1).w |= M; send(0); find(1).w |= G",
    "devs[i+1].w |= M; send(devs[i+1].w); devs[i+1].w |= G",
    "devs[i].w |= M; send(devs[i].w); if i == 3 \{ devs[i].w |= G }",
    "p := &Dev\{w: M}; send(p.w); p.w |= G",
    "d.w |= M; send(d.w); w := d.w; if x \{ w |= 0x10 }; d.w = w",
    "d.w |= M; if x \{ goto done }; send(d.w); done: d.w |= G",
    "again: if x \{ d.w |= M } else \{ d.w |= G }; send(d.w); if y \{ goto again }",
  )

  expect collides(body)
}

test "a word that has been sent isn't combined with itself by code that only looks at it" {
  expect not collides("if x \{ d.w |= M } else \{ d.w |= G }; send(d.w); send(d.w ^ d.w>>1)")
}

test "fields that are put in two different words aren't combined" {
  body = each(
    "d.or(M); e.or(G)",
    "d.w |= M; send(d.w); d = e; d.w |= G",
    "d.next.w |= M; send(d.next.w); d.next = e; d.next.w |= G",
    "find(1).w |= M; send(0); find(2).w |= G",
    "devs[i].w |= M; send(devs[i].w); devs[j].w |= G",
    "for i := range devs \{ if x \{ devs[i].w |= M } else \{ devs[i].w |= G }; send(0) }",
    "for i := range devs \{ p := &devs[i]; if x \{ p.or(M) } else \{ p.or(G) } }",
    "for i := range j \{ p := find(i); if x \{ p.w |= M } else \{ p.w |= G } }",
    "for i := range j \{ if x \{ find(i).w |= M } else \{ find(i).w |= G } }",
    "for i := range j \{ if x \{ find(i).or(M) } else \{ find(i).or(G) } }",
    "for p := d; p != nil; p = p.next \{ if x \{ p.w |= M } else \{ p.w |= G } }",
    "for range j \{ var p Dev; if x \{ p.or(M) } else \{ p.or(G) } }",
  )

  expect not collides(body)
}
