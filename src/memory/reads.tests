// Which words in memory a call that isn't followed may read.
import ../testing/go_code { collisions, findings, words }
import ../testing/updates { Update, Wording, around, overlap, statement }

const declarations = `
  import "example.com/hw"
  type reg struct{ w uint8 }
  type dev struct { mu hw.Mutex; port hw.Port; ctl reg; next *reg; raw [4]uint8; temp, mode, bank uint8 }
  type sensor interface{ read() uint8 }
  type adc struct{ last uint8 }
  func (a *adc) read() uint8 { hw.Wait(); return a.last }
  func sample() uint8 { var status uint8; hw.Scan(&status); return status }
  func (d *dev) heat() uint8 { return d.temp }
  func (d *dev) lock() { d.mu.Lock() }
  var status uint8
  var bench dev
  var out chan uint8
  `

const inputs =
  "d *dev, p *uint8, list []uint8, s sensor, v0, v1, v2, v3, v4 uint8, c0, c1, c2, c3, c4 bool"

const arguments = "d, p, list, s, v0, v1, v2, v3, v4, c0, c1, c2, c3, c4"

fn program(body: Str, more: Str = "") -> Text {
  "{declarations}\n{more}\nfunc f({inputs}) \{ {body} }"
}

// A word, and the pointer or slice by which it's usually handed on.
table Home | word: Str       | holder: Str {
  global   | "status"        | "&status"
  field    | "d.ctl.w"       | "d"
  pointed  | "d.next.w"      | "d.next"
  fixture  | "bench.ctl.w"   | "&bench.ctl"
  element  | "d.raw[1]"      | "d.raw[:]"
  banked   | "d.raw[d.bank]" | "d"
  pointee  | "*p"            | "p"
  listed   | "list[2]"       | "list"
}

// Calls that can't read any of those words.
table Aside  | code: Str {
  nothing    | ""
  lock       | "d.mu.Lock()"
  own_lock   | "d.lock()"
  log        | "hw.Log(\"set\")"
  log_input  | "hw.Log(v0, v1, v2, v3, v4, c0, c1, c2, c3, c4)"
  log_struct | "hw.Log(reg\{w: v0}, []any\{v1, v2, v3, v4, c0, c1, c2, c3, c4})"
  log_other  | "hw.Log(d.mode, d.heat())"
  reading    | "_ = sample()"
  stored     | "bench.temp = sample()"
  interface  | "_ = s.read()"
  buffer     | "\{ var buf [2]uint8; d.port.Read(buf[:]) }"
  closure    | "func() \{ hw.Wait() }()"
  at_times   | "if sample() > 9 \{ hw.Wait() }"
  waiting    | "for hw.IsBusy() \{ hw.Wait() }"
  deferred   | "defer d.mu.Unlock()"
}

// The bits aren't known after a call, so any other update may collide with them then.
type InItsOwnPlace = Update where it is :replace(_) | :switch(_) | :send

// A setter may switch a flag by returning early.
data Step { update: InItsOwnPlace, is_in_setter: Bool, returns_early: Bool, aside: Aside }
type Steps = List<Step> where it.size <= 4

fn with_steps(home: Home, steps: Steps, has_asides: Bool) -> Text {
  var setters = "", body = ""
  word = home.word
  for i, step in steps {
    aside = if has_asides { step.aside.code } else { "" }
    by_return: Text? = if step.returns_early and step.update is :switch(at) {
      "{aside}; if c{i} \{ {word} |= {1 << at}; return }; {word} &^= {1 << at}"
    } else {
      none
    }

    code = by_return else statement(step.update, word, i, Wording { aside })
    if step.is_in_setter or by_return is not none {
      setters.add("func set{i}({inputs}) \{ d.temp = 0; {code} }\n")
      body.add("set{i}({arguments})\n")
    } else {
      body.add("{code}\n")
    }
  }

  program(body, setters)
}

// The names of the bits aren't compared, since a call leaves them unknown.
fn colliding_positions(code: Str) -> Set<Int> {
  var found = Set<Int>()
  for message in collisions(code) {
    bounds = (message.cut_last(' ').1 else "").split(':').filter_map(each => each.to_int())
    for at in bounds[bounds.size - 1]..=bounds[0] { found.add(at) }
  }

  found
}

test "a call that can't read a word neither hides a collision nor makes one" (
  home: Home,
  steps: Steps,
) {
  expect colliding_positions(with_steps(home, steps, has_asides: true))
    == colliding_positions(with_steps(home, steps, has_asides: false))
}

test "a field is still there after a call that can't read it, though the word's bits aren't known" {
  (home, aside) = (each(Home.all), each(Aside.all))
  code = program(around(home.word, aside.code))
  expect collisions(code) == [overlap]
  expect words(code).any(word => word.contains("5:4 v0[1:0]")) == (aside is :nothing)
}

test "a reading that's taken in the statement that packs it hides no collision" {
  word = each(Home.all).word
  (first, second) = each(("sample()", "v1"), ("v0", "sample()"))
  expect collisions(program(around(word, "").replace("v0", first).replace("v1", second)))
    == ["{first}[2] and {second}[0] are combined in bit 6"]
}

test "a field may be replaced after a call that's given its word, or a way to it" {
  home = each(Home.all)
  call = each(
    "hw.Log(#)",
    "hw.Log(float64(#))",
    "hw.Log([]uint8\{#})",
    "v := #; hw.Wait(); hw.Log(v)",
    "v := float64(#); hw.Log(v)",
    "hw.Log(&#)",
    "hw.Log(%)",
    "go hw.Log(%)",
    "hw.Log(struct\{ x any }\{%})",
    "var x any = %; y := x; hw.Log(y)",
    "show(%)",
    "lend({arguments})",
  )
    .replace("#", home.word)
    .replace("%", home.holder)
  more =
    "func show(x any) \{ hw.Log(x) }\nfunc lend({inputs}) \{ d.temp = 0; hw.Log({home.holder}) }"
  expect collisions(program(around(home.word, call), more)) == []
}

test "a field may be replaced after a call that may run the package's own code that reads it" {
  word = each("status", "bench.ctl.w", "bench.raw[1]")
  more = """
    func dump() \{ hw.Log({word}) }
    func again(n int) \{ if n > 0 \{ again(n - 1) } else \{ dump() } }
    func frame() []uint8 \{ return []uint8\{{word}} }
    func closing(d *dev) \{ defer dump(); d.temp = 0 }
    type meter struct\{}
    func (meter) read() uint8 \{ dump(); return 0 }
    func (meter) String() string \{ dump(); return "" }
    var hook = dump
    """
  call = each(
    "dump()",
    "again(2)",
    "closing(d)",
    "hook()",
    "_ = s.read()",
    "hw.Run(dump)",
    "hw.Log(meter\{})",
    "func() \{ hw.Log({word}) }()",
    "bytes := frame(); d.port.Write(bytes)",
  )
  expect collisions(program(around(word, call), more)) == []
}

test "a call doesn't read a word before it's due, by overwriting it, or through an earlier copy" {
  more = "func dump() \{ hw.Log(status) }\nfunc reset[T any]() \{ status = 0 }"
  between = each("defer dump()", "reset[int]()", "hw.Log(was)")
  expect collisions(program("was := status; {around("status", between)}", more)) == [overlap]
}

test "a constant that has been passed to a call makes way for a flag" {
  sent = each("hw.Log(status)", "v := status; hw.Wait(); hw.Log(v)", "hw.Log(&status)")
  flag = "if c0 \{ status |= 4 } else \{ status &^= 4 }"
  expect collisions(program("status = 0x44; {sent}; {flag}")) == []
}

test "an index in memory picks another word once it may have been assigned" {
  body = each(
    around("list[d.bank]", "d.bank++; hw.Wait()"),
    around("list[d.bank]", "d = &bench"),
    around("list[d.raw[v2]]", "v2++; hw.Wait()"),
    "for i, r := range [2]reg\{} \{ list[r.w] = list[r.w]&^7 | d.raw[i]&7; hw.Wait() }",
  )
  expect collisions(program(body)) == []
}

test "fields that are refreshed after a call cut nothing off the word that's read again" {
  (high, low) = each(("&^0xF0", "&^15"), ("&15", "&0xF0"))
  both = "status = status{high} | v0&15<<4; status = status{low} | v1&15"
  expect findings(program("status = v0&15<<4 | v1&15; hw.Wait(); {both}")) == []
}
