// Calls of the package's own code that aren't traced in place.
import ../testing/go_code { unfollowed, words }

const callees = `
  import "example.com/elsewhere"
  type box struct{ w uint8; visits int; hook func(uint8) }
  type setter interface{ set(uint8) }
  var status uint8
  var total int
  func (s *box) set(v uint8) { s.w |= v }
  func (s *box) again(v uint8) { if v > 0 { s.w |= v; s.again(v - 1) } }
  func (s *box) clear(n int) { if n > 0 { s.w = 0; s.clear(n - 1) } }
  func (s *box) all(v ...uint8) { for _, each := range v { s.set(each) } }
  func (s *box) through(v uint8) { status = 1; s.clear(2) }
  func (s *box) aside(v uint8) { w := &s.w; *w |= v }
  func (s *box) foreign() { s.w |= uint8(elsewhere.Read() << 1) }
  func (s *box) hooked() { s.hook = func(v uint8) { s.w |= v } }
  func generic[T any](w *uint8, v uint8, _ T) { *w |= v }
  var only box
  func find() *box { return &only }
  func found(v uint8) { s := find(); s.w |= v }
  func (s *box) walk(n int) { if n > 0 { s.visits++; total += n; s.walk(n - 1) } }
  func depth(n uint8) uint8 { if n == 0 { return 0 }; return depth(n>>1) | 1 }
  func unwrap(x any) any { switch x := x.(type) { case []any: return unwrap(x[0]) }; return x }
  func closed(s *box) { own := func(any) { s.w |= 1 }; own(0) }
  func encode(s *box) (out []byte) { out = append(out, 0); out[0] |= s.w; return }
  func build(v uint8) *box { s := &box{}; s.again(v); return s }
  `

fn in_body(body: Str) -> Text? {
  unfollowed("{callees}\nfunc f(s *box, a uint8, log func(any)) (w uint8) \{ {body}; return }")
}

test "a call that may pack a word unseen is named" {
  (before, call) = each(
    ("", "s.again(a)"),
    ("", "s.all(a, 4)"),
    ("", "s.aside(a)"),
    ("", "s.foreign()"),
    ("", "s.hook(a)"),
    ("", "find().set(a)"),
    ("", "found(a)"),
    ("", "generic(&w, a, 0)"),
    ("", "setter(s).set(a)"),
    ("", "elsewhere.Each(s.set)"),
    ("", "func() \{ w |= a }()"),
    ("defer", "s.set(a)"),
    ("go", "s.set(a)"),
    ("set := s.set;", "set(a)"),
    ("set := func() \{ w |= a }; all := []func()\{set};", "all[0]()"),
    ("add := func() \{ w += a };", "add()"),
    ("s.w = a << 4;", "s.clear(1)"),
  )
  expect in_body("{before} {call}") == call
}

test "a setter's own call that may pack a word unseen is named" {
  expect in_body(`s.w = a << 4; s.through(a)`) == "s.through(a), which runs s.clear(2)"
}

test "a call that leaves the packed words alone gets no warning" {
  call = each(
    "s.walk(3)",
    "depth(a)",
    "unwrap(s)",
    "encode(s)",
    "build(a)",
    "log(s)",
    "elsewhere.Fill(&s.w)",
    "n := 0; func() \{ n++ }()",
  )
  expect in_body("s.w = a << 4; {call}; w = a >> 1") is none
}

test "a declared width isn't relied on once an unfollowed call may have changed that word" {
  (call, word) = each(
    ("s.again(a)", "s.w"),
    ("setter(s).set(a)", "s.w"),
    ("s.all(a)", "s.w"),
    ("generic(&status, a, 0)", "status"),
  )
  found = words("""
    {callees}
    //bits:width {word}=4 s.visits=u2
    func f(s *box, a uint8) (uint8, uint8, uint8) \{
      before := {word}
      {call}
      return before, {word}, uint8(s.visits)
    }
    """)
  expect found == [
    "result 1 = 7:4 always 0, 3:0 {word}[3:0]",
    "result 2 = 7:0 {word}[7:0]",
    "result 3 = 7:2 always 0, 1:0 s.visits[1:0]",
  ]
}

test "a declared width isn't relied on once a word whose bits aren't remembered may have changed" {
  (start, word) = each(("", "regs[1]"), (`import "unsafe"; var _ unsafe.Pointer`, "reg"))
  found = words("""
    {start}
    var reg uint8
    var regs map[any]uint8
    func set(n int) \{ if n > 0 \{ {word} |= 0x30; set(n - 1) } }
    //bits:width {word}=4 after=6
    func f() (uint8, uint8, uint8) \{
      before := {word}
      {each("set(1)", "{word} |= 0x30")}
      after := {word}
      return before, {word}, after
    }
    """)
  expect found.last_items(3) == [
    "result 1 = 7:4 always 0, 3:0 before[3:0]",
    "result 2 = 7:0 {word}[7:0]",
    "result 3 = 7:6 always 0, 5:0 after[5:0]",
  ]
}

fn with_atomic(body: Str) -> Text {
  """
    import at "sync/atomic"
    var status uint32
    var flags at.Uint32
    type marker interface\{ mark() }
    type dev struct\{ n int }
    func (d *dev) mark() \{ at.AndUint32(&status, 1) }
    func (d *dev) count() \{ d.n++; d.mark() }
    func again(n int) \{ if n > 0 \{ again(n - 1) } else \{ flags.Or(1) } }
    //bits:width status=4
    func f(d *dev, run func(func())) uint32 \{ {body}; return status }
    """
}

test "a call that may run an Or or an And of sync/atomic is named, even if Go isn't installed" {
  (call, inner) = each(
    ("at.OrUint32(&status, 1)", ""),
    ("flags.And(1)", ""),
    ("d.mark()", "at.AndUint32(&status, 1)"),
    ("d.count()", "at.AndUint32(&status, 1)"),
    ("marker(d).mark()", "at.AndUint32(&status, 1)"),
    ("run(d.mark)", "at.AndUint32(&status, 1)"),
    ("again(2)", "flags.Or(1)"),
  )
  expect unfollowed(with_atomic(call))
    == if inner == "" { call } else { "{call}, which runs {inner}" }
  expect unfollowed(with_atomic("at.AddUint32(&status, 1); flags.Store(1)")) is none
}

test "a declared width isn't relied on once sync/atomic may have changed the word" {
  expect words(with_atomic(each("at.OrUint32(&status, 0x30)", "d.count()")))
    == ["result = 31:0 status[31:0]"]
}
