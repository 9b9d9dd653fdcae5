// Telling one field from another that has the same name.
import ../testing/go_code { findings }

fn of_kind(code: Str, kind: Str) -> List<Text> {
  findings(code).filter(each => each.starts_with(kind))
}

test "two readings that one helper clamps aren't taken for one field" {
  code = `
    func put(w, v, at uint8) uint8 { return w&^(15<<at) | min(v, 15)<<at }
    func f(temp, volts uint8) uint8 { return put(put(0, temp, 4), volts, 4) }
    `
  expect of_kind(code, "collision")
    == ["collision: min(v, 15) and min(v, 15) are combined in bits 7:4"]
}

// A way to get a byte into x, which is named alike whichever of two readings `#` makes it.
table Getter  | code: Str {
  renamed     | "x := read#()"
  with_error  | "x, _ := try#()"
  by_argument | "i := #; x := adc(i)"
  by_both     | "i := #; x, _ := tryADC(i)"
  sum         | "v := in#; x := v + 40"
  parts       | "v := uint8(wide >> (8 * #)); x := v + v>>1"
  product     | "k := uint8(3 + 2*#); x := in0 * k"
  clamped     | "v := in#; x := min(v, limit)"
  element     | "i := in#; x := list[i+1]"
  ranged      | "for _, x := range list# \{ % }"
  calibrated  | "x := calibrate(in#)"
  counted     | "x := last(in#)"
  sampled     | "x := sample(#)"
  by_text     | `x := lookUp("sensor #")`
  by_receiver | "x := s#.take()"
  by_key      | "x := all[#].get()"
  buffered    | "x := fill(s#)"
}

// Uses each of two readings in a block of its own.
fn program(getter: Getter, readings: [Int; 2], uses: [Str; 2]) -> Text {
  blocks = List.filled_by(2, i => {
    code = getter.code.replace("#", "{readings[i]}")
    if code.has('%') { code.replace("%", uses[i]) } else { "\{ {code}; {uses[i]} }" }
  })

  """
    type sensor struct\{ v uint8; read func() uint8; into func([]uint8) }
    var all map[int]sensor
    var busy int
    var read0, read1 func() uint8
    var try0, try1 func() (uint8, error)
    var adc func(int) uint8
    var tryADC func(int) (uint8, error)
    var named func(string) uint8
    func calibrate(v uint8) uint8 \{ return v*3 + 1 }
    func last(v uint8) (n uint8) \{ for i := range v \{ n = i }; return }
    func sample(i int) uint8 \{ busy = 1; v := adc(i); return v }
    func lookUp(name string) uint8 \{ busy = 1; v := named(name); return v }
    func (s *sensor) take() uint8 \{ busy = 1; return s.read() }
    func (s sensor) get() uint8 \{ return s.v }
    func fill(s *sensor) uint8 \{ busy = 1; var buf [1]uint8; s.into(buf[:]); return buf[0] }
    func f(in0, in1, limit uint8, wide uint16, list, list0, list1 []uint8, s0, s1 *sensor) (w uint16) \{
      {blocks.join("\n")}
      return
    }
    """
}

test "a field is lost to another reading, and never to itself, however they're named" {
  (getter, second) = (each(Getter.all), each(0, 1))
  put = "w = w&^0xFF | uint16(x)"
  found = of_kind(program(getter, [0, second], [put, put]), "collision")
  expect found.any(each => each.ends_with("in bits 7:0")) == (second == 1)
}

test "only the same reading can make up for the bits that are cut off a field" {
  (getter, second) = (each(Getter.all), each(0, 1))
  code = program(getter, [0, second], ["w |= uint16(x) << 12", "w |= uint16(x)"])
  expect of_kind(code, "cut off").any(each => each.ends_with("[7:4]")) == (second == 1)
}

test "two flags that one helper works out aren't taken for one" {
  (second, is_other) = each(("a, 90", false), ("b, 90", true), ("a, 50", true))
  code = """
    func flag(w, v, limit uint8) uint8 \{ w &^= 4; if v > limit \{ w |= 4 }; return w }
    func f(a, b uint8) uint8 \{ return flag(flag(0, a, 90), {second}) }
    """
  expect of_kind(code, "collision").is_empty() != is_other
}
