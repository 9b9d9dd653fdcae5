// Words that are built from what the package's own functions read and work out.
import ./traces { words }

test "what a helper reads is drawn as the place that it was given" {
  code = `
    type sensor struct{ v uint8 }
    func (s *sensor) get() uint8 { return s.v }
    func f(s, t *sensor) uint16 { return uint16(t.get())<<8 | uint16(s.v) }
    `
  expect words(code) == ["result = 15:8 t.v[7:0], 7:0 s.v[7:0]"]
}
