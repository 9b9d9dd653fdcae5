// Words that are changed under two names.
import ./traces { findings, unfollowed }

fn program(body: Str) -> Text {
  """
    type reg struct\{ w, x uint8 }
    type dev struct \{ a, b reg; all [4]reg; cur *reg; raw []uint8; regs map[int]uint8; port *port }
    type port struct\{ baud int }
    var only reg
    var log func(any)
    func find() *reg \{ return &only }
    func open(p *port) *dev \{ return &dev\{port: p} }
    func (d *dev) unit(i int) *reg \{ return &d.all[i] }
    func put(to *uint8, v, mask uint8, at int) \{ *to = *to&^(mask<<at) | (v&mask)<<at }
    func f(r, s *reg, d *dev, gain, mode uint8, i int, c bool) \{ {body} }
    """
}

fn is_clean(code: Str) -> Bool {
  unfollowed(code) is none and not findings(code).any(each => each.starts_with("collision"))
}

test "a field that's replaced through a pointer to its word isn't passed off as clean" {
  expect not is_clean(program("r.w = r.w&^0xC0 | gain<<6; p := &r.w; *p = *p&^0x70 | mode&7<<4"))
}
