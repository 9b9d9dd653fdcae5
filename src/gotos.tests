// Fields that get to the code that replaces them by way of a goto.
import ./traces { findings, unfollowed, words }

fn program(body: Str) -> Text {
  """
    var reg uint8
    var out chan uint8
    func f(w, gain, mode, v0, v1, v2 uint8, c bool, ok func() bool) uint8 \{ {body}; return w }
    """
}

test "a field isn't lost track of where a goto lands" {
  body = "w = 0; w |= gain<<6; retry: if !ok() \{ goto retry }; w = w&^0x70 | mode&7<<4"
  expect findings(program(body)).has("collision: gain[0] and mode[2] are combined in bit 6")
}
