// Telling one field from another that has the same name.
import ./traces { findings }

fn of_kind(code: Str, kind: Str) -> List<Text> {
  findings(code).filter(each => each.starts_with(kind))
}

test "two readings that one helper clamps aren't taken for one field" {
  code = `
    func put(w, v, at uint8) uint8 { return w&^(15<<at) | min(v, 15)<<at }
    func f(temp, volts uint8) uint8 { return put(put(0, temp, 4), volts, 4) }
    `
  expect of_kind(code, "collision")
    == ["collision: min(v, 15) and min(v, 15) are combined in bits 7:4"]
}
