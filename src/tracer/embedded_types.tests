// Types that embed one from a package which isn't loaded.
import glue
import ../testing/go_code { attempt, findings, unfollowed, words }

// How bench has the port, how it would have it by name, and the way to it.
table Holder | embedded: Str   | named: Str            | way: Str {
  pointer    | "*hw.Port"      | "Port *hw.Port"       | "Port"
  value      | "hw.Port"       | "Port hw.Port"        | "Port"
  generic    | "hw.Queue[int]" | "Queue hw.Queue[int]" | "Queue"
  aliased    | "line"          | "line line"           | "line"
  nested     | "*base"         | "base *base"          | "base.Port"
  declared   | "link"          | "link hw.Port"        | "link"
}

// # stands for what a member is selected from.
const uses: List<Text> = [
  `#.Write([]byte("go"))`,
  "#.Send(m&15<<4 | g&15)",
  "defer #.Close()",
  "var v uint8 = #.Level; b.w = b.w&^1 | v&1",
  "#.Level = 1",
  "#.Config.Baud = 9600",
  "if #.IsBusy() \{ return 0 }",
  "send := #.Send; send(m)",
  "func() \{ #.Flush() }()",
  "for range #.Lines \{}",
  "b.w = uint8(#.Read()) << 1",
  "_ = #.Level | 1",
]

fn program(fields: Str, body: Str) -> Text {
  """
    import "example.com/hw"
    type line = hw.Port
    type base struct\{ *hw.Port }
    type link interface\{ hw.Port; Reset() }
    type bench struct \{ {fields}; w uint8 }
    func f(b *bench, m, g uint8) uint8 \{ {body}; return b.w }
    """
}

fn report(code: Str) -> List<Text>? {
  _ = try attempt(code)
  words(code) + findings(code) + [unfollowed(code) else ""]
}

test "a member of an embedded type gets the report that it would through a named field" {
  (holder, use) = (each(Holder.all), uses[each(0..uses.size)])
  body = "b.w = b.w&^0x70 | m&7<<4; {use}; b.w = b.w&^0xC0 | g&3<<6"
  named = report(program(holder.named, body.replace("#", "b.{holder.way}")))
  expect report(program(holder.embedded, body.replace("#", "b")))
    == named.map(lines => lines.map(line => line.replace("b.{holder.way}.", "b.")))
}

test "an unloaded type's member may be selected from an interface or a type, or be needed by one" {
  body = each(
    "var l link; l.Write(nil)",
    "(*bench).Write(b, nil)",
    "var to interface\{ Write([]byte) } = b; _ = to",
  )
  expect attempt(program("*hw.Port", body)) is not none
}

test "a name that can't be an unloaded type's member is still refused" {
  (fields, body) = each(
    ("Port *hw.Port", "b.Write(nil)"),
    ("*hw.Port", "b.ww = 1"),
    ("*hw.Port", "b.Write(nil); var s struct\{ W int }; s.Ww = 1"),
    ("*hw.Port", "b.Write(missing)"),
  )
  expect attempt(program(fields, body)) fails glue.LibraryError { .. }
}
