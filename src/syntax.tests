fn read(code: Str, arch: Str = "amd64") -> List<Function> {
  Go.read([File { name: "a.go", contents: concat(["package a\n", code]) }], Target {
    arch,
  }).functions
}

test "a parameter has its type's exact shape, and int follows the architecture" {
  code = "type Mode byte\nfunc (m Mode) f(a int, b uintptr, c rune, s string, d bool) \{}"
  function = read(code)[0]
  expect function.site == Site { file: 0, line: 3, column: 1, text: "Mode.f" }
  expect function.locals.map(each => each.shape) == [:uint8, :int64, :uint64, :int32, :bool]
  expect read(code, "arm")[0].locals.map(each => each.shape)
    == [:uint8, :int32, :uint32, :int32, :bool]
}

test "an untyped constant in a shift takes its type from where it's used" {
  function = read("func f(n uint) \{ var x int8 = 1<<n + -2; _ = x }")[0]
  :set(_, sum) = function.bodies[function.body][0] else panic("a declaration sets its variable")
  expect function.forms[sum.form] is :binary(parts)
    and parts.left.shape == :int8
    and function.forms[parts.right.form] == :constant(0xFFFF_FFFF_FFFF_FFFE)
}

test "code that Go rejects is refused" {
  expect read(
    each("func f( \{", "func f(a uint8, b uint16) uint16 \{ return a | b }")
  ) fails glue.LibraryError { .. }
  expect read("", "pdp11") fails glue.LibraryError {
    message: `Go has no architecture named "pdp11"`,
  }
}
