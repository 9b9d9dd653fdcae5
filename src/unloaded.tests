// Code that uses a package which isn't loaded.
import ./traces { attempt }

const imports = `import "example.com/hw"`

test "a constant that's copied from such a package isn't taken for zero" {
  code = "{imports}\nconst ready uint8 = hw.Ready\nfunc f(x uint8) uint8 \{ return x&3 | ready }"
  expect attempt(code) is none
}
