// The claims would allow "unknown" as every answer, so these show that the gates keep what they
// can.
const a: Bit = :input(Wire { source: 0, index: 3 })
const b: Bit = :input(Wire { source: 1, index: 3 })

test "an input bit passes through a gate that doesn't change it" {
  expect both(a, :one) == a and both(:one, a) == a and both(a, a) == a
  expect either(a, :zero) == a and either(:zero, a) == a and either(a, a) == a
  expect differ(a, :zero) == a and differ(:zero, a) == a
  expect differ(differ(a, :one), :one) == a
}

test "a gate's result is fixed where the inputs don't matter" {
  expect both(a, :zero) == :zero and both(a, a.inverted()) == :zero
  expect either(:unknown, :one) == :one and either(a, a.inverted()) == :one
  expect differ(a, a) == :zero
  expect majority(:zero, a, :zero) == :zero
}

test "a mix of different bits is unknown" {
  expect both(a, b) == :unknown and either(a, b) == :unknown and differ(a, b) == :unknown
  expect differ(:unknown, :unknown) == :unknown
}

test "a choice between one and zero is the condition itself" {
  expect select(a, :one, :zero) == a and select(a, :zero, :one) == a.inverted()
  expect select(a, b, b) == b and select(a, b, :zero) == :unknown
}
