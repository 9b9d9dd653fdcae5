import ../testing/patterns { input, pattern }

test "a conversion extends by the old type's sign, and cuts to the new type's width" {
  expect pattern(Value.of(:int16, input(:uint8, 0).bits))
    == "0 0 0 0 0 0 0 0 a7 a6 a5 a4 a3 a2 a1 a0"
  expect pattern(Value.of(:uint16, input(:int8, 0).bits))
    == "a7 a7 a7 a7 a7 a7 a7 a7 a7 a6 a5 a4 a3 a2 a1 a0"
  expect pattern(Value.of(:uint8, input(:int64, 0).bits)) == "a7 a6 a5 a4 a3 a2 a1 a0"
}

test "a shift loses what leaves the type" {
  expect pattern(input(:uint8, 0).shifted_left(5).shifted_right(4)) == "0 0 0 0 a2 a1 a0 0"
  expect pattern(input(:int8, 0).shifted_left(5).shifted_right(4)) == "a2 a2 a2 a2 a2 a1 a0 0"
}

test "a shift by the width or more leaves zeros, or the sign" {
  count = each(8, 64, 65, 1000)
  expect input(:uint8, 0).shifted_left(count).as_constant() == 0
  expect input(:uint8, 0).shifted_right(count).as_constant() == 0
  expect pattern(input(:int8, 0).shifted_right(count)) == "a7 a7 a7 a7 a7 a7 a7 a7"
}

test "a narrow source is extended to its type" {
  expect pattern(Value.of_source(:int8, 0, 3, true)) == "a2 a2 a2 a2 a2 a2 a1 a0"
  expect pattern(Value.of_source(:int8, 0, 3, false).inverted()) == "1 1 1 1 1 !a2 !a1 !a0"
}

expect Value.constant(:int8, 0x80).as_constant() == 0xFFFF_FFFF_FFFF_FF80
expect input(:bool, 0).as_constant() is none
