import ../testing/patterns { input, pattern }

// What's known of source 0, once its comparison with `n` has had this outcome.
fn after(relation: Relation, n: u64, outcome: Bool) -> Text {
  x = input(:uint8, 0)
  meaning = Meaning.compares(relation, Frozen.of(x), Frozen.of(Value.constant(:uint8, n)))
  var facts = Facts()
  facts.assume(
    :input(Wire { source: 1, index: 0, is_inverted: not outcome }),
    Map.of_pairs([(Size(1), meaning)]),
  )
  pattern(facts.refine(x))
}

test "a comparison's outcome settles the bits that it can" {
  expect after(:greater, 7, false) == "0 0 0 0 0 a2 a1 a0"
  expect after(:less, 9, true) == "0 0 0 0 a3 a2 a1 a0"
  expect after(:at_least, 0xC0, true) == "1 1 a5 a4 a3 a2 a1 a0"
  expect after(:equal, 5, true) == "0 0 0 0 0 1 0 1"
  expect after(each(:equal, :at_most), 5, false) == "a7 a6 a5 a4 a3 a2 a1 a0"
}

test "two ways share what both assumed, and are told apart by what they disagree on" {
  x = input(:uint8, 0)
  var first = Facts()
  first.assume(x.bits[0], Map())
  var second = copy first
  first.assume(x.bits[1].inverted(), Map())
  expect first.contrast_with(second) == :unknown

  second.assume(x.bits[1], Map())
  expect first.contrast_with(second) == x.bits[1].inverted()
  expect pattern(first.shared_with(second).refine(x)) == "a7 a6 a5 a4 a3 a2 a1 1"
}
