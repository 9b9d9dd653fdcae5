import ./operators

fn names(sources: Sources, word: Value) -> List<Text> {
  layout.runs(word.own_bits()).map(run => sources.name_run(run))
}

test "an input's bits are named by their range" {
  var sources = Sources()
  temp = sources.any_value("temp", :int8, :input)
  expect names(sources, temp.inverted().shifted_right(3))
    == ["not temp[7:3]", "copies of not temp[7]"]
  hot = sources.any_value("hot", :bool, :input)
  expect names(sources, Value.of(:uint8, hot.bits)) == ["hot", "0"]
}

test "unknown bits can be followed once they have a name" {
  var sources = Sources()
  raw = sources.any_value("raw", :uint8, :input)
  tenth = operators.divide(:quotient, raw, Value.constant(:uint8, 10))
  named = sources.name_unknown("raw / 10", tenth)
  expect names(sources, named.shifted_left(1)) == ["0", "raw / 10", "0"]
  expect names(sources, named.shifted_left(5)) == ["0", "(raw / 10)[2:0]"]
}
