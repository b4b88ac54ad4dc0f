import ../tests/reference { Wishes, sequences_up_to }

fn meets(demands: Demands<Char>, word: Str) -> Bool { demands.are_met_by(word.char_list()) }

test "the range of lengths includes both of its ends" {
  demands = Demands<Char>.new(2, 3)
  expect ["a", "ab", "abc", "abcd"].filter(word => meets(demands, word)) == ["ab", "abc"]
}

test "a sequence has to reach each position that's restricted" {
  var demands = Demands<Char>.new(0, 9)
  demands.restrict(each(Position.from_start(2), Position.from_end(2)), ['a'])
  expect meets(demands, "aaa") and not meets(demands, "aa")
}

test "restricting a position again narrows it" {
  var demands = Demands<Char>.new(1, 1)
  demands.restrict(:from_start(0), ['a', 'b'])
  demands.restrict(:from_start(0), ['b', 'c'])
  expect ["a", "b", "c"].filter(word => meets(demands, word)) == ["b"]
}

test "a start and an ending may overlap" {
  var demands = Demands<Char>.new(0, 9)
  demands.start_with(['a', 'n'])
  demands.end_with(['n', 'a'])
  expect ["ana", "anna", "an", "anan", "nana"].filter(word => meets(demands, word))
    == ["ana", "anna"]
}

test "demands accept the same sequences as the plain version" (wishes: Wishes) {
  demands = wishes.demands()
  for sequence in sequences_up_to(5) {
    expect demands.are_met_by(sequence) == wishes.are_met_by(sequence)
  }
}
