test "each instruction's response, worked by hand" {
  code: List<Instruction> = [:input, :shift(0, 3), :subtract(1, 0), :delay(2), :add(3, 0), :zero]
  expect responses(code) == [[1], [8], [7], [0, 7], [1, 7], []]
}

test is_same_filter {
  [1, 2], [1, 2]       => true
  [1, 2], [1, 2, 0, 0] => true
  [], [0]              => true
  [1, 2], [0, 1, 2]    => false
  [1, 2], [1, 2, 3]    => false
  [1, 2], [1, -2]      => false
}
