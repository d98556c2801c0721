fn site(start: Size, end: Size, saved: Int) -> Candidate {
  Candidate { opcode: :add, start, end, saved }
}

expect choose([]) == []

test "two small sites beat the larger one that overlaps both" {
  expect choose([site(0, 2, 4), site(1, 3, 7), site(2, 4, 4)]) == [site(0, 2, 4), site(2, 4, 4)]
}

test "a large site beats the two small ones that it overlaps" {
  expect choose([site(0, 2, 4), site(1, 3, 9), site(2, 4, 4)]) == [site(1, 3, 9)]
}

test "a tie goes to the earlier site" {
  expect choose([site(0, 2, 4), site(1, 3, 4)]) == [site(0, 2, 4)]
}
