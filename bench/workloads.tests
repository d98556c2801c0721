import fusevm { Array, Trial }

// Returns the stack and the memory after a run of the fused program.
fn run_fused(workload: Workload) -> (List<Int>, Memory) {
  var trial = Trial.new(workload.program)
  var tried = copy workload.memory
  var memory = copy workload.memory
  _ = trial.run(edit tried)
  stack = trial.fuse().program.run(edit memory)
  expect memory == tried
  (stack, memory)
}

expect run_fused(collatz(7)).0 == [0 + 1 + 7 + 2 + 5 + 8 + 16]

test "the sort sorts" {
  (_, memory) = run_fused(insertion_sort(50))
  expect memory.array(Array(0)) == random_numbers(50).sorted()
}

test "the matrix is squared" {
  (_, memory) = run_fused(square_matrix(2))
  [a, b, c, d] = random_numbers(4) else panic("there are four numbers")
  expect memory.array(Array(1)) == [a * a + b * c, a * b + b * d, c * a + d * c, c * b + d * d]
}
