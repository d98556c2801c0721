import ../tests/support/runner
import ./builder { Builder }
import ./instruction { Instruction }

const smallest = Int.min_value()
const largest = Int.max_value()

fn result_of(instructions: [Instruction]) -> List<Int> {
  var builder = Builder()
  builder.emit(instructions)
  runner.result_of(builder.finish())
}

fn apply(a: Int, operator: Instruction, b: Int) -> Int {
  result_of([:push(a), :push(b), operator])[0]
}

test result_of {
  []                          => []
  [:push(1), :push(2), :dup]  => [1, 2, 2]
  [:push(1), :push(2), :drop] => [1]
  [:push(1), :push(2), :swap] => [2, 1]
  [:push(1), :halt, :push(2)] => [1]
}

test apply {
  7, :add, -9              => -2
  7, :subtract, 9          => -2
  7, :multiply, -9         => -63
  -7, :divide, 2           => -3
  -7, :remainder, 2        => -1
  7, :remainder, -2        => 1
  smallest, :remainder, -1 => 0
  12, :bit_and, 10         => 8
  12, :bit_or, 10          => 14
  12, :bit_xor, -1         => -13
  3, :shift_left, 63       => smallest
  -7, :shift_right, 1      => -4
}

fn compare(operator: Instruction) -> List<Int> { [1, 2, 3].map(a => apply(a, operator, 2)) }

test compare {
  :equal            => [0, 1, 0]
  :not_equal        => [1, 0, 1]
  :less             => [1, 0, 0]
  :less_or_equal    => [1, 1, 0]
  :greater          => [0, 0, 1]
  :greater_or_equal => [0, 1, 1]
}

test "arithmetic that has no answer fails at its instruction" {
  expect apply(largest, :add, 1) fails Fault {
    at: 2,
    reason: :overflow,
    calls: [],
    operands: [largest, 1],
  }

  expect apply(smallest, :subtract, 1) fails Fault {
    at: 2,
    reason: :overflow,
    calls: [],
    operands: [smallest, 1],
  }

  expect apply(smallest, each(:multiply, :divide), -1) fails Fault {
    at: 2,
    reason: :overflow,
    calls: [],
    operands: [smallest, -1],
  }

  expect apply(1, each(:divide, :remainder), 0) fails Fault {
    at: 2,
    reason: :division_by_zero,
    calls: [],
    operands: [1, 0],
  }

  count = each(-1, 64)
  expect apply(1, each(:shift_left, :shift_right), count) fails Fault {
    at: 2,
    reason: :shift_out_of_range,
    calls: [],
    operands: [1, count],
  }
}

test "a loop doubles an array, and needs a jump for each item and one to leave" {
  var builder = Builder()
  (i, items, top, end) = (builder.variable(), builder.array(), builder.label(), builder.label())
  builder.place(top)
  builder.emit([:load(i), :size(items), :less, :jump_unless(end)])
  builder.emit([:load(i), :load(i), :get(items), :push(2), :multiply, :set(items)])
  builder.emit([:load(i), :push(1), :add, :store(i), :jump(top)])
  builder.place(end)
  program = builder.finish()

  var memory = program.new_memory()
  memory.array(items) = [1, 2, 3]
  expect program.run(edit memory, max_jumps: 4) == []
  expect memory.array(items) == [2, 4, 6] and memory.variable(i) == 3

  memory.variable(i) = 0
  expect program.run(edit memory, max_jumps: 3) fails Fault {
    at: 3,
    reason: :too_many_jumps,
    calls: [],
    operands: [0],
  }
}

test "a bad index fails, and memory keeps what was written before it" {
  var builder = Builder()
  (mark, items) = (builder.variable(), builder.array())
  (index, access) = (each(-1, 2, largest), each(Instruction.get(items), :set(items)))
  builder.emit([:push(5), :store(mark), :push(index), :dup, access])
  program = builder.finish()

  var memory = program.new_memory()
  memory.array(items) = [1, 2]
  given = List.filled(access.pops, index)
  expect program.run(edit memory) fails Fault {
    at: 4,
    reason: :index_out_of_range,
    calls: [],
    operands: given,
  }

  expect memory.variable(mark) == 5 and memory.array(items) == [1, 2]
}

expect "{Fault { at: 3, reason: :division_by_zero }}" == "instruction 3: division by zero"

test "a run leaves nothing in memory but what the script wrote, even if it fails" {
  var builder = Builder()
  x = builder.variable()
  builder.emit([:push(7), :push(12), :load(x), :divide])
  program = builder.finish()

  var memory = program.new_memory()
  memory.variable(x) = each(0, 3)
  before = copy memory
  _ = program.run(edit memory) catch _ { [] }
  expect memory == before
}
