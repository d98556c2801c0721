// The values that a fault says its instruction was given. They're all worked out by hand.

import fusevm { Array, Builder, Fault, Instruction, Label, Local, Program, Trial, Variable }
import ./support/runner { memory_with }

const smallest = Int.min_value()
const largest = Int.max_value()

const x = Variable(0)
const y = Variable(1)
const items = Array(0)
const t = Local(0)
const top = Label(0)

// The label is on the first instruction.
fn builder_of(instructions: [Instruction]) -> Builder {
  var code = Builder.new()
  _ = (code.variable(), code.variable(), code.array(), code.local())
  code.place(code.label())
  code.emit(instructions)
  code
}

// Returns the fault of a run, which has to be the same on trial, fused, and fused a second time.
fn fault_of(program: Program, x_value: Int, y_value: Int = 0, max_stack: Size = 100) -> Fault {
  start = memory_with(program, [x_value, y_value], [[10, 20, 30]])
  var faults = List<Fault>(), latest = copy program
  for _ in 0..3 {
    var trial = Trial.new(latest), memory = copy start, tried_on = copy start
    _ = latest.run(edit memory, 3, max_stack) catch fault { faults.push(fault) }
    _ = trial.run(edit tried_on, 3, max_stack) catch fault { faults.push(fault) }
    latest = trial.fuse().program
  }

  expect faults.size == 6 and faults.all(fault => fault == faults[0])
  faults[0]
}

fn failure(instructions: List<Instruction>, x_value: Int) -> (Size, fusevm.Reason, List<Int>) {
  fault = fault_of(builder_of(instructions).finish(), x_value)
  (fault.at, fault.reason, fault.operands)
}

test failure {
  [:push(7), :push(100), :load(x), :divide], 0 => (3, :division_by_zero, [100, 0])
  [:load(x), :push(2), :multiply], 1 << 62     => (2, :overflow, [4_611_686_018_427_387_904, 2])
  [:push(1), :load(x), :shift_left], 64        => (2, :shift_out_of_range, [1, 64])
  [:load(x), :get(items)], 3                   => (1, :index_out_of_range, [3])
  [:load(x), :push(9), :set(items)], -1        => (2, :index_out_of_range, [-1, 9])
  [:load(x), :jump_if(top)], 5                 => (1, :too_many_jumps, [5])
  [:jump(top)], 0                              => (0, :too_many_jumps, [])
}

test "a fault's text leaves out its operands" {
  fault = fault_of(builder_of([:push(7), :push(100), :load(x), :divide]).finish(), 0)
  expect "{fault}" == "instruction 3: division by zero"
}

test "a fault in a routine has its own operands, and a call that fails has its arguments" {
  var code = builder_of([:push(7), :push(100), :load(x)])
  share = code.routine(2, 1)
  code.emit([:call(share), :add])
  code.begin(share)
  code.emit([:divide])
  program = code.finish()

  expect fault_of(program, 0)
    == Fault { at: 6, reason: :division_by_zero, calls: [3], operands: [100, 0] }
  expect fault_of(program, 0, max_stack: 1)
    == Fault { at: 3, reason: :out_of_stack, calls: [], operands: [100, 0] }
}

// The ways to get a variable's value onto the stack, which a step reads from different places.
fn each_way_to_push(variable: Variable, value: Int) -> List<Instruction> {
  ways: List<List<Instruction>> = [
    [:push(value)],
    [:load(variable)],
    [:load(variable), :store_local(t), :load_local(t)],
    [:load(variable), :dup, :drop],
    [:load(variable), :push(0), :add],
    [:load(variable), :push(1), :multiply],
  ]

  ways[each(0..ways.size)]
}

const bad_operations: List<(Int, Instruction, Int)> = [
  (largest, :add, 2),
  (-2, :add, smallest),
  (smallest, :subtract, 2),
  (largest, :subtract, -2),
  (2, :subtract, smallest),
  (largest, :multiply, 2),
  (smallest, :divide, -1),
  (5, :remainder, 0),
  (5, :shift_right, -1),
  (3, :set(items), 1),
]

test "an operator's operands are in order, wherever they come from and its result goes" {
  (a, operator, b) = each(bad_operations)
  instructions = each_way_to_push(x, a) + each_way_to_push(y, b) + [operator]
  for variable in [x, y] {
    var code = builder_of(instructions)
    expect fault_of(code.finish(), a, b).operands == [a, b]
    if operator.pushes == 1 { code.emit([:store(variable)]) }
    expect fault_of(code.finish(), a, b).operands == [a, b]
  }
}

test "a jump's operand is its value, wherever that comes from" {
  value = each(0, 1, -5, smallest, largest)
  jump: Instruction = if value == 0 { :jump_unless(top) } else { :jump_if(top) }
  program = builder_of(each_way_to_push(x, value) + [jump]).finish()
  expect fault_of(program, value).operands == [value]
}

test "a jump on a comparison has the comparison's result as its operand" {
  (comparison, jump, outcome) = each(
    (Instruction.not_equal, Instruction.jump_if(top), 1),
    (:greater, :jump_if(top), 1),
    (:less, :jump_unless(top), 0),
  )

  program =
    builder_of(each_way_to_push(x, 5) + each_way_to_push(y, 0) + [comparison, jump]).finish()
  expect fault_of(program, 5, 0).operands == [outcome]
}
