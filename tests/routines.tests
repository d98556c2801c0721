// Small scripts with routines, whose answers were worked out by hand.

import fusevm { BuildError, Builder, Fault, Program, Routine, Trial, Variable }
import ../bench/workloads
import ./support/model { State }
import ./support/runner { memory_with, result_of, trial_of }

const x = Variable(0)

// The test runs on the program itself, and then on its fusion for this value.
fn each_form(program: Program, value: Int) -> Program {
  if each(false, true) {
    trial_of(program, [State { variables: [value] }]).fuse().program
  } else {
    program
  }
}

fn fibonacci() -> Program { each_form(workloads.fibonacci(0).program, 20) }

test "a routine can call itself, and a call and a leave are a dispatch each" {
  program = fibonacci()
  var memory = memory_with(program, [20])
  expect program.run(edit memory) == [6765]
  expect trial_of(program, [State { variables: [20] }]).dispatches() == 240_800
}

test "a call uses up a jump, and isn't open if it fails" {
  program = fibonacci()
  var memory = memory_with(program, [3])
  expect program.run(edit memory, max_jumps: 7, max_stack: 7) == [2]
  expect program.run(edit memory, max_jumps: 6) fails Fault {
    at: 17,
    reason: :too_many_jumps,
    calls: [1],
    operands: [1],
  }

  expect memory == memory_with(program, [3])
}

test "an open call holds 1, its locals and its caller's waiting values" {
  program = fibonacci()
  var trial = Trial.new(program), memory = memory_with(program, [3])
  expect program.run(edit memory, max_stack: 6) fails Fault {
    at: 17,
    reason: :out_of_stack,
    calls: [1, 13],
    operands: [0],
  }

  expect trial.run(edit memory, max_stack: 6) fails Fault {
    at: 17,
    reason: :out_of_stack,
    calls: [1, 13],
    operands: [0],
  }

  expect memory == memory_with(program, [3])
}

test "a routine's unused locals count toward max_stack, and the main script's don't" {
  var code = Builder.new()
  f = code.routine(2, 1)
  for _ in 0..5 { _ = code.local() }
  code.emit([:push(7), :push(1), :push(2), :call(f)])
  code.begin(f)
  for _ in 0..3 { _ = code.local() }
  code.emit([:subtract])
  program = code.finish()

  var trial = Trial.new(program), memory = program.new_memory()
  expect trial.run(edit memory, max_stack: 5) == [7, -1]
  expect trial.run(edit memory, max_stack: 4) fails Fault {
    at: 3,
    reason: :out_of_stack,
    calls: [],
    operands: [1, 2],
  }

  for either in [program, trial.fuse().program] {
    expect either.run(edit memory, max_stack: 5) == [7, -1]
    expect either.run(edit memory, max_stack: 4) fails Fault {
      at: 3,
      reason: :out_of_stack,
      calls: [],
      operands: [1, 2],
    }
  }
}

test "a call that's over both limits has too many jumps" {
  program = fibonacci()
  var memory = memory_with(program, [3])
  expect program.run(edit memory, max_jumps: 0, max_stack: 0) fails Fault {
    at: 1,
    reason: :too_many_jumps,
    calls: [],
    operands: [3],
  }
}

test "the default max_stack stops a recursion that's too deep" {
  program = fibonacci()
  var trial = Trial.new(program), memory = memory_with(program, [1_000_000_000])
  is_trial = each(false, true)
  _ = (if is_trial { trial.run(edit memory) } else { program.run(edit memory) }) catch fault {
    expect (fault.at, fault.reason) == (13, :out_of_stack)
    expect fault.calls.size == 500_000
      and fault.calls[0] == 1
      and fault.calls[1..].all(at => at == 13)
    return
  }

  panic("the run has to fail")
}

test "a waiting value is read before the call, and each call's locals start at 0" {
  var code = Builder.new()
  (_, bump) = (code.variable(), code.routine(0, 1))
  code.emit([:load(x), :call(bump), :call(bump), :load(x)])
  code.begin(bump)
  t = code.local()
  code.emit([:load(x), :push(1), :add, :store(x)])
  code.emit([:load_local(t), :load(x), :add, :store_local(t), :load_local(t)])

  program = each_form(code.finish(), 5)
  var memory = memory_with(program, [5])
  expect program.run(edit memory) == [5, 6, 7, 7] and memory.variable(x) == 7
}

// Given n, each routine keeps n and -n in its locals, and has more values from n up waiting while
// it calls with n - 1. Then it writes them all to the array, from the top down.
test "a call keeps its caller's locals and waiting values, however deep it recurses" {
  (routine_count, waiting, depth) = (each(1, 2, 3), each(0, 1, 9), 500)
  var code = Builder.new()
  (_, log) = (code.variable(), code.array())
  routines = List.filled_by(routine_count, _ => code.routine(1, 0))
  code.emit([:push(depth), :call(routines[0])])
  for index, routine in routines {
    code.begin(routine)
    (n, negated, done) = (code.local(), code.local(), code.label())
    code.emit([:dup, :store_local(n), :push(-1), :multiply, :store_local(negated)])
    code.emit([:load_local(n), :jump_unless(done)])
    for k in 0..waiting { code.emit([:load_local(n), :push(k), :add]) }
    code.emit([:load_local(n), :push(1), :subtract, :call(routines[(index + 1) % routine_count])])
    code.emit([:load_local(n), :load_local(negated)])
    for _ in 0..waiting + 2 {
      code.emit([:load(x), :swap, :set(log), :load(x), :push(1), :add, :store(x)])
    }

    code.place(done)
  }

  var expected = List<Int>()
  for n in 1..=depth {
    expected.extend([-n, n])
    for k in reverse 0..waiting { expected.push(n + k) }
  }

  program = code.finish()
  var trial = Trial.new(program), blank = program.new_memory()
  blank.array(log) = List.filled(expected.size, 0)
  var tried_on = copy blank
  expect trial.run(edit tried_on) == [] and tried_on.array(log) == expected
  for either in [program, trial.fuse().program] {
    var memory = copy blank
    expect either.run(edit memory) == [] and memory.array(log) == expected
  }
}

test "a fault names the open calls, and nothing after them is counted" {
  var code = Builder.new()
  (_, inner, outer) = (code.variable(), code.routine(2, 1), code.routine(2, 1))
  code.emit([:push(7), :push(100), :load(x), :call(outer), :add])
  code.begin(outer)
  code.emit([:call(inner), :push(1), :add])
  code.begin(inner)
  code.emit([:divide])

  program = each_form(code.finish(), 8)
  var memory = memory_with(program, [8])
  expect program.run(edit memory) == [20]
  memory.variable(x) = 0
  expect program.run(edit memory) fails Fault {
    at: 10,
    reason: :division_by_zero,
    calls: [3, 6],
    operands: [100, 0],
  }

  expect trial_of(program, [State { variables: [0] }]).counts
    == [1, 1, 1, 1, 0, 0, 1, 0, 0, 0, 1, 0]
}

test "a halt in a routine returns that call's stack alone" {
  var code = Builder.new()
  (_, stop) = (code.variable(), code.routine(1, 1))
  code.emit([:push(7), :push(3), :call(stop), :add])
  code.begin(stop)
  code.emit([:push(-1), :halt])

  program = each_form(code.finish(), 0)
  var memory = program.new_memory()
  expect program.run(edit memory) == [3, -1] and memory == program.new_memory()
  expect trial_of(program, [State { variables: [0] }]).counts == [1, 1, 1, 0, 0, 1, 1, 0]
}

test "a loop in a routine fuses on its locals" {
  var code = Builder.new()
  (items, sum, top, done) = (code.array(), code.routine(0, 1), code.label(), code.label())
  code.emit([:call(sum)])
  code.begin(sum)
  i = code.local()
  code.emit([:push(0)])
  code.place(top)
  code.emit([:load_local(i), :size(items), :less, :jump_unless(done)])
  code.emit([:load_local(i), :get(items), :add])
  code.emit([:load_local(i), :push(1), :add, :store_local(i), :jump(top)])
  code.place(done)
  program = code.finish()

  var trial = Trial.new(program), memory = program.new_memory()
  memory.array(items) = [1, 2, 3]
  expect trial.run(edit memory) == [6]
  fused = trial.fuse()
  expect fused.dispatches == 44 and fused.saved >= 33

  memory.array(items) = [10, 20, 30, 40]
  for either in [program, fused.program] {
    for _ in 0..2 { expect either.run(edit memory) == [100] }
  }
}

test "a call uses up one jump, however many values it passes" {
  var code = Builder.new()
  (a, b, c) = (code.routine(0, 100), code.routine(0, 10_000), code.routine(0, 900_000))
  (same, top) = (code.routine(900_000, 900_000), code.label())
  code.emit([:call(c)])
  code.place(top)
  code.emit([:call(same), :jump(top)])
  code.begin(a)
  for _ in 0..100 { code.emit([:push(1)]) }
  code.begin(b)
  for _ in 0..100 { code.emit([:call(a)]) }
  code.begin(c)
  for _ in 0..90 { code.emit([:call(b)]) }
  code.begin(same)

  program = code.finish()
  var memory = program.new_memory()
  expect program.run(edit memory, max_jumps: 10_000) fails Fault {
    at: 2,
    reason: :too_many_jumps,
    calls: [],
    operands: [],
  }
}

// With a parameter, the numbers are only known at run time, as a script's author's are.
fn builder_with_routine(takes: Int, gives: Int) -> (Builder, Routine) {
  var code = Builder.new()
  routine = code.routine(takes, gives)
  (code, routine)
}

test "a routine with a negative count can't be begun, and the script goes on without it" {
  (takes, gives) = each((-1, 0), (0, Int.min_value()))
  var (code, f) = builder_with_routine(takes, gives)
  code.emit([:push(1)])
  expect code.begin(f) fails BuildError { at: 1, mistake: :negative_count }

  expect result_of(code.finish()) == [1]
}

test "a call to a routine with a negative count is a call to one that was never begun" {
  (takes, gives) = each((-1, 0), (0, Int.min_value()))
  var (code, f) = builder_with_routine(takes, gives)
  code.emit([:call(f)])
  expect code.begin(f) fails BuildError { at: 1, mistake: :negative_count }
  expect code.finish() fails BuildError { at: 0, mistake: :routine_not_begun }
}

test "a local that's made after a refused begin is the main script's" {
  var (code, f) = builder_with_routine(-1, 0)
  for _ in 0..2 {
    expect code.begin(f) fails BuildError { at: 0, mistake: :negative_count }
  }

  n = code.local()
  code.emit([:push(4), :store_local(n), :load_local(n)])
  expect result_of(code.finish()) == [4]
}

expect "{BuildError { at: 0, mistake: :negative_count }}"
  == "instruction 0: the routine takes or gives a negative number of values"
