// Builds, tries, fuses and runs programs of a million instructions, one that loops for long, one
// that recurses as deep as it may, and one whose stacks are as deep as they may be.

import fusevm { Builder, Fault, Memory, Program, Trial, Variable }
import ../bench/workloads

data Wrong { what: Text }

// A program, and what its run should come to. That's worked out here, and not by the machine.
data Case { program: Program, stack: List<Int>, variables: List<Int>, dispatches: Int }

fn main() {
  check("many labels and constants", many_labels(100_000))
  check("a deep stack", deep_stack(250_000))
  check("many names", many_names(250_000))
  check("a long loop", long_loop(30_000_000))
  check("many routines", many_routines(125_000))
  check("many arguments", many_arguments(330_000))
  check("a deep recursion", deep_recursion(499_999, 100_000))
  check_deepest_stacks(21)
}

fn many_labels(rounds: Size) -> Case {
  var total = 0, resets = 0
  for round in 0..rounds {
    total += round
    if total >= 1 << 20 { (total, resets) = (0, resets + 1) }
  }

  program = workloads.long_program(rounds).program
  Case { program, stack: [], variables: [total], dispatches: 8 * rounds + 2 * resets + 1 }
}

// Works out 0 - (1 - (4 - (9 - …))), so that each value on the stack counts in the answer.
fn deep_stack(terms: Size) -> Case {
  var code = Builder.new(), answer = 1
  for n in 0..terms { code.emit([:push(n * n % 1000), :push(-1)]) }
  code.emit([:push(answer)])
  for n in reverse 0..terms {
    code.emit([:multiply, :add])
    answer = n * n % 1000 - answer
  }

  Case { program: code.finish(), stack: [answer], variables: [], dispatches: 4 * terms + 2 }
}

// Gives each variable its own number, by way of an empty array's size.
fn many_names(count: Size) -> Case {
  var code = Builder.new()
  for n in 0..count {
    (variable, array) = (code.variable(), code.array())
    code.emit([:size(array), :push(n), :add, :store(variable)])
  }

  variables = List<Int>.filled_by(count, n => n)
  Case { program: code.finish(), stack: [], variables, dispatches: 4 * count + 1 }
}

// No run here is given a max_jumps, so none may be stopped.
fn long_loop(passes: Size) -> Case {
  var code = Builder.new()
  (i, top) = (code.variable(), code.label())
  code.place(top)
  code.emit([:load(i), :push(1), :add, :store(i), :load(i), :push(passes), :less, :jump_if(top)])
  Case { program: code.finish(), stack: [], variables: [passes], dispatches: 8 * passes + 1 }
}

// Each routine passes its argument on to the next, plus 1, and adds that to the result.
fn many_routines(count: Size) -> Case {
  var code = Builder.new()
  routines = List.filled_by(count + 1, _ => code.routine(1, 1))
  code.emit([:push(0), :call(routines[0])])
  for index in 0..count {
    code.begin(routines[index])
    n = code.local()
    code.emit([:push(1), :add, :store_local(n)])
    code.emit([:load_local(n), :call(routines[index + 1]), :load_local(n), :add])
  }

  code.begin(routines[count])
  answer = count + count * (count + 1) / 2
  Case { program: code.finish(), stack: [answer], variables: [], dispatches: 8 * count + 4 }
}

// The routine gives its arguments back, by way of a local for each, in the opposite order.
fn many_arguments(count: Size) -> Case {
  var code = Builder.new()
  turn = code.routine(count, count)
  for n in 0..count { code.emit([:push(n)]) }
  code.emit([:call(turn)])
  code.begin(turn)
  locals = List.filled_by(count, _ => code.local())
  for local in locals { code.emit([:push(1), :add, :store_local(local)]) }
  for local in locals { code.emit([:load_local(local)]) }

  stack = List<Int>.filled_by(count, n => count - n)
  Case { program: code.finish(), stack, variables: [], dispatches: 5 * count + 3 }
}

// Adds up the numbers from `depth` down. The last call needs a tall stack, which would fill any
// memory if each call had room for one.
fn deep_recursion(depth: Size, height: Size) -> Case {
  var code = Builder.new()
  (sum, last) = (code.routine(1, 1), code.label())
  code.emit([:push(depth), :call(sum)])
  code.begin(sum)
  n = code.local()
  code.emit([:store_local(n), :load_local(n), :jump_unless(last)])
  code.emit([:load_local(n), :push(1), :subtract, :call(sum), :load_local(n), :add, :leave])
  code.place(last)
  for _ in 0..=height { code.emit([:push(1)]) }
  for _ in 0..height { code.emit([:add]) }

  answer = depth * (depth + 1) / 2 + height + 1
  Case {
    program: code.finish(),
    stack: [answer],
    variables: [],
    dispatches: 10 * depth + 2 * height + 8,
  }
}

// Each level of routines gives twice as many numbers as the one below, counting up from 0. The main
// script passes them all to a call that has no jump left.
fn check_deepest_stacks(levels: Size) {
  count = 1 << levels
  var code = Builder.new()
  (next, last) = (code.variable(), code.routine(count, count))
  routines = List.filled_by(levels + 1, level => code.routine(0, 1 << level))
  code.emit([:call(routines[levels]), :call(last)])
  code.begin(last)
  for level in 1..=levels {
    code.begin(routines[level])
    code.emit([:call(routines[level - 1]), :call(routines[level - 1])])
  }

  code.begin(routines[0])
  code.emit([:load(next), :load(next), :push(1), :add, :store(next)])

  // The main script and `last` are `count` deep, the levels 2 * count - 2, and the lowest 3.
  code.begin(code.routine(10_000_000 - (4 * count + 1), 0))
  code.emit([:halt])

  program = code.finish()
  var trial = Trial.new(program)
  calls = 2 * count - 1
  expected = Fault { at: 1, reason: :too_many_jumps, operands: List.filled_by(count, n => n) }
  check_fault(program, expected, (edit memory) => program.run(edit memory, calls, 2 * count))
  check_fault(program, expected, (edit memory) => trial.run(edit memory, calls, 2 * count))
  fused = trial.fuse().program
  check_fault(program, expected, (edit memory) => fused.run(edit memory, calls, 2 * count))
}

fn check_fault(program: Program, expected: Fault, run: fn(edit Memory) -> List<Int> fails Fault) {
  var memory = program.new_memory()
  _ = run(edit memory) catch fault {
    if fault != expected {
      fail Wrong { what: "the deepest stacks: the fault is wrong" }
    }

    return
  }

  fail Wrong { what: "the deepest stacks: the run didn't fail" }
}

fn check(name: Str, case: Case) {
  check_run("{name}, unfused", case, (edit memory) => case.program.run(edit memory))
  fused = try_and_fuse(name, case, case.program)
  _ = try_and_fuse("{name}, a second time", case, fused)
}

fn try_and_fuse(name: Str, case: Case, program: Program) -> Program {
  var trial = Trial.new(program)
  check_run("{name}, on trial", case, (edit memory) => trial.run(edit memory))
  fused = trial.fuse()
  check_run("{name}, fused", case, (edit memory) => fused.program.run(edit memory))

  if fused.dispatches != case.dispatches { fail Wrong { what: "{name}: {fused.dispatches} ran" } }
  if fused.saved < 250_000 { fail Wrong { what: "{name}: only {fused.saved} were saved" } }
  if trial.hottest_sequences(4).is_empty() { fail Wrong { what: "{name}: no sequence ran" } }
  fused.program
}

fn check_run(name: Str, case: Case, run: fn(edit Memory) -> List<Int> fails Fault) {
  var expected = case.program.new_memory(), memory = case.program.new_memory()
  for index, value in case.variables { expected.variable(Variable(index)) = value }
  if run(edit memory) != case.stack or memory != expected {
    fail Wrong { what: "{name}: the results are wrong" }
  }
}
