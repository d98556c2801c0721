// Scripts whose short `if` statements were seldom entered in their trials.

import fusevm { Builder, Fault, Fused, Trial, Variable }
import ../bench/compiler { compile }
import ../bench/sources
import ./support/model { State }
import ./support/runner { memory_with, trial_of }

test "twenty rare discounts save most of their dispatches, and still apply" {
  script = compile(sources.discount())
  (program, codes) = (script.build(), script.array("codes"))
  var trial = Trial.new(program), memory = program.new_memory()
  memory.array(codes) = List.filled_by(1000, code => code)
  expect trial.run(edit memory) == [998_000_000]
  fused = trial.fuse()
  expect fused.dispatches == 115_128 and fused.saved >= 92_124

  memory = program.new_memory()
  memory.array(codes) = [1, 20, 21, 0]
  expect fused.program.run(edit memory) == [3_800_000]
}

const x = Variable(0)
const s = Variable(1)

// `if x > 0 { s = s * 3 / 7 }`, after a trial that entered it in one run of 100.
fn rare_rule() -> Fused {
  var code = Builder.new()
  (_, _, done) = (code.variable(), code.variable(), code.label())
  code.emit([:load(x), :push(0), :greater, :jump_unless(done)])
  code.emit([:load(s), :push(3), :multiply, :push(7), :divide, :store(s)])
  code.place(done)
  code.emit([:load(s)])

  states = List.filled_by(100, run => State { variables: [Int(run == 99), 700] })
  trial_of(code.finish(), states).fuse()
}

test "a rare rule's body is in its site, and rounds toward 0" {
  fused = rare_rule()
  expect fused.dispatches == 606 and fused.saved >= 306

  var memory = memory_with(fused.program, [1, -10])
  expect fused.program.run(edit memory) == [-4]
}

test "a rare rule overflows only if it applies" {
  fused = rare_rule()
  var memory = memory_with(fused.program, [0, 1 << 62])
  expect fused.program.run(edit memory) == [4_611_686_018_427_387_904]

  memory = memory_with(fused.program, [1, 1 << 62])
  expect fused.program.run(edit memory) fails Fault {
    at: 6,
    reason: :overflow,
    calls: [],
    operands: [4_611_686_018_427_387_904, 3],
  }

  expect memory.variable(s) == 1 << 62
}

test "a rare rule uses up a jump only if it doesn't apply" {
  fused = rare_rule()
  var memory = memory_with(fused.program, [1, 700])
  expect fused.program.run(edit memory, max_jumps: 0) == [300]

  memory = memory_with(fused.program, [0, 700])
  expect fused.program.run(edit memory, max_jumps: 0) fails Fault {
    at: 3,
    reason: :too_many_jumps,
    calls: [],
    operands: [0],
  }

  expect memory.variable(s) == 700
}
