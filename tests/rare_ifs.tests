// Scripts whose short `if` statements were seldom entered in their trials.

import fusevm { Builder, Fault, Fused, Instruction, Label, Trial, Variable }
import ../bench/compiler { compile }
import ../bench/sources
import ./support/model { Outcome, Script, State }
import ./support/runner { memory_with, trial_of }

test "twenty rare discounts save most of their dispatches, and still apply" {
  script = compile(sources.discount())
  (program, codes) = (script.build(), script.array("codes"))
  var trial = Trial.new(program), memory = program.new_memory()
  memory.array(codes) = List.filled_by(1000, code => code)
  expect trial.run(edit memory) == [998_000_000]
  fused = trial.fuse()
  expect fused.dispatches == 115_128 and fused.saved >= 92_124

  memory = program.new_memory()
  memory.array(codes) = [1, 20, 21, 0]
  expect fused.program.run(edit memory) == [3_800_000]
}

const x = Variable(0)
const s = Variable(1)

// `if x > 0 { s = s * 3 / 7 }`, after a trial that entered it in one run of 100.
fn rare_rule() -> Fused {
  var code = Builder.new()
  (_, _, done) = (code.variable(), code.variable(), code.label())
  code.emit([:load(x), :push(0), :greater, :jump_unless(done)])
  code.emit([:load(s), :push(3), :multiply, :push(7), :divide, :store(s)])
  code.place(done)
  code.emit([:load(s)])

  states = List.filled_by(100, run => State { variables: [Int(run == 99), 700] })
  trial_of(code.finish(), states).fuse()
}

test "a rare rule's body is in its site, and rounds toward 0" {
  fused = rare_rule()
  expect fused.dispatches == 606 and fused.saved >= 306

  var memory = memory_with(fused.program, [1, -10])
  expect fused.program.run(edit memory) == [-4]
}

test "a rare rule overflows only if it applies" {
  fused = rare_rule()
  var memory = memory_with(fused.program, [0, 1 << 62])
  expect fused.program.run(edit memory) == [4_611_686_018_427_387_904]

  memory = memory_with(fused.program, [1, 1 << 62])
  expect fused.program.run(edit memory) fails Fault {
    at: 6,
    reason: :overflow,
    calls: [],
    operands: [4_611_686_018_427_387_904, 3],
  }

  expect memory.variable(s) == 1 << 62
}

test "a rare rule uses up a jump only if it doesn't apply" {
  fused = rare_rule()
  var memory = memory_with(fused.program, [1, 700])
  expect fused.program.run(edit memory, max_jumps: 0) == [300]

  memory = memory_with(fused.program, [0, 700])
  expect fused.program.run(edit memory, max_jumps: 0) fails Fault {
    at: 3,
    reason: :too_many_jumps,
    calls: [],
    operands: [0],
  }

  expect memory.variable(s) == 700
}

// A step keeps a division's shift where a jump keeps its operand and its mark as a branch.
test "a rare rule that divides by a large constant has the right answers and faults" {
  var instructions: List<Instruction> = [:load(x), :push(0), :greater, :jump_unless(Label(0))]
  instructions.extend([:load(s), :push(3), :multiply, :push(1_000_000_000_000), :divide, :store(s)])
  states = List.filled_by(100, run => State { variables: [Int(run == 99), 0] })
  fused = runner.try_out(Script { instructions, places: [10] }, states, 1).fuse()
  expect fused.sites.map(site => (site.start, site.end)) == [(0, 10)]
  expect (fused.saved, fused.dispatches) == (306, 506)

  expect runner.run(fused.program, State { variables: [1, -5_000_000_000_001] }, 1)
    == Outcome { ending: :halted([]), state: State { variables: [1, -15] } }

  huge = 4_000_000_000_000_000_000
  (entered, skipped) = (State { variables: [1, huge] }, State { variables: [0, huge] })
  expect runner.run(fused.program, entered, 1).ending
    == :failed(Fault { at: 6, reason: :overflow, operands: [huge, 3] })
  expect runner.run(fused.program, skipped, 1) == Outcome { ending: :halted([]), state: skipped }
  expect runner.run(fused.program, skipped, 0).ending
    == :failed(Fault { at: 3, reason: :too_many_jumps, operands: [0] })
}
