import random
import ../tests/support/model
import ../tests/support/random_phrases { random_script, random_states }
import ../tests/support/runner
import ./builder { Builder }
import ./watching { expect_real_savings }

test "a fused program does what the original does, on work that the trial never saw" (seed: u32) {
  var rng = random.new(seed)
  for _ in 0..20 {
    script = random_script(edit rng, rng.below(16))
    fused = runner.try_out(script, random_states(edit rng, 3), 30).fuse()
    for state in random_states(edit rng, 6) {
      max_jumps = rng.below(30)
      expect runner.run(fused.program, state, max_jumps) == model.run(script, state, max_jumps).0
    }
  }
}

test "the savings are the dispatches that really go away" (seed: u32) {
  var rng = random.new(seed)
  for _ in 0..10 {
    script = random_script(edit rng, rng.below(16))
    states = random_states(edit rng, 3)
    fused = runner.try_out(script, states, 30).fuse()
    expect_real_savings(fused, script, states, 30)
  }
}

test "a trial with no runs fuses nothing" {
  var rng = random.new(1)
  fused = runner.try_out(random_script(edit rng, 10), [], 0).fuse()
  expect fused.sites == [] and fused.dispatches == 0 and fused.saved == 0
}

test "a fused program can be tried again, and is then fused for the new work alone" {
  var builder = Builder()
  (x, other) = (builder.variable(), builder.label())
  builder.emit([:load(x), :jump_if(other), :push(1), :store(x), :halt])
  builder.place(other)
  builder.emit([:push(2), :store(x)])

  var program = builder.finish(), memory = program.new_memory()
  for starts in [[0, 2], [0, 5]] {
    var trial = Trial(program)
    _ = trial.run(edit memory)
    fused = trial.fuse()
    expect fused.sites.map(site => site.start) == starts
    expect (fused.dispatches, fused.saved) == (5, 2)
    program = fused.program
  }
}

test "a fault in either half of a fused instruction names its own original" {
  var builder = Builder()
  (a, b, c) = (builder.variable(), builder.variable(), builder.variable())
  builder.emit([:load(a), :load(b), :multiply, :load(c), :add, :store(a)])
  program = builder.finish()

  var trial = Trial(program), memory = program.new_memory()
  _ = trial.run(edit memory)
  fused = trial.fuse()
  expect fused.sites == [Site { fusion: :multiply_add, start: 0, end: 6, saved: 5 }]

  memory.variable(a) = Int.max_value()
  memory.variable(b) = 2
  memory.variable(c) = 1
  expect fused.program.run(edit memory) fails Fault {
    at: 2,
    reason: :overflow,
    calls: [],
    operands: [9_223_372_036_854_775_807, 2],
  }

  memory.variable(b) = 1
  expect fused.program.run(edit memory) fails Fault {
    at: 4,
    reason: :overflow,
    calls: [],
    operands: [9_223_372_036_854_775_807, 1],
  }

  expect memory.variable(a) == Int.max_value()
}

test "a loop's step and test are one dispatch, which has stored the step if its jump fails" {
  var builder = Builder()
  (i, top) = (builder.variable(), builder.label())
  builder.place(top)
  builder.emit([:load(i), :push(1), :add, :store(i), :load(i), :push(10), :less, :jump_if(top)])
  program = builder.finish()

  var trial = Trial(program), memory = program.new_memory()
  _ = trial.run(edit memory)
  fused = trial.fuse()
  expect fused.sites == [Site { fusion: :step_branch, start: 0, end: 8, saved: 70 }]

  memory.variable(i) = 0
  expect fused.program.run(edit memory, max_jumps: 4) fails Fault {
    at: 7,
    reason: :too_many_jumps,
    calls: [],
    operands: [1],
  }

  expect memory.variable(i) == 5
}

test "a short if is one dispatch, and the steps that it jumps over can't fail" {
  var builder = Builder()
  (i, total, items, end) =
    (builder.variable(), builder.variable(), builder.array(), builder.label())
  builder.emit([:load(i), :size(items), :less, :jump_unless(end)])
  builder.emit([:load(total), :load(i), :get(items), :add, :store(total)])
  builder.place(end)
  program = builder.finish()

  var trial = Trial(program), memory = program.new_memory()
  memory.array(items) = [Int.max_value()]
  _ = trial.run(edit memory)
  fused = trial.fuse()
  expect fused.sites == [Site { fusion: :add_item, start: 0, end: 9, saved: 8 }]
  expect fused.program.run(edit memory) fails Fault {
    at: 7,
    reason: :overflow,
    calls: [],
    operands: [9_223_372_036_854_775_807, 9_223_372_036_854_775_807],
  }

  memory.variable(i) = 1
  expect fused.program.run(edit memory, max_jumps: 1) == []
  expect fused.program.run(edit memory, max_jumps: 0) fails Fault {
    at: 3,
    reason: :too_many_jumps,
    calls: [],
    operands: [0],
  }

  expect memory.variable(total) == Int.max_value()
}

test "a trial runs fused from its first run, and still counts each instruction" {
  var builder = Builder()
  x = builder.variable()
  builder.emit([:load(x), :push(3), :multiply, :push(1), :add, :store(x)])
  program = builder.finish()

  var trial = Trial(program), memory = program.new_memory()
  _ = trial.run(edit memory)
  expect trial.runner.code.steps[0].opcode == :mul_add and trial.counts == [1, 1, 1, 1, 1, 1, 1]
}
