// Runs each kind of random script beside the plain machine, and checks that they're varied enough.

import fusevm { Memory, Program, Reason, Trial }
import random { Rng }
import ../core/opcode { Opcode }
import ../core/watching { expect_real_savings, watch }
import ./support/model { Outcome, State }
import ./support/random_calls { calling_sample }
import ./support/random_phrases { pick, random_script, random_state, random_states }
import ./support/random_statements { Sample, random_sample }
import ./support/runner { outcome_in, outcome_of }

test "the machine does what a plain stack machine does" (seed: u32) {
  var rng = random.new(seed)
  for _ in 0..20 {
    script = random_script(edit rng, rng.below(16))
    (state, max_jumps) = (random_state(edit rng), rng.below(30))
    (expected, _) = model.run(script, state, max_jumps)
    expect runner.run(runner.build(script), state, max_jumps) == expected
  }
}

test "one memory serves many runs, fused or not, while the host resizes its arrays" (seed: u32) {
  var rng = random.new(seed)
  script = random_script(edit rng, rng.below(16))
  var program = runner.build(script)
  var trial = Trial.new(program), memory = program.new_memory()
  for state in random_states(edit rng, 8) {
    (expected, _) = model.run(script, state, 30)
    expect outcome_in(edit memory, state, (edit used) => program.run(edit used, 30)) == expected
    expect outcome_in(edit memory, state, (edit used) => trial.run(edit used, 30)) == expected
    program = trial.fuse().program
  }
}

test "random scripts end in every way, and often by halting" {
  var rng = random.new(1), reasons = Set<Reason>(), halts = 0
  for _ in 0..1000 {
    script = random_script(edit rng, rng.below(16))
    match model.run(script, random_state(edit rng), 30).0.ending {
      :halted(_) => halts += 1
      :failed(fault) => reasons.add(fault.reason)
    }
  }

  // These scripts have no calls.
  expect reasons == Set.of(Reason.all.filter(reason => reason != :out_of_stack)) and halts > 400
}

// Scrambles a random script, so that its stack may run dry, grow in a loop or differ by path.
test "a broken script is refused, or else runs and fuses as a plain stack machine would" (
  seed: u32,
) {
  var rng = random.new(seed)
  for _ in 0..20 {
    var script = random_script(edit rng, 1 + rng.below(6))
    size = script.instructions.size
    script.instructions.swap(rng.below(size), rng.below(size))
    for edit place in script.places { place = rng.below(size + 1) }
    _ = runner.build(script) catch error {
      expect error.mistake is :stack_underflow | :uneven_stack
      continue
    }

    states = random_states(edit rng, 2)
    fused = runner.try_out(script, states, 30).fuse()
    for state in states {
      expect runner.run(fused.program, state, 30) == model.run(script, state, 30).0
    }
  }
}

// Runs the sample unfused and on trial within these limits, and then fused within random ones,
// which allow fewer jumps than `jump_bound`.
fn expect_as_model(
  edit rng: Rng,
  sample: Sample,
  max_jumps: Size,
  max_stack: Size,
  jump_bound: Size,
) {
  script = sample.script
  var program = runner.build(script), memory = program.new_memory()

  // The second trial starts from the first one's fused program, and has other work.
  for states in sample.states.chunks(3) {
    var trial = Trial.new(program), counts = List.filled(trial.counts.size, 0)
    for state in states {
      (expected, runs) = model.run(script, state, max_jumps, max_stack)
      for at, count in runs { counts[at] += count }
      tried =
        outcome_in(edit memory, state, (edit used) => trial.run(edit used, max_jumps, max_stack))
      expect tried == expected and trial.counts.map(count => Int(count)) == counts
      expect run_twice(program, edit memory, state, max_jumps, max_stack) == expected
    }

    fused = trial.fuse()
    expect_real_savings(fused, script, states, max_jumps, max_stack)
    program = fused.program
    for state in sample.states {
      (jumps, stack) = (rng.below(jump_bound), rng.below(40))
      expect run_twice(program, edit memory, state, jumps, stack)
        == model.run(script, state, jumps, stack).0
    }
  }
}

// Returns a run's outcome, which has to be the same in this memory as in a new one.
fn run_twice(
  program: Program,
  edit memory: Memory,
  state: State,
  jumps: Size,
  stack: Size,
) -> Outcome {
  outcome = outcome_in(edit memory, state, (edit used) => program.run(edit used, jumps, stack))
  expect outcome_of(program, state, (edit fresh) => program.run(edit fresh, jumps, stack))
    == outcome
  outcome
}

test "a structured script runs, counts, fuses and fuses again as a plain machine would" (
  seed: u32,
) {
  var rng = random.new(seed)
  for _ in 0..10 {
    sample = random_sample(edit rng, 1 + rng.below(8), 6)
    max_jumps = pick(edit rng, [0, 1, 3, 10, 100, 100])
    expect_as_model(edit rng, sample, max_jumps, max_stack: 1_000_000, jump_bound: 60)
  }
}

test "structured scripts end in every way, and often run short ifs and loops that are fused" {
  var rng = random.new(1), reasons = Set<Reason>(), used = Set<Opcode>()
  var halts = 0, short_ifs = 0, loop_ends = 0
  for _ in 0..1000 {
    sample = random_sample(edit rng, 1 + rng.below(8), 1)
    fused = runner.try_out(sample.script, sample.states, 100).fuse()
    (outcome, dispatches) = watch(fused.program, sample.states[0], 100)
    match outcome.ending {
      :halted(_) => halts += 1
      :failed(fault) => reasons.add(fault.reason)
    }

    ran = dispatches.filter(((_, runs)) => runs > 0).map(((opcode, _)) => opcode)
    used.extend(ran)
    short_ifs += Int(ran.any(opcode => opcode.name.contains("when")))
    loop_ends += Int(ran.any(opcode => opcode.name.ends_with("_again")))
  }

  // These scripts have no calls.
  expect reasons == Set.of(Reason.all.filter(reason => reason != :out_of_stack)) and halts > 300
  expect short_ifs > 120 and loop_ends > 180 and used.size > 150
}

test "a script with calls runs, counts, fuses and fuses again as a plain machine would" (
  seed: u32,
) {
  var rng = random.new(seed)
  for _ in 0..10 {
    sample = calling_sample(edit rng, 6)
    max_jumps = pick(edit rng, [2, 10, 200, 200])
    max_stack = pick(edit rng, [4, 15, 1000, 1000])
    expect_as_model(edit rng, sample, max_jumps, max_stack, jump_bound: 100)
  }
}

test "scripts with calls end in every way, and often return from a recursion" {
  var rng = random.new(1), reasons = Set<Reason>(), recursions = 0, inner_halts = 0
  for _ in 0..1000 {
    sample = calling_sample(edit rng, 1)
    (script, state) = (sample.script, sample.states[0])
    (outcome, counts) = model.run(script, state, 200, 100)
    if outcome.ending is :failed(fault) {
      if not fault.calls.is_empty() { reasons.add(fault.reason) }
    } else if counts[script.parts[0].start - 1] == 0 {
      inner_halts += 1
    } else if model.run(script, state, 200, 20).0.ending is :failed(deep) {
      recursions += Int(Set.of(deep.calls).size < deep.calls.size)
    }
  }

  expect reasons.size == Reason.all.size and recursions > 100 and inner_halts > 10
}
