import fusevm { Reason, Trial }
import random
import ./support/model
import ./support/random_phrases { random_script, random_state, random_states }
import ./support/runner

test "the machine does what a plain stack machine does" (seed: u32) {
  var rng = random.new(seed)
  for _ in 0..20 {
    script = random_script(edit rng, rng.below(16))
    (state, max_jumps) = (random_state(edit rng), rng.below(30))
    (expected, _) = model.run(script, state, max_jumps)
    expect runner.run(runner.build(script), state, max_jumps) == expected
  }
}

test "one memory serves many runs, fused or not, while the host resizes its arrays" (seed: u32) {
  var rng = random.new(seed)
  script = random_script(edit rng, rng.below(16))
  var program = runner.build(script)
  var trial = Trial.new(program), memory = program.new_memory()
  for state in random_states(edit rng, 8) {
    (expected, _) = model.run(script, state, 30)
    expect runner.outcome_in(edit memory, state, (edit used) => program.run(edit used, 30))
      == expected
    expect runner.outcome_in(edit memory, state, (edit used) => trial.run(edit used, 30))
      == expected
    program = trial.fuse().program
  }
}

test "random scripts end in every way, and often by halting" {
  var rng = random.new(1), reasons = Set<Reason>(), halts = 0
  for _ in 0..1000 {
    script = random_script(edit rng, rng.below(16))
    match model.run(script, random_state(edit rng), 30).0.ending {
      :halted(_) => halts += 1
      :failed(fault) => reasons.add(fault.reason)
    }
  }

  // These scripts have no calls.
  expect reasons == Set.of(Reason.all.filter(reason => reason != :out_of_stack)) and halts > 400
}

// Scrambles a random script, so that its stack may run dry, grow in a loop or differ by path.
test "a broken script is refused, or else runs and fuses as a plain stack machine would" (
  seed: u32,
) {
  var rng = random.new(seed)
  for _ in 0..20 {
    var script = random_script(edit rng, 1 + rng.below(6))
    size = script.instructions.size
    script.instructions.swap(rng.below(size), rng.below(size))
    for edit place in script.places { place = rng.below(size + 1) }
    _ = runner.build(script) catch error {
      expect error.mistake is :stack_underflow | :uneven_stack
      continue
    }

    states = random_states(edit rng, 2)
    fused = runner.try_out(script, states, 30).fuse()
    for state in states {
      expect runner.run(fused.program, state, 30) == model.run(script, state, 30).0
    }
  }
}
