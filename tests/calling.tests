// Runs the scripts of random_calls.tests in every way, beside the plain machine.

import fusevm { Reason, Trial }
import random
import ../core/watching { expect_real_savings }
import ./support/random_calls { calling_sample }
import ./choosing { expect_best_sites }
import ./support/model
import ./support/random_phrases { pick }
import ./support/runner { outcome_in }

test "a script with calls runs, counts, fuses and fuses again as a plain machine would" (
  seed: u32,
) {
  var rng = random.new(seed)
  for _ in 0..10 {
    sample = calling_sample(edit rng, 6)
    (max_jumps, max_stack) =
      (pick(edit rng, [2, 10, 200, 200]), pick(edit rng, [4, 15, 1000, 1000]))
    script = sample.script
    var program = runner.build(script), memory = program.new_memory()

    // The second trial starts from the first one's fused program, and has other work.
    for states in sample.states.chunks(3) {
      var trial = Trial.new(program), counts = List.filled(trial.counts.size, 0)
      for state in states {
        (expected, runs) = model.run(script, state, max_jumps, max_stack)
        for at, count in runs { counts[at] += count }
        expect outcome_in(
          edit memory,
          state,
          (edit used) => trial.run(edit used, max_jumps, max_stack),
        ) == expected
        expect trial.counts.map(count => Int(count)) == counts
        expect outcome_in(
          edit memory,
          state,
          (edit used) => program.run(edit used, max_jumps, max_stack),
        ) == expected
      }

      fused = trial.fuse()
      expect_real_savings(fused, script, states, max_jumps, max_stack)
      program = fused.program
      for state in sample.states {
        (jumps, stack) = (rng.below(100), rng.below(40))
        expect outcome_in(edit memory, state, (edit used) => program.run(edit used, jumps, stack))
          == model.run(script, state, jumps, stack).0
      }
    }
  }
}

test "sites save the most that they can without hiding a routine's start or a return" (seed: u32) {
  var rng = random.new(seed)
  sample = calling_sample(edit rng, 3)
  expect_best_sites(sample.script, runner.try_out(sample.script, sample.states, 100))
}

test "no hot sequence runs on into a routine, or past a call" (seed: u32) {
  var rng = random.new(seed)
  sample = calling_sample(edit rng, 3)
  for sequence in runner.try_out(sample.script, sample.states, 100).hottest_sequences(2) {
    expect sequence.words.cut(' ').0 is not "call" | "leave" | "halt"
  }
}

test "scripts with calls end in every way, and often return from a recursion" {
  var rng = random.new(1), reasons = Set<Reason>(), recursions = 0, inner_halts = 0
  for _ in 0..1000 {
    sample = calling_sample(edit rng, 1)
    (script, state) = (sample.script, sample.states[0])
    (outcome, counts) = model.run(script, state, 200, 100)
    if outcome.ending is :failed(fault) {
      if not fault.calls.is_empty() { reasons.add(fault.reason) }
    } else if counts[script.parts[0].start - 1] == 0 {
      inner_halts += 1
    } else if model.run(script, state, 200, 20).0.ending is :failed(deep) {
      recursions += Int(Set.of(deep.calls).size < deep.calls.size)
    }
  }

  expect reasons.size == Reason.all.size and recursions > 100 and inner_halts > 10
}
