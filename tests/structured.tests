// Runs the scripts of random_statements.tests in every way, beside the plain machine.

import fusevm { Reason, Trial }
import random
import ../core/opcode { Opcode }
import ../core/watching { expect_real_savings, watch }
import ./support/model
import ./support/random_statements { random_sample }
import ./support/random_phrases { pick }
import ./support/runner

test "a structured script runs, counts, fuses and fuses again as a plain machine would" (
  seed: u32,
) {
  var rng = random.new(seed)
  for _ in 0..10 {
    sample = random_sample(edit rng, 1 + rng.below(8), 6)
    (script, max_jumps) = (sample.script, pick(edit rng, [0, 1, 3, 10, 100, 100]))
    var program = runner.build(script)

    // The second trial starts from the first one's fused program, and has other work.
    for states in sample.states.chunks(3) {
      var trial = Trial.new(program), counts = List.filled(trial.counts.size, 0)
      for state in states {
        (expected, runs) = model.run(script, state, max_jumps)
        for at, count in runs { counts[at] += count }
        tried =
          runner.outcome_of(program, state, (edit memory) => trial.run(edit memory, max_jumps))
        expect tried == expected and trial.counts.map(count => Int(count)) == counts
        expect runner.run(program, state, max_jumps) == expected
      }

      fused = trial.fuse()
      expect_real_savings(fused, script, states, max_jumps)
      program = fused.program
      for state in sample.states {
        limit = rng.below(60)
        expect runner.run(program, state, limit) == model.run(script, state, limit).0
      }
    }
  }
}

test "structured scripts end in every way, and often run short ifs and loops that are fused" {
  var rng = random.new(1), reasons = Set<Reason>(), used = Set<Opcode>()
  var halts = 0, short_ifs = 0, loop_ends = 0
  for _ in 0..1000 {
    sample = random_sample(edit rng, 1 + rng.below(8), 1)
    fused = runner.try_out(sample.script, sample.states, 100).fuse()
    (outcome, dispatches) = watch(fused.program, sample.states[0], 100)
    match outcome.ending {
      :halted(_) => halts += 1
      :failed(fault) => reasons.add(fault.reason)
    }

    ran = dispatches.filter(((_, runs)) => runs > 0).map(((opcode, _)) => opcode)
    used.extend(ran)
    short_ifs += Int(ran.any(opcode => opcode.name.contains("when")))
    loop_ends += Int(ran.any(opcode => opcode.name.ends_with("_again")))
  }

  // These scripts have no calls.
  expect reasons == Set.of(Reason.all.filter(reason => reason != :out_of_stack)) and halts > 300
  expect short_ifs > 120 and loop_ends > 180 and used.size > 150
}
