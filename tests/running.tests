import fusevm { Reason }
import random
import ./model
import ./scripts

test "the machine does what a plain stack machine does" (seed: u32) {
  var rng = random.new(seed)
  for _ in 0..20 {
    script = scripts.random_script(edit rng, rng.below(16))
    (state, max_jumps) = (scripts.random_state(edit rng), rng.below(30))
    (expected, _) = model.run(script, state, max_jumps)
    expect scripts.run(scripts.build(script), state, max_jumps) == expected
  }
}

test "random scripts end in every way, and often by halting" {
  var rng = random.new(1), reasons = Set<Reason>(), halts = 0
  for _ in 0..1000 {
    script = scripts.random_script(edit rng, rng.below(16))
    match model.run(script, scripts.random_state(edit rng), 30).0.ending {
      :halted(_) => halts += 1
      :failed(fault) => reasons.add(fault.reason)
    }
  }

  expect reasons.size == Reason.all.size and halts > 400
}
