// Locals, which run and fuse as variables do.

import fusevm { Builder, Local, Trial }
import random
import ./support/model { Script, State }
import ./support/random_statements { random_sample }
import ./support/runner

test "a local starts at 0 on each run, and isn't in memory" {
  var code = Builder.new()
  n = code.local()
  code.emit([:load_local(n), :push(5), :add, :store_local(n), :load_local(n)])
  program = code.finish()

  var memory = program.new_memory()
  for _ in 0..2 { expect program.run(edit memory) == [5] }
  expect memory == program.new_memory()
}

// Has a local in place of each variable.
fn on_locals(script: Script) -> Script {
  var moved = Script { ..script, local_count: script.variable_count }
  for edit instruction in moved.instructions {
    if instruction is :load(variable) { instruction = :load_local(Local(Int(variable))) }
    if instruction is :store(variable) { instruction = :store_local(Local(Int(variable))) }
  }

  moved
}

test "locals run and fuse as variables do" (seed: u32) {
  var rng = random.new(seed)
  for _ in 0..10 {
    sample = random_sample(edit rng, 1 + rng.below(8), 3)
    states = sample.states.map(state => State { ..state, variables: state.variables.map(_ => 0) })
    script = on_locals(sample.script)
    fused = runner.try_out(script, states, 100).fuse()
    expect fused.sites == runner.try_out(sample.script, states, 100).fuse().sites

    var again = Trial.new(fused.program)
    for state in states {
      (expected, _) = model.run(script, state, 100)
      expect runner.run(runner.build(script), state, 100) == expected
      expect runner.run(fused.program, state, 100) == expected
      expect runner.outcome_of(fused.program, state, (edit memory) => again.run(edit memory, 100))
        == expected
    }
  }
}
