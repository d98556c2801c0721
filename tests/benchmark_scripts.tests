// Runs the benchmark's scripts, which are what a real host would build, beside the plain machine.

import fusevm { Instruction }
import random { Rng }
import ../bench/compiler { compile }
import ../bench/sources { Loop, field_count, field_limit }
import ../core/watching { expect_real_savings }
import ./support/model { Script, State }
import ./support/runner

fn flattened(compiled: compiler.Script) -> Script {
  var instructions = List<Instruction>(), places = List<Size>.filled(compiled.label_count, 0)
  for call in compiled.calls {
    match call {
      :emit(more) => instructions.extend(more)
      :place(label) => places[Int(label)] = instructions.size
    }
  }

  Script {
    instructions,
    places,
    variable_count: compiled.variables.size,
    array_count: compiled.arrays.size,
  }
}

// Tries a script on a state, and runs its fused program on the same one. Both are stopped early
// too.
fn expect_as_model(compiled: compiler.Script, state: State, edit rng: Rng) {
  script = flattened(compiled)
  program = compiled.build()
  for max_jumps in [100_000, rng.below(40)] {
    (expected, counts) = model.run(script, state, max_jumps)
    expect max_jumps < 40 or expected.ending is :halted(_)

    var trial = fusevm.Trial.new(program)
    tried = runner.outcome_of(program, state, (edit memory) => trial.run(edit memory, max_jumps))
    expect tried == expected and trial.counts.map(count => Int(count)) == counts
    fused = trial.fuse()
    expect runner.run(fused.program, state, max_jumps) == expected
    expect_real_savings(fused, script, [state], max_jumps)
  }
}

fn state_for(compiled: compiler.Script, items: Size, limit: Size, edit rng: Rng) -> State {
  State {
    variables: List.filled(compiled.variables.size, 0),
    arrays: List.filled_by(compiled.arrays.size, _ => List.filled_by(items, _ => rng.below(limit))),
  }
}

test "each loop script does what a plain stack machine does" (seed: u32) {
  kind = each(Loop.all)
  compiled = compile(kind.source())
  var rng = random.new(seed)
  var state = state_for(compiled, 60, min(kind.limit, 60), edit rng)
  for (name, value) in [("n", 7), ("rounds", 2)] {
    if compiled.variables.get(name) is some(variable) { state.variables[Int(variable)] = value }
  }

  expect_as_model(compiled, state, edit rng)
}

test "scoring and mixed scripts do what a plain stack machine does" (seed: u32) {
  var rng = random.new(seed)
  for source in [sources.scoring(edit rng, 20), sources.mixed(edit rng, 30)] {
    compiled = compile(source)
    state = state_for(compiled, field_count, field_limit, edit rng)
    expect_as_model(compiled, state, edit rng)
  }
}

test "a trial's counts stay right when short runs and long ones take turns" (seed: u32) {
  var rng = random.new(seed)
  compiled = compile("if f[0] < 50 \{ return 0 \} " + sources.scoring(edit rng, 30))
  (script, program) = (flattened(compiled), compiled.build())
  var trial = fusevm.Trial.new(program), expected = List.filled(trial.counts.size, 0)
  for _ in 0..12 {
    state = state_for(compiled, field_count, field_limit, edit rng)
    _ = runner.outcome_of(program, state, (edit memory) => trial.run(edit memory))
    for at, count in model.run(script, state, 1000).1 { expected[at] += count }
    expect trial.counts.map(count => Int(count)) == expected
  }
}
