// Counts the dispatches that a program really takes, without a trial's tally.

import ../tests/support/model { Outcome, Script, State }
import ../tests/support/runner
import ./machine
import ./matching { pattern }
import ./opcode { Opcode }
import ./program { Program, default_max_stack }
import ./trial { Fused }

const step_counts = Opcode.all.map(opcode => pattern(opcode).size)

// Runs a program as Program.run does, and returns the opcode and the runs of each of its
// dispatches.
pub fn watch(
  program: Program,
  state: State,
  max_jumps: Size,
  max_stack: Size = default_max_stack,
) -> (Outcome, List<(Opcode, Int)>) {
  code = program.executable.code
  var counts = List.filled(code.steps.size, 0)
  outcome = runner.outcome_of(program, state, (edit memory) => {
    program.executable.run_with(edit memory, max_stack, (edit cells, edit arrays, edit calls) => {
      machine.run_counting(code, edit cells, edit arrays, edit calls, max_jumps, edit counts)
    })
  })

  var dispatches = List<(Opcode, Int)>(), step = 0
  while step < counts.size {
    opcode = code.steps[step].opcode
    dispatches.push((opcode, counts[step]))
    step += step_counts[Int(opcode)]
  }

  (outcome, dispatches)
}

// The script was fused after a trial on these states. This does that work again.
pub fn expect_real_savings(
  fused: Fused,
  script: Script,
  states: [State],
  max_jumps: Size,
  max_stack: Size = default_max_stack,
) {
  var before = 0, after = 0
  for state in states {
    (expected, counts) = model.run(script, state, max_jumps, max_stack)
    (outcome, dispatches) = watch(fused.program, state, max_jumps, max_stack)
    expect outcome == expected
    before += counts.sum()
    after += dispatches.sum(((_, runs)) => runs)
  }

  expect (fused.dispatches, fused.saved) == (before, before - after)
}
