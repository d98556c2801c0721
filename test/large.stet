// Builds, tries, fuses and runs programs of a million instructions.

import fusevm { Builder, Program, Trial }
import ../bench/workloads

data Wrong { what: Text }

fn main() {
  check("many labels and constants", workloads.long_program(100_000).program)
  check("a deep stack", deep_stack(500_000))
}

fn deep_stack(depth: Size) -> Program {
  var code = Builder.new()
  for n in 0..=depth { code.emit([:push(n % 2)]) }
  for _ in 0..depth / 2 { code.emit([:multiply, :add]) }
  code.finish()
}

fn check(name: Str, program: Program) {
  var trial = Trial.new(program), expected = program.new_memory(), actual = program.new_memory()
  stack = trial.run(edit expected)
  fused = trial.fuse()
  if fused.program.run(edit actual) != stack or actual != expected {
    fail Wrong { what: "{name}: the results differ" }
  }

  if fused.saved < 250_000 { fail Wrong { what: "{name}: only {fused.saved} were saved" } }
  if trial.hottest_sequences(4).is_empty() { fail Wrong { what: "{name}: no sequence ran" } }
}
