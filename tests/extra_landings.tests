// A place that a jump can land on only rules sites out, so one more can't make `fuse` save more.

import fusevm { Array, Fault, Fused, Instruction, Label, Variable }
import random
import ./support/model { Script, State }
import ./support/random_statements { random_sample }
import ./support/random_phrases { random_script, random_states }
import ./support/runner

// Ends the script with a jump that never runs, and that lands on this position. One that lands on 0
// rules nothing out.
fn fused_with_landing(script: Script, at: Size, states: [State]) -> Fused {
  landed = Script {
    ..script,
    instructions: script.instructions + [Instruction.halt, :jump(Label(script.places.size))],
    places: script.places + [at],
  }

  runner.try_out(landed, states, 10).fuse()
}

// Returns the positions at which one more landing makes the script save more.
pub fn helpful_landings(script: Script, states: [State]) -> List<Size> {
  saved =
    List.filled_by(script.instructions.size + 1, at => fused_with_landing(script, at, states).saved)

  List.filled_by(saved.size, at => Size(at)).filter(at => saved[at] > saved[0])
}

test "one more landing never makes a random script save more" (seed: u32) {
  var rng = random.new(seed)
  script = random_script(edit rng, rng.below(12))
  expect helpful_landings(script, random_states(edit rng, 3)) == []

  sample = random_sample(edit rng, 1 + rng.below(3), 3)
  expect helpful_landings(sample.script, sample.states) == []
}

fn split_and_whole(script: Script, at: Size, state: State) -> (Fused, Fused) {
  (fused_with_landing(script, at, [state]), fused_with_landing(script, 0, [state]))
}

const i = Variable(0)
const j = Variable(1)
const w = Variable(2)
const v = Variable(3)
const xs = Array(0)
const ys = Array(1)

fn script_of(instructions: List<Instruction>, places: List<Size> = []) -> Script {
  Script { instructions, places, variable_count: 4 }
}

// j is 1 and w is 2.
const variables: List<Int> = [0, 1, 2, 0]

const two_items: List<Instruction> = [:load(i), :get(xs), :load(j), :get(xs)]

test "a difference of two items saves as much without a landing on its subtract" {
  script = script_of(two_items + [Instruction.subtract, :load(w), :multiply, :store(v)])
  state = State { variables, arrays: [[10, 3]] }
  (split, whole) = split_and_whole(script, 4, state)
  expect split.dispatches == 9 and split.saved >= 6
  expect whole.dispatches == 9 and whole.saved >= split.saved

  for program in [split.program, whole.program] {
    expect runner.run(program, state, 0).state.variables[Int(v)] == 14
    expect runner.run(program, State { variables, arrays: [[Int.min_value(), 3]] }, 0).ending
      == :failed(Fault { at: 4, reason: :overflow, operands: [Int.min_value(), 3] })
  }
}

test "a loop over differences takes four dispatches a pass" {
  (top, done) = (Label(0), Label(1))
  var instructions: List<Instruction> = [:load(i), :size(xs), :less, :jump_unless(done)]
  instructions.extend([:load(i), :get(xs), :load(i), :get(ys), :subtract, :load(w), :multiply])
  instructions.extend([:load(v), :add, :store(v), :load(i), :push(1), :add, :store(i), :jump(top)])
  script = script_of(instructions, [0, instructions.size])
  state = State { variables, arrays: [List.filled(1000, 10), List.filled(1000, 3)] }

  fused = runner.try_out(script, [state], 1001).fuse()
  expect fused.dispatches == 19_005 and fused.saved >= 15_003
  for program in [runner.build(script), fused.program] {
    expect runner.run(program, state, 1001).state.variables[Int(v)] == 14_000
  }
}

test "two sets save as much without a landing on the first" {
  script =
    script_of(two_items + [Instruction.load(w), :add, :set(ys), :load(j), :push(7), :set(ys)])
  state = State { variables, arrays: [[0, 3], [0, 0]] }
  (split, whole) = split_and_whole(script, 6, state)
  expect split.dispatches == 11 and split.saved >= 8
  expect whole.dispatches == 11 and whole.saved >= split.saved

  for program in [split.program, whole.program] {
    expect runner.run(program, state, 0).state.arrays[Int(ys)] == [5, 7]
  }
}

test "an if saves as much without a landing between its comparison and its jump" {
  // The body is `v = v - xs[i] * w` or `v = v + xs[i] / 7`.
  change: List<Instruction> = each([:load(w), :multiply, :subtract], [:push(7), :divide, :add])
  condition: List<Instruction> = [:load(i), :load(j), :less, :jump_unless(Label(0))]
  body = [Instruction.load(v), :load(i), :get(xs)] + change + [Instruction.store(v)]
  script = script_of(condition + body, [11])
  (split, whole) = split_and_whole(script, 3, State { variables, arrays: [[70]] })
  expect split.dispatches == 12 and split.saved >= 9
  expect whole.dispatches == 12 and whole.saved >= split.saved
}
