// What a trial counts: each instruction's runs, their sum, and the hottest sequences.

import fusevm { Builder, Fault, Instruction, Label, Program, Sequence, Trial, Variable }
import random
import ./support/model { Script, State }
import ./support/random_calls { calling_sample }
import ./support/random_phrases { random_script, random_state, random_states }
import ./support/runner { memory_with }

fn count_down_from_3() -> Program {
  var builder = Builder.new()
  top = builder.label()
  builder.emit([:push(4), :push(1), :subtract])
  builder.place(top)
  builder.emit([:push(1), :subtract, :dup, :jump_if(top), :halt, :push(9)])
  builder.finish()
}

test "a trial adds up its runs, including one that fails" {
  program = count_down_from_3()
  var trial = Trial.new(program), memory = program.new_memory()
  expect trial.run(edit memory) == [0]
  expect trial.counts == [1, 1, 1, 3, 3, 3, 3, 1, 0, 0]

  expect trial.run(edit memory, max_jumps: 0) fails Fault {
    at: 6,
    reason: :too_many_jumps,
    calls: [],
    operands: [2],
  }

  expect trial.counts == [2, 2, 2, 4, 4, 4, 4, 1, 0, 0]
  expect trial.dispatches() == 23
}

test "the hottest sequences come first, and none spans the top of the loop" {
  program = count_down_from_3()
  var trial = Trial.new(program), memory = program.new_memory()
  expect trial.hottest_sequences(2) == []

  _ = trial.run(edit memory)
  expect trial.hottest_sequences(2) == [
    Sequence { words: "push subtract", runs: 4 },
    Sequence { words: "subtract dup", runs: 3 },
    Sequence { words: "dup jump_if", runs: 3 },
    Sequence { words: "push push", runs: 1 },
    Sequence { words: "jump_if halt", runs: 1 },
  ]
  expect trial.hottest_sequences(100) == []
}

test "the hottest sequences of a routine stay inside it" {
  var code = Builder.new()
  square = code.routine(1, 1)
  code.emit([:push(3), :call(square), :call(square)])
  code.begin(square)
  n = code.local()
  code.emit([:store_local(n), :load_local(n), :load_local(n), :multiply])
  program = code.finish()

  var trial = Trial.new(program), memory = program.new_memory()
  expect trial.run(edit memory) == [81]
  expect trial.hottest_sequences(2) == [
    Sequence { words: "store_local load_local", runs: 2 },
    Sequence { words: "load_local load_local", runs: 2 },
    Sequence { words: "load_local multiply", runs: 2 },
    Sequence { words: "multiply leave", runs: 2 },
    Sequence { words: "push call", runs: 1 },
  ]
  expect trial.hottest_sequences(5).map(sequence => sequence.runs) == [2]
  expect trial.hottest_sequences(6) == []
}

const x = Variable(0)
const y = Variable(1)

test "a trial goes on counting after it's fused, and after faults" {
  var instructions: List<Instruction> = [:load(x), :jump_unless(Label(0))]
  instructions.extend([:load(y), :push(1), :add, :store(y)])
  instructions.extend([:push(100), :load(y), :divide, :store(x)])
  program = runner.build(Script { instructions, places: [6] })
  var trial = Trial.new(program), memory = memory_with(program, [1, 0])
  expect trial.run(edit memory) == []
  early = trial.fuse()
  expect (early.saved, early.dispatches) == (8, 11)

  memory = memory_with(program, [0, 0])
  expect trial.run(edit memory) fails Fault { at: 8, reason: :division_by_zero, .. }
  memory = memory_with(program, [1, Int.max_value()])
  expect trial.run(edit memory) fails Fault { at: 4, reason: :overflow, .. }
  memory = memory_with(program, [0, 5])
  expect trial.run(edit memory) == [] and memory.variable(x) == 20

  late = trial.fuse()
  expect trial.counts == [4, 4, 2, 2, 2, 1, 3, 3, 3, 2, 2]
  expect (late.saved, late.dispatches) == (19, 28)
  expect late.sites.map(site => (site.start, site.end)) == [(0, 6), (6, 10)]
}

test "an operation that always failed is fused with its store, and nothing after that" {
  instructions: List<Instruction> = [:push(100), :load(x), :divide, :store(y), :load(y), :store(x)]
  program = runner.build(Script { instructions, places: [] })
  var trial = Trial.new(program), memory = program.new_memory()
  expect trial.run(edit memory) fails Fault { at: 2, reason: :division_by_zero, .. }

  fused = trial.fuse()
  expect fused.sites.map(site => (site.start, site.end)) == [(0, 4)]
  expect (fused.saved, fused.dispatches) == (2, 3)
  expect runner.run(fused.program, State { variables: [7, 0] }, 0).state.variables == [14, 14]
}

test "a trial runs and counts what a plain stack machine does" (seed: u32) {
  var rng = random.new(seed)
  script = random_script(edit rng, rng.below(16))
  (program, state) = (runner.build(script), random_state(edit rng))
  var trial = Trial.new(program)
  outcome = runner.outcome_of(program, state, (edit memory) => trial.run(edit memory, 30))
  expect (outcome, trial.counts.map(count => Int(count))) == model.run(script, state, 30)
}

// How a trial brings its counts up to date depends on how long its runs are, and if any has failed.
test "a trial's counts are right after each of many runs" (seed: u32) {
  var rng = random.new(seed)
  for _ in 0..10 {
    script = random_script(edit rng, rng.below(24))
    program = runner.build(script)
    var trial = Trial.new(program), expected = List.filled(trial.counts.size, 0)
    for state in random_states(edit rng, 8) {
      _ = runner.outcome_of(program, state, (edit memory) => trial.run(edit memory, 30))
      for at, count in model.run(script, state, 30).1 { expected[at] += count }
      expect trial.counts.map(count => Int(count)) == expected
      expect trial.dispatches() == expected.sum()
    }
  }
}

// A sequence that no jump lands inside has run as often as the rarest of its instructions.
test "the hottest sequences are those that a plain stack machine ran" (seed: u32) {
  var rng = random.new(seed), expected = Map<Text, Int>()
  script = random_script(edit rng, rng.below(24))
  (state, size) = (random_state(edit rng), 1 + rng.below(5))
  (_, counts) = model.run(script, state, 30)
  words = script.instructions.map(instruction => instruction.word) + ["halt"]
  for end in size..=words.size {
    runs = counts[end - size..end].min() else 0
    if runs > 0 and not script.places.any(place => end - size < place < end) {
      expected.get_or_insert(words[end - size..end].join(" "), 0) += runs
    }
  }

  found = runner.try_out(script, [state], 30).hottest_sequences(size)
  expect Map.of(found, sequence => (sequence.words, sequence.runs)) == expected
  expect found.size == expected.size and found.map(sequence => -sequence.runs).is_sorted()
}

test "no hot sequence runs on into a routine, or past a call" (seed: u32) {
  var rng = random.new(seed)
  sample = calling_sample(edit rng, 3)
  for sequence in runner.try_out(sample.script, sample.states, 100).hottest_sequences(2) {
    expect sequence.words.cut(' ').0 is not "call" | "leave" | "halt"
  }
}
