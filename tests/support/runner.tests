// Builds scripts, fills memories and runs programs on the real machine. An Outcome reports a run as
// the model would.

import fusevm { Array, Builder, Memory, Program, Routine, Trial, Variable }
import ../../core/program { no_jump_limit }
import ./model { Ending, Outcome, Script, State }

pub fn build(script: Script) -> Program {
  var builder = Builder.new()
  for _ in 0..script.variable_count { _ = builder.variable() }
  for _ in 0..script.array_count { _ = builder.array() }
  for _ in 0..script.local_count { _ = builder.local() }
  for index in 0..script.parts.size {
    part = script.part_of(Routine(index))
    _ = builder.routine(part.takes, part.gives)
  }

  labels = script.places.map(_ => builder.label())
  for at in 0..=script.instructions.size {
    for index, place in script.places {
      if place == at { builder.place(labels[index]) }
    }

    if script.parts.first_where(part => part.start == at + 1) is some(next) {
      builder.begin(next.routine)
      for _ in 0..next.local_count { _ = builder.local() }
    } else if at < script.instructions.size {
      builder.emit([script.instructions[at]])
    }
  }

  builder.finish()
}

pub fn run(program: Program, state: State, max_jumps: Size) -> Outcome {
  outcome_of(program, state, (edit memory) => program.run(edit memory, max_jumps))
}

// Returns what the program leaves on the stack, when it's run in a new memory.
pub fn result_of(program: Program) -> List<Int> {
  var memory = program.new_memory()
  program.run(edit memory)
}

// Returns a new memory whose first variables and arrays are these.
pub fn memory_with(program: Program, variables: [Int], arrays: [List<Int>] = []) -> Memory {
  var memory = program.new_memory()
  fill(edit memory, variables, arrays)
  memory
}

fn fill(edit memory: Memory, variables: [Int], arrays: [List<Int>]) {
  for index, value in variables { memory.variable(Variable(index)) = value }
  for index, items in arrays { memory.array(Array(index)) = items }
}

// Returns a trial that has run the program once on each state. Its runs may have failed.
pub fn trial_of(program: Program, states: [State], max_jumps: Size = no_jump_limit) -> Trial {
  var trial = Trial.new(program)
  for state in states {
    _ = outcome_of(program, state, (edit memory) => trial.run(edit memory, max_jumps))
  }

  trial
}

pub fn try_out(script: Script, states: [State], max_jumps: Size) -> Trial {
  trial_of(build(script), states, max_jumps)
}

// Puts the state in a program's memory, and sees what a way of running it does.
pub fn outcome_of(
  program: Program,
  state: State,
  run_on: fn(edit Memory) -> List<Int> fails fusevm.Fault,
) -> Outcome {
  var memory = program.new_memory()
  outcome_in(edit memory, state, run_on)
}

// The same, in memory that may have been used before.
pub fn outcome_in(
  edit memory: Memory,
  state: State,
  run_on: fn(edit Memory) -> List<Int> fails fusevm.Fault,
) -> Outcome {
  fill(edit memory, state.variables, state.arrays)
  ending = Ending.halted(run_on(edit memory)) catch fault { :failed(fault) }
  variables = List.filled_by(state.variables.size, index => memory.variable(Variable(index)))
  arrays = List.filled_by(state.arrays.size, index => memory.array(Array(index)))
  Outcome { ending, state: State { variables, arrays } }
}
