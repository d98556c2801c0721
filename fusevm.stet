// A stack machine for integer and array programs, which fuses the instruction sequences that a
// workload runs most.

pub module

import ./core/builder
import ./core/executable
import ./core/instruction
import ./core/machine
import ./core/mistake
import ./core/outline
import ./core/program
import ./core/site_names
import ./core/trial

// Building a program.
pub type Builder = builder.Builder
pub type Instruction = instruction.Instruction
pub type Variable = instruction.Variable
pub type Array = instruction.Array
pub type Label = instruction.Label
pub type Local = instruction.Local
pub type Routine = instruction.Routine
pub type BuildError = mistake.BuildError
pub type Mistake = mistake.Mistake

// Running it.
pub type Program = program.Program
pub type Memory = executable.Memory
pub type Fault = machine.Fault
pub type Reason = machine.Reason

// Making it faster.
pub type Trial = trial.Trial
pub type Sequence = trial.Sequence
pub type Fused = trial.Fused
pub type Fusion = site_names.Fusion
pub type Site = site_names.Site

// One kind of instruction in a Fusion's `core`. It has nothing to do with the parts of a script.
pub type Part = site_names.InstructionKind

// An Int from 0 up. No call takes or returns one, but hosts may name it.
pub type Count = outline.Count
