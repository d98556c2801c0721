// A stack machine for integer and array programs, which fuses the instruction sequences that a
// workload runs most.

pub module

import ./core/builder
import ./core/catalog
import ./core/executable
import ./core/instruction
import ./core/listing
import ./core/machine
import ./core/outline
import ./core/program
import ./core/trial

// Building a program.
pub type Builder = builder.Builder
pub type Instruction = instruction.Instruction
pub type Variable = instruction.Variable
pub type Array = instruction.Array
pub type Label = instruction.Label
pub type Local = instruction.Local
pub type Routine = instruction.Routine
pub type Count = outline.Count
pub type BuildError = listing.BuildError
pub type Mistake = listing.Mistake

// Running it.
pub type Program = program.Program
pub type Memory = executable.Memory
pub type Fault = machine.Fault
pub type Reason = machine.Reason

// Making it faster.
pub type Trial = trial.Trial
pub type Sequence = trial.Sequence
pub type Fused = trial.Fused
pub type Fusion = catalog.Fusion
pub type Part = catalog.Part
pub type Site = catalog.Site
