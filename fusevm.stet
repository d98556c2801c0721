// A stack machine for integer and array programs, which fuses the instruction sequences that a
// workload runs most.

pub module

import ./core/builder
import ./core/instruction
import ./core/listing

pub type Role = instruction.Role

pub type Listing = listing.Listing

// Building a program.
pub type Builder = builder.Builder
pub type Instruction = instruction.Instruction
pub type Variable = instruction.Variable
pub type Array = instruction.Array
pub type Label = instruction.Label
pub type BuildError = listing.BuildError
pub type Mistake = listing.Mistake
