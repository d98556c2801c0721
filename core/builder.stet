// Builds a program, a call at a time.

import ./instruction { Array, Instruction, Label, Variable }
import ./listing { BuildError, Listing }
import ./program { Program }

pub type Builder {
  instructions: List<Instruction> = [],
  places: List<Size?> = [],
  variable_count: Size = 0,
  array_count: Size = 0,
}

pub fn Builder.new() -> Builder { Builder {} }

pub fn Builder.variable(edit self) -> Variable {
  @variable_count += 1
  Variable(@variable_count - 1)
}

// The host gives an array its items before a run. A program can change them, but not their number.
pub fn Builder.array(edit self) -> Array {
  @array_count += 1
  Array(@array_count - 1)
}

// Returns a new label, which jumps can name before or after it's placed.
pub fn Builder.label(edit self) -> Label {
  @places.push(none)
  Label(@places.size - 1)
}

// Puts the label before the next instruction.
pub fn Builder.place(edit self, label: Label) fails BuildError {
  spec is_unplaced = Int(label) < (old @places).size and (old @places)[Int(label)] is none

  claim succeeds == is_unplaced and @instructions == old @instructions
  claim @places
    == if is_unplaced {
      (old @places).with_item_at(Int(label), some(@instructions.size))
    } else {
      old @places
    }

  at = @position()
  edit place = @places.get(Int(label)) else fail BuildError { at, mistake: :unknown_label }
  if place is not none { fail BuildError { at, mistake: :label_placed_twice } }
  place = at
}

pub fn Builder.emit(edit self, instructions: [Instruction]) { @instructions.extend(instructions) }

// The position that the next instruction will have, by which errors name it.
pub fn Builder.position(self) -> Size { @instructions.size }

pub fn Builder.finish(take self) -> Program fails BuildError {
  claim if succeeds {
    result.origin is :unfused(listing)
      and listing.instructions == old @instructions + [:halt]
      and listing.places == old @places
  }

  program.of_listing(Listing(take @instructions, take @places, @variable_count, @array_count))
}
