// Builds a program, a call at a time.

import ./instruction { Array, Instruction, Label, Local, Variable }
import ./listing { BuildError, Listing }
import ./program { Program }

pub type Builder {
  instructions: List<Instruction> = [],
  places: List<Size?> = [],
  variable_count: Size = 0,
  array_count: Size = 0,
  local_count: Size = 0,
}

pub fn Builder.new() -> Builder {
  claim result.instructions == [] and result.places == []
  claim result.variable_count == 0 and result.array_count == 0 and result.local_count == 0

  Builder {}
}

pub fn Builder.variable(edit self) -> Variable {
  // No name is handed out twice, and each is one that the program will know.
  claim old @variable_count <= Int(result) < @variable_count
  claim identical(self, Builder { ..old self, variable_count: @variable_count })

  @variable_count += 1
  Variable(@variable_count - 1)
}

// The host gives an array its items before a run. A program can change them, but not their number.
pub fn Builder.array(edit self) -> Array {
  claim old @array_count <= Int(result) < @array_count
  claim identical(self, Builder { ..old self, array_count: @array_count })

  @array_count += 1
  Array(@array_count - 1)
}

// A local isn't in memory, and starts at 0 on each run.
pub fn Builder.local(edit self) -> Local {
  claim old @local_count <= Int(result) < @local_count
  claim identical(self, Builder { ..old self, local_count: @local_count })

  @local_count += 1
  Local(@local_count - 1)
}

// Returns a new label, which jumps can name before or after it's placed.
pub fn Builder.label(edit self) -> Label {
  claim Int(result) == (old @places).size and @places == old @places + [none]
  claim identical(self, Builder { ..old self, places: @places })

  @places.push(none)
  Label(@places.size - 1)
}

// Puts the label before the next instruction.
pub fn Builder.place(edit self, label: Label) fails BuildError {
  spec is_unplaced = Int(label) < (old @places).size and (old @places)[Int(label)] is none

  claim succeeds == is_unplaced and identical(self, Builder { ..old self, places: @places })
  claim @places
    == if is_unplaced {
      (old @places).with_item_at(Int(label), some(@instructions.size))
    } else {
      old @places
    }

  at = @position()
  edit place = @places.get(Int(label)) else fail BuildError { at, mistake: :unknown_label }
  if place is not none { fail BuildError { at, mistake: :label_placed_twice } }
  place = at
}

pub fn Builder.emit(edit self, instructions: [Instruction]) {
  claim @instructions == old @instructions + instructions
  claim identical(self, Builder { ..old self, instructions: @instructions })

  @instructions.extend(instructions)
}

// The position that the next instruction will have, by which errors name it.
pub fn Builder.position(self) -> Size { @instructions.size }

pub fn Builder.finish(take self) -> Program fails BuildError {
  claim if succeeds {
    result.origin is :unfused(listing) and (old self).has_built(listing.value) and listing.is_good()
  }

  claim every good: Listing {
    if (old self).has_built(good) and good.is_good() { succeeds }
  }

  program.of_listing(
    Listing(take @instructions, take @places, @variable_count, @array_count, @local_count)
  )
}

spec fn Builder.has_built(self, listing: Listing) -> Bool {
  listing.is_made_of(@instructions, @places, @variable_count, @array_count, @local_count)
}
