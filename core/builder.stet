// Builds a program, a call at a time.

import ./instruction { Array, Instruction, Label, Local, Routine, Variable }
import ./listing { Listing }
import ./mistake { BuildError }
import ./outline { Outline, Part, Signature }
import ./program { Program }

pub type Builder {
  instructions: List<Instruction> = [],
  places: List<Size?> = [],
  variable_count: Size = 0,
  array_count: Size = 0,
  outline: Outline = Outline.new(),
}

pub fn Builder.new() -> Builder {
  claim result.instructions == [] and result.places == []
  claim result.variable_count == 0 and result.array_count == 0
  claim result.outline.parts.size == 1 and result.outline.routines == []

  Builder {}
}

pub fn Builder.variable(edit self) -> Variable {
  // No name is handed out twice, and each is one that the program will know.
  claim old @variable_count <= Int(result) < @variable_count
  claim identical(self, Builder { ..old self, variable_count: @variable_count })

  @variable_count += 1
  Variable(@variable_count - 1)
}

// The host gives an array its items before a run. A program can change them, but not their number.
pub fn Builder.array(edit self) -> Array {
  claim old @array_count <= Int(result) < @array_count
  claim identical(self, Builder { ..old self, array_count: @array_count })

  @array_count += 1
  Array(@array_count - 1)
}

// A local belongs to the current part, and isn't in memory. Each call has its own, which starts
// at 0.
pub fn Builder.local(edit self) -> Local {
  spec before = old @outline

  claim @outline.last().has(result) and every part in before.parts { not part.has(result) }
  claim @outline.parts == before.parts.with_item_at(before.parts.size - 1, Part {
    ..before.last(),
    local_count: @outline.last().local_count,
  })

  claim @outline.last().local_count == before.last().local_count + 1
    and @outline.routines == before.routines
  claim identical(self, Builder { ..old self, outline: @outline })

  @outline.add_local()
}

// Returns a new routine with that many arguments and results, which calls can name before it's
// begun. If either number is negative, `begin` refuses it.
pub fn Builder.routine(edit self, takes: Int, gives: Int) -> Routine {
  claim Int(result) == (old @outline).routines.size and @outline.parts == (old @outline).parts
  claim @outline.routines
    == (old @outline).routines + [
      if min(takes, gives) >= 0 { :declared(Signature { takes, gives }) } else { :negative_count },
    ]
  claim identical(self, Builder { ..old self, outline: @outline })

  @outline.declare(takes, gives)
}

// Closes the current part, with a halt or a leave, and starts this routine's.
pub fn Builder.begin(edit self, routine: Routine) fails BuildError {
  spec before = old @outline

  claim if before.routines.get(Int(routine)) is some(:declared(signature)) {
    succeeds
      and @instructions == old @instructions + [if before.parts.size == 1 { :halt } else { :leave }]
      and @outline.parts
        == before.parts
          + [Part { start: @position(), signature, first_local: before.local_count() }]
      and @outline.routines == before.routines.with_item_at(Int(routine), :begun(before.parts.size))
      and identical(self, Builder { ..old self, instructions: @instructions, outline: @outline })
  } else {
    fails and identical(self, old self)
  }

  claim if fails error {
    error.at == @instructions.size
      and (error.mistake == :negative_count)
        == (before.routines.get(Int(routine)) is some(:negative_count))
  }

  at = @position()
  progress = @outline.routines.get(Int(routine))
    else fail BuildError { at, mistake: :unknown_routine }
  if progress is :begun(_) { fail BuildError { at, mistake: :routine_begun_twice } }
  if progress is :negative_count { fail BuildError { at, mistake: :negative_count } }
  @instructions.push(@outline.closer())
  @outline.begin(routine, @position())
}

// Returns a new label, which jumps can name before or after it's placed.
pub fn Builder.label(edit self) -> Label {
  claim Int(result) == (old @places).size and @places == old @places + [none]
  claim identical(self, Builder { ..old self, places: @places })

  @places.push(none)
  Label(@places.size - 1)
}

// Puts the label before the next instruction.
pub fn Builder.place(edit self, label: Label) fails BuildError {
  spec is_unplaced = Int(label) < (old @places).size and (old @places)[Int(label)] is none

  claim succeeds == is_unplaced and identical(self, Builder { ..old self, places: @places })
  claim @places
    == if is_unplaced {
      (old @places).with_item_at(Int(label), some(@instructions.size))
    } else {
      old @places
    }

  at = @position()
  edit place = @places.get(Int(label)) else fail BuildError { at, mistake: :unknown_label }
  if place is not none { fail BuildError { at, mistake: :label_placed_twice } }
  place = at
}

pub fn Builder.emit(edit self, instructions: [Instruction]) {
  claim @instructions == old @instructions + instructions
  claim identical(self, Builder { ..old self, instructions: @instructions })

  @instructions.extend(instructions)
}

// The position that the next instruction will have, by which errors name it.
pub fn Builder.position(self) -> Size { @instructions.size }

// Closes the last part, and checks them all.
pub fn Builder.finish(take self) -> Program fails BuildError {
  claim if succeeds {
    result.origin is :unfused(listing) and (old self).has_built(listing.value) and listing.is_good()
  }

  claim every good: Listing {
    if (old self).has_built(good) and good.is_good() { succeeds }
  }

  program.of_listing(
    Listing(take @instructions, take @places, @variable_count, @array_count, take @outline)
  )
}

spec fn Builder.has_built(self, listing: Listing) -> Bool {
  listing.is_made_of(@instructions, @places, @variable_count, @array_count, @outline)
}
