// A script that has been checked, and what the rest of the package asks about it. Each check has a
// file of its own.

part listing_names, listing_heights, listing_depths, listing_proofs

import ./instruction { Instruction, Label }
import ./mistake { BuildError, Mistake }
import ./outline { Count, Outline }

// Instructions that have passed every check. Each part ends with a halt or a leave.
pub type Listing {
  pub readonly instructions: List<Instruction>,
  pub readonly variable_count: Size,
  pub readonly array_count: Size,
  pub readonly outline: Outline,
  // The number of values on its part's stack before each instruction, or none if no path reaches
  // it.
  pub readonly heights: List<Size?>,
  // The position of each label.
  pub readonly places: List<Size?>,
}

// Closes the last part, so that it can run off its end or jump there.
pub fn Listing.new(
  take instructions: List<Instruction>,
  take places: List<Size?>,
  variable_count: Size,
  array_count: Size,
  take outline: Outline = Outline.new(),
) -> Listing fails BuildError {
  claim if succeeds {
    result.is_made_of(old instructions, old places, variable_count, array_count, old outline)
      and result.is_good()
  }

  // A script is only refused if there's no good listing of it.
  claim every good: Listing {
    if good.is_made_of(old instructions, old places, variable_count, array_count, old outline)
        and good.is_good() {
      succeeds
    }
  }

  instructions.push(outline.closer())
  var listing = Listing { instructions, variable_count, array_count, outline, heights: [], places }
  for at, instruction in listing.instructions {
    if listing.naming_mistake(at, instruction) is some(mistake) { fail BuildError { at, mistake } }
  }

  listing.heights = listing.find_heights()
  listing.check_depths(listing.heights)
  listing
}

// Returns the position that the instruction at this one may jump to, or calls.
pub fn Listing.target(self, at: Size) -> Size? {
  claim result == @landing_of(at)

  if @instructions[at] is :call(routine) { return @outline.part_of(routine)?.start }
  @places[Int(try @instructions[at].label())]
}

// Returns how many values the instruction pops, and how many it pushes.
pub fn Listing.effect(self, instruction: Instruction) -> (Count, Count) {
  if instruction is :call(routine) and @outline.part_of(routine) is some(part) {
    return (part.signature.takes, part.signature.gives)
  }

  (instruction.pops, instruction.pushes)
}

// Says for each instruction whether a jump can land on it.
pub fn Listing.landings(self) -> List<Bool> {
  claim result.size == @instructions.size
  claim every to in 0..result.size {
    result[to] == (@is_entry(to) or any from in 0..@instructions.size { @landing_of(from) == to })
  }

  var is_landing = List.filled(@instructions.size, false)
  for part in @outline.parts[1..] { is_landing[part.start] = true }
  for from in 0..@instructions.size {
    if @target(from) is some(to) { is_landing[to] = true }
    if @instructions[from] is :call(_) { is_landing[from + 1] = true }
  }

  is_landing
}
