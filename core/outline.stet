// How a script is divided into parts: the main script, and then each routine that was begun.

import ./instruction { Instruction, Local, Routine }

// A script's author chooses it, so it may be too large for a Size.
pub type Count = Int where it >= 0

// How many values a part starts with, and how many it has to leave.
pub data Signature { takes: Count, gives: Count }

// A local belongs to the part that it's made in, so a part's locals are numbered in a row.
pub data Part { start: Size, signature: Signature, first_local: Size, local_count: Size = 0 }

pub fn Part.has(self, local: Local) -> Bool { 0 <= Int(local) - @first_local < @local_count }

// A routine that has been begun has the index of its part. One with a negative count never can be.
pub type Progress = declared(Signature) | begun(Size) | negative_count

const main_script = Part { start: 0, signature: Signature { takes: 0, gives: 0 }, first_local: 0 }

pub type Outline {
  pub readonly parts: List<Part> = [main_script],
  pub readonly routines: List<Progress> = [],
}
  // The parts are in order, and no two share a local.
  claim @parts.size > 0 and @parts[0].start == 0 and @parts[0].signature.takes == 0
  claim every i, part in @parts {
    every j in 0..i {
      @parts[j].start < part.start
        and @parts[j].first_local + @parts[j].local_count <= part.first_local
    }
  }

pub fn Outline.new() -> Outline { Outline {} }

// The part that's being built.
pub fn Outline.last(self) -> Part { @parts[@parts.size - 1] }

pub fn Outline.local_count(self) -> Size { @last().first_local + @last().local_count }

// The instruction that closes the last part.
pub fn Outline.closer(self) -> Instruction {
  if @parts.size == 1 { :halt } else { :leave }
}

pub fn Outline.add_local(edit self) -> Local {
  @parts[@parts.size - 1].local_count += 1
  Local(@local_count() - 1)
}

pub fn Outline.declare(edit self, takes: Int, gives: Int) -> Routine {
  is_negative = takes < 0 or gives < 0
  @routines.push(if is_negative { :negative_count } else { :declared(Signature { takes, gives }) })
  Routine(@routines.size - 1)
}

pub fn Outline.begin(edit self, routine: Routine, start: Size) {
  require start > @last().start

  :declared(signature) = @routines[Int(routine)] else panic("the builder has checked it")
  @routines[Int(routine)] = :begun(@parts.size)
  @parts.push(Part { start, signature, first_local: @local_count() })
}

// Returns the routine's part, if it has been begun.
pub fn Outline.part_of(self, routine: Routine) -> Part? {
  if @routines.get(Int(routine)) is some(:begun(index)) { @parts.get(index) } else { none }
}

// Returns the index of the part that has this position.
pub fn Outline.index_at(self, at: Size) -> Size {
  claim result < @parts.size and every i, part in @parts { (part.start <= at) == (i <= result) }

  @parts.partition_point(part => part.start <= at) - 1
}

pub fn Outline.part_at(self, at: Size) -> Part { @parts[@index_at(at)] }
