// Scripts that have code which their runs don't reach.

import fusevm { Builder, Instruction, Memory, Program, Variable }
import ./harness { builder_with_names }

const x = Variable(0)
const y = Variable(1)
const divisor = Variable(2)
const is_awake = Variable(3)
const zero = Variable(4)
const variable_count = 5

const statement: List<Instruction> = [:load(y), :push(1), :add, :store(y)]

// Divides, and then has some copies of a statement.
pub fn division(copies: Size) -> Program {
  var code = builder_with_names(variable_count)
  code.emit([:push(100), :load(divisor), :divide, :store(y)])
  for _ in 0..copies { code.emit(statement) }
  code.finish()
}

// Counts x down to 0, and halts before the copies.
pub fn countdown(copies: Size) -> Program {
  var code = builder_with_names(variable_count)
  count_down(edit code)
  code.emit([:halt])
  for _ in 0..copies { code.emit(statement) }
  code.finish()
}

pub type Place = jumped_over | after_division | after_halt | in_routine

// A run that wakes goes through the idle code, and then halts.
pub type Ending = wakes | halts | divides_by_zero | runs_out_of_jumps

// Whether a run that ends so gets to idle code that's in this place.
pub fn Ending.reaches(self, place: Place) -> Bool {
  self == :wakes or (self == :halts and place == :after_division)
}

// Counts x down to 0 and divides. Its idle code is some blocks that each have this many statements.
pub fn script(place: Place, block_count: Size, block_size: Size) -> Program {
  var code = builder_with_names(variable_count)
  (start, more, routine) = (code.label(), code.label(), code.routine(0, 0))
  code.emit([:load(is_awake), :jump_unless(start)])
  if place == :jumped_over { add_blocks(edit code, block_count, block_size) }
  code.place(start)
  count_down(edit code)
  code.emit([:push(100), :load(divisor), :divide, :store(y)])
  if place == :after_division { add_blocks(edit code, block_count, block_size) }
  code.emit([:load(is_awake), :jump_if(more), :halt])
  code.place(more)
  if place == :after_halt { add_blocks(edit code, block_count, block_size) }
  code.emit([:call(routine)])
  code.begin(routine)
  if place == :in_routine { add_blocks(edit code, block_count, block_size) }
  code.finish()
}

// Sets up a run of any of these scripts, and returns its max_jumps.
pub fn prepare(edit memory: Memory, passes: Size, ending: Ending) -> Size {
  memory.variable(x) = passes
  memory.variable(divisor) = Int(ending != :divides_by_zero)
  memory.variable(is_awake) = Int(ending == :wakes)
  if ending == :runs_out_of_jumps { passes - 1 } else { passes + 1 }
}

// Each block ends with a jump that isn't taken.
fn add_blocks(edit code: Builder, block_count: Size, block_size: Size) {
  for _ in 0..block_count {
    next = code.label()
    for _ in 0..block_size { code.emit(statement) }
    code.emit([:load(zero), :jump_if(next)])
    code.place(next)
  }
}

fn count_down(edit code: Builder) {
  top = code.label()
  code.place(top)
  code.emit([:load(x), :push(1), :subtract, :store(x), :load(x), :jump_if(top)])
}
