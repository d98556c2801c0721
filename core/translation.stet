// Gives each instruction the step that it would be by itself.
//
// A step reads a source from the source's own cell, writes its result straight to the variable that
// stores it, and jumps on the comparison before it. Those instructions are left as skips.

import ./calls { Call }
import ./comparison { Comparison, comparison_of }
import ./division { reciprocal_of }
import ./frame { Frame, Window, lay_out, variable_cell }
import ./instruction { Instruction }
import ./listing { Listing }
import ./meaning { answer, exact, passes, reported_from, value_in }
import ./opcode { Opcode }
import ./step { Cell, Given, Step, call_step, halt_step, leave_step, max_steps }

// There's a step for each instruction, so a jump's target is still a position.
pub data Translation { steps: List<Step>, frame: Frame }

pub fn translate(listing: Listing) -> Translation {
  claim jumps_as_listed(result.steps, listing)

  (frame, windows) = lay_out(listing)
  var translator = Translator {
    makers: List.filled(frame.stack_size, 0),
    frame,
    window: windows[0],
    windows,
  }

  translator.steps.reserve_exact(listing.instructions.size + max_steps)
  is_landing = listing.landings()
  while translator.steps.size < listing.instructions.size {
    translator.translate_next(listing, is_landing)
  }

  Translation { steps: take translator.steps, frame: take translator.frame }
}

// There's a single step for each instruction. One that can be reached is a jump or a call just if
// its instruction is, and goes to where that one's label was placed, or its routine starts.
pub spec fn jumps_as_listed(steps: [Step], listing: Listing) -> Bool {
  steps.size == listing.instructions.size
    and every at, step in steps { jumps_as(step, listing, at) }
}

spec fn jumps_as(step: Step, listing: Listing, at: Int) -> Bool {
  if step.opcode.is_jump() or step.opcode == :call {
    listing.landing_of(at) == Size(step.target)
  } else {
    step.target == 0 and (listing.landing_of(at) is none or listing.heights.get(at) == some(none))
  }
}

type Translator {
  frame: Frame,
  windows: List<Window>,
  // That of the part which is being translated.
  window: Window,
  constants: Map<Int, Cell> = Map(),
  steps: List<Step> = [],
  // For each value on the stack, the position of the instruction that pushed it.
  makers: List<Size>,
  // A value that was pushed before this position is only read from the stack. Since then, paths may
  // have parted or met, its variable may have changed, or it may have been moved.
  fence: Size = 0,
}
  claim every value, cell in @constants { @frame.start_value(cell) == value }

// A value that a step pops. A link is the result of the step just before.
type Operand = constant(Int) | cell(Cell) | link(Cell)

spec fn Operand.value(self, cells: [Int]) -> Int {
  match self {
    :constant(value) => value
    :cell(cell) | :link(cell) => value_in(cells, cell)
  }
}

// The cells have the constants that the steps so far read.
spec fn Translator.is_set_up(self, cells: [Int]) -> Bool {
  every value, cell in @constants { value_in(cells, cell) == value }
}

fn Translator.translate_next(edit self, listing: Listing, is_landing: [Bool]) {
  proved require @steps.size < listing.instructions.size
  proved require every at, step in @steps { jumps_as(step, listing, at) }
  claim every at, step in @steps { jumps_as(step, listing, at) }
  claim @steps.size <= listing.instructions.size

  at = @steps.size
  if is_landing[at] {
    @fence = at
    @window = @windows[listing.outline.index_at(at)]
  }

  // Code that no path reaches has no height, and never runs.
  height = listing.heights[at] else return @steps.push(Step { opcode: :drop })
  instruction = listing.instructions[at]

  // The result replaces the operands, so it goes where the first of them was.
  depth = height - listing.effect(instruction).0
  to = @window.stack_cell(depth)
  step = match instruction {
    :push(constant) => Step { opcode: :push, to }.with_constant(constant)
    :load(variable) => Step { opcode: :move, to, x: variable_cell(variable) }
    :size(array) => Step { opcode: :move, to, x: @frame.size_cell(array) }
    :store(variable) => @store(@operand(depth, at - 1), variable_cell(variable))
    :load_local(local) => Step { opcode: :move, to, x: @window.local_cell(local) }
    :store_local(local) => @store(@operand(depth, at - 1), @window.local_cell(local))
    :dup => Step { opcode: :move, to: to + 1, x: to }
    :drop => Step { opcode: :drop }
    :swap => Step { opcode: :swap, x: to, y: to + 1 }
    :get(array) => {
      index = @operand(depth, at - 1)
      Step { ..@step(:get, index, :cell(0)).with_given(:x), to, array: u32(array) }
    }
    :set(array) => {
      (index, item) = @operands(depth)
      Step { ..@operation(index, instruction, item), array: u32(array) }
    }
    :jump(_) => {
      target = target_of(listing, at)
      Step { opcode: if target <= at { :again } else { :jump }, target }
    }
    :jump_if(_) | :jump_unless(_) => @branch_on_value(listing, at, @operand(depth, at - 1))
    :halt => halt_step(@window.stack_cell(0), height)
    :call(_) => @call(listing, at, to)
    :leave => leave_step(height)
    :add | :subtract | :multiply | :divide | :remainder | :bit_and | :bit_or | :bit_xor
        | :shift_left | :shift_right => {
      (left, right) = @operands(depth)
      Step { ..@operation(left, instruction, right), to }
    }
    :equal | :not_equal | :less | :less_or_equal | :greater | :greater_or_equal => {
      comparison = comparison_of(instruction) else panic("each of these six is a comparison")
      (left, right) = @operands(depth)
      if joins_next_jump(listing, is_landing, at) {
        @join_to_jump(listing, left, comparison, right)
      } else {
        Step { ..@test(left, comparison, right, is_jump: false), to }
      }
    }
  }

  @steps.push(step)
  if instruction.pushes == 1 { @makers[depth] = at }
  if instruction is :store(_) | :store_local(_) | :dup | :swap or step.opcode.is_jump() {
    @fence = @steps.size
  }
}

// A comparison is joined to a jump just after it, unless another jump can land between them.
fn joins_next_jump(listing: Listing, is_landing: [Bool], at: Size) -> Bool {
  listing.instructions[at + 1] is :jump_if(_) | :jump_unless(_) and not is_landing[at + 1]
}

// Leaves the comparison as a skip, and returns a step for the jump that makes the comparison
// itself.
fn Translator.join_to_jump(
  edit self,
  listing: Listing,
  left: Operand,
  comparison: Comparison,
  right: Operand,
) -> Step {
  @steps.push(Step { opcode: :skip })
  at = @steps.size
  outcome: Given = if listing.instructions[at] is :jump_if(_) { :one } else { :zero }
  @branch(listing, at, left, comparison, right).with_given(outcome)
}

fn target_of(listing: Listing, at: Size) -> u32 {
  u32(listing.target(at) else panic("each label has been placed, and each routine begun"))
}

// The arguments are all on the stack. So are the waiting values, since a landing comes next.
fn Translator.call(self, listing: Listing, at: Size, arguments: Cell) -> Step {
  target = target_of(listing, at)
  callee = @windows[listing.outline.index_at(target)]
  call = Call {
    caller: @window.mark(),
    callee: callee.mark(),
    arguments,
    takes: callee.part.signature.takes,
    local_count: u32(callee.part.local_count),
  }

  call_step(call, target)
}

// Pops the value that has this many below it. It's a link if the step at link_at worked it out.
fn Translator.operand(edit self, depth: Size, link_at: Int) -> Operand {
  (maker, cell) = (@makers[depth], @window.stack_cell(depth))
  if maker < @fence { return :cell(cell) }

  edit step = @steps[maker]
  operand: Operand = match step.opcode {
    :push => :constant(step.constant())
    :move => :cell(step.x)
    else => return if maker == link_at { :link(cell) } else { :cell(cell) }
  }

  step = Step { opcode: :skip }
  operand
}

fn Translator.operands(edit self, depth: Size) -> (Operand, Operand) {
  at = @steps.size
  right = @operand(depth + 1, at - 1)
  (@operand(depth, if @steps[at - 1].opcode == :skip { at - 2 } else { at - 1 }), right)
}

fn Translator.cell(edit self, operand: Operand) -> Cell {
  claim every cells: List<Int> {
    if @is_set_up(cells) {
      (old self).is_set_up(cells) and value_in(cells, result) == operand.value(cells)
    }
  }

  match operand {
    :constant(value) => {
      cell = @constants.get_or_insert(value, Cell(@frame.cell_count()))
      if cell == @frame.cell_count() { @frame.add_constant(value) }
      cell
    }
    :cell(cell) | :link(cell) => cell
  }
}

fn Translator.step(edit self, opcode: Opcode, x: Operand, y: Operand) -> Step {
  Step { opcode, is_linked: x is :link(_), x: @cell(x), y: @cell(y) }
}

fn Translator.store(edit self, value: Operand, to: Cell) -> Step {
  // A link's step writes the variable itself. If it's made an inc or an acc, it adds the same
  // cells.
  claim if value is :link(_) and (old @steps).last() is some(was) and @steps.last() is some(now) {
    result.opcode == :skip
      and now.to == to
      and if was.opcode == :add and now.opcode == :inc {
        now.x == to and now.constant() != 0 and now == Step { ..was, opcode: :inc, to }
      } else if was.opcode == :add and now.opcode == :acc {
        now.y == to and ((now.x, now.y) == (was.x, was.y) or (now.x, now.y) == (was.y, was.x))
      } else {
        now == Step { ..was, to }
      }
  }

  // Either way, its fault names the same operands in the same order.
  claim if (old @steps).last() is some(was) and @steps.last() is some(now) {
    every cells: List<Int> { reported_from(now, cells) == reported_from(was, cells) }
  }

  if value is not :link(_) { return Step { opcode: :move, to, x: @cell(value) } }
  edit step = @steps[@steps.size - 1]
  step.to = to
  if step.opcode == :add {
    if step.x == to and step.constant() != 0 {
      step.opcode = :inc
    } else if step.x == to {
      step = Step { ..step.with_given(turned_around(step.given())), opcode: :acc, x: step.y, y: to }
    } else if step.y == to {
      step.opcode = :acc
    }
  }

  Step { opcode: :skip }
}

table turned_around(given: Given) -> Given {
  :x_y => :y_x
  :y_x => :x_y
  else => panic("an add of a negated constant is made an inc")
}

// Returns an instruction's opcode, and the one that does the same with its operands exchanged.
table opcodes_of(instruction: Instruction) -> (Opcode, Opcode?) {
  :add         => (:add, :add)
  :subtract    => (:sub, :rsub)
  :multiply    => (:mul, :mul)
  :divide      => (:div, none)
  :remainder   => (:rem, none)
  :bit_and     => (:band, :band)
  :bit_or      => (:bor, :bor)
  :bit_xor     => (:bxor, :bxor)
  :shift_left  => (:shl, none)
  :shift_right => (:shr, none)
  :set(_)      => (:setat, :set)
  else         => panic("the other instructions have their own steps")
}

// Only x can be a link, so this exchanges the operands if the right one is.
fn Translator.operation(
  edit self,
  left: Operand,
  instruction: Instruction,
  right: Operand,
) -> Step {
  claim every cells: List<Int> {
    (x, y) = (value_in(cells, result.x), value_in(cells, result.y))
    (a, b) = (left.value(cells), right.value(cells))
    if @is_set_up(cells) {
      if instruction is :set(_) {
        (result.opcode, x, y) == (:setat, a, b) or (result.opcode, x, y) == (:set, b, a)
      } else {
        answer(result.opcode, result, x, y) == exact(a, instruction, b)
          and (result.opcode != :add or result.constant() == 0 or result.constant() == y)
      }
    }
  }

  // Its fault names the instruction's operands, in order. A division by a reciprocal has no fault.
  claim every cells: List<Int> {
    if @is_set_up(cells) and result.opcode is not :divk | :remk {
      reported_from(result, cells) == [left.value(cells), right.value(cells)]
    }
  }

  (opcode, exchanged) = opcodes_of(instruction)
  if right is :link(_) and exchanged is some(other) {
    return @step(other, right, left).with_given(:y_x)
  }

  // With only one way to step by a constant, fewer patterns are needed.
  if opcode is :add | :sub and right is :constant(value) and value != Int.min_value() {
    constant = if opcode == :add { value } else { -value }
    given: Given = if constant == value { :x_y } else { :x_negated_y }
    return @step(:add, left, :constant(constant)).with_given(given).with_constant(constant)
  }

  if opcode is :div | :rem and right is :constant(divisor) and divisor >= 2 {
    (reciprocal, shift) = reciprocal_of(divisor)
    step = @step(if opcode == :div { :divk } else { :remk }, left, right)
    return step.with_reciprocal(reciprocal, shift)
  }

  @step(opcode, left, right).with_given(:x_y)
}

// A constant is read from its cell, or else `test` would exchange it with the 0, and x wouldn't be
// the value.
fn Translator.branch_on_value(edit self, listing: Listing, at: Size, value: Operand) -> Step {
  claim result.opcode.is_jump() and listing.landing_of(at) == Size(result.target)
  claim every cells: List<Int> {
    is_taken = (value.value(cells) != 0) == (listing.instructions[at] is :jump_if(_))
    if @is_set_up(cells) {
      tests(result, cells, is_taken) and reported_from(result, cells) == [value.value(cells)]
    }
  }

  x: Operand = if value is :constant(_) { :cell(@cell(value)) } else { value }
  @branch(listing, at, x, :not_equal, :constant(0)).with_given(:x)
}

fn Translator.branch(
  edit self,
  listing: Listing,
  at: Size,
  left: Operand,
  comparison: Comparison,
  right: Operand,
) -> Step {
  claim result.opcode.is_jump() and listing.landing_of(at) == Size(result.target)
  claim every cells: List<Int> {
    holds = comparison.holds(left.value(cells), right.value(cells))
    if @is_set_up(cells) {
      tests(result, cells, if listing.instructions[at] is :jump_if(_) { holds } else { not holds })
    }
  }

  taken = if listing.instructions[at] is :jump_if(_) { comparison } else { comparison.negated() }
  Step { ..@test(left, taken, right, is_jump: true), target: target_of(listing, at) }
}

// A test against a constant is a test of a range. Any other has a range too, for the sign of x - y.
fn Translator.test(
  edit self,
  left: Operand,
  written: Comparison,
  right: Operand,
  is_jump: Bool,
) -> Step {
  claim if is_jump { result.opcode.is_jump() } else { result.opcode is :cmp | :cmpk }
  claim every cells: List<Int> {
    if @is_set_up(cells) {
      tests(result, cells, written.holds(left.value(cells), right.value(cells)))
    }
  }

  is_exchanged = right is :link(_) or left is :constant(_)
  (x, comparison, y) = if is_exchanged {
    (right, written.mirrored(), left)
  } else {
    (left, written, right)
  }

  if y is :constant(value) and comparison.range(value) is some((first, span)) {
    return @step(if is_jump { :jk } else { :cmpk }, x, :cell(0)).with_range(first, span)
  }

  (first, span) = comparison.range(0) else panic("there are numbers on both sides of 0")
  @step(if is_jump { comparison.jump } else { :cmp }, x, y).with_range(first, span)
}

// The step's test comes out so. A short `if` makes any jump but jk as cmp would, so that has to
// too.
spec fn tests(step: Step, cells: [Int], outcome: Bool) -> Bool {
  (x, y) = (value_in(cells, step.x), value_in(cells, step.y))
  passes(step.opcode, step, x, y) == outcome
    and (step.opcode is :jk | :cmpk or passes(:cmp, step, x, y) == outcome)
}
