// What each step does. An opcode's steps are a chain of these methods (dispatch.stet), which are
// all inlined, so that an Op's fields end up as constants and registers.

part dispatch

import ./step { Code, Step, max_steps }

pub table Reason     | message: Str {
  overflow           | "the result doesn't fit in 64 bits"
  division_by_zero   | "division by zero"
  shift_out_of_range | "a shift has to be from 0 to 63"
  index_out_of_range | "the index is outside the array"
  too_many_jumps     | "the run has used up its max_jumps"
}

// `at` is the position of the original instruction that failed, counting from 0.
pub data Fault { at: Size, reason: Reason }

pub Fault is Shown {
  fn text(self) -> Text { "instruction {@at}: {@reason.message}" }
}

// The step at which a run ended, and why, unless it halted.
pub data Stop { step: Size, reason: Reason? }

// The compiler keeps a record in registers only up to 64 bytes, so another field would slow the
// loop.
type Machine {
  cells: List<Int>,
  arrays: List<List<Int>>,
  // The first step of the next dispatch, or of the one that's under way.
  next: Size,
  jumps_left: Size,
}

type Bit = Int where 0 <= it <= 1

// A dispatch that has done some of its steps.
type Op {
  steps: [Step],
  done: Size = 0,
  // The last step's result, until it's been saved or taken as the next one's x.
  has_result: Bool = false,
  result: Int = 0,
  // 1 until a `when` jumps. Then it's 0, and the steps neither fail nor save anything. With a Bool,
  // the compiler would turn its uses back into branches.
  live: Bit = 1,
}

inline fn Op.step(self) -> read Step { @steps[@done] }

inline fn Op.x(self, m: Machine) -> Int {
  if @has_result { @result } else { m.cells[@step().x] }
}

inline fn Op.y(self, m: Machine) -> Int { m.cells[@step().y] }

inline fn Op.stop(self, m: Machine, reason: Reason?) -> Stop {
  Stop { step: m.next + @done, reason }
}

// Finishes a step that has a result.
inline fn Op.give(self, result: Int) -> Op {
  Op { ..self, done: @done + 1, has_result: true, result }
}

inline fn Op.give_checked(self, m: Machine, result: Int?, reason: Reason) -> Op fails Stop {
  from self

  @give(result else if @live != 0 { fail @stop(m, reason) } else { 0 })
}

// Saves the last step's result, so that the next step starts afresh.
inline fn Op.then(self, edit m: Machine) -> Op {
  from self

  if @has_result {
    edit cell = m.cells[@steps[@done - 1].to]
    cell = (@result & -@live) | (cell & (@live - 1))
  }

  Op { ..self, has_result: false }
}

// Ends a dispatch that has no jump.
inline fn Op.end(self, edit m: Machine) { m.next += @then(edit m).done }

inline fn Op.skip(self) -> Op { Op { ..self, done: @done + 1, has_result: false } }

inline fn Op.push(self) -> Op { @give(@step().constant) }

inline fn Op.move(self, m: Machine) -> Op {
  from self

  @give(@x(m))
}

inline fn Op.swap(self, edit m: Machine) -> Op {
  from self

  (m.cells[@step().x], m.cells[@step().y]) = (@y(m), @x(m))
  @skip()
}

inline fn Op.add(self, m: Machine) -> Op fails Stop {
  from self

  @give_checked(m, @x(m).checked_add(@y(m)), :overflow)
}

inline fn Op.sub(self, m: Machine) -> Op fails Stop {
  from self

  @give_checked(m, @x(m).checked_sub(@y(m)), :overflow)
}

inline fn Op.rsub(self, m: Machine) -> Op fails Stop {
  from self

  @give_checked(m, @y(m).checked_sub(@x(m)), :overflow)
}

inline fn Op.mul(self, m: Machine) -> Op fails Stop {
  from self

  @give_checked(m, @x(m).checked_mul(@y(m)), :overflow)
}

inline fn Op.div(self, m: Machine) -> Op fails Stop {
  from self

  if @y(m) == 0 { fail @stop(m, :division_by_zero) }
  @give_checked(m, @x(m).checked_div(@y(m)), :overflow)
}

inline fn Op.rem(self, m: Machine) -> Op {
  from self

  if @y(m) == 0 { fail @stop(m, :division_by_zero) }

  // The smallest Int's quotient by -1 overflows, but its remainder is still 0.
  @give(if @y(m) == -1 { 0 } else { @x(m) % @y(m) })
}

inline fn Op.band(self, m: Machine) -> Op {
  from self

  @give(@x(m) & @y(m))
}

inline fn Op.bor(self, m: Machine) -> Op {
  from self

  @give(@x(m) | @y(m))
}

inline fn Op.bxor(self, m: Machine) -> Op {
  from self

  @give(@x(m) ^ @y(m))
}

inline fn Op.shl(self, m: Machine) -> Op {
  from self

  @give(@x(m) <<% @shift_count(m))
}

inline fn Op.shr(self, m: Machine) -> Op {
  from self

  @give(@x(m) >> @shift_count(m))
}

inline fn Op.cmp(self, m: Machine) -> Op {
  from self

  @give(Int(@compares(m)))
}

inline fn Op.cmpk(self, m: Machine) -> Op {
  from self

  @give(Int(@step().admits(@x(m))))
}

inline fn Op.get(self, m: Machine) -> Op fails Stop {
  from self

  @give_checked(m, m.arrays[@step().array].get(@x(m)), :index_out_of_range)
}

inline fn Op.shift_count(self, m: Machine) -> Int fails Stop {
  count = @y(m)
  if not 0 <= count < 64 { fail @stop(m, :shift_out_of_range) }
  count
}

// Makes any of the six comparisons, without a branch.
inline fn Op.compares(self, m: Machine) -> Bool {
  @step().admits(Int(@x(m) > @y(m)) - Int(@x(m) < @y(m)))
}

inline fn Op.set(self, edit m: Machine) -> Op fails Stop {
  from self

  @write(edit m, @y(m), @x(m))
}

inline fn Op.setat(self, edit m: Machine) -> Op fails Stop {
  from self

  @write(edit m, @x(m), @y(m))
}

inline fn Op.write(self, edit m: Machine, index: Int, value: Int) -> Op fails Stop {
  from self

  edit item = m.arrays[@step().array].get(index) else fail @stop(m, :index_out_of_range)
  item = value
  @skip()
}

inline fn Op.when(self, edit m: Machine, count: fn(Size, Size)) -> Op fails Stop {
  from self

  @skip_rest_if(edit m, @compares(m), count)
}

inline fn Op.whenk(self, edit m: Machine, count: fn(Size, Size)) -> Op fails Stop {
  from self

  @skip_rest_if(edit m, @step().admits(@x(m)), count)
}

// Jumps to the end of the dispatch, without a branch that depends on the data.
inline fn Op.skip_rest_if(self, edit m: Machine, holds: Bool, count: fn(Size, Size)) -> Op
    fails Stop {
  from self

  jumps = @live & Int(holds)
  if m.jumps_left < jumps { fail @stop(m, :too_many_jumps) }
  m.jumps_left -= jumps
  count(m.next + @done + 1, @live ^ jumps)
  Op { ..@skip(), live: @live ^ jumps }
}

// Any other jump is its dispatch's last step.
inline fn Op.jump(self, edit m: Machine) fails Stop {
  if m.jumps_left == 0 { fail @stop(m, :too_many_jumps) }
  m.jumps_left -= 1
  m.next = @step().target
}

// Jumps, and then makes the next dispatch itself if it's one of the tests that loops usually have.
// Comparing the opcode costs much less than the dispatch loop's jump through a table.
inline fn Op.again(self, edit m: Machine, steps: [Step], count: fn(Size, Size)) fails Stop {
  @jump(edit m)
  test = Op { steps: steps[m.next..m.next + max_steps] }
  if test.step().opcode == :jge {
    count(m.next, 1)
    test.jge(edit m)
  } else if test.step().opcode == :jk {
    count(m.next, 1)
    test.jk(edit m)
  } else if test.step().opcode == :jgt {
    count(m.next, 1)
    test.jgt(edit m)
  }
}

inline fn Op.jump_if(self, edit m: Machine, is_taken: Bool) fails Stop {
  if is_taken { @jump(edit m) } else { @skip().end(edit m) }
}

inline fn Op.jeq(self, edit m: Machine) fails Stop { @jump_if(edit m, @x(m) == @y(m)) }
inline fn Op.jne(self, edit m: Machine) fails Stop { @jump_if(edit m, @x(m) != @y(m)) }
inline fn Op.jlt(self, edit m: Machine) fails Stop { @jump_if(edit m, @x(m) < @y(m)) }
inline fn Op.jle(self, edit m: Machine) fails Stop { @jump_if(edit m, @x(m) <= @y(m)) }
inline fn Op.jgt(self, edit m: Machine) fails Stop { @jump_if(edit m, @x(m) > @y(m)) }
inline fn Op.jge(self, edit m: Machine) fails Stop { @jump_if(edit m, @x(m) >= @y(m)) }
inline fn Op.jk(self, edit m: Machine) fails Stop { @jump_if(edit m, @step().admits(@x(m))) }
