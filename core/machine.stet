// What each step does. An opcode's steps are a chain of these methods (dispatch.stet), which are
// all inlined, so that an Op's fields end up as constants and registers. The words of their claims
// are defined in effects.stet.

// This has the prover try every guard at length. Otherwise it gives up partway through the loop,
// and leaves guards that cost a tenth of its time.
must only panic explicitly

part dispatch, effects

import ./calls { CallStack }
import ./division { is_reciprocal, quotient, quotient_is_exact }
import ./meaning { Answer, answer, exact, passes, reported, value_in }
import ./opcode { Opcode }
import ./step { Code, Step, max_steps }

pub table Reason     | message: Str {
  overflow           | "the result doesn't fit in 64 bits"
  division_by_zero   | "division by zero"
  shift_out_of_range | "a shift has to be from 0 to 63"
  index_out_of_range | "the index is outside the array"
  too_many_jumps     | "the run has used up its max_jumps"
  out_of_stack       | "the call would take the run over its max_stack"
}

// `at` is the position of the original instruction that failed, counting from 0. `calls` has those
// of the calls that were open, outermost first. `operands` has the values that the instruction
// takes from the stack, with the top last.
pub data Fault { at: Size, reason: Reason, calls: List<Size> = [], operands: List<Int> = [] }

pub Fault is Shown {
  fn text(self) -> Text { "instruction {@at}: {@reason.message}" }
}

// The step at which a run ended, and why, unless it halted.
// Its index is in two parts, so that the loop needn't keep their sum at hand for each fault.
pub type Stop {
  first: Size,
  done: Size,
  // The step's x, if that was only in a register.
  link: Int?,
  pub readonly reason: Reason?,
  jumps_left: Size,
}

pub fn Stop.step(self) -> Int { @first + @done }

// Returns what a failed step's instruction was given. The step has changed none of the cells.
pub fn Stop.operands(self, step: Step, cells: [Int]) -> List<Int> {
  require step.x < cells.size, step.y < cells.size
  require if step.given() == :arguments {
    0 <= step.call().takes <= cells.size - step.call().arguments
  }

  claim result
    == if step.is_given(:arguments) {
      cells[step.call().arguments..][..step.call().takes]
    } else {
      reported(step, @link else value_in(cells, step.x), value_in(cells, step.y))
    }

  (x, y) = (@link else cells[step.x], cells[step.y])
  match step.given() {
    :nothing => []
    :x => [x]
    :x_y => [x, y]
    :y_x => [y, x]
    :x_negated_y => [x, Int(0).checked_sub(y) else panic("y is a negated constant")]
    :one => [1]
    :zero => [0]
    :arguments => {
      call = step.call()
      copy cells[call.arguments..call.arguments + call.takes]
    }
  }
}

// Where a run has got to, between two dispatches.
type Cursor { next: Size, jumps_left: Size }

// The last dispatch that jumped backward, and where it landed.
type LastLoop { end: Int = -1, top: Size = 0 }

type Bit = Int where 0 <= it <= 1

// A dispatch that has done some of its steps. The compiler only keeps a record in registers up to
// 64 bytes, which this just fills.
type Op {
  first: Size,
  jumps_left: Size,
  steps: [Step],
  done: Size = 0,
  // The last step's result, until it's been saved or taken as the next one's x.
  has_result: Bool = false,
  // A `when` has jumped by a real branch, so the steps that are left do nothing at all. The
  // compiler turns their tests of this into one jump to the dispatch's end, whose place is a
  // constant.
  has_left: Bool = false,
  result: Int = 0,
  // 1 until a `when` jumps. Then it's 0, and the steps neither fail nor save anything. With a Bool,
  // the compiler would turn its uses back into branches.
  live: Bit = 1,
}
  claim not @has_left or @live == 0

inline fn Cursor.begin(self, steps: [Step]) -> Op {
  if @next > steps.size - max_steps { panic("a program ends with a halt, and then spare steps") }
  Op { first: @next, jumps_left: @jumps_left, steps: steps[@next..@next + max_steps] }
}

inline fn Op.step(self) -> read Step { @steps[@done] }

// These two don't call `step`, since every arm uses them, and the compiler only inlines the
// dispatch loop while it has under 50,000 variables. Past that, check warns, and trials are much
// slower.
inline fn Op.x(self, cells: [Int]) -> Int {
  if @has_result { @result } else { cells[@steps[@done].x] }
}

inline fn Op.y(self, cells: [Int]) -> Int { cells[@steps[@done].y] }

inline fn Op.stop(self, reason: Reason?) -> Stop {
  link: Int? = if @has_result { @result } else { none }
  Stop { first: @first, done: @done, link, reason, jumps_left: @jumps_left }
}

// Finishes a step that has a result.
inline fn Op.give(self, result: Int) -> Op {
  Op { ..self, done: @done + 1, has_result: true, result }
}

inline fn Op.give_checked(self, result: Int?, reason: Reason) -> Op fails Stop {
  @give(result else if @live != 0 { fail @stop(reason) } else { 0 })
}

// Saves the last step's result, so that the next step starts afresh.
inline fn Op.then(self, edit cells: [Int]) -> Op {
  from self
  claim identical(result, Op { ..self, has_result: false })
  claim @saves_result(old cells, cells)

  if @has_result {
    to = @steps[@done - 1].to
    if not @has_left { cells[to] = (@result & -@live) | (cells[to] & (@live - 1)) }
  }

  Op { ..self, has_result: false }
}

// Ends a dispatch that has no jump.
inline fn Op.end(self, edit cells: [Int]) -> Cursor {
  claim @saves_result(old cells, cells)
  claim result.next == @first + @done and result.jumps_left == @jumps_left

  @then(edit cells).go_on()
}

inline fn Op.go_on(self) -> Cursor { Cursor { next: @first + @done, jumps_left: @jumps_left } }

inline fn Op.skip(self) -> Op { Op { ..self, done: @done + 1, has_result: false } }

inline fn Op.push(self) -> Op {
  claim @gives(:value(@own().constant()), result)

  @give(@step().constant())
}

inline fn Op.move(self, cells: [Int]) -> Op {
  from self
  claim @gives(:value(@x_in(cells)), result)

  if @has_left { return @give(0) }
  @give(@x(cells))
}

inline fn Op.swap(self, edit cells: [Int]) -> Op {
  from self
  spec half_done = (old cells).with_item_at(@own().x, @y_in(old cells))

  claim @is_followed_by(result) and cells == half_done.with_item_at(@own().y, @x_in(old cells))

  (cells[@step().x], cells[@step().y]) = (@y(cells), @x(cells))
  @skip()
}

inline fn Op.add(self, cells: [Int]) -> Op fails Stop {
  from self
  claim if succeeds { @gives(@answer(:add, cells), result) }
  claim if fails stop { @live == 1 and @stops(@answer(:add, cells), stop) }

  if @has_left { return @give(0) }
  @give_checked(@x(cells).checked_add(@y(cells)), :overflow)
}

inline fn Op.inc(self, edit cells: [Int]) -> Op fails Stop {
  from self
  spec sum = exact(value_in(old cells, @own().x), :add, @own().constant())
  claim if succeeds {
    @is_followed_by(result) and @saves(sum, @own().x, old cells, cells)
  }

  claim if fails stop { @live == 1 and @stops(sum, stop) and cells == old cells }

  if @has_left { return @skip() }
  @add_to(edit cells[@step().x], @step().constant())
}

inline fn Op.acc(self, edit cells: [Int]) -> Op fails Stop {
  from self
  spec sum = @answer(:add, old cells)
  claim if succeeds {
    @is_followed_by(result) and @saves(sum, @own().y, old cells, cells)
  }

  claim if fails stop { @live == 1 and @stops(sum, stop) and cells == old cells }

  if @has_left { return @skip() }
  amount = @x(cells)
  @add_to(edit cells[@step().y], amount)
}

// After a `when`, masking the amount is quicker than masking the sum.
inline fn Op.add_to(self, edit cell: Int, amount: Int) -> Op fails Stop {
  from self

  cell = cell.checked_add(amount & -@live) else fail @stop(:overflow)
  @skip()
}

inline fn Op.sub(self, cells: [Int]) -> Op fails Stop {
  from self
  claim if succeeds { @gives(@answer(:sub, cells), result) }
  claim if fails stop { @live == 1 and @stops(@answer(:sub, cells), stop) }

  if @has_left { return @give(0) }
  @give_checked(@x(cells).checked_sub(@y(cells)), :overflow)
}

inline fn Op.rsub(self, cells: [Int]) -> Op fails Stop {
  from self
  claim if succeeds { @gives(@answer(:rsub, cells), result) }
  claim if fails stop { @live == 1 and @stops(@answer(:rsub, cells), stop) }

  if @has_left { return @give(0) }
  @give_checked(@y(cells).checked_sub(@x(cells)), :overflow)
}

inline fn Op.mul(self, cells: [Int]) -> Op fails Stop {
  from self
  claim if succeeds { @gives(@answer(:mul, cells), result) }
  claim if fails stop { @live == 1 and @stops(@answer(:mul, cells), stop) }

  if @has_left { return @give(0) }
  @give_checked(@x(cells).checked_mul(@y(cells)), :overflow)
}

inline fn Op.div(self, cells: [Int]) -> Op fails Stop {
  from self
  claim if succeeds { @gives(@answer(:div, cells), result) }
  claim if fails stop { @stops(@answer(:div, cells), stop) }

  if @y(cells) == 0 { fail @stop(:division_by_zero) }
  @give_checked(@x(cells).checked_div(@y(cells)), :overflow)
}

inline fn Op.rem(self, cells: [Int]) -> Op {
  from self
  claim if succeeds { @gives(@answer(:rem, cells), result) }
  claim if fails stop { @stops(@answer(:rem, cells), stop) }

  if @y(cells) == 0 { fail @stop(:division_by_zero) }

  // The smallest Int's quotient by -1 overflows, but its remainder is still 0.
  @give(if @y(cells) == -1 { 0 } else { @x(cells) % @y(cells) })
}

inline fn Op.divk(self, cells: [Int]) -> Op {
  from self
  claim if @has_reciprocal(cells) { @gives(@answer(:divk, cells), result) }

  proof if @has_reciprocal(cells) {
    quotient_is_exact(@x_in(cells), @own().reciprocal(), @own().shift(), @y_in(cells))
  }

  if @has_left { return @give(0) }
  @give(quotient(@x(cells), @step().reciprocal(), @step().shift()))
}

inline fn Op.remk(self, cells: [Int]) -> Op {
  from self
  claim if @has_reciprocal(cells) { @gives(@answer(:remk, cells), result) }

  multiple = @divk(cells).result.checked_mul(@y(cells)) else panic("it's no larger than x")
  @give(@x(cells).checked_sub(multiple) else panic("it has x's sign"))
}

inline fn Op.band(self, cells: [Int]) -> Op {
  from self
  claim @gives(@answer(:band, cells), result)

  @give(@x(cells) & @y(cells))
}

inline fn Op.bor(self, cells: [Int]) -> Op {
  from self
  claim @gives(@answer(:bor, cells), result)

  if @has_left { return @give(0) }
  @give(@x(cells) | @y(cells))
}

inline fn Op.bxor(self, cells: [Int]) -> Op {
  from self
  claim @gives(@answer(:bxor, cells), result)

  @give(@x(cells) ^ @y(cells))
}

inline fn Op.shl(self, cells: [Int]) -> Op {
  from self
  claim if succeeds { @gives(@answer(:shl, cells), result) }
  claim if fails stop { @stops(@answer(:shl, cells), stop) }

  @give(@x(cells) <<% @shift_count(cells))
}

inline fn Op.shr(self, cells: [Int]) -> Op {
  from self
  claim if succeeds { @gives(@answer(:shr, cells), result) }
  claim if fails stop { @stops(@answer(:shr, cells), stop) }

  @give(@x(cells) >> @shift_count(cells))
}

inline fn Op.cmp(self, cells: [Int]) -> Op {
  from self
  claim @gives(@answer(:cmp, cells), result)

  @give(Int(@compares(cells)))
}

inline fn Op.cmpk(self, cells: [Int]) -> Op {
  from self
  claim @gives(@answer(:cmpk, cells), result)

  @give(Int(@step().admits(@x(cells))))
}

inline fn Op.get(self, cells: [Int], arrays: [List<Int>]) -> Op fails Stop {
  from self
  claim if succeeds { @gives(@item(arrays, @x_in(cells)), result) }
  claim if fails stop { @live == 1 and @stops(@item(arrays, @x_in(cells)), stop) }

  if @has_left { return @give(0) }

  // If it's masked, it reads item 0, which stays in the cache. The run would otherwise wait on
  // memory for an item that it doesn't need.
  index = @x(cells) & -@live
  item = arrays[@step().array].get(index)

  // This just tests `live`. Without the index, the compiler would make the `when`'s test again, and
  // run out of registers by keeping its operands.
  @give(item else if (index | @live) != 0 { fail @stop(:index_out_of_range) } else { 0 })
}

inline fn Op.shift_count(self, cells: [Int]) -> Int fails Stop {
  count = @y(cells)
  if not 0 <= count < 64 { fail @stop(:shift_out_of_range) }
  count
}

// Makes any of the six comparisons, without a branch.
inline fn Op.compares(self, cells: [Int]) -> Bool {
  @step().admits(Int(@x(cells) > @y(cells)) - Int(@x(cells) < @y(cells)))
}

inline fn Op.set(self, cells: [Int], edit arrays: [List<Int>]) -> Op fails Stop {
  from self
  claim if succeeds {
    @is_followed_by(result) and @writes(@y_in(cells), @x_in(cells), old arrays, arrays)
  }

  claim if fails stop {
    @stops(@item(arrays, @y_in(cells)), stop) and arrays == old arrays
  }

  @write(edit arrays, @y(cells), @x(cells))
}

inline fn Op.setat(self, cells: [Int], edit arrays: [List<Int>]) -> Op fails Stop {
  from self
  claim if succeeds {
    @is_followed_by(result) and @writes(@x_in(cells), @y_in(cells), old arrays, arrays)
  }

  claim if fails stop {
    @stops(@item(arrays, @x_in(cells)), stop) and arrays == old arrays
  }

  @write(edit arrays, @x(cells), @y(cells))
}

inline fn Op.write(self, edit arrays: [List<Int>], index: Int, value: Int) -> Op fails Stop {
  from self

  edit item = arrays[@step().array].get(index) else fail @stop(:index_out_of_range)
  item = value
  @skip()
}

inline fn Op.when(self, cells: [Int], count: fn(Size, Size)) -> Op fails Stop {
  from self
  spec jumps = @live == 1 and @passes(:cmp, cells)
  claim if succeeds { @masks(jumps, result) }
  claim if fails stop { jumps and @is_out_of_jumps(stop) }

  if @has_left { return @skip() }
  @skip_rest_if(@compares(cells), count)
}

inline fn Op.whenk(self, cells: [Int], count: fn(Size, Size)) -> Op fails Stop {
  from self
  spec jumps = @live == 1 and @passes(:jk, cells)
  claim if succeeds { @masks(jumps, result) }
  claim if fails stop { jumps and @is_out_of_jumps(stop) }

  if @has_left { return @skip() }
  @skip_rest_if(@step().admits(@x(cells)), count)
}

// Jumps to the end of the dispatch. Unless its step is a branch, it does that by masking the steps
// that are left, which costs their time but leaves the processor nothing to mispredict.
inline fn Op.skip_rest_if(self, holds: Bool, count: fn(Size, Size)) -> Op fails Stop {
  from self

  live = @live & Int(not holds)
  if @step().is_branch() {
    if live == 0 {
      if @jumps_left < @live { fail @out_of_jumps() }
      return Op { ..@skip(), jumps_left: @jumps_left - @live, live: 0, has_left: true }
    }

    // With `live` as a constant, a later read needn't wait for this test's operands.
    count(@first + @done + 1, 1)
    return Op { ..@skip(), live: 1 }
  }

  jumps_left = @jumps_left - @live + live
  if jumps_left < 0 { fail @out_of_jumps() }
  count(@first + @done + 1, live)
  Op { ..@skip(), jumps_left, live }
}

// With a constant for jumps_left, the caller needn't keep the old number while it tests the new.
inline fn Op.out_of_jumps(self) -> Stop { Stop { ..@stop(:too_many_jumps), jumps_left: 0 } }

// Any other jump is its dispatch's last step.
inline fn Op.jump(self) -> Cursor fails Stop {
  claim if succeeds { @branches(true, result) }
  claim if fails stop { @is_out_of_jumps(stop) }

  if @jumps_left == 0 { fail @stop(:too_many_jumps) }
  Cursor { next: @step().target, jumps_left: @jumps_left - 1 }
}

// Jumps, and then makes the next dispatch itself if it's one of the tests that loops usually have.
// Comparing the opcode costs much less than the dispatch loop's jump through a table.
inline fn Op.again(
  self,
  cells: [Int],
  steps: [Step],
  edit last: LastLoop,
  count: fn(Size, Size),
) -> Cursor fails Stop {
  top = @jump_back(edit last)
  test = top.begin(steps)
  opcode = test.step().opcode
  if opcode == :jge {
    count(top.next, 1)
    test.jge(cells)
  } else if opcode == :jk {
    count(top.next, 1)
    test.jk(cells)
  } else if opcode == :jgt {
    count(top.next, 1)
    test.jgt(cells)
  } else {
    top
  }
}

// Finding the target takes a load that each pass of a short loop would have to wait for, so this
// keeps the last one in a register.
inline fn Op.jump_back(self, edit last: LastLoop) -> Cursor fails Stop {
  claim if succeeds and ((old last).end != @first or (old last).top == @own().target) {
    @branches(true, result) and last.end == @first and last.top == @own().target
  }

  claim if fails stop { @is_out_of_jumps(stop) }

  if @first == last.end {
    // If this test were shared with `jump`, the compiler could merge the two paths, and wait
    // anyway.
    if @jumps_left < 1 { fail @stop(:too_many_jumps) }
    return Cursor { next: last.top, jumps_left: @jumps_left - 1 }
  }

  top = @jump()
  last = LastLoop { end: @first, top: top.next }
  top
}

inline fn Op.jump_if(self, is_taken: Bool) -> Cursor fails Stop {
  if is_taken { @jump() } else { @skip().go_on() }
}

inline fn Op.jeq(self, cells: [Int]) -> Cursor fails Stop {
  claim if succeeds { @branches(@passes(:jeq, cells), result) }
  claim if fails stop { @passes(:jeq, cells) and @is_out_of_jumps(stop) }

  @jump_if(@x(cells) == @y(cells))
}

inline fn Op.jne(self, cells: [Int]) -> Cursor fails Stop {
  claim if succeeds { @branches(@passes(:jne, cells), result) }
  claim if fails stop { @passes(:jne, cells) and @is_out_of_jumps(stop) }

  @jump_if(@x(cells) != @y(cells))
}

inline fn Op.jlt(self, cells: [Int]) -> Cursor fails Stop {
  claim if succeeds { @branches(@passes(:jlt, cells), result) }
  claim if fails stop { @passes(:jlt, cells) and @is_out_of_jumps(stop) }

  @jump_if(@x(cells) < @y(cells))
}

inline fn Op.jle(self, cells: [Int]) -> Cursor fails Stop {
  claim if succeeds { @branches(@passes(:jle, cells), result) }
  claim if fails stop { @passes(:jle, cells) and @is_out_of_jumps(stop) }

  @jump_if(@x(cells) <= @y(cells))
}

inline fn Op.jgt(self, cells: [Int]) -> Cursor fails Stop {
  claim if succeeds { @branches(@passes(:jgt, cells), result) }
  claim if fails stop { @passes(:jgt, cells) and @is_out_of_jumps(stop) }

  @jump_if(@x(cells) > @y(cells))
}

inline fn Op.jge(self, cells: [Int]) -> Cursor fails Stop {
  claim if succeeds { @branches(@passes(:jge, cells), result) }
  claim if fails stop { @passes(:jge, cells) and @is_out_of_jumps(stop) }

  @jump_if(@x(cells) >= @y(cells))
}

inline fn Op.jk(self, cells: [Int]) -> Cursor fails Stop {
  claim if succeeds { @branches(@passes(:jk, cells), result) }
  claim if fails stop { @passes(:jk, cells) and @is_out_of_jumps(stop) }

  @jump_if(@step().admits(@x(cells)))
}

inline fn Op.call(self, edit cells: [Int], edit calls: CallStack) -> Cursor fails Stop {
  claim if succeeds { @branches(true, result) }
  claim if fails stop {
    @is_out_of_jumps(stop) or (@jumps_left > 0 and @stops(:fault(:out_of_stack), stop))
  }

  claim if fails { cells == old cells }

  start = @jump()
  if not calls.enter(@step().call(), @first, edit cells) { fail @stop(:out_of_stack) }
  start
}

inline fn Op.leave(self, edit cells: [Int], steps: [Step], edit calls: CallStack) -> Cursor {
  call = calls.leave(steps, @step().height(), edit cells)
  Cursor { next: Int(call) + 1, jumps_left: @jumps_left }
}
