// The terms in which each step's claims say what it does.

part of machine

spec fn Op.own(self) -> Step { @steps.get(@done) else Step { opcode: :halt } }

spec fn Op.x_in(self, cells: [Int]) -> Int {
  if @has_result { @result } else { value_in(cells, @own().x) }
}

spec fn Op.y_in(self, cells: [Int]) -> Int { value_in(cells, @own().y) }

spec fn Op.answer(self, single: Opcode, cells: [Int]) -> Answer {
  answer(single, @own(), @x_in(cells), @y_in(cells))
}

spec fn Op.passes(self, single: Opcode, cells: [Int]) -> Bool {
  passes(single, @own(), @x_in(cells), @y_in(cells))
}

spec fn Op.has_reciprocal(self, cells: [Int]) -> Bool {
  is_reciprocal(@own().reciprocal(), @own().shift(), @y_in(cells))
}

spec fn Op.item(self, arrays: [List<Int>], index: Int) -> Answer {
  items = arrays.get(@own().array) else return :meaningless
  item = items.get(index) else return :fault(:index_out_of_range)
  :value(item)
}

// The same dispatch, one step on.
spec fn Op.moves_on(self, next: Op) -> Bool {
  next.first == @first and next.steps == @steps and next.done == @done + 1
}

// It has moved on without a jump, and has no result to save.
spec fn Op.is_followed_by(self, next: Op) -> Bool {
  @moves_on(next) and next.jumps_left == @jumps_left and next.live == @live and not next.has_result
}

// It has moved on with this answer. Only a step that was jumped over gets past a fault.
spec fn Op.gives(self, wanted: Answer, next: Op) -> Bool {
  @moves_on(next)
    and next.jumps_left == @jumps_left
    and next.live == @live
    and next.has_result
    and (@live == 0 or wanted == :value(next.result))
}

// The answer is a fault, and the run has stopped for that reason at this very step. The stop has
// the step's x, unless that's in its cell.
spec fn Op.stops(self, wanted: Answer, stop: Stop) -> Bool {
  wanted is :fault(reason)
    and stop.reason == reason
    and stop.first + stop.done == @first + @done
    and stop.jumps_left == @jumps_left
    and if @has_result { stop.link == @result } else { stop.link is none }
}

// The answer is in that cell and no other has changed. If the step was jumped over, none has.
spec fn Op.saves(self, wanted: Answer, cell: Int, before: [Int], after: [Int]) -> Bool {
  if @live == 0 { return after == before }
  wanted is :value(value) and 0 <= cell < before.size and after == before.with_item_at(cell, value)
}

// Any result is in its step's cell, unless that step was jumped over. No other cell has changed.
spec fn Op.saves_result(self, before: [Int], after: [Int]) -> Bool {
  if not @has_result { return after == before }
  @steps.get(@done - 1) is some(step) and @saves(:value(@result), step.to, before, after)
}

spec fn Op.writes(self, index: Int, value: Int, before: [List<Int>], after: [List<Int>]) -> Bool {
  array = @own().array
  array < before.size
    and 0 <= index < before[array].size
    and after.size == before.size
    and after[array] == before[array].with_item_at(index, value)
    and every other in 0..before.size { other == array or after[other] == before[other] }
}

// A `when` that jumps uses up a jump as any other would, and masks all the steps that are left.
spec fn Op.masks(self, jumps: Bool, next: Op) -> Bool {
  @moves_on(next)
    and not next.has_result
    and next.jumps_left == @jumps_left - Int(jumps)
    and next.live == if jumps { 0 } else { @live }
}

spec fn Op.branches(self, is_taken: Bool, cursor: Cursor) -> Bool {
  cursor.jumps_left == @jumps_left - Int(is_taken)
    and cursor.next == if is_taken { Int(@own().target) } else { @first + @done + 1 }
}

spec fn Op.is_out_of_jumps(self, stop: Stop) -> Bool {
  @jumps_left == 0 and @stops(:fault(:too_many_jumps), stop)
}
