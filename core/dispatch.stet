// The dispatch loop. Each arm spells out its opcode's name.

part of machine

// Runs until a halt or a fault. It calls on_dispatch with the first step of each dispatch.
pub inline fn execute(
  code: Code,
  edit cells: List<Int>,
  edit arrays: List<List<Int>>,
  max_jumps: Size,
  on_dispatch: fn(Size),
) -> Stop {
  require cells.size == code.cell_count, arrays.size == code.array_count

  // The machine holds the lists while it runs, so that their addresses stay in registers.
  var m = Machine { cells: cells.take(), arrays: arrays.take(), next: 0, jumps_left: max_jumps }
  stop = dispatch_all(code.steps, edit m, on_dispatch) catch stop { stop }
  (cells, arrays) = (take m.cells, take m.arrays)
  stop
}

inline fn dispatch_all(steps: [Step], edit m: Machine, on_dispatch: fn(Size)) -> Stop fails Stop {
  loop {
    op = Op { steps: steps[m.next..m.next + max_steps] }
    on_dispatch(m.next)
    match op.step().opcode {
      :skip => op.skip().end(edit m)
      :drop => op.skip().end(edit m)
      :push => op.push().end(edit m)
      :move => op.move(m).end(edit m)
      :swap => op.swap(edit m).end(edit m)
      :add => op.add(m).end(edit m)
      :sub => op.sub(m).end(edit m)
      :rsub => op.rsub(m).end(edit m)
      :mul => op.mul(m).end(edit m)
      :div => op.div(m).end(edit m)
      :rem => op.rem(m).end(edit m)
      :band => op.band(m).end(edit m)
      :bor => op.bor(m).end(edit m)
      :bxor => op.bxor(m).end(edit m)
      :shl => op.shl(m).end(edit m)
      :shr => op.shr(m).end(edit m)
      :cmp => op.cmp(m).end(edit m)
      :cmpk => op.cmpk(m).end(edit m)
      :get => op.get(m).end(edit m)
      :set => op.set(edit m).end(edit m)
      :setat => op.setat(edit m).end(edit m)
      :halt => return op.stop(m, none)
      :jump => op.jump(edit m)
      :jeq => op.jeq(edit m)
      :jne => op.jne(edit m)
      :jlt => op.jlt(edit m)
      :jle => op.jle(edit m)
      :jgt => op.jgt(edit m)
      :jge => op.jge(edit m)
      :jk => op.jk(edit m)
      :mul_add => op.mul(m).add(m).end(edit m)
      :add_get => op.add(m).get(m).end(edit m)
      :get_add => op.get(m).add(m).end(edit m)
      :get_jeq => op.get(m).jeq(edit m)
      :get_jne => op.get(m).jne(edit m)
      :get_jlt => op.get(m).jlt(edit m)
      :get_jle => op.get(m).jle(edit m)
      :get_jgt => op.get(m).jgt(edit m)
      :get_jge => op.get(m).jge(edit m)
      :get_jk => op.get(m).jk(edit m)
      :add_then_jump => op.add(m).then(edit m).jump(edit m)
      :add_then_jeq => op.add(m).then(edit m).jeq(edit m)
      :add_then_jne => op.add(m).then(edit m).jne(edit m)
      :add_then_jlt => op.add(m).then(edit m).jlt(edit m)
      :add_then_jle => op.add(m).then(edit m).jle(edit m)
      :add_then_jgt => op.add(m).then(edit m).jgt(edit m)
      :add_then_jge => op.add(m).then(edit m).jge(edit m)
      :add_then_jk => op.add(m).then(edit m).jk(edit m)
    }
  }
}
