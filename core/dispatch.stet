// The dispatch loop. Each arm spells out its opcode's name.

part of machine

// Runs until a halt or a fault.
pub fn run(
  code: Code,
  edit cells: List<Int>,
  edit arrays: List<List<Int>>,
  max_jumps: Size,
) -> Stop {
  execute(code, edit cells, edit arrays, max_jumps, (_, _) => {})
}

// Also counts the first step of each dispatch, and each step after a `when` that didn't jump.
pub fn run_counting(
  code: Code,
  edit cells: List<Int>,
  edit arrays: List<List<Int>>,
  max_jumps: Size,
  edit counts: [Int],
) -> Stop {
  require counts.size == code.steps.size

  execute(code, edit cells, edit arrays, max_jumps, (step, runs) => { counts[step] += runs })
}

inline fn execute(
  code: Code,
  edit cells: List<Int>,
  edit arrays: List<List<Int>>,
  max_jumps: Size,
  count: fn(Size, Size),
) -> Stop {
  require cells.size == code.cell_count, arrays.size == code.array_count

  // The machine holds the lists while it runs, so that their addresses stay in registers.
  var m = Machine { cells: cells.take(), arrays: arrays.take(), next: 0, jumps_left: max_jumps }
  stop = dispatch_all(code.steps, edit m, count) catch stop { stop }
  (cells, arrays) = (take m.cells, take m.arrays)
  stop
}

inline fn dispatch_all(steps: [Step], edit m: Machine, count: fn(Size, Size)) -> Stop fails Stop {
  loop {
    op = Op { steps: steps[m.next..m.next + max_steps] }
    count(m.next, 1)
    match op.step().opcode {
      :skip => op.skip().end(edit m)
      :drop => op.skip().end(edit m)
      :push => op.push().end(edit m)
      :move => op.move(m).end(edit m)
      :swap => op.swap(edit m).end(edit m)
      :add => op.add(m).end(edit m)
      :sub => op.sub(m).end(edit m)
      :rsub => op.rsub(m).end(edit m)
      :mul => op.mul(m).end(edit m)
      :div => op.div(m).end(edit m)
      :rem => op.rem(m).end(edit m)
      :band => op.band(m).end(edit m)
      :bor => op.bor(m).end(edit m)
      :bxor => op.bxor(m).end(edit m)
      :shl => op.shl(m).end(edit m)
      :shr => op.shr(m).end(edit m)
      :cmp => op.cmp(m).end(edit m)
      :cmpk => op.cmpk(m).end(edit m)
      :get => op.get(m).end(edit m)
      :set => op.set(edit m).end(edit m)
      :setat => op.setat(edit m).end(edit m)
      :halt => return op.stop(m, none)
      :jump => op.jump(edit m)
      :again => op.again(edit m, steps, count)
      :jeq => op.jeq(edit m)
      :jne => op.jne(edit m)
      :jlt => op.jlt(edit m)
      :jle => op.jle(edit m)
      :jgt => op.jgt(edit m)
      :jge => op.jge(edit m)
      :jk => op.jk(edit m)
      :get_add => op.get(m).add(m).end(edit m)
      :get_sub => op.get(m).sub(m).end(edit m)
      :get_rsub => op.get(m).rsub(m).end(edit m)
      :get_mul => op.get(m).mul(m).end(edit m)
      :get_div => op.get(m).div(m).end(edit m)
      :get_rem => op.get(m).rem(m).end(edit m)
      :get_band => op.get(m).band(m).end(edit m)
      :get_bor => op.get(m).bor(m).end(edit m)
      :get_bxor => op.get(m).bxor(m).end(edit m)
      :get_shr => op.get(m).shr(m).end(edit m)
      :get_cmp => op.get(m).cmp(m).end(edit m)
      :get_cmpk => op.get(m).cmpk(m).end(edit m)
      :get_get => op.get(m).get(m).end(edit m)
      :get_set => op.get(m).set(edit m).end(edit m)
      :add_add => op.add(m).add(m).end(edit m)
      :add_sub => op.add(m).sub(m).end(edit m)
      :add_mul => op.add(m).mul(m).end(edit m)
      :add_div => op.add(m).div(m).end(edit m)
      :add_rem => op.add(m).rem(m).end(edit m)
      :add_band => op.add(m).band(m).end(edit m)
      :add_shr => op.add(m).shr(m).end(edit m)
      :add_get => op.add(m).get(m).end(edit m)
      :add_set => op.add(m).set(edit m).end(edit m)
      :add_setat => op.add(m).setat(edit m).end(edit m)
      :sub_add => op.sub(m).add(m).end(edit m)
      :sub_mul => op.sub(m).mul(m).end(edit m)
      :sub_div => op.sub(m).div(m).end(edit m)
      :sub_rem => op.sub(m).rem(m).end(edit m)
      :sub_band => op.sub(m).band(m).end(edit m)
      :sub_get => op.sub(m).get(m).end(edit m)
      :sub_set => op.sub(m).set(edit m).end(edit m)
      :mul_add => op.mul(m).add(m).end(edit m)
      :mul_sub => op.mul(m).sub(m).end(edit m)
      :mul_rsub => op.mul(m).rsub(m).end(edit m)
      :mul_div => op.mul(m).div(m).end(edit m)
      :mul_rem => op.mul(m).rem(m).end(edit m)
      :mul_band => op.mul(m).band(m).end(edit m)
      :mul_shr => op.mul(m).shr(m).end(edit m)
      :mul_set => op.mul(m).set(edit m).end(edit m)
      :div_add => op.div(m).add(m).end(edit m)
      :rem_add => op.rem(m).add(m).end(edit m)
      :rem_get => op.rem(m).get(m).end(edit m)
      :rem_set => op.rem(m).set(edit m).end(edit m)
      :band_get => op.band(m).get(m).end(edit m)
      :band_set => op.band(m).set(edit m).end(edit m)
      :bor_band => op.bor(m).band(m).end(edit m)
      :bxor_add => op.bxor(m).add(m).end(edit m)
      :bxor_mul => op.bxor(m).mul(m).end(edit m)
      :bxor_rem => op.bxor(m).rem(m).end(edit m)
      :bxor_band => op.bxor(m).band(m).end(edit m)
      :bxor_set => op.bxor(m).set(edit m).end(edit m)
      :shl_add => op.shl(m).add(m).end(edit m)
      :shl_bor => op.shl(m).bor(m).end(edit m)
      :shl_bxor => op.shl(m).bxor(m).end(edit m)
      :shr_band => op.shr(m).band(m).end(edit m)
      :shr_bxor => op.shr(m).bxor(m).end(edit m)
      :get_add_add => op.get(m).add(m).add(m).end(edit m)
      :get_add_div => op.get(m).add(m).div(m).end(edit m)
      :get_add_rem => op.get(m).add(m).rem(m).end(edit m)
      :get_add_band => op.get(m).add(m).band(m).end(edit m)
      :get_add_set => op.get(m).add(m).set(edit m).end(edit m)
      :get_mul_add => op.get(m).mul(m).add(m).end(edit m)
      :get_mul_add_rem => op.get(m).mul(m).add(m).rem(m).end(edit m)
      :get_bxor_band => op.get(m).bxor(m).band(m).end(edit m)
      :get_cmpk_band => op.get(m).cmpk(m).band(m).end(edit m)
      :get_cmpk_bor => op.get(m).cmpk(m).bor(m).end(edit m)
      :add_add_rem => op.add(m).add(m).rem(m).end(edit m)
      :add_rem_set => op.add(m).rem(m).set(edit m).end(edit m)
      :add_get_add => op.add(m).get(m).add(m).end(edit m)
      :add_get_mul => op.add(m).get(m).mul(m).end(edit m)
      :add_get_set => op.add(m).get(m).set(edit m).end(edit m)
      :sub_div_add => op.sub(m).div(m).add(m).end(edit m)
      :mul_add_rem => op.mul(m).add(m).rem(m).end(edit m)
      :mul_add_band => op.mul(m).add(m).band(m).end(edit m)
      :mul_add_get => op.mul(m).add(m).get(m).end(edit m)
      :mul_add_set => op.mul(m).add(m).set(edit m).end(edit m)
      :mul_add_setat => op.mul(m).add(m).setat(edit m).end(edit m)
      :mul_add_get_mul_add => op.mul(m).add(m).get(m).mul(m).add(m).end(edit m)
      :move_then_move => op.move(m).then(edit m).move(m).end(edit m)
      :move_then_add => op.move(m).then(edit m).add(m).end(edit m)
      :move_then_get => op.move(m).then(edit m).get(m).end(edit m)
      :add_then_move => op.add(m).then(edit m).move(m).end(edit m)
      :add_then_add => op.add(m).then(edit m).add(m).end(edit m)
      :add_then_get => op.add(m).then(edit m).get(m).end(edit m)
      :add_then_get_set => op.add(m).then(edit m).get(m).set(edit m).end(edit m)
      :add_then_add_get_set => op.add(m).then(edit m).add(m).get(m).set(edit m).end(edit m)
      :get_then_move => op.get(m).then(edit m).move(m).end(edit m)
      :get_then_get => op.get(m).then(edit m).get(m).end(edit m)
      :get_then_get_add => op.get(m).then(edit m).get(m).add(m).end(edit m)
      :get_then_get_sub => op.get(m).then(edit m).get(m).sub(m).end(edit m)
      :get_then_get_mul => op.get(m).then(edit m).get(m).mul(m).end(edit m)
      :get_then_get_mul_add => op.get(m).then(edit m).get(m).mul(m).add(m).end(edit m)
      :get_then_get_set => op.get(m).then(edit m).get(m).set(edit m).end(edit m)
      :get_then_add_get => op.get(m).then(edit m).add(m).get(m).end(edit m)
      :get_then_get_cmpk => op.get(m).then(edit m).get(m).cmpk(m).end(edit m)
      :get_cmpk_then_get_cmpk_band =>
        op.get(m).cmpk(m).then(edit m).get(m).cmpk(m).band(m).end(edit m)
      :mul_then_get_add => op.mul(m).then(edit m).get(m).add(m).end(edit m)
      :mul_then_get_add_rem => op.mul(m).then(edit m).get(m).add(m).rem(m).end(edit m)
      :mul_add_then_get_set => op.mul(m).add(m).then(edit m).get(m).set(edit m).end(edit m)
      :shl_then_shr_bxor => op.shl(m).then(edit m).shr(m).bxor(m).end(edit m)
      :shl_then_shr_bor => op.shl(m).then(edit m).shr(m).bor(m).end(edit m)
      :setat_then_setat => op.setat(edit m).then(edit m).setat(edit m).end(edit m)
      :get_set_then_setat => op.get(m).set(edit m).then(edit m).setat(edit m).end(edit m)
      :get_jeq => op.get(m).jeq(edit m)
      :get_jne => op.get(m).jne(edit m)
      :get_jlt => op.get(m).jlt(edit m)
      :get_jle => op.get(m).jle(edit m)
      :get_jgt => op.get(m).jgt(edit m)
      :get_jge => op.get(m).jge(edit m)
      :get_jk => op.get(m).jk(edit m)
      :add_get_jeq => op.add(m).get(m).jeq(edit m)
      :add_get_jne => op.add(m).get(m).jne(edit m)
      :add_get_jlt => op.add(m).get(m).jlt(edit m)
      :add_get_jle => op.add(m).get(m).jle(edit m)
      :add_get_jgt => op.add(m).get(m).jgt(edit m)
      :add_get_jge => op.add(m).get(m).jge(edit m)
      :add_get_jk => op.add(m).get(m).jk(edit m)
      :add_jeq => op.add(m).jeq(edit m)
      :add_jne => op.add(m).jne(edit m)
      :add_jlt => op.add(m).jlt(edit m)
      :add_jle => op.add(m).jle(edit m)
      :add_jgt => op.add(m).jgt(edit m)
      :add_jge => op.add(m).jge(edit m)
      :add_jk => op.add(m).jk(edit m)
      :sub_jk => op.sub(m).jk(edit m)
      :rem_jk => op.rem(m).jk(edit m)
      :band_jk => op.band(m).jk(edit m)
      :get_add_jk => op.get(m).add(m).jk(edit m)
      :get_then_get_jeq => op.get(m).then(edit m).get(m).jeq(edit m)
      :get_then_get_jne => op.get(m).then(edit m).get(m).jne(edit m)
      :get_then_get_jlt => op.get(m).then(edit m).get(m).jlt(edit m)
      :get_then_get_jle => op.get(m).then(edit m).get(m).jle(edit m)
      :get_then_get_jgt => op.get(m).then(edit m).get(m).jgt(edit m)
      :get_then_get_jge => op.get(m).then(edit m).get(m).jge(edit m)
      :get_then_add_get_jeq => op.get(m).then(edit m).add(m).get(m).jeq(edit m)
      :get_then_add_get_jne => op.get(m).then(edit m).add(m).get(m).jne(edit m)
      :get_then_add_get_jlt => op.get(m).then(edit m).add(m).get(m).jlt(edit m)
      :get_then_add_get_jle => op.get(m).then(edit m).add(m).get(m).jle(edit m)
      :get_then_add_get_jgt => op.get(m).then(edit m).add(m).get(m).jgt(edit m)
      :get_then_add_get_jge => op.get(m).then(edit m).add(m).get(m).jge(edit m)
      :add_then_jump => op.add(m).then(edit m).jump(edit m)
      :add_then_jeq => op.add(m).then(edit m).jeq(edit m)
      :add_then_jne => op.add(m).then(edit m).jne(edit m)
      :add_then_jlt => op.add(m).then(edit m).jlt(edit m)
      :add_then_jle => op.add(m).then(edit m).jle(edit m)
      :add_then_jgt => op.add(m).then(edit m).jgt(edit m)
      :add_then_jge => op.add(m).then(edit m).jge(edit m)
      :add_then_jk => op.add(m).then(edit m).jk(edit m)
      :move_then_jump => op.move(m).then(edit m).jump(edit m)
      :setat_then_jump => op.setat(edit m).then(edit m).jump(edit m)
      :rem_then_jump => op.rem(m).then(edit m).jump(edit m)
      :band_then_jump => op.band(m).then(edit m).jump(edit m)
      :add_rem_then_jump => op.add(m).rem(m).then(edit m).jump(edit m)
      :add_div_then_jump => op.add(m).div(m).then(edit m).jump(edit m)
      :move_then_again => op.move(m).then(edit m).again(edit m, steps, count)
      :add_then_again => op.add(m).then(edit m).again(edit m, steps, count)
      :mul_add_then_again => op.mul(m).add(m).then(edit m).again(edit m, steps, count)
      :move_then_add_then_again =>
        op.move(m).then(edit m).add(m).then(edit m).again(edit m, steps, count)
      :add_then_add_then_again =>
        op.add(m).then(edit m).add(m).then(edit m).again(edit m, steps, count)
      :band_then_add_then_again =>
        op.band(m).then(edit m).add(m).then(edit m).again(edit m, steps, count)
      :setat_then_add_then_again =>
        op.setat(edit m).then(edit m).add(m).then(edit m).again(edit m, steps, count)
      :get_add_then_add_then_again =>
        op.get(m).add(m).then(edit m).add(m).then(edit m).again(edit m, steps, count)
      :get_set_then_add_then_again =>
        op.get(m).set(edit m).then(edit m).add(m).then(edit m).again(edit m, steps, count)
      :add_rem_then_add_then_again =>
        op.add(m).rem(m).then(edit m).add(m).then(edit m).again(edit m, steps, count)
      :add_set_then_add_then_again =>
        op.add(m).set(edit m).then(edit m).add(m).then(edit m).again(edit m, steps, count)
      :add_setat_then_add_then_again =>
        op.add(m).setat(edit m).then(edit m).add(m).then(edit m).again(edit m, steps, count)
      :mul_add_then_add_then_again =>
        op.mul(m).add(m).then(edit m).add(m).then(edit m).again(edit m, steps, count)
      :get_add_rem_then_add_then_again =>
        op.get(m).add(m).rem(m).then(edit m).add(m).then(edit m).again(edit m, steps, count)
      :get_add_set_then_add_then_again =>
        op.get(m).add(m).set(edit m).then(edit m).add(m).then(edit m).again(edit m, steps, count)
      :get_mul_add_then_add_then_again =>
        op.get(m).mul(m).add(m).then(edit m).add(m).then(edit m).again(edit m, steps, count)
      :get_bxor_band_then_add_then_again =>
        op.get(m).bxor(m).band(m).then(edit m).add(m).then(edit m).again(edit m, steps, count)
      :get_mul_add_rem_then_add_then_again =>
        op.get(m).mul(m).add(m).rem(m).then(edit m).add(m).then(edit m).again(edit m, steps, count)
      :add_then_get_set_then_add_then_again => op.add(m)
        .then(edit m)
        .get(m)
        .set(edit m)
        .then(edit m)
        .add(m)
        .then(edit m)
        .again(edit m, steps, count)
      :mul_add_get_mul_add_then_add_then_again => op.mul(m)
        .add(m)
        .get(m)
        .mul(m)
        .add(m)
        .then(edit m)
        .add(m)
        .then(edit m)
        .again(edit m, steps, count)
      :when_then_move => op.when(edit m, count).then(edit m).move(m).end(edit m)
      :when_then_add => op.when(edit m, count).then(edit m).add(m).end(edit m)
      :when_then_sub => op.when(edit m, count).then(edit m).sub(m).end(edit m)
      :when_then_get => op.when(edit m, count).then(edit m).get(m).end(edit m)
      :when_then_get_add => op.when(edit m, count).then(edit m).get(m).add(m).end(edit m)
      :when_then_get_mul_add => op.when(edit m, count).then(edit m).get(m).mul(m).add(m).end(edit m)
      :whenk_then_move => op.whenk(edit m, count).then(edit m).move(m).end(edit m)
      :whenk_then_add => op.whenk(edit m, count).then(edit m).add(m).end(edit m)
      :whenk_then_sub => op.whenk(edit m, count).then(edit m).sub(m).end(edit m)
      :whenk_then_get => op.whenk(edit m, count).then(edit m).get(m).end(edit m)
      :whenk_then_get_add => op.whenk(edit m, count).then(edit m).get(m).add(m).end(edit m)
      :whenk_then_get_mul_add =>
        op.whenk(edit m, count).then(edit m).get(m).mul(m).add(m).end(edit m)
      :get_when_then_move => op.get(m).when(edit m, count).then(edit m).move(m).end(edit m)
      :get_when_then_add => op.get(m).when(edit m, count).then(edit m).add(m).end(edit m)
      :get_when_then_sub => op.get(m).when(edit m, count).then(edit m).sub(m).end(edit m)
      :get_when_then_get => op.get(m).when(edit m, count).then(edit m).get(m).end(edit m)
      :get_when_then_get_add => op.get(m).when(edit m, count).then(edit m).get(m).add(m).end(edit m)
      :get_when_then_get_mul_add =>
        op.get(m).when(edit m, count).then(edit m).get(m).mul(m).add(m).end(edit m)
      :get_whenk_then_move => op.get(m).whenk(edit m, count).then(edit m).move(m).end(edit m)
      :get_whenk_then_add => op.get(m).whenk(edit m, count).then(edit m).add(m).end(edit m)
      :get_whenk_then_sub => op.get(m).whenk(edit m, count).then(edit m).sub(m).end(edit m)
      :get_whenk_then_get => op.get(m).whenk(edit m, count).then(edit m).get(m).end(edit m)
      :get_whenk_then_get_add =>
        op.get(m).whenk(edit m, count).then(edit m).get(m).add(m).end(edit m)
      :get_whenk_then_get_mul_add =>
        op.get(m).whenk(edit m, count).then(edit m).get(m).mul(m).add(m).end(edit m)
      :get_then_get_when_then_move =>
        op.get(m).then(edit m).get(m).when(edit m, count).then(edit m).move(m).end(edit m)
      :get_then_get_when_then_add =>
        op.get(m).then(edit m).get(m).when(edit m, count).then(edit m).add(m).end(edit m)
      :get_then_get_when_then_get_mul_add => op.get(m)
        .then(edit m)
        .get(m)
        .when(edit m, count)
        .then(edit m)
        .get(m)
        .mul(m)
        .add(m)
        .end(edit m)
      :get_add_whenk_then_move =>
        op.get(m).add(m).whenk(edit m, count).then(edit m).move(m).end(edit m)
      :get_add_whenk_then_add =>
        op.get(m).add(m).whenk(edit m, count).then(edit m).add(m).end(edit m)
      :get_add_whenk_then_get_mul_add =>
        op.get(m).add(m).whenk(edit m, count).then(edit m).get(m).mul(m).add(m).end(edit m)
      :get_cmpk_band_whenk_then_move =>
        op.get(m).cmpk(m).band(m).whenk(edit m, count).then(edit m).move(m).end(edit m)
      :get_cmpk_band_whenk_then_add =>
        op.get(m).cmpk(m).band(m).whenk(edit m, count).then(edit m).add(m).end(edit m)
      :get_cmpk_band_whenk_then_get_mul_add =>
        op.get(m).cmpk(m).band(m).whenk(edit m, count).then(edit m).get(m).mul(m).add(m).end(edit m)
      :add_get_when_then_move =>
        op.add(m).get(m).when(edit m, count).then(edit m).move(m).end(edit m)
      :add_get_when_then_add => op.add(m).get(m).when(edit m, count).then(edit m).add(m).end(edit m)
      :add_when_then_move => op.add(m).when(edit m, count).then(edit m).move(m).end(edit m)
      :add_when_then_add => op.add(m).when(edit m, count).then(edit m).add(m).end(edit m)
      :add_whenk_then_move => op.add(m).whenk(edit m, count).then(edit m).move(m).end(edit m)
      :add_whenk_then_add => op.add(m).whenk(edit m, count).then(edit m).add(m).end(edit m)
      :band_whenk_then_move => op.band(m).whenk(edit m, count).then(edit m).move(m).end(edit m)
      :band_whenk_then_add => op.band(m).whenk(edit m, count).then(edit m).add(m).end(edit m)
      :rem_whenk_then_move => op.rem(m).whenk(edit m, count).then(edit m).move(m).end(edit m)
      :rem_whenk_then_add => op.rem(m).whenk(edit m, count).then(edit m).add(m).end(edit m)
      :add_then_when_then_move =>
        op.add(m).then(edit m).when(edit m, count).then(edit m).move(m).end(edit m)
      :add_then_when_then_add =>
        op.add(m).then(edit m).when(edit m, count).then(edit m).add(m).end(edit m)
      :add_then_whenk_then_move =>
        op.add(m).then(edit m).whenk(edit m, count).then(edit m).move(m).end(edit m)
      :add_then_whenk_then_add =>
        op.add(m).then(edit m).whenk(edit m, count).then(edit m).add(m).end(edit m)
      :get_add_when_then_get_add =>
        op.get(m).add(m).when(edit m, count).then(edit m).get(m).add(m).end(edit m)
      :get_then_add_get_when_then_move =>
        op.get(m).then(edit m).add(m).get(m).when(edit m, count).then(edit m).move(m).end(edit m)
      :get_then_add_get_when_then_add =>
        op.get(m).then(edit m).add(m).get(m).when(edit m, count).then(edit m).add(m).end(edit m)
      :get_whenk_then_get_whenk_then_move => op.get(m)
        .whenk(edit m, count)
        .then(edit m)
        .get(m)
        .whenk(edit m, count)
        .then(edit m)
        .move(m)
        .end(edit m)
      :get_whenk_then_get_whenk_then_add => op.get(m)
        .whenk(edit m, count)
        .then(edit m)
        .get(m)
        .whenk(edit m, count)
        .then(edit m)
        .add(m)
        .end(edit m)
      :get_whenk_then_get_whenk_then_get_add => op.get(m)
        .whenk(edit m, count)
        .then(edit m)
        .get(m)
        .whenk(edit m, count)
        .then(edit m)
        .get(m)
        .add(m)
        .end(edit m)
      :get_whenk_then_get_whenk_then_get_mul_add => op.get(m)
        .whenk(edit m, count)
        .then(edit m)
        .get(m)
        .whenk(edit m, count)
        .then(edit m)
        .get(m)
        .mul(m)
        .add(m)
        .end(edit m)
      :get_whenk_then_get_then_get_when_then_move => op.get(m)
        .whenk(edit m, count)
        .then(edit m)
        .get(m)
        .then(edit m)
        .get(m)
        .when(edit m, count)
        .then(edit m)
        .move(m)
        .end(edit m)
      :get_whenk_then_get_then_get_when_then_add => op.get(m)
        .whenk(edit m, count)
        .then(edit m)
        .get(m)
        .then(edit m)
        .get(m)
        .when(edit m, count)
        .then(edit m)
        .add(m)
        .end(edit m)
      :get_whenk_then_get_then_get_when_then_get_mul_add => op.get(m)
        .whenk(edit m, count)
        .then(edit m)
        .get(m)
        .then(edit m)
        .get(m)
        .when(edit m, count)
        .then(edit m)
        .get(m)
        .mul(m)
        .add(m)
        .end(edit m)
      :whenk_then_whenk_then_move =>
        op.whenk(edit m, count).then(edit m).whenk(edit m, count).then(edit m).move(m).end(edit m)
      :whenk_then_whenk_then_add =>
        op.whenk(edit m, count).then(edit m).whenk(edit m, count).then(edit m).add(m).end(edit m)
      :whenk_then_whenk_then_get_mul_add => op.whenk(edit m, count)
        .then(edit m)
        .whenk(edit m, count)
        .then(edit m)
        .get(m)
        .mul(m)
        .add(m)
        .end(edit m)
      :whenk_then_get_whenk_then_move => op.whenk(edit m, count)
        .then(edit m)
        .get(m)
        .whenk(edit m, count)
        .then(edit m)
        .move(m)
        .end(edit m)
      :whenk_then_get_whenk_then_add => op.whenk(edit m, count)
        .then(edit m)
        .get(m)
        .whenk(edit m, count)
        .then(edit m)
        .add(m)
        .end(edit m)
      :get_whenk_then_whenk_then_move => op.get(m)
        .whenk(edit m, count)
        .then(edit m)
        .whenk(edit m, count)
        .then(edit m)
        .move(m)
        .end(edit m)
      :get_whenk_then_whenk_then_add => op.get(m)
        .whenk(edit m, count)
        .then(edit m)
        .whenk(edit m, count)
        .then(edit m)
        .add(m)
        .end(edit m)
      :when_then_when_then_move =>
        op.when(edit m, count).then(edit m).when(edit m, count).then(edit m).move(m).end(edit m)
      :when_then_when_then_add =>
        op.when(edit m, count).then(edit m).when(edit m, count).then(edit m).add(m).end(edit m)
      :when_then_get_when_then_move => op.when(edit m, count)
        .then(edit m)
        .get(m)
        .when(edit m, count)
        .then(edit m)
        .move(m)
        .end(edit m)
      :when_then_get_when_then_add => op.when(edit m, count)
        .then(edit m)
        .get(m)
        .when(edit m, count)
        .then(edit m)
        .add(m)
        .end(edit m)
      :get_whenk_then_get_whenk_then_get_whenk_then_move => op.get(m)
        .whenk(edit m, count)
        .then(edit m)
        .get(m)
        .whenk(edit m, count)
        .then(edit m)
        .get(m)
        .whenk(edit m, count)
        .then(edit m)
        .move(m)
        .end(edit m)
      :get_whenk_then_get_whenk_then_get_whenk_then_add => op.get(m)
        .whenk(edit m, count)
        .then(edit m)
        .get(m)
        .whenk(edit m, count)
        .then(edit m)
        .get(m)
        .whenk(edit m, count)
        .then(edit m)
        .add(m)
        .end(edit m)
    }
  }
}
