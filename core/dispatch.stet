// The dispatch loop. Each arm spells out its opcode's name.

part of machine

// Runs until a halt or a fault.
pub fn run(
  code: Code,
  edit cells: [Int],
  edit arrays: [List<Int>],
  edit calls: CallStack,
  max_jumps: Size,
) -> Stop {
  require cells.size == code.cell_count, arrays.size == code.array_count

  execute(code.steps, edit cells, edit arrays, edit calls, max_jumps, (_, _) => {}) catch stop {
    stop
  }
}

// Also counts the first step of each dispatch, and each step after a `when` that didn't jump.
pub fn run_counting(
  code: Code,
  edit cells: [Int],
  edit arrays: [List<Int>],
  edit calls: CallStack,
  max_jumps: Size,
  edit counts: [Int],
) -> Stop {
  require cells.size == code.cell_count, arrays.size == code.array_count
  require counts.size == code.steps.size

  execute(code.steps, edit cells, edit arrays, edit calls, max_jumps, (step, runs) => {
    counts[step] = counts[step].checked_add(runs) else panic("no trial runs for centuries")
  }) catch stop {
    stop
  }
}

inline fn execute(
  steps: [Step],
  edit cells: [Int],
  edit arrays: [List<Int>],
  edit calls: CallStack,
  max_jumps: Size,
  count: fn(Size, Size),
) -> Stop fails Stop {
  var cursor = Cursor { next: 0, jumps_left: max_jumps }, last = LastLoop {}
  loop {
    op = cursor.begin(steps)
    count(cursor.next, 1)
    cursor = match op.step().opcode {
      :skip => op.skip().go_on()
      :drop => op.skip().go_on()
      :push => op.push().end(edit cells)
      :move => op.move(cells).end(edit cells)
      :swap => op.swap(edit cells).go_on()
      :inc => op.inc(edit cells).go_on()
      :acc => op.acc(edit cells).go_on()
      :add => op.add(cells).end(edit cells)
      :sub => op.sub(cells).end(edit cells)
      :rsub => op.rsub(cells).end(edit cells)
      :mul => op.mul(cells).end(edit cells)
      :div => op.div(cells).end(edit cells)
      :rem => op.rem(cells).end(edit cells)
      :divk => op.divk(cells).end(edit cells)
      :remk => op.remk(cells).end(edit cells)
      :band => op.band(cells).end(edit cells)
      :bor => op.bor(cells).end(edit cells)
      :bxor => op.bxor(cells).end(edit cells)
      :shl => op.shl(cells).end(edit cells)
      :shr => op.shr(cells).end(edit cells)
      :cmp => op.cmp(cells).end(edit cells)
      :cmpk => op.cmpk(cells).end(edit cells)
      :get => op.get(cells, arrays).end(edit cells)
      :set => op.set(cells, edit arrays).go_on()
      :setat => op.setat(cells, edit arrays).go_on()
      :halt => return op.stop(none)
      :jump => op.jump()
      :again => op.again(cells, steps, edit last, count)
      :jeq => op.jeq(cells)
      :jne => op.jne(cells)
      :jlt => op.jlt(cells)
      :jle => op.jle(cells)
      :jgt => op.jgt(cells)
      :jge => op.jge(cells)
      :jk => op.jk(cells)
      :call => op.call(edit cells, edit calls)
      :leave => op.leave(edit cells, steps, edit calls)
      :get_add => op.get(cells, arrays).add(cells).end(edit cells)
      :get_sub => op.get(cells, arrays).sub(cells).end(edit cells)
      :get_rsub => op.get(cells, arrays).rsub(cells).end(edit cells)
      :get_mul => op.get(cells, arrays).mul(cells).end(edit cells)
      :get_divk => op.get(cells, arrays).divk(cells).end(edit cells)
      :get_rem => op.get(cells, arrays).rem(cells).end(edit cells)
      :get_remk => op.get(cells, arrays).remk(cells).end(edit cells)
      :get_band => op.get(cells, arrays).band(cells).end(edit cells)
      :get_bor => op.get(cells, arrays).bor(cells).end(edit cells)
      :get_bxor => op.get(cells, arrays).bxor(cells).end(edit cells)
      :get_shr => op.get(cells, arrays).shr(cells).end(edit cells)
      :get_cmp => op.get(cells, arrays).cmp(cells).end(edit cells)
      :get_cmpk => op.get(cells, arrays).cmpk(cells).end(edit cells)
      :get_get => op.get(cells, arrays).get(cells, arrays).end(edit cells)
      :get_set => op.get(cells, arrays).set(cells, edit arrays).go_on()
      :add_add => op.add(cells).add(cells).end(edit cells)
      :add_sub => op.add(cells).sub(cells).end(edit cells)
      :add_mul => op.add(cells).mul(cells).end(edit cells)
      :add_div => op.add(cells).div(cells).end(edit cells)
      :add_divk => op.add(cells).divk(cells).end(edit cells)
      :add_rem => op.add(cells).rem(cells).end(edit cells)
      :add_remk => op.add(cells).remk(cells).end(edit cells)
      :add_band => op.add(cells).band(cells).end(edit cells)
      :add_shr => op.add(cells).shr(cells).end(edit cells)
      :add_get => op.add(cells).get(cells, arrays).end(edit cells)
      :add_set => op.add(cells).set(cells, edit arrays).go_on()
      :add_setat => op.add(cells).setat(cells, edit arrays).go_on()
      :sub_add => op.sub(cells).add(cells).end(edit cells)
      :sub_mul => op.sub(cells).mul(cells).end(edit cells)
      :sub_divk => op.sub(cells).divk(cells).end(edit cells)
      :sub_remk => op.sub(cells).remk(cells).end(edit cells)
      :sub_band => op.sub(cells).band(cells).end(edit cells)
      :sub_get => op.sub(cells).get(cells, arrays).end(edit cells)
      :sub_set => op.sub(cells).set(cells, edit arrays).go_on()
      :rsub_add => op.rsub(cells).add(cells).end(edit cells)
      :rsub_mul => op.rsub(cells).mul(cells).end(edit cells)
      :rsub_divk => op.rsub(cells).divk(cells).end(edit cells)
      :rsub_remk => op.rsub(cells).remk(cells).end(edit cells)
      :rsub_band => op.rsub(cells).band(cells).end(edit cells)
      :rsub_get => op.rsub(cells).get(cells, arrays).end(edit cells)
      :rsub_set => op.rsub(cells).set(cells, edit arrays).go_on()
      :mul_add => op.mul(cells).add(cells).end(edit cells)
      :mul_sub => op.mul(cells).sub(cells).end(edit cells)
      :mul_rsub => op.mul(cells).rsub(cells).end(edit cells)
      :mul_div => op.mul(cells).div(cells).end(edit cells)
      :mul_divk => op.mul(cells).divk(cells).end(edit cells)
      :mul_rem => op.mul(cells).rem(cells).end(edit cells)
      :mul_remk => op.mul(cells).remk(cells).end(edit cells)
      :mul_band => op.mul(cells).band(cells).end(edit cells)
      :mul_shr => op.mul(cells).shr(cells).end(edit cells)
      :mul_set => op.mul(cells).set(cells, edit arrays).go_on()
      :divk_add => op.divk(cells).add(cells).end(edit cells)
      :remk_add => op.remk(cells).add(cells).end(edit cells)
      :remk_get => op.remk(cells).get(cells, arrays).end(edit cells)
      :remk_set => op.remk(cells).set(cells, edit arrays).go_on()
      :band_get => op.band(cells).get(cells, arrays).end(edit cells)
      :band_set => op.band(cells).set(cells, edit arrays).go_on()
      :bor_band => op.bor(cells).band(cells).end(edit cells)
      :bxor_add => op.bxor(cells).add(cells).end(edit cells)
      :bxor_mul => op.bxor(cells).mul(cells).end(edit cells)
      :bxor_remk => op.bxor(cells).remk(cells).end(edit cells)
      :bxor_band => op.bxor(cells).band(cells).end(edit cells)
      :bxor_set => op.bxor(cells).set(cells, edit arrays).go_on()
      :shl_add => op.shl(cells).add(cells).end(edit cells)
      :shl_bor => op.shl(cells).bor(cells).end(edit cells)
      :shl_bxor => op.shl(cells).bxor(cells).end(edit cells)
      :shr_band => op.shr(cells).band(cells).end(edit cells)
      :shr_bxor => op.shr(cells).bxor(cells).end(edit cells)
      :get_add_add => op.get(cells, arrays).add(cells).add(cells).end(edit cells)
      :get_add_divk => op.get(cells, arrays).add(cells).divk(cells).end(edit cells)
      :get_add_remk => op.get(cells, arrays).add(cells).remk(cells).end(edit cells)
      :get_add_band => op.get(cells, arrays).add(cells).band(cells).end(edit cells)
      :get_add_set => op.get(cells, arrays).add(cells).set(cells, edit arrays).go_on()
      :get_mul_add => op.get(cells, arrays).mul(cells).add(cells).end(edit cells)
      :get_mul_rsub => op.get(cells, arrays).mul(cells).rsub(cells).end(edit cells)
      :get_mul_add_remk => op.get(cells, arrays).mul(cells).add(cells).remk(cells).end(edit cells)
      :get_divk_add => op.get(cells, arrays).divk(cells).add(cells).end(edit cells)
      :get_bxor_band => op.get(cells, arrays).bxor(cells).band(cells).end(edit cells)
      :get_cmpk_band => op.get(cells, arrays).cmpk(cells).band(cells).end(edit cells)
      :get_cmpk_bor => op.get(cells, arrays).cmpk(cells).bor(cells).end(edit cells)
      :add_add_remk => op.add(cells).add(cells).remk(cells).end(edit cells)
      :add_remk_set => op.add(cells).remk(cells).set(cells, edit arrays).go_on()
      :add_get_add => op.add(cells).get(cells, arrays).add(cells).end(edit cells)
      :add_get_mul => op.add(cells).get(cells, arrays).mul(cells).end(edit cells)
      :add_get_set => op.add(cells).get(cells, arrays).set(cells, edit arrays).go_on()
      :sub_divk_add => op.sub(cells).divk(cells).add(cells).end(edit cells)
      :rsub_divk_add => op.rsub(cells).divk(cells).add(cells).end(edit cells)
      :mul_add_rem => op.mul(cells).add(cells).rem(cells).end(edit cells)
      :mul_add_remk => op.mul(cells).add(cells).remk(cells).end(edit cells)
      :mul_add_band => op.mul(cells).add(cells).band(cells).end(edit cells)
      :mul_add_get => op.mul(cells).add(cells).get(cells, arrays).end(edit cells)
      :mul_add_set => op.mul(cells).add(cells).set(cells, edit arrays).go_on()
      :mul_add_setat => op.mul(cells).add(cells).setat(cells, edit arrays).go_on()
      :mul_add_get_mul_add =>
        op.mul(cells).add(cells).get(cells, arrays).mul(cells).add(cells).end(edit cells)
      :move_then_move => op.move(cells).then(edit cells).move(cells).end(edit cells)
      :move_then_add => op.move(cells).then(edit cells).add(cells).end(edit cells)
      :move_then_get => op.move(cells).then(edit cells).get(cells, arrays).end(edit cells)
      :add_then_move => op.add(cells).then(edit cells).move(cells).end(edit cells)
      :add_then_add => op.add(cells).then(edit cells).add(cells).end(edit cells)
      :add_then_get => op.add(cells).then(edit cells).get(cells, arrays).end(edit cells)
      :add_then_get_set =>
        op.add(cells).then(edit cells).get(cells, arrays).set(cells, edit arrays).go_on()
      :add_then_add_get_set =>
        op.add(cells).then(edit cells).add(cells).get(cells, arrays).set(cells, edit arrays).go_on()
      :get_then_move => op.get(cells, arrays).then(edit cells).move(cells).end(edit cells)
      :get_then_get => op.get(cells, arrays).then(edit cells).get(cells, arrays).end(edit cells)
      :get_then_get_add =>
        op.get(cells, arrays).then(edit cells).get(cells, arrays).add(cells).end(edit cells)
      :get_then_get_sub =>
        op.get(cells, arrays).then(edit cells).get(cells, arrays).sub(cells).end(edit cells)
      :get_then_get_mul =>
        op.get(cells, arrays).then(edit cells).get(cells, arrays).mul(cells).end(edit cells)
      :get_then_get_mul_add => op.get(cells, arrays)
        .then(edit cells)
        .get(cells, arrays)
        .mul(cells)
        .add(cells)
        .end(edit cells)
      :get_then_get_set =>
        op.get(cells, arrays).then(edit cells).get(cells, arrays).set(cells, edit arrays).go_on()
      :get_then_add_get =>
        op.get(cells, arrays).then(edit cells).add(cells).get(cells, arrays).end(edit cells)
      :get_then_get_cmpk =>
        op.get(cells, arrays).then(edit cells).get(cells, arrays).cmpk(cells).end(edit cells)
      :get_cmpk_then_get_cmpk_band => op.get(cells, arrays)
        .cmpk(cells)
        .then(edit cells)
        .get(cells, arrays)
        .cmpk(cells)
        .band(cells)
        .end(edit cells)
      :get_cmpk_then_get_cmpk_bor => op.get(cells, arrays)
        .cmpk(cells)
        .then(edit cells)
        .get(cells, arrays)
        .cmpk(cells)
        .bor(cells)
        .end(edit cells)
      :mul_then_get_add =>
        op.mul(cells).then(edit cells).get(cells, arrays).add(cells).end(edit cells)
      :mul_then_get_add_rem =>
        op.mul(cells).then(edit cells).get(cells, arrays).add(cells).rem(cells).end(edit cells)
      :mul_then_get_add_remk =>
        op.mul(cells).then(edit cells).get(cells, arrays).add(cells).remk(cells).end(edit cells)
      :mul_add_then_get_set =>
        op.mul(cells).add(cells).then(edit cells).get(cells, arrays).set(cells, edit arrays).go_on()
      :shl_then_shr_bxor => op.shl(cells).then(edit cells).shr(cells).bxor(cells).end(edit cells)
      :shl_then_shr_bor => op.shl(cells).then(edit cells).shr(cells).bor(cells).end(edit cells)
      :setat_then_setat => op.setat(cells, edit arrays).setat(cells, edit arrays).go_on()
      :set_then_setat => op.set(cells, edit arrays).setat(cells, edit arrays).go_on()
      :get_set_then_setat =>
        op.get(cells, arrays).set(cells, edit arrays).setat(cells, edit arrays).go_on()
      :get_jeq => op.get(cells, arrays).jeq(cells)
      :get_jne => op.get(cells, arrays).jne(cells)
      :get_jlt => op.get(cells, arrays).jlt(cells)
      :get_jle => op.get(cells, arrays).jle(cells)
      :get_jgt => op.get(cells, arrays).jgt(cells)
      :get_jge => op.get(cells, arrays).jge(cells)
      :get_jk => op.get(cells, arrays).jk(cells)
      :add_get_jeq => op.add(cells).get(cells, arrays).jeq(cells)
      :add_get_jne => op.add(cells).get(cells, arrays).jne(cells)
      :add_get_jlt => op.add(cells).get(cells, arrays).jlt(cells)
      :add_get_jle => op.add(cells).get(cells, arrays).jle(cells)
      :add_get_jgt => op.add(cells).get(cells, arrays).jgt(cells)
      :add_get_jge => op.add(cells).get(cells, arrays).jge(cells)
      :add_get_jk => op.add(cells).get(cells, arrays).jk(cells)
      :add_jeq => op.add(cells).jeq(cells)
      :add_jne => op.add(cells).jne(cells)
      :add_jlt => op.add(cells).jlt(cells)
      :add_jle => op.add(cells).jle(cells)
      :add_jgt => op.add(cells).jgt(cells)
      :add_jge => op.add(cells).jge(cells)
      :add_jk => op.add(cells).jk(cells)
      :sub_jk => op.sub(cells).jk(cells)
      :rsub_jk => op.rsub(cells).jk(cells)
      :rem_jk => op.rem(cells).jk(cells)
      :remk_jk => op.remk(cells).jk(cells)
      :band_jk => op.band(cells).jk(cells)
      :get_add_jk => op.get(cells, arrays).add(cells).jk(cells)
      :get_then_get_jeq => op.get(cells, arrays).then(edit cells).get(cells, arrays).jeq(cells)
      :get_then_get_jne => op.get(cells, arrays).then(edit cells).get(cells, arrays).jne(cells)
      :get_then_get_jlt => op.get(cells, arrays).then(edit cells).get(cells, arrays).jlt(cells)
      :get_then_get_jle => op.get(cells, arrays).then(edit cells).get(cells, arrays).jle(cells)
      :get_then_get_jgt => op.get(cells, arrays).then(edit cells).get(cells, arrays).jgt(cells)
      :get_then_get_jge => op.get(cells, arrays).then(edit cells).get(cells, arrays).jge(cells)
      :get_then_add_get_jeq =>
        op.get(cells, arrays).then(edit cells).add(cells).get(cells, arrays).jeq(cells)
      :get_then_add_get_jne =>
        op.get(cells, arrays).then(edit cells).add(cells).get(cells, arrays).jne(cells)
      :get_then_add_get_jlt =>
        op.get(cells, arrays).then(edit cells).add(cells).get(cells, arrays).jlt(cells)
      :get_then_add_get_jle =>
        op.get(cells, arrays).then(edit cells).add(cells).get(cells, arrays).jle(cells)
      :get_then_add_get_jgt =>
        op.get(cells, arrays).then(edit cells).add(cells).get(cells, arrays).jgt(cells)
      :get_then_add_get_jge =>
        op.get(cells, arrays).then(edit cells).add(cells).get(cells, arrays).jge(cells)
      :add_then_jump => op.add(cells).then(edit cells).jump()
      :add_then_jeq => op.add(cells).then(edit cells).jeq(cells)
      :add_then_jne => op.add(cells).then(edit cells).jne(cells)
      :add_then_jlt => op.add(cells).then(edit cells).jlt(cells)
      :add_then_jle => op.add(cells).then(edit cells).jle(cells)
      :add_then_jgt => op.add(cells).then(edit cells).jgt(cells)
      :add_then_jge => op.add(cells).then(edit cells).jge(cells)
      :add_then_jk => op.add(cells).then(edit cells).jk(cells)
      :move_then_jump => op.move(cells).then(edit cells).jump()
      :setat_then_jump => op.setat(cells, edit arrays).jump()
      :set_then_jump => op.set(cells, edit arrays).jump()
      :remk_then_jump => op.remk(cells).then(edit cells).jump()
      :band_then_jump => op.band(cells).then(edit cells).jump()
      :add_remk_then_jump => op.add(cells).remk(cells).then(edit cells).jump()
      :add_divk_then_jump => op.add(cells).divk(cells).then(edit cells).jump()
      :move_then_again => op.move(cells).then(edit cells).again(cells, steps, edit last, count)
      :inc_then_again => op.inc(edit cells).again(cells, steps, edit last, count)
      :add_then_again => op.add(cells).then(edit cells).again(cells, steps, edit last, count)
      :mul_add_then_again =>
        op.mul(cells).add(cells).then(edit cells).again(cells, steps, edit last, count)
      :move_then_inc_then_again =>
        op.move(cells).then(edit cells).inc(edit cells).again(cells, steps, edit last, count)
      :add_then_inc_then_again =>
        op.add(cells).then(edit cells).inc(edit cells).again(cells, steps, edit last, count)
      :band_then_inc_then_again =>
        op.band(cells).then(edit cells).inc(edit cells).again(cells, steps, edit last, count)
      :setat_then_inc_then_again =>
        op.setat(cells, edit arrays).inc(edit cells).again(cells, steps, edit last, count)
      :get_add_then_inc_then_again => op.get(cells, arrays)
        .add(cells)
        .then(edit cells)
        .inc(edit cells)
        .again(cells, steps, edit last, count)
      :get_set_then_inc_then_again => op.get(cells, arrays)
        .set(cells, edit arrays)
        .inc(edit cells)
        .again(cells, steps, edit last, count)
      :add_remk_then_inc_then_again => op.add(cells)
        .remk(cells)
        .then(edit cells)
        .inc(edit cells)
        .again(cells, steps, edit last, count)
      :add_set_then_inc_then_again =>
        op.add(cells).set(cells, edit arrays).inc(edit cells).again(cells, steps, edit last, count)
      :add_setat_then_inc_then_again => op.add(cells)
        .setat(cells, edit arrays)
        .inc(edit cells)
        .again(cells, steps, edit last, count)
      :get_add_remk_then_inc_then_again => op.get(cells, arrays)
        .add(cells)
        .remk(cells)
        .then(edit cells)
        .inc(edit cells)
        .again(cells, steps, edit last, count)
      :get_add_set_then_inc_then_again => op.get(cells, arrays)
        .add(cells)
        .set(cells, edit arrays)
        .inc(edit cells)
        .again(cells, steps, edit last, count)
      :get_mul_add_then_inc_then_again => op.get(cells, arrays)
        .mul(cells)
        .add(cells)
        .then(edit cells)
        .inc(edit cells)
        .again(cells, steps, edit last, count)
      :get_bxor_band_then_inc_then_again => op.get(cells, arrays)
        .bxor(cells)
        .band(cells)
        .then(edit cells)
        .inc(edit cells)
        .again(cells, steps, edit last, count)
      :add_then_get_set_then_inc_then_again => op.add(cells)
        .then(edit cells)
        .get(cells, arrays)
        .set(cells, edit arrays)
        .inc(edit cells)
        .again(cells, steps, edit last, count)
      :mul_add_get_mul_add_then_inc_then_again => op.mul(cells)
        .add(cells)
        .get(cells, arrays)
        .mul(cells)
        .add(cells)
        .then(edit cells)
        .inc(edit cells)
        .again(cells, steps, edit last, count)
      :setat_then_add_then_again => op.setat(cells, edit arrays)
        .add(cells)
        .then(edit cells)
        .again(cells, steps, edit last, count)
      :set_then_add_then_again =>
        op.set(cells, edit arrays).add(cells).then(edit cells).again(cells, steps, edit last, count)
      :when_then_move => op.when(cells, count).move(cells).end(edit cells)
      :when_then_inc => op.when(cells, count).inc(edit cells).go_on()
      :when_then_add => op.when(cells, count).add(cells).end(edit cells)
      :when_then_sub => op.when(cells, count).sub(cells).end(edit cells)
      :when_then_get => op.when(cells, count).get(cells, arrays).end(edit cells)
      :when_then_get_add => op.when(cells, count).get(cells, arrays).add(cells).end(edit cells)
      :when_then_get_mul_acc =>
        op.when(cells, count).get(cells, arrays).mul(cells).acc(edit cells).go_on()
      :whenk_then_move => op.whenk(cells, count).move(cells).end(edit cells)
      :whenk_then_inc => op.whenk(cells, count).inc(edit cells).go_on()
      :whenk_then_add => op.whenk(cells, count).add(cells).end(edit cells)
      :whenk_then_sub => op.whenk(cells, count).sub(cells).end(edit cells)
      :whenk_then_get => op.whenk(cells, count).get(cells, arrays).end(edit cells)
      :whenk_then_get_add => op.whenk(cells, count).get(cells, arrays).add(cells).end(edit cells)
      :whenk_then_get_mul_acc =>
        op.whenk(cells, count).get(cells, arrays).mul(cells).acc(edit cells).go_on()
      :get_when_then_move => op.get(cells, arrays).when(cells, count).move(cells).end(edit cells)
      :get_when_then_inc => op.get(cells, arrays).when(cells, count).inc(edit cells).go_on()
      :get_when_then_add => op.get(cells, arrays).when(cells, count).add(cells).end(edit cells)
      :get_when_then_sub => op.get(cells, arrays).when(cells, count).sub(cells).end(edit cells)
      :get_when_then_get =>
        op.get(cells, arrays).when(cells, count).get(cells, arrays).end(edit cells)
      :get_when_then_get_add =>
        op.get(cells, arrays).when(cells, count).get(cells, arrays).add(cells).end(edit cells)
      :get_when_then_get_mul_acc => op.get(cells, arrays)
        .when(cells, count)
        .get(cells, arrays)
        .mul(cells)
        .acc(edit cells)
        .go_on()
      :get_whenk_then_move => op.get(cells, arrays).whenk(cells, count).move(cells).end(edit cells)
      :get_whenk_then_inc => op.get(cells, arrays).whenk(cells, count).inc(edit cells).go_on()
      :get_whenk_then_add => op.get(cells, arrays).whenk(cells, count).add(cells).end(edit cells)
      :get_whenk_then_sub => op.get(cells, arrays).whenk(cells, count).sub(cells).end(edit cells)
      :get_whenk_then_get =>
        op.get(cells, arrays).whenk(cells, count).get(cells, arrays).end(edit cells)
      :get_whenk_then_get_add =>
        op.get(cells, arrays).whenk(cells, count).get(cells, arrays).add(cells).end(edit cells)
      :get_whenk_then_get_mul_acc => op.get(cells, arrays)
        .whenk(cells, count)
        .get(cells, arrays)
        .mul(cells)
        .acc(edit cells)
        .go_on()
      :whenk_then_bor => op.whenk(cells, count).bor(cells).end(edit cells)
      :whenk_then_mul_acc => op.whenk(cells, count).mul(cells).acc(edit cells).go_on()
      :whenk_then_mul_divk => op.whenk(cells, count).mul(cells).divk(cells).end(edit cells)
      :whenk_then_get_rsub => op.whenk(cells, count).get(cells, arrays).rsub(cells).end(edit cells)
      :whenk_then_get_mul_rsub =>
        op.whenk(cells, count).get(cells, arrays).mul(cells).rsub(cells).end(edit cells)
      :whenk_then_get_divk_acc =>
        op.whenk(cells, count).get(cells, arrays).divk(cells).acc(edit cells).go_on()
      :whenk_then_inc_then_inc => op.whenk(cells, count).inc(edit cells).inc(edit cells).go_on()
      :whenk_then_inc_then_move =>
        op.whenk(cells, count).inc(edit cells).move(cells).end(edit cells)
      :get_whenk_then_bor => op.get(cells, arrays).whenk(cells, count).bor(cells).end(edit cells)
      :get_whenk_then_mul_acc =>
        op.get(cells, arrays).whenk(cells, count).mul(cells).acc(edit cells).go_on()
      :get_whenk_then_mul_divk =>
        op.get(cells, arrays).whenk(cells, count).mul(cells).divk(cells).end(edit cells)
      :get_whenk_then_get_rsub =>
        op.get(cells, arrays).whenk(cells, count).get(cells, arrays).rsub(cells).end(edit cells)
      :get_whenk_then_get_mul_rsub => op.get(cells, arrays)
        .whenk(cells, count)
        .get(cells, arrays)
        .mul(cells)
        .rsub(cells)
        .end(edit cells)
      :get_whenk_then_get_divk_acc => op.get(cells, arrays)
        .whenk(cells, count)
        .get(cells, arrays)
        .divk(cells)
        .acc(edit cells)
        .go_on()
      :get_whenk_then_inc_then_inc =>
        op.get(cells, arrays).whenk(cells, count).inc(edit cells).inc(edit cells).go_on()
      :get_whenk_then_inc_then_move =>
        op.get(cells, arrays).whenk(cells, count).inc(edit cells).move(cells).end(edit cells)
      :get_then_get_when_then_move => op.get(cells, arrays)
        .then(edit cells)
        .get(cells, arrays)
        .when(cells, count)
        .move(cells)
        .end(edit cells)
      :get_then_get_when_then_inc => op.get(cells, arrays)
        .then(edit cells)
        .get(cells, arrays)
        .when(cells, count)
        .inc(edit cells)
        .go_on()
      :get_then_get_when_then_get_mul_acc => op.get(cells, arrays)
        .then(edit cells)
        .get(cells, arrays)
        .when(cells, count)
        .get(cells, arrays)
        .mul(cells)
        .acc(edit cells)
        .go_on()
      :get_add_whenk_then_move =>
        op.get(cells, arrays).add(cells).whenk(cells, count).move(cells).end(edit cells)
      :get_add_whenk_then_inc =>
        op.get(cells, arrays).add(cells).whenk(cells, count).inc(edit cells).go_on()
      :get_add_whenk_then_get_mul_acc => op.get(cells, arrays)
        .add(cells)
        .whenk(cells, count)
        .get(cells, arrays)
        .mul(cells)
        .acc(edit cells)
        .go_on()
      :get_cmpk_band_whenk_then_move => op.get(cells, arrays)
        .cmpk(cells)
        .band(cells)
        .whenk(cells, count)
        .move(cells)
        .end(edit cells)
      :get_cmpk_band_whenk_then_inc =>
        op.get(cells, arrays).cmpk(cells).band(cells).whenk(cells, count).inc(edit cells).go_on()
      :get_cmpk_band_whenk_then_get_mul_acc => op.get(cells, arrays)
        .cmpk(cells)
        .band(cells)
        .whenk(cells, count)
        .get(cells, arrays)
        .mul(cells)
        .acc(edit cells)
        .go_on()
      :get_cmpk_bor_whenk_then_inc =>
        op.get(cells, arrays).cmpk(cells).bor(cells).whenk(cells, count).inc(edit cells).go_on()
      :add_get_when_then_move =>
        op.add(cells).get(cells, arrays).when(cells, count).move(cells).end(edit cells)
      :add_get_when_then_inc =>
        op.add(cells).get(cells, arrays).when(cells, count).inc(edit cells).go_on()
      :add_when_then_move => op.add(cells).when(cells, count).move(cells).end(edit cells)
      :add_when_then_inc => op.add(cells).when(cells, count).inc(edit cells).go_on()
      :add_whenk_then_move => op.add(cells).whenk(cells, count).move(cells).end(edit cells)
      :add_whenk_then_inc => op.add(cells).whenk(cells, count).inc(edit cells).go_on()
      :band_whenk_then_move => op.band(cells).whenk(cells, count).move(cells).end(edit cells)
      :band_whenk_then_inc => op.band(cells).whenk(cells, count).inc(edit cells).go_on()
      :remk_whenk_then_move => op.remk(cells).whenk(cells, count).move(cells).end(edit cells)
      :remk_whenk_then_inc => op.remk(cells).whenk(cells, count).inc(edit cells).go_on()
      :add_then_when_then_move =>
        op.add(cells).then(edit cells).when(cells, count).move(cells).end(edit cells)
      :add_then_when_then_inc =>
        op.add(cells).then(edit cells).when(cells, count).inc(edit cells).go_on()
      :add_then_whenk_then_move =>
        op.add(cells).then(edit cells).whenk(cells, count).move(cells).end(edit cells)
      :add_then_whenk_then_inc =>
        op.add(cells).then(edit cells).whenk(cells, count).inc(edit cells).go_on()
      :get_then_add_get_when_then_move => op.get(cells, arrays)
        .then(edit cells)
        .add(cells)
        .get(cells, arrays)
        .when(cells, count)
        .move(cells)
        .end(edit cells)
      :get_then_add_get_when_then_inc => op.get(cells, arrays)
        .then(edit cells)
        .add(cells)
        .get(cells, arrays)
        .when(cells, count)
        .inc(edit cells)
        .go_on()
      :get_add_when_then_get_add => op.get(cells, arrays)
        .add(cells)
        .when(cells, count)
        .get(cells, arrays)
        .add(cells)
        .end(edit cells)
      :get_whenk_then_get_whenk_then_move => op.get(cells, arrays)
        .whenk(cells, count)
        .get(cells, arrays)
        .whenk(cells, count)
        .move(cells)
        .end(edit cells)
      :get_whenk_then_get_whenk_then_inc => op.get(cells, arrays)
        .whenk(cells, count)
        .get(cells, arrays)
        .whenk(cells, count)
        .inc(edit cells)
        .go_on()
      :get_whenk_then_get_whenk_then_add => op.get(cells, arrays)
        .whenk(cells, count)
        .get(cells, arrays)
        .whenk(cells, count)
        .add(cells)
        .end(edit cells)
      :get_whenk_then_get_whenk_then_bor => op.get(cells, arrays)
        .whenk(cells, count)
        .get(cells, arrays)
        .whenk(cells, count)
        .bor(cells)
        .end(edit cells)
      :get_whenk_then_get_whenk_then_get_acc => op.get(cells, arrays)
        .whenk(cells, count)
        .get(cells, arrays)
        .whenk(cells, count)
        .get(cells, arrays)
        .acc(edit cells)
        .go_on()
      :get_whenk_then_get_whenk_then_get_rsub => op.get(cells, arrays)
        .whenk(cells, count)
        .get(cells, arrays)
        .whenk(cells, count)
        .get(cells, arrays)
        .rsub(cells)
        .end(edit cells)
      :get_whenk_then_get_whenk_then_get_mul_acc => op.get(cells, arrays)
        .whenk(cells, count)
        .get(cells, arrays)
        .whenk(cells, count)
        .get(cells, arrays)
        .mul(cells)
        .acc(edit cells)
        .go_on()
      :get_whenk_then_get_whenk_then_get_mul_rsub => op.get(cells, arrays)
        .whenk(cells, count)
        .get(cells, arrays)
        .whenk(cells, count)
        .get(cells, arrays)
        .mul(cells)
        .rsub(cells)
        .end(edit cells)
      :get_whenk_then_get_whenk_then_get_divk_acc => op.get(cells, arrays)
        .whenk(cells, count)
        .get(cells, arrays)
        .whenk(cells, count)
        .get(cells, arrays)
        .divk(cells)
        .acc(edit cells)
        .go_on()
      :get_whenk_then_get_whenk_then_inc_then_inc => op.get(cells, arrays)
        .whenk(cells, count)
        .get(cells, arrays)
        .whenk(cells, count)
        .inc(edit cells)
        .inc(edit cells)
        .go_on()
      :get_whenk_then_get_then_get_when_then_move => op.get(cells, arrays)
        .whenk(cells, count)
        .get(cells, arrays)
        .then(edit cells)
        .get(cells, arrays)
        .when(cells, count)
        .move(cells)
        .end(edit cells)
      :get_whenk_then_get_then_get_when_then_inc => op.get(cells, arrays)
        .whenk(cells, count)
        .get(cells, arrays)
        .then(edit cells)
        .get(cells, arrays)
        .when(cells, count)
        .inc(edit cells)
        .go_on()
      :get_whenk_then_get_then_get_when_then_get_mul_acc => op.get(cells, arrays)
        .whenk(cells, count)
        .get(cells, arrays)
        .then(edit cells)
        .get(cells, arrays)
        .when(cells, count)
        .get(cells, arrays)
        .mul(cells)
        .acc(edit cells)
        .go_on()
      :whenk_then_whenk_then_move =>
        op.whenk(cells, count).whenk(cells, count).move(cells).end(edit cells)
      :whenk_then_whenk_then_inc =>
        op.whenk(cells, count).whenk(cells, count).inc(edit cells).go_on()
      :whenk_then_whenk_then_get_mul_acc => op
        .whenk(cells, count)
        .whenk(cells, count)
        .get(cells, arrays)
        .mul(cells)
        .acc(edit cells)
        .go_on()
      :get_then_get_when_then_get_whenk_then_inc => op.get(cells, arrays)
        .then(edit cells)
        .get(cells, arrays)
        .when(cells, count)
        .get(cells, arrays)
        .whenk(cells, count)
        .inc(edit cells)
        .go_on()
      :whenk_then_get_whenk_then_inc =>
        op.whenk(cells, count).get(cells, arrays).whenk(cells, count).inc(edit cells).go_on()
      :get_whenk_then_whenk_then_inc =>
        op.get(cells, arrays).whenk(cells, count).whenk(cells, count).inc(edit cells).go_on()
      :when_then_when_then_inc => op.when(cells, count).when(cells, count).inc(edit cells).go_on()
      :when_then_get_when_then_inc =>
        op.when(cells, count).get(cells, arrays).when(cells, count).inc(edit cells).go_on()
      :get_whenk_then_get_whenk_then_get_whenk_then_inc => op.get(cells, arrays)
        .whenk(cells, count)
        .get(cells, arrays)
        .whenk(cells, count)
        .get(cells, arrays)
        .whenk(cells, count)
        .inc(edit cells)
        .go_on()
    }
  }
}
