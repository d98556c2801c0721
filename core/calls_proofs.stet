// Why a call leaves its caller as it was.

part of calls

// The caller is the routine itself. Or else the cells from its mark to `end` are all outside the
// routine's window, which ends at `callee_end`.
spec fn Call.is_apart(self, end: Int, callee_end: Int) -> Bool {
  @caller < @arguments <= end
    and (@caller == @callee or end <= @callee - @local_count or @caller >= callee_end)
    and @callee < callee_end
}

// Makes a whole call, in which the routine writes `work` over its window, from its first local on.
// Any number of calls may be open already, of this routine or of others.
pub fn call_and_leave(
  edit calls: CallStack,
  steps: [Step],
  step: u32,
  gives: Size,
  work: [Int],
  edit cells: [Int],
) -> Bool {
  spec call = steps[step].call()
  spec start = call.callee - call.local_count
  spec end = start + work.size

  // How many of the window's cells were an open call's: the caller's own, or an earlier one's.
  spec in_use = if call.caller == call.callee {
    call.arguments - call.callee
  } else {
    (old cells)[call.callee]
  }

  proved require call.takes >= 0 and call.callee + 1 + max(call.takes, gives) <= end <= cells.size
  proved require call.is_apart(call.arguments + max(call.takes, gives), end)
    and call.callee + in_use <= end
  claim calls == old calls

  // The results are on the caller's stack, in order.
  claim if result {
    every k in 0..gives { cells[call.arguments + k] == work[call.local_count + 1 + k] }
  }

  // Apart from them and the caller's mark, only cells of the window that weren't in use have
  // changed.
  claim every cell in 0..cells.size {
    is_free = start <= cell < end and (in_use == 0 or cell >= call.callee + in_use)
    is_free
      or cell == call.caller
      or call.arguments <= cell < call.arguments + gives
      or cells[cell] == (old cells)[cell]
  }

  // The caller's mark covers its waiting values. The routine's is as it was, if that's another.
  claim if result { cells[call.caller] == call.arguments - call.caller }
  claim call.caller == call.callee or cells[call.callee] == (old cells)[call.callee]

  made = steps[step].call()
  if not calls.enter(made, step, edit cells) { return false }
  cells[made.locals()..made.locals() + work.size].copy_from(work)
  _ = calls.leave(steps, gives, edit cells)
  true
}
