// The calls that are open during a run.
//
// Every call of a routine runs in that routine's one window (frame.stet), so a local is a cell like
// any other, and costs a step no more than a variable does. Only if the routine is already open
// does a call save the earlier one's locals and waiting values, and put them back when it leaves.
//
// A window's mark is the cell between its locals and its stack. While the part's innermost call is
// waiting for another, the mark is 1 more than the number of its waiting values. If the part has no
// open call, it's 0.

part calls_proofs

import ./step { Cell, Step }

// A call instruction, which names each window by its mark.
pub data Call {
  caller: Cell,
  callee: Cell,
  // Where the first argument is, and the first result will be.
  arguments: Cell,
  takes: Int,
  local_count: u32,
}

inline fn Call.waiting(self) -> Int { Int(@arguments) - @caller - 1 }

// The callee's first local, or else its mark.
inline fn Call.locals(self) -> Int { Int(@callee) - @local_count }

inline fn Call.stack(self) -> Int { Int(@callee) + 1 }

// What it takes of max_stack while it's open.
inline fn Call.holds(self) -> Int { 1 + @waiting() + @local_count }

// `step` is the call's own, and `marked` is what it found in its routine's mark.
pub data OpenCall { step: u32, marked: u32 }

pub type CallStack {
  pub readonly open: List<OpenCall> = [],
  // Besides a mark for each open call, it only has values that `room` was charged for.
  saved: List<Int> = [],
  // What's left of max_stack.
  room: Int = 0,
}

pub CallStack is Equal

pub fn CallStack.new() -> CallStack { CallStack {} }

pub fn CallStack.allow(edit self, max_stack: Size) { @room = max_stack }

// The lists keep their capacity for the next run.
pub fn CallStack.clear(edit self) {
  @open.clear()
  @saved.clear()
  @room = 0
}

// Returns false if there's no room for the call.
pub inline fn CallStack.enter(edit self, call: Call, step: Size, edit cells: [Int]) -> Bool {
  spec holds = 1 + call.local_count + (call.arguments - (call.caller + 1))

  claim result == (holds <= old @room)
  claim if result {
    @room == old @room - holds
      and @open.map(open => Int(open.step)) == (old @open).map(open => Int(open.step)) + [step]
  } else {
    self == old self and cells == old cells
  }

  // The routine starts with locals that are 0, and the arguments in order.
  claim if result and call.is_apart(call.arguments + call.takes, call.callee + 1 + call.takes) {
    (every k in 1..=call.local_count { cells[call.callee - k] == 0 }) and every k in 0..call.takes {
      cells[call.callee + 1 + k] == (old cells)[call.arguments + k]
    }
  }

  if call.holds() > @room { return false }
  @room -= call.holds()

  // The caller's mark comes first, since it may be the callee's too.
  cells[call.caller] = 1 + call.waiting()
  marked = u32(cells[call.callee])
  @open.push(OpenCall { step: u32(step), marked })
  if marked != 0 {
    @saved.extend(cells[call.locals()..Int(call.callee) + marked])
  }

  cells[call.locals()..call.callee].fill(0)
  move_values(edit cells, call.arguments, call.stack(), call.takes)
  true
}

// Returns the step of the call that it has closed.
pub inline fn CallStack.leave(edit self, steps: [Step], gives: Int, edit cells: [Int]) -> u32 {
  open = @open.pop() else panic("only a routine has a leave, and only a call reaches it")
  call = steps[open.step].call()
  @room += call.holds()
  move_values(edit cells, call.stack(), call.arguments, gives)

  if open.marked == 0 {
    cells[call.callee] = 0
  } else {
    for cell in reverse call.locals()..Int(call.callee) + open.marked {
      cells[cell] = @saved.pop() else panic("the call saved these cells")
    }
  }

  open.step
}

// It's usually one value, which takes less time to move than copy_items does to start.
inline fn move_values(edit cells: [Int], from: Int, to: Int, count: Int) {
  if count == 1 { cells[to] = cells[from] } else if count != 0 { cells.copy_items(from, to, count) }
}
