// The calls that are open during a run.
//
// Every call of a routine runs in that routine's one window (frame.stet), so a local is a cell like
// any other, and costs a step no more than a variable does. A call saves the locals and waiting
// values that it finds in the window, which are an earlier call's if the routine has recursed, and
// puts them back when it leaves. It never has to copy its caller's, unless that's the same routine.

import ./step { Cell, Step }

// A call instruction. It names each window by its mark, which is the cell between the locals and
// the stack. That says how many values the part's innermost open call has waiting.
pub data Call {
  caller: Cell,
  callee: Cell,
  // Where the first argument is, and the first result will be.
  arguments: Cell,
  takes: Int,
  local_count: Int,
}

pub fn Call.step(self, target: u32) -> Step {
  Step {
    opcode: :call,
    to: @callee,
    x: @arguments,
    y: @caller,
    target,
    constant: @takes,
    span: u64(@local_count),
  }
}

pub inline fn Call.of(step: Step) -> Call {
  Call {
    caller: step.y,
    callee: step.to,
    arguments: step.x,
    takes: step.constant,
    local_count: Int(step.span),
  }
}

inline fn Call.waiting(self) -> Int { Int(@arguments) - @caller - 1 }

// The callee's first local, or else its mark.
inline fn Call.locals(self) -> Int { @callee - @local_count }

// What it takes of max_stack while it's open.
inline fn Call.holds(self) -> Int { 1 + @local_count + @waiting() }

// `step` is the call's own.
pub data OpenCall { step: u32, saved_count: u32 }

pub type CallStack {
  pub readonly open: List<OpenCall> = [],
  // Besides a mark for each open call, it only has values that `room` was charged for.
  saved: List<Int> = [],
  // What's left of max_stack.
  room: Int = 0,
}

pub CallStack is Equal

pub fn CallStack.new() -> CallStack { CallStack {} }

pub fn CallStack.allow(edit self, max_stack: Size) { @room = max_stack }

// The lists keep their capacity for the next run.
pub fn CallStack.clear(edit self) {
  @open.clear()
  @saved.clear()
  @room = 0
}

// Returns false if there's no room for the call.
pub fn CallStack.enter(edit self, steps: [Step], step: Size, edit cells: [Int]) -> Bool {
  call = Call.of(steps[step])
  if call.holds() > @room { return false }
  @room -= call.holds()

  cells[call.caller] = call.waiting()
  saved_count = call.local_count + 1 + cells[call.callee]
  @saved.extend(cells[call.locals()..call.locals() + saved_count])
  @open.push(OpenCall { step: u32(step), saved_count: u32(saved_count) })

  cells[call.locals()..call.callee].fill(0)
  cells.copy_items(call.arguments, call.callee + 1, call.takes)
  true
}

// Returns the step of the call that it has closed.
pub fn CallStack.leave(edit self, steps: [Step], gives: Int, edit cells: [Int]) -> u32 {
  open = @open.pop() else panic("only a routine has a leave, and only a call reaches it")
  call = Call.of(steps[open.step])
  @room += call.holds()
  cells.copy_items(call.callee + 1, call.arguments, gives)

  kept = @saved.size - open.saved_count
  cells[call.locals()..call.locals() + open.saved_count].copy_from(@saved[kept..])
  @saved.truncate(kept)
  open.step
}
