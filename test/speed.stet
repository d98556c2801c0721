// Checks that a run doesn't pay for code that it jumps over. Each check compares two times on the
// same machine, and takes the best of several tries, so that a busy one doesn't fail it.

import fusevm { Array, Builder, Fault, Instruction, Label, Trial, Variable }

data TooSlow { what: Text }

const i = Variable(0)
const far = Variable(1)
const total = Variable(2)
const large = Array(0)
const skip = Label(0)

// It takes 256 MB, so that most of it is in no cache.
const large_size = 1 << 25

fn main() {
  var items = List.filled(large_size, 1)
  check_short_if(
    [:load(i), :jump_if(skip), :load(total), :load(far), :get(large), :add, :store(total)],
    edit items,
  )
}

// Puts the statement in a loop that counts i up from 0, and moves `far` all over the large array.
fn check_short_if(statement: [Instruction], edit items: List<Int>) {
  var code = builder_with_names()
  top = code.label()
  code.emit([:push(0), :store(i)])
  code.place(top)
  code.emit([:load(far), :push(20_737_779), :add, :push(large_size - 1), :bit_and, :store(far)])
  code.emit(statement)
  code.place(skip)
  code.emit([:load(i), :push(1), :add, :store(i), :load(i), :push(50_000), :less, :jump_if(top)])
  program = code.finish()

  var trial = Trial.new(program), memory = program.new_memory()
  swap(edit memory.array(large), edit items)
  _ = trial.run(edit memory)
  fused = trial.fuse().program
  before = best_time(() => program.run(edit memory))
  after = best_time(() => fused.run(edit memory))
  swap(edit memory.array(large), edit items)

  if after > before {
    fail TooSlow { what: "{after} fused, and {before} unfused: {statement}" }
  }
}

// It has handed out the names above.
fn builder_with_names() -> Builder {
  var code = Builder.new()
  _ = (code.variable(), code.variable(), code.variable(), code.array(), code.label())
  code
}

fn best_time(run: fn() -> List<Int> fails Fault) -> Duration {
  var best = 1h
  for _ in 0..9 {
    start = Clock.monotonic()
    _ = run()
    best = min(best, Clock.monotonic() - start)
  }

  best
}
