fn builder_of(instructions: [Instruction]) -> Builder {
  var builder = Builder()
  builder.emit(instructions)
  builder
}

test "a program may be empty, or leave values on the stack" {
  expect Builder().finish() succeeds
  expect builder_of([:push(1), :dup]).finish() succeeds
}

test "an instruction can't take more than the stack has" {
  expect builder_of([:drop]).finish() fails BuildError { at: 0, mistake: :stack_underflow }
  expect builder_of([:push(1), :swap]).finish() fails BuildError {
    at: 1,
    mistake: :stack_underflow,
  }
}

test "the stack is checked after a jump, but not where no path leads" {
  var builder = Builder()
  end = builder.label()
  builder.emit([:jump(end), :add])
  builder.place(end)
  expect builder.finish() succeeds

  builder.emit([:add])
  expect builder.finish() fails BuildError { at: 2, mistake: :stack_underflow }
}

test "a loop can't grow the stack" {
  var builder = builder_of([:push(0)])
  top = builder.label()
  builder.place(top)
  builder.emit([:dup, :jump(top)])
  expect builder.finish() fails BuildError { at: 1, mistake: :uneven_stack }
}

test "both sides of a branch have to leave as many values" {
  var builder = Builder()
  end = builder.label()
  builder.emit([:push(1), :jump_if(end), :push(2)])
  builder.place(end)
  expect builder.finish() fails BuildError { at: 3, mistake: :uneven_stack }
}

test "a label is placed once, and only has to be if a jump names it" {
  var builder = builder_of([:push(1)])
  label = builder.label()
  expect builder.finish() succeeds

  builder.emit([:jump_unless(label)])
  expect builder.finish() fails BuildError { at: 1, mistake: :label_not_placed }

  builder.place(label)
  expect builder.place(label) fails BuildError { at: 2, mistake: :label_placed_twice }
  expect builder.finish() succeeds
}

test "names that this builder never gave out are refused, even where no path leads" {
  var other = Builder()
  (variable, array, label) = (other.variable(), other.array(), other.label())
  expect builder_of([:halt, each(:load(variable), :store(variable))]).finish() fails BuildError {
    at: 1,
    mistake: :unknown_variable,
  }

  expect builder_of([each(:get(array), :set(array), :size(array))]).finish() fails BuildError {
    at: 0,
    mistake: :unknown_array,
  }

  expect builder_of([:jump(label)]).finish() fails BuildError { at: 0, mistake: :unknown_label }

  local = other.local()
  expect builder_of([:halt, each(:load_local(local), :store_local(local))])
    .finish() fails BuildError { at: 1, mistake: :unknown_local }

  var builder = Builder()
  expect builder.place(label) fails BuildError { at: 0, mistake: :unknown_label }
}

expect "{BuildError { at: 3, mistake: :stack_underflow }}"
  == "instruction 3: the stack has too few values"

// The routine takes 1 and gives 1.
fn with_routine(take builder: Builder, body: [Instruction]) -> Builder {
  routine = builder.routine(1, 1)
  builder.begin(routine)
  builder.emit(body)
  builder
}

test "each part is closed by one instruction, and positions run on" {
  builder = with_routine(with_routine(builder_of([:push(1)]), [:push(2), :add]), [])
  expect builder.position() == 5
  (listing, _) = builder.finish().original()
  expect listing.instructions == [:push(1), :halt, :push(2), :add, :leave, :leave]
}

test "a routine can't reach beneath its arguments, even if nothing calls it" {
  expect with_routine(builder_of([:push(1), :push(2)]), [:add]).finish() fails BuildError {
    at: 3,
    mistake: :stack_underflow,
  }
}

test "a routine has to leave just its results, unless it halts" {
  body: List<Instruction> = [each(:dup, :drop)]
  expect with_routine(Builder(), body).finish() fails BuildError { at: 2, mistake: :wrong_results }
  expect with_routine(Builder(), body + [Instruction.halt]).finish() succeeds
}

test "a leave has wrong results if either of two paths does" {
  var builder = Builder()
  end = builder.label()
  builder = with_routine(builder, each([:dup, :jump_if(end), :dup], [:jump_if(end), :push(1)]))
  at = builder.position()
  builder.place(end)
  expect builder.finish() fails BuildError { at, mistake: :wrong_results }
}

test "a jump stays in its part, whose last label is on its closing instruction" {
  var builder = Builder()
  done = builder.label()
  builder.place(done)
  expect with_routine(builder, [:jump(done)]).finish() fails BuildError {
    at: 1,
    mistake: :wrong_part,
  }

  builder = Builder()
  first = builder.label()
  builder.emit([:halt, :jump(first)])
  builder = with_routine(builder, [])
  builder.place(first)
  expect builder.finish() fails BuildError { at: 1, mistake: :wrong_part }
}

test "a local stays in its part, even where no path leads" {
  var builder = Builder()
  t = builder.local()
  expect with_routine(builder, [:leave, each(:load_local(t), :store_local(t))])
    .finish() fails BuildError { at: 2, mistake: :wrong_part }

  builder = with_routine(builder_of([:load_local(Local(0))]), [])
  expect builder.local() == Local(0)
  expect builder.finish() fails BuildError { at: 0, mistake: :wrong_part }
}

test "the main script can't leave" {
  var builder = builder_of([:leave])
  _ = builder.routine(1, 1)
  expect builder.finish() fails BuildError { at: 0, mistake: :wrong_part }
  expect with_routine(builder_of([:halt, :leave]), []).finish() fails BuildError {
    at: 1,
    mistake: :wrong_part,
  }
}

test "a call needs its arguments, and a path goes on past it with the results" {
  f = Routine(0)
  expect with_routine(builder_of([:call(f)]), []).finish() fails BuildError {
    at: 0,
    mistake: :stack_underflow,
  }

  expect with_routine(builder_of([:push(1), :push(2), :call(f)]), [:add])
    .finish() fails BuildError { at: 4, mistake: :stack_underflow }
  expect with_routine(builder_of([:push(1), :call(f), :add]), [:halt]).finish() fails BuildError {
    at: 2,
    mistake: :stack_underflow,
  }
}

test "a call names a routine that was begun, even where no path leads" {
  var builder = builder_of([each(:push(1), :halt), :call(Routine(0))])
  expect builder.finish() fails BuildError { at: 1, mistake: :unknown_routine }
  _ = builder.routine(1, 1)
  expect builder.finish() fails BuildError { at: 1, mistake: :routine_not_begun }
}

test "a begin that fails changes nothing" {
  var builder = with_routine(Builder(), [:push(1), :add])
  expect builder.begin(Routine(0)) fails BuildError { at: 3, mistake: :routine_begun_twice }
  expect builder.begin(Routine(1)) fails BuildError { at: 3, mistake: :unknown_routine }
  expect builder.position() == 3
  expect builder.finish() succeeds
}

test "a mistake of naming comes first, and then the earliest part's mistake of the stack" {
  var builder = builder_of([:drop])
  top = builder.label()
  builder.begin(builder.routine(0, 0))

  var unplaced = copy builder
  unplaced.emit([:jump(top)])
  expect unplaced.finish() fails BuildError { at: 2, mistake: :label_not_placed }

  builder.place(top)
  builder.emit([:drop, :jump(top)])
  expect builder.finish() fails BuildError { at: 0, mistake: :stack_underflow }
}
