fn builder_of(instructions: [Instruction]) -> Builder {
  var builder = Builder()
  builder.emit(instructions)
  builder
}

test "a program may be empty, or leave values on the stack" {
  expect Builder().finish() succeeds
  expect builder_of([:push(1), :dup]).finish() succeeds
}

test "an instruction can't take more than the stack has" {
  expect builder_of([:drop]).finish() fails BuildError { at: 0, mistake: :stack_underflow }
  expect builder_of([:push(1), :swap]).finish() fails BuildError {
    at: 1,
    mistake: :stack_underflow,
  }
}

test "the stack is checked after a jump, but not where no path leads" {
  var builder = Builder()
  end = builder.label()
  builder.emit([:jump(end), :add])
  builder.place(end)
  expect builder.finish() succeeds

  builder.emit([:add])
  expect builder.finish() fails BuildError { at: 2, mistake: :stack_underflow }
}

test "a loop can't grow the stack" {
  var builder = builder_of([:push(0)])
  top = builder.label()
  builder.place(top)
  builder.emit([:dup, :jump(top)])
  expect builder.finish() fails BuildError { at: 1, mistake: :uneven_stack }
}

test "both sides of a branch have to leave as many values" {
  var builder = Builder()
  end = builder.label()
  builder.emit([:push(1), :jump_if(end), :push(2)])
  builder.place(end)
  expect builder.finish() fails BuildError { at: 3, mistake: :uneven_stack }
}

test "a label is placed once, and only has to be if a jump names it" {
  var builder = builder_of([:push(1)])
  label = builder.label()
  expect builder.finish() succeeds

  builder.emit([:jump_unless(label)])
  expect builder.finish() fails BuildError { at: 1, mistake: :label_not_placed }

  builder.place(label)
  expect builder.place(label) fails BuildError { at: 2, mistake: :label_placed_twice }
  expect builder.finish() succeeds
}

test "names that this builder never gave out are refused, even where no path leads" {
  var other = Builder()
  (variable, array, label) = (other.variable(), other.array(), other.label())
  expect builder_of([:halt, each(:load(variable), :store(variable))]).finish() fails BuildError {
    at: 1,
    mistake: :unknown_variable,
  }

  expect builder_of([each(:get(array), :set(array), :size(array))]).finish() fails BuildError {
    at: 0,
    mistake: :unknown_array,
  }

  expect builder_of([:jump(label)]).finish() fails BuildError { at: 0, mistake: :unknown_label }

  local = other.local()
  expect builder_of([:halt, each(:load_local(local), :store_local(local))])
    .finish() fails BuildError { at: 1, mistake: :unknown_local }

  var builder = Builder()
  expect builder.place(label) fails BuildError { at: 0, mistake: :unknown_label }
}

expect "{BuildError { at: 3, mistake: :stack_underflow }}"
  == "instruction 3: the stack has too few values"
