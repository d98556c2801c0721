// Scripts that have code which their runs don't reach.

import fusevm { Builder, Instruction, Program, Variable }

pub const x = Variable(0)
const y = Variable(1)

const statement: List<Instruction> = [:load(y), :push(1), :add, :store(y)]

// Divides by x, and then has some copies of a statement.
pub fn division(copies: Size) -> Program {
  var code = builder_with_names()
  code.emit([:push(100), :load(x), :divide, :store(y)])
  for _ in 0..copies { code.emit(statement) }
  code.finish()
}

// Counts x down to 0, and halts before the copies.
pub fn countdown(copies: Size) -> Program {
  var code = builder_with_names()
  count_down(edit code)
  code.emit([:halt])
  for _ in 0..copies { code.emit(statement) }
  code.finish()
}

fn count_down(edit code: Builder) {
  top = code.label()
  code.place(top)
  code.emit([:load(x), :push(1), :subtract, :store(x), :load(x), :jump_if(top)])
}

// It has handed out the names above.
fn builder_with_names() -> Builder {
  var code = Builder.new()
  for _ in 0..2 { _ = code.variable() }
  code
}
