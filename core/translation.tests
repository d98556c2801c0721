import ./instruction { Label, Variable }

const x = Variable(0)

fn opcodes(instructions: List<Instruction>, places: List<Size?> = []) -> List<Opcode> {
  steps = translate(Listing(instructions, places, variable_count: 1, array_count: 0)).steps
  steps[..instructions.size].map(step => step.opcode)
}

test "one step reads its sources and stores its result" {
  expect opcodes([:load(x), :push(1), :add, :store(x)]) == [:skip, :skip, :inc, :skip]
  expect opcodes([:push(1), :store(x)]) == [:skip, :move]
}

test "a source is read late, however deep it lies" {
  expect opcodes([:load(x), :load(x), :push(2), :multiply, :subtract])
    == [:skip, :skip, :skip, :mul, :rsub]
}

test "a source is put on the stack if a store or a landing comes before its use" {
  expect opcodes([:load(x), :push(1), :store(x), :push(2), :add])
    == [:move, :skip, :move, :skip, :add]
  expect opcodes([:load(x), :push(2), :add, :jump(Label(0))], places: [1])
    == [:move, :skip, :add, :again]
}

test "a branch makes the comparison before it" {
  expect opcodes([:load(x), :load(x), :less, :jump_unless(Label(0))], places: [0])
    == [:skip, :skip, :skip, :jge]
}

test "any constant divisor from 2 up is made a reciprocal" {
  (divisor, opcode) = each((-2, Opcode.div), (1, :div), (2, :divk), (Int.max_value(), Opcode.divk))
  expect opcodes([:load(x), :push(divisor), :divide]) == [:skip, :skip, opcode]
}
