// Everything that the machine can do in one dispatch.
//
// An opcode's name is its pattern, with a word for each step. A step takes the result of the one
// before it as its x, straight from a register, unless `then` comes between them. If two patterns
// fit the same steps, the earlier one is used.

pub type Opcode =
  // Single steps. Each that has a result writes it to the cell `to`.
  | skip  // An instruction whose work is done by another's step.
  | drop
  | push  // The step's constant.
  | move  // x
  | swap
  | add
  | sub
  | rsub  // y - x
  | mul
  | div
  | rem
  | band
  | bor
  | bxor
  | shl
  | shr
  | cmp    // 1 if x compares with y as the step says, or else 0.
  | cmpk   // 1 if x is in the step's range, or else 0.
  | get    // array[x]
  | set    // array[y] = x
  | setat  // array[x] = y
  | halt
  | jump
  // These jump if x == y, x != y and so on, and jk if x is in the step's range.
  | jeq
  | jne
  | jlt
  | jle
  | jgt
  | jge
  | jk
  // Parts of expressions.
  | mul_add
  | add_get
  | get_add
  // Jumps on an array's item.
  | get_jeq
  | get_jne
  | get_jlt
  | get_jle
  | get_jgt
  | get_jge
  | get_jk
  // The ends of loops.
  | add_then_jump
  | add_then_jeq
  | add_then_jne
  | add_then_jlt
  | add_then_jle
  | add_then_jgt
  | add_then_jge
  | add_then_jk

pub fn Opcode.is_jump(self) -> Bool {
  self is :jump | :jeq | :jne | :jlt | :jle | :jgt | :jge | :jk
}
