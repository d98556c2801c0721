// The catalog, which is everything that the machine can do in one dispatch.
//
// An opcode's name is its pattern, with a word for each step. A step takes the result of the one
// before it as its x, straight from a register, unless `then` comes between them. If two patterns
// fit the same steps, the earlier one is used.
//
// Two words aren't steps of their own. `when` stands for any of jeq to jge, and `whenk` for jk, if
// it jumps to the end of the site. The steps that it would jump over run anyway, but have no
// effect, unless a trial showed that they're seldom needed (lowering.stet).
//
// A landing hides where the operands after it came from, and so changes their step: rsub to sub,
// set to setat, or a `when` to cmp and whenk. That mustn't save a dispatch. So a pattern that
// starts with sub or setat also fits the other way round, and the body of one that starts with
// whenk is a pattern too. machine.tests tries each opcode for this.

pub type Opcode =
  // Single steps. Each that has a result writes it to the cell `to`.
  | skip  // An instruction whose work is done by another's step.
  | drop
  | push  // The step's constant.
  | move  // x
  | swap
  // These two are adds that change a variable, and the word `add` fits them too.
  | inc  // x += the step's constant
  | acc  // y += x
  | add
  | sub
  | rsub  // y - x
  | mul
  | div
  | rem
  | divk  // These two divide by a constant that's 2 or more.
  | remk
  | band
  | bor
  | bxor
  | shl
  | shr
  | cmp    // 1 if x compares with y as the step says, or else 0.
  | cmpk   // 1 if x is in the step's range, or else 0.
  | get    // array[x]
  | set    // array[y] = x
  | setat  // array[x] = y
  | halt
  | jump
  | again  // A jump backward, which usually lands on a loop's test.
  // These jump if x == y, x != y and so on, and jk if x is in the step's range.
  | jeq
  | jne
  | jlt
  | jle
  | jgt
  | jge
  | jk
  // These are in no longer pattern.
  | call
  | leave
  // Two steps of an expression.
  | get_add
  | get_sub
  | get_rsub
  | get_mul
  | get_divk
  | get_rem
  | get_remk
  | get_band
  | get_bor
  | get_bxor
  | get_shr
  | get_cmp
  | get_cmpk
  | get_get
  | get_set
  | add_add
  | add_sub
  | add_mul
  | add_div
  | add_divk
  | add_rem
  | add_remk
  | add_band
  | add_shr
  | add_get
  | add_set
  | add_setat
  | sub_add
  | sub_mul
  | sub_divk
  | sub_remk
  | sub_band
  | sub_get
  | sub_set
  | rsub_add
  | rsub_mul
  | rsub_divk
  | rsub_remk
  | rsub_band
  | rsub_get
  | rsub_set
  | mul_add
  | mul_sub
  | mul_rsub
  | mul_div
  | mul_divk
  | mul_rem
  | mul_remk
  | mul_band
  | mul_shr
  | mul_set
  | divk_add
  | remk_add
  | remk_get
  | remk_set
  | band_get
  | band_set
  | bor_band
  | bxor_add
  | bxor_mul
  | bxor_remk
  | bxor_band
  | bxor_set
  | shl_add
  | shl_bor
  | shl_bxor
  | shr_band
  | shr_bxor
  // Longer expressions.
  | get_add_add
  | get_add_divk
  | get_add_remk
  | get_add_band
  | get_add_set
  | get_mul_add
  | get_mul_rsub
  | get_mul_add_remk
  | get_divk_add
  | get_bxor_band
  | get_cmpk_band
  | get_cmpk_bor
  | add_add_remk
  | add_remk_set
  | add_get_add
  | add_get_mul
  | add_get_set
  | sub_divk_add
  | rsub_divk_add
  | mul_add_rem
  | mul_add_remk
  | mul_add_band
  | mul_add_get
  | mul_add_set
  | mul_add_setat
  | mul_add_get_mul_add
  // Two expressions, which are often the two sides of an operator.
  | move_then_move
  | move_then_add
  | move_then_get
  | add_then_move
  | add_then_add
  | add_then_get
  | add_then_get_set
  | add_then_add_get_set
  | get_then_move
  | get_then_get
  | get_then_get_add
  | get_then_get_sub
  | get_then_get_mul
  | get_then_get_mul_add
  | get_then_get_set
  | get_then_add_get
  | get_then_get_cmpk
  | get_cmpk_then_get_cmpk_band
  | get_cmpk_then_get_cmpk_bor
  | mul_then_get_add
  | mul_then_get_add_rem
  | mul_then_get_add_remk
  | mul_add_then_get_set
  | shl_then_shr_bxor
  | shl_then_shr_bor
  | setat_then_setat
  | set_then_setat
  | get_set_then_setat
  // Jumps on an expression.
  | get_jeq
  | get_jne
  | get_jlt
  | get_jle
  | get_jgt
  | get_jge
  | get_jk
  | add_get_jeq
  | add_get_jne
  | add_get_jlt
  | add_get_jle
  | add_get_jgt
  | add_get_jge
  | add_get_jk
  | add_jeq
  | add_jne
  | add_jlt
  | add_jle
  | add_jgt
  | add_jge
  | add_jk
  | sub_jk
  | rsub_jk
  | rem_jk
  | remk_jk
  | band_jk
  | get_add_jk
  // Jumps on two items.
  | get_then_get_jeq
  | get_then_get_jne
  | get_then_get_jlt
  | get_then_get_jle
  | get_then_get_jgt
  | get_then_get_jge
  | get_then_add_get_jeq
  | get_then_add_get_jne
  | get_then_add_get_jlt
  | get_then_add_get_jle
  | get_then_add_get_jgt
  | get_then_add_get_jge
  // Statements, and a jump after them.
  | add_then_jump
  | add_then_jeq
  | add_then_jne
  | add_then_jlt
  | add_then_jle
  | add_then_jgt
  | add_then_jge
  | add_then_jk
  | move_then_jump
  | setat_then_jump
  | set_then_jump
  | remk_then_jump
  | band_then_jump
  | add_remk_then_jump
  | add_divk_then_jump
  // The ends of loops that are tested at the top. Most have a statement before their step.
  | move_then_again
  | inc_then_again
  | add_then_again
  | mul_add_then_again
  | move_then_inc_then_again
  | add_then_inc_then_again
  | band_then_inc_then_again
  | setat_then_inc_then_again
  | get_add_then_inc_then_again
  | get_set_then_inc_then_again
  | add_remk_then_inc_then_again
  | add_set_then_inc_then_again
  | add_setat_then_inc_then_again
  | get_add_remk_then_inc_then_again
  | get_add_set_then_inc_then_again
  | get_mul_add_then_inc_then_again
  | get_bxor_band_then_inc_then_again
  | add_then_get_set_then_inc_then_again
  | mul_add_get_mul_add_then_inc_then_again
  | setat_then_add_then_again
  | set_then_add_then_again
  // Short `if` statements, which need no branch that could be mispredicted.
  | when_then_move
  | when_then_inc
  | when_then_add
  | when_then_sub
  | when_then_get
  | when_then_get_add
  | when_then_get_mul_acc
  | whenk_then_move
  | whenk_then_inc
  | whenk_then_add
  | whenk_then_sub
  | whenk_then_get
  | whenk_then_get_add
  | whenk_then_get_mul_acc
  | get_when_then_move
  | get_when_then_inc
  | get_when_then_add
  | get_when_then_sub
  | get_when_then_get
  | get_when_then_get_add
  | get_when_then_get_mul_acc
  | get_whenk_then_move
  | get_whenk_then_inc
  | get_whenk_then_add
  | get_whenk_then_sub
  | get_whenk_then_get
  | get_whenk_then_get_add
  | get_whenk_then_get_mul_acc
  | whenk_then_bor
  | whenk_then_mul_acc
  | whenk_then_mul_divk
  | whenk_then_get_rsub
  | whenk_then_get_mul_rsub
  | whenk_then_get_divk_acc
  | whenk_then_inc_then_inc
  | whenk_then_inc_then_move
  | get_whenk_then_bor
  | get_whenk_then_mul_acc
  | get_whenk_then_mul_divk
  | get_whenk_then_get_rsub
  | get_whenk_then_get_mul_rsub
  | get_whenk_then_get_divk_acc
  | get_whenk_then_inc_then_inc
  | get_whenk_then_inc_then_move
  | get_then_get_when_then_move
  | get_then_get_when_then_inc
  | get_then_get_when_then_get_mul_acc
  | get_add_whenk_then_move
  | get_add_whenk_then_inc
  | get_add_whenk_then_get_mul_acc
  | get_cmpk_band_whenk_then_move
  | get_cmpk_band_whenk_then_inc
  | get_cmpk_band_whenk_then_get_mul_acc
  | get_cmpk_bor_whenk_then_inc
  | add_get_when_then_move
  | add_get_when_then_inc
  | add_when_then_move
  | add_when_then_inc
  | add_whenk_then_move
  | add_whenk_then_inc
  | band_whenk_then_move
  | band_whenk_then_inc
  | remk_whenk_then_move
  | remk_whenk_then_inc
  | add_then_when_then_move
  | add_then_when_then_inc
  | add_then_whenk_then_move
  | add_then_whenk_then_inc
  | get_then_add_get_when_then_move
  | get_then_add_get_when_then_inc
  | get_add_when_then_get_add
  // The same, with two or three conditions.
  | get_whenk_then_get_whenk_then_move
  | get_whenk_then_get_whenk_then_inc
  | get_whenk_then_get_whenk_then_add
  | get_whenk_then_get_whenk_then_bor
  | get_whenk_then_get_whenk_then_get_acc
  | get_whenk_then_get_whenk_then_get_rsub
  | get_whenk_then_get_whenk_then_get_mul_acc
  | get_whenk_then_get_whenk_then_get_mul_rsub
  | get_whenk_then_get_whenk_then_get_divk_acc
  | get_whenk_then_get_whenk_then_inc_then_inc
  | get_whenk_then_get_then_get_when_then_move
  | get_whenk_then_get_then_get_when_then_inc
  | get_whenk_then_get_then_get_when_then_get_mul_acc
  | whenk_then_whenk_then_move
  | whenk_then_whenk_then_inc
  | whenk_then_whenk_then_get_mul_acc
  | get_then_get_when_then_get_whenk_then_inc
  | whenk_then_get_whenk_then_inc
  | get_whenk_then_whenk_then_inc
  | when_then_when_then_inc
  | when_then_get_when_then_inc
  | get_whenk_then_get_whenk_then_get_whenk_then_inc

pub fn Opcode.is_jump(self) -> Bool {
  self is :jump | :again | :jeq | :jne | :jlt | :jle | :jgt | :jge | :jk
}
