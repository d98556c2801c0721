// Code is about as quick in a routine, and a call's time doesn't grow with the rest of the program.

import fusevm { Program }
import ./harness { TooSlow, WrongAnswer, fused_for, takes_under }
import ./routine_scripts { forty_callers, forty_jumpers, hash_loop, many_calls }

pub fn check() {
  (on_variables, on_locals) = (hash_loop(false), hash_loop(true))
  check_pair("a loop on locals", on_locals, 1.5, on_variables)
  check_pair("40 callers", forty_callers(), 1.0, forty_jumpers())
  for is_recursive in [false, true] {
    alone = many_calls(is_recursive, 0)
    check_pair("calls in a large program", many_calls(is_recursive, 20_000), 2.0, alone)
  }
}

// Once they're fused, the program takes less than this multiple of the other's time.
fn check_pair(what: Str, program: Program, multiple: F64, other: Program) {
  var memories = [other.new_memory(), program.new_memory()]
  programs = [fused_for(other, edit memories[0]), fused_for(program, edit memories[1])]
  var stacks = [List<Int>(), List<Int>()]
  is_quick =
    takes_under(multiple, turn => { stacks[turn] = programs[turn].run(edit memories[turn]) })
  if stacks[0].last() != stacks[1].last() { fail WrongAnswer { stack: stacks[1] } }
  if not is_quick { fail TooSlow { what } }
}
