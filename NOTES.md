# Notes

## Open questions
- Does "one more place that a jump can land on" cover moving the label of a jump that can be reached, but was never taken? Rule 4 says no. That's another script, and it can save more, since the jump may become a short `if`.

## Rules that must always hold
1. A fused program gives the same results as the original: the same stack, variables and arrays. That's on any input, however often an `if` was entered in the trial, and so is rule 2.
2. A fused program fails at the same original instruction, for the same reason and with the same `calls` and `operands`, and leaves memory as the original would.
3. No fusion swallows a place that a jump can land on. A routine's first instruction is one, and so is the one after each call.
4. Chosen fusions never overlap, and no other set would have saved more dispatches on the trial's counts. One more place that a jump can land on never raises `saved`, on the same instructions and counts, so long as each jump that can be reached goes where it did.
5. The savings that I'm told are the dispatches that really go away when I run the trial's work again. They and the counts are exact even where a run ends inside a routine.
6. A bad script never crashes my program. It's refused when it's built, or its run fails. With the default `max_stack`, that goes for any recursion too.
7. On work like its trial's, a short `if` that's seldom entered is quicker fused than unfused, whatever its conditions and body, and that costs none of the savings. One that goes either way at random doesn't pay for it. README.md says what counts as seldom.
8. A call never changes its caller's locals or waiting values, however deep it recurses.
9. Locals fuse as variables do: a loop that's moved into a routine, on locals, saves as many dispatches, and runs about as fast.
10. A call's time doesn't grow with the rest of the program. README.md says what it does grow with.
11. Every fault's `operands` are the values that its instruction was given, in order. Runs that don't fail keep their answers and savings, and are about as fast for it.
12. No `takes` or `gives`, of any size or sign, crashes my program. `begin` refuses a negative one. A script whose parts' depths add up to more than 10,000,000 is refused.
13. A trial's run doesn't pay for code that it never reaches, beyond the setting up that README.md lists for every run. That's however long it is, and whether or not it fails. The counts are exact after every run.

## Other rules that a user would notice
- A site only starts at code that the trial ran. It goes on into code that never ran only if that saves a dispatch, as the body of a short `if` can, or to take in the store of an operation that always failed.
- A label is a place that a jump can land on if any jump names it, even one that never runs. A label that no jump names doesn't stop a fusion.
- If two sets of fusions save the same, the one with the earlier site is chosen.
- A trial's run that fails still counts, up to and including the instruction that failed.
- A trial of a fused program starts again from the original instructions.
- `max_jumps` counts calls and jumps that are taken, and not dispatches, so that fusing can't change where a run stops. The fault names the first one that's over the limit. It doesn't measure time.
- After a fault, memory keeps what was written before it, and the stack is lost, apart from the fault's `operands`.
- A jump on a comparison is given the comparison's 1 or 0, so that's its operand, and not the two numbers that were compared.
- Code that no path reaches may misuse the stack, but not name anything that's unknown, unplaced, never begun or another part's.
- A label belongs to the part that it's placed in. One that's placed just before `begin` is on the old part's closing instruction.
- A routine that no call names doesn't have to be begun.
- Code that no path reaches adds nothing to a part's depth. So any `gives` from 0 up is accepted if no path reaches a call of that routine or its `leave`, and any `takes` or `gives` if it's never begun.
- A routine's locals count toward `max_stack` even if it never uses them. The main script's don't count.
- If a script has several mistakes, one of naming comes before one of the stack, and then an earlier part's before a later one's. But either `stack_too_deep` or another mistake may be named. Two paths that reach a `leave` with different heights are `wrong_results`.
- A memory keeps room for its program's constants, its stacks and its deepest calls so far between runs.
- A host can't set another limit on depths, or ask for a script's total.
- "Built by calls" means the host's calls on a builder. There's no text format.
- The catalog is free to grow, and `sites` and `saved` for the same trial with it, so long as both stay exact.
