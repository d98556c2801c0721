# Notes

## Rules that must always hold
1. A fused program does what the original does, on any input and whatever its trial was. It leaves the same stack, variables and arrays. If the original fails, it fails at the same instruction, for the same reason, with the same `calls` and `operands`, and leaves the same memory.
2. A fault's `operands` are the values that its instruction was given, in order.
3. No fusion swallows a place that a jump can land on. A routine's first instruction is one, and so is the one after each call.
4. Chosen fusions never overlap, and no other set would have saved more dispatches on the trial's counts. One more place that a jump can land on never raises `saved`, on the same instructions and counts, so long as each jump that can be reached goes where it did.
5. A trial's counts are exact after every run, and the savings are the dispatches that really go away when its work is run again. That holds even where a run fails, or ends inside a routine.
6. A bad script never crashes the host. It's refused when it's built, or its run fails. That goes for any recursion under the default `max_stack`, and for a `takes` or `gives` of any size or sign: `begin` refuses a negative one, and `finish` refuses a script whose parts' depths add up to more than 10,000,000.
7. A call never changes its caller's locals or waiting values, however deep it recurses.
8. Locals fuse as variables do: a loop that's moved into a routine, on locals, saves as many dispatches, and runs about as fast.
9. On work like its trial's, a short `if` that's seldom entered is quicker fused than unfused, whatever its conditions and body, and that costs none of the savings. One that goes either way at random doesn't pay for it. README.md says what counts as seldom.
10. A call's time doesn't grow with the rest of the program. Nor does a trial's run pay for code that it never reaches, however long it is and whether or not it fails. README.md says what a call's time does grow with, and what every run has to set up.

## Other rules that a user would notice

### Building
- Code that no path reaches may misuse the stack, but not name anything that's unknown, unplaced, never begun or another part's.
- Such code adds nothing to a part's depth. So any `gives` from 0 up is accepted if no path reaches a call of that routine or its `leave`, and any `takes` or `gives` if it's never begun.
- A routine that no call names doesn't have to be begun.
- A label belongs to the part that it's placed in. One that's placed just before `begin` is on the old part's closing instruction.
- If a script has several mistakes, one of naming comes before one of the stack, and then an earlier part's before a later one's. README.md gives the exception for `stack_too_deep`.
- Two paths that reach a `leave` with different heights are `wrong_results`.

### Running
- The fault for `max_jumps` names the first jump or call that's over the limit, fused or not.
- After a fault, memory keeps what was written before it, and the stack is lost, apart from the fault's `operands`.
- A routine's locals count toward `max_stack` even if it never uses them. The main script's don't count.

### Trying and fusing
- A trial's run that fails still counts, up to and including the instruction that failed.
- A site only starts at code that the trial ran. It goes on into code that never ran only if that saves a dispatch, as the body of a short `if` can, or to take in the store of an operation that always failed.
- A label is a place that a jump can land on if any jump names it, even one that never runs. A label that no jump names doesn't stop a fusion.
- If two sets of fusions save the same, the one with the earlier site is chosen.
- The catalog is free to grow, and `sites` and `saved` for the same trial with it, so long as both stay exact.
