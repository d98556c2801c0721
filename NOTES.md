# Notes

## Open questions
None.

## Rules that must always hold
1. A fused program gives the same results as the original: the same stack, variables and arrays. That's on any input, however often an `if` was entered in the trial, and so is rule 2.
2. A fused program fails at the same original instruction, for the same reason, and leaves memory as the original would.
3. No fusion swallows a place that a jump can land on.
4. Chosen fusions never overlap, and no other set would have saved more dispatches on the trial's counts.
5. The savings that I'm told are the dispatches that really go away when I run the trial's work again.
6. A bad script never crashes my program. It's refused when it's built, or its run fails.
7. On work like its trial's, a short `if` that's seldom entered is quicker fused than unfused, whatever its conditions and body, and that costs none of the savings. One that goes either way at random doesn't pay for it. README.md says what counts as seldom.

## Other rules that a user would notice
- A site only starts at code that the trial ran. It goes on into code that never ran only if that saves a dispatch, as the body of a short `if` can, or to take in the store of an operation that always failed.
- A label is a place that a jump can land on if any jump names it, even one that never runs. A label that no jump names doesn't stop a fusion.
- If two sets of fusions save the same, the one with the earlier site is chosen.
- A trial's run that fails still counts, up to and including the instruction that failed.
- A trial of a fused program starts again from the original instructions.
- `max_jumps` counts jumps that are taken, and not dispatches, so that fusing can't change where a run stops. The fault names the first jump that's over the limit.
- After a fault, memory keeps what was written before it, and the stack is lost.
- Code that no path reaches may misuse the stack, but not name an unknown variable, array or label.
- A memory keeps room for its program's constants and stack between runs.
- "Built by calls" means the host's calls on a builder. There's no text format, and the machine has no subroutines.
- The catalog is free to grow, and `sites` and `saved` for the same trial with it, so long as both stay exact.
