# Notes

## Open questions
- Should a very short run of a very large program be quick? Each run sets up all of the program's distinct constants, its array sizes and room for its deepest stack, which takes 0.4 ms for half a million. The alternative is a `Memory` that remembers which program it was set up for.
- Should a name or a `Memory` from another builder always be refused? Today one that's in range is taken as this builder's own, and gives a wrong answer with no error. Refusing it needs a builder's identity in each name.
- Is a label "a place that a jump can land on" if only unreachable code jumps to it? It's taken to be, so dead code can cost a fusion.
- SPEC.md says that programs are "built by calls". That is read as the host's calls on a builder, so there is no text format, and the machine has no subroutines.
- SPEC.md doesn't say what's in the catalog, so it's taken as free to grow. Tuning did grow it, and so `fuse` reports longer `sites` and a larger `saved` for the same trial than it once did. Both are still exact. `Fusion` kept its 15 cases, so that a host's `match` still compiles.

## Rules that must always hold
1. A fused program gives the same results as the original: the same stack, variables and arrays. That's on any input, however often an `if` was entered in the trial, and so is rule 2.
2. A fused program fails at the same original instruction, for the same reason, and leaves memory as the original would.
3. No fusion swallows a place that a jump can land on.
4. Chosen fusions never overlap, and no other set would have saved more dispatches on the trial's counts.
5. The savings that I'm told are the dispatches that really go away when I run the trial's work again.
6. A bad script never crashes my program. It's refused when it's built, or its run fails.
7. On work like its trial's, a short `if` that's seldom entered is quicker fused than unfused, whatever its conditions and body, and that costs none of the savings. One that goes either way at random doesn't pay for it. README.md says what counts as seldom.

## Other rules that a user would notice
- A site only starts at code that the trial ran. It goes on into code that never ran only if that saves a dispatch, as the body of a short `if` can, or to take in the store of an operation that always failed.
- A label is a place that a jump can land on if any jump names it, even one that never runs. A label that no jump names doesn't stop a fusion.
- If two sets of fusions save the same, the one with the earlier site is chosen.
- A trial's run that fails still counts, up to and including the instruction that failed.
- A trial of a fused program starts again from the original instructions.
- `max_jumps` counts jumps that are taken, and not dispatches, so that fusing can't change where a run stops. The fault names the first jump that's over the limit.
- After a fault, memory keeps what was written before it, and the stack is lost.
- Code that no path reaches may misuse the stack, but not name an unknown variable, array or label.
- Names and memory belong to one builder and its programs. A stranger's name is refused if it's out of range, and isn't noticed otherwise. Memory with the wrong number of variables or arrays, or a name that it doesn't have, is the host's bug and panics.
- Positions and operands are 32 bits, so building panics at 2^32 instructions or labels, or once the variables, arrays, deepest stack and distinct constants add up to more than that.
- A memory keeps room for its program's constants and stack between runs.
