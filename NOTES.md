# Notes

## Open questions
- SPEC.md says that programs are "built by calls". That is read as the host's calls on a builder, so there is no text format, and the machine has no subroutines.

## Rules that must always hold
1. A fused program gives the same results as the original: the same stack, variables and arrays.
2. A fused program fails at the same original instruction, for the same reason, and leaves memory as the original would.
3. No fusion swallows a place that a jump can land on.
4. Chosen fusions never overlap, and no other set would have saved more dispatches on the trial's counts.
5. The savings that I'm told are the dispatches that really go away when I run the trial's work again.
6. A bad script never crashes my program. It's refused when it's built, or its run fails.
