# Reviews

## 2027-01-07, of 5d4e8c3
**No bug found.**

### What I tried
- About 217,000 random scripts, beside a stack machine that I wrote for this review, in optimized and development builds. They mixed the catalog's patterns with loops, recursion, waiting values, extreme numbers and small limits. Each ran unfused, on trial, fused, and tried and fused again, on one reused memory. The results, memory, faults with their `calls` and `operands`, counts and `hottest_sequences` all agreed. The sites were apart, had no landing inside, and saved what they said. I didn't search for a better choice of sites.
- About 20,000 bad scripts. Each was refused with the right position and mistake.
- From a separate project, by `stet add`: README.md's examples, a `takes` or `gives` of 10,000,000 and of the largest `Int`, a `takes` of 10,000,001, a memory reused after `out_of_stack`, and 400 tasks that try, fuse and run one program at once.
- A million pushes and then adds, jumps to one label, nested `if` statements, distinct constants and routines. Each was built, tried and fused in under 3 s.

### For the owner to decide
None of these breaks a written rule, but each could hurt a host whose scripts come from others. The worst is first.

1. **Should `max_jumps` bound a run's time?** A call costs one jump however many values it copies. In a script of 298 instructions, three routines put 900,000 values on the stack (100 pushes, 100 calls of that, and 90 calls of that). The main script then loops on `call(same), jump(top)`, where `same` is empty, and takes and gives 900,000. It's accepted, and is within the default `max_stack`. With a `max_jumps` of 20,000 it ran for 8 s. With 1,000,000, as in README.md's example, I stopped it after 8 minutes. A loop of that length with no calls is stopped in 0.4 s. README.md says only that a call takes longer with more arguments.
2. **Should a negative `takes` or `gives` be refused, and not panic?** `routine(-1, 0)` and `routine(0, -1)` panic, if the number is only known at run time. README.md calls that the host's mistake, but the ticket says that these numbers come from the script's author, and NOTES.md's rule 6 says that a bad script never crashes the host.
3. **Should a host be able to set a lower limit on depths, or ask for a script's total?** Three instructions, with an uncalled routine that takes 10,000,000, cost 30 ms for a run and 76 MB. Twenty such scripts, each kept with its memory, took 1.5 GB.
4. **Should a `max_jumps` or `max_stack` over 2^56 mean no limit?** A host that passes the largest `Int` from a setting gets a panic, as it does for a `max_jumps` of -1. Their type is `Size`, but README.md's list of panics doesn't have this one.

These gaps are as README.md and NOTES.md describe them:
- Another builder's memory of the same shape gave -93 for 93, with no error. The owner has already accepted that.
- Twenty short `if` statements, whose trial entered them half the time, took 170 ms fused and 132 ms unfused on later work that entered them 1 time in 1,000.
- An endless recursion with a `max_stack` of 50,000,000 took 1.1 GB before it failed, so a far higher limit won't protect the host.

### What's called proved
In a scratch copy I made three slips, and every claim was still proved: a call that ignores the answer to whether there's room for it, a `swap` that swaps nothing, and a fused `divide` that takes the wrong value from the step before. README.md didn't name the first two as only tested, and its "fusing doesn't change what a step reports" seemed to rule out the third. The next commit corrects it.
