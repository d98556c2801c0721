# Reviews

## 2027-01-07, of 5d4e8c3
**No bug found.**

### What I tried
- About 217,000 random scripts, beside a stack machine that I wrote for this review, in optimized and development builds. They mixed the catalog's patterns with loops, recursion, waiting values, extreme numbers and small limits. Each ran unfused, on trial, fused, and tried and fused again, on one reused memory. The results, memory, faults with their `calls` and `operands`, counts and `hottest_sequences` all agreed. The sites were apart, had no landing inside, and saved what they said. I didn't search for a better choice of sites.
- About 20,000 bad scripts. Each was refused with the right position and mistake.
- From a separate project, by `stet add`: README.md's examples, a `takes` or `gives` of 10,000,000 and of the largest `Int`, a `takes` of 10,000,001, a memory reused after `out_of_stack`, and 400 tasks that try, fuse and run one program at once.
- A million pushes and then adds, jumps to one label, nested `if` statements, distinct constants and routines. Each was built, tried and fused in under 3 s.

### For the owner to decide
None of these breaks a written rule, but each could hurt a host whose scripts come from others. The worst is first.

1. **Should `max_jumps` bound a run's time?** A call costs one jump however many values it copies. In a script of 298 instructions, three routines put 900,000 values on the stack (100 pushes, 100 calls of that, and 90 calls of that). The main script then loops on `call(same), jump(top)`, where `same` is empty, and takes and gives 900,000. It's accepted, and is within the default `max_stack`. With a `max_jumps` of 20,000 it ran for 8 s. With 1,000,000, as in README.md's example, I stopped it after 8 minutes. A loop of that length with no calls is stopped in 0.4 s. README.md says only that a call takes longer with more arguments.
2. **Should a negative `takes` or `gives` be refused, and not panic?** `routine(-1, 0)` and `routine(0, -1)` panic, if the number is only known at run time. README.md calls that the host's mistake, but the ticket says that these numbers come from the script's author, and NOTES.md's rule 6 says that a bad script never crashes the host.
3. **Should a host be able to set a lower limit on depths, or ask for a script's total?** Three instructions, with an uncalled routine that takes 10,000,000, cost 30 ms for a run and 76 MB. Twenty such scripts, each kept with its memory, took 1.5 GB.
4. **Should a `max_jumps` or `max_stack` over 2^56 mean no limit?** A host that passes the largest `Int` from a setting gets a panic, as it does for a `max_jumps` of -1. Their type is `Size`, but README.md's list of panics doesn't have this one.

These gaps are as README.md and NOTES.md describe them:
- Another builder's memory of the same shape gave -93 for 93, with no error. The owner has already accepted that.
- Twenty short `if` statements, whose trial entered them half the time, took 170 ms fused and 132 ms unfused on later work that entered them 1 time in 1,000.
- An endless recursion with a `max_stack` of 50,000,000 took 1.1 GB before it failed, so a far higher limit won't protect the host.

### What's called proved
In a scratch copy I made three slips, and every claim was still proved: a call that ignores the answer to whether there's room for it, a `swap` that swaps nothing, and a fused `divide` that takes the wrong value from the step before. README.md didn't name the first two as only tested, and its "fusing doesn't change what a step reports" seemed to rule out the third. The next commit corrects it.

## 2027-01-07, of dda13b1
This review looked where the last one didn't: at the choice of sites, a trial's speed, and the catalog as README.md describes it. **I found three bugs. None gives a script a wrong result.**

### Bugs, worst first
1. **`fuse` doesn't always choose the set that saves the most.**
   - *Input.* This is `v = (xs[i] - xs[j]) * w`, with a jump at the end that never runs: `load(i), get(xs), load(j), get(xs), subtract, load(w), multiply, store(v), halt, jump(dead)`. Try it once, with `xs` = `[10, 3]`, `i` = 0, `j` = 1 and `w` = 2. Do that with `dead` placed at 0, and again with it at 4. The instructions and the counts are the same.
   - *The right answer* is at least 6 saved of 9 both times. With `dead` at 4, `fuse` itself reports the sites 0..4 and 4..8, which save 6, and the fused program gives the right 14. With `dead` at 0, those sites are still apart, hide no landing, and keep each operation with its sources and its store. SPEC.md says that "the chosen set saves the most dispatches", and NOTES.md's rule 4 that "no other set would have saved more".
   - *What it did.* With `dead` at 0, it chose 0..2, 2..5 and 5..8, which save 5. So a script saves more if it has one more place that can't be fused across.
   - *The same in a loop.* `total = (xs[i] - ys[i]) * w + total` over 1,000 items saved 14,006 of 19,010, and 15,006 with such a label before the `subtract`. That's 5 dispatches a pass where 4 would do. A jump on `xs[i] - xs[j] > 3` loses one too. About 1 in 85 random statements had a better set, always with the label before a `subtract`.
   - *The same with `set`.* `load(i), get(xs), load(j), get(xs), load(w), add, set(ys), load(j), push(7), set(ys), halt, jump(dead)`, with `xs` = `[0, 3]`, `ys` = `[0, 0]` and the same variables, saves 7 of 11 with `dead` at 0. With it at 6, the sites 0..6 and 6..10 save 8.
2. **A trial's short run can be 10,000 times slower beside code that it never reaches.**
   - *Input.* `push(100), load(x), divide, store(y)`, and then 250,000 copies of `load(y), push(1), add, store(y)`. Give one trial 10,000 runs with `x` = 0, so that each fails at 2.
   - *The right answer* is about 1 ms, which those runs take without the copies. README.md says that "a trial's short run doesn't slow down beside a million instructions that it never reaches".
   - *What it did.* They took 10 to 14 s, for 30,000 dispatches in all. With 25,000 copies they took 0.7 to 1 s, and with 250 about 10 ms. `program.run` took about 1 ms or less at every size.
   - *Without a fault.* The label `top`, and then `load(x), push(1), subtract, store(x), load(x), jump_if(top), halt`, with the same copies after the `halt`. A trial's run with `x` = 7,000 takes about 0.03 ms, with the copies or without. With `x` = 8,000 it takes 0.04 ms without them, and 1 to 2 ms with them.
3. **One of README.md's examples of the catalog isn't always in it.** This one is small, and may only need other words.
   - *Input.* `h = (h * 31 + xs[i]) % m`, where `m` is a variable: `load(h), push(31), multiply, load(i), get(xs), add, load(m), remainder, store(h)`.
   - *The right answer* is one site, since README.md lists it among what the fused instructions cover. The other letters in its examples can be variables.
   - *What it did.* It made two, 0..6 and 6..9. With `push(1009)` in place of `load(m)`, it made one.

### What I tried
All of it was in optimized builds, and outside this repository.
- About 188,000 random statements, and 60,000 scripts of several statements and short `if` statements. Each was fused as it was, and then with a landing at each position in turn, to see whether that saved more. That found bug 1. For the 60,000, I also searched among the sites that eight more trials of the same script chose, and no set of those saved more.
- Trials beside unreached code of several sizes, which found bug 2, and most of the expressions that README.md lists for the catalog, which found bug 3.
- 664 random, seldom entered `if` statements, with one to four conditions and 13 kinds of body, on shuffled data and on long runs of one value. Each was quicker fused, and took at most 0.74 of its unfused time.
- Ackermann's function and CRC-32, fused and not, against their known answers. The demo, bench/host.stet and bench/main.stet all ran.
- Half a million constants that differ only in their high bits, which were built in 0.2 s, and `hottest_sequences` on a million instructions, with sizes from 1 to 100 (2 s at most) and from the script's length up to 2^56.

### For the owner to decide
The last review's four questions are still open. I have one more, and something to add to its first.
- **Should README.md's first example give its trial a `max_jumps`?** It limits only the fused run, though the trial is where a new script runs first. A host that copies it has no limit there, so a script that never ends would hang it.
- A host can already bound a run's time. `tasks.isolated`, with a CPU limit of 200 ms, stopped a script's endless loop after 201 ms. README.md doesn't mention that.
