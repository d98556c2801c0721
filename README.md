# fusevm

This package runs small integer and array scripts inside a Stet program, which is called the *host*, and makes them faster.

A script is a list of *instructions*. Each does one small thing to a stack of numbers: `push(2)` puts 2 on top, and `add` replaces the top two with their sum. A simple machine spends most of its time choosing the next instruction, which is called a *dispatch*. This one counts what a script does on typical work, and then *fuses* its common sequences, so that each takes one dispatch. You get a faster program with the same behavior, and a count of the dispatches saved.

## Build, try, fuse and run a script
Add the package with `stet add PATH/TO/fusevm vm/fusevm`. A script then goes through four stages:

1. **Build** it by calls on a `Builder`, as there's no text format. `finish` checks it and returns a `Program`.
2. **Try** it on typical work, as many times as you like. A `Trial` counts how often each instruction runs.
3. **Fuse** it. The trial chooses the *sites*, or stretches of instructions, that save the most dispatches.
4. **Run** the fused program on a `Memory`, which holds its variables and arrays. The run returns what's left on the stack, or fails with a `Fault` that names the original instruction.

```stet
import vm/fusevm { Builder, Trial }

fn main() {
  // Build a script that adds up an array.
  var code = Builder.new()
  (items, i, top, done) = (code.array(), code.variable(), code.label(), code.label())
  code.emit([:push(0)])
  code.place(top)
  code.emit([:load(i), :size(items), :less, :jump_unless(done)])
  code.emit([:load(i), :get(items), :add])
  code.emit([:load(i), :push(1), :add, :store(i), :jump(top)])
  code.place(done)
  program = code.finish()

  // Try it on typical work. max_jumps ends a loop that would go on forever.
  var trial = Trial.new(program), memory = program.new_memory()
  memory.array(items) = [1, 2, 3]
  _ = trial.run(edit memory, max_jumps: 1_000_000)

  // Fuse it.
  fused = trial.fuse()
  Console.print("saved {fused.saved} of {fused.dispatches}")  // saved 33 of 42

  // Run it on real work.
  memory = program.new_memory()
  memory.array(items) = [10, 20, 30, 40]
  stack = fused.program.run(edit memory, max_jumps: 1_000_000)
  Console.print("{stack}")  // [100]
}
```

`max_jumps` doesn't bound a run's time. **If your scripts come from others, [limit their time](#limit-a-scripts-time) too.**

demo/main.stet is a longer example, which counts primes: `stet build demo/main.stet -o tmp/demo && tmp/demo`.

## What's proved, and what's only tested
**Your results are tested, and only their pieces are proved.** It's proved that each arithmetic operation and comparison gives the exact answer for the numbers that it's handed, and that a fused program has the original's operations in the same order. That a whole run leaves the right stack, variables and arrays, fused or not, is only tested.

**The same goes for your faults.** It's proved that an operation which overflows, divides by zero, shifts too far or misses its array fails for that reason, and that fusing keeps each operation's original position. That the `Fault` you get has the right position, reason, `calls` and `operands` is only tested.

**The choice of sites is proved, and what it really saves is tested.** No two sites overlap, and no jump, call or return lands inside one. No other set of sites saves more on the trial's counts, among those that the catalog fits, that start at code which ran, and that keep each operation with its [sources](#instructions) and its store. `saved` is the sum of the counts of the instructions in sites, apart from each site's first. That the counts match your runs, and that the fused program really takes `saved` fewer dispatches, is only tested.

**Which scripts `finish` accepts is proved,** given how many values each instruction pops and pushes. That a bad script never panics your program is only tested, since the proofs don't rule out a panic. Everything about speed is only tested too.

The tests compare the package with a plain stack machine, on many random scripts. [The last section](#the-proofs-and-tests-in-detail) says where each proof stops.

## Limit a script's time
**`max_jumps` doesn't bound a run's time.** It counts the jumps and calls that are taken, and not the work that they do or that comes between them. A loop's body can be as long as the script, and a call is one jump however many values it copies. The script below has 298 instructions, and its loop passes 900,000 values to a call, so it takes minutes to use up a million jumps.

If your scripts come from others, give both their trials and their runs a limit on processor time:

```stet
import tasks { Limits, StopReport }
import vm/fusevm { Builder, Fused, Memory, Program, Trial }

// These two fail with a Fault if the script does, and with a StopReport if its time runs out.
// Work that may be stopped can't change your values, so each has its own copy of the memory.
fn try_within(limit: Duration, program: Program, memory: Memory) -> Fused {
  tasks.isolated(limits: Limits { cpu: :total(limit) }, () => {
    var trial = Trial.new(program), own = copy memory
    _ = trial.run(edit own, max_jumps: 1_000_000)
    trial.fuse()
  })
}

fn run_within(limit: Duration, program: Program, memory: Memory) -> (List<Int>, Memory) {
  tasks.isolated(limits: Limits { cpu: :total(limit) }, () => {
    var own = copy memory
    stack = program.run(edit own, max_jumps: 1_000_000)
    (stack, own)
  })
}

fn main() {
  slow = slow_script()
  _ = try_within(200ms, slow, slow.new_memory()) catch StopReport(report) {
    Console.print("the trial was stopped: {report.reason.name}")  // the trial was stopped: cpu
  }

  _ = run_within(200ms, slow, slow.new_memory()) catch StopReport(report) {
    Console.print("the run was stopped: {report.reason.name}")  // the run was stopped: cpu
  }

  // The host goes on.
  var code = Builder.new()
  code.emit([:push(6), :push(7), :multiply])
  quick = code.finish()
  fused = try_within(200ms, quick, quick.new_memory())
  (stack, _) = run_within(200ms, fused.program, quick.new_memory())
  Console.print("{stack}")  // [42]
}

fn slow_script() -> Program {
  var code = Builder.new()
  (a, b, c) = (code.routine(0, 100), code.routine(0, 10_000), code.routine(0, 900_000))
  (same, top) = (code.routine(900_000, 900_000), code.label())
  code.emit([:call(c)])
  code.place(top)
  code.emit([:call(same), :jump(top)])
  code.begin(a)
  for _ in 0..100 { code.emit([:push(1)]) }
  code.begin(b)
  for _ in 0..100 { code.emit([:call(a)]) }
  code.begin(c)
  for _ in 0..90 { code.emit([:call(b)]) }
  code.begin(same)
  code.finish()
}
```

A stop may come about 10 ms late, so allow at least 50 ms, and it's logged to standard error. A stopped run leaves your memory as it was, and so does a fault here, since the copy is lost. The limit needs a native build, and JavaScript doesn't enforce it.

## Calls
| Call | What it does |
|-|-|
| `builder.variable()`, `array()`, `label()` | Makes a name to use in this builder's instructions |
| `builder.routine(takes, gives)`, `local()` | Makes a routine with that many arguments and results, or a local of the current part. It accepts any `Int`, and `begin` refuses a negative one |
| `builder.begin(routine)` | Closes the current part, and starts that routine's. Fails with a `BuildError`, and then changes nothing |
| `builder.emit(instructions)`, `place(label)` | Adds instructions, or puts a label before the next one |
| `builder.position()` | The next instruction's position, by which errors and sites name it |
| `builder.finish()` | Closes the last part, and returns a `Program`. Fails with `BuildError { at, mistake }` |
| `program.new_memory()` | Variables that are 0 and arrays that are empty. Read or assign `memory.variable(v)` and `memory.array(a)` |
| `program.run(edit memory, max_jumps, max_stack)` | Returns what's left on the stack. Fails with `Fault { at, reason, calls, operands }`. Jumps have no limit unless you give one, and `max_stack` is 1,000,000 |
| `Trial.new(program)`, `trial.run(…)` | Runs in the same way, and adds to `trial.counts`, which has a count for each instruction. A trial of a fused program starts again from the original instructions |
| `trial.dispatches()` | The sum of the counts. It takes longer for a larger program, so ask after a batch of short runs, and not after each |
| `trial.hottest_sequences(size)` | The sequences of that size that ran and that no jump lands inside, most frequent first. The size must be 1 or more |
| `trial.fuse()` | Returns the fused `program`, its `sites`, and the dispatches `saved` out of the trial's `dispatches` |

### Keep each builder's names and memory to itself
**Names and a `Memory` belong to one builder and its programs, fused or not, and mixing them up may give a wrong answer with no error.** A name is just a number. Another builder's is refused if it's out of range, and is otherwise taken for one of this builder's own. Another builder's memory is accepted if it has as many variables and arrays. If two scripts made `a` and `b` in opposite orders, one's memory turns the other's `a - b` from 93 into -93.

These mistakes of the host's panic:
- Running a program or a trial on memory of the wrong shape, which is one with another number of variables or arrays.
- Asking a memory for a name that it doesn't have.
- Giving a run a `max_jumps` or a `max_stack` that isn't from 0 to 2^56.
- Building past the 32-bit limits: 2^32 instructions, labels or routines, or variables, arrays, locals, each part's deepest stack and distinct constants that add up to more than that.

## Instructions
Values are signed 64-bit integers. The top of the stack is on the right.

| Instruction | Stack | Notes |
|-|-|-|
| `push(n)`, `load(variable)`, `load_local(local)`, `size(array)` | → value | The catalog calls these *sources* |
| `store(variable)`, `store_local(local)`, `drop` | value → | |
| `dup`, `swap` | a → a a, a b → b a | |
| `add`, `subtract`, `multiply` | a b → result | They fail on overflow |
| `divide`, `remainder` | a b → result | Division rounds toward 0. They fail if b is 0, or `divide` overflows |
| `bit_and`, `bit_or`, `bit_xor` | a b → result | |
| `shift_left`, `shift_right` | a b → result | They fail unless b is from 0 to 63. Left drops high bits, and right keeps the sign |
| `equal`, `not_equal`, `less`, `less_or_equal`, `greater`, `greater_or_equal` | a b → 1 or 0 | |
| `get(array)`, `set(array)` | index → item, index item → | They fail if the index is outside the array. The host sets its size |
| `jump(label)`, `halt` | | |
| `jump_if(label)`, `jump_unless(label)` | value → | Any value but 0 is true |
| `call(routine)` | arguments → results | It uses up one of `max_jumps` |
| `leave` | | Goes back to the caller, with the whole stack as the results |

`finish` refuses a script that uses an unknown name or an unplaced label, could pop an empty stack, or could reach one instruction with two different stack heights.

A fault's `operands` are the values that the failed instruction takes from the stack, as they were just before it ran, with the top last. Values beneath them aren't included.

| The instruction | `operands` |
|-|-|
| An operator | `[a, b]`, so 100 divided by 0 has `[100, 0]` |
| `get`, `set` | `[index]`, `[index, item]` |
| `jump_if`, `jump_unless` | `[value]`. After a comparison, that's its 1 or 0 |
| `jump` | Empty |
| `call` | Its arguments |

## Routines
A script is in *parts*: the main script first, and then the routines, in any order. `begin` and `finish` close a part by adding a `halt` to the main script, or a `leave` to a routine. Positions run on through all the parts. A call can name a routine before it's begun, and routines may call themselves and each other.

```stet
var code = Builder.new()
(x, fib, more) = (code.variable(), code.routine(1, 1), code.label())
code.emit([:load(x), :call(fib)])

code.begin(fib)
n = code.local()
code.emit([:store_local(n), :load_local(n), :push(2), :less, :jump_unless(more)])
code.emit([:load_local(n), :leave])
code.place(more)
code.emit([:load_local(n), :push(1), :subtract, :call(fib)])
code.emit([:load_local(n), :push(2), :subtract, :call(fib), :add])
program = code.finish()
```

- A call starts with a new stack, which has just its arguments, and its own locals, which are 0. The main script's are 0 on each run. Locals aren't in memory, and all the parts share the variables and arrays.
- `halt` in a routine ends the whole run, which returns that call's stack alone.
- Each open call holds 1 of `max_stack`, plus its routine's number of locals, plus the values that its caller has waiting beneath the arguments. A call that would go over it fails with `out_of_stack`, or with `too_many_jumps` if it's over both limits.
- A fault's `calls` has the positions of the calls that were open, outermost first. A call that failed isn't among them.
- `call` and `leave` are one dispatch each, and are never fused. A routine's first instruction, and the one after each call, are places that a jump can land on. Locals fuse as variables do.

`finish` checks every routine, even if nothing calls it. Its paths start with `takes` values, and always go on past a call. These mistakes are about parts, and all but the first apply even where no path leads:

| Mistake | What's wrong |
|-|-|
| `wrong_results` | A path reaches `leave` with other than `gives` values |
| `wrong_part` | A jump to another part's label, a use of another part's local, or `leave` in the main script |
| `routine_not_begun`, `routine_begun_twice` | A call to a routine that was never begun, or a second `begin` |
| `negative_count` | `begin` of a routine whose `takes` or `gives` is negative. The routine then counts as never begun |
| `unknown_routine`, `unknown_local` | The name is another builder's |

A part's *depth* is the most values that any of its paths has on its stack, arguments included. **`finish` refuses a script whose parts' depths add up to more than 10,000,000,** however large a `takes` or `gives` is. The mistake is `stack_too_deep`, at the first instruction of the part that takes the total over. If the script has another mistake too, either may be named. You can't set another limit, or ask for a script's total.

## The catalog
The catalog has about 330 fused instructions, which are listed in core/opcode.stet. They cover:
- Any one operation, with the sources that it reads and the store of its result.
- Common expressions and pairs of statements, such as `xs[i * n + k]` or `h = (h * 31 + xs[i]) % m`, whichever sources they read.
- Jumps on those, such as `xs[j] > xs[j + 1]`.
- The end of a loop: its last statement, its step and the jump back.
- The common kinds of short `if` with no `else`, such as `if f[3] > 50 and f[7] < 20 { score = score + 5 }`.

A site is reported under one of these names, by the last of their cores that it has. It's only an `assign` if it has no other's core, and then it may just move values on the stack. `Fusion.all` lists the cores, which are in core/site_names.stet.

| Fusion | Its simplest forms |
|-|-|
| `assign` | `v = a` |
| `calculate` | `v = a - b`, or any other operator |
| `get_item`, `set_item` | `v = xs[a]`, `xs[a] = b` |
| `add_product`, `multiply_add` | `v = a + b * c`, `v = a * b + c` |
| `get_at_sum`, `add_item` | `v = xs[a + b]`, `v = a + xs[b]` |
| `test_branch`, `compare_branch` | Jumps on `a`, or on `a < b` or any other comparison |
| `test_item_branch`, `left_item_branch`, `right_item_branch` | Jumps on `xs[a]`, `xs[a] < b` or `a < xs[b]` |
| `step_jump`, `step_branch` | `v = a + b`, and then jumps, always or on `c < d` |

### When a short `if` branches
A fused short `if` normally has no branch. It works out its body anyway and keeps the result only if the conditions hold, so it's as quick on data that goes either way. That's wasted work for a rule that seldom applies, so `fuse` goes by one rule on the trial's counts:

**If the body ran at most 1 time in 20, each condition is a real branch, except a toss-up: one that the `if` got past between a third and two thirds of the time.**

Either way it's one dispatch, with the same results, faults, `sites` and `saved`. The 1 in 20 is of the runs of the `if`'s first condition, even if that comes before the site. Nested `if` statements that end at the same place count as one. A toss-up's share is of the site's own runs.

The rule's limit is that counts don't show the order of the outcomes, or later work. An `if` that was entered more often than 1 time in 20 has no branch, even if the processor could have predicted one. With a long body, it can then take up to about twice its unfused time: on sorted or regular data that enters it only a little more often than that, or on later work that seldom enters it. The loss shrinks as it's entered more often. And one that has branches pays for mispredicting them, as it did unfused: a little if its few entries come at random, and a lot if later work goes either way. If your work changes, give the program a new trial.

## Speed
The loops in bench/main.stet run about three times as fast once they're fused: an insertion sort of 12,000 items goes from 0.73 s to 0.20 s. bench/host.stet times a whole host. All the times here are for an optimized build, as `stet build` makes, on one x86-64 core. In a development build, a fused `if` can be the slower one.

A trial runs fused too, so it's usually quicker than an unfused run. A script of a million instructions takes about 50 ms to build and 50 ms to fuse. A `Memory` keeps its room between runs. Reuse one, and a run allocates nothing but the stack or the fault that it returns, unless its calls go deeper than any before.

A call and its `leave` take about 9 ns. A call takes longer with more arguments, results or locals of its own. If its routine is already open, it also saves that earlier call's waiting values. Nothing else in the program adds to its time. A recursion that uses up the default `max_stack` needs about 25 MB, so a far higher limit won't protect you from an endless one.

Every run takes time to set up its program's distinct constants, its array sizes and room for each part's locals and deepest stack, however little of the program it reaches. That's about 0.4 ms for half a million of them. At the limit on depths, it's about 25 ms, and each program and each memory that has run it keeps up to 80 MB.

Beyond that, a trial's run pays only for the code that it reaches, however long it is and whether or not it fails. It then brings that code's counts up to date, which takes a few nanoseconds for each jump that it came to, however much code the jump goes over.

## The proofs and tests in detail
The machine turns each instruction into a *step*, and a fused instruction does several steps in one dispatch. The steps are proved one at a time, and the proofs take three things from the tests: that each step is handed the right values, that the tables of what each fused instruction fits are right, and that a trial of a fused program gets the original instructions back.

### Building
It's proved that no name is handed out twice, that a finished script has what you gave it, and that a `begin` which fails changes nothing. `begin` fails with `negative_count` exactly when a `takes` or `gives` is negative. `finish` accepts a script exactly when its names, its stack and its depths meet the rules above.

The position and the mistake in any other `BuildError` are only tested.

### Steps
It's proved that the step which is made for an operator or a comparison has the answer or the fault that's listed under Instructions, for all 64-bit numbers. Each step gives its exact answer, reads or writes the right item, or takes the right jump. An operator that can fail, a `set` and a jump on a plain value record which values a fault should report, and fusing keeps that record.

It's only tested that each instruction gets the step that's meant for it, that the steps run in order, and that the recorded values are still right when a fault is made. So are `halt`, a `jump` backward, and the `operands` of `get`, `jump`, `call` and a jump on a comparison.

### Calls
It's proved that a call uses up a jump, and that its check against `max_stack` passes exactly when there's room. The routine starts with its arguments in order, and locals that are 0. If it makes no calls of its own, its caller gets the results in order and the room back, and keeps its locals and waiting values, even if it's the same routine.

It's only tested that this holds for deeper calls, that no two parts share room, that the check is given the right numbers and obeyed, and that the run goes on after a call.

### Fusing
It's proved that the program is fused at exactly the sites that `fuse` reports, each by an instruction that fits, and that each jump or call that can be reached still goes to its label or routine. A short `if` uses up a jump exactly when the original would. When its condition doesn't hold, the kinds of step that a body may have neither fail nor write.

It's only tested that no body has another kind of step, and that no later instruction needs a value which a fused one didn't save. So are the rule for when a short `if` branches, and the name that a site is reported under. That no other kind of site could save more, and that one more place for a jump to land never raises `saved`, are only tested too.

### Counts
A trial records each entry to a *block*, which is a stretch of code that no jump or call enters or leaves partway. It's proved that an update adds those entries to each instruction along the run's route, even where a fault cut a block short, and that `dispatches` is the sum of the counts.

It's only tested that each entry and fault is recorded, that the counts are updated after every run, and that `hottest_sequences` is right. A loop's test counts as a dispatch, though the jump back usually reaches it by a shortcut.

### Checked at run time
As each program is made, it's checked that every jump lands on the start of a dispatch, and that every variable, local, constant, array and place on the stack that a step names exists. Given that, it's proved that the dispatch loop never reads one that isn't there. `call` and `leave` are the exception: they're checked each time that they copy values.

### Where the tests are
`stet prove` checks the proofs, and `stet test --scripts` runs the tests.
- tests/ has a file for each subject, and core/ has tests beside its modules.
- tests/support/ has the plain machine, the makers of random scripts, and shared helpers.
- tests/speed/ has the timed checks.
- test/ has the scripts that run those, the largest programs, and the two whole programs on this page.
