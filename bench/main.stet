// Times each workload before and after fusing, and checks that its results are the same.

import fusevm { Memory, Program, Trial }
import ./workloads { Workload }

data ResultsDiffer { workload: Text }

fn main() {
  compare("collatz", workloads.collatz(300_000))
  compare("insertion sort", workloads.insertion_sort(12_000))
  compare("matrix square", workloads.square_matrix(300))
  compare("fibonacci", workloads.fibonacci(35))

  start = Clock.monotonic()
  long = workloads.long_program(100_000)
  Console.print("a million instructions were built in {Clock.monotonic() - start}")
  compare("a million instructions", long)
}

fn compare(name: Str, workload: Workload) {
  var trial = Trial.new(workload.program), memory = copy workload.memory
  trial_start = Clock.monotonic()
  _ = trial.run(edit memory)
  fuse_start = Clock.monotonic()
  fused = trial.fuse()
  fuse_end = Clock.monotonic()

  before = fastest_run(workload.program, workload.memory)
  after = fastest_run(fused.program, workload.memory)
  if before.stack != after.stack or before.memory != after.memory {
    fail ResultsDiffer { workload: name }
  }

  speedup = before.time.float_seconds() / after.time.float_seconds()
  left = fused.dispatches - fused.saved
  Console.print("{name}: {fused.dispatches.with_commas()} dispatches become {left.with_commas()}")
  Console.print("  the trial took {fuse_start - trial_start}, and fusing {fuse_end - fuse_start}")
  Console.print("  a run took {before.time}, and now {after.time}: {speedup.to_fixed(1)}x as fast")
}

data Run { stack: List<Int>, memory: Memory, time: Duration }

fn fastest_run(program: Program, memory: Memory) -> Run {
  runs = List.filled_by(3, _ => timed_run(program, memory))
  runs.min_by(run => run.time) else panic("there are three runs")
}

fn timed_run(program: Program, take memory: Memory) -> Run {
  start = Clock.monotonic()
  stack = program.run(edit memory)
  Run { stack, memory, time: Clock.monotonic() - start }
}
