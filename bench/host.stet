// Times a host that compiles scripts, gives each a trial, fuses it and runs it on real work.
// The arguments choose among `loops`, `scoring`, `many` and `tiny`. With none, it runs them all.
// Answers go to standard output, so that two builds can be compared, and times go to the log.

import fusevm { Array, Memory, Program, Trial }
import random { Rng }
import ./compiler { Script, compile }
import ./sources { Loop, field_count, field_limit }

const trial_dispatches = 2_000_000

fn main() {
  shapes = Env.args()
  if shapes.is_empty() or shapes.has("loops") {
    for kind in Loop.all { time_loop(kind) }
  }

  if shapes.is_empty() or shapes.has("scoring") { time_scoring() }
  if shapes.is_empty() or shapes.has("many") { time_many() }
  if shapes.is_empty() or shapes.has("tiny") { time_tiny() }
}

fn time_loop(kind: Loop) {
  script = compile(kind.source())
  var watch = Watch.new()
  program = script.build()
  var trial = Trial.new(program), memory = loop_memory(script, program, kind, kind.trial_n, 1)
  _ = trial.run(edit memory)
  fused = trial.fuse()
  watch.lap("prepare")

  memory = loop_memory(script, program, kind, kind.n, kind.rounds)
  stack = fused.program.run(edit memory)
  watch.lap("run")
  watch.report(kind.name, "{stack} after a trial of {fused.dispatches}")
}

fn loop_memory(script: Script, program: Program, kind: Loop, n: Size, rounds: Size) -> Memory {
  var memory = program.new_memory(), rng = random.new(1)
  if script.variables.get("n") is some(variable) { memory.variable(variable) = n }
  if script.variables.get("rounds") is some(variable) { memory.variable(variable) = rounds }
  for name, array in script.arrays {
    memory.array(array) = numbers(edit rng, kind.items, if name == "out" { 1 } else { kind.limit })
  }

  memory
}

fn time_scoring() {
  var rng = random.new(1), records = Records.new()
  script = compile(sources.scoring(edit rng, 20))
  var watch = Watch.new()
  program = script.build()
  fused = try_out(program, script.array("f"), edit records).fuse()
  watch.lap("prepare")

  total = run_on_records(fused.program, script.array("f"), edit records, 5_000_000)
  watch.lap("run")
  watch.report("scoring", "{total}")
}

// The host keeps each fused program, as it would to run them again later.
fn time_many() {
  var rng = random.new(1), records = Records.new(), kept = List<Program>(), total = 0, size = 0
  var watch = Watch.new()
  for _ in 0..1000 {
    script = compile(sources.mixed(edit rng, 86))
    watch.skip()
    program = script.build()
    watch.lap("build")
    trial = try_out(program, script.array("f"), edit records)
    watch.lap("try")
    fused = trial.fuse()
    watch.lap("fuse")
    total += run_on_records(fused.program, script.array("f"), edit records, 100)
    watch.lap("run")
    size += trial.counts.size
    kept.push(take fused.program)
  }

  watch.report("many", "{total} from {kept.size} scripts with {size} instructions")
}

// This isn't part of the load. It shows what a very small job pays for the rest to be fast.
fn time_tiny() {
  script = compile("return x + 1")
  var watch = Watch.new(), total = 0
  for _ in 0..100_000 {
    program = script.build()
    var trial = Trial.new(program), memory = program.new_memory()
    _ = trial.run(edit memory)
    total += trial.fuse().program.run(edit memory)[0]
  }

  watch.lap("100,000 whole jobs")
  program = script.build()
  var memory = program.new_memory()
  for _ in 0..1_000_000 { total += program.run(edit memory)[0] }
  watch.lap("1,000,000 unfused runs")
  watch.report("tiny", "{total}")
}

fn try_out(program: Program, fields: Array, edit records: Records) -> Trial {
  var trial = Trial.new(program), memory = program.new_memory()
  memory.array(fields) = List.filled(field_count, 0)
  while trial.dispatches() < trial_dispatches {
    for _ in 0..100 {
      records.next(edit memory.array(fields))
      _ = trial.run(edit memory)
    }
  }

  trial
}

fn run_on_records(program: Program, fields: Array, edit records: Records, count: Size) -> Int {
  var memory = program.new_memory(), total = 0
  memory.array(fields) = List.filled(field_count, 0)
  for _ in 0..count {
    records.next(edit memory.array(fields))
    total += program.run(edit memory)[0]
  }

  total
}

// Each record is a random stretch of a pool of numbers, so that making one takes little time and
// the processor can't learn them. Its first field is new each time.
type Records { pool: List<Int>, rng: Rng }

fn Records.new() -> Records {
  var rng = random.new(2)
  Records { pool: numbers(edit rng, (1 << 16) + field_count, field_limit), rng }
}

fn Records.next(edit self, edit fields: [Int]) {
  choice = @rng.below(field_limit << 16)
  start = choice % (1 << 16)
  fields.copy_from(@pool[start..start + field_count])
  fields[0] = choice >> 16
}

fn numbers(edit rng: Rng, count: Size, limit: Size) -> List<Int> {
  List.filled_by(count, _ => rng.below(limit))
}

// Adds up the time that each phase takes.
type Watch { last: MonotonicTime, phases: Map<Text, Duration> = Map() }

fn Watch.new() -> Watch { Watch { last: Clock.monotonic() } }

fn Watch.skip(edit self) { @last = Clock.monotonic() }

fn Watch.lap(edit self, phase: Str) {
  @phases.get_or_insert(phase, 0s) += Clock.monotonic() - @last
  @skip()
}

fn Watch.report(self, name: Str, answer: Str) {
  Console.print("{name}: {answer}")
  times = @phases.map((phase, time) => "{phase} {(time.float_seconds() * 1000.0).to_fixed(1)} ms")
  Log.line("{name}: {times.join(", ")}")
}
