// Counts primes with a sieve. It tries the program on a small array, fuses it, and then runs the
// fused program on a large one.

import fusevm { Builder, Trial }

fn main() {
  var code = Builder.new()
  (crossed_out, primes) = (code.array(), code.variable())
  (n, multiple) = (code.variable(), code.variable())
  (try_n, cross_out, next_n, done) = (code.label(), code.label(), code.label(), code.label())

  code.emit([:push(2), :store(n)])
  code.place(try_n)
  code.emit([:load(n), :size(crossed_out), :less, :jump_unless(done)])
  code.emit([:load(n), :get(crossed_out), :jump_if(next_n)])
  code.emit([:load(primes), :push(1), :add, :store(primes)])
  code.emit([:load(n), :load(n), :multiply, :store(multiple)])
  code.place(cross_out)
  code.emit([:load(multiple), :size(crossed_out), :less, :jump_unless(next_n)])
  code.emit([:load(multiple), :push(1), :set(crossed_out)])
  code.emit([:load(multiple), :load(n), :add, :store(multiple), :jump(cross_out)])
  code.place(next_n)
  code.emit([:load(n), :push(1), :add, :store(n), :jump(try_n)])
  code.place(done)
  program = code.finish()

  var trial = Trial.new(program), memory = program.new_memory()
  memory.array(crossed_out) = List.filled(1000, 0)
  _ = trial.run(edit memory, max_jumps: 10_000)
  Console.print("The trial found {memory.variable(primes)} primes below 1,000. It mostly ran:")
  for sequence in trial.hottest_sequences(3).first_items(3) {
    Console.print("  {sequence.words}, {sequence.runs} times")
  }

  fused = trial.fuse()
  Console.print("Fusing saves {fused.saved} of its {fused.dispatches} dispatches:")
  for site in fused.sites {
    Console.print("  {site.start}..{site.end} as {site.fusion.name} saves {site.saved}")
  }

  memory = program.new_memory()
  memory.array(crossed_out) = List.filled(1_000_000, 0)
  _ = fused.program.run(edit memory, max_jumps: 10_000_000)
  Console.print("The fused program found {memory.variable(primes)} primes below 1,000,000.")
}
