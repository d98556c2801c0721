// A trial's run doesn't pay for code that it never reaches.

import fusevm { Memory, Program, Trial }
import ./harness { TooSlow, takes_under }
import ./idle_scripts as idle { Ending, Place }

pub fn check() {
  for place in Place.all { check_blocks(place) }
  for passes in [100, 8000, 100_000] {
    var countdowns = Pair.new(idle.countdown(0), idle.countdown(250_000))
    countdowns.check("a countdown", passes, :halts)
  }

  var divisions = Pair.new(idle.division(0), idle.division(250_000))
  divisions.check("a division", 0, :divides_by_zero)
}

// The same runs are tried with and without code that they never reach, whatever ran before them.
fn check_blocks(place: Place) {
  for (block_count, block_size) in [(1, 250), (250, 1), (1, 250_000), (8000, 30), (250_000, 1)] {
    var pair = Pair.new(idle.script(place, 0, 0), idle.script(place, block_count, block_size))

    // The first runs go through all the code, and the last come after faults.
    for ending in Ending.all[..] + [Ending.halts] {
      for passes in [1, 30, 1000, 8000, 100_000] {
        if ending.reaches(place) {
          for side in 0..2 { pair.run(side, passes, ending) }
        } else {
          pair.check("{block_count} blocks of {block_size} {place}", passes, ending)
        }
      }
    }
  }
}

// The trials of a script without its idle code, and with it.
type Pair { trials: [Trial; 2], memory: Memory }

fn Pair.new(short: Program, long: Program) -> Pair {
  Pair { trials: [Trial.new(short), Trial.new(long)], memory: short.new_memory() }
}

fn Pair.run(edit self, side: Int, passes: Size, ending: Ending) {
  max_jumps = idle.prepare(edit @memory, passes, ending)
  _ = @trials[side].run(edit @memory, max_jumps) catch _ { [] }
}

// Such runs take under twice as long beside the idle code.
fn Pair.check(edit self, what: Str, passes: Size, ending: Ending) {
  // That's enough to time, and makes a short round.
  runs = 1 + 20_000 / (passes + 100)
  is_quick = takes_under(2.0, side => {
    for _ in 0..runs { @run(side, passes, ending) }
  })

  if not is_quick {
    fail TooSlow { what: "{passes} passes, {ending}, by idle code: {what}" }
  }
}
