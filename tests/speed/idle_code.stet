// A trial's run doesn't pay for code that it never reaches.

import fusevm { Memory, Program, Trial }
import ./harness { TooSlow, takes_under }
import ./idle_scripts as idle { Ending, Place }

pub fn check() {
  for place in Place.all { check_idle_code(place) }
  check_idle_copies()
}

// The same runs are tried with and without code that they never reach, whatever ran before them.
fn check_idle_code(place: Place) {
  for (block_count, block_size) in [(1, 250), (250, 1), (1, 250_000), (8000, 30), (250_000, 1)] {
    programs = [idle.script(place, 0, 0), idle.script(place, block_count, block_size)]
    var trials = programs.map(program => Trial.new(program)), memory = programs[0].new_memory()

    // The first runs go through all the code, and the last come after faults.
    for ending in Ending.all[..] + [Ending.halts] {
      for passes in [1, 30, 1000, 8000, 100_000] {
        if ending.reaches(place) {
          for edit trial in trials { try_idly(edit trial, edit memory, passes, ending) }
        } else if not takes_under(2.0, turn => {
          for _ in 0..runs_for(passes) { try_idly(edit trials[turn], edit memory, passes, ending) }
        }) {
          fail TooSlow {
            what: "{passes} passes, {ending}, by {block_count} blocks of {block_size} {place}",
          }
        }
      }
    }
  }
}

fn try_idly(edit trial: Trial, edit memory: Memory, passes: Size, ending: Ending) {
  max_jumps = idle.prepare(edit memory, passes, ending)
  _ = trial.run(edit memory, max_jumps) catch _ { [] }
}

// That's enough to time, and makes a short round.
fn runs_for(passes: Size) -> Size { 1 + 20_000 / (passes + 100) }

fn check_idle_copies() {
  for passes in [100, 8000, 100_000] {
    check_trials("{passes} passes", [idle.countdown(0), idle.countdown(250_000)], passes)
  }

  check_trials("a fault", [idle.division(0), idle.division(250_000)], 0)
}

// The second program's runs take under twice as long as the first's, with this value for x.
fn check_trials(what: Str, programs: [Program], x: Size) {
  var trials = programs.map(program => Trial.new(program)), memory = programs[0].new_memory()
  is_quick = takes_under(2.0, turn => {
    for _ in 0..runs_for(x) {
      memory.variable(idle.x) = x
      _ = trials[turn].run(edit memory) catch _ { [] }
    }
  })

  if not is_quick { fail TooSlow { what: "a trial beside idle code: {what}" } }
}
