// A short `if` is quicker fused, and one that goes either way doesn't pay for mispredictions.

import fusevm { Memory, Program, Trial }
import random
import ../../bench/compiler { Script, compile }
import ../../bench/sources
import ./harness { TooSlow, WrongAnswer, fused_for, takes_under }
import ./short_if_forms { Form, forms }

pub fn check() {
  check_discounts()
  for form in forms() {
    check_quicker_fused(form)
    check_random_outcomes(form)
  }

  for form in forms(extra_conditions: 1) { check_quicker_fused(form) }
}

fn check_discounts() {
  script = compile(sources.discount())
  (program, codes, sum) = (script.build(), script.array("codes"), script.variable("total"))
  var trial = Trial.new(program), memory = program.new_memory()
  memory.array(codes) = List.filled_by(1000, n => n)
  _ = trial.run(edit memory)
  programs = [program, trial.fuse().program]

  memory.array(codes) = List.filled_by(1_000_000, n => n % 1000)
  var stack = List<Int>()
  is_quicker = takes_under(1.0, turn => {
    memory.variable(sum) = 0
    stack = programs[turn].run(edit memory)
  })

  if stack != [998_000_000_000] { fail WrongAnswer { stack } }
  if not is_quicker { fail TooSlow { what: "the discounts are no quicker fused" } }
}

// The outcomes come in long runs, which is when the unfused program is at its quickest.
fn check_quicker_fused(form: Form) {
  // With this many copies, the rest of the loop takes little of the time.
  script = form.script(40)
  program = script.build()
  for shares in workloads(form.condition_count) {
    var memory = memory_for(script, program, depths_of(shares))
    programs = [copy program, fused_for(program, edit memory)]
    if not takes_under(1.0, turn => { _ = programs[turn].run(edit memory) }) {
      fail TooSlow { what: "{form.opcode.name} is no quicker fused, on {shares}" }
    }
  }
}

// Each says how many of 400 passes get past none of the conditions, one of them, and so on up to
// all. The body is entered always, never, or seldom.
fn workloads(condition_count: Size) -> Set<List<Size>> {
  var found = Set<List<Size>>()
  for entries in [400, 0, 4, 20] {
    // Some of the other passes are stopped by a later condition, and the rest by the first.
    for later in 0..condition_count {
      for percent in [100, 75, 50, 25, 10] {
        var shares = List<Size>.filled(condition_count + 1, 0)
        shares[later] = (400 - entries) * percent / 100
        shares[0] += 400 - entries - shares[later]
        shares[condition_count] = entries
        found.add(shares)
      }
    }
  }

  found
}

// An `if` that goes either way takes no longer when its outcomes are shuffled, as a branch would.
fn check_random_outcomes(form: Form) {
  script = form.script(1)
  program = script.build()

  // That's too many passes for the processor to learn, and few enough for a short round.
  outcome_count = form.condition_count + 1
  in_order = depths_of(List<Size>.filled(outcome_count, 40_000 / outcome_count))
  var orders = [copy in_order, in_order], rng = random.new(1)
  rng.shuffle(edit orders[1])

  // Both sides use one memory, since where a memory happens to lie can double a run's time.
  var memory = memory_for(script, program, orders[1])
  fused = fused_for(program, edit memory)
  depths = script.array("depths")
  is_steady = takes_under(1.2, turn => {
    swap(edit memory.array(depths), edit orders[turn])
    _ = fused.run(edit memory)
    swap(edit memory.array(depths), edit orders[turn])
  })

  if not is_steady {
    fail TooSlow { what: "{form.opcode.name} is slower on random outcomes" }
  }
}

fn depths_of(shares: [Size]) -> List<Int> {
  var depths = List<Int>()
  for depth, share in shares { depths.grow_by(share, depth) }
  depths
}

fn memory_for(script: Script, program: Program, take depths: List<Int>) -> Memory {
  var memory = program.new_memory()
  memory.array(script.array("bits")) = [0, 0]
  memory.array(script.array("depths")) = depths
  memory
}
