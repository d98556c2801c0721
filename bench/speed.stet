// Checks that a run pays little for code that it jumps over, or for being in routines. Each check
// compares two times on the same machine, and has many tries, so that a busy one doesn't fail it.
// test/speed.sh runs it.

import fusevm { Array, Builder, Fault, Instruction, Label, Memory, Program, Trial, Variable }
import random
import ./calling
import ./compiler { Script, compile }
import ./idle { Ending, Place }
import ./short_ifs { Form, forms }
import ./sources

data TooSlow { what: Text }
data WrongAnswer { stack: List<Int> }

const i = Variable(0)
const far = Variable(1)
const total = Variable(2)
const zero = Variable(3)
const stride = Variable(4)
const large = Array(0)
const pass = Array(1)  // Its one item is a copy of i.
const skip = Label(0)

// It takes 256 MB, so that most of it is in no cache.
const large_size = 1 << 25
const long_stride = 20_737_779

// These jump on every pass of the loop but the first.
const first_conditions: List<List<Instruction>> = [
  [:load(i), :jump_if(skip)],
  [:load(i), :load(zero), :greater, :jump_if(skip)],
  [:push(0), :get(pass), :jump_if(skip)],
  [:push(0), :get(pass), :load(zero), :greater, :jump_if(skip)],
]

// These never jump, since each of the large array's items is 1.
const later_conditions: List<List<Instruction>> = [
  [],
  [:load(far), :get(large), :jump_unless(skip)],
  [:load(far), :get(large), :load(zero), :less, :jump_if(skip)],
  [:push(0), :get(pass), :load(far), :get(large), :greater, :jump_if(skip)],
]

// Each is the right side of `total = …`.
const expressions: List<List<Instruction>> = [
  [:load(total), :push(1), :add],
  [:load(far), :get(large)],
  [:load(total), :load(far), :get(large), :add],
  [:load(total), :load(far), :get(large), :subtract],
  [:load(total), :load(far), :get(large), :push(3), :multiply, :add],
  [:load(total), :load(far), :get(large), :push(3), :multiply, :subtract],
  [:load(total), :load(far), :get(large), :push(3), :divide, :add],
]

fn main() {
  check_discounts()
  for form in forms() {
    check_quicker_fused(form)
    check_random_outcomes(form)
  }

  for form in forms(extra_conditions: 1) { check_quicker_fused(form) }
  check_far_items()
  for place in Place.all { check_idle_code(place) }
  check_idle_copies()
  check_routines()
}

fn check_discounts() {
  script = compile(sources.discount())
  (program, codes, sum) = (script.build(), script.array("codes"), script.variable("total"))
  var trial = Trial.new(program), memory = program.new_memory()
  memory.array(codes) = List.filled_by(1000, n => n)
  _ = trial.run(edit memory)
  programs = [program, trial.fuse().program]

  memory.array(codes) = List.filled_by(1_000_000, n => n % 1000)
  var stack = List<Int>()
  [before, after] = best_times(turn => {
    memory.variable(sum) = 0
    stack = programs[turn].run(edit memory)
  })

  if stack != [998_000_000_000] { fail WrongAnswer { stack } }
  if after >= before {
    fail TooSlow { what: "discounts: {after} fused, and {before} unfused" }
  }
}

// The outcomes come in long runs, which is when the unfused program is at its quickest.
fn check_quicker_fused(form: Form) {
  // With this many copies, the rest of the loop takes little of the time.
  script = form.script(40)
  program = script.build()
  for shares in workloads(form.condition_count) {
    var memory = memory_for(script, program, depths_of(shares))
    programs = [copy program, fused_for(program, edit memory)]
    if not takes_under(1.0, turn => { _ = programs[turn].run(edit memory) }) {
      fail TooSlow { what: "{form.opcode.name} is no quicker fused, on {shares}" }
    }
  }
}

// Each says how many of 400 passes get past none of the conditions, one of them, and so on up to
// all. The body is entered always, never, or seldom.
fn workloads(condition_count: Size) -> Set<List<Size>> {
  var found = Set<List<Size>>()
  for entries in [400, 0, 4, 20] {
    // Some of the other passes are stopped by a later condition, and the rest by the first.
    for later in 0..condition_count {
      for percent in [100, 75, 50, 25, 10] {
        var shares = List<Size>.filled(condition_count + 1, 0)
        shares[later] = (400 - entries) * percent / 100
        shares[0] += 400 - entries - shares[later]
        shares[condition_count] = entries
        found.add(shares)
      }
    }
  }

  found
}

// An `if` that goes either way takes no longer when its outcomes are shuffled, as a branch would.
fn check_random_outcomes(form: Form) {
  script = form.script(1)
  program = script.build()

  // That's too many passes for the processor to learn, and few enough for a short round.
  outcome_count = form.condition_count + 1
  in_order = depths_of(List<Size>.filled(outcome_count, 40_000 / outcome_count))
  var orders = [copy in_order, in_order], rng = random.new(1)
  rng.shuffle(edit orders[1])

  // Both sides use one memory, since where a memory happens to lie can double a run's time.
  var memory = memory_for(script, program, orders[1])
  fused = fused_for(program, edit memory)
  depths = script.array("depths")
  is_steady = takes_under(1.2, turn => {
    swap(edit memory.array(depths), edit orders[turn])
    _ = fused.run(edit memory)
    swap(edit memory.array(depths), edit orders[turn])
  })

  if not is_steady {
    fail TooSlow { what: "{form.opcode.name} is slower on random outcomes" }
  }
}

fn depths_of(shares: [Size]) -> List<Int> {
  var depths = List<Int>()
  for depth, share in shares { depths.grow_by(share, depth) }
  depths
}

fn memory_for(script: Script, program: Program, take depths: List<Int>) -> Memory {
  var memory = program.new_memory()
  memory.array(script.array("bits")) = [0, 0]
  memory.array(script.array("depths")) = depths
  memory
}

fn fused_for(program: Program, edit memory: Memory) -> Program {
  var trial = Trial.new(program)
  _ = trial.run(edit memory)
  trial.fuse().program
}

fn check_far_items() {
  var memory = in_a_loop([]).new_memory()
  memory.array(large) = List.filled(large_size, 1)
  memory.array(pass) = [0]
  for statement in far_statements() {
    program = in_a_loop(statement)

    // A trial that's stopped after its first pass has only seen the body entered, so it's masked.
    var first_pass = Trial.new(program)
    _ = first_pass.run(edit memory, max_jumps: 0) catch _ { [] }
    for fused in [fused_for(program, edit memory), first_pass.fuse().program] {
      [standing, moving] = best_times(turn => {
        memory.variable(stride) = [0, long_stride][turn]
        _ = fused.run(edit memory)
      })

      if moving > standing * 3 {
        fail TooSlow { what: "{moving} with far items, and {standing} without: {statement}" }
      }
    }

    memory.variable(stride) = long_stride
    programs = [copy program, fused_for(program, edit memory)]
    if not takes_under(1.0, turn => { _ = programs[turn].run(edit memory) }) {
      fail TooSlow { what: "no quicker fused: {statement}" }
    }
  }
}

fn far_statements() -> List<List<Instruction>> {
  var statements = List<List<Instruction>>()
  for first in first_conditions {
    for later in later_conditions {
      for expression in expressions {
        statements.push(first + later + expression + [Instruction.store(total)])
      }
    }
  }

  statements
}

// The loop counts i up from 0, and moves `far` around the large array by the stride.
fn in_a_loop(statement: [Instruction]) -> Program {
  var code = builder_with_names()
  top = code.label()
  code.emit([:push(0), :store(i)])
  code.place(top)
  code.emit([:load(far), :load(stride), :add, :push(large_size - 1), :bit_and, :store(far)])
  code.emit([:push(0), :load(i), :set(pass)])
  code.emit(statement)
  code.place(skip)
  code.emit([:load(i), :push(1), :add, :store(i), :load(i), :push(20_000), :less, :jump_if(top)])
  code.finish()
}

// The same runs are tried with and without code that they never reach, whatever ran before them.
fn check_idle_code(place: Place) {
  for (block_count, block_size) in [(1, 250), (250, 1), (1, 250_000), (8000, 30), (250_000, 1)] {
    programs = [idle.script(place, 0, 0), idle.script(place, block_count, block_size)]
    var trials = programs.map(program => Trial.new(program)), memory = programs[0].new_memory()

    // The first runs go through all the code, and the last come after faults.
    for ending in Ending.all[..] + [Ending.halts] {
      for passes in [1, 30, 1000, 8000, 100_000] {
        if ending.reaches(place) {
          for edit trial in trials { try_idly(edit trial, edit memory, passes, ending) }
        } else if not takes_under(2.0, turn => {
          for _ in 0..runs_for(passes) { try_idly(edit trials[turn], edit memory, passes, ending) }
        }) {
          fail TooSlow {
            what: "{passes} passes, {ending}, by {block_count} blocks of {block_size} {place}",
          }
        }
      }
    }
  }
}

fn try_idly(edit trial: Trial, edit memory: Memory, passes: Size, ending: Ending) {
  max_jumps = idle.prepare(edit memory, passes, ending)
  _ = trial.run(edit memory, max_jumps) catch _ { [] }
}

// That's enough to time, and makes a short round.
fn runs_for(passes: Size) -> Size { 1 + 20_000 / (passes + 100) }

fn check_idle_copies() {
  for passes in [100, 8000, 100_000] {
    check_trials("{passes} passes", [idle.countdown(0), idle.countdown(250_000)], passes)
  }

  check_trials("a fault", [idle.division(0), idle.division(250_000)], 0)
}

// The second program's runs take under twice as long as the first's, with this value for x.
fn check_trials(what: Str, programs: [Program], x: Size) {
  var trials = programs.map(program => Trial.new(program)), memory = programs[0].new_memory()
  is_quick = takes_under(2.0, turn => {
    for _ in 0..runs_for(x) {
      memory.variable(idle.x) = x
      _ = trials[turn].run(edit memory) catch _ { [] }
    }
  })

  if not is_quick { fail TooSlow { what: "a trial beside idle code: {what}" } }
}

// It has handed out the names above.
fn builder_with_names() -> Builder {
  var code = Builder.new()
  for _ in 0..5 { _ = code.variable() }
  for _ in 0..2 { _ = code.array() }
  _ = code.label()
  code
}

fn check_routines() {
  (on_variables, on_locals) = (calling.hash_loop(false), calling.hash_loop(true))
  check_pair("a loop on locals", on_locals, 1.5, on_variables)
  check_pair("40 callers", calling.forty_callers(), 1.0, calling.forty_jumpers())
  for is_recursive in [false, true] {
    alone = calling.many_calls(is_recursive, 0)
    check_pair("calls in a large program", calling.many_calls(is_recursive, 20_000), 2.0, alone)
  }
}

// Once they're fused, the program takes less than this multiple of the other's time.
fn check_pair(what: Str, program: Program, multiple: F64, other: Program) {
  var memories = [other.new_memory(), program.new_memory()]
  programs = [fused_for(other, edit memories[0]), fused_for(program, edit memories[1])]
  var stacks = [List<Int>(), List<Int>()]
  is_quick =
    takes_under(multiple, turn => { stacks[turn] = programs[turn].run(edit memories[turn]) })
  if stacks[0].last() != stacks[1].last() { fail WrongAnswer { stack: stacks[1] } }
  if not is_quick { fail TooSlow { what } }
}

// The two sides take turns, so that a slow spell falls on both.
fn best_times(work: fn(Int) fails Fault) -> [Duration; 2] {
  var best = [1h, 1h]
  for _ in 0..12 {
    for turn, edit time in best {
      start = Clock.monotonic()
      work(turn)
      time = min(time, Clock.monotonic() - start)
    }
  }

  best
}

// Whether side 1 takes less than this multiple of side 0's time, in most of a match's rounds.
// A round is short, so that a busy machine only upsets a few, which can't win a match for slow
// code. If it upsets enough to lose one for quick code, there's another match a little later.
fn takes_under(multiple: F64, work: fn(Int) fails Fault) -> Bool {
  for _ in 0..40 {
    var wins = 0
    for _ in 0..21 {
      var seconds = [0.0, 0.0]
      for turn, edit time in seconds {
        start = Clock.monotonic()
        work(turn)
        time = (Clock.monotonic() - start).float_seconds()
      }

      wins += Int(seconds[1] < seconds[0] * multiple)
    }

    if wins > 10 { return true }
    _ = Timer.sleep(50ms)
  }

  false
}
