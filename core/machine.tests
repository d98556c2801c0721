// Builds scripts from each opcode's pattern, and runs them beside the plain machine.

import random { Rng }
import ../tests/best_sites { expect_best_sites }
import ../tests/extra_landings { helpful_landings }
import ../tests/support/model { Script, State }
import ../tests/support/random_phrases {
  number, pick, random_instruction, random_source, random_state, random_states,
}
import ../tests/support/runner
import ./instruction { Array, Instruction, Label, Variable }
import ./matching { Word, pattern }
import ./opcode { Opcode }
import ./watching { expect_real_savings }

const end = Label(0)
const top = Label(1)

fn variable(edit rng: Rng) -> Variable { Variable(rng.below(3)) }

// Returns what follows a step's x, which is its y, if that comes second, and then its instructions.
fn rest_of_step(edit rng: Rng, single: Opcode) -> List<Instruction> {
  (source, loaded) = (random_source(edit rng), Instruction.load(variable(edit rng)))
  constant = Instruction.push(number(edit rng, 0.3))
  comparison = random_instruction(edit rng, 'c', end)
  branch = random_instruction(edit rng, 'b', end)
  array = Array(rng.below(2))
  match single {
    :move => []
    :add | :acc => [source, :add]
    :inc => [constant, :add]
    :sub => [loaded, :subtract]
    :rsub => [:subtract]
    :mul => [source, :multiply]
    :div => [source, :divide]
    :rem => [source, :remainder]
    :divk => [constant, :divide]
    :remk => [constant, :remainder]
    :band => [source, :bit_and]
    :bor => [source, :bit_or]
    :bxor => [source, :bit_xor]
    :shl => [source, :shift_left]
    :shr => [source, :shift_right]
    :cmp => [loaded, comparison]
    :cmpk => [constant, comparison]
    :get => [:get(array)]
    :set => [:set(array)]
    :setat => [source, :set(array)]
    :jump => [:jump(end)]
    :again => [:jump(top)]
    :jeq => [loaded, :equal, :jump_if(end)]
    :jne => [loaded, :equal, :jump_unless(end)]
    :jlt => [loaded, :less, :jump_if(end)]
    :jle => [loaded, :greater, :jump_unless(end)]
    :jgt => [loaded, :greater, :jump_if(end)]
    :jge => [loaded, :less, :jump_unless(end)]
    :jk => [constant, comparison, branch]
    else => panic("{single.name} is in no longer pattern")
  }
}

// Each chain of linked steps is a statement, which stores any result that it has. A loop has a
// test at its top.
fn script_for(edit rng: Rng, words: [Word]) -> Script {
  var instructions = List<Instruction>(), start = 0
  if words[words.size - 1].opcodes == [:again] {
    instructions.push(:load(variable(edit rng)))
    instructions.append(rest_of_step(edit rng, [Opcode.jge, :jgt, :jk, :jeq][rng.below(4)]))
  }

  for index, word in words {
    single = word.opcodes[if word.opcodes[0] == :add { 0 } else { rng.below(word.opcodes.size) }]
    if not word.needs_link {
      start = instructions.size
      if single is not :jump | :again { instructions.push(:load(variable(edit rng))) }

      // These only come after a step that gives them their x.
      if single is :rsub | :set { instructions.extend([:push(0), :shift_left]) }
    }

    if single is :rsub | :set { instructions.insert(start, random_source(edit rng)) }
    instructions.append(rest_of_step(edit rng, single))
    if single is :inc | :acc {
      changed = Instruction.load(variable(edit rng))
      instructions[instructions.size - if single == :inc { 3 } else { 2 }] = changed
      if changed is :load(target) { instructions.push(:store(target)) }
    }

    is_linked = words.get(index + 1)?.needs_link else false
    if not is_linked and instructions[instructions.size - 1].pushes == 1 {
      instructions.push(:store(variable(edit rng)))
    }
  }

  // Either the jumps skip the rest of the pattern, or this shows whether its last step jumped.
  has_inner_jump = words[..words.size - 1].any(word => word.opcodes[0].is_jump())
  if has_inner_jump {
    return Script { places: [instructions.size, 0], instructions }
  }

  // The dup keeps it out of the pattern's site.
  instructions.extend([:push(7), :dup, :drop, :store(Variable(0))])
  Script { places: [instructions.size, 0], instructions }
}

const lone_opcodes: List<Opcode> = [:skip, :drop, :push, :swap, :halt, :jump, :again, :call, :leave]

test "each opcode is chosen for its pattern, and does what the plain machine does" {
  set_time_limit(120s)
  var rng = random.new(1), seldom_chosen = List<Opcode>()
  for opcode in Opcode.all.filter(opcode => not lone_opcodes.has(opcode)) {
    var uses = 0
    for _ in 0..100 {
      script = script_for(edit rng, pattern(opcode))
      states = List.filled_by(12, index => random_state(edit rng, F64(index % 3) * 0.2))
      trial = runner.try_out(script, states, 3)
      fused = trial.fuse()
      program = fused.program
      if not program.executable.code.steps.any(step => step.opcode == opcode) { continue }
      expect_real_savings(fused, script, states, 3)
      expect_best_sites(script, trial)
      for state in states {
        max_jumps = rng.below(4)
        (expected, counts) = model.run(script, state, max_jumps)
        expect runner.run(program, state, max_jumps) == expected
        expect runner.try_out(script, [state], max_jumps).counts.map(count => Int(count)) == counts
      }

      uses += 1
      if uses == 10 { break }
    }

    if uses < 10 { seldom_chosen.push(opcode) }
  }

  expect seldom_chosen == []
}

// Has other sources or short expressions in place of some of the script's sources. A few go to the
// start of the script, where they're earlier operands.
fn with_other_operands(edit rng: Rng, script: Script) -> Script {
  var instructions = List<Instruction>()
  for instruction in script.instructions {
    if instruction is not :push(_) | :load(_) | :size(_) or rng.chance(0.6) {
      instructions.push(instruction)
      continue
    }

    var operand: List<Instruction> = [random_source(edit rng)]
    for _ in 0..pick(edit rng, [0, 1, 1, 2]) {
      single = pick(edit rng, [Opcode.get, :get, :add, :add, :cmp])
      operand.append(rest_of_step(edit rng, single))
    }

    goes_first = instructions.all(earlier => earlier.label() is none) and rng.chance(0.1)
    instructions = if goes_first { operand + instructions } else { instructions + operand }
  }

  Script { places: [instructions.size, 0], instructions }
}

// A landing changes the steps around it, by hiding where their operands came from. So this tries
// each pattern with operands that come from elsewhere.
test "one more landing never makes a script that's like an opcode's pattern save more" {
  set_time_limit(120s)
  var rng = random.new(1), open_to_a_landing = List<Opcode>()
  for opcode in Opcode.all.filter(opcode => not lone_opcodes.has(opcode)) {
    for _ in 0..100 {
      script = with_other_operands(edit rng, script_for(edit rng, pattern(opcode)))

      // The run that gets furthest is the likeliest to enter an `if`.
      states = random_states(edit rng, 4)
      state = states.max_by(state => model.run(script, state, 1).1.sum()) else panic("it has four")
      if helpful_landings(script, [state]) != [] { open_to_a_landing.push_unique(opcode) }
    }
  }

  expect open_to_a_landing == []
}

// Makes work in which each condition stops a random share of the runs, which may be nearly all.
fn lopsided_work(edit rng: Rng, script: Script, states: [State]) -> List<State> {
  var work = List<State>()
  for _, alike in states.group_by(state => model.run(script, state, 3).1.sum()) {
    work.grow_by(pick(edit rng, [1, 1, 25, 25]), alike[0])
  }

  work
}

test "a short if does what the plain machine does, whichever of its conditions are branches" {
  set_time_limit(120s)
  var rng = random.new(1), untried = List<Opcode>()
  for opcode in Opcode.all.filter(opcode => opcode.name.contains("when")) {
    words = pattern(opcode)
    conditions = List.filled_by(words.size, at => at).filter(at => words[at].opcodes[0].is_jump())

    // A branch on the last condition can come after any mix of branches and masks.
    mix_count = 1 << (conditions.size - 1)
    var mixes = Set<List<Bool>>(), uses = 0
    for _ in 0..2000 {
      script = script_for(edit rng, words)
      states = List.filled_by(12, index => random_state(edit rng, F64(index % 3) * 0.2))
      work = lopsided_work(edit rng, script, states)
      trial = runner.try_out(script, work, 3)
      fused = trial.fuse()
      steps = fused.program.executable.code.steps
      if steps[0].opcode != opcode { continue }
      mix = conditions.map(at => steps[at].is_branch())
      if not mix[mix.size - 1] { continue }
      expect_real_savings(fused, script, work, 3)
      expect_best_sites(script, trial)
      for state in states {
        for max_jumps in [0, 1] {
          expect runner.run(fused.program, state, max_jumps)
            == model.run(script, state, max_jumps).0
        }
      }

      mixes.add(mix)
      uses += 1
      if uses >= 5 and mixes.size == mix_count { break }
    }

    if uses < 5 or mixes.size < mix_count { untried.push(opcode) }
  }

  expect untried == []
}

test "after a when, a pattern has only steps that can be kept from failing and from writing" {
  maskable: List<Opcode> = [:move, :inc, :acc, :add, :sub, :rsub, :mul, :divk, :bor, :get]
  for opcode in Opcode.all {
    words = pattern(opcode)
    first_jump = words.find_where(word => word.opcodes[0].is_jump()) else continue
    for word in words[first_jump + 1..] {
      expect word.opcodes.all(single => maskable.has(single) or single.is_jump())
    }

    expect first_jump == words.size - 1 or not words[words.size - 1].opcodes[0].is_jump()
  }
}
