// Makes random scripts whose parts call each other. Each part is a script from random_phrases.tests
// or random_statements.tests, with locals for some of its variables, and calls put in between any
// two instructions.

import fusevm { Array, Instruction, Label, Local, Routine, Variable }
import random { Rng }
import ./model { Part, Script, State }
import ./random_statements { Sample, random_sample }
import ./random_phrases { pick, random_script, random_source, random_state }

// Most calls are only made while this is above 0, and count it down, so that recursions return.
const fuel = Variable(3)

pub fn calling_sample(edit rng: Rng, state_count: Size) -> Sample {
  var order = List.filled_by(1 + rng.below(3), index => Routine(index))
  rng.shuffle(edit order)
  parts = order.map(routine => Part {
    routine,
    start: 0,
    takes: rng.below(4),
    gives: rng.below(4),
    local_count: rng.below(4),
  })

  script = Script {
    instructions: [],
    places: [],
    variable_count: 4,
    local_count: rng.below(3),
    parts,
  }

  var writer = Writer { rng: random.new(rng.next()), script }
  writer.part(script.local_count, takes: 0, gives: none)
  for index, part in parts {
    writer.script.emit([if index == 0 { :halt } else { :leave }])
    writer.script.parts[index].start = writer.script.instructions.size
    writer.part(part.local_count, part.takes, part.gives)
  }

  states = List.filled_by(state_count, _ => {
    state = random_state(edit rng, extreme: 0.02)
    State { ..state, variables: state.variables + [rng.below(12)] }
  })

  Sample { script: writer.script, states }
}

type Writer {
  rng: Rng,
  script: Script,
  // The current part's locals are the last local_count of local_end.
  local_end: Size = 0,
  local_count: Size = 0,
  height: Int = 0,
}

fn Writer.part(edit self, local_count: Size, takes: Size, gives: Size?) {
  (@local_end, @local_count, @height) = (@local_end + local_count, local_count, takes)
  @set_height(@rng.below(4))
  body = if @rng.chance(0.5) {
    random_script(edit @rng, @rng.below(4))
  } else {
    random_sample(edit @rng, @rng.below(3), 0).script
  }

  first_label = @script.places.size
  @script.places.grow_by(body.places.size, 0)
  calls_at = List.filled_by(1 + @rng.below(3), _ => @rng.below(body.instructions.size + 1))
  for at in 0..=body.instructions.size {
    for index, place in body.places {
      if place == at { @script.place(Label(first_label + index)) }
    }

    for _ in 0..calls_at.count(chosen => chosen == at) { @call() }
    if gives is some(count) and @rng.chance(0.03) { @early_leave(count) }
    if body.instructions.get(at) is some(instruction) { @add([@renamed(instruction, first_label)]) }
  }

  // The locals go into the results, so that a wrong one is seen.
  height = gives else @height + local_count
  for index in 0..local_count { @add([:load_local(@local(index))]) }
  @set_height(height)
}

// The stack is as high after it as before, though the call may have taken some of its values.
fn Writer.call(edit self) {
  (part, height) = (pick(edit @rng, @script.parts), @height)
  skip = if @rng.chance(0.85) { some(@script.label()) } else { none }
  if skip is some(label) {
    @add([:load(fuel), :jump_unless(label), :load(fuel), :push(1), :subtract, :store(fuel)])
  }

  @set_height(max(height + @rng.below(part.takes + 2), part.takes))
  @add([:call(part.routine)])
  @height += part.gives - part.takes
  @set_height(height)
  if skip is some(label) { @script.place(label) }
}

fn Writer.early_leave(edit self, gives: Size) {
  (skip, height) = (@script.label(), @height)
  @add([@renamed(random_source(edit @rng), 0), :jump_if(skip)])
  @set_height(gives)
  @add([:leave])
  @height = height
  @script.place(skip)
}

fn Writer.set_height(edit self, height: Int) {
  while @height < height { @add([@renamed(random_source(edit @rng), 0)]) }
  while @height > height {
    store = @renamed(:store(Variable(@rng.below(3))), 0)
    @add([if @height >= 2 and @rng.chance(0.6) { :bit_xor } else { store }])
  }
}

fn Writer.renamed(self, instruction: Instruction, first_label: Size) -> Instruction {
  match instruction {
    :load(name) if Int(name) % 3 < @local_count => :load_local(@local(Int(name) % 3))
    :store(name) if Int(name) % 3 < @local_count => :store_local(@local(Int(name) % 3))
    :load(name) => :load(Variable(Int(name) % 3))
    :store(name) => :store(Variable(Int(name) % 3))
    :get(name) => :get(Array(Int(name) % 2))
    :set(name) => :set(Array(Int(name) % 2))
    :size(name) => :size(Array(Int(name) % 2))
    :jump(label) => :jump(Label(first_label + Int(label)))
    :jump_if(label) => :jump_if(Label(first_label + Int(label)))
    :jump_unless(label) => :jump_unless(Label(first_label + Int(label)))
    else => instruction
  }
}

fn Writer.local(self, index: Int) -> Local { Local(@local_end - @local_count + index) }

// Emits the instructions, and keeps track of the stack's height.
fn Writer.add(edit self, instructions: [Instruction]) {
  @script.emit(instructions)
  @height += instructions.sum(instruction => instruction.pushes - instruction.pops)
}
