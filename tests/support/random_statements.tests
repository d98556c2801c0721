// Makes random scripts of the shapes that a compiler emits: nested expressions, short and long `if`
// statements, and loops that are tested at the top or the bottom. They have from no names to
// hundreds, and numbers of every size.

import fusevm { Array, Instruction, Label, Variable }
import random { Rng }
import ./model { Script, State }
import ./random_phrases { pick, random_instruction, wide_number }

// A script, with some states to run it on.
pub data Sample { script: Script, states: List<State> }

pub fn random_sample(edit rng: Rng, statement_count: Size, state_count: Size) -> Sample {
  variable_count = pick(edit rng, [0, 1, 2, 4, 4, 8, 8, 70, 300])
  array_count = pick(edit rng, [0, 1, 1, 2, 3, 5, 70, 300])
  var writer = Writer {
    rng: random.new(rng.next()),
    script: Script { instructions: [], places: [], variable_count, array_count },
    variables: some_of(edit rng, variable_count).map(index => Variable(index)),
    arrays: some_of(edit rng, array_count).map(index => Array(index)),
    wide: pick(edit rng, [0.02, 0.1, 0.4]),
  }

  for _ in 0..statement_count {
    // What's left on the stack moves the cells of the later statements.
    if writer.rng.chance(0.1) { writer.expression(1) }
    writer.statement(2)
  }

  Sample { states: List.filled_by(state_count, _ => writer.state()), script: writer.script }
}

// A script uses only a few of its names, so that it reads what it has written.
fn some_of(edit rng: Rng, count: Size) -> List<Int> {
  if count == 0 { [] } else { List.filled_by(6, _ => rng.below(count)) + [count - 1] }
}

type Writer {
  rng: Rng,
  script: Script,
  variables: List<Variable>,
  arrays: List<Array>,
  // The chance that a number isn't small.
  wide: F64,
  // The script's wide constants, since a test against one only goes wrong at or beside it.
  constants: List<Int> = [],
}

fn Writer.statement(edit self, depth: Size) {
  match @rng.below(if depth == 0 { 4 } else { 10 }) {
    0..=2 => @assignment()
    3 => @item_assignment()
    4..=6 => {
      skip = @conditions()
      if @rng.chance(0.85) { @short_body() } else { @block(depth - 1) }
      @script.place(skip)
    }
    7 => {
      (otherwise, done) = (@conditions(), @script.label())
      @block(depth - 1)
      @script.emit([:jump(done)])
      @script.place(otherwise)
      @block(depth - 1)
      @script.place(done)
    }
    else => @counted_loop(depth - 1)
  }
}

fn Writer.block(edit self, depth: Size) {
  for _ in 0..pick(edit @rng, [1, 1, 1, 2, 3]) { @statement(depth) }
}

fn Writer.assignment(edit self) {
  variable = @rng.choice(@variables) else {
    @expression(2)
    return @script.emit([:drop])
  }

  if @rng.chance(0.5) {
    @script.emit([:load(variable)])
    @expression(@rng.below(3))
    @script.emit([pick(edit @rng, [Instruction.add, :add, :add, :subtract, :bit_or])])
  } else {
    @expression(@rng.below(4))
  }

  @script.emit([:store(variable)])
}

fn Writer.item_assignment(edit self) {
  array = @rng.choice(@arrays) else return @assignment()
  @index()
  @expression(@rng.below(3))
  @script.emit([:set(array)])
}

// A change to a variable that's simple enough to run without a branch. It may fail if it's run.
fn Writer.short_body(edit self) {
  variable = @rng.choice(@variables) else return @assignment()
  is_change = @rng.chance(0.75)
  if is_change { @script.emit([:load(variable)]) }
  @operand()
  if @rng.chance(0.2) {
    @script.emit([@source(), pick(edit @rng, [Instruction.multiply, :divide])])
  }

  if is_change {
    @script.emit([pick(edit @rng, [Instruction.add, :add, :add, :subtract, :bit_or])])
  }

  @script.emit([:store(variable)])
}

fn Writer.operand(edit self) {
  @script.emit([@source()])
  if @rng.chance(0.35) and @rng.choice(@arrays) is some(array) { @script.emit([:get(array)]) }
}

// Returns the label that they skip to.
fn Writer.conditions(edit self) -> Label {
  skip = @script.label()
  for _ in 0..pick(edit @rng, [1, 1, 1, 2, 2, 3]) {
    if @rng.chance(0.8) { @operand() } else { @expression(1) }
    if @rng.chance(0.9) {
      @operand()
      @script.emit([random_instruction(edit @rng, 'c', skip)])
    }

    @script.emit([random_instruction(edit @rng, 'b', skip)])
  }

  skip
}

// The body may change the counter too, so some loops only end when their jumps run out.
fn Writer.counted_loop(edit self, depth: Size) {
  counter = @rng.choice(@variables) else return @block(depth)
  (top, done, is_tested_first) = (@script.label(), @script.label(), @rng.chance(0.75))
  limit = if @rng.chance(0.5) { Instruction.push(@rng.below(6)) } else { @source() }
  comparison = pick(edit @rng, [Instruction.less, :less, :less_or_equal, :not_equal])
  test: List<Instruction> = [:load(counter), limit, comparison]

  @script.emit([:push(0), :store(counter)])
  @script.place(top)
  if is_tested_first { @script.emit(test + [Instruction.jump_unless(done)]) }
  @block(depth)
  @script.emit([:load(counter), :push(1), :add, :store(counter)])
  @script.emit(if is_tested_first { [:jump(top)] } else { test + [Instruction.jump_if(top)] })
  @script.place(done)
}

fn Writer.expression(edit self, depth: Size) {
  if depth == 0 { return @script.emit([@source()]) }
  if @rng.chance(0.4) and @rng.choice(@arrays) is some(array) {
    @index()
    return @script.emit([:get(array)])
  }

  @expression(@rng.below(depth))
  if @rng.chance(0.03) { @script.emit([:dup]) } else { @expression(@rng.below(depth)) }
  if @rng.chance(0.03) { @script.emit([:swap]) }
  letter = pick(edit @rng, "+++**aaaac".bytes)
  @script.emit([random_instruction(edit @rng, letter, Label(0))])
}

// Most are inside an array.
fn Writer.index(edit self) {
  match @rng.below(6) {
    0..=2 => @script.emit([:push(@rng.below(8))])
    3 => @script.emit([@source(), :push(7), :bit_and])
    4 => @script.emit([@source()])
    else => @script.emit([@source(), :push(1), :add])
  }
}

fn Writer.source(edit self) -> Instruction {
  if @rng.chance(0.6) and @rng.choice(@variables) is some(variable) { return :load(variable) }
  if @rng.chance(0.15) and @rng.choice(@arrays) is some(array) { return :size(array) }
  if not @rng.chance(2.0 * @wide) { return :push(1 + @rng.below(9)) }
  constant = wide_number(edit @rng)
  @constants.push(constant)
  :push(constant)
}

fn Writer.state(edit self) -> State {
  variables = List.filled_by(@script.variable_count, _ => @number())
  var arrays = List.filled(@script.array_count, List<Int>())
  for array in copy @arrays {
    size = if @rng.chance(0.03) { 0 } else { 8 + @rng.below(8) }
    arrays[Int(array)] = List.filled_by(size, _ => @number())
  }

  State { variables, arrays }
}

fn Writer.number(edit self) -> Int {
  if not @rng.chance(@wide) { return @rng.below(8) }
  if @rng.chance(0.5) and @rng.choice(@constants) is some(constant) {
    return constant +% @rng.between(-1, 1)
  }

  wide_number(edit @rng)
}
