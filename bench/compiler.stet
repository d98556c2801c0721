// A simple compiler, such as a host would have. It emits one statement at a time, tests its loops
// at the top, and doesn't optimize.
//
// The statements are `v = e`, `xs[e] = e`, `return e`, `while c { … }`, `if c { … }` and
// `if c { … } else { … }`. A condition is one expression, or several joined by `and`. Operators
// need spaces around them.

import fusevm { Array, Builder, Instruction, Label, Program, Variable }

pub data BadScript { problem: Text }

pub type Call = emit(List<Instruction>) | place(Label)

// The calls that build a program. They're kept, so that they can be timed without the parsing.
pub data Script {
  calls: List<Call> = [],
  variables: Map<Text, Variable> = Map(),
  arrays: Map<Text, Array> = Map(),
  label_count: Size = 0,
}

pub fn Script.variable(self, name: Str) -> Variable {
  require @variables.has(name)

  @variables.get(name) else panic("the script has no variable {name}")
}

pub fn Script.array(self, name: Str) -> Array {
  require @arrays.has(name)

  @arrays.get(name) else panic("the script has no array {name}")
}

pub fn Script.build(self) -> Program {
  var code = Builder.new()
  for _ in 0..@variables.size { _ = code.variable() }
  for _ in 0..@arrays.size { _ = code.array() }
  for _ in 0..@label_count { _ = code.label() }
  for call in @calls {
    match call {
      :emit(instructions) => code.emit(instructions)
      :place(label) => code.place(label)
    }
  }

  code.finish()
}

pub fn compile(source: Str) -> Script {
  var spaced = "{source} \}"
  for mark in ["(", ")", "[", "]"] { spaced = spaced.replace(mark, " {mark} ") }
  var compiler = Compiler { words: spaced.words().map(word => "{word}") }
  compiler.statements()
  take compiler.script
}

// Returns how tightly an operator binds, and its instruction.
table operator(word: Str) -> (Int, Instruction)? {
  "|"  => (1, :bit_or)
  "^"  => (2, :bit_xor)
  "&"  => (3, :bit_and)
  "==" => (4, :equal)
  "!=" => (4, :not_equal)
  "<"  => (4, :less)
  "<=" => (4, :less_or_equal)
  ">"  => (4, :greater)
  ">=" => (4, :greater_or_equal)
  "<<" => (5, :shift_left)
  ">>" => (5, :shift_right)
  "+"  => (6, :add)
  "-"  => (6, :subtract)
  "*"  => (7, :multiply)
  "/"  => (7, :divide)
  "%"  => (7, :remainder)
  else => none
}

type Compiler {
  words: List<Text>,
  at: Size = 0,
  // The instructions of the statement that's being compiled.
  pending: List<Instruction> = [],
  script: Script = Script {},
}

// Compiles statements up to a closing brace.
fn Compiler.statements(edit self) {
  // allow(may-not-terminate): each call takes a word, and our scripts are shallow.
  while not @accept("\}") { @statement() }
}

fn Compiler.statement(edit self) {
  word = @next_word()
  if word == "while" {
    (top, done) = (@label(), @label())
    @script.calls.push(:place(top))
    @guarded_block(done)
    @emit(:jump(top))
    @script.calls.push(:place(done))
  } else if word == "if" {
    var skip = @label()
    @guarded_block(skip)
    if @accept("else") {
      done = @label()
      @emit(:jump(done))
      @script.calls.push(:place(skip))
      @require_word("\{")
      @statements()
      skip = done
    }

    @script.calls.push(:place(skip))
  } else if word == "return" {
    @expression()
    @emit(:halt)
  } else if @accept("[") {
    @enclosed("]")
    @require_word("=")
    @expression()
    @emit(:set(@array(word)))
  } else {
    @require_word("=")
    @expression()
    @emit(:store(@variable(word)))
  }
}

// Compiles a condition and the block that it guards, which it skips by a jump to the label.
fn Compiler.guarded_block(edit self, skip: Label) {
  loop {
    @expression()
    @emit(:jump_unless(skip))
    if not @accept("and") { break }
  }

  @require_word("\{")
  @statements()
}

fn Compiler.expression(edit self, above: Int = 0) {
  // allow(may-not-terminate): each call takes a word, and our scripts are shallow.
  @operand()
  while operator(@peek()) is some((binding, instruction)) and binding > above {
    @at += 1
    @expression(binding)
    @pending.push(instruction)
  }
}

fn Compiler.operand(edit self) {
  word = @next_word()
  if word == "(" {
    @enclosed(")")
  } else if word.to_int() is some(number) {
    @pending.push(:push(number))
  } else if word == "size" {
    array = @array(@next_word())
    @pending.push(:size(array))
  } else if @accept("[") {
    @enclosed("]")
    array = @array(word)
    @pending.push(:get(array))
  } else {
    variable = @variable(word)
    @pending.push(:load(variable))
  }
}

fn Compiler.enclosed(edit self, closer: Str) {
  @expression()
  @require_word(closer)
}

fn Compiler.emit(edit self, last: Instruction) {
  @pending.push(last)
  @script.calls.push(:emit(@pending.take()))
}

fn Compiler.variable(edit self, name: Str) -> Variable {
  @script.variables.get_or_insert(name, Variable(@script.variables.size))
}

fn Compiler.array(edit self, name: Str) -> Array {
  @script.arrays.get_or_insert(name, Array(@script.arrays.size))
}

fn Compiler.label(edit self) -> Label {
  @script.label_count += 1
  Label(@script.label_count - 1)
}

fn Compiler.peek(self) -> Text {
  @words.get(@at) else fail BadScript { problem: "it ends too soon" }
}

fn Compiler.next_word(edit self) -> Text {
  word = @peek()
  @at += 1
  word
}

fn Compiler.accept(edit self, word: Str) -> Bool {
  is_next = @peek() == word
  if is_next { @at += 1 }
  is_next
}

fn Compiler.require_word(edit self, word: Str) {
  if not @accept(word) {
    fail BadScript { problem: "it needs {word} before {@peek()}" }
  }
}
