// Says which stretches of a script one opcode can do. Of the package it only reads the opcodes'
// names, and it works from each instruction's neighbors, where the package keeps a stack.

import fusevm { Instruction, Variable }
import ../../core/opcode { Opcode }
import ./model { Script }

// What an instruction is called in an opcode's name, and whether it takes the result before it.
pub data Word { name: Text, is_linked: Bool = false }

pub type Wording {
  instructions: List<Instruction>,
  targets: List<Size?>,
  entries: List<Bool>,
  words: List<Word?> = [],
}

pub fn Wording.new(script: Script) -> Wording {
  instructions =
    script.closed().map(instruction => on_variables(instruction, script.variable_count))
  targets: List<Size?> = instructions.map(instruction => match instruction {
    :jump(label) | :jump_if(label) | :jump_unless(label) => some(script.places[Int(label)])
    else => none
  })

  entries = List.filled_by(instructions.size, at => script.is_entry(at))
  var wording = Wording { instructions, targets, entries }
  wording.words = List.filled_by(instructions.size, at => wording.word(at))
  wording
}

// A local fuses as one more variable would.
fn on_variables(instruction: Instruction, variable_count: Size) -> Instruction {
  match instruction {
    :load_local(local) => :load(Variable(variable_count + Int(local)))
    :store_local(local) => :store(Variable(variable_count + Int(local)))
    else => instruction
  }
}

pub fn Wording.is_landing(self, at: Size) -> Bool { @entries[at] or @targets.has(some(at)) }

pub fn Wording.can_fuse(self, start: Size, end: Size) -> Bool {
  for at in start + 1..end {
    if @is_landing(at) or (@targets[at - 1] else end) != end { return false }
  }

  words = @words[start..end].filter_map(word => word)
  catalog.any(
    parts => parts.size == words.size and parts.size.all_below(i => fits(words[i], parts[i]))
  )
}

pub const catalog = Opcode.all.map(opcode => parts_of(opcode.name))

fn parts_of(name: Str) -> List<Word> {
  var parts = List<Word>()
  for chain in name.split_text("_then_") {
    for index, part in chain.split('_').list() {
      parts.push(Word { name: part, is_linked: index > 0 })
    }
  }

  parts
}

pub fn fits(word: Word, part: Word) -> Bool {
  (word.is_linked or not part.is_linked) and match part.name {
    "add" => word.name is "add" | "inc" | "acc"
    "when" => word.name is "jeq" | "jne" | "jlt" | "jle" | "jgt" | "jge"
    "whenk" => word.name == "jk"
    else => word.name == part.name
  }
}

// An instruction has no word if another does its work.
fn Wording.word(self, at: Size) -> Word? {
  instruction = @instructions[at]
  if @is_source(at) and @is_read_in_place(at) { return none }
  if is_comparison(instruction) and @is_joined_branch(at + 1) { return none }
  name = match instruction {
    :load(_) | :size(_) | :dup => "move"
    :store(_) => if @is_result(at, 0) { return none } else { "move" }
    :get(_) => return Word { name: "get", is_linked: @is_result(at, 0) }
    :jump(_) => if (@targets[at] else 0) <= at { "again" } else { "jump" }
    :jump_if(_) | :jump_unless(_) => {
      if @is_joined_branch(at) { return @test(at - 1, instruction) }
      return Word { name: "jk", is_linked: @is_result(at, 0) }
    }
    :push(_) | :drop | :swap | :halt | :call(_) | :leave => instruction.word
    else => return if is_comparison(instruction) { @test(at, none) } else { @operation(at) }
  }

  Word { name }
}

// An operator's name, and its name if the result before it is its right operand.
table names_of(operator: Instruction) -> (Str, Str?) {
  :add         => ("add", "add")
  :subtract    => ("sub", "rsub")
  :multiply    => ("mul", "mul")
  :divide      => ("div", none)
  :remainder   => ("rem", none)
  :bit_and     => ("band", "band")
  :bit_or      => ("bor", "bor")
  :bit_xor     => ("bxor", "bxor")
  :shift_left  => ("shl", none)
  :shift_right => ("shr", none)
  else         => ("setat", "set")
}

fn Wording.operation(self, at: Size) -> Word {
  (plain, exchanged) = names_of(@instructions[at])
  var word = Word { name: plain, is_linked: @is_result(at, 1) }
  if @is_result(at, 0) and exchanged is some(name) { word = Word { name, is_linked: true } }

  right = @constant(at, 0)
  is_step = plain is "add" | "sub" and right is some(amount) and amount != Int.min_value()
  if is_step { word.name = "add" }
  if plain is "div" | "rem" and (right else 0) >= 2 { word.name = "{plain}k" }
  if word.name == "add" and @instructions[at + 1] is :store(changed) and not @is_landing(at + 1) {
    (left_is_it, right_is_it) =
      (@operand(at, 1) == :load(changed), @operand(at, 0) == :load(changed))
    if left_is_it or right_is_it {
      word.name = if is_step and right != 0 { "inc" } else { "acc" }
    }
  }

  word
}

// The comparison at this position, by itself or with its branch.
fn Wording.test(self, at: Size, branch: Instruction?) -> Word {
  is_exchanged = @is_result(at, 0) or @constant(at, 1) is not none
  is_linked = @is_result(at, 1 - Int(is_exchanged))

  // Whether it passes if x is below y, equal to it and above it.
  var passes =
    [-1, 0, 1].map(sign => compares(if is_exchanged { -sign } else { sign }, @instructions[at]))
  if branch is some(:jump_unless(_)) { passes = passes.map(does => not does) }

  has_range = @constant(at, Int(is_exchanged)) is some(y)
    and (passes[1] or (passes[0] and y > Int.min_value()) or (passes[2] and y < Int.max_value()))
  if branch is none {
    return Word { name: if has_range { "cmpk" } else { "cmp" }, is_linked }
  }

  jump = ["jlt", "jeq", "jle", "jgt", "jne", "jge"][
    Int(passes[0]) + 2 * Int(passes[1]) + 4 * Int(passes[2]) - 1
  ]
  Word { name: if has_range { "jk" } else { jump }, is_linked }
}

table compares(sign: Int, comparison: Instruction) -> Bool {
  _ | :equal         => sign == 0
  _ | :not_equal     => sign != 0
  _ | :less          => sign < 0
  _ | :less_or_equal => sign <= 0
  _ | :greater       => sign > 0
  _ | _              => sign >= 0
}

fn is_comparison(instruction: Instruction) -> Bool {
  instruction is :equal | :not_equal | :less | :less_or_equal | :greater | :greater_or_equal
}

fn Wording.is_joined_branch(self, at: Size) -> Bool {
  @instructions[at] is :jump_if(_) | :jump_unless(_)
    and @maker(at, 0) == at - 1
    and is_comparison(@instructions[at - 1])
}

fn Wording.is_source(self, at: Size) -> Bool { @instructions[at] is :push(_) | :load(_) | :size(_) }

fn Wording.is_read_in_place(self, source: Size) -> Bool {
  for at in source + 1..@instructions.size {
    if @instructions[at] is :dup | :drop | :swap { continue }
    if @instructions[at].pops.any_below(depth => @maker(at, depth) == source) { return true }
  }

  false
}

// The operand was worked out just before, or with only the other operand's source after it.
fn Wording.is_result(self, at: Size, depth: Size) -> Bool {
  maker = @maker(at, depth) else return false
  maker == at - 1 - depth and not @is_source(maker) and (depth == 0 or @is_source(at - 1))
}

fn Wording.constant(self, at: Size, depth: Size) -> Int? {
  if @operand(at, depth) is some(:push(value)) { value } else { none }
}

fn Wording.operand(self, at: Size, depth: Size) -> Instruction? {
  @instructions[try @maker(at, depth)]
}

// What pushed the operand with this many above it. It's lost at a landing, a jump, a store or a
// move.
fn Wording.maker(self, at: Size, depth: Size) -> Size? {
  var above: Int = depth
  for before in reverse 0..at {
    instruction = @instructions[before]
    if @is_landing(before + 1) or @targets[before] is not none { return none }
    if instruction is :store(_) | :dup | :swap | :halt | :leave { return none }
    if above < instruction.pushes { return before }
    above += instruction.pops - instruction.pushes
  }

  none
}
