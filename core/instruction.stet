// The machine's instruction set.

// A Builder hands these out, and each has a meaning only in the program that it's building.
pub type Variable = distinct u32
pub type Array = distinct u32
pub type Label = distinct u32

// Groups the instructions that behave alike.
pub type Role =
  | source
  | store
  | shuffle
  | arithmetic
  | comparison
  | get
  | set
  | size
  | jump
  | branch
  | halt

// Values are signed 64-bit integers. An operator's right operand is the one on top of the stack.
pub table Instruction | role: Role  | pops: Size | pushes: Size | word: Str = name {
  push(Int)           | :source     | 0          | 1
  load(Variable)      | :source     | 0          | 1
  store(Variable)     | :store      | 1          | 0
  dup                 | :shuffle    | 1          | 2
  drop                | :shuffle    | 1          | 0
  swap                | :shuffle    | 2          | 2
  add                 | :arithmetic | 2          | 1
  subtract            | :arithmetic | 2          | 1
  multiply            | :arithmetic | 2          | 1
  divide              | :arithmetic | 2          | 1
  remainder           | :arithmetic | 2          | 1
  bit_and             | :arithmetic | 2          | 1
  bit_or              | :arithmetic | 2          | 1
  bit_xor             | :arithmetic | 2          | 1
  shift_left          | :arithmetic | 2          | 1
  shift_right         | :arithmetic | 2          | 1
  equal               | :comparison | 2          | 1
  not_equal           | :comparison | 2          | 1
  less                | :comparison | 2          | 1
  less_or_equal       | :comparison | 2          | 1
  greater             | :comparison | 2          | 1
  greater_or_equal    | :comparison | 2          | 1
  get(Array)          | :get        | 1          | 1
  set(Array)          | :set        | 2          | 0
  size(Array)         | :size       | 0          | 1
  jump(Label)         | :jump       | 0          | 0
  jump_if(Label)      | :branch     | 1          | 0
  jump_unless(Label)  | :branch     | 1          | 0
  halt                | :halt       | 0          | 0
}

// Returns the label that this instruction may jump to.
pub fn Instruction.label(self) -> Label? {
  if self is :jump(label) | :jump_if(label) | :jump_unless(label) { label } else { none }
}

// Whether the instruction after this one can run next.
pub fn Instruction.falls_through(self) -> Bool { self is not :jump(_) | :halt }
