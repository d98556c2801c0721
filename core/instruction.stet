// The machine's instruction set.

// A Builder hands these out, and each has a meaning only in the program that it's building.
pub type Variable = distinct u32
pub type Array = distinct u32
pub type Label = distinct u32
pub type Local = distinct u32
pub type Routine = distinct u32

// Values are signed 64-bit integers. An operator's right operand is the one on top of the stack.
pub table Instruction | pops: Size | pushes: Size | word: Str = name {
  push(Int)           | 0          | 1
  load(Variable)      | 0          | 1
  store(Variable)     | 1          | 0
  dup                 | 1          | 2
  drop                | 1          | 0
  swap                | 2          | 2
  add                 | 2          | 1
  subtract            | 2          | 1
  multiply            | 2          | 1
  divide              | 2          | 1
  remainder           | 2          | 1
  bit_and             | 2          | 1
  bit_or              | 2          | 1
  bit_xor             | 2          | 1
  shift_left          | 2          | 1
  shift_right         | 2          | 1
  equal               | 2          | 1
  not_equal           | 2          | 1
  less                | 2          | 1
  less_or_equal       | 2          | 1
  greater             | 2          | 1
  greater_or_equal    | 2          | 1
  get(Array)          | 1          | 1
  set(Array)          | 2          | 0
  size(Array)         | 0          | 1
  jump(Label)         | 0          | 0
  jump_if(Label)      | 1          | 0
  jump_unless(Label)  | 1          | 0
  halt                | 0          | 0
  load_local(Local)   | 0          | 1
  store_local(Local)  | 1          | 0
  // A call also pops its routine's arguments and pushes its results (Listing.effect).
  call(Routine)       | 0          | 0
  leave               | 0          | 0
}

// Returns the label that this instruction may jump to.
pub fn Instruction.label(self) -> Label? {
  if self is :jump(label) | :jump_if(label) | :jump_unless(label) { label } else { none }
}

// Whether the instruction after this one can run next.
pub fn Instruction.falls_through(self) -> Bool { self is not :jump(_) | :halt | :leave }
