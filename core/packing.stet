// Keeps a listing in about two bytes for each instruction.

import leb128
import ./instruction { Array, Instruction, Label, Local, Routine, Variable }
import ./listing { Listing }
import ./outline { Outline }

// Each instruction is a byte for its kind, and then its operand if it has one. A jump's is the
// position that it lands on.
pub type Packed { bytes: List<u8>, variable_count: Size, array_count: Size, outline: Outline }

pub fn Packed.new(listing: Listing) -> Packed {
  var bytes = List<u8>()
  bytes.reserve(2 * listing.instructions.size)

  // The last instruction is the halt or the leave that a listing adds.
  for at, instruction in listing.instructions[..listing.instructions.size - 1] {
    bytes.push(kind_of(instruction))
    operand: Int? = match instruction {
      :push(value) => value
      :load(variable) | :store(variable) => Int(variable)
      :get(array) | :set(array) | :size(array) => Int(array)
      :load_local(local) | :store_local(local) => Int(local)
      :call(routine) => Int(routine)
      else => listing.target(at)
    }

    if operand is some(number) { leb128.put_signed(edit bytes, number) }
  }

  bytes.shrink_to_fit()
  Packed {
    bytes,
    variable_count: listing.variable_count,
    array_count: listing.array_count,
    outline: listing.outline,
  }
}

table kind_of(instruction: Instruction) -> u8 {
  :push(_)          => 0
  :load(_)          => 1
  :store(_)         => 2
  :dup              => 3
  :drop             => 4
  :swap             => 5
  :add              => 6
  :subtract         => 7
  :multiply         => 8
  :divide           => 9
  :remainder        => 10
  :bit_and          => 11
  :bit_or           => 12
  :bit_xor          => 13
  :shift_left       => 14
  :shift_right      => 15
  :equal            => 16
  :not_equal        => 17
  :less             => 18
  :less_or_equal    => 19
  :greater          => 20
  :greater_or_equal => 21
  :get(_)           => 22
  :set(_)           => 23
  :size(_)          => 24
  :jump(_)          => 25
  :jump_if(_)       => 26
  :jump_unless(_)   => 27
  :halt             => 28
  :load_local(_)    => 29
  :store_local(_)   => 30
  :leave            => 31
  :call(_)          => 32
}

// One instruction of each kind, in that order.
const kinds: [Instruction] = [
  :push(0),
  :load(Variable(0)),
  :store(Variable(0)),
  :dup,
  :drop,
  :swap,
  :add,
  :subtract,
  :multiply,
  :divide,
  :remainder,
  :bit_and,
  :bit_or,
  :bit_xor,
  :shift_left,
  :shift_right,
  :equal,
  :not_equal,
  :less,
  :less_or_equal,
  :greater,
  :greater_or_equal,
  :get(Array(0)),
  :set(Array(0)),
  :size(Array(0)),
  :jump(Label(0)),
  :jump_if(Label(0)),
  :jump_unless(Label(0)),
  :halt,
  :load_local(Local(0)),
  :store_local(Local(0)),
  :leave,
  :call(Routine(0)),
]

// The listing has a label for each position, which is placed there.
pub fn Packed.unpack(self) -> Listing {
  var instructions = List<Instruction>(), at = 0
  while at < @bytes.size {
    kind = kinds[@bytes[at]]
    at += 1
    instructions.push(match kind {
      :push(_) => :push(@operand(edit at))
      :load(_) => :load(Variable(@operand(edit at)))
      :store(_) => :store(Variable(@operand(edit at)))
      :get(_) => :get(Array(@operand(edit at)))
      :set(_) => :set(Array(@operand(edit at)))
      :size(_) => :size(Array(@operand(edit at)))
      :jump(_) => :jump(Label(@operand(edit at)))
      :jump_if(_) => :jump_if(Label(@operand(edit at)))
      :jump_unless(_) => :jump_unless(Label(@operand(edit at)))
      :load_local(_) => :load_local(Local(@operand(edit at)))
      :store_local(_) => :store_local(Local(@operand(edit at)))
      :call(_) => :call(Routine(@operand(edit at)))
      else => kind
    })
  }

  places = List<Size?>.filled_by(instructions.size + 1, position => Size(position))
  Listing(instructions, places, @variable_count, @array_count, @outline) catch _ {
    panic("the listing passed its checks before it was packed")
  }
}

fn Packed.operand(self, edit at: Int) -> Int {
  leb128.read_signed(@bytes, edit at) else panic("the operand was packed")
}
