// Finds the opcodes whose patterns fit a run of steps. It tries them all at once, a bit for each.

import ./opcode { Opcode }
import ./step { Step, max_steps }

// Stands for one step in an opcode's pattern.
pub data Word { opcodes: List<Opcode>, needs_link: Bool }

pub fn pattern(opcode: Opcode) -> List<Word> {
  var words = List<Word>(), needs_link = false
  for name in opcode.name.split('_') {
    if name != "then" { words.push(Word { opcodes: singles_for(name), needs_link }) }
    needs_link = name != "then"
  }

  words
}

table singles_for(name: Str) -> List<Opcode> {
  "add"   => [:add, :inc, :acc]
  "when"  => [:jeq, :jne, :jlt, :jle, :jgt, :jge]
  "whenk" => [:jk]
  else    => [Opcode.from_name(name) else panic("each word of a pattern is a single step")]
}

const set_size = (Opcode.all.size + 63) / 64

type Opcodes = [u64; set_size]

fn Word.fits(self, opcode: Opcode, is_linked: Bool) -> Bool {
  @opcodes.has(opcode) and (is_linked or not @needs_link)
}

const single_count = Opcode.all.count(opcode => pattern(opcode).size == 1)

fn index_of(depth: Size, single: Opcode, is_linked: Bool) -> Size {
  (depth * single_count + Int(single)) * 2 + Int(is_linked)
}

data Tables {
  // By index_of, the opcodes that can have such a step at that depth.
  fitting: List<Opcodes>,
  // For each depth, the opcodes whose last step is there.
  ending: List<Opcodes>,
}

const tables = make_tables()

fn make_tables() -> Tables {
  var fitting = List<Opcodes>.filled((max_steps + 1) * single_count * 2, [0; set_size])
  var ending = List<Opcodes>.filled(max_steps, [0; set_size])
  for index, opcode in Opcode.all {
    words = pattern(opcode)
    bit = u64(1) << (index % 64)
    ending[words.size - 1][index / 64] |= bit
    for depth, word in words {
      for single in Opcode.all[..single_count] {
        for is_linked in [false, true] {
          if word.fits(single, is_linked) {
            fitting[index_of(depth, single, is_linked)][index / 64] |= bit
          }
        }
      }
    }
  }

  Tables { fitting, ending }
}

// The opcodes whose patterns begin with the steps that it's been given.
pub type Matcher { pub readonly depth: Size = 0, alive: Opcodes = [u64.max_value(); set_size] }

pub fn Matcher.new() -> Matcher {
  claim result.depth == 0 and every opcode: Opcode { result.is_alive(opcode) }

  Matcher {}
}

// Returns false if no pattern goes on with this step.
pub inline fn Matcher.advance(edit self, step: Step) -> Bool {
  claim @depth == old @depth + 1
  claim every opcode: Opcode {
    @is_alive(opcode) == ((old self).is_alive(opcode) and allows(opcode, old @depth, step))
  }

  claim result or every opcode: Opcode { not @is_alive(opcode) }

  fitting = tables.fitting[index_of(@depth, step.opcode, step.is_linked)]
  var any_alive = u64(0)
  for k in 0..set_size {
    @alive[k] &= fitting[k]
    any_alive |= @alive[k]
  }

  @depth += 1
  any_alive != 0
}

// Returns the opcode that does just the steps so far.
pub inline fn Matcher.opcode(self) -> Opcode? {
  claim if result is some(found) {
    @can_end(found)
  } else {
    every opcode: Opcode { not @can_end(opcode) }
  }

  ending = tables.ending[@depth - 1]
  for k in 0..set_size {
    bits = @alive[k] & ending[k]
    if bits != 0 { return Opcode.all[k * 64 + bits.trailing_zeros()] }
  }

  none
}

pub spec fn Matcher.is_alive(self, opcode: Opcode) -> Bool { has(@alive, opcode) }

pub spec fn Matcher.can_end(self, opcode: Opcode) -> Bool {
  @is_alive(opcode) and has_size(opcode, @depth)
}

// The opcode's pattern has a word at this depth, and the step fits it.
pub spec fn allows(opcode: Opcode, depth: Int, step: Step) -> Bool {
  opaque

  index = (depth * single_count + Int(step.opcode)) * 2 + Int(step.is_linked)
  0 <= index < tables.fitting.size and has(tables.fitting[index], opcode)
}

// The opcode's pattern has just this many words.
pub spec fn has_size(opcode: Opcode, size: Int) -> Bool {
  opaque

  1 <= size <= tables.ending.size and has(tables.ending[size - 1], opcode)
}

spec fn has(opcodes: Opcodes, opcode: Opcode) -> Bool {
  has_bit(opcodes[Int(opcode) / 64], Int(opcode) % 64)
}
