// Makes random scripts out of short phrases, whose jumps land anywhere, and states to run them on.

import fusevm { Array, Instruction, Label, Variable }
import random { Rng }
import ./model { Script, State }

// With so few of each, a script's instructions often name the same one.
const variable_count = 3
const array_count = 2

// Scripts are strung together from these, so that long common sequences come up. A letter stands
// for any instruction of a kind, which random_instruction chooses.
const phrases = [
  "v", "v", "v", "vv", "s", "d", "a", "a", "c", "g", "p", "n", "b", "j", "+", "*", "as", "cb", "gb",
  "+g", "g+", "*+", "*v+", "*+s", "gcb", "gvcb", "vv+s", "+sj", "+svvcb", "vv+svvcb",
]

pub fn random_script(edit rng: Rng, phrase_count: Size) -> Script {
  var chosen = List<Str>()
  for _ in 0..phrase_count {
    chosen.push(if rng.below(60) == 0 { "h" } else { phrases[rng.below(phrases.size)] })
  }

  script_of(edit rng, chosen)
}

// Makes a script whose jumps land anywhere that the stack's height allows, even inside a phrase.
pub fn script_of(edit rng: Rng, chosen: [Str]) -> Script {
  var instructions = List<Instruction>(), heights: List<Int> = [0], label_heights = List<Int>()
  for phrase in chosen {
    while heights[instructions.size] < values_needed(phrase) {
      heights.push(heights[instructions.size] + 1)
      instructions.push(random_source(edit rng))
    }

    for letter in phrase.bytes {
      wanted = random_instruction(edit rng, letter, Label(label_heights.size))
      height = heights[instructions.size] - wanted.pops + wanted.pushes
      heights.push(height)
      instructions.push(wanted)
      if letter is 'b' | 'j' { label_heights.push(height) }
    }
  }

  positions = List.filled_by(heights.size, at => Size(at))
  var places = List<Size>()
  for height in label_heights {
    places.push(pick(edit rng, positions.filter(at => heights[at] == height)))
  }

  Script { instructions, places }
}

// The height that the stack must have before a phrase.
fn values_needed(phrase: Str) -> Int {
  var needed = 0
  for letter in reverse phrase.bytes {
    needed = match letter {
      'v' | 'n' => max(needed - 1, 0)
      's' | 'b' => needed + 1
      'a' | '+' | '*' | 'c' | 'd' => max(needed + 1, 2)
      'g' => max(needed, 1)
      'p' => needed + 2
      else => needed
    }
  }

  needed
}

pub fn random_instruction(edit rng: Rng, letter: u8, label: Label) -> Instruction {
  array = Array(rng.below(array_count))
  choices: List<Instruction> = match letter {
    'v' => [random_source(edit rng)]
    's' => [:store(Variable(rng.below(variable_count)))]
    'd' => [:dup, :drop, :swap]
    'a' => [
      :add,
      :subtract,
      :multiply,
      :divide,
      :remainder,
      :bit_and,
      :bit_or,
      :bit_xor,
      :shift_left,
      :shift_right,
    ]
    '+' => [:add]
    '*' => [:multiply]
    'c' => [:equal, :not_equal, :less, :less_or_equal, :greater, :greater_or_equal]
    'g' => [:get(array)]
    'p' => [:set(array)]
    'n' => [:size(array)]
    'b' => [:jump_if(label), :jump_unless(label)]
    'j' => [:jump(label)]
    'h' => [:halt]
    else => panic("a phrase has an unknown letter")
  }

  pick(edit rng, choices)
}

pub fn random_source(edit rng: Rng) -> Instruction {
  match rng.below(10) {
    0 => :size(Array(rng.below(array_count)))
    1..=3 => :push(number(edit rng, rarely))
    else => :load(Variable(rng.below(variable_count)))
  }
}

// Most numbers are small enough to be an index, so that most runs get somewhere before they fail.
const rarely = 0.1

pub fn number(edit rng: Rng, extreme: F64) -> Int {
  if not rng.chance(extreme) { return rng.below(4) }
  wide_number(edit rng)
}

// One of the extremes, or a number of any size and sign, which is often beside a power of two.
pub fn wide_number(edit rng: Rng) -> Int {
  match rng.below(4) {
    0 => Int.wrap(rng.next()) >> rng.below(64)
    1 => (pick(edit rng, [1, -1]) <<% rng.below(64)) +% rng.between(-1, 1)
    else => pick(edit rng, [-1, -2, 63, 64, 1 << 32, 1 << 62, Int.max_value(), Int.min_value()])
  }
}

fn numbers(edit rng: Rng, count: Size, extreme: F64) -> List<Int> {
  List.filled_by(count, _ => number(edit rng, extreme))
}

pub fn pick<T: Copy>(edit rng: Rng, choices: [T]) -> T { choices[rng.below(choices.size)] }

pub fn random_state(edit rng: Rng, extreme: F64 = rarely) -> State {
  State {
    variables: numbers(edit rng, variable_count, extreme),
    arrays: [numbers(edit rng, 12, extreme), numbers(edit rng, rng.below(8), extreme)],
  }
}

pub fn random_states(edit rng: Rng, count: Size) -> List<State> {
  List.filled_by(count, _ => random_state(edit rng))
}
