// The scripts of the host's load, in the language of compiler.stet.

import random { Rng }

// Each loop script reads the variables n and rounds and the arrays xs and ys, and works in out.
// The arrays have `items` numbers below `limit`. Its trial has one round, with n set to trial_n.
pub table Loop   | n: Size | rounds: Size | trial_n: Size | items: Size | limit: Size {
  insertion_sort | 8000    | 1            | 800           | 8000        | 1_000_000
  bubble_sort    | 5000    | 1            | 500           | 5000        | 1_000_000
  heap_sort      | 50_000  | 7            | 5000          | 50_000      | 1_000_000
  sieve          | 100_000 | 60           | 60_000        | 100_000     | 1
  matrix_product | 230     | 1            | 50            | 52_900      | 1000
  edit_distance  | 2400    | 1            | 240           | 2401        | 4
  checksum       | 100_000 | 130          | 100_000       | 100_000     | 256
  hash           | 100_000 | 90           | 100_000       | 100_000     | 256
  histogram      | 100_000 | 140          | 100_000       | 100_000     | 1_000_000
  binary_search  | 100_000 | 8            | 10_000        | 100_000     | 1_000_000
}

const files = embed "loops/"

pub fn Loop.source(self) -> Text {
  (_, bytes) =
    files.first_where(((name, _)) => name == "{@name}.txt") else panic("each loop has a file")
  bytes.utf8_lossy()
}

// Adds up the prices of the items in `codes`. Each of the codes 1 to 20 has a rule for 10% off.
pub fn discount() -> Text {
  var source = "i = 0 while i < size codes \{ s = 1000000\n"
  for code in 1..=20 { source.add("if codes[i] == {code} \{ s = s * 90 / 100 \}\n") }
  source + "total = total + s i = i + 1 \} return total"
}

// A record is an array named f, of numbers below field_limit.
pub const field_count = 20
pub const field_limit = 100

pub fn scoring(edit rng: Rng, rule_count: Size) -> Text {
  var source = "score = 0\n"
  for _ in 0..rule_count { source.add(rule(edit rng)) }
  source + "return score"
}

fn rule(edit rng: Rng) -> Text {
  condition = match rng.below(10) {
    0 | 1 => field_test(edit rng)
    2 => "{field(edit rng)} + {field(edit rng)} > {rng.below(2 * field_limit)}"
    3 => "{field_test(edit rng)} & {field_test(edit rng)}"
    4 => "{field_test(edit rng)} and {field(edit rng)} < {field(edit rng)}"
    else => "{field_test(edit rng)} and {field_test(edit rng)}"
  }

  change = match rng.below(4) {
    0 => "+ {field(edit rng)} * {2 + rng.below(8)}"
    1 => "- {1 + rng.below(50)}"
    else => "+ {1 + rng.below(50)}"
  }

  "if {condition} \{ score = score {change} \}\n"
}

fn field(edit rng: Rng) -> Text { "f[{rng.below(field_count)}]" }

fn field_test(edit rng: Rng) -> Text {
  "{field(edit rng)} {one_of(edit rng, ["<", "<=", ">", ">="])} {10 + rng.below(80)}"
}

// A script of assignments, rules and short loops on a record. Each statement is about 12
// instructions, and keeps its numbers small, so that no run overflows.
pub fn mixed(edit rng: Rng, statement_count: Size) -> Text {
  var source = "score = 0\n"
  for _ in 0..statement_count {
    source.add(match rng.below(10) {
      0..=2 => rule(edit rng)
      3 => "if {comparison(edit rng)} \{ {assignment(edit rng)} \}\n"
      4 => {
        (yes, no) = (assignment(edit rng), assignment(edit rng))
        "if {comparison(edit rng)} \{ {yes} \} else \{ {no} \}\n"
      }
      5 => {
        total = variable(edit rng)
        body = "{total} = ({total} + f[i] * {operand(edit rng)}) % 1009"
        "i = 0 while i < {2 + rng.below(10)} \{ {body} i = i + 1 \}\n"
      }
      else => assignment(edit rng)
    })
  }

  source + "return score + v0"
}

fn assignment(edit rng: Rng) -> Text {
  (target, a, b) = (variable(edit rng), operand(edit rng), operand(edit rng))
  operator = one_of(edit rng, ["+", "+", "-", "*", "^", "|"])
  match rng.below(5) {
    0 => "{target} = {a}\n"
    1 => "{target} = ({a} {operator} {b}) & 1023\n"
    2 => "{field(edit rng)} = ({a} {operator} {b}) % 100\n"
    3 => "{target} = ({a} + {b}) / 2\n"
    else => "{target} = ({a} {operator} {b} + {operand(edit rng)}) % {100 + rng.below(900)}\n"
  }
}

fn comparison(edit rng: Rng) -> Text {
  "{operand(edit rng)} {one_of(edit rng, ["<", "<=", ">", ">=", "==", "!="])} {operand(edit rng)}"
}

fn operand(edit rng: Rng) -> Text {
  match rng.below(4) {
    0 => "{rng.below(100)}"
    1 => field(edit rng)
    else => variable(edit rng)
  }
}

fn variable(edit rng: Rng) -> Text { "v{rng.below(12)}" }

fn one_of(edit rng: Rng, choices: [Str]) -> Text { choices[rng.below(choices.size)] }
