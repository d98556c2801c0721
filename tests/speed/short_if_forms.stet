// Writes a script for each short `if` in the catalog, in the language of bench/compiler.stet.

import ../../core/opcode { Opcode }
import ../../bench/compiler { Script, compile }

// A short `if`, whose condition number k holds just if the variable ck is 1.
pub data Form { opcode: Opcode, statement: Text, condition_count: Size }

// Each has this many extra conditions before its opcode's, which its site mostly has to leave out.
pub fn forms(extra_conditions: Size = 0) -> List<Form> {
  opcodes = Opcode.all.filter(opcode => opcode.name.contains("when"))
  opcodes.map(opcode => form_of(opcode, extra_conditions))
}

// Each chain of steps in the name is a condition or an assignment. The body works on the variable
// that it stores, so that each copy of it has to wait for the one before.
fn form_of(opcode: Opcode, extra_conditions: Size) -> Form {
  name = "whenk_then_".repeat(extra_conditions) + opcode.name
  condition_count = name.count("when")
  var statement = "", conditions = 0
  for chain in name.split_text("_then_") {
    is_body = conditions == condition_count
    var value: Text = if is_body { "s" } else { "c{conditions}" }
    for word in chain.split('_') { value = expression(word, value) }
    if chain.contains("when") {
      statement.add("if {value} \{ ")
      conditions += 1
    } else {
      statement.add("{if is_body { "s" } else { "t" }} = {value} ")
    }
  }

  Form { opcode, statement: statement + "\} ".repeat(condition_count), condition_count }
}

// Each turns 0 into 0, apart from inc, and those that a condition can have turn 1 into 1.
fn expression(word: Str, x: Str) -> Text {
  match word {
    "move" | "whenk" => x
    "when" => "({x} > zero)"
    "cmpk" => "({x} > 0)"
    "get" => "bits[{x}]"
    "inc" => "({x} + 1)"
    "acc" => "(s + {x})"
    "add" => "({x} + zero)"
    "sub" => "({x} - zero)"
    "rsub" => "(s - {x})"
    "mul" => "({x} * 3)"
    "divk" => "({x} / 7)"
    "remk" => "({x} % 7)"
    "band" => "({x} & one)"
    "bor" => "({x} | zero)"
    else => panic("a short if has a new kind of step, {word}")
  }
}

// The script makes a pass over some copies of the statement for each item of the array `depths`,
// which says how many of the conditions hold. The array `bits` needs two items, which start at 0.
pub fn Form.script(self, copies: Size) -> Script {
  var pass = ""
  for k in 0..@condition_count { pass.add("c{k} = depths[i] > {k} ") }
  pass.add(@statement.repeat(copies))
  compile("one = 1 bits[1] = 1 i = 0 while i < size depths \{ {pass} i = i + 1 \}")
}
