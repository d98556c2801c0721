// Each step is proved by itself, and an opcode's name says which steps it does. This reads the
// dispatch loop's source, to see that every arm calls just those, in order.

import ./opcode { Opcode }

const source: [u8] = embed "dispatch.stet"

// Returns each arm's opcode, and the methods that it calls.
fn arms() -> List<(Text, List<Text>)> {
  (_, rest) = source.utf8_lossy().cut_text("match op.step().opcode \{")
  body = rest else panic("the loop matches on the opcode")
  var found = List<(Text, List<Text>)>()
  for arm in body.split(':').list()[1..] {
    (name, chain) = arm.cut_text(" =>")
    calls = (chain else "").split('.').list()[1..].map(call => "{call.cut('(').0}")
    found.push(("{name}", calls))
  }

  found
}

fn calls_for(opcode: Opcode) -> List<Text> {
  if opcode == :halt { return ["stop"] }
  if opcode is :call | :leave { return [opcode.name] }
  if opcode == :drop { return calls_for(:skip) }

  var calls = List<Text>(), has_result = false
  for word in opcode.name.split('_') {
    if word != "then" or has_result { calls.push(word) }
    has_result =
      word is not "then" | "skip" | "swap" | "inc" | "acc" | "set" | "setat" | "when" | "whenk"
  }

  ends_in_jump = Opcode.from_name(calls[calls.size - 1])?.is_jump() else false
  if not ends_in_jump {
    calls.push(if has_result { "end" } else { "go_on" })
  }

  calls
}

test calls_for {
  :get_add                   => ["get", "add", "end"]
  :add_then_jlt              => ["add", "then", "jlt"]
  :get_whenk_then_inc        => ["get", "whenk", "inc", "go_on"]
  :setat_then_add_then_again => ["setat", "add", "then", "again"]
}

test "each arm of the dispatch loop spells out its opcode's name" {
  found = arms()
  expect found.size == Opcode.all.size
  for index, opcode in Opcode.all { expect found[index] == ("{opcode.name}", calls_for(opcode)) }
}
