import fusevm { Fused, Trial }
import ../bench/compiler { compile }

test is_seldom {
  0, 100           => true
  5, 100           => true
  5, 99            => false
  6, 100           => false
  99, 100          => false
  1, 1 << 56       => true
  1 << 56, 1 << 56 => false
}

test is_toss_up {
  32, 99           => false
  33, 99           => true
  66, 99           => true
  67, 99           => false
  1 << 56, 1 << 56 => false
}

// The trial runs the statements once for each n from 0 to 299.
fn tried_and_fused(statements: Str) -> Fused {
  script = compile(statements)
  program = script.build()
  var trial = Trial.new(program)
  for n in 0..300 {
    var memory = program.new_memory()
    memory.variable(script.variable("n")) = n
    _ = trial.run(edit memory)
  }

  trial.fuse()
}

// For each jump on a constant, says whether it's marked as a branch.
fn branches(statements: Str) -> List<Bool> {
  steps = tried_and_fused(statements).program.executable.code.steps
  steps
    .filter(step => step.opcode == :jk or step.opcode.name.starts_with("whenk"))
    .map(step => step.is_branch())
}

test "an if has a branch just if it was entered at most 1 time in 20" {
  entries = each(1, 15, 16, 150, 299, 300)
  expect branches("if n < {entries} \{ s = s * 3 / 7 \}") == [entries <= 15]
}

test "an if that was never entered ends its site with an ordinary jump" {
  fused = tried_and_fused(`if n < 0 { s = s * 3 / 7 }`)
  expect fused.sites.map(site => (site.start, site.end)) == [(0, 4)]
  expect fused.program.executable.code.steps[0].opcode == :jk
}

test "a condition of a rare if has a branch unless it's a toss-up" {
  (passes, is_branch) = each((99, true), (100, false), (200, false), (201, true))
  expect branches("if n < {passes} and n < 15 \{ s = s + 1 \}") == [is_branch, true]
  expect branches("if n < {passes} and n < 16 \{ s = s + 1 \}") == [false, false]
}

test "the runs that were stopped before an if's site count too" {
  expect branches(`if n < 250 and n < 15 { s = s * 3 / 7 }`) == [false, true]
  expect branches(`if n < 250 and n < 16 { s = s * 3 / 7 }`) == [false, false]
}

test "nested ifs count as one only if they end at the same place" {
  expect branches(`if n < 10 { if n < 2 { s = s * 3 / 7 } t = 1 }`) == [false, false]
  expect branches(`if n < 10 { t = 1 if n < 2 { s = s * 3 / 7 } }`) == [false, true]
}

test "a toss-up inside a rare if has no branch" {
  expect branches(`if n < 10 { if n < 5 { s = s * 3 / 7 } }`) == [false, false]
}

test "a loop just after an if doesn't make it look rare" {
  expect branches(`if n < 15 { s = s * 3 / 7 } while i < n { i = i + 1 }`) == [true]
  expect branches(`if n < 16 { s = s * 3 / 7 } while i < n { i = i + 1 }`) == [false]
}
