// README.md's examples of what the catalog covers.

import fusevm { Trial }
import ../bench/compiler { compile }

// Each ? is one of the example's letters that stand for a source.
const examples = [
  "v = xs[? * ? + ?]",
  "h = (? * 31 + xs[?]) % ?",
  "if xs[?] > xs[? + 1] \{ \}",
  "if xs[3] > 50 and xs[7] < 20 \{ score = score + 5 \}",
]

// A step can depend on a constant's value, as a division by 1 or by 2 does.
const sources = ["n", "size ys", "0", "1", "2"]

test "each example is one site, whichever sources it has" {
  parts = each(examples).split('?').list()
  var statement = "{parts[0]}"
  for part in parts[1..] { statement.add("{each(sources)}{part}") }

  script = compile(statement)
  program = script.build()
  var trial = Trial.new(program), memory = program.new_memory()
  memory.array(script.array("xs")) = [0, 0, 0, 60, 0, 0, 0, 0]
  if script.variables.get("n") is some(n) { memory.variable(n) = 2 }
  if script.arrays.get("ys") is some(ys) { memory.array(ys) = [0, 0] }

  // A remainder by 0 fails, and is still one site.
  _ = trial.run(edit memory) catch _ { [] }

  // The last instruction is the halt.
  expect trial.fuse().sites.map(site => (site.start, site.end)) == [(0, trial.counts.size - 1)]
}
