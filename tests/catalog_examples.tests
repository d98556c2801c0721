// README.md's examples of what the catalog covers.

import fusevm { Array, Fault, Fused, Instruction, Trial, Variable }
import ../bench/compiler { compile }
import ./support/model { Script, State }
import ./support/runner

// Each ? is one of the example's letters that stand for a source.
const examples = [
  "v = xs[? * ? + ?]",
  "h = (? * 31 + xs[?]) % ?",
  "if xs[?] > xs[? + 1] \{ \}",
  "if xs[3] > 50 and xs[7] < 20 \{ score = score + 5 \}",
]

// A step can depend on a constant's value, as a division by 1 or by 2 does.
const sources = ["n", "size ys", "0", "1", "2"]

test "each example is one site, whichever sources it has" {
  parts = each(examples).split('?').list()
  var statement = "{parts[0]}"
  for part in parts[1..] { statement.add("{each(sources)}{part}") }

  script = compile(statement)
  program = script.build()
  var trial = Trial.new(program), memory = program.new_memory()
  memory.array(script.array("xs")) = [0, 0, 0, 60, 0, 0, 0, 0]
  if script.variables.get("n") is some(n) { memory.variable(n) = 2 }
  if script.arrays.get("ys") is some(ys) { memory.array(ys) = [0, 0] }

  // A remainder by 0 fails, and is still one site.
  _ = trial.run(edit memory) catch _ { [] }

  // The last instruction is the halt.
  expect trial.fuse().sites.map(site => (site.start, site.end)) == [(0, trial.counts.size - 1)]
}

// The rest is about the hash, `h = (h * 31 + xs[i]) % m`.
const h = Variable(0)
const i = Variable(1)
const m = Variable(2)
const xs = Array(0)
const arrays: List<List<Int>> = [[10], []]

fn fused_hash(modulus: Instruction) -> Fused {
  var instructions: List<Instruction> = [:load(h), :push(31), :multiply, :load(i), :get(xs), :add]
  instructions.extend([modulus, :remainder, :store(h)])
  state = State { variables: [5, 0, 100], arrays }
  runner.try_out(Script { instructions, places: [] }, [state], 0).fuse()
}

test "the hash is one site if m is a variable or a size" {
  fused = fused_hash(each(:load(m), :size(xs)))
  expect fused.sites.map(site => (site.start, site.end)) == [(0, 9)]
  expect (fused.saved, fused.dispatches) == (8, 10)
}

test "the fused hash keeps its sign" {
  (before, after) = each((5, 65), (-5, -45))
  outcome =
    runner.run(fused_hash(:load(m)).program, State { variables: [before, 0, 100], arrays }, 0)
  expect outcome.state == State { variables: [after, 0, 100], arrays }
}

test "the fused hash fails at its remainder if m is 0" {
  state = State { variables: [5, 0, 0], arrays }
  outcome = runner.run(fused_hash(:load(m)).program, state, 0)
  expect outcome.ending == :failed(Fault { at: 7, reason: :division_by_zero, operands: [165, 0] })
  expect outcome.state == state
}
