// README.md's `h = (h * 31 + xs[i]) % m`.

import fusevm { Array, Fault, Fused, Instruction, Variable }
import ./support/model { Script, State }
import ./support/runner

const h = Variable(0)
const i = Variable(1)
const m = Variable(2)
const xs = Array(0)

fn state_of(h_value: Int, m_value: Int) -> State {
  State { variables: [h_value, 0, m_value], arrays: [[10], []] }
}

fn fused_with(modulus: Instruction) -> Fused {
  var instructions: List<Instruction> = [:load(h), :push(31), :multiply, :load(i), :get(xs), :add]
  instructions.extend([modulus, :remainder, :store(h)])
  runner.try_out(Script { instructions, places: [] }, [state_of(5, 100)], 0).fuse()
}

test "the hash is one site if m is a variable or a size" {
  fused = fused_with(each(:load(m), :size(xs)))
  expect fused.sites.map(site => (site.start, site.end)) == [(0, 9)]
  expect (fused.saved, fused.dispatches) == (8, 10)
}

test "the fused hash keeps its sign, and fails at its remainder if m is 0" {
  program = fused_with(:load(m)).program
  expect runner.run(program, state_of(5, 100), 0).state == state_of(65, 100)
  expect runner.run(program, state_of(-5, 100), 0).state == state_of(-45, 100)

  outcome = runner.run(program, state_of(5, 0), 0)
  expect outcome.ending == :failed(Fault { at: 7, reason: :division_by_zero, operands: [165, 0] })
  expect outcome.state == state_of(5, 0)
}
