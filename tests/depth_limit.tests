// The limit on what the parts' depths add up to.

import fusevm { BuildError, Builder, Instruction, Mistake, Program, Routine, Trial }
import ./support/runner { result_of }

const limit = 10_000_000
const f = Routine(0)

// Each routine is just a halt, and has a pair of `takes` and `gives`.
fn script(main: [Instruction], routines: [(Int, Int)]) -> Program {
  var code = Builder.new()
  code.emit(main)
  for (takes, gives) in routines {
    code.begin(code.routine(takes, gives))
    code.emit([:halt])
  }

  code.finish()
}

fn each_huge_count() -> Int {
  each(limit + 1, 1 << 32, 1 << 40, 1 << 56, (1 << 56) + 1, Int.max_value())
}

test "a routine's arguments count toward its depth, even if nothing calls it" {
  expect script([], [(limit, 0)]) succeeds
  expect script([], [(each_huge_count(), 0)]) fails BuildError { at: 1, mistake: :stack_too_deep }
}

test "each call's results count toward its caller's depth, even if it never returns" {
  expect result_of(script([:call(f)], [(0, 6_000_000)])) == []
  expect script([:call(f), :call(f)], [(0, 6_000_000)]) fails BuildError {
    at: 0,
    mistake: :stack_too_deep,
  }
}

test "results are refused however many there are, and whatever is beneath them" {
  main: List<Instruction> = [each(:push(1), :call(f))] + List.filled(200, Instruction.call(f))
  expect script(main, [(0, each_huge_count())]) fails BuildError { at: 0, mistake: :stack_too_deep }
}

test "a depth counts even if the stack shrinks again" {
  expect script([:call(f), :dup, :drop, :drop], [(0, limit - 1)]) succeeds
  expect script([:call(f), :dup, :drop, :drop], [(0, limit)]) fails BuildError {
    at: 0,
    mistake: :stack_too_deep,
  }
}

test "the parts' depths add up, and the part that takes the total over is named" {
  expect script([:push(1)], [(limit - 3, 0), (2, 0), (0, 0)]) succeeds

  // The routines start at 2, 4 and 6.
  last = each(0, 1, limit, Int.max_value())
  expect script([:push(1)], [(limit - 3, 0), (3, 0), (last, 0)]) fails BuildError {
    at: 4,
    mistake: :stack_too_deep,
  }

  expect script([:push(1)], [(limit - 3, 0), (2, 0), (max(last, 1), 0)]) fails BuildError {
    at: 6,
    mistake: :stack_too_deep,
  }
}

test "a part's depth is that of its deepest path, and not their sum" {
  var code = Builder.new()
  (many, other) = (code.routine(0, limit), code.label())
  code.emit([:push(0), :jump_if(other), :call(many), :halt])
  code.place(other)
  code.emit([:call(many)])
  code.begin(many)
  code.emit([:halt])
  expect code.finish() succeeds
}

test "a huge count that no path puts on a stack does no harm" {
  huge = each_huge_count()
  var code = Builder.new()
  (never_called, _) = (code.routine(0, huge), code.routine(huge, huge))
  code.emit([:push(7), :halt, :call(never_called), :call(never_called)])
  code.begin(never_called)
  code.emit([:halt])

  program = code.finish()
  expect result_of(program) == [7]
  expect result_of(Trial.new(Trial.new(program).fuse().program).fuse().program) == [7]
}

test "a huge count is refused where it's another mistake too" {
  huge = each_huge_count()
  expect script([:call(f)], [(huge, huge)]) fails BuildError { at: 0, mistake: :stack_underflow }

  var code = Builder.new()
  code.begin(code.routine(0, huge))
  expect code.finish() fails BuildError { at: 1, mistake: :wrong_results }
}

// Returns where a script that may call the routine is refused, and why.
fn refusal(is_called: Bool, takes: Int, gives: Int) -> (Size, Mistake)? {
  _ = script(if is_called { [:call(f)] } else { [] }, [(takes, gives)]) catch error {
    return (error.at, error.mistake)
  }

  none
}

test "any takes and gives are either accepted or refused" (
  is_called: Bool,
  takes: Int,
  gives: Int,
) {
  expected: (Size, Mistake)? = if takes < 0 or gives < 0 {
    (Size(Int(is_called)), :negative_count)
  } else if is_called and takes > 0 {
    (0, :stack_underflow)
  } else if is_called and gives > limit {
    (0, :stack_too_deep)
  } else if takes > limit {
    (1, :stack_too_deep)
  } else {
    none
  }

  expect refusal(is_called, takes, gives) == expected
}

expect "{BuildError { at: 1, mistake: :stack_too_deep }}"
  == "instruction 1: the parts' stacks add up to more than 10,000,000 values"
