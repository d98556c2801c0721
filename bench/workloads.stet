// Programs to time, each with the memory that it starts on.

import fusevm { Builder, Memory, Program }
import random

pub data Workload { program: Program, memory: Memory }

fn random_numbers(count: Size) -> List<Int> {
  var rng = random.new(1)
  List.filled_by(count, _ => rng.below(1000))
}

// Adds up the steps that each number up to the limit takes to reach 1.
pub fn collatz(limit: Size) -> Workload {
  var code = Builder.new()
  (start, n, steps) = (code.variable(), code.variable(), code.variable())
  (outer, inner, odd, next) = (code.label(), code.label(), code.label(), code.label())

  code.emit([:push(1), :store(start)])
  code.place(outer)
  code.emit([:load(start), :store(n)])
  code.place(inner)
  code.emit([:load(n), :push(1), :equal, :jump_if(next)])
  code.emit([:load(steps), :push(1), :add, :store(steps)])
  code.emit([:load(n), :push(1), :bit_and, :jump_if(odd)])
  code.emit([:load(n), :push(1), :shift_right, :store(n), :jump(inner)])
  code.place(odd)
  code.emit([:load(n), :push(3), :multiply, :push(1), :add, :store(n), :jump(inner)])
  code.place(next)
  code.emit([:load(start), :push(1), :add, :store(start)])
  code.emit([:load(start), :push(limit), :less_or_equal, :jump_if(outer), :load(steps)])

  program = code.finish()
  Workload { memory: program.new_memory(), program }
}

pub fn insertion_sort(count: Size) -> Workload {
  var code = Builder.new()
  (items, i, j, item) = (code.array(), code.variable(), code.variable(), code.variable())
  (outer, inner, insert) = (code.label(), code.label(), code.label())

  code.place(outer)
  code.emit([:load(i), :get(items), :store(item), :load(i), :push(-1), :add, :store(j)])
  code.place(inner)
  code.emit([:load(j), :push(0), :less, :jump_if(insert)])
  code.emit([:load(j), :get(items), :load(item), :greater, :jump_unless(insert)])
  code.emit([:load(j), :push(1), :add, :load(j), :get(items), :set(items)])
  code.emit([:load(j), :push(-1), :add, :store(j), :jump(inner)])
  code.place(insert)
  code.emit([:load(j), :push(1), :add, :load(item), :set(items)])
  code.emit([:load(i), :push(1), :add, :store(i), :load(i), :size(items), :less, :jump_if(outer)])

  program = code.finish()
  var memory = program.new_memory()
  memory.array(items) = random_numbers(count)
  Workload { program, memory }
}

pub fn square_matrix(side: Size) -> Workload {
  var code = Builder.new()
  (matrix, square) = (code.array(), code.array())
  (i, j, k) = (code.variable(), code.variable(), code.variable())
  (row, column, term) = (code.label(), code.label(), code.label())

  code.place(row)
  code.emit([:push(0), :store(j)])
  code.place(column)

  // The index and the sum so far stay on the stack during the inner loop.
  code.emit([:push(0), :store(k), :load(i), :push(side), :multiply, :load(j), :add, :push(0)])
  code.place(term)
  code.emit([:load(i), :push(side), :multiply, :load(k), :add, :get(matrix)])
  code.emit([:load(k), :push(side), :multiply, :load(j), :add, :get(matrix), :multiply, :add])
  code.emit([:load(k), :push(1), :add, :store(k), :load(k), :push(side), :less, :jump_if(term)])
  code.emit([:set(square)])
  code.emit([:load(j), :push(1), :add, :store(j), :load(j), :push(side), :less, :jump_if(column)])
  code.emit([:load(i), :push(1), :add, :store(i), :load(i), :push(side), :less, :jump_if(row)])

  program = code.finish()
  var memory = program.new_memory()
  memory.array(matrix) = random_numbers(side * side)
  memory.array(square) = List.filled(side * side, 0)
  Workload { program, memory }
}

// Works out the Fibonacci number of its one variable, by plain recursion.
pub fn fibonacci(of: Int) -> Workload {
  var code = Builder.new()
  (x, fib, more) = (code.variable(), code.routine(1, 1), code.label())
  code.emit([:load(x), :call(fib)])

  code.begin(fib)
  n = code.local()
  code.emit([:store_local(n), :load_local(n), :push(2), :less, :jump_unless(more)])
  code.emit([:load_local(n), :leave])
  code.place(more)
  code.emit([:load_local(n), :push(1), :subtract, :call(fib)])
  code.emit([:load_local(n), :push(2), :subtract, :call(fib), :add])

  program = code.finish()
  var memory = program.new_memory()
  memory.variable(x) = of
  Workload { program, memory }
}

// A long program with no loop, for timing the work that's done before a run. Each round is ten
// instructions, with its own constant and its own label.
pub fn long_program(rounds: Size) -> Workload {
  var code = Builder.new()
  total = code.variable()
  for round in 0..rounds {
    next = code.label()
    code.emit([:load(total), :push(round), :add, :store(total)])
    code.emit([:load(total), :push(1 << 20), :less, :jump_if(next), :push(0), :store(total)])
    code.place(next)
  }

  program = code.finish()
  Workload { memory: program.new_memory(), program }
}
