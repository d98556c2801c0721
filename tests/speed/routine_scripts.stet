// Scripts with routines, and others that do the same work without, for routines.stet to time.

import fusevm { Builder, Instruction, Program }

// Scrambles the value on top of the stack.
const scramble: List<Instruction> = [:push(31), :multiply, :push(7), :add, :push(65_535), :bit_and]

// It's on the main script's variables, or on a routine's locals.
pub fn hash_loop(is_in_routine: Bool) -> Program {
  var code = Builder.new()
  if is_in_routine {
    routine = code.routine(0, 1)
    code.emit([:call(routine)])
    code.begin(routine)
  }

  [(load_i, store_i), (load_h, store_h)] = [
    name(edit code, is_in_routine),
    name(edit code, is_in_routine),
  ]
  top = code.label()
  code.emit([:push(0), store_i, :push(0), store_h])
  code.place(top)
  code.emit([load_h] + scramble + [store_h])
  code.emit([load_i, :push(1), :add, store_i, load_i, :push(100_000), :less, :jump_if(top), load_h])
  code.finish()
}

// Returns the load and the store of a new local or variable.
fn name(edit code: Builder, is_local: Bool) -> (Instruction, Instruction) {
  if is_local {
    local = code.local()
    return (:load_local(local), :store_local(local))
  }

  variable = code.variable()
  (:load(variable), :store(variable))
}

pub fn forty_callers() -> Program {
  var code = Builder.new()
  helper = code.routine(1, 1)
  repeat(edit code, 1000, (edit body) => {
    for _ in 0..40 { body.emit([:call(helper)]) }
  })

  code.begin(helper)
  code.emit(scramble)
  code.finish()
}

// The helper tests a number to find the way back.
pub fn forty_jumpers() -> Program {
  var code = Builder.new()
  (caller, helper) = (code.variable(), code.label())
  returns = List.filled_by(40, _ => code.label())
  repeat(edit code, 1000, (edit body) => {
    for number, back in returns {
      body.emit([:push(number), :store(caller), :jump(helper)])
      body.place(back)
    }
  })

  code.emit([:halt])
  code.place(helper)
  code.emit(scramble)
  for number, back in returns {
    code.emit([:load(caller), :push(number), :equal, :jump_if(back)])
  }

  code.finish()
}

// A routine calls a helper over and over, which may call itself. The program also has this many
// variables, constants and idle routines. The caller has as many locals and waiting values, and the
// helper a stack as tall in code that it jumps over.
pub fn many_calls(is_recursive: Bool, ballast: Size) -> Program {
  var code = Builder.new()
  (caller, helper, done) = (code.routine(0, 0), code.routine(2, 1), code.label())
  code.emit([:call(caller)])

  code.begin(caller)
  for n in 0..ballast { code.emit([:push(n), :store_local(code.local()), :push(n)]) }
  repeat(edit code, 200_000, (edit body) => body.emit([:push(Int(is_recursive)), :call(helper)]))
  code.emit([:halt])

  code.begin(helper)
  (last, again) = (code.label(), code.local())
  code.emit([:store_local(again), :load_local(again), :jump_unless(last), :push(0), :call(helper)])
  code.place(last)
  code.emit(scramble + [Instruction.push(1), :jump_if(done)])
  for _ in 0..ballast { code.emit([:dup]) }
  code.emit([:halt])
  code.place(done)

  for n in 0..ballast {
    code.begin(code.routine(0, 0))
    code.emit([:push(n), :store(code.variable())])
  }

  code.finish()
}

// Pushes a value, and makes a loop whose body works on it.
fn repeat(edit code: Builder, passes: Size, body: fn(edit Builder) fails fusevm.BuildError) {
  (i, top) = (code.local(), code.label())
  code.emit([:push(1)])
  code.place(top)
  body(edit code)
  code.emit([:load_local(i), :push(1), :add, :store_local(i)])
  code.emit([:load_local(i), :push(passes), :less, :jump_if(top)])
}
