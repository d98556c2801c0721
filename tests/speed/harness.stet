// What the checks share: how they fail, make their programs and compare two times.

import fusevm { Builder, Fault, Memory, Program, Trial }

pub data TooSlow { what: Text }
pub data WrongAnswer { stack: List<Int> }

// The builder has handed out this many of each name, so that a script can have them as constants.
pub fn builder_with_names(variables: Size, arrays: Size = 0, labels: Size = 0) -> Builder {
  var code = Builder.new()
  for _ in 0..variables { _ = code.variable() }
  for _ in 0..arrays { _ = code.array() }
  for _ in 0..labels { _ = code.label() }
  code
}

pub fn fused_for(program: Program, edit memory: Memory) -> Program {
  var trial = Trial.new(program)
  _ = trial.run(edit memory)
  trial.fuse().program
}

// Whether side 1 takes less than this multiple of side 0's time, in most of a match's rounds.
// The sides take turns, so that a slow spell falls on both. A round is short, so that a busy
// machine only upsets a few, which can't win a match for slow code. If it upsets enough to lose one
// for quick code, there's another match a little later.
pub fn takes_under(multiple: F64, work: fn(Int) fails Fault) -> Bool {
  for _ in 0..40 {
    var wins = 0
    for _ in 0..21 {
      var seconds = [0.0, 0.0]
      for turn, edit time in seconds {
        start = Clock.monotonic()
        work(turn)
        time = (Clock.monotonic() - start).float_seconds()
      }

      wins += Int(seconds[1] < seconds[0] * multiple)
      if wins > 10 { return true }
    }

    _ = Timer.sleep(50ms)
  }

  false
}
