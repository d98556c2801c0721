import fusevm { Fault, Trial }

test "runs that fail at the start of a long script count only what they reached" {
  set_time_limit(120s)
  program = division(250_000)
  var trial = Trial.new(program), memory = program.new_memory()
  for _ in 0..10_000 {
    expect trial.run(edit memory) fails Fault { at: 2, reason: :division_by_zero, .. }
  }

  expect trial.counts[..3] == [10_000, 10_000, 10_000] and trial.counts[3..].all(runs => runs == 0)
  expect trial.dispatches() == 30_000
}

test "runs that loop and halt at the start of a long script count only what they reached" {
  set_time_limit(120s)
  program = countdown(250_000)
  var trial = Trial.new(program), memory = program.new_memory()
  for _ in 0..1000 {
    memory.variable(x) = 8000
    expect trial.run(edit memory) == []
  }

  expect trial.counts[..6].all(runs => runs == 8_000_000) and trial.counts[6] == 1000
  expect trial.counts[7..].all(runs => runs == 0)
}

test "a run ends as it's meant to, and reaches the idle code just if its ending says so" {
  (place, ending, passes) = (each(Place.all), each(Ending.all), each(1, 5))
  var reached = List<Int>()
  for program in [script(place, 0, 0), script(place, 3, 2)] {
    var trial = Trial.new(program), memory = program.new_memory()
    max_jumps = prepare(edit memory, passes, ending)
    match ending {
      :wakes | :halts => expect trial.run(edit memory, max_jumps) == []
      :divides_by_zero => expect trial.run(edit memory, max_jumps) fails Fault {
        reason: :division_by_zero,
        ..,
      }
      :runs_out_of_jumps => expect trial.run(edit memory, max_jumps) fails Fault {
        reason: :too_many_jumps,
        ..,
      }
    }

    reached.push(trial.dispatches())
  }

  expect reached[1] - reached[0] == if ending.reaches(place) { 30 } else { 0 }
}
