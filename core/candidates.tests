import random
import ../tests/support/random_phrases { random_script, random_states }
import ../tests/support/runner
import ./instruction { Instruction, Label, Variable }
import ./matching { pattern }
import ./translation { translate }

const x = Variable(0)

// Returns the start, the end and the savings of each candidate.
fn candidates_of(
  instructions: List<Instruction>,
  counts: [Size],
  places: List<Size?> = [],
) -> List<(Size, Size, Int)> {
  listing = Listing(instructions, places, variable_count: 1, array_count: 0)
  found = find_candidates(listing, translate(listing).steps, counts)
  found.map(candidate => (candidate.start, candidate.end, candidate.saved))
}

const triple: List<Instruction> = [:load(x), :push(3), :multiply, :push(1), :add, :store(x)]

test "each step is a candidate with its sources and its store, and so is a chain of them" {
  expect candidates_of(triple, [5, 5, 5, 5, 5, 5, 5]) == [(0, 3, 10), (0, 6, 25), (3, 6, 10)]
}

test "code that never ran has no candidates" {
  expect candidates_of(triple, [0, 0, 0, 0, 0, 0, 0]) == []
}

test "a run that fails partway saves only what it reached" {
  expect candidates_of(triple, [5, 5, 5, 3, 3, 2, 2]) == [(0, 3, 10), (0, 6, 18), (3, 6, 5)]
}

test "a jump may land on a candidate's first instruction, but not inside it" {
  looping = triple + [Instruction.push(0), :jump(Label(0))]
  expect candidates_of(looping, [1, 1, 1, 9, 9, 9, 9, 9, 0], places: [3]) == [(0, 3, 2), (3, 6, 18)]
}

test "a label that no jump names doesn't split a candidate" {
  counts: List<Size> = [5, 5, 5, 5, 5, 5, 5]
  expect candidates_of(triple, counts, places: [3]) == candidates_of(triple, counts)
}

const patterns = Opcode.all.map(opcode => pattern(opcode))

// Compares the steps with every pattern, word by word.
fn has_opcode(steps: [Step]) -> Bool {
  kept = steps.filter(step => step.opcode != :skip)
  patterns.any(
    words => words.size == kept.size and words.size.all_below(index => {
      words[index].opcodes.has(kept[index].opcode)
        and (kept[index].is_linked or not words[index].needs_link)
    })
  )
}

// Tries every start and every end, even those that part a step from its skips.
fn fewest_dispatches(steps: [Step], landings: [Size], counts: [Size]) -> Int {
  var fewest_from = List.filled(counts.size + 1, 0)
  for start in reverse 0..counts.size {
    var rest = fewest_from[start + 1]
    for end in start + 2..=counts.size {
      if landings.has(end - 1) { break }
      jumps_out = steps[start..end - 1].any(step => step.opcode.is_jump() and step.target != end)
      if not jumps_out and has_opcode(steps[start..end]) { rest = min(rest, fewest_from[end]) }
    }

    fewest_from[start] = counts[start] + rest
  }

  fewest_from[0]
}

test "no way to cut a script into opcodes leaves fewer dispatches" (seed: u32) {
  var rng = random.new(seed)
  for _ in 0..5 {
    script = random_script(edit rng, rng.below(16))
    trial = runner.try_out(script, random_states(edit rng, 5), 30)
    fused = trial.fuse()
    steps = translate(fused.program.original().0.value).steps

    // Each of a random script's labels has a jump, so its places are just where jumps can land.
    expect fused.dispatches - fused.saved == fewest_dispatches(steps, script.places, trial.counts)
  }
}
