import random
import ../tests/support/random_phrases { random_script }
import ../tests/support/runner

expect kinds.size.all_below(index => kind_of(kinds[index]) == index)

test "unpacking gives the same instructions, with jumps to the same places" (seed: u32) {
  var rng = random.new(seed)
  (listing, _) = runner.build(random_script(edit rng, rng.below(40))).original()
  unpacked = Packed(listing.value).unpack()
  expect unpacked.heights == listing.heights
  expect (unpacked.variable_count, unpacked.array_count) == (3, 2)
  for at, instruction in listing.instructions {
    expect unpacked.instructions[at].word == instruction.word
    expect unpacked.target(at) == listing.target(at)
    expect instruction.label() is not none or unpacked.instructions[at] == instruction
  }
}
