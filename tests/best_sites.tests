// Checks the chosen sites against searches that know nothing of how the package finds them.

import fusevm { Fusion, Instruction, Trial }
import random
import ./support/model { Script }
import ./support/random_calls { calling_sample }
import ./support/random_statements { random_sample }
import ./support/random_phrases { random_script, random_state, random_states, script_of }
import ./support/runner
import ./support/wording { Wording }

// Every sequence that a Fusion does in its simplest form, in the letters of random_phrases.tests.
const fusable = [
  "vs",
  "vva", "va", "vvas", "vas", "as",
  "vvc", "vc", "vvcs", "vcs", "cs",
  "vg", "vgs", "gs",
  "vvp", "vp",
  "vvv*+", "vv*+", "v*+", "*+", "vvv*+s", "vv*+s", "v*+s", "*+s",
  "vv*v+", "v*v+", "*v+", "vv*v+s", "v*v+s", "*v+s",
  "vv+g", "v+g", "+g", "vv+gs", "v+gs", "+gs",
  "vvg+", "vg+", "g+", "vvg+s", "vg+s", "g+s",
  "vb",
  "vvcb", "vcb", "cb",
  "vgb", "gb",
  "vgvcb", "gvcb",
  "vvgcb", "vgcb", "gcb",
  "vv+sj", "v+sj", "+sj",
  "vv+svvcb", "v+svvcb", "+svvcb",
]

fn letters_for(instruction: Instruction) -> Str {
  match instruction {
    :push(_) | :load(_) | :load_local(_) | :size(_) => "v"
    :store(_) | :store_local(_) => "s"
    :add => "a+"
    :multiply => "a*"
    :subtract | :divide | :remainder => "a"
    :bit_and | :bit_or | :bit_xor | :shift_left | :shift_right => "a"
    :equal | :not_equal | :less | :less_or_equal | :greater | :greater_or_equal => "c"
    :get(_) => "g"
    :set(_) => "p"
    :jump_if(_) | :jump_unless(_) => "b"
    :jump(_) => "j"
    :dup | :drop | :swap | :halt | :call(_) | :leave => ""
  }
}

// Each of a random script's labels has a jump, so its places are just where jumps can land.
fn fits(phrase: Str, script: Script, start: Size) -> Bool {
  end = start + phrase.size
  end <= script.instructions.size
    and phrase.size.all_below(i => letters_for(script.instructions[start + i]).bytes.has(phrase[i]))
    and script.places.all(place => place <= start or place >= end)
}

fn fewest_dispatches(script: Script, counts: [Size]) -> Int {
  var fewest_from = List.filled(counts.size + 1, 0)
  for start in reverse 0..counts.size {
    var rest = fewest_from[start + 1]
    for phrase in fusable {
      if fits(phrase, script, start) { rest = min(rest, fewest_from[start + phrase.size]) }
    }

    fewest_from[start] = counts[start] + rest
  }

  fewest_from[0]
}

test "the chosen sites hide no landing, and save at least what the simplest forms could" (
  seed: u32,
) {
  var rng = random.new(seed)
  for _ in 0..5 {
    script = random_script(edit rng, rng.below(16))
    trial = runner.try_out(script, random_states(edit rng, 5), 30)
    fused = trial.fuse()
    expect fused.dispatches - fused.saved <= fewest_dispatches(script, trial.counts)
    for site in fused.sites {
      expect script.places.all(place => place <= site.start or place >= site.end)
    }
  }
}

// Tries every start and every end, with the whole catalog.
pub fn expect_best_sites(script: Script, trial: Trial) {
  (wording, counts) = (Wording(script), trial.counts)
  var fewest_from = List.filled(counts.size + 1, 0)
  for start in reverse 0..counts.size {
    var rest = fewest_from[start + 1]
    for end in start + 2..=counts.size {
      if wording.is_landing(end - 1) { break }
      if wording.can_fuse(start, end) { rest = min(rest, fewest_from[end]) }
    }

    fewest_from[start] = counts[start] + rest
  }

  fused = trial.fuse()
  expect fused.dispatches - fused.saved == fewest_from[0]
  for site in fused.sites {
    expect wording.can_fuse(site.start, site.end) and counts[site.start] > 0 and site.saved > 0
  }
}

test "the chosen sites save exactly the most that the catalog can" (seed: u32) {
  var rng = random.new(seed)
  for _ in 0..5 {
    script = random_script(edit rng, rng.below(16))
    expect_best_sites(script, runner.try_out(script, random_states(edit rng, 5), 30))

    sample = random_sample(edit rng, 1 + rng.below(5), 5)
    expect_best_sites(sample.script, runner.try_out(sample.script, sample.states, 30))
  }
}

test "sites save the most that they can without hiding a routine's start or a return" (seed: u32) {
  var rng = random.new(seed)
  sample = calling_sample(edit rng, 3)
  expect_best_sites(sample.script, runner.try_out(sample.script, sample.states, 100))
}

test "each sequence fuses to one dispatch, and behaves as before on extreme numbers" {
  phrase = each(fusable)
  var rng = random.new(1), whole = 0
  for _ in 0..200 {
    script = script_of(edit rng, [phrase])
    states = List.filled_by(8, _ => random_state(edit rng, extreme: 0.4))
    fused = runner.try_out(script, states, 3).fuse()
    whole += fused.sites.count(site => site.end - site.start >= phrase.size)
    for state in states {
      max_jumps = rng.below(3)
      expect runner.run(fused.program, state, max_jumps) == model.run(script, state, max_jumps).0
    }
  }

  // In the others, a jump lands inside it, or no run gets to its end.
  expect whole >= 40
}

test "random scripts use every fusion" {
  var rng = random.new(1), used = Set<Fusion>()
  for _ in 0..500 {
    script = random_script(edit rng, rng.below(16))
    fused = runner.try_out(script, random_states(edit rng, 3), 30).fuse()
    for site in fused.sites { used.add(site.fusion) }
  }

  expect used.size == Fusion.all.size
}
