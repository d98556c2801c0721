// Counts what a program runs on a trial workload, and fuses it to suit.

import ./candidates { Candidate, find_candidates, is_fusable, is_sound }
import ./choice { are_apart, choose, total }
import ./executable { Executable, Memory }
import ./listing { Listing }
import ./lowering { is_fusion, step_of }
import ./machine { Fault }
import ./program { Program, default_max_stack, no_jump_limit, of_fused }
import ./site_names { Site, fusion_of }
import ./tally { Tally }
import ./translation { jumps_as_listed }

pub type Trial {
  listing: Frozen<Listing>,
  original: Frozen<Executable>,
  // For speed, a trial runs the instructions fused, as if each were as common as any other.
  runner: Executable,
  tally: Tally,
  // How often each instruction has run. One that failed counts as having run.
  pub readonly counts: List<Size>,
}
  claim jumps_as_listed(@original.own_steps(), @listing.value)
  claim @tally.agrees_with(@counts)

// Instructions that ran one after another, by their words, as in "load push add".
pub data Sequence { words: Text, runs: Int }

// A faster program, and what it saves. The trial's runs took `dispatches`, and with this program
// they would have taken `saved` fewer.
pub data Fused { program: Program, sites: List<Site>, dispatches: Int, saved: Int }

// A trial always counts the original instructions, so a fused program can be tried on new work.
pub fn Trial.new(program: Program) -> Trial {
  claim every count in result.counts { count == 0 }
  claim if program.origin is :unfused(built) {
    identical(result.listing, built) and identical(result.original, program.executable)
  }

  (listing, original) = program.original()
  var counts = List<Size>.filled(listing.instructions.size, 1)
  sites = choose(find_candidates(listing.value, original.singles(), counts))
  runner = lowering.fused(original.value, sites, counts)
  counts.fill(0)
  Trial { tally: Tally(listing.value, runner.code), listing, original, runner, counts }
}

// Does what Program.run does, and adds the run to the counts, even if it fails.
pub fn Trial.run(
  edit self,
  edit memory: Memory,
  max_jumps: Size = no_jump_limit,
  max_stack: Size = default_max_stack,
) -> List<Int> fails Fault {
  claim identical(self, Trial { ..old self, tally: @tally, counts: @counts })

  code = @runner.code
  edit step_counts = @tally.step_counts
  stack = @runner.run_with(edit memory, max_stack, (edit cells, edit arrays, edit calls) => {
    machine.run_counting(code, edit cells, edit arrays, edit calls, max_jumps, edit step_counts)
  }) catch fault {
    @tally.update(edit @counts, fault.at)
    fail fault
  }

  @tally.update(edit @counts, none)
  stack
}

// The dispatches that all the runs so far have taken.
pub fn Trial.dispatches(self) -> Int {
  claim result == @counts.sum(count => Int(count))

  @tally.total(@counts)
}

// Returns every sequence of this many instructions that has run, with the most frequent first.
// It adds up the places that have the same words, and leaves out any that a jump can land inside.
pub fn Trial.hottest_sequences(self, size: Size) -> List<Sequence> {
  require size >= 1

  instructions = @listing.instructions
  is_landing = @listing.landings()
  var totals = Map<Text, Int>()
  for end in size..=instructions.size {
    start = end - size

    // The only way to reach its last instruction is through all the others.
    runs = @counts[end - 1]
    if runs == 0 or is_landing[start + 1..end].has(true) { continue }
    words = instructions[start..end].map(instruction => instruction.word).join(" ")
    totals.get_or_insert(words, 0) += runs
  }

  totals.map((words, runs) => Sequence { words, runs }).sorted_by(sequence => -sequence.runs)
}

// Fuses the sites that save the most dispatches on the counts so far.
pub fn Trial.fuse(self) -> Fused {
  spec plan = choose(find_candidates(@listing.value, @original.singles(), @counts))
  spec singles = @original.own_steps()

  // The program has just the sites that are reported, and is otherwise the original.
  claim is_fusion(result.program.executable.code, singles, plan)
  claim identical(result.program.executable.frame, @original.frame)
  claim result.sites.size == plan.size
    and every i, site in result.sites { site.start == plan[i].start and site.end == plan[i].end }

  // In it, each jump that can be reached still goes to where the host placed its label.
  claim every at, height in @listing.heights {
    if height is not none and @listing.landing_of(at) is some(to) {
      jump = result.program.executable.code.steps.get(step_of(at, singles, plan))
      jump is some(step) and step.target == step_of(to, singles, plan)
    }
  }

  claim every site in result.sites {
    is_sound(site.start, site.end, site.saved, @listing.value, @counts)
  }

  claim every i in 0..result.sites.size {
    every j in 0..i { result.sites[j].end <= result.sites[i].start }
  }

  claim every site in plan { is_fusable(site, @listing.value, singles, @counts) }
  claim result.dispatches == @counts.sum(count => Int(count))
  claim result.saved == result.sites.sum(site => site.saved)

  // No other way to fuse the steps saves more, whether or not the search came upon its sites.
  claim every rival: List<Candidate> {
    if are_apart(rival)
        and every site in rival { is_fusable(site, @listing.value, singles, @counts) } {
      total(rival) <= result.saved
    }
  }

  chosen = choose(find_candidates(@listing.value, @original.singles(), @counts))
  Fused {
    program: of_fused(@listing.value, lowering.fused(@original.value, chosen, @counts)),
    sites: chosen.map(site => Site {
      fusion: fusion_of(@listing.instructions[site.start..site.end]),
      start: site.start,
      end: site.end,
      saved: site.saved,
    }),
    dispatches: @dispatches(),
    saved: chosen.sum(site => site.saved),
  }
}
