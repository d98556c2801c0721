// Counts what a program runs on a trial workload, and fuses it to suit.

import ./catalog { Site, find_sites, is_sound }
import ./choice { choose, is_plan, total }
import ./machine { Fault }
import ./program { Memory, Program, no_jump_limit, of_listing }

pub type Trial {
  program: Program,
  // How often each instruction has run. One that failed counts as having run.
  pub readonly counts: List<Size>,
}

// Instructions that ran one after another, by their words, as in "load push add".
pub data Sequence { words: Text, runs: Int }

// A faster program, and what it saves. The trial's runs took `dispatches`, and with this program
// they would have taken `saved` fewer.
pub data Fused { program: Program, sites: List<Site>, dispatches: Int, saved: Int }

// A trial always runs the original instructions, so a fused program can be tried on new work.
pub fn Trial.new(program: Program) -> Trial {
  counts = List<Size>.filled(program.listing.instructions.size, 0)
  Trial { program: of_listing(program.listing), counts }
}

// Does what Program.run does, and adds the run to the counts, even if it fails.
pub fn Trial.run(edit self, edit memory: Memory, max_jumps: Size = no_jump_limit) -> List<Int>
    fails Fault {
  edit counts = @counts[..]
  @program.run_watched(edit memory, max_jumps, at => { counts[at] += 1 })
}

// The dispatches that all the runs so far have taken.
pub fn Trial.dispatches(self) -> Int { @counts.sum(count => Int(count)) }

// Returns every sequence of this many instructions that has run, with the most frequent first.
// It adds up the places that have the same words, and leaves out any that a jump can land inside.
pub fn Trial.hottest_sequences(self, size: Size) -> List<Sequence> {
  require size >= 1

  instructions = @program.listing.instructions
  is_landing = @program.listing.landings()
  var totals = Map<Text, Int>()
  for end in size..=instructions.size {
    start = end - size

    // The only way to reach its last instruction is through all the others.
    runs = @counts[end - 1]
    if runs == 0 or is_landing[start + 1..end].has(true) { continue }
    words = instructions[start..end].map(instruction => instruction.word).join(" ")
    totals.get_or_insert(words, 0) += runs
  }

  totals.map((words, runs) => Sequence { words, runs }).sorted_by(sequence => -sequence.runs)
}

// Fuses the sites that save the most dispatches on the counts so far.
pub fn Trial.fuse(self) -> Fused {
  spec candidates = find_sites(@program.listing, @counts)

  claim every site in result.sites { is_sound(site, @program.listing, @counts) }
  claim is_plan(result.sites, candidates) and result.saved == total(result.sites)
  claim every rival: List<Site> {
    if is_plan(rival, candidates) { total(rival) <= result.saved }
  }

  sites = choose(find_sites(@program.listing, @counts))
  Fused {
    program: of_listing(@program.listing, sites),
    dispatches: @dispatches(),
    saved: sites.sum(site => site.saved),
    sites,
  }
}
