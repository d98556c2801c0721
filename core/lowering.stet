// Turns the instructions' steps into the code that the machine dispatches.

import ./candidates { Candidate }
import ./executable { Executable }
import ./frame { Frame }
import ./listing { Listing }
import ./step { Code, Step, max_steps }
import ./translation { Translation, jumps_as_listed, translate }

// Makes a dispatch of each instruction.
pub fn unfused(listing: Listing) -> Executable {
  claim jumps_as_listed(result.own_steps(), listing)
  claim every at, position in result.code.positions { position == at }

  Translation { steps, frame } = translate(listing)
  positions = List.filled_by(steps.size, at => u32(at))
  padded(frame, steps, positions)
}

// Makes one dispatch of each site, and keeps that of each other instruction. The instructions'
// counts only decide which jumps inside the sites are branches.
pub fn fused(original: Executable, sites: [Candidate], counts: [Size]) -> Executable {
  proved require are_sites_of(original.own_steps(), sites)
  claim is_fusion(result.code, original.own_steps(), sites)
  claim identical(result.frame, original.frame)

  singles = original.singles()
  runs_of_if = runs_by_end(singles, counts)
  var step_count = singles.size
  for site in sites {
    step_count -= singles[site.start..site.end].count(step => step.opcode == :skip)
  }

  var steps = List<Step>(), positions = List<u32>(), step_at = List<u32?>.filled(singles.size, none)
  steps.reserve_exact(step_count + max_steps)
  positions.reserve_exact(step_count)
  var at = 0, next_site = 0
  while at < singles.size {
    invariant every i, site in sites {
      if i < next_site { site.end <= at } else { at <= site.start }
    }

    invariant steps.size == step_of(at, singles, sites) and positions.size == steps.size
    invariant every p, step in step_at { step is none or step == step_of(p, singles, sites) }

    // Each step so far is in its place, and only its target is left to change.
    invariant every p in 0..at { is_copied(p, steps, positions, singles, sites) }

    first = steps.size
    step_at[at] = u32(first)
    if sites.get(next_site) is some(site) and site.start == at {
      for position in at..site.end {
        invariant steps.size == step_of(position, singles, sites) and positions.size == steps.size
        invariant every p in 0..position { is_copied(p, steps, positions, singles, sites) }
        invariant every done in sites[..next_site] {
          steps.get(step_of(done.start, singles, sites))?.opcode == done.opcode
        }

        single = singles[position]
        if single.opcode == :skip { continue }
        is_branch = single.opcode.is_jump()
          and position + 1 < site.end
          and is_seldom(counts[site.end - 1], runs_of_if[site.end])
          and not is_toss_up(counts[position + 1], counts[at])
        steps.push(if is_branch { single.as_branch() } else { single })
        positions.push(u32(position))
      }

      steps[first].opcode = site.opcode
      at = site.end
      next_site += 1
    } else {
      steps.push(singles[at])
      positions.push(u32(at))
      at += 1
    }
  }

  spec copied = steps
  for k, edit step in steps {
    invariant every j in 0..k {
      steps[j] == Step { ..copied[j], target: steps[j].target }
        and steps[j].target == step_of(copied[j].target, singles, sites)
    }

    step.target = step_at[step.target] else panic("no site swallows a jump's target")
  }

  padded(original.frame, steps, positions)
}

// Masking a body that's entered so seldom would mostly be wasted work.
fn is_seldom(entries: Size, runs: Size) -> Bool { 20 * entries <= runs }

// A branch on such a condition is mispredicted too often, so it's left for a later one to act on.
fn is_toss_up(passes: Size, runs: Size) -> Bool { runs <= 3 * passes <= 2 * runs }

// For each position, how often the busiest jump forward to it ran. At the end of an `if`, that's
// its first condition, which may come before its site.
fn runs_by_end(singles: [Step], counts: [Size]) -> List<Size> {
  var runs = List<Size>.filled(singles.size, 0)
  for at, single in singles {
    if single.opcode.is_jump() and single.target > at {
      runs[single.target] = max(runs[single.target], counts[at])
    }
  }

  runs
}

fn padded(take frame: Frame, take steps: List<Step>, take positions: List<u32>) -> Executable {
  claim result.code.steps.size == (old steps).size + max_steps
  claim every k, step in old steps { result.code.steps[k] == step }
  claim result.code.positions == old positions and identical(result.frame, old frame)

  steps.grow_by(max_steps, Step { opcode: :halt })

  // There's always an array, for a step's unused field to name.
  array_count = max(frame.array_count, 1)
  Executable { code: Code { steps, positions, cell_count: frame.cell_count(), array_count }, frame }
}

// The sites are in order and don't overlap, and each has a step that isn't a skip.
pub spec fn are_sites_of(singles: [Step], sites: [Candidate]) -> Bool {
  every i, site in sites {
    site.end <= singles.size
      and (any at in site.start..site.end { singles[at].opcode != :skip })
      and every j in 0..i { sites[j].end <= site.start }
  }
}

// The code has the singles in order, but for the skips in sites. Each still names its own position.
// Nothing in them has changed but each site's first opcode, the number of each jump's target, and
// whether a jump is a branch.
pub spec fn is_fusion(code: Code, singles: [Step], sites: [Candidate]) -> Bool {
  code.positions.size == step_of(singles.size, singles, sites)
    and (every site in sites {
      code.steps.get(step_of(site.start, singles, sites))?.opcode == site.opcode
    })
    and every at, single in singles {
      k = step_of(at, singles, sites)
      if is_kept(at, singles, sites) {
        has_step(k, at, code.steps, code.positions, singles, sites)
          and code.steps[k].target == step_of(single.target, singles, sites)
      }
    }
}

// The first step of the fused code that's for this position or a later one.
pub spec fn step_of(at: Int, singles: [Step], sites: [Candidate]) -> Int {
  claim 0 <= result <= max(at, 0)

  if at <= 0 {
    0
  } else {
    step_of(at - 1, singles, sites) + Int(is_kept(at - 1, singles, sites))
  }
}

spec fn is_kept(at: Int, singles: [Step], sites: [Candidate]) -> Bool {
  0 <= at < singles.size
    and (singles[at].opcode != :skip or every site in sites { not site.start <= at < site.end })
}

spec fn has_step(
  k: Int,
  at: Int,
  steps: [Step],
  positions: [u32],
  singles: [Step],
  sites: [Candidate],
) -> Bool {
  0 <= k < steps.size
    and k < positions.size
    and 0 <= at < singles.size
    and positions[k] == at
    and is_like(
      Step { ..steps[k], opcode: singles[at].opcode, target: singles[at].target },
      singles[at],
    )
    and (steps[k].opcode == singles[at].opcode
      or any site in sites { step_of(site.start, singles, sites) == k })
}

// Only a jump's mark as a branch may differ, which changes nothing that the jump does.
spec fn is_like(step: Step, single: Step) -> Bool {
  step == single or (single.opcode.is_jump() and step.is_same_jump(single))
}

// The step is in place, though its target is still a position.
spec fn is_copied(
  at: Int,
  steps: [Step],
  positions: [u32],
  singles: [Step],
  sites: [Candidate],
) -> Bool {
  k = step_of(at, singles, sites)
  if is_kept(at, singles, sites) {
    has_step(k, at, steps, positions, singles, sites) and steps[k].target == singles[at].target
  }
}

proof fn steps_are_in_order(before: Int, at: Int, singles: [Step], sites: [Candidate]) {
  about step_of(before, singles, sites), step_of(at, singles, sites)
  claim if 0 <= before < at {
    step_of(before, singles, sites) + Int(is_kept(before, singles, sites))
      <= step_of(at, singles, sites)
  }
}
