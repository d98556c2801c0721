// Turns the instructions' steps into the code that the machine dispatches.

import ./candidates { Candidate }
import ./executable { Executable }
import ./frame { Frame }
import ./listing { Listing }
import ./step { Code, Step, max_steps }
import ./translation { Translation, translate }

// Makes a dispatch of each instruction.
pub fn unfused(listing: Listing) -> Executable {
  Translation { steps, frame } = translate(listing)
  positions = List.filled_by(steps.size, at => u32(at))
  padded(frame, steps, positions)
}

// Makes one dispatch of each site, and keeps that of each other instruction. The sites are in
// order, and don't overlap.
pub fn fused(original: Executable, sites: [Candidate]) -> Executable {
  singles = original.singles()
  var step_count = singles.size
  for site in sites {
    step_count -= singles[site.start..site.end].count(step => step.opcode == :skip)
  }

  var steps = List<Step>(), positions = List<u32>(), step_at = List<u32?>.filled(singles.size, none)
  steps.reserve_exact(step_count + max_steps)
  positions.reserve_exact(step_count)
  var at = 0, next_site = 0
  while at < singles.size {
    first = steps.size
    step_at[at] = u32(first)
    if sites.get(next_site) is some(site) and site.start == at {
      for position in at..site.end {
        if singles[position].opcode == :skip { continue }
        steps.push(singles[position])
        positions.push(u32(position))
      }

      steps[first].opcode = site.opcode
      at = site.end
      next_site += 1
    } else {
      steps.push(singles[at])
      positions.push(u32(at))
      at += 1
    }
  }

  for edit step in steps {
    step.target = step_at[step.target] else panic("no site swallows a jump's target")
  }

  padded(original.frame, steps, positions)
}

fn padded(take frame: Frame, take steps: List<Step>, take positions: List<u32>) -> Executable {
  steps.grow_by(max_steps, Step { opcode: :halt })

  // There's always an array, for a step's unused field to name.
  array_count = max(frame.array_count, 1)
  Executable { code: Code { steps, positions, cell_count: frame.cell_count(), array_count }, frame }
}
