// Turns the instructions' steps into the code that the machine dispatches.

import ./candidates { Candidate }
import ./step { Code, Step, max_steps }
import ./translation { Translation }

// Makes one dispatch of each site, and one of each other instruction. The sites are in order, and
// don't overlap.
pub fn lower(translation: Translation, array_count: Size, sites: [Candidate]) -> Code {
  singles = translation.steps
  var steps = List<Step>(), positions = List<u32>(), step_at = List<u32?>.filled(singles.size, none)
  var at = 0, next_site = 0
  while at < singles.size {
    first = steps.size
    step_at[at] = u32(first)
    if sites.get(next_site) is some(site) and site.start == at {
      for position in at..site.end {
        if singles[position].opcode == :skip { continue }
        steps.push(singles[position])
        positions.push(u32(position))
      }

      steps[first].opcode = site.opcode
      at = site.end
      next_site += 1
    } else {
      steps.push(singles[at])
      positions.push(u32(at))
      at += 1
    }
  }

  for edit step in steps {
    step.target = step_at[step.target] else panic("no site swallows a jump's target")
  }

  steps.grow_by(max_steps, Step { opcode: :halt })
  Code { steps, positions, cell_count: translation.frame.cell_count(), array_count }
}
