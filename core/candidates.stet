// The search for the places where an opcode fits.

import ./listing { Listing }
import ./matching { Matcher }
import ./opcode { Opcode }
import ./step { Step }

// An opcode that could stand for the instructions in start..end, and the dispatches that it would
// save on a trial's counts.
pub data Candidate { opcode: Opcode, start: Size, end: Size, saved: Int } where start < end

// Returns each candidate that would save a dispatch, in order of their starts. They may overlap.
//
// A step goes with the skips before it, and with the store of its result. A candidate never parts
// them, since a skip could save nothing more in another site.
pub fn find_candidates(listing: Listing, steps: [Step], counts: [Size]) -> List<Candidate> {
  require counts.size == listing.instructions.size, steps.size == counts.size
  claim every found in result {
    is_sound(found.start, found.end, found.saved, listing, counts) and has_step(found, steps)
  }

  claim every i in 0..result.size {
    every j in 0..i { result[j].start <= result[i].start }
  }

  is_landing = listing.landings()
  var found = List<Candidate>(), start = 0
  while start < steps.size {
    invariant every one in found {
      one.start < start and is_clear(one, is_landing, counts) and has_step(one, steps)
    }

    if counts[start] > 0 {
      add_candidates(start, listing, steps, is_landing, counts, edit found)
    }

    start = end_of_step(start, listing, steps)
  }

  prove every from in 0..listing.instructions.size {
    if listing.landing_of(from) is some(to) and to < is_landing.size { is_landing[to] }
  }

  found
}

fn add_candidates(
  start: Size,
  listing: Listing,
  steps: [Step],
  is_landing: [Bool],
  counts: [Size],
  edit found: List<Candidate>,
) {
  require counts.size == steps.size, is_landing.size == steps.size
  spec before = old found

  claim found.size >= before.size and every i in 0..before.size { found[i] == before[i] }
  claim every i in before.size..found.size {
    found[i].start == start and is_clear(found[i], is_landing, counts) and has_step(found[i], steps)
  }

  var matcher = Matcher(), end = start, saved = 0

  // A jump that isn't the last step has to land just after the candidate.
  var inner_target: Size? = none
  while end < steps.size {
    next_end = end_of_step(end, listing, steps)
    for at in end..next_end {
      invariant (at == start and saved == 0) or is_clear_to(at, start, saved, is_landing, counts)

      if steps[at].opcode != :skip and not matcher.advance(steps[at]) { return }
      if at == start { continue }
      if is_landing[at] { return }

      // Each run of an instruction but the first is a dispatch that the fusion doesn't need. That's
      // exact even if a run failed or jumped out partway through.
      saved += counts[at]
    }

    end = next_end
    if saved > 0 and (inner_target else end) == end and matcher.opcode() is some(opcode) {
      found.push(Candidate { opcode, start, end, saved })
    }

    if steps[end - 1].opcode.is_jump() {
      target = steps[end - 1].target
      if (inner_target else target) != target { return }
      inner_target = target
    }
  }
}

// Returns the position after the next step that isn't a skip, and after its store if it has one.
fn end_of_step(from: Size, listing: Listing, steps: [Step]) -> Size {
  claim from < result <= steps.size
  claim any at in from..result { steps[at].opcode != :skip }

  var end = from + 1
  while steps[end - 1].opcode == :skip { end += 1 }

  has_store =
    end < steps.size and steps[end].opcode == :skip and listing.instructions[end] is :store(_)
  end + Int(has_store)
}

// No jump lands inside start..end, and it saves each run of its instructions but the first.
pub spec fn is_sound(start: Size, end: Size, saved: Int, listing: Listing, counts: [Size]) -> Bool {
  start < end <= counts.size
    and saved == counts[start + 1..end].sum(count => Int(count))
    and every from in 0..listing.instructions.size {
      if listing.landing_of(from) is some(to) { to <= start or to >= end }
    }
}

spec fn is_clear(candidate: Candidate, is_landing: [Bool], counts: [Size]) -> Bool {
  is_clear_to(candidate.end, candidate.start, candidate.saved, is_landing, counts)
}

spec fn is_clear_to(end: Int, start: Size, saved: Int, is_landing: [Bool], counts: [Size]) -> Bool {
  start < end <= counts.size
    and end <= is_landing.size
    and saved == counts[start + 1..end].sum(count => Int(count))
    and every at in start + 1..end { not is_landing[at] }
}

pub spec fn has_step(candidate: Candidate, steps: [Step]) -> Bool {
  candidate.end <= steps.size
    and any at in candidate.start..candidate.end { steps[at].opcode != :skip }
}
