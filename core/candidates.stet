// The search for the places where an opcode fits.

import ./listing { Listing }
import ./matching { Matcher, allows, has_size }
import ./opcode { Opcode }
import ./step { Step }

// An opcode that could stand for the instructions in start..end, and the dispatches that it would
// save on a trial's counts.
pub data Candidate { opcode: Opcode, start: Size, end: Size, saved: Int } where start < end

// Returns each candidate that would save a dispatch, in order of their starts. They may overlap.
//
// A step goes with the skips before it, and with the store of its result. A candidate never parts
// them, since a skip could save nothing more in another site.
pub fn find_candidates(listing: Listing, steps: [Step], counts: [Size]) -> List<Candidate> {
  require counts.size == listing.instructions.size, steps.size == counts.size
  claim every found in result { is_fusable(found, listing, steps, counts) }
  claim every site: Candidate {
    if is_fusable(site, listing, steps, counts) and site.saved > 0 { is_offered(site, result) }
  }

  claim every i in 0..result.size {
    every j in 0..i { result[j].start <= result[i].start }
  }

  is_landing = listing.landings()
  prove every site: Candidate {
    is_fusable(site, listing, steps, counts)
      == (is_match(site, listing, steps, is_landing, counts)
        and is_cut(site.start, listing, steps)
        and counts[site.start] > 0)
  } by {
    landings_are_clear(site, listing, is_landing)
  }

  var found = List<Candidate>(), start = 0
  while start < steps.size {
    invariant every one in found {
      one.start < start and is_fusable(one, listing, steps, counts)
    }

    invariant every site: Candidate {
      if is_fusable(site, listing, steps, counts) and site.saved > 0 and site.start < start {
        is_offered(site, found)
      }
    }

    if counts[start] > 0 {
      add_candidates(start, listing, steps, is_landing, counts, edit found)
    }

    start = end_of_step(start, listing, steps)
  }

  found
}

fn add_candidates(
  start: Size,
  listing: Listing,
  steps: [Step],
  is_landing: [Bool],
  counts: [Size],
  edit found: List<Candidate>,
) {
  require counts.size == steps.size, is_landing.size == steps.size
  proved require is_cut(start, listing, steps)
  spec before = old found

  claim found.size >= before.size and every i in 0..before.size { found[i] == before[i] }
  claim every i in before.size..found.size {
    found[i].start == start and is_match(found[i], listing, steps, is_landing, counts)
  }

  claim every site: Candidate {
    if site.start == start
        and site.saved > 0
        and is_match(site, listing, steps, is_landing, counts) {
      is_offered(site, found)
    }
  }

  var matcher = Matcher(), end = start, saved = 0

  // A jump that isn't the last step has to land just after the candidate.
  var inner_target: Size? = none
  while end < steps.size {
    invariant has_seen(matcher, steps, start, end) and has_targets(inner_target, steps, start, end)

    invariant every site: Candidate {
      if site.start == start
          and site.saved > 0
          and site.end <= end
          and is_match(site, listing, steps, is_landing, counts) {
        is_offered(site, found)
      }
    }

    next_end = end_of_step(end, listing, steps)
    for at in end..next_end {
      invariant if at == start {
        saved == 0
      } else {
        is_clear_to(at, start, saved, is_landing, counts)
      }

      invariant has_seen(matcher, steps, start, at) and has_targets(inner_target, steps, start, at)

      if steps[at].opcode != :skip and not matcher.advance(steps[at]) { return }
      if at == start { continue }
      if is_landing[at] { return }
      if steps[at - 1].opcode.is_jump() {
        target = steps[at - 1].target
        if (inner_target else target) != target { return }
        inner_target = target
      }

      // Each run of an instruction but the first is a dispatch that the fusion doesn't need. That's
      // exact even if a run failed or jumped out partway through.
      saved += counts[at]
    }

    end = next_end
    if saved > 0 and (inner_target else end) == end and matcher.opcode() is some(opcode) {
      found.push(Candidate { opcode, start, end, saved })
    }
  }
}

// Returns the position after the next step that isn't a skip, and after its store if it has one.
fn end_of_step(from: Size, listing: Listing, steps: [Step]) -> Size {
  proved require is_cut(from, listing, steps)
  claim from < result <= steps.size and is_cut(result, listing, steps)
  claim every at in from + 1..result { not is_cut(at, listing, steps) }

  var end = from + 1
  while steps[end - 1].opcode == :skip { end += 1 }

  has_store = end < steps.size
    and steps[end].opcode == :skip
    and listing.instructions[end] is :store(_) | :store_local(_)
  end + Int(has_store)
}

// The site starts at code that ran and is made of whole steps, and its opcode can do them.
pub spec fn is_fusable(site: Candidate, listing: Listing, steps: [Step], counts: [Size]) -> Bool {
  is_sound(site.start, site.end, site.saved, listing, counts)
    and counts[site.start] > 0
    and is_cut(site.start, listing, steps)
    and is_cut(site.end, listing, steps)
    and fits(site, steps)
}

// No jump, call or leave lands inside start..end, and it saves each run of its instructions but the
// first.
pub spec fn is_sound(start: Size, end: Size, saved: Int, listing: Listing, counts: [Size]) -> Bool {
  start < end <= counts.size
    and saved == counts[start + 1..end].sum(count => Int(count))
    and (every at in start + 1..end { not listing.is_entry(at) })
    and every from in 0..listing.instructions.size {
      if listing.landing_of(from) is some(to) { to <= start or to >= end }
    }
}

// The steps that aren't skips are the opcode's pattern, and a jump before the last goes to the end.
pub spec fn fits(site: Candidate, steps: [Step]) -> Bool {
  site.end <= steps.size
    and begins_with(site.opcode, steps, site.start, site.end)
    and has_size(site.opcode, depth_at(site.end, steps, site.start))
    and every at in site.start..site.end - 1 {
      if steps[at].opcode.is_jump() { steps[at].target == site.end }
    }
}

// A candidate was found for just these instructions, though it may have another opcode.
pub spec fn is_offered(site: Candidate, offered: [Candidate]) -> Bool {
  any one in offered {
    one.start == site.start and one.end == site.end and one.saved == site.saved
  }
}

// The position doesn't part a step from the skips before it, or from its store.
spec fn is_cut(at: Int, listing: Listing, steps: [Step]) -> Bool {
  at == 0
    or is_stored(at - 1, listing, steps)
    or (0 < at <= steps.size
      and steps[at - 1].opcode != :skip
      and not is_stored(at, listing, steps))
}

spec fn is_stored(at: Int, listing: Listing, steps: [Step]) -> Bool {
  0 < at < min(steps.size, listing.instructions.size)
    and steps[at - 1].opcode != :skip
    and steps[at].opcode == :skip
    and listing.instructions[at] is :store(_) | :store_local(_)
}

spec fn begins_with(opcode: Opcode, steps: [Step], start: Int, end: Int) -> Bool {
  require 0 <= start <= end <= steps.size

  every at in start..end {
    steps[at].opcode == :skip or allows(opcode, depth_at(at, steps, start), steps[at])
  }
}

spec fn depth_at(at: Int, steps: [Step], start: Int) -> Int {
  require 0 <= start <= at <= steps.size

  steps[start..at].count(step => step.opcode != :skip)
}

// The rest is for the search's proof.

spec fn is_match(
  site: Candidate,
  listing: Listing,
  steps: [Step],
  is_landing: [Bool],
  counts: [Size],
) -> Bool {
  is_clear_to(site.end, site.start, site.saved, is_landing, counts)
    and is_cut(site.end, listing, steps)
    and fits(site, steps)
}

spec fn is_clear_to(end: Int, start: Size, saved: Int, is_landing: [Bool], counts: [Size]) -> Bool {
  start < end <= counts.size
    and end <= is_landing.size
    and saved == counts[start + 1..end].sum(count => Int(count))
    and every at in start + 1..end { not is_landing[at] }
}

spec fn has_seen(matcher: Matcher, steps: [Step], start: Int, end: Int) -> Bool {
  0 <= start <= end <= steps.size
    and matcher.depth == depth_at(end, steps, start)
    and every opcode: Opcode {
      matcher.is_alive(opcode) == begins_with(opcode, steps, start, end)
    }
}

// Each jump before the last step has this target, and it's none if there's no such jump.
spec fn has_targets(target: Size?, steps: [Step], start: Int, end: Int) -> Bool {
  0 <= start <= end <= steps.size
    and (every at in start..end - 1 {
      if steps[at].opcode.is_jump() { target == Size(steps[at].target) }
    })
    and (target is none or any at in start..end - 1 { steps[at].opcode.is_jump() })
}

proof fn landings_are_clear(site: Candidate, listing: Listing, is_landing: [Bool]) {
  require every to in 0..is_landing.size {
    is_landing[to]
      == (listing.is_entry(to)
        or any from in 0..listing.instructions.size { listing.landing_of(from) == to })
  }

  claim if site.end <= is_landing.size {
    (every at in site.start + 1..site.end { not is_landing[at] })
      == ((every at in site.start + 1..site.end { not listing.is_entry(at) })
        and every from in 0..listing.instructions.size {
          if listing.landing_of(from) is some(to) { to <= site.start or to >= site.end }
        })
  }

  prove every from in 0..listing.instructions.size {
    if listing.landing_of(from) is some(to) and to < is_landing.size { is_landing[to] }
  }
}
