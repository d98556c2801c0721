// Chooses among sites that overlap. This is weighted interval scheduling.

import ./candidates { Candidate, is_offered }

// Returns the sites that save the most without overlapping, in order.
pub fn choose(sites: [Candidate]) -> List<Candidate> {
  proved require is_by_start(sites)
  claim is_plan(result, sites)
  claim every rival: List<Candidate> {
    if is_rival(rival, sites) { total(rival) <= total(result) }
  }

  best = best_savings(sites)
  var chosen = List<Candidate>(), at = 0
  while at < sites.size {
    // What's been chosen can still be completed to a best plan.
    invariant total(chosen) + best[at] == best[0]

    // On a tie, this takes the earlier site.
    next = first_after(sites, at)
    if best[at] == sites[at].saved + best[next] {
      chosen.push(sites[at])
      at = next
    } else {
      at += 1
    }
  }

  prove every rival: List<Candidate> {
    if is_rival(rival, sites) { total(rival) <= best[0] }
  } by {
    none_saves_more(rival, sites, 0)
  }

  chosen
}

// Returns, for each k, the most that can be saved with sites[k..].
fn best_savings(sites: [Candidate]) -> List<Int> {
  proved require is_by_start(sites)
  claim result.size == sites.size + 1
  claim every k in 0..=sites.size { result[k] == most(sites, k) }

  var best = List.filled(sites.size + 1, 0)
  for at in reverse 0..sites.size {
    // The best plan from here either skips this site, or has it and skips those that overlap it.
    best[at] = max(best[at + 1], sites[at].saved + best[first_after(sites, at)])
  }

  best
}

// Returns the index of the first site that starts after this one is over. Sites are short, so it's
// never far away.
fn first_after(sites: [Candidate], at: Size) -> Size {
  require at < sites.size
  claim result == after(sites, sites[at].end, at + 1)

  var next = at + 1
  while next < sites.size and sites[next].start < sites[at].end { next += 1 }

  next
}

pub spec fn is_by_start(sites: [Candidate]) -> Bool {
  every i in 0..sites.size {
    every j in 0..i { sites[j].start <= sites[i].start }
  }
}

// A plan has only sites that were offered.
pub spec fn is_plan(plan: [Candidate], offered: [Candidate]) -> Bool {
  are_apart(plan) and every site in plan { offered.has(site) }
}

// A rival may also do those sites by other opcodes, and have any others that save nothing.
pub spec fn is_rival(plan: [Candidate], offered: [Candidate]) -> Bool {
  are_apart(plan) and every site in plan { site.saved <= 0 or is_offered(site, offered) }
}

// Each site is over before any later one starts.
pub spec fn are_apart(plan: [Candidate]) -> Bool {
  every i in 0..plan.size {
    every j in 0..i { plan[j].end <= plan[i].start }
  }
}

pub spec fn total(plan: [Candidate]) -> Int { plan.sum(site => site.saved) }

// The rest is the proof that no plan saves more.

spec fn after(sites: [Candidate], end: Int, from: Int) -> Int {
  decreases sites.size - from
  claim if 0 <= from <= sites.size {
    from <= result <= sites.size
      and (result == sites.size or sites[result].start >= end)
      and every k in from..result { sites[k].start < end }
  }

  if 0 <= from < sites.size and sites[from].start < end {
    after(sites, end, from + 1)
  } else {
    from
  }
}

spec fn most(sites: [Candidate], from: Int) -> Int {
  decreases sites.size - from
  claim result >= 0

  site = sites.get(from) else return 0
  max(most(sites, from + 1), site.saved + most(sites, after(sites, site.end, from + 1)))
}

// A plan that's drawn from sites[from..] either begins with the first of them or does without it.
proof fn none_saves_more(plan: [Candidate], sites: [Candidate], from: Int) {
  require is_by_start(sites), 0 <= from <= sites.size
  decreases sites.size - from + plan.size
  claim if is_rival(plan, sites[from..]) { total(plan) <= most(sites, from) }

  if plan.size > 0 and is_rival(plan, sites[from..]) {
    if plan[0].saved <= 0 {
      none_saves_more(plan[1..], sites, from)
    } else if is_offered(plan[0], [sites[from]]) {
      next = after(sites, sites[from].end, from + 1)
      none_saves_more(plan[1..], sites, next)
    } else {
      none_saves_more(plan, sites, from + 1)
    }
  }
}
