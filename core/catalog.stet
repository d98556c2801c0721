// The catalog of fused instructions, and the search for the places where they fit.

import ./instruction { Instruction }
import ./listing { Listing }

// Stands for one instruction in a fusion's pattern.
pub type Part = source | store | operator | add | multiply | comparison | get | set | jump | branch

// A fusion does the instructions of its core. It can also take in up to `sources` sources just
// before them, which supply their operands, and if it `may_store`, a store of their result.
pub table Fusion    | sources: Size | core: [Part]                          | may_store: Bool {
  assign            | 1             | [:store]                              | false
  calculate         | 2             | [:operator]                           | true
  get_item          | 1             | [:get]                                | true
  set_item          | 2             | [:set]                                | false
  add_product       | 3             | [:multiply, :add]                     | true
  multiply_add      | 2             | [:multiply, :source, :add]            | true
  get_at_sum        | 2             | [:add, :get]                          | true
  add_item          | 2             | [:get, :add]                          | true
  test_branch       | 1             | [:branch]                             | false
  compare_branch    | 2             | [:comparison, :branch]                | false
  test_item_branch  | 1             | [:get, :branch]                       | false
  left_item_branch  | 1             | [:get, :source, :comparison, :branch] | false
  right_item_branch | 2             | [:get, :comparison, :branch]          | false
  step_jump         | 2             | [:add, :store, :jump]                 | false
  step_branch       | 2             | [:add, :store, :source, :source, :comparison, :branch] | false
}

// A place where a fusion stands for the instructions in start..end, and the dispatches that it
// saves on a trial's counts.
pub data Site { fusion: Fusion, start: Size, end: Size, saved: Int } where start < end

pub fn Part.matches(self, instruction: Instruction) -> Bool {
  match self {
    :source => instruction is :push(_) | :load(_) | :size(_)
    :store => instruction is :store(_)
    :operator => instruction.pops == 2 and instruction.pushes == 1
    :add => instruction is :add
    :multiply => instruction is :multiply
    :comparison =>
      instruction is :equal | :not_equal | :less | :less_or_equal | :greater | :greater_or_equal
    :get => instruction is :get(_)
    :set => instruction is :set(_)
    :jump => instruction is :jump(_)
    :branch => instruction is :jump_if(_) | :jump_unless(_)
  }
}

// Returns each site that would save a dispatch, in order of their starts. They may overlap.
pub fn find_sites(listing: Listing, counts: [Size]) -> List<Site> {
  require counts.size == listing.instructions.size
  claim every site in result { is_sound(site, listing, counts) }
  claim every i in 0..result.size {
    every j in 0..i { result[j].start <= result[i].start }
  }

  is_landing = listing.landings()
  var sites = List<Site>()
  for start in 0..counts.size {
    invariant every site in sites { site.start < start and is_sound(site, listing, counts) }

    if counts[start] == 0 { continue }
    found = sites_at(start, listing.instructions, is_landing, counts)
    prove every site in found { is_sound(site, listing, counts) } by {
      prove every from in 0..listing.instructions.size {
        if listing.target(from) is some(to) and to < is_landing.size { is_landing[to] }
      }
    }

    sites.append(found)
  }

  sites
}

fn sites_at(
  start: Size,
  instructions: [Instruction],
  is_landing: [Bool],
  counts: [Size],
) -> List<Site> {
  claim every site in result { site.start == start and is_clear(site, is_landing, counts) }

  var sites = List<Site>()
  for fusion in Fusion.all {
    core_end = fusion.core_end(instructions, start) else continue
    has_store = fusion.may_store and instructions.get(core_end) is some(:store(_))
    for end in core_end..=core_end + Int(has_store) {
      if is_landing[start + 1..end].has(true) { continue }

      // Each run of an instruction but the first is a dispatch that the fusion doesn't need. That's
      // exact even if a run failed partway through.
      saved = counts[start + 1..end].sum(count => Int(count))
      if saved > 0 { sites.push(Site { fusion, start, end, saved }) }
    }
  }

  sites
}

// Returns where the core ends, if the instructions from start on are some sources and then the
// core. No core begins with a source, so there's only one way to read them.
fn Fusion.core_end(self, instructions: [Instruction], start: Size) -> Size? {
  var at = start
  while at < start + @sources and Part.source.matches(try instructions.get(at)) { at += 1 }
  for part in @core {
    if not part.matches(try instructions.get(at)) { return none }
    at += 1
  }

  at
}

// No jump lands inside the site, and it saves each run of its instructions but the first.
pub spec fn is_sound(site: Site, listing: Listing, counts: [Size]) -> Bool {
  site.end <= counts.size
    and site.saved == counts[site.start + 1..site.end].sum(count => Int(count))
    and every from in 0..listing.instructions.size {
      if listing.target(from) is some(to) { to <= site.start or to >= site.end }
    }
}

spec fn is_clear(site: Site, is_landing: [Bool], counts: [Size]) -> Bool {
  site.end <= counts.size
    and site.end <= is_landing.size
    and site.saved == counts[site.start + 1..site.end].sum(count => Int(count))
    and every at in site.start + 1..site.end { not is_landing[at] }
}
