import ./instruction { Label, Variable }

const x = Variable(0)

fn sites_of(
  instructions: List<Instruction>,
  counts: [Size],
  places: List<Size?> = [],
) -> List<Site> {
  find_sites(Listing(instructions, places, variable_count: 1, array_count: 0), counts)
}

const increment: List<Instruction> = [:load(x), :push(1), :add, :store(x)]

test "a core fits with any number of its sources, and with or without its store" {
  expect sites_of(increment, [5, 5, 5, 5, 5]) == [
    Site { fusion: :calculate, start: 0, end: 3, saved: 10 },
    Site { fusion: :calculate, start: 0, end: 4, saved: 15 },
    Site { fusion: :calculate, start: 1, end: 3, saved: 5 },
    Site { fusion: :calculate, start: 1, end: 4, saved: 10 },
    Site { fusion: :calculate, start: 2, end: 4, saved: 5 },
  ]
}

test "code that never ran has no sites" { expect sites_of(increment, [0, 0, 0, 0, 0]) == [] }

test "a run that fails partway saves only what it reached" {
  expect sites_of(increment, [5, 5, 5, 3, 3]).map(site => site.saved) == [10, 13, 5, 8, 3]
}

test "a jump may land on a site's first instruction, but not inside it" {
  looping = increment + [Instruction.load(x), :jump(Label(0))]
  expect sites_of(looping, [1, 9, 9, 9, 9, 9, 0], places: [1]).map(site => (site.start, site.end))
    == [(1, 3), (1, 4), (2, 4)]
}

expect Fusion.all.all(fusion => fusion.core[0] != :source)

test "a label that no jump names doesn't split a site" {
  expect sites_of(increment, [5, 5, 5, 5, 5], places: [2]) == sites_of(increment, [5, 5, 5, 5, 5])
}
