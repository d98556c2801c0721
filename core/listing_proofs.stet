// All of the listing's spec functions and lemmas: the terms that its claims use, and why they hold.

part of listing

// If the instruction at this position is a jump, this is where its label was placed. If it's a
// call, it's where its routine starts.
pub spec fn Listing.landing_of(self, at: Int) -> Size? {
  instruction = @instructions.get(at) else return none
  match instruction {
    :jump(label) | :jump_if(label) | :jump_unless(label) => if Int(label) < @places.size {
      @places[Int(label)]
    } else {
      none
    }
    :call(routine) => @outline.part_of(routine)?.start
    else => none
  }
}

// A routine's first instruction counts as a place that a jump can land on, even if nothing calls
// it. So does the one after a call.
pub spec fn Listing.is_entry(self, at: Int) -> Bool {
  @instructions.get(at - 1) is some(:call(_))
    or any index, part in @outline.parts { index > 0 and part.start == at }
}

pub spec fn Listing.is_made_of(
  self,
  instructions: [Instruction],
  places: [Size?],
  variable_count: Size,
  array_count: Size,
  outline: Outline,
) -> Bool {
  @instructions == instructions + [if outline.parts.size == 1 { :halt } else { :leave }]
    and @places == places
    and @variable_count == variable_count
    and @array_count == array_count
    and identical(@outline, outline)
}

pub spec fn Listing.is_good(self) -> Bool {
  @has_heights(@heights)
    and @is_shallow(@heights)
    and every at, instruction in @instructions { @knows_names(at, instruction) }
}

spec fn Listing.knows_names(self, at: Size, instruction: Instruction) -> Bool {
  match instruction {
    :load(variable) | :store(variable) => Int(variable) < @variable_count
    :get(array) | :set(array) | :size(array) => Int(array) < @array_count
    :load_local(local) | :store_local(local) => @outline.part_at(at).has(local)
    :call(routine) => @outline.part_of(routine) is not none
    :leave => @outline.index_at(at) > 0
    :jump(label) | :jump_if(label) | :jump_unless(label) => Int(label) < @places.size
      and @places[Int(label)] is some(to)
      and @outline.index_at(to) == @outline.index_at(at)
    else => true
  }
}

// Each part's stack starts with its arguments. On every path it has these heights, enough for each
// instruction, and just its results at a leave.
pub spec fn Listing.has_heights(self, heights: [Size?]) -> Bool {
  heights.size == @instructions.size
    and @has_starts(heights, [])
    and every at in 0..heights.size { @hands_on(at, heights, []) }
}

spec fn Listing.has_starts(self, heights: [Size?], arrivals: [(Size, i128)]) -> Bool {
  every part in @outline.parts {
    is_expected(part.start, part.signature.takes, heights, arrivals)
  }
}

spec fn Listing.hands_on(self, at: Int, heights: [Size?], arrivals: [(Size, i128)]) -> Bool {
  require 0 <= at < heights.size, heights.size == @instructions.size

  height = heights[at] else return true
  instruction = @instructions[at]
  (pops, pushes) = @effect(instruction)
  after = height - pops + pushes
  height >= pops
    and (instruction is not :leave or height == @outline.part_at(at).signature.gives)
    and (instruction is :jump(_) | :halt | :leave or is_expected(at + 1, after, heights, arrivals))
    and if instruction is not :call(_) and @landing_of(at) is some(to) {
      is_expected(to, after, heights, arrivals)
    }
}

// The position has this height, or is waiting to be visited with it.
spec fn is_expected(at: Int, height: Int, heights: [Size?], arrivals: [(Size, i128)]) -> Bool {
  (0 <= at < heights.size and heights[at] is some(known) and known == height)
    or any arrival in arrivals { arrival.0 == at and arrival.1 == height }
}

// The parts' depths add up to no more than the limit.
spec fn Listing.is_shallow(self, heights: [Size?]) -> Bool {
  @total_depth(@outline.parts.size, heights) <= 10_000_000
}

// The sum of the depths of the first `count` parts.
spec fn Listing.total_depth(self, count: Int, heights: [Size?]) -> Int {
  claim result >= 0

  if not 0 < count <= @outline.parts.size { return 0 }
  end = @outline.parts.get(count)?.start else heights.size
  @total_depth(count - 1, heights) + greatest(heights, @outline.parts[count - 1].start, end)
}

// The greatest of the heights in start..end, or 0 if there are none.
spec fn greatest(heights: [Size?], start: Int, end: Int) -> Int {
  decreases max(end - start, 0)
  claim result >= 0
    and every at in max(start, 0)..min(end, heights.size) { (heights[at] else 0) <= result }

  if end <= start { return 0 }
  last = if 0 < end <= heights.size { heights[end - 1] else 0 } else { 0 }
  max(greatest(heights, start, end - 1), last)
}

// Each of the heights that's known is the same in `all`.
spec fn are_among(heights: [Size?], all: [Size?]) -> Bool {
  heights.size == all.size and every at, known in heights { known is none or known == all[at] }
}

// The lemmas.

proof fn fewer_heights_are_no_greater(heights: [Size?], all: [Size?], start: Int, end: Int) {
  require are_among(heights, all)
  decreases max(end - start, 0)
  claim greatest(heights, start, end) <= greatest(all, start, end)

  if start < end { fewer_heights_are_no_greater(heights, all, start, end - 1) }
}

proof fn fewer_heights_are_no_deeper(listing: Listing, count: Int, heights: [Size?], all: [Size?]) {
  about listing.total_depth(count, heights), listing.total_depth(count, all)
  claim if are_among(heights, all) {
    listing.total_depth(count, heights) <= listing.total_depth(count, all)
  }

  if are_among(heights, all) and 0 < count <= listing.outline.parts.size {
    end = listing.outline.parts.get(count)?.start else heights.size
    fewer_heights_are_no_deeper(listing, count - 1, heights, all)
    fewer_heights_are_no_greater(heights, all, listing.outline.parts[count - 1].start, end)
  }
}

proof fn total_covers_each_height(listing: Listing, count: Int, heights: [Size?], at: Size) {
  claim if 0 < count <= listing.outline.parts.size
      and at < heights.size
      and at < (listing.outline.parts.get(count)?.start else heights.size) {
    (heights[at] else 0) <= listing.total_depth(count, heights)
  }

  if count > 1 { total_covers_each_height(listing, count - 1, heights, at) }
}
