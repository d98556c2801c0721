// Checks a program's instructions before they can run.

import ./instruction { Instruction, Label }
import ./outline { Count, Outline }

// The most that the parts' depths may add up to, since a program has room for them all.
const max_total_depth = 10_000_000

pub table Mistake     | message: Str {
  unknown_variable    | "the variable is from another builder"
  unknown_array       | "the array is from another builder"
  unknown_label       | "the label is from another builder"
  unknown_local       | "the local is from another builder"
  unknown_routine     | "the routine is from another builder"
  label_not_placed    | "the label was never placed"
  label_placed_twice  | "the label was already placed"
  routine_not_begun   | "the routine was never begun"
  routine_begun_twice | "the routine was already begun"
  wrong_part          | "the label, the local or the leave belongs in another part"
  stack_underflow     | "the stack has too few values"
  uneven_stack        | "two paths arrive with different numbers of values on the stack"
  wrong_results       | "the routine leaves the wrong number of values"
  stack_too_deep      | "the parts' stacks add up to more than 10,000,000 values"
  negative_count      | "the routine takes or gives a negative number of values"
}

// `at` is the position of the instruction, counting from 0.
pub data BuildError { at: Size, mistake: Mistake }

pub BuildError is Shown {
  fn text(self) -> Text { "instruction {@at}: {@mistake.message}" }
}

// Instructions that have passed every check. Each part ends with a halt or a leave.
pub type Listing {
  pub readonly instructions: List<Instruction>,
  pub readonly variable_count: Size,
  pub readonly array_count: Size,
  pub readonly outline: Outline,
  // The number of values on its part's stack before each instruction, or none if no path reaches
  // it.
  pub readonly heights: List<Size?>,
  // The position of each label.
  pub readonly places: List<Size?>,
}

// Closes the last part, so that it can run off its end or jump there.
pub fn Listing.new(
  take instructions: List<Instruction>,
  take places: List<Size?>,
  variable_count: Size,
  array_count: Size,
  take outline: Outline = Outline.new(),
) -> Listing fails BuildError {
  claim if succeeds {
    result.is_made_of(old instructions, old places, variable_count, array_count, old outline)
      and result.is_good()
  }

  // A script is only refused if there's no good listing of it.
  claim every good: Listing {
    if good.is_made_of(old instructions, old places, variable_count, array_count, old outline)
        and good.is_good() {
      succeeds
    }
  }

  instructions.push(outline.closer())
  var listing = Listing { instructions, variable_count, array_count, outline, heights: [], places }
  for at, instruction in listing.instructions {
    if listing.naming_mistake(at, instruction) is some(mistake) { fail BuildError { at, mistake } }
  }

  listing.heights = listing.find_heights()
  listing.check_depths(listing.heights)
  listing
}

// If the instruction at this position is a jump, this is where its label was placed. If it's a
// call, it's where its routine starts.
pub spec fn Listing.landing_of(self, at: Int) -> Size? {
  instruction = @instructions.get(at) else return none
  match instruction {
    :jump(label) | :jump_if(label) | :jump_unless(label) => if Int(label) < @places.size {
      @places[Int(label)]
    } else {
      none
    }
    :call(routine) => @outline.part_of(routine)?.start
    else => none
  }
}

// Returns the position that the instruction at this one may jump to, or calls.
pub fn Listing.target(self, at: Size) -> Size? {
  claim result == @landing_of(at)

  if @instructions[at] is :call(routine) { return @outline.part_of(routine)?.start }
  @places[Int(try @instructions[at].label())]
}

// Returns how many values the instruction pops, and how many it pushes.
pub fn Listing.effect(self, instruction: Instruction) -> (Count, Count) {
  if instruction is :call(routine) and @outline.part_of(routine) is some(part) {
    return (part.signature.takes, part.signature.gives)
  }

  (instruction.pops, instruction.pushes)
}

// A routine's first instruction counts as a place that a jump can land on, even if nothing calls
// it. So does the one after a call.
pub spec fn Listing.is_entry(self, at: Int) -> Bool {
  @instructions.get(at - 1) is some(:call(_))
    or any index, part in @outline.parts { index > 0 and part.start == at }
}

// Says for each instruction whether a jump can land on it.
pub fn Listing.landings(self) -> List<Bool> {
  claim result.size == @instructions.size
  claim every to in 0..result.size {
    result[to] == (@is_entry(to) or any from in 0..@instructions.size { @landing_of(from) == to })
  }

  var is_landing = List.filled(@instructions.size, false)
  for part in @outline.parts[1..] { is_landing[part.start] = true }
  for from in 0..@instructions.size {
    if @target(from) is some(to) { is_landing[to] = true }
    if @instructions[from] is :call(_) { is_landing[from + 1] = true }
  }

  is_landing
}

fn Listing.naming_mistake(self, at: Size, instruction: Instruction) -> Mistake? {
  claim (result is none) == @knows_names(at, instruction)

  if instruction is :load(variable) | :store(variable) and Int(variable) >= @variable_count {
    return :unknown_variable
  }

  if instruction is :get(array) | :set(array) | :size(array) and Int(array) >= @array_count {
    return :unknown_array
  }

  if instruction is :load_local(local) | :store_local(local) {
    if Int(local) >= @outline.local_count() { return :unknown_local }
    if not @outline.part_at(at).has(local) { return :wrong_part }
  }

  if instruction is :call(routine) {
    if Int(routine) >= @outline.routines.size { return :unknown_routine }
    if @outline.part_of(routine) is none { return :routine_not_begun }
  }

  if instruction is :leave and @outline.index_at(at) == 0 { return :wrong_part }
  label = try instruction.label()
  place = @places.get(Int(label)) else return :unknown_label
  to = place else return :label_not_placed
  if @outline.index_at(to) != @outline.index_at(at) { :wrong_part } else { none }
}

// Follows every path from the start of each part, and visits each instruction once.
fn Listing.find_heights(self) -> List<Size?> fails BuildError {
  claim if succeeds { @has_heights(result) }

  // Any other heights that are right only add those of code that no path reaches.
  claim every right: List<Size?> {
    if @has_heights(right) and @is_shallow(right) { succeeds and are_among(result, right) }
  }

  var heights = List<Size?>.filled(@instructions.size, none)

  // A call's results may take a height past 64 bits, before its arrival is refused.
  var arrivals = List<(Size, i128)>()
  for part in reverse @outline.parts { arrivals.push((part.start, part.signature.takes)) }
  while arrivals.pop() is some((at, height)) {
    invariant heights.size == @instructions.size and @has_starts(heights, arrivals)
    invariant every from in 0..heights.size { @hands_on(from, heights, arrivals) }
    invariant every right: List<Size?> {
      if @has_heights(right) {
        are_among(heights, right)
          and every arrival in arrivals { is_expected(arrival.0, arrival.1, right, []) }
      }
    }

    if height > max_total_depth {
      prove every right: List<Size?> {
        if @has_heights(right) { not @is_shallow(right) }
      } by {
        total_covers_each_height(self, @outline.parts.size, right, at)
      }

      // The earlier parts have all their heights, and may have taken the total over already.
      @check_depths(heights)
      fail BuildError { at: @outline.part_at(at).start, mistake: :stack_too_deep }
    }

    instruction = @instructions[at]
    if instruction is :leave and height != @outline.part_at(at).signature.gives {
      fail BuildError { at, mistake: :wrong_results }
    }

    if heights[at] is some(known) {
      if known != height { fail BuildError { at, mistake: :uneven_stack } }
      continue
    }

    heights[at] = Size(height)
    (pops, pushes) = @effect(instruction)
    if height < pops { fail BuildError { at, mistake: :stack_underflow } }
    after = height - pops + pushes
    if instruction is not :call(_) and @target(at) is some(target) {
      arrivals.push((target, after))
    }

    if instruction.falls_through() { arrivals.push((at + 1, after)) }
  }

  heights
}

fn Listing.check_depths(self, heights: [Size?]) fails BuildError {
  claim succeeds == @is_shallow(heights)

  var total = 0
  for index, part in @outline.parts {
    invariant total == @total_depth(index, heights) <= max_total_depth

    total += @depth_of(index, heights)
    if total > max_total_depth { fail BuildError { at: part.start, mistake: :stack_too_deep } }
  }
}

// Returns the most values that the part at this index has on its stack.
pub fn Listing.depth_of(self, index: Size, heights: [Size?]) -> Size {
  claim result == @total_depth(index + 1, heights) - @total_depth(index, heights)

  var depth = 0
  start = @outline.parts[index].start
  end = @outline.parts.get(index + 1)?.start else heights.size
  for offset, height in heights[start..end] {
    invariant depth == greatest(heights, start, start + offset)

    if height is some(reached) { depth = max(depth, reached) }
  }

  depth
}

pub spec fn Listing.is_made_of(
  self,
  instructions: [Instruction],
  places: [Size?],
  variable_count: Size,
  array_count: Size,
  outline: Outline,
) -> Bool {
  @instructions == instructions + [if outline.parts.size == 1 { :halt } else { :leave }]
    and @places == places
    and @variable_count == variable_count
    and @array_count == array_count
    and identical(@outline, outline)
}

pub spec fn Listing.is_good(self) -> Bool {
  @has_heights(@heights)
    and @is_shallow(@heights)
    and every at, instruction in @instructions { @knows_names(at, instruction) }
}

// The parts' depths add up to no more than the limit.
spec fn Listing.is_shallow(self, heights: [Size?]) -> Bool {
  @total_depth(@outline.parts.size, heights) <= 10_000_000
}

// The sum of the depths of the first `count` parts.
spec fn Listing.total_depth(self, count: Int, heights: [Size?]) -> Int {
  claim result >= 0

  if not 0 < count <= @outline.parts.size { return 0 }
  end = @outline.parts.get(count)?.start else heights.size
  @total_depth(count - 1, heights) + greatest(heights, @outline.parts[count - 1].start, end)
}

// The greatest of the heights in start..end, or 0 if there are none.
spec fn greatest(heights: [Size?], start: Int, end: Int) -> Int {
  decreases max(end - start, 0)
  claim result >= 0
    and every at in max(start, 0)..min(end, heights.size) { (heights[at] else 0) <= result }

  if end <= start { return 0 }
  last = if 0 < end <= heights.size { heights[end - 1] else 0 } else { 0 }
  max(greatest(heights, start, end - 1), last)
}

// Each of the heights that's known is the same in `all`.
spec fn are_among(heights: [Size?], all: [Size?]) -> Bool {
  heights.size == all.size and every at, known in heights { known is none or known == all[at] }
}

proof fn fewer_heights_are_no_greater(heights: [Size?], all: [Size?], start: Int, end: Int) {
  require are_among(heights, all)
  decreases max(end - start, 0)
  claim greatest(heights, start, end) <= greatest(all, start, end)

  if start < end { fewer_heights_are_no_greater(heights, all, start, end - 1) }
}

proof fn fewer_heights_are_no_deeper(listing: Listing, count: Int, heights: [Size?], all: [Size?]) {
  about listing.total_depth(count, heights), listing.total_depth(count, all)
  claim if are_among(heights, all) {
    listing.total_depth(count, heights) <= listing.total_depth(count, all)
  }

  if are_among(heights, all) and 0 < count <= listing.outline.parts.size {
    end = listing.outline.parts.get(count)?.start else heights.size
    fewer_heights_are_no_deeper(listing, count - 1, heights, all)
    fewer_heights_are_no_greater(heights, all, listing.outline.parts[count - 1].start, end)
  }
}

proof fn total_covers_each_height(listing: Listing, count: Int, heights: [Size?], at: Size) {
  claim if 0 < count <= listing.outline.parts.size
      and at < heights.size
      and at < (listing.outline.parts.get(count)?.start else heights.size) {
    (heights[at] else 0) <= listing.total_depth(count, heights)
  }

  if count > 1 { total_covers_each_height(listing, count - 1, heights, at) }
}

spec fn Listing.knows_names(self, at: Size, instruction: Instruction) -> Bool {
  match instruction {
    :load(variable) | :store(variable) => Int(variable) < @variable_count
    :get(array) | :set(array) | :size(array) => Int(array) < @array_count
    :load_local(local) | :store_local(local) => @outline.part_at(at).has(local)
    :call(routine) => @outline.part_of(routine) is not none
    :leave => @outline.index_at(at) > 0
    :jump(label) | :jump_if(label) | :jump_unless(label) => Int(label) < @places.size
      and @places[Int(label)] is some(to)
      and @outline.index_at(to) == @outline.index_at(at)
    else => true
  }
}

// Each part's stack starts with its arguments. On every path it has these heights, enough for each
// instruction, and just its results at a leave.
pub spec fn Listing.has_heights(self, heights: [Size?]) -> Bool {
  heights.size == @instructions.size
    and @has_starts(heights, [])
    and every at in 0..heights.size { @hands_on(at, heights, []) }
}

spec fn Listing.has_starts(self, heights: [Size?], arrivals: [(Size, i128)]) -> Bool {
  every part in @outline.parts {
    is_expected(part.start, part.signature.takes, heights, arrivals)
  }
}

spec fn Listing.hands_on(self, at: Int, heights: [Size?], arrivals: [(Size, i128)]) -> Bool {
  require 0 <= at < heights.size, heights.size == @instructions.size

  height = heights[at] else return true
  instruction = @instructions[at]
  (pops, pushes) = @effect(instruction)
  after = height - pops + pushes
  height >= pops
    and (instruction is not :leave or height == @outline.part_at(at).signature.gives)
    and (instruction is :jump(_) | :halt | :leave or is_expected(at + 1, after, heights, arrivals))
    and if instruction is not :call(_) and @landing_of(at) is some(to) {
      is_expected(to, after, heights, arrivals)
    }
}

// The position has this height, or is waiting to be visited with it.
spec fn is_expected(at: Int, height: Int, heights: [Size?], arrivals: [(Size, i128)]) -> Bool {
  (0 <= at < heights.size and heights[at] is some(known) and known == height)
    or any arrival in arrivals { arrival.0 == at and arrival.1 == height }
}
