// The limit on how deep the parts' stacks may be.

part of listing

// The most that the parts' depths may add up to, since a program has room for them all.
const max_total_depth = 10_000_000

fn Listing.check_depths(self, heights: [Size?]) fails BuildError {
  claim succeeds == @is_shallow(heights)

  var total = 0
  for index, part in @outline.parts {
    invariant total == @total_depth(index, heights) <= max_total_depth

    total += @depth_of(index, heights)
    if total > max_total_depth { fail BuildError { at: part.start, mistake: :stack_too_deep } }
  }
}

// Returns the most values that the part at this index has on its stack.
pub fn Listing.depth_of(self, index: Size, heights: [Size?]) -> Size {
  claim result == @total_depth(index + 1, heights) - @total_depth(index, heights)

  var depth = 0
  start = @outline.parts[index].start
  end = @outline.parts.get(index + 1)?.start else heights.size
  for offset, height in heights[start..end] {
    invariant depth == greatest(heights, start, start + offset)

    if height is some(reached) { depth = max(depth, reached) }
  }

  depth
}
