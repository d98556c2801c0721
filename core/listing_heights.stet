// Works out the stack's height at each instruction, and checks that every path agrees with it.

part of listing

// Follows every path from the start of each part, and visits each instruction once.
fn Listing.find_heights(self) -> List<Size?> fails BuildError {
  claim if succeeds { @has_heights(result) }

  // Any other heights that are right only add those of code that no path reaches.
  claim every right: List<Size?> {
    if @has_heights(right) and @is_shallow(right) { succeeds and are_among(result, right) }
  }

  var heights = List<Size?>.filled(@instructions.size, none)

  // A call's results may take a height past 64 bits, before its arrival is refused.
  var arrivals = List<(Size, i128)>()
  for part in reverse @outline.parts { arrivals.push((part.start, part.signature.takes)) }
  while arrivals.pop() is some((at, height)) {
    invariant heights.size == @instructions.size and @has_starts(heights, arrivals)
    invariant every from in 0..heights.size { @hands_on(from, heights, arrivals) }
    invariant every right: List<Size?> {
      if @has_heights(right) {
        are_among(heights, right)
          and every arrival in arrivals { is_expected(arrival.0, arrival.1, right, []) }
      }
    }

    if height > max_total_depth {
      prove every right: List<Size?> {
        if @has_heights(right) { not @is_shallow(right) }
      } by {
        total_covers_each_height(self, @outline.parts.size, right, at)
      }

      // The earlier parts have all their heights, and may have taken the total over already.
      @check_depths(heights)
      fail BuildError { at: @outline.part_at(at).start, mistake: :stack_too_deep }
    }

    instruction = @instructions[at]
    if instruction is :leave and height != @outline.part_at(at).signature.gives {
      fail BuildError { at, mistake: :wrong_results }
    }

    if heights[at] is some(known) {
      if known != height { fail BuildError { at, mistake: :uneven_stack } }
      continue
    }

    heights[at] = Size(height)
    (pops, pushes) = @effect(instruction)
    if height < pops { fail BuildError { at, mistake: :stack_underflow } }
    after = height - pops + pushes
    if instruction is not :call(_) and @target(at) is some(target) {
      arrivals.push((target, after))
    }

    if instruction.falls_through() { arrivals.push((at + 1, after)) }
  }

  heights
}
