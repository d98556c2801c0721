// Checks that each instruction names only what its own part may use.

part of listing

fn Listing.naming_mistake(self, at: Size, instruction: Instruction) -> Mistake? {
  claim (result is none) == @knows_names(at, instruction)

  if instruction is :load(variable) | :store(variable) and Int(variable) >= @variable_count {
    return :unknown_variable
  }

  if instruction is :get(array) | :set(array) | :size(array) and Int(array) >= @array_count {
    return :unknown_array
  }

  if instruction is :load_local(local) | :store_local(local) {
    if Int(local) >= @outline.local_count() { return :unknown_local }
    if not @outline.part_at(at).has(local) { return :wrong_part }
  }

  if instruction is :call(routine) {
    if Int(routine) >= @outline.routines.size { return :unknown_routine }
    if @outline.part_of(routine) is none { return :routine_not_begun }
  }

  if instruction is :leave and @outline.index_at(at) == 0 { return :wrong_part }
  label = try instruction.label()
  place = @places.get(Int(label)) else return :unknown_label
  to = place else return :label_not_placed
  if @outline.index_at(to) != @outline.index_at(at) { :wrong_part } else { none }
}
