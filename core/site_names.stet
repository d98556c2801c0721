// The names by which a host is told what was fused. They have no say in what is fused, which goes
// by the catalog in opcode.stet.

import ./instruction { Instruction }

// Stands for one instruction in a fusion's core. Hosts know this type as Part.
pub type InstructionKind =
  | source
  | store
  | operator
  | add
  | multiply
  | comparison
  | get
  | set
  | jump
  | branch

// A name for sites. A site gets it by having the instructions of its `core`.
//
// The other two columns only describe its simplest form to a host, and the package never reads
// them. That form has up to `sources` sources just before the core, and if it `may_store`, a store
// of the result.
pub table Fusion    | sources: Size | core: [InstructionKind]               | may_store: Bool {
  assign            | 1             | [:store]                              | false
  calculate         | 2             | [:operator]                           | true
  get_item          | 1             | [:get]                                | true
  set_item          | 2             | [:set]                                | false
  add_product       | 3             | [:multiply, :add]                     | true
  multiply_add      | 2             | [:multiply, :source, :add]            | true
  get_at_sum        | 2             | [:add, :get]                          | true
  add_item          | 2             | [:get, :add]                          | true
  test_branch       | 1             | [:branch]                             | false
  compare_branch    | 2             | [:comparison, :branch]                | false
  test_item_branch  | 1             | [:get, :branch]                       | false
  left_item_branch  | 1             | [:get, :source, :comparison, :branch] | false
  right_item_branch | 2             | [:get, :comparison, :branch]          | false
  step_jump         | 2             | [:add, :store, :jump]                 | false
  step_branch       | 2             | [:add, :store, :source, :source, :comparison, :branch] | false
}

// A place where one dispatch stands for the instructions in start..end, and the dispatches that it
// saves on a trial's counts. If it has the cores of several fusions, it's named after the last.
pub data Site { fusion: Fusion, start: Size, end: Size, saved: Int } where start < end

pub fn InstructionKind.matches(self, instruction: Instruction) -> Bool {
  match self {
    :source => instruction is :push(_) | :load(_) | :load_local(_) | :size(_)
    :store => instruction is :store(_) | :store_local(_)
    :operator => instruction.pops == 2 and instruction.pushes == 1
    :add => instruction is :add
    :multiply => instruction is :multiply
    :comparison =>
      instruction is :equal | :not_equal | :less | :less_or_equal | :greater | :greater_or_equal
    :get => instruction is :get(_)
    :set => instruction is :set(_)
    :jump => instruction is :jump(_)
    :branch => instruction is :jump_if(_) | :jump_unless(_)
  }
}

const longest_first =
  Fusion.all.filter(fusion => fusion != :assign).sorted_by(fusion => -fusion.core.size)

// Names a site by its instructions. One that has no other core only moves values.
pub fn fusion_of(instructions: [Instruction]) -> Fusion {
  for end in reverse 1..=instructions.size {
    for fusion in longest_first {
      if fusion.core_ends(instructions[..end]) { return fusion }
    }
  }

  :assign
}

fn Fusion.core_ends(self, instructions: [Instruction]) -> Bool {
  start = instructions.size - @core.size
  start >= 0 and @core.size.all_below(index => @core[index].matches(instructions[start + index]))
}
