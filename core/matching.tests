// The search's proofs take the tables as saying what fits, so this checks every bit of them.

import ../tests/support/wording

fn is_in(opcodes: Opcodes, index: Size) -> Bool { (opcodes[index / 64] >> (index % 64)) & 1 == 1 }

test "the tables say just what each opcode's name does" {
  for index in 0..set_size * 64 {
    parts = wording.catalog.get(index) else []
    for depth in 0..max_steps {
      expect is_in(tables.ending[depth], index) == (depth + 1 == parts.size)
    }

    for depth in 0..=max_steps {
      for single in Opcode.all[..single_count] {
        for is_linked in [false, true] {
          word = wording.Word { name: single.name, is_linked }
          fits = parts.get(depth) is some(part) and wording.fits(word, part)
          expect is_in(tables.fitting[index_of(depth, single, is_linked)], index) == fits
        }
      }
    }
  }
}

test "the single steps come first" {
  for index, opcode in Opcode.all { expect opcode.name.contains("_") == (index >= single_count) }
}
