fn result_of(source: Str) -> List<Int> {
  script = compile(source)
  program = script.build()
  var memory = program.new_memory()
  if script.arrays.get("xs") is some(xs) { memory.array(xs) = [3, 1, 2] }
  program.run(edit memory, max_jumps: 100)
}

test result_of {
  `return 9 - 2 * 3 - 1`                                   => [2]
  `return (1 + 2) * 3 == 9 & 1`                            => [1]
  `xs[1] = xs[0] + size xs return xs[1]`                   => [6]
  `while i < size xs { s = s + xs[i] i = i + 1 } return s` => [6]
  `if 1 < 2 and 3 < 2 { v = 1 } else { v = 2 } return v`   => [2]
  `if 1 < 2 and 2 < 3 { v = 1 } else { v = 2 } return v`   => [1]
}

expect compile("return(((((((((1") fails BadScript { .. }
expect compile("x = (") fails BadScript { .. }
