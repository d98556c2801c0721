// Hosts may use any public name, even one that the package itself has no use for.

import fusevm { Count, Fusion, Part }

expect Count(3) == 3

test "a host can read each fusion's simplest form" {
  expect Fusion.all.size == 15

  fusion = Fusion.add_product
  expect fusion.sources == 3 and fusion.core == [Part.multiply, Part.add] and fusion.may_store
  expect Part.multiply.matches(:multiply) and "{Part.multiply}" == "multiply"
}
