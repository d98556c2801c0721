round = 0
while round < rounds {
  i = 0
  while i < n {
    out[i] = 1
    i = i + 1
  }
  count = 0
  i = 2
  while i < n {
    if out[i] {
      count = count + 1
      j = i * i
      while j < n {
        out[j] = 0
        j = j + i
      }
    }
    i = i + 1
  }
  round = round + 1
}
return count
