i = 1
while i < n {
  out[i] = out[i - 1] + xs[i] % 19
  i = i + 1
}
round = 0
while round < rounds {
  i = 0
  while i < n {
    key = ys[i]
    low = 0
    high = n
    while low < high {
      middle = (low + high) / 2
      if out[middle] < key {
        low = middle + 1
      } else {
        high = middle
      }
    }
    if low < n and out[low] == key {
      found = found + 1
    }
    i = i + 1
  }
  round = round + 1
}
return found
