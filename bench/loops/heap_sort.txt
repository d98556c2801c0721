round = 0
while round < rounds {
  i = 0
  while i < n {
    out[i] = xs[i] ^ round
    i = i + 1
  }
  start = n / 2
  end = n
  while end > 1 {
    if start > 0 {
      start = start - 1
    } else {
      end = end - 1
      t = out[end]
      out[end] = out[0]
      out[0] = t
    }
    root = start
    child = 2 * root + 1
    while child < end {
      if child + 1 < end and out[child] < out[child + 1] {
        child = child + 1
      }
      if out[root] < out[child] {
        t = out[root]
        out[root] = out[child]
        out[child] = t
        root = child
        child = 2 * root + 1
      } else {
        child = end
      }
    }
  }
  round = round + 1
}
return out[n / 2]
