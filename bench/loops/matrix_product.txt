i = 0
while i < n {
  j = 0
  while j < n {
    sum = 0
    k = 0
    while k < n {
      sum = sum + xs[i * n + k] * ys[k * n + j]
      k = k + 1
    }
    out[i * n + j] = sum
    j = j + 1
  }
  i = i + 1
}
return out[n + 1]
