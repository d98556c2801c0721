i = 1
while i < n {
  key = xs[i]
  j = i - 1
  while j >= 0 and xs[j] > key {
    xs[j + 1] = xs[j]
    j = j - 1
  }
  xs[j + 1] = key
  i = i + 1
}
return xs[n / 2]
