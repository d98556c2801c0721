i = 0
while i < n {
  j = 0
  while j < n - i - 1 {
    if xs[j] > xs[j + 1] {
      t = xs[j]
      xs[j] = xs[j + 1]
      xs[j + 1] = t
    }
    j = j + 1
  }
  i = i + 1
}
return xs[n / 2]
