round = 0
while round < rounds {
  i = 0
  while i < n {
    bin = xs[i] % 1000
    out[bin] = out[bin] + 1
    i = i + 1
  }
  round = round + 1
}
return out[7]
