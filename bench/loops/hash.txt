round = 0
while round < rounds {
  i = 0
  while i < size xs {
    h = (h * 31 + xs[i]) % 1000000007
    x = ((x << 5) ^ (x >> 3) ^ xs[i]) & 4294967295
    i = i + 1
  }
  round = round + 1
}
return h ^ x
