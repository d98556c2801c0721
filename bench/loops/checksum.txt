a = 1
round = 0
while round < rounds {
  i = 0
  while i < n {
    a = (a + xs[i]) % 65521
    b = (b + a) % 65521
    i = i + 1
  }
  round = round + 1
}
return b * 65536 + a
