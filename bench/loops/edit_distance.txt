j = 0
while j <= n {
  out[j] = j
  j = j + 1
}
i = 1
while i <= n {
  diagonal = out[0]
  out[0] = i
  j = 1
  while j <= n {
    cost = 1
    if xs[i - 1] == ys[j - 1] {
      cost = 0
    }
    best = diagonal + cost
    if out[j] + 1 < best {
      best = out[j] + 1
    }
    other = out[j - 1] + 1
    if other < best {
      best = other
    }
    diagonal = out[j]
    out[j] = best
    j = j + 1
  }
  i = i + 1
}
return out[n]
