test needs_branch {
  // One condition, which is entered one time in 20 or less, and then more often.
  100, 0, 0    => true
  100, 5, 5    => true
  99, 5, 5     => false
  100, 50, 50  => false
  100, 99, 99  => false
  // The first of several, which is a toss-up from a third of the runs to two thirds.
  99, 32, 1    => true
  99, 33, 1    => false
  99, 66, 1    => false
  99, 67, 1    => true
  100, 10, 6   => false
  100, 100, 50 => false
}

expect needs_branch(1 << 56, 1 << 56, 1) and not needs_branch(1 << 56, 1 << 56, 1 << 56)
