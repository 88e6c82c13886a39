// Every group of `size` acceptors, with a bit for each member.
fn groups_of(acceptor_count: Int, size: Int) -> List<Int> {
  List
    .filled_by(1 << acceptor_count, group => Int(group))
    .filter(group => group.to_radix(2, 1).count("1") == size)
}

// Tries all the quorums, with no arithmetic on their sizes.
fn always_overlap(acceptor_count: Int, fast: Int, recovery: Int) -> Bool {
  fasts = groups_of(acceptor_count, fast)
  recoveries = groups_of(acceptor_count, recovery)
  not fasts.is_empty() and not recoveries.is_empty() and recoveries.all(one => {
    recoveries.all(other => (one & other) != 0)
      and fasts.all(first => fasts.all(second => (one & first & second) != 0))
  })
}

fn is_allowed(acceptor_count: AcceptorCount, fast: Int, recovery: Int) -> Bool {
  _ = Quorums.choose(acceptor_count, fast, recovery) catch _ { return false }
  true
}

test "sizes are allowed just if there are such quorums, and they always overlap" {
  for count in 1..=8 {
    for fast in -1..=count + 1 {
      for recovery in -1..=count + 1 {
        expect is_allowed(count, fast, recovery) == always_overlap(count, fast, recovery)
      }
    }
  }
}

test "a size that's left out is the usual one, whatever the other is" {
  expect Quorums.choose(5, none, none) == Quorums { fast: 4, recovery: 3 }
  expect Quorums.choose(5, 5, none) == Quorums { fast: 5, recovery: 3 }
  expect Quorums.choose(5, none, 5) == Quorums { fast: 4, recovery: 5 }
  expect Quorums.choose(5, 3, none) fails :fast_too_small(4, 3)
}

test "a refusal gives the smallest size that would do" {
  expect Quorums.choose(9, 9, 1) fails :recovery_too_small(5)
  expect Quorums.choose(9, 1, 6) fails :fast_too_small(7, 6)
  expect Quorums.choose(9, 1, 7) fails :fast_too_small(6, 7)
}

test "the largest and smallest numbers are out of range" {
  size = each(Int.min_value(), Int.max_value())
  expect Quorums.choose(5, size, none) fails :fast_out_of_range
  expect Quorums.choose(5, none, size) fails :recovery_out_of_range
}
