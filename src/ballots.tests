fn config_of(acceptor_count: AcceptorCount) -> Config {
  Config { acceptor_count, quorums: Quorums.usual(acceptor_count), conflicts: Conflicts.new() }
}

test "quorums are as small as Fast Paxos allows" {
  sizes: List<AcceptorCount> = [1, 2, 3, 4, 5, 6, 7, 8, 9]
  expect sizes.map(size => config_of(size).quorum(0)) == [1, 2, 3, 3, 4, 5, 6, 6, 7]
  expect sizes.map(size => config_of(size).quorum(1)) == [1, 2, 2, 3, 3, 4, 4, 5, 5]
}

test "a late or repeated ballot is ignored" {
  var tally = Tally.new(config_of(2))
  expect tally.record(0, Ballot { round: 1, history: History.of([0, 1]) })
  expect not tally.record(0, Ballot { round: 1, history: History.of([0, 1]) })
  expect not tally.record(0, Ballot { round: 1, history: History.of([0]) })
  expect not tally.record(0, Ballot { round: 0, history: History.of([0, 1, 2]) })
  expect tally.histories(1) == [History.of([0, 1]), History.empty()]

  expect tally.record(0, Ballot { round: 2, history: History.of([0]) })
  expect tally.histories(1) == [History.empty(), History.empty()]
}
