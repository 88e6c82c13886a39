import ./coordinator { kept_history }
import ./model { Model, ballot }

// Commands 0, 1 and 2 commute. Returns each meet's prefix and acceptors.
fn meets_after(last_votes: [(Size, Ballot)]) -> List<(List<Command>, List<Size>)> {
  config = Model { commuting: [(0, 1), (0, 2), (1, 2)] }.config(12)
  var promises = Tally.new(config)
  for (acceptor, vote) in last_votes { _ = promises.record(acceptor, vote) }
  kept_meets(promises, kept_history(promises, config), config.conflicts)
    .map(meet => (copy meet.prefix.commands, copy meet.acceptors))
}

test "kept meets are sorted by their acceptors' numbers, and not as text or by command" {
  expect meets_after([(1, ballot(0, [0, 1])), (8, ballot(0, [1, 2])), (10, ballot(0, [2, 0]))])
    == [([1], [1, 8]), ([0], [1, 10]), ([2], [8, 10])]
}

test "a meet that's a prefix of another is left out, whether it's found before or after" {
  expect meets_after([(0, ballot(0, [0, 1])), (1, ballot(0, [0, 1])), (2, ballot(0, [0]))])
    == [([0, 1], [0, 1])]
  expect meets_after([(0, ballot(0, [1, 0])), (1, ballot(0, [0, 1])), (2, ballot(0, [0]))])
    == [([1, 0], [0, 1])]
}

test "a vote doesn't count if it has the command with another past, or is from an earlier round" {
  expect meets_after([(0, ballot(0, [3, 0])), (1, ballot(0, [0])), (2, ballot(0, [0, 1]))])
    == [([0], [1, 2])]
  expect meets_after([(0, ballot(0, [0, 1])), (1, ballot(1, [0])), (2, ballot(1, [0, 1]))])
    == [([0, 1], [2])]
}
