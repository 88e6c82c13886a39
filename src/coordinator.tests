import ./model { Model, ballot }
import ./quorums { Quorums }

// Commands 0 and 1 commute. A recovery quorum is three acceptors, and a fast quorum four.
fn five_acceptors() -> Config { Model { commuting: [(0, 1)] }.config(5) }

fn kept_after(last_votes: [Ballot]) -> List<Command> {
  var promises = Tally.new(five_acceptors())
  for acceptor, vote in last_votes { _ = promises.record(acceptor, vote) }
  kept_history(promises, five_acceptors()).commands
}

test "recovery keeps what a fast quorum may have chosen" {
  expect kept_after([ballot(0, [3, 2]), ballot(0, [2, 3]), ballot(0, [2, 3])]) == [2, 3]
  expect kept_after([ballot(0, [2]), ballot(0, [3]), ballot(0, [])]) == []

  // Different quorums may have chosen 0 and 1.
  expect kept_after([ballot(0, [0, 2]), ballot(0, [1, 3]), ballot(0, [1, 0])]) == [0, 1]
}

test "recovery follows the latest round, even if one acceptor alone reports it" {
  expect kept_after([ballot(0, [2, 3]), ballot(0, [2, 3]), ballot(1, [3, 2])]) == [3, 2]
  expect kept_after([ballot(1, [3]), ballot(1, [3]), ballot(2, [3, 2])]) == [3, 2]
  expect kept_after([ballot(1, [3]), ballot(1, [3]), ballot(1, [3, 2])]) == [3, 2]
}

test "a collision starts a recovery round, and a fast round follows it" {
  config = five_acceptors()
  var coordinator = Coordinator.new(config)
  expect coordinator.receive(:vote(0, ballot(0, [0, 1, 2])), config) is none
  expect coordinator.receive(:vote(1, ballot(0, [1, 0])), config) is none
  expect coordinator.receive(:vote(1, ballot(0, [1, 0, 3])), config) == :prepare(1)
  expect coordinator.cause == :collision(1, 0, Clash { first: 3, second: 2 })

  expect coordinator.receive(:promise(0, 1, ballot(0, [0, 1, 2])), config) is none
  expect coordinator.receive(:promise(0, 1, ballot(0, [0, 1, 2])), config) is none
  expect coordinator.receive(:promise(1, 1, ballot(0, [1, 0, 3])), config) is none
  expect coordinator.receive(:promise(2, 1, ballot(0, [0, 1, 3])), config)
    == :request(ballot(1, [0, 1, 3, 2]))
  expect coordinator.receive(:promise(3, 1, ballot(0, [2])), config) is none
  expect coordinator.receive(:propose(4), config) == :request(ballot(1, [0, 1, 3, 2, 4]))

  vote = ballot(1, [0, 1, 3, 2])
  for acceptor in 0..3 {
    expect coordinator.receive(:vote(acceptor, vote), config) is none
  }

  expect coordinator.receive(:vote(3, vote), config) == :prepare(2)
  expect coordinator.cause == :recovered
}

test "recovery also orders a command that only a promise has mentioned" {
  config = five_acceptors()
  var coordinator = Coordinator.new(config)
  _ = coordinator.receive(:vote(0, ballot(0, [2])), config)
  _ = coordinator.receive(:vote(1, ballot(0, [3])), config)
  _ = coordinator.receive(:promise(0, 1, ballot(0, [2])), config)
  _ = coordinator.receive(:promise(1, 1, ballot(0, [3])), config)
  expect coordinator.receive(:promise(2, 1, ballot(0, [3, 0])), config)
    == :request(ballot(1, [3, 2, 0]))
}

test "the timer repeats the last request, and gives up on a stuck fast round" {
  config = five_acceptors()
  var coordinator = Coordinator.new(config)
  for acceptor in 0..4 {
    _ = coordinator.receive(:vote(acceptor, ballot(0, [0])), config)
  }

  for _ in 0..5 {
    expect coordinator.on_timer(config) == :request(ballot(0, []))
  }

  for acceptor in 0..3 {
    _ = coordinator.receive(:vote(acceptor, ballot(0, [0, 2])), config)
  }

  for _ in 0..2 {
    expect coordinator.on_timer(config) == :request(ballot(0, []))
  }

  for _ in 0..5 { expect coordinator.on_timer(config) == :prepare(1) }
  expect coordinator.cause == :timeout(2)

  for acceptor in 0..3 {
    _ = coordinator.receive(:promise(acceptor, 1, ballot(0, [0, 2])), config)
  }

  for _ in 0..5 {
    expect coordinator.on_timer(config) == :request(ballot(1, [0, 2]))
  }
}

test "each round waits for a recovery quorum's promises, and a recovery for the larger quorum's votes" {
  (fast, recovery, larger) = each((5, 3, 5), (4, 4, 4), (3, 5, 5), (4, 3, 4))
  config = Config { ..five_acceptors(), quorums: Quorums { fast, recovery } }
  var coordinator = Coordinator.new(config)
  _ = coordinator.receive(:vote(0, ballot(0, [2, 3])), config)
  expect coordinator.receive(:vote(1, ballot(0, [3, 2])), config) == :prepare(1)
  for acceptor in 0..recovery {
    reply = coordinator.receive(:promise(acceptor, 1, ballot(0, [2, 3])), config)
    expect if acceptor + 1 < recovery {
      reply is none
    } else {
      reply == :request(ballot(1, [2, 3]))
    }
  }

  for acceptor in 0..larger {
    reply = coordinator.receive(:vote(acceptor, ballot(1, [2, 3])), config)
    expect if acceptor + 1 < larger { reply is none } else { reply == :prepare(2) }
  }

  for acceptor in 0..recovery {
    reply = coordinator.receive(:promise(acceptor, 2, ballot(1, [2, 3])), config)
    expect if acceptor + 1 < recovery {
      reply is none
    } else {
      reply == :request(ballot(2, [2, 3]))
    }
  }
}
