import ./model { ballot }

test "in a fast round, commands are accepted once each, as they arrive" {
  var acceptor = Acceptor.new(7)
  expect acceptor.receive(:propose(2)) == :vote(7, ballot(0, [2]))
  expect acceptor.receive(:propose(0)) == :vote(7, ballot(0, [2, 0]))
  expect acceptor.receive(:propose(2)) is none
  expect acceptor.receive(:request(ballot(0, []))) == :vote(7, ballot(0, [2, 0]))
}

test "a promise ends the voting in earlier rounds" {
  var acceptor = Acceptor.new(0)
  _ = acceptor.receive(:propose(1))
  expect acceptor.receive(:prepare(2)) == :promise(0, 2, ballot(0, [1]))
  expect acceptor.receive(:propose(0)) is none
  expect acceptor.receive(:prepare(1)) is none
  expect acceptor.receive(:request(ballot(1, [3]))) is none
  expect acceptor.receive(:prepare(2)) == :promise(0, 2, ballot(0, [1]))
}

test "a recovery round follows the coordinator, and the next fast one adds what was held back" {
  var acceptor = Acceptor.new(0)
  expect acceptor.receive(:request(ballot(1, [1]))) == :vote(0, ballot(1, [1]))
  expect acceptor.receive(:propose(3)) is none
  expect acceptor.receive(:request(ballot(1, [1, 0, 2]))) == :vote(0, ballot(1, [1, 0, 2]))
  expect acceptor.receive(:request(ballot(1, [1, 0]))) == :vote(0, ballot(1, [1, 0, 2]))
  expect acceptor.receive(:prepare(1)) is none
  expect acceptor.receive(:request(ballot(2, [1, 0, 2]))) == :vote(0, ballot(2, [1, 0, 2, 3]))
}
