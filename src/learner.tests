import ./model { Few, Model, all_sequences, ballot, history_of }

test "a fast quorum's common prefix is learned, however it's spelled" {
  config = Model { commuting: [(0, 1)] }.config(4)
  var learner = Learner.new(config)
  expect learner.on_vote(0, ballot(0, [0, 1, 2]), config).is_empty()
  expect learner.on_vote(1, ballot(0, [1, 0, 3]), config).is_empty()
  expect learner.on_vote(2, ballot(0, [1]), config) == [History.of([1])]
  expect learner.on_vote(3, ballot(0, [0, 1, 2]), config) == [History.of([0, 1])]
  expect learner.learned == History.of([1, 0])
}

test "votes from different rounds don't make a quorum, and nor does one that's repeated" {
  config = Model { commuting: [] }.config(3)
  var learner = Learner.new(config)
  expect learner.on_vote(0, ballot(0, [0]), config).is_empty()
  expect learner.on_vote(1, ballot(1, [0]), config).is_empty()
  expect learner.on_vote(1, ballot(1, [0]), config).is_empty()
  expect learner.on_vote(2, ballot(1, [0]), config) == [History.of([0])]
}

type OneOfFour = Int where 0 <= it < 4

test "what's learned is the smallest extension of all that a quorum has in common" (
  model: Model,
  arrivals: List<(OneOfFour, Few)>,
  ending: List<Few>,
) {
  config = model.config(4)
  var learner = Learner.new(config), votes = List.filled(4, List<Few>())
  everywhere = ending.flat_map(command => List.filled_by(4, at => (OneOfFour(at), command)))
  for (acceptor, command) in arrivals + everywhere {
    votes[acceptor].push_unique(command)
    _ = learner.on_vote(acceptor, Ballot { round: 0, history: history_of(votes[acceptor]) }, config)
  }

  chosen = all_sequences().filter(sequence => {
    votes.count(vote => model.is_prefix(sequence, history_of(vote).commands)) >= 3
  })

  expect chosen.all(sequence => model.is_prefix(sequence, learner.learned.commands))
  expect learner.learned.commands.all(command => chosen.any(sequence => sequence.has(command)))
}
