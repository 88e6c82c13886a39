import ./model { Model, all_sequences }
import ./problem

const names = ["a", "b", "c", "d"]

// These keep generated runs small.
type Nodes = u16 where 1 <= it <= 9
type Ticks = u16 where 0 <= it <= 12

data Small { acceptors: Nodes, learners: Nodes, seed: Int, delay: Nodes, gap: Ticks }

fn Small.settings(self) -> Settings {
  Settings {
    acceptors: @acceptors,
    learners: @learners,
    seed: @seed,
    delay: @delay,
    gap: @gap,
    loss: 0,
    down: 0,
    retries: 1000,
  }
}

fn problem_of(model: Model) -> Problem {
  pairs = model.commuting.filter(((a, b)) => a != b)
  lines = pairs.map(((a, b)) => "commute: {names[a]} {names[b]}\n")
  problem.parse("commands: a b c d\n" + lines.join(""))
}

fn expect_all_learned_alike(done: Run, model: Model) {
  first = done.cluster.learners[0].learned.commands
  expect first.sorted() == [0, 1, 2, 3]
  for learner in done.cluster.learners {
    expect model.spellings(first).has(learner.learned.commands)
  }
}

test "every learner ends with every command, in the same history" (model: Model, small: Small) {
  expect_all_learned_alike(run(problem_of(model), small.settings()), model)
}

type Loss = Int where 0 <= it <= 60

test "all is learned despite lost messages, while most acceptors are up" (
  model: Model,
  small: Small,
  loss: Loss,
  down: u16,
) {
  minority = down % ((small.acceptors + 1) / 2)
  settings = Settings { ..small.settings(), loss, down: minority }
  expect_all_learned_alike(run(problem_of(model), settings), model)
}

test "lost messages and silent acceptors never make commuting commands collide" (
  small: Small,
  loss: Percent,
  down: Ticks,
) {
  settings = Settings { ..small.settings(), loss, down, retries: 20 }
  expect run(problem.parse("commands: a b c d\ncommute: a b c d"), settings).collisions() == 0
}

test "commands that all commute never need a recovery round" (small: Small) {
  done = run(problem.parse("commands: a b c d e f\ncommute: a b c d e f"), small.settings())
  expect done.cluster.coordinator.round == 0
  expect done.cluster.learners.all(learner => learner.learned.size() == 6)
}

test "there's a recovery just if round 0 has incompatible histories" (model: Model, small: Small) {
  done = run(problem_of(model), small.settings())
  var votes = Map<Size, List<Command>>()
  for entry in done.story {
    if entry.event is :accepted(acceptor, vote) and vote.round == 0 {
      votes[acceptor] = vote.history.commands
    }
  }

  is_compatible =
    all_sequences().any(sequence => { votes.all((_, vote) => model.is_prefix(vote, sequence)) })

  expect (done.collisions() == 0) == is_compatible
  expect (done.cluster.coordinator.round == 0) == is_compatible
}

test "the same seed tells the same story" (model: Model, small: Small) {
  given = problem_of(model)
  expect run(given, small.settings()).story == run(given, small.settings()).story
}
