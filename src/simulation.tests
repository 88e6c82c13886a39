import ./model { Model, all_sequences }
import ./problem
import ./report

const names = ["a", "b", "c", "d"]

// These keep generated runs small.
type Nodes = u16 where 1 <= it <= 9
type Ticks = u16 where 0 <= it <= 12

data Small { acceptors: Nodes, learners: Nodes, seed: Int, delay: Nodes, gap: Ticks }

fn Small.settings(self) -> Settings {
  Settings {
    acceptors: @acceptors,
    learners: @learners,
    seed: @seed,
    delay: @delay,
    gap: @gap,
    loss: 0,
    down: 0,
    retries: 1000,
  }
}

fn problem_of(model: Model) -> Problem {
  pairs = model.commuting.filter(((a, b)) => a != b)
  lines = pairs.map(((a, b)) => "commute: {names[a]} {names[b]}\n")
  problem.parse("commands: a b c d\n" + lines.join(""))
}

fn expect_all_learned_alike(done: Run, model: Model) {
  first = done.cluster.learners[0].learned.commands
  expect first.sorted() == [0, 1, 2, 3]
  for learner in done.cluster.learners {
    expect model.spellings(first).has(learner.learned.commands)
  }
}

test "every learner ends with every command, in the same history" (model: Model, small: Small) {
  expect_all_learned_alike(run(problem_of(model), small.settings()), model)
}

type Loss = Int where 0 <= it <= 60

test "all is learned despite lost messages, while most acceptors are up" (
  model: Model,
  small: Small,
  loss: Loss,
  down: u16,
) {
  minority = down % ((small.acceptors + 1) / 2)
  settings = Settings { ..small.settings(), loss, down: minority }
  expect_all_learned_alike(run(problem_of(model), settings), model)
}

test "lost messages and silent acceptors never make commuting commands collide" (
  small: Small,
  loss: Percent,
  down: Ticks,
) {
  settings = Settings { ..small.settings(), loss, down, retries: 20 }
  expect run(problem.parse("commands: a b c d\ncommute: a b c d"), settings).collisions() == 0
}

test "commands that all commute never need a recovery round" (small: Small) {
  done = run(problem.parse("commands: a b c d e f\ncommute: a b c d e f"), small.settings())
  expect done.cluster.coordinator.round == 0
  expect done.cluster.learners.all(learner => learner.learned.size() == 6)
}

test "there's a recovery just if round 0 has incompatible histories" (model: Model, small: Small) {
  done = run(problem_of(model), small.settings())
  var votes = Map<Size, List<Command>>()
  for entry in done.story {
    if entry.event is :accepted(acceptor, vote) and vote.round == 0 {
      votes[acceptor] = vote.history.commands
    }
  }

  is_compatible =
    all_sequences().any(sequence => { votes.all((_, vote) => model.is_prefix(vote, sequence)) })

  expect (done.collisions() == 0) == is_compatible
  expect (done.cluster.coordinator.round == 0) == is_compatible
}

test "the same seed tells the same story" (model: Model, small: Small) {
  given = problem_of(model)
  expect run(given, small.settings()).story == run(given, small.settings()).story
}

// Every way to choose `size` of the items.
fn groups_of(items: [List<Command>], size: Int) -> List<List<List<Command>>> {
  if size == 0 { return [[]] }
  if items.size < size { return [] }
  groups_of(items[1..], size - 1).map(rest => [copy items[0]] + rest) + groups_of(items[1..], size)
}

// Tries each quorum of the votes that a learner holds from the vote's round. Returns the common
// prefixes that have a command which isn't in `before`, as the story should spell and list them.
fn new_prefixes(
  model: Model,
  held: [Ballot?],
  vote: Ballot,
  quorum: Int,
  before: [Command],
) -> List<List<Command>> {
  in_round = held.filter_map(known => {
    if known is some(ballot) and ballot.round == vote.round {
      copy ballot.history.commands
    } else {
      none
    }
  })

  order = vote.history.commands
  groups_of(in_round, quorum)
    .map(group => model.greatest_common_prefix(group))
    .filter(prefix => prefix.any(command => not before.has(command)))
    .map(prefix => prefix.sorted_by(command => order.find(command) else panic("not in the vote")))
    .sorted_by(prefix => {
      order.find_where(command => prefix.has(command) and not before.has(command))
        else panic("nothing new")
    })
}

fn expect_join(model: Model, parts: [List<Command>], join: [Command]) {
  for sequence in all_sequences() {
    expect model.is_prefix(join, sequence) == parts.all(each => model.is_prefix(each, sequence))
  }
}

fn spelled(commands: [Command]) -> Text { "[{commands.map(command => names[command]).join(" ")}]" }

fn expected_line(
  model: Model,
  before: [Command],
  prefixes: [List<Command>],
  after: [Command],
) -> Text {
  parts = if before.is_empty() { copy prefixes } else { [copy before] + prefixes }
  expect_join(model, parts, after)
  equation = "{spelled(after)} = {parts.map(each => spelled(each)).join(" ⊔ ")}"
  match prefixes {
    [only] if model.spellings(after).has(only) => "{spelled(after)}, a quorum's common prefix"
    [_] => "{equation}, joining a quorum's common prefix"
    else => "{equation}, joining {prefixes.size} quorums' common prefixes"
  }
}

// Plays a run a step at a time, and works out each line of learning from the votes, as a seminar
// would by hand. Expects the story to have just those lines, and returns them.
fn check_story(model: Model, settings: Settings) -> List<Text> {
  given = problem_of(model)
  config = Config { acceptor_count: settings.acceptors, conflicts: given.conflicts }
  var simulation = Simulation {
    settings,
    cluster: Cluster.new(config, settings.learners),
    rng: random.new(settings.seed),
  }

  var expected = List<Text>()
  simulation.schedule_commands(given)
  while simulation.agenda.pop(is_sooner) is some(due) {
    known = simulation.cluster.learners.map(learner => copy learner.learned.commands)
    simulation.now = due.tick
    simulation.perform(due.action)
    :deliver(id, :learner(at)) = due.action else continue
    :vote(_, vote) = simulation.cluster.sent[id] else continue
    learner = simulation.cluster.learners[at]
    prefixes =
      new_prefixes(model, learner.votes.ballots, vote, config.quorum(vote.round), known[at])
    if prefixes.is_empty() { continue }
    line = expected_line(model, known[at], prefixes, learner.learned.commands)
    expected.push("{due.tick}      L{at + 1} learns {line}")
  }

  var story = ""
  report.tell_story(run(given, settings), given.names, false, text => story.add(text))
  expect story.lines().filter(line => line.contains(" learns ")).map(line => Text(line.trim()))
    == expected
  expected
}

test "the story tells each quorum's common prefix that's new, and its joins are true" (
  model: Model,
  small: Small,
  loss: Loss,
) {
  _ = check_story(model, Settings { ..small.settings(), loss })
}

test "such runs reach every form of that line, if most commands commute" {
  model = Model { commuting: [(0, 1), (0, 2), (1, 2), (2, 3)] }
  lines = List
    .filled_by(60, seed => {
      small = Small { acceptors: Nodes(4 + seed % 4), learners: 2, seed, delay: 5, gap: 1 }
      check_story(model, Settings { ..small.settings(), loss: 20 })
    })
    .flat_map(each => each)

  for ending in ["], a quorum's common prefix", "joining a quorum's common prefix"] {
    expect lines.any(line => line.ends_with(ending))
  }

  for joins in [1, 2] {
    expect lines.any(line => line.contains("joining 2 quorums'") and line.count("⊔") == joins)
  }
}
