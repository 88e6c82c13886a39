// Tests that runs learn every command, and then the network's delays, losses and retries.
import ./messages { Message }
import ./model { Few, Model, all_sequences, allowed_quorums, ballot, history_of }
import ./narrator { Narrator }
import ./problem
import ./small_runs {
  DownCount, Loss, NodeCount, RetryCount, Small, max_nodes, names, problem_of, usual,
}

fn expect_all_learned_alike(done: Run, model: Model) {
  first = done.cluster.learners[0].learned.commands
  expect first.sorted() == [0, 1, 2, 3]
  for learner in done.cluster.learners {
    expect model.spellings(first).has(learner.learned.commands)
  }
}

test "every learner ends with every command, in the same history" (model: Model, small: Small) {
  expect_all_learned_alike(run(problem_of(model), small.settings()), model)
}

test "all is learned despite lost messages, while a recovery quorum is up" (
  model: Model,
  small: Small,
  loss: Loss,
  down: u16,
) {
  spare = small.acceptors - small.settings().quorums.recovery
  settings = Settings { ..small.settings(), loss, down: u16(down % (spare + 1)) }
  expect_all_learned_alike(run(problem_of(model), settings), model)
}

test "with each pair of sizes, exactly a recovery quorum is enough to learn all" {
  model = Model { commuting: [(0, 1)] }
  most_pairs = allowed_quorums(max_nodes).size
  for acceptors in 1..=max_nodes {
    // Fewer acceptors have fewer pairs, which are then tried again with other seeds.
    for at in 0..most_pairs {
      small = Small { ..usual, acceptors: NodeCount(acceptors), quorums_index: u8(at), seed: at }
      down = u16(acceptors - small.settings().quorums.recovery)
      settings = Settings { ..small.settings(), loss: 30, down }
      expect_all_learned_alike(run(problem_of(model), settings), model)
    }
  }
}

test "lost messages and silent acceptors never make commuting commands collide" (
  small: Small,
  loss: Percent,
  down: DownCount,
) {
  settings = Settings { ..small.settings(), loss, down, retries: 20 }
  expect run(problem.parse("commands: a b c d\ncommute: a b c d"), settings).collisions() == 0
}

test "commands that all commute never need a recovery round" (small: Small) {
  done = run(problem.parse("commands: a b c d e f\ncommute: a b c d e f"), small.settings())
  expect done.cluster.coordinator.round == 0
  expect done.cluster.learners.all(learner => learner.learned.size() == 6)
}

test "there's a recovery just if round 0 has incompatible histories" (model: Model, small: Small) {
  done = run(problem_of(model), small.settings())
  var votes = Map<Size, List<Command>>()
  for entry in done.story {
    if entry.event is :accepted(acceptor, vote) and vote.round == 0 {
      votes[acceptor] = vote.history.commands
    }
  }

  is_compatible =
    all_sequences().any(sequence => { votes.all((_, vote) => model.is_prefix(vote, sequence)) })

  expect (done.collisions() == 0) == is_compatible
  expect (done.cluster.coordinator.round == 0) == is_compatible
}

test "the same seed tells the same story" (model: Model, small: Small) {
  given = problem_of(model)
  expect run(given, small.settings()).story == run(given, small.settings()).story
}

// One action of a run, and the messages that were first sent because of it.
pub data Move { tick: Int, action: Action, sent: List<Message> }

// Plays a run a step at a time.
pub fn moves_of(given: Problem, settings: Settings) -> List<Move> {
  var simulation = Simulation {
    settings,
    cluster: Cluster.new(settings.config(given.conflicts), settings.learners),
    rng: random.new(settings.seed),
  }

  simulation.schedule_commands(given)
  var moves = simulation.cluster.sent.map(message => {
    :propose(command) = message else panic("only clients act before the network starts")
    Move { tick: 0, action: :propose(command), sent: [message] }
  })

  while simulation.agenda.pop(is_sooner) is some(due) {
    known = simulation.cluster.sent.size
    simulation.now = due.tick
    simulation.perform(due.action)
    moves.push(Move { tick: due.tick, action: due.action, sent: simulation.cluster.sent[known..] })
  }

  moves
}

fn addressees(message: Message, settings: Settings) -> List<Node> {
  var nodes = List<Node>()
  if message is :propose(_) | :prepare(_) | :request(_) {
    for at in 0..settings.acceptors { nodes.push(:acceptor(at)) }
  }

  if message is :vote(_, _) {
    for at in 0..settings.learners { nodes.push(:learner(at)) }
  }

  if message is :propose(_) | :promise(_, _, _) | :vote(_, _) { nodes.push(:coordinator) }
  nodes
}

// Expects each message to reach each of its addressees once, and returns the ticks that each took.
fn delays_without_loss(model: Model, small: Small) -> List<Int> {
  settings = Settings { ..small.settings(), retries: 0 }
  var on_the_way = Map<(Int, Node), Int>(), sent = 0, now = 0, delays = List<Int>()
  for move in moves_of(problem_of(model), settings) {
    expect move.tick >= now
    now = move.tick
    if move.action is :deliver(id, node) {
      since = on_the_way.swap_remove((id, node)) else panic("that wasn't on its way there")
      delays.push(now - since)
    }

    for message in move.sent {
      for node in addressees(message, settings) { on_the_way[(sent, node)] = now }
      sent += 1
    }
  }

  expect on_the_way.is_empty()
  delays
}

test "without loss, each message arrives once, within the delay" (model: Model, small: Small) {
  expect delays_without_loss(model, small).all(ticks => 1 <= ticks <= small.delay)
}

expect Set.of(delays_without_loss(Model { commuting: [] }, usual)) == Set.of([1, 2, 3, 4, 5])

// How many of 2,000 nodes a proposal reaches.
fn reach(loss: Percent) -> Int {
  settings = Settings {
    ..usual.settings(),
    acceptors: 1999,
    quorums: Quorums.usual(1999),
    down: 1999,
    retries: 0,
    loss,
  }

  moves_of(problem.parse("commands: a"), settings).count(move => move.action is :deliver(_, _))
}

test "the share of messages that are lost is the one asked for" {
  // Each range is three standard deviations either way.
  expect 1967 <= reach(1) <= 1993
  expect 1339 <= reach(30) <= 1461
  expect reach(0) == 2000 and reach(100) == 0
}

test "commands are proposed a gap apart, but chosen arrivals come first, and can't be lost" (
  small: Small,
  loss: Percent,
  chosen: List<Few>,
) {
  first = history_of(chosen).commands
  line = "A{small.acceptors}: {first.map(command => names[command]).join(" ")}"
  given = problem.parse("commands: a b c d\n{line}", small.acceptors)
  var proposals = List<(Int, Command)>(), at_once = List<Event>()
  for entry in run(given, Settings { ..small.settings(), loss, retries: 3 }).story {
    match entry.event {
      :proposed(command) => proposals.push((entry.tick, command))
      else => if entry.tick == 0 { at_once.push(entry.event) }
    }
  }

  expect proposals.sorted()
    == List
      .filled_by(4, at => (if first.has(at) { 0 } else { at * small.gap }, Command(at)))
      .sorted()
  expect proposals.filter(((_, command)) => not first.has(command)).is_sorted()
  expect at_once == List.filled_by(
    first.size,
    at => Event.accepted(small.acceptors - 1, ballot(0, first[..at + 1])),
  )
}

test "retries keep time while a command is unlearned, until enough in a row teach nothing" (
  model: Model,
  small: Small,
  loss: Percent,
  retries: RetryCount,
) {
  settings = Settings { ..small.settings(), loss, retries }
  var narrator = Narrator.new(model, settings), futile = 0, due: Int? = none
  for move in moves_of(problem_of(model), settings) {
    next = move.tick + 2 * small.delay + 1
    lines = narrator.watch(move)
    match move.action {
      :propose(_) => due = due else next
      :deliver(_, node) => if node is :learner(_) and not lines.is_empty() {
        futile = 0
        due = due else next
      }
      :retry => {
        goes_on = narrator.has_unlearned() and futile < retries
        expect move.tick == due and move.sent.is_empty() != goes_on
        due = if goes_on { next } else { none }
        if goes_on { futile += 1 }
      }
    }
  }

  expect due is none
  expect futile == retries or not narrator.has_unlearned()
}
