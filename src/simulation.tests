import ./messages { Message }
import ./model { Few, Model, all_sequences, ballot, history_of, pick_quorums }
import ./problem
import ./report

const names = ["a", "b", "c", "d"]

// These keep generated runs small.
type Nodes = u16 where 1 <= it <= 9
type Ticks = u16 where 0 <= it <= 12

data Small {
  acceptors: Nodes,
  learners: Nodes,
  seed: Int,
  delay: Nodes,
  gap: Ticks,
  sizes: u8? = none,
}

fn Small.settings(self) -> Settings {
  Settings {
    acceptors: @acceptors,
    quorums: pick_quorums(@acceptors, @sizes),
    learners: @learners,
    seed: @seed,
    delay: @delay,
    gap: @gap,
    loss: 0,
    down: 0,
    retries: 1000,
  }
}

fn problem_of(model: Model) -> Problem {
  pairs = model.commuting.filter(((a, b)) => a != b)
  lines = pairs.map(((a, b)) => "commute: {names[a]} {names[b]}\n")
  problem.parse("commands: a b c d\n" + lines.join(""))
}

fn expect_all_learned_alike(done: Run, model: Model) {
  first = done.cluster.learners[0].learned.commands
  expect first.sorted() == [0, 1, 2, 3]
  for learner in done.cluster.learners {
    expect model.spellings(first).has(learner.learned.commands)
  }
}

test "every learner ends with every command, in the same history" (model: Model, small: Small) {
  expect_all_learned_alike(run(problem_of(model), small.settings()), model)
}

type Loss = Int where 0 <= it <= 60

test "all is learned despite lost messages, while a recovery quorum is up" (
  model: Model,
  small: Small,
  loss: Loss,
  down: u16,
) {
  spare = small.acceptors - small.settings().quorums.recovery
  settings = Settings { ..small.settings(), loss, down: u16(down % (spare + 1)) }
  expect_all_learned_alike(run(problem_of(model), settings), model)
}

test "with each pair of sizes, exactly a recovery quorum is enough to learn all" {
  model = Model { commuting: [(0, 1)] }
  for acceptors in 1..=9 {
    for sizes in 0..19 {  // Nine acceptors have the most pairs.
      small = Small { ..usual, acceptors: Nodes(acceptors), sizes: u8(sizes), seed: sizes }
      down = u16(acceptors - small.settings().quorums.recovery)
      settings = Settings { ..small.settings(), loss: 30, down }
      expect_all_learned_alike(run(problem_of(model), settings), model)
    }
  }
}

test "lost messages and silent acceptors never make commuting commands collide" (
  small: Small,
  loss: Percent,
  down: Ticks,
) {
  settings = Settings { ..small.settings(), loss, down, retries: 20 }
  expect run(problem.parse("commands: a b c d\ncommute: a b c d"), settings).collisions() == 0
}

test "commands that all commute never need a recovery round" (small: Small) {
  done = run(problem.parse("commands: a b c d e f\ncommute: a b c d e f"), small.settings())
  expect done.cluster.coordinator.round == 0
  expect done.cluster.learners.all(learner => learner.learned.size() == 6)
}

test "there's a recovery just if round 0 has incompatible histories" (model: Model, small: Small) {
  done = run(problem_of(model), small.settings())
  var votes = Map<Size, List<Command>>()
  for entry in done.story {
    if entry.event is :accepted(acceptor, vote) and vote.round == 0 {
      votes[acceptor] = vote.history.commands
    }
  }

  is_compatible =
    all_sequences().any(sequence => { votes.all((_, vote) => model.is_prefix(vote, sequence)) })

  expect (done.collisions() == 0) == is_compatible
  expect (done.cluster.coordinator.round == 0) == is_compatible
}

test "the same seed tells the same story" (model: Model, small: Small) {
  given = problem_of(model)
  expect run(given, small.settings()).story == run(given, small.settings()).story
}

// An acceptor's number, which counts from 1, and its vote.
data Voter { number: Int, vote: List<Command> }

fn voters_in(held: [Ballot?], round: Round) -> List<Voter> {
  var voters = List<Voter>()
  for at, known in held {
    if known is some(ballot) and ballot.round == round {
      voters.push(Voter { number: at + 1, vote: ballot.history.commands })
    }
  }

  voters
}

// Some voters, and their greatest common prefix.
data Group { voters: List<Voter>, prefix: List<Command> }

// The prefix is spelled in the given order.
fn Group.new(model: Model, voters: [Voter], order: [Command]) -> Group {
  prefix = model.greatest_common_prefix(voters.map(voter => copy voter.vote))
  Group {
    voters,
    prefix: prefix.sorted_by(command => order.find(command) else panic("not in the order")),
  }
}

fn Group.meet_line(self, round: Round) -> Text {
  votes =
    @voters.sorted_by(voter => voter.number).map(voter => "A{voter.number} {spelled(voter.vote)}")
  "{spelled(@prefix)} = {votes.join(" ⊓ ")} in round {round}"
}

// Every way to choose `size` of the items.
fn groups_of(items: [Voter], size: Int) -> List<List<Voter>> {
  if size == 0 { return [[]] }
  if items.size < size { return [] }
  groups_of(items[1..], size - 1).map(rest => [copy items[0]] + rest) + groups_of(items[1..], size)
}

// Tries each quorum of the votes that a learner holds from the vote's round. Returns those whose
// common prefix has a command which isn't in `before`, as the story should spell and list them.
fn teaching_quorums(
  model: Model,
  held: [Ballot?],
  vote: Ballot,
  quorum: Int,
  before: [Command],
) -> List<Group> {
  order = vote.history.commands
  groups_of(voters_in(held, vote.round), quorum)
    .map(voters => Group.new(model, voters, order + before))
    .filter(group => group.prefix.any(command => not before.has(command)))
    .sorted_by(group => {
      order.find_where(command => group.prefix.has(command) and not before.has(command))
        else panic("nothing new")
    })
}

fn expect_join(model: Model, parts: [List<Command>], join: [Command]) {
  for sequence in all_sequences() {
    expect model.is_prefix(join, sequence) == parts.all(each => model.is_prefix(each, sequence))
  }
}

fn spelled(commands: [Command]) -> Text { "[{commands.map(command => names[command]).join(" ")}]" }

fn expected_line(
  model: Model,
  before: [Command],
  prefixes: [List<Command>],
  after: [Command],
) -> Text {
  parts = if before.is_empty() { copy prefixes } else { [copy before] + prefixes }
  expect_join(model, parts, after)
  equation = "{spelled(after)} = {parts.map(each => spelled(each)).join(" ⊔ ")}"
  match prefixes {
    [only] if model.spellings(after).has(only) => "{spelled(after)}, a quorum's common prefix"
    [_] => "{equation}, joining a quorum's common prefix"
    else => "{equation}, joining {prefixes.size} quorums' common prefixes"
  }
}

// One action of a run, and the messages that were first sent because of it.
data Move { tick: Int, action: Action, sent: List<Message> }

// Plays a run a step at a time.
fn moves_of(given: Problem, settings: Settings) -> List<Move> {
  var simulation = Simulation {
    settings,
    cluster: Cluster.new(settings.config(given.conflicts), settings.learners),
    rng: random.new(settings.seed),
  }

  simulation.schedule_commands(given)
  var moves = simulation.cluster.sent.map(message => {
    :propose(command) = message else panic("only clients act before the network starts")
    Move { tick: 0, action: :propose(command), sent: [message] }
  })

  while simulation.agenda.pop(is_sooner) is some(due) {
    known = simulation.cluster.sent.size
    simulation.now = due.tick
    simulation.perform(due.action)
    moves.push(Move { tick: due.tick, action: due.action, sent: simulation.cluster.sent[known..] })
  }

  moves
}

// The wordings that would make a line of the story true, each with any working that goes under it.
// Only a collision may have several.
type Wordings = List<Text>

// Why the coordinator ends a round.
data Reason { words: Text, working: List<Text> = [] }

// Works out the story as a seminar would by hand, from the messages alone. It never looks inside a
// node.
type Narrator {
  model: Model,
  quorums: Quorums,
  explains: Bool,
  learners: List<Pupil>,
  sent: List<Message> = [],
  // The rest is what has reached the coordinator.
  round: Round = 0,
  votes: List<Ballot?>,
  promises: List<Ballot?>,
  heard: List<Command> = [],
  // The oldest command that lacked a quorum, at each retry in this round.
  waits: List<Command> = [],
}

data Pupil { votes: List<Ballot?>, learned: List<Command> = [] }

fn Narrator.new(model: Model, settings: Settings) -> Narrator {
  votes: List<Ballot?> = List.filled_by(settings.acceptors, _ => none)
  Narrator {
    model,
    quorums: settings.quorums,
    explains: settings.explains,
    learners: List.filled(settings.learners, Pupil { votes }),
    votes,
    promises: votes,
  }
}

fn Narrator.has_unlearned(self) -> Bool {
  @sent.any(
    message => message is :propose(command)
      and @learners.any(pupil => not pupil.learned.has(command))
  )
}

fn keep_latest(edit held: Ballot?, vote: Ballot) {
  is_late = held is some(last)
    and (last.round > vote.round
      or (last.round == vote.round and last.history.commands.starts_with(vote.history.commands)))
  if not is_late { held = vote }
}

fn round_name(round: Round) -> Text { "{["fast", "recovery"][round % 2]} round {round}" }

const margin = "            "

fn Narrator.with_working(self, line: Str, working: [Text]) -> Text {
  if @explains { line + working.map(each => "\n{margin}{each}").join("") } else { line }
}

fn Narrator.learns(edit self, at: Size, acceptor: Size, vote: Ballot) -> Wordings {
  edit pupil = @learners[at]
  keep_latest(edit pupil.votes[acceptor], vote)
  before = copy pupil.learned
  size = [@quorums.fast, @quorums.recovery][vote.round % 2]
  var quorums = teaching_quorums(@model, pupil.votes, vote, size, before)
  prefixes = quorums.map(quorum => copy quorum.prefix)
  if prefixes.is_empty() { return [] }
  for command in vote.history.commands {
    if prefixes.any(prefix => prefix.has(command)) { pupil.learned.push_unique(command) }
  }

  line = "    L{at + 1} learns {expected_line(@model, before, prefixes, pupil.learned)}"
  if not line.contains("=") { quorums[0].prefix = pupil.learned }
  [@with_working(line, quorums.map(quorum => quorum.meet_line(vote.round)))]
}

// Whether `first` has to come before `second` in every history that extends the vote.
fn forces(model: Model, vote: Ballot?, first: Command, second: Command) -> Bool {
  commands = vote?.history.commands else return false
  at = commands.find(first) else return false
  not model.commutes(first, second) and not commands[..at + 1].has(second)
}

fn Narrator.voter(self, at: Size) -> Voter {
  vote = @votes[at] else panic("it hasn't voted")
  Voter { number: at + 1, vote: vote.history.commands }
}

fn Voter.order_of(self, a: Command, b: Command) -> Text {
  "A{@number} has {names[a]} {if @vote.has(b) { "before" } else { "without" }} {names[b]}"
}

fn Narrator.collisions(self, one: Size) -> List<Reason> {
  var found = List<Reason>()
  for other, theirs in @votes {
    for a, first in names {
      for b, second in names {
        if forces(@model, @votes[one], a, b) and forces(@model, theirs, b, a) {
          (left, right) = (@voter(one), @voter(other))
          found.push(Reason {
            words: "sees a COLLISION (A{one + 1} puts {first} before {second}, A{other + 1} the reverse)",
            working: [
              Group.new(@model, [left, right], left.vote).meet_line(@round),
              "no join: {left.order_of(a, b)}, and {right.order_of(b, a)}",
            ],
          })
        }
      }
    }
  }

  found
}

fn Narrator.is_preparing(self) -> Bool {
  @round > 0 and not @sent.any(message => message is :accept(asked) and asked.round == @round)
}

fn Narrator.hear(edit self, commands: [Command]) {
  for command in commands { @heard.push_unique(command) }
}

// The reasons that a message gives the coordinator to end its round.
fn Narrator.reasons(edit self, message: Message) -> List<Reason> {
  match message {
    :propose(command) => @hear([command])
    :promise(acceptor, round, vote) if round == @round and @is_preparing() => {
      @hear(vote.history.commands)
      @promises[acceptor] = vote
    }
    :vote(acceptor, vote) if vote.round == @round => {
      @hear(vote.history.commands)
      keep_latest(edit @votes[acceptor], vote)
      if @round % 2 == 0 { return @collisions(acceptor) }
      voters = @votes.count(held => held is not none)
      if voters >= @quorums.fast and voters >= @quorums.recovery {
        return [Reason { words: "has recovered" }]
      }
    }
    else => {}
  }

  []
}

fn Narrator.timeouts(edit self) -> List<Reason> {
  if @round % 2 == 1 or @is_preparing() { return [] }
  oldest = @heard.first_where(command => {
    @votes.count(held => held is some(vote) and vote.history.has(command)) < @quorums.fast
  }) else return []

  @waits.push(oldest)
  if @waits.last_items(3) != [oldest, oldest, oldest] { return [] }
  voters = voters_in(@votes, @round).filter(voter => voter.vote.has(oldest))
  listed = if voters.is_empty() {
    Text(" none")
  } else {
    voters.map(voter => " A{voter.number}").join("")
  }

  working = "votes for {names[oldest]}:{listed}, and it needs {@quorums.fast}"
  [Reason { words: "has waited too long for {names[oldest]}", working: [working] }]
}

fn Narrator.ends_round(edit self, reasons: [Reason]) -> Wordings {
  if reasons.is_empty() { return [] }
  @round += 1
  @votes = List.filled_by(@votes.size, _ => none)
  @promises = @votes
  @waits.clear()
  reasons.map(reason => {
    @with_working("C {reason.words}, and prepares {round_name(@round)}", reason.working)
  })
}

// The shortest prefix of the sequence, up to swaps, that has the command.
fn past_of(model: Model, sequence: [Command], command: Command) -> List<Command> {
  pasts = model.spellings(sequence)
    .filter_map(spelling => { spelling.find(command).map(at => copy spelling[..at + 1]) })

  pasts.min_by(past => past.size) else panic("the sequence lacks the command")
}

// Each kept command's group of voters, unless its prefix is a repeat or is within another's.
fn backing_groups(model: Model, counted: [Voter], kept: [Command]) -> List<Group> {
  var groups = List<Group>()
  for command in kept {
    past = past_of(model, kept, command)
    group = Group.new(model, counted.filter(voter => model.is_prefix(past, voter.vote)), kept)
    if groups.all(other => other.prefix != group.prefix) { groups.push(group) }
  }

  groups
    .filter(group => groups.count(other => model.is_prefix(group.prefix, other.prefix)) == 1)
    .sorted_by(group => group.voters.map(voter => voter.number))
}

// Tries every group of the promised votes, to find the working for a round's first request.
fn Narrator.request_working(self, request: [Command]) -> List<Text> {
  var lines = List<Text>(), latest: Round = 0
  for at, known in @promises {
    vote = known else continue
    lines.push("A{at + 1} promised, with {spelled(vote.history.commands)} from round {vote.round}")
    latest = max(latest, vote.round)
  }

  counted = voters_in(@promises, latest)
  var needed = 1
  while latest % 2 == 0 and 2 * needed <= counted.size { needed += 1 }
  meets = groups_of(counted, needed).map(voters => Group.new(@model, voters, request).prefix)
  kept = request.filter(command => meets.any(meet => meet.has(command)))
  expect_join(@model, meets, kept)
  expect @model.is_prefix(kept, request)

  groups = backing_groups(@model, counted, kept)
  expect_join(@model, groups.map(group => copy group.prefix), kept)
  terms = groups.map(group => spelled(group.prefix)).join(" ⊔ ")
  equation = if groups.size < 2 { spelled(kept) } else { "{spelled(kept)} = {terms}" }
  lines.push(
    "C keeps {equation}, all that's common to at least {needed} of the {counted.size} from round {latest}"
  )
  lines.append(groups.map(group => group.meet_line(latest)))
  rest = request.filter(command => not kept.has(command)).map(command => names[command])
  if rest.size > 0 { lines.push("C appends {rest.join(" ")}") }
  lines
}

// A message isn't told if it's a repeat, or if it has the empty history that every node starts
// with.
fn Narrator.sends(self, message: Message) -> Wordings {
  if @sent.has(message) { return [] }
  match message {
    :propose(command) => ["a client proposes {names[command]}"]
    :vote(acceptor, vote) if vote != ballot(0, []) => [
      "  A{acceptor + 1} accepts {spelled(vote.history.commands)} in round {vote.round}",
    ]
    :accept(asked) if asked != ballot(0, []) => {
      line = "C asks for {spelled(asked.history.commands)} in {round_name(asked.round)}"
      if not (@explains and @is_preparing()) { return [line] }
      [@with_working(line, @request_working(asked.history.commands))]
    }
    else => []
  }
}

// Returns the lines that the move should add to the story.
fn Narrator.watch(edit self, move: Move) -> List<Wordings> {
  var lines = List<Wordings>()
  match move.action {
    :deliver(id, :learner(at)) => if @sent[id] is :vote(acceptor, vote) {
      lines.push(@learns(at, acceptor, vote))
    }
    :deliver(id, :coordinator) => {
      reasons = @reasons(@sent[id])
      if @is_preparing() {
        asks = move.sent is [:accept(_)]
        expect asks == (@promises.count(held => held is not none) == @quorums.recovery)
      }

      lines.push(@ends_round(reasons))
    }
    :retry if not move.sent.is_empty() => {
      reasons = @timeouts()
      lines.push(@ends_round(reasons))
    }
    else => {}
  }

  for message in move.sent {
    lines.push(@sends(message))
    @sent.push(message)
  }

  tick = "{move.tick}".pad_start(4)
  lines.filter(line => not line.is_empty()).map(line => line.map(wording => "{tick}  {wording}"))
}

// Expects the story to have just the narrator's lines, and returns them, each with its working.
fn check_story(model: Model, settings: Settings) -> List<Text> {
  given = problem_of(model)
  var narrator = Narrator.new(model, settings)
  var expected = List<Wordings>(), story = ""
  for move in moves_of(given, settings) { expected.append(narrator.watch(move)) }
  report.tell_story(run(given, settings), given.names, false, text => story.add(text))
  (heading, some(told)) = story.cut_text("\ntick\n") else panic("the story has no heading")
  Quorums { fast, recovery } = settings.quorums
  expect heading.ends_with(", a fast round needs {fast} and a recovery round needs {recovery}.\n")

  var lines = List<Text>()
  for line in told.trim_end().lines() {
    if line.starts_with(margin) { lines[lines.size - 1].add("\n{line}") } else { lines.push(line) }
  }

  for at, line in lines {
    expect expected.get(at) is some(wordings) and wordings.has(line)
  }

  expect lines.size == expected.size
  lines
}

test "the story tells each quorum's common prefix that's new, and its joins are true" (
  model: Model,
  small: Small,
  loss: Loss,
) {
  _ = check_story(model, Settings { ..small.settings(), loss })
}

test "such runs reach every form of that line, if most commands commute" {
  model = Model { commuting: [(0, 1), (0, 2), (1, 2), (2, 3)] }
  lines = List
    .filled_by(60, seed => {
      small = Small { acceptors: Nodes(4 + seed % 4), learners: 2, seed, delay: 5, gap: 1 }
      check_story(model, Settings { ..small.settings(), loss: 20 })
    })
    .flat_map(each => each)

  for ending in ["], a quorum's common prefix", "joining a quorum's common prefix"] {
    expect lines.any(line => line.ends_with(ending))
  }

  for joins in [1, 2] {
    expect lines.any(line => line.contains("joining 2 quorums'") and line.count("⊔") == joins)
  }
}

test "each line of the story is true and none is missing, even if the run gives up" (
  model: Model,
  small: Small,
  loss: Loss,
  down: u16,
  retries: Ticks,
) {
  _ = check_story(model, Settings {
    ..small.settings(),
    loss,
    down: down % small.acceptors,
    retries,
  })
}

test "such runs reach each of the coordinator's lines, in later rounds too" {
  lines = List
    .filled_by(40, seed => {
      small = Small { acceptors: 5, learners: 1, seed, delay: 4, gap: Ticks(seed % 13) }
      check_story(
        Model { commuting: [(0, 1)] },
        Settings { ..small.settings(), loss: 30, down: u16(seed % 3) },
      )
    })
    .flat_map(each => each)

  for words in [
    "COLLISION", "waited too long", "has recovered", "in recovery round", "in fast round",
    "round 3",
  ] {
    expect lines.count(line => line.contains(words)) >= 5
  }
}

test "the working is what a seminar would find from the ballots that reached each node" (
  model: Model,
  small: Small,
  loss: Loss,
  down: u16,
  retries: Ticks,
) {
  _ = check_story(model, Settings { ..small.settings(), loss, explains: true })
  _ = check_story(model, Settings {
    ..small.settings(),
    loss,
    down: down % small.acceptors,
    retries,
    explains: true,
  })
}

test "such runs reach every form of the working" {
  model = Model { commuting: [(0, 1), (0, 2), (1, 2), (2, 3)] }
  lines = List
    .filled_by(210, seed => {
      small = Small { acceptors: Nodes(1 + seed % 7), learners: 2, seed, delay: 5, gap: 1 }
      check_story(model, Settings {
        ..small.settings(),
        loss: 20 + 20 * (seed % 3),
        explains: true,
      })
    })
    .flat_map(each => each)

  for words in [
    "joining 2 quorums'",
    "joining a quorum's",
    "], a quorum's",
    "before d, and",
    "without d, and",
    ": none, and it needs",
    "A1 A2, and it needs",
    "with [] from round 0",
    "C keeps [],",
    "C keeps [a b] = ",
    "C appends",
    "1 of the 1 from round 2",
    "1 of the 3 from round 1",
  ] {
    expect lines.any(line => line.contains(words) and line.contains("\n{margin}"))
  }
}

test "such runs recover with either size as the larger, and learn in both kinds of round" {
  (fast, recovery) = each((7, 4), (4, 7), (5, 6), (6, 5))
  lines = List
    .filled_by(20, seed => {
      small = Small { ..usual, acceptors: 7, seed }
      check_story(
        Model { commuting: [(0, 1)] },
        Settings {
          ..small.settings(),
          quorums: Quorums { fast, recovery },
          gap: u16(3 * seed),  // Some commands collide, and some come after a recovery.
          loss: 20,
          explains: true,
        },
      )
    })
    .flat_map(each => each)

  expect lines.any(line => line.contains("has recovered"))
  for round in 0..=2 {
    expect lines.any(line => line.contains(" learns ") and read_round(line) == round)
  }
}

// The first history in the text.
fn read_history(text: Str) -> List<Command> {
  (_, some(rest)) = text.cut('[') else panic("it has no history")
  rest.cut(']').0.words().map(name => names.find(name) else panic("not a command"))
}

fn read_round(line: Str) -> Int {
  (_, some(number)) = line.cut_last(' ') else panic("it's one word")
  number.to_int() else panic("it doesn't end with a round")
}

// Checks the printed working, and counts the prefixes that were only learned after being kept.
fn check_keeping(model: Model, settings: Settings) -> Int {
  steps = check_story(model, Settings { ..settings, explains: true })
  var late = 0
  for kept_at, request in steps {
    (_, some(keeps)) = request.cut_text("C keeps ") else continue
    for learned_at, step in steps {
      if not step.contains(" learns ") { continue }
      for meet in step.lines()[1..] {
        if read_round(meet) >= read_round(request.lines()[0]) { continue }
        expect model.is_prefix(read_history(meet), read_history(keeps))
        if learned_at > kept_at { late += 1 }
      }
    }
  }

  late
}

test "what's kept extends each prefix that's learned from an earlier round" (
  model: Model,
  small: Small,
  loss: Loss,
) {
  _ = check_keeping(model, Settings { ..small.settings(), loss })
}

test "in such runs, some of those prefixes are only learned afterwards" {
  runs = List.filled_by(60, seed => Small { ..usual, learners: 4, delay: 9, gap: 4, seed })
  expect runs.sum(small => check_keeping(Model { commuting: [(0, 1)] }, small.settings())) >= 5
}

fn addressees(message: Message, settings: Settings) -> List<Node> {
  var nodes = List<Node>()
  if message is :propose(_) | :prepare(_) | :accept(_) {
    for at in 0..settings.acceptors { nodes.push(:acceptor(at)) }
  }

  if message is :vote(_, _) {
    for at in 0..settings.learners { nodes.push(:learner(at)) }
  }

  if message is :propose(_) | :promise(_, _, _) | :vote(_, _) { nodes.push(:coordinator) }
  nodes
}

// Expects each message to reach each of its addressees once, and returns the ticks that each took.
fn delays_without_loss(model: Model, small: Small) -> List<Int> {
  settings = Settings { ..small.settings(), retries: 0 }
  var on_the_way = Map<(Int, Node), Int>(), sent = 0, now = 0, delays = List<Int>()
  for move in moves_of(problem_of(model), settings) {
    expect move.tick >= now
    now = move.tick
    if move.action is :deliver(id, node) {
      since = on_the_way.swap_remove((id, node)) else panic("that wasn't on its way there")
      delays.push(now - since)
    }

    for message in move.sent {
      for node in addressees(message, settings) { on_the_way[(sent, node)] = now }
      sent += 1
    }
  }

  expect on_the_way.is_empty()
  delays
}

test "without loss, each message arrives once, within the delay" (model: Model, small: Small) {
  expect delays_without_loss(model, small).all(ticks => 1 <= ticks <= small.delay)
}

const usual = Small { acceptors: 5, learners: 2, seed: 1, delay: 5, gap: 2 }

expect Set.of(delays_without_loss(Model { commuting: [] }, usual)) == Set.of([1, 2, 3, 4, 5])

// How many of 2,000 nodes a proposal reaches.
fn reach(loss: Percent) -> Int {
  settings = Settings {
    ..usual.settings(),
    acceptors: 1999,
    quorums: Quorums.usual(1999),
    down: 1999,
    retries: 0,
    loss,
  }

  moves_of(problem.parse("commands: a"), settings).count(move => move.action is :deliver(_, _))
}

test "the share of messages that are lost is the one asked for" {
  // Each range is three standard deviations either way.
  expect 1967 <= reach(1) <= 1993
  expect 1339 <= reach(30) <= 1461
  expect reach(0) == 2000 and reach(100) == 0
}

test "commands are proposed a gap apart, but chosen arrivals come first, and can't be lost" (
  small: Small,
  loss: Percent,
  chosen: List<Few>,
) {
  first = history_of(chosen).commands
  line = "A{small.acceptors}: {first.map(command => names[command]).join(" ")}"
  given = problem.parse("commands: a b c d\n{line}", small.acceptors)
  var proposals = List<(Int, Command)>(), at_once = List<Event>()
  for entry in run(given, Settings { ..small.settings(), loss, retries: 3 }).story {
    match entry.event {
      :proposed(command) => proposals.push((entry.tick, command))
      else => if entry.tick == 0 { at_once.push(entry.event) }
    }
  }

  expect proposals.sorted()
    == List
      .filled_by(4, at => (if first.has(at) { 0 } else { at * small.gap }, Command(at)))
      .sorted()
  expect proposals.filter(((_, command)) => not first.has(command)).is_sorted()
  expect at_once == List.filled_by(
    first.size,
    at => Event.accepted(small.acceptors - 1, ballot(0, first[..at + 1])),
  )
}

test "retries keep time while a command is unlearned, until enough in a row teach nothing" (
  model: Model,
  small: Small,
  loss: Percent,
  retries: Ticks,
) {
  settings = Settings { ..small.settings(), loss, retries }
  var narrator = Narrator.new(model, settings), futile = 0, due: Int? = none
  for move in moves_of(problem_of(model), settings) {
    next = move.tick + 2 * small.delay + 1
    lines = narrator.watch(move)
    match move.action {
      :propose(_) => due = due else next
      :deliver(_, node) => if node is :learner(_) and not lines.is_empty() {
        futile = 0
        due = due else next
      }
      :retry => {
        goes_on = narrator.has_unlearned() and futile < retries
        expect move.tick == due and move.sent.is_empty() != goes_on
        due = if goes_on { next } else { none }
        if goes_on { futile += 1 }
      }
    }
  }

  expect due is none
  expect futile == retries or not narrator.has_unlearned()
}
