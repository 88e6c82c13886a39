// A slow model of the story and its working. The Narrator works them out as a seminar would by
// hand, from the messages alone, and never looks inside a node.
import ./ballots { Ballot, Round }
import ./history { Command }
import ./messages { Message }
import ./model { Model, all_sequences, ballot }
import ./quorums { Quorums }
import ./simulation { Move, Settings }
import ./small_runs { names }

// An acceptor's number, which counts from 1, and its vote.
data Voter { number: Int, vote: List<Command> }

fn voters_in(held: [Ballot?], round: Round) -> List<Voter> {
  var voters = List<Voter>()
  for at, known in held {
    if known is some(ballot) and ballot.round == round {
      voters.push(Voter { number: at + 1, vote: ballot.history.commands })
    }
  }

  voters
}

// Some voters, and their greatest common prefix.
data Group { voters: List<Voter>, prefix: List<Command> }

// The prefix is spelled in the given order.
fn Group.new(model: Model, voters: [Voter], order: [Command]) -> Group {
  prefix = model.greatest_common_prefix(voters.map(voter => copy voter.vote))
  Group {
    voters,
    prefix: prefix.sorted_by(command => order.find(command) else panic("not in the order")),
  }
}

fn Group.meet_line(self, round: Round) -> Text {
  votes =
    @voters.sorted_by(voter => voter.number).map(voter => "A{voter.number} {spelled(voter.vote)}")
  "{spelled(@prefix)} = {votes.join(" ⊓ ")} in round {round}"
}

// Every way to choose `size` of the items.
fn groups_of(items: [Voter], size: Int) -> List<List<Voter>> {
  if size == 0 { return [[]] }
  if items.size < size { return [] }
  groups_of(items[1..], size - 1).map(rest => [copy items[0]] + rest) + groups_of(items[1..], size)
}

// Tries each quorum of the votes that a learner holds from the vote's round. Returns those whose
// common prefix has a command which isn't in `before`, as the story should spell and list them.
fn teaching_quorums(
  model: Model,
  held: [Ballot?],
  vote: Ballot,
  quorum: Int,
  before: [Command],
) -> List<Group> {
  order = vote.history.commands
  groups_of(voters_in(held, vote.round), quorum)
    .map(voters => Group.new(model, voters, order + before))
    .filter(group => group.prefix.any(command => not before.has(command)))
    .sorted_by(group => {
      order.find_where(command => group.prefix.has(command) and not before.has(command))
        else panic("nothing new")
    })
}

fn expect_join(model: Model, parts: [List<Command>], join: [Command]) {
  for sequence in all_sequences() {
    expect model.is_prefix(join, sequence) == parts.all(each => model.is_prefix(each, sequence))
  }
}

fn spelled(commands: [Command]) -> Text { "[{commands.map(command => names[command]).join(" ")}]" }

fn expected_line(
  model: Model,
  before: [Command],
  prefixes: [List<Command>],
  after: [Command],
) -> Text {
  parts = if before.is_empty() { copy prefixes } else { [copy before] + prefixes }
  expect_join(model, parts, after)
  equation = "{spelled(after)} = {parts.map(each => spelled(each)).join(" ⊔ ")}"
  match prefixes {
    [only] if model.spellings(after).has(only) => "{spelled(after)}, a quorum's common prefix"
    [_] => "{equation}, joining a quorum's common prefix"
    else => "{equation}, joining {prefixes.size} quorums' common prefixes"
  }
}

// The wordings that would make a line of the story true, each with any working that goes under it.
// Only a collision may have several.
pub type Wordings = List<Text>

// Why the coordinator ends a round.
data Reason { words: Text, working: List<Text> = [] }

pub type Narrator {
  model: Model,
  quorums: Quorums,
  explains: Bool,
  learners: List<Pupil>,
  sent: List<Message> = [],
  // The rest is what has reached the coordinator.
  round: Round = 0,
  votes: List<Ballot?>,
  promises: List<Ballot?>,
  heard: List<Command> = [],
  // The oldest command that lacked a quorum, at each retry in this round.
  waits: List<Command> = [],
}

data Pupil { votes: List<Ballot?>, learned: List<Command> = [] }

pub fn Narrator.new(model: Model, settings: Settings) -> Narrator {
  votes: List<Ballot?> = List.filled_by(settings.acceptors, _ => none)
  Narrator {
    model,
    quorums: settings.quorums,
    explains: settings.explains,
    learners: List.filled(settings.learners, Pupil { votes }),
    votes,
    promises: votes,
  }
}

pub fn Narrator.has_unlearned(self) -> Bool {
  @sent.any(
    message => message is :propose(command)
      and @learners.any(pupil => not pupil.learned.has(command))
  )
}

fn keep_latest(edit held: Ballot?, vote: Ballot) {
  is_late = held is some(last)
    and (last.round > vote.round
      or (last.round == vote.round and last.history.commands.starts_with(vote.history.commands)))
  if not is_late { held = vote }
}

fn round_name(round: Round) -> Text { "{["fast", "recovery"][round % 2]} round {round}" }

pub const margin = "            "

fn Narrator.with_working(self, line: Str, working: [Text]) -> Text {
  if @explains { line + working.map(each => "\n{margin}{each}").join("") } else { line }
}

fn Narrator.learns(edit self, at: Size, acceptor: Size, vote: Ballot) -> Wordings {
  edit pupil = @learners[at]
  keep_latest(edit pupil.votes[acceptor], vote)
  before = copy pupil.learned
  size = [@quorums.fast, @quorums.recovery][vote.round % 2]
  var quorums = teaching_quorums(@model, pupil.votes, vote, size, before)
  prefixes = quorums.map(quorum => copy quorum.prefix)
  if prefixes.is_empty() { return [] }
  for command in vote.history.commands {
    if prefixes.any(prefix => prefix.has(command)) { pupil.learned.push_unique(command) }
  }

  line = "    L{at + 1} learns {expected_line(@model, before, prefixes, pupil.learned)}"
  if not line.contains("=") { quorums[0].prefix = pupil.learned }
  [@with_working(line, quorums.map(quorum => quorum.meet_line(vote.round)))]
}

// Whether `first` has to come before `second` in every history that extends the vote.
fn forces(model: Model, vote: Ballot?, first: Command, second: Command) -> Bool {
  commands = vote?.history.commands else return false
  at = commands.find(first) else return false
  not model.commutes(first, second) and not commands[..at + 1].has(second)
}

fn Narrator.voter(self, at: Size) -> Voter {
  vote = @votes[at] else panic("it hasn't voted")
  Voter { number: at + 1, vote: vote.history.commands }
}

fn Voter.order_of(self, a: Command, b: Command) -> Text {
  "A{@number} has {names[a]} {if @vote.has(b) { "before" } else { "without" }} {names[b]}"
}

fn Narrator.collisions(self, one: Size) -> List<Reason> {
  var found = List<Reason>()
  for other, theirs in @votes {
    for a, first in names {
      for b, second in names {
        if forces(@model, @votes[one], a, b) and forces(@model, theirs, b, a) {
          (left, right) = (@voter(one), @voter(other))
          found.push(Reason {
            words: "sees a COLLISION (A{one + 1} puts {first} before {second}, A{other + 1} the reverse)",
            working: [
              Group.new(@model, [left, right], left.vote).meet_line(@round),
              "no join: {left.order_of(a, b)}, and {right.order_of(b, a)}",
            ],
          })
        }
      }
    }
  }

  found
}

fn Narrator.is_preparing(self) -> Bool {
  @round > 0 and not @sent.any(message => message is :request(request) and request.round == @round)
}

fn Narrator.hear(edit self, commands: [Command]) {
  for command in commands { @heard.push_unique(command) }
}

// The reasons that a message gives the coordinator to end its round.
fn Narrator.reasons(edit self, message: Message) -> List<Reason> {
  match message {
    :propose(command) => @hear([command])
    :promise(acceptor, round, vote) if round == @round and @is_preparing() => {
      @hear(vote.history.commands)
      @promises[acceptor] = vote
    }
    :vote(acceptor, vote) if vote.round == @round => {
      @hear(vote.history.commands)
      keep_latest(edit @votes[acceptor], vote)
      if @round % 2 == 0 { return @collisions(acceptor) }
      voters = @votes.count(held => held is not none)
      if voters >= @quorums.fast and voters >= @quorums.recovery {
        return [Reason { words: "has recovered" }]
      }
    }
    else => {}
  }

  []
}

fn Narrator.timeouts(edit self) -> List<Reason> {
  if @round % 2 == 1 or @is_preparing() { return [] }
  oldest = @heard.first_where(command => {
    @votes.count(held => held is some(vote) and vote.history.has(command)) < @quorums.fast
  }) else return []

  @waits.push(oldest)
  if @waits.last_items(3) != [oldest, oldest, oldest] { return [] }
  voters = voters_in(@votes, @round).filter(voter => voter.vote.has(oldest))
  listed = if voters.is_empty() {
    Text(" none")
  } else {
    voters.map(voter => " A{voter.number}").join("")
  }

  working = "votes for {names[oldest]}:{listed}, and it needs {@quorums.fast}"
  [Reason { words: "has waited too long for {names[oldest]}", working: [working] }]
}

fn Narrator.ends_round(edit self, reasons: [Reason]) -> Wordings {
  if reasons.is_empty() { return [] }
  @round += 1
  @votes = List.filled_by(@votes.size, _ => none)
  @promises = @votes
  @waits.clear()
  reasons.map(reason => {
    @with_working("C {reason.words}, and prepares {round_name(@round)}", reason.working)
  })
}

// The shortest prefix of the sequence, up to swaps, that has the command.
fn past_of(model: Model, sequence: [Command], command: Command) -> List<Command> {
  pasts = model.spellings(sequence)
    .filter_map(spelling => { spelling.find(command).map(at => copy spelling[..at + 1]) })

  pasts.min_by(past => past.size) else panic("the sequence lacks the command")
}

// Each kept command's group of voters, unless its prefix is a repeat or is within another's.
fn backing_groups(model: Model, counted: [Voter], kept: [Command]) -> List<Group> {
  var groups = List<Group>()
  for command in kept {
    past = past_of(model, kept, command)
    group = Group.new(model, counted.filter(voter => model.is_prefix(past, voter.vote)), kept)
    if groups.all(other => other.prefix != group.prefix) { groups.push(group) }
  }

  groups
    .filter(group => groups.count(other => model.is_prefix(group.prefix, other.prefix)) == 1)
    .sorted_by(group => group.voters.map(voter => voter.number))
}

// Tries every group of the promised votes, to find the working for a round's first request.
fn Narrator.request_working(self, request: [Command]) -> List<Text> {
  var lines = List<Text>(), latest: Round = 0
  for at, known in @promises {
    vote = known else continue
    lines.push("A{at + 1} promised, with {spelled(vote.history.commands)} from round {vote.round}")
    latest = max(latest, vote.round)
  }

  counted = voters_in(@promises, latest)
  var needed = 1
  while latest % 2 == 0 and 2 * needed <= counted.size { needed += 1 }
  meets = groups_of(counted, needed).map(voters => Group.new(@model, voters, request).prefix)
  kept = request.filter(command => meets.any(meet => meet.has(command)))
  expect_join(@model, meets, kept)
  expect @model.is_prefix(kept, request)

  groups = backing_groups(@model, counted, kept)
  expect_join(@model, groups.map(group => copy group.prefix), kept)
  terms = groups.map(group => spelled(group.prefix)).join(" ⊔ ")
  equation = if groups.size < 2 { spelled(kept) } else { "{spelled(kept)} = {terms}" }
  lines.push(
    "C keeps {equation}, all that's common to at least {needed} of the {counted.size} from round {latest}"
  )
  lines.append(groups.map(group => group.meet_line(latest)))
  rest = request.filter(command => not kept.has(command)).map(command => names[command])
  if rest.size > 0 { lines.push("C appends {rest.join(" ")}") }
  lines
}

// A message isn't told if it's a repeat, or if it has the empty history that every node starts
// with.
fn Narrator.sends(self, message: Message) -> Wordings {
  if @sent.has(message) { return [] }
  match message {
    :propose(command) => ["a client proposes {names[command]}"]
    :vote(acceptor, vote) if vote != ballot(0, []) => [
      "  A{acceptor + 1} accepts {spelled(vote.history.commands)} in round {vote.round}",
    ]
    :request(request) if request != ballot(0, []) => {
      line = "C asks for {spelled(request.history.commands)} in {round_name(request.round)}"
      if not (@explains and @is_preparing()) { return [line] }
      [@with_working(line, @request_working(request.history.commands))]
    }
    else => []
  }
}

// Returns the lines that the move should add to the story.
pub fn Narrator.watch(edit self, move: Move) -> List<Wordings> {
  var lines = List<Wordings>()
  match move.action {
    :deliver(id, :learner(at)) => if @sent[id] is :vote(acceptor, vote) {
      lines.push(@learns(at, acceptor, vote))
    }
    :deliver(id, :coordinator) => {
      reasons = @reasons(@sent[id])
      if @is_preparing() {
        asks = move.sent is [:request(_)]
        expect asks == (@promises.count(held => held is not none) == @quorums.recovery)
      }

      lines.push(@ends_round(reasons))
    }
    :retry if not move.sent.is_empty() => {
      reasons = @timeouts()
      lines.push(@ends_round(reasons))
    }
    else => {}
  }

  for message in move.sent {
    lines.push(@sends(message))
    @sent.push(message)
  }

  tick = "{move.tick}".pad_start(4)
  lines.filter(line => not line.is_empty()).map(line => line.map(wording => "{tick}  {wording}"))
}
