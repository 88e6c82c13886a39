// Puts a run into words. Acceptors are A1, A2 and so on, learners are L1, L2 and so on, and the
// coordinator is C.
import ./ballots { Config, Round, Tally, is_fast }
import ./coordinator { Cause, needed_support, kept_history }
import ./diagram
import ./history { Command, History }
import ./simulation { Event, Run }
import ./working { Meet }

// What each node did, a line at a time, with any working that the run kept the ballots for, and a
// diagram at each step of learning if `draws_steps`.
pub fn print_story<E>(run: Run, names: [Text], draws_steps: Bool, print: fn(Str) fails E) {
  config = run.cluster.config

  // `with_noun` would write 1,200, and this line gives its numbers as they're typed.
  noun = if config.acceptor_count == 1 { "acceptor" } else { "acceptors" }
  print("Of {config.acceptor_count} {noun}, a fast round needs ")
  print("{config.quorums.fast} and a recovery round needs {config.quorums.recovery}.\n\ntick\n")
  for entry in run.story {
    print("{"{entry.tick}".pad_start(4)}  {describe_event(entry.event, names)}\n")
    if entry.held is some(held) {
      print(indented(working_lines(entry.event, held, config, names).join("\n"), 12))
    }

    if draws_steps and entry.event is :learned(_, _, _, _, history) {
      print("\n{indented(diagram.draw(history, config.conflicts, names), 12)}\n")
    }
  }

  print("\n")
}

// Each learned history as a diagram, and how the rounds went.
pub fn print_outcome<E>(run: Run, names: [Text], print: fn(Str) fails E) {
  for at, learner in run.cluster.learners {
    print("L{at + 1} learned {spell(learner.learned, names)}\n\n")
    picture = diagram.draw(learner.learned, run.cluster.config.conflicts, names)
    if not picture.is_empty() { print("{indented(picture, 2)}\n") }
  }

  collisions = run.collisions().with_noun("collision", "collisions")
  print("{collisions}, {run.timeouts().with_noun("timeout", "timeouts")}.\n")
}

fn indented(text: Str, width: Size) -> Text {
  margin = " ".repeat(width)
  text.lines().map(line => if line.is_empty() { Text("\n") } else { "{margin}{line}\n" }).join("")
}

fn describe_event(event: Event, names: [Text]) -> Text {
  match event {
    :proposed(command) => "a client proposes {names[command]}"
    :accepted(acceptor, vote) =>
      "  {name_acceptor(acceptor)} accepts {spell(vote.history, names)} in round {vote.round}"
    :began(round, cause) => "C {describe_cause(cause, names)}, and prepares {name_round(round)}"
    :requested(ballot) => "C asks for {spell(ballot.history, names)} in {name_round(ballot.round)}"
    :learned(learner, _, before, prefixes, after) =>
      "    L{learner + 1} learns {derive(before, prefixes, after, names)}"
  }
}

// Says how a learner's history came from what it knew, and from quorums' common prefixes.
fn derive(before: History, prefixes: [History], after: History, names: [Text]) -> Text {
  learned = spell(after, names)
  if is_one_prefix(prefixes, after) { return "{learned}, a quorum's common prefix" }

  var terms = prefixes.map(prefix => spell(prefix, names))
  if before.size() > 0 { terms.insert(0, spell(before, names)) }
  equation = "{learned} = {terms.join(" ⊔ ")}"
  if prefixes.size == 1 { return "{equation}, joining a quorum's common prefix" }
  "{equation}, joining {prefixes.size} quorums' common prefixes"
}

// Whether one quorum's prefix is all that the learner knows. It's then told in the learner's order.
fn is_one_prefix(prefixes: [History], learned: History) -> Bool {
  prefixes is [only] and only.size() == learned.size()
}

fn describe_cause(cause: Cause, names: [Text]) -> Text {
  match cause {
    :start => panic("round 0 has begun before the story does")
    :collision(one, other, clash) => {
      (first, second) = (names[clash.first], names[clash.second])
      ones = "{name_acceptor(one)} puts {first} before {second}"
      "sees a COLLISION ({ones}, {name_acceptor(other)} the reverse)"
    }
    :timeout(command) => "has waited too long for {names[command]}"
    :recovered => "has recovered"
  }
}

// The lines that go under an event, given the votes or promises that its node acted on.
fn working_lines(event: Event, held: Tally, config: Config, names: [Text]) -> List<Text> {
  match event {
    :learned(_, round, _, prefixes, after) => {
      told: List<History> = if is_one_prefix(prefixes, after) { [after] } else { prefixes }
      told.map(prefix => {
        meet_line(working.quorums_meet(held, prefix, round, config), held, names)
      })
    }
    :began(round, :collision(one, other, clash)) => {
      meet = working.pairs_meet(held, one, other, round - 1, config.conflicts)
      votes = held.histories(round - 1)
      ones = describe_order(one, votes[one], clash.first, clash.second, names)
      others = describe_order(other, votes[other], clash.second, clash.first, names)
      [meet_line(meet, held, names), "no join: {ones}, and {others}"]
    }
    :began(round, :timeout(command)) => {
      voters = working.voters_for(held, command, round - 1).map(name_acceptor)
      listed = if voters.is_empty() { Text("none") } else { voters.join(" ") }
      ["votes for {names[command]}: {listed}, and it needs {config.quorums.fast}"]
    }
    :requested(request) => request_lines(request.history, held, config, names)
    :proposed(_) | :accepted(_, _) | :began(_, :start | :recovered) => []
  }
}

// How a round's first request follows from the promises.
fn request_lines(request: History, promises: Tally, config: Config, names: [Text]) -> List<Text> {
  var lines = List<Text>()
  for acceptor, known in promises.ballots {
    vote = known else continue
    history = spell(vote.history, names)
    lines.push("{name_acceptor(acceptor)} promised, with {history} from round {vote.round}")
  }

  kept = kept_history(promises, config)
  meets = working.kept_meets(promises, kept, config.conflicts)
  var equation = spell(kept, names)
  if meets.size >= 2 {
    equation.add(" = {meets.map(meet => spell(meet.prefix, names)).join(" ⊔ ")}")
  }

  round = promises.latest_round()
  share = "{needed_support(promises, round)} of the {promises.voters(round)}"
  lines.push("C keeps {equation}, all that's common to at least {share} from round {round}")
  for meet in meets { lines.push(meet_line(meet, promises, names)) }

  rest = request.commands[kept.size()..].map(command => names[command])
  if not rest.is_empty() { lines.push("C appends {rest.join(" ")}") }
  lines
}

fn describe_order(
  acceptor: Size,
  vote: History,
  first: Command,
  second: Command,
  names: [Text],
) -> Text {
  relation = if vote.has(second) { "before" } else { "without" }
  "{name_acceptor(acceptor)} has {names[first]} {relation} {names[second]}"
}

fn meet_line(meet: Meet, held: Tally, names: [Text]) -> Text {
  votes = held.histories(meet.round)
  terms =
    meet.acceptors.map(acceptor => "{name_acceptor(acceptor)} {spell(votes[acceptor], names)}")
  "{spell(meet.prefix, names)} = {terms.join(" ⊓ ")} in round {meet.round}"
}

fn name_acceptor(acceptor: Size) -> Text { "A{acceptor + 1}" }

fn name_round(round: Round) -> Text {
  "{if is_fast(round) { "fast" } else { "recovery" }} round {round}"
}

fn spell(history: History, names: [Text]) -> Text {
  "[{history.commands.map(command => names[command]).join(" ")}]"
}
