// The coordinator watches the votes of a fast round, and starts a recovery round if they collide
// or stall. Once the larger of the two quorums has voted in that, it opens the next fast round.
import ./ballots {
  Ballot, Config, Round, Tally, extending_is_support, extends, holders, is_fast, support_is_shared,
}
import ./history {
  Clash, Command, Conflicts, History, agreement_is_mutual, agreement_is_shared, agreement_lasts,
  prefix_agrees,
}
import ./messages { Message }
import ./proofs/counting

part proofs/coordinator

// A fast round is given up when a command has lacked a quorum at this many timers in a row.
const patience = 3

// Why a round began.
pub type Cause =
  | start
  | collision(one: Size, other: Size, clash: Clash)  // Acceptor `one` has `clash.first` first.
  | timeout(Command)
  | recovered

data Wait { command: Command, timers: Int }

pub type Coordinator {
  pub readonly round: Round,
  pub readonly cause: Cause,
  // What it has asked the acceptors to vote for in this round, or none while it waits for promises.
  pub readonly request: History?,
  pub readonly promises: Tally,     // For this round.
  pub readonly votes: Tally,        // In this round.
  pub readonly ended_votes: Tally,  // Those that it held when it ended the round before.
  heard: History,                   // Every command that it knows of.
  wait: Wait? = none,
}

pub fn Coordinator.new(config: Config) -> Coordinator {
  claim result.round == 0 and result.cause is :start and result.has_heard_nobody(config)
  claim result.ended_votes == result.votes
  claim every command: Command { not result.knows_of(command) }

  Coordinator {
    round: 0,
    cause: :start,
    request: History.empty(),
    promises: Tally.new(config),
    votes: Tally.new(config),
    ended_votes: Tally.new(config),
    heard: History.empty(),
  }
}

pub spec fn Coordinator.has_heard_nobody(self, config: Config) -> Bool {
  @promises.ballots.size == config.acceptor_count
    and @votes.ballots.size == config.acceptor_count
    and (every known in @promises.ballots { known is none })
    and (every known in @votes.ballots { known is none })
}

pub spec fn Coordinator.knows_of(self, command: Command) -> Bool {
  @heard.has(command)
    or @promises.mentions(command)
    or (@request is some(history) and history.has(command))
}

// The coordinator's side of Paxos: all that the cluster's safety needs of one step. The timer
// brings no message.
pub spec fn Coordinator.may_step(
  self,
  next: Coordinator,
  message: Message?,
  reply: Message?,
  config: Config,
) -> Bool {
  if next.round != @round {
    return next.round == @round + 1
      and next.request is none
      and next.has_heard_nobody(config)
      and reply == :prepare(next.round)
  }

  has_real_promises = next.promises == @promises
    or (message is some(:promise(id, round, vote))
      and round == @round
      and id < @promises.ballots.size
      and next.promises.ballots == @promises.ballots.with_item_at(id, vote))
  has_real_votes = next.votes == @votes
    or (message is some(:vote(id, vote))
      and vote.round == @round
      and id < @votes.ballots.size
      and next.votes.ballots == @votes.ballots.with_item_at(id, vote))
  is_careful = match (@request, next.request) {
    (none, none) => true
    (none, some(first)) => next.promises.size() >= config.quorums.recovery
      and is_covered(next.promises, first, config.conflicts)
    (some(before), some(after)) => before.commands.is_prefix_of(after.commands)
    (some(_), none) => false
  }

  is_honest = match reply {
    none | some(:prepare(_)) => true
    some(:request(ballot)) => ballot.round == @round and next.request == ballot.history
    some(_) => false
  }

  next.cause == @cause and has_real_promises and has_real_votes and is_careful and is_honest
}

// Whether the message is news of a vote that's incompatible with another acceptor's in this round.
pub spec fn Coordinator.sees_collision(self, message: Message, conflicts: Conflicts) -> Bool {
  :vote(acceptor, vote) = message else return false
  is_news =
    not (@votes.ballots.get(acceptor) is some(some(known)) and not vote.is_newer_than(known))
  is_news and vote.round == @round and any other, known in @votes.ballots {
    other != acceptor
      and known is some(theirs)
      and theirs.round == @round
      and not vote.history.is_compatible_with(theirs.history, conflicts)
  }
}

// Whether the votes are from one round, and only the first has the clash's order.
pub spec fn disagree_on(clash: Clash, one: Ballot, other: Ballot, conflicts: Conflicts) -> Bool {
  one.round == other.round
    and conflicts.between(clash.first, clash.second)
    and one.history.precedes(clash.first, clash.second)
    and other.history.precedes(clash.second, clash.first)
}

// Whether these votes from a round are a true reason to end it.
pub spec fn Cause.is_shown_by(self, votes: Tally, round: Int, config: Config) -> Bool {
  match self {
    :collision(one, other, clash) => one != other
      and votes.ballots.get(one) is some(some(mine))
      and votes.ballots.get(other) is some(some(theirs))
      and mine.round == round
      and disagree_on(clash, mine, theirs, config.conflicts)
    :timeout(command) =>
      round >= 0 and holders(votes.histories(round), command) < config.quorums.fast
    :recovered => votes.size() >= config.quorums.fast and votes.size() >= config.quorums.recovery
    :start => true
  }
}

// Returns the message that it sends in reply, if any.
pub fn Coordinator.receive(edit self, message: Message, config: Config) -> Message? {
  claim (old self).may_step(self, message, result, config)

  // It never makes a command up.
  claim every command: Command {
    if @knows_of(command) or (result is some(reply) and reply.mentions(command)) {
      (old self).knows_of(command) or message.mentions(command)
    }
  }

  // While a round goes on, it keeps each acceptor's latest vote, and a late one doesn't replace it.
  spec was = old self
  claim if @round == was.round and message is :vote(acceptor, vote) and vote.round == @round {
    @votes.ballots.get(acceptor) is some(some(known)) and not vote.is_newer_than(known)
  }

  claim if @round == was.round {
    every acceptor, known in was.votes.ballots {
      if known is some(held) {
        @votes.ballots.get(acceptor) is some(some(now)) and (now == held or now.is_newer_than(held))
      }
    }
  }

  // It keeps each promise until it has a recovery quorum's, and then sends a request at once. That
  // request begins with what it keeps of them.
  claim if message is :promise(acceptor, round, _) and round == was.round and was.request is none {
    @promises.ballots.get(acceptor) is some(some(_))
      and (result is some(:request(_))) == (@promises.size() >= config.quorums.recovery)
  }

  claim if was.request is none and @request is some(first) {
    kept_history(@promises, config).commands.is_prefix_of(first.commands)
  }

  // The rest say when and how a round ends. Incompatible histories end a fast round, and no other
  // message does. A new vote doesn't leave a recovery round going once it has both sizes.
  claim if is_fast(was.round) {
    (@round != was.round) == was.sees_collision(message, config.conflicts)
  } else if @round == was.round and @votes != was.votes {
    @votes.size() < config.quorums.fast or @votes.size() < config.quorums.recovery
  }

  // It ends a round with the votes that it held and the one that has just arrived, and those show
  // the cause. So a recovery round never ends early, and a collision is a real one between the
  // vote's sender and another acceptor.
  claim if @round != was.round {
    message is :vote(sender, vote)
      and vote.round == was.round
      and @ended_votes.ballots == was.votes.ballots.with_item_at(sender, vote)
      and @cause.is_shown_by(@ended_votes, was.round, config)
      and if is_fast(was.round) {
        @cause is :collision(one, _, _) and one == sender
      } else {
        @cause is :recovered
      }
  } else {
    @ended_votes == was.ended_votes
  }

  match message {
    :propose(command) => @on_propose(command)
    :promise(acceptor, round, last_vote) => @on_promise(acceptor, round, last_vote, config)
    :vote(acceptor, vote) => @on_vote(acceptor, vote, config)
    :prepare(_) | :request(_) => none
  }
}

fn Coordinator.on_propose(edit self, command: Command) -> Message? {
  @heard.add(command)
  edit request = @request else return none
  if is_fast(@round) or request.has(command) { return none }
  request.add(command)
  :request(Ballot { round: @round, history: request })
}

fn Coordinator.on_promise(
  edit self,
  acceptor: Size,
  round: Round,
  last_vote: Ballot,
  config: Config,
) -> Message? {
  if round != @round or @request is not none { return none }
  _ = @promises.record(acceptor, last_vote)
  @heard = @heard.join(last_vote.history)
  if @promises.size() < config.quorums.recovery { return none }

  kept = kept_history(@promises, config)
  history = kept.join(@heard)
  proof appending_keeps_cover(@promises, kept, history, config.conflicts)
  @request = history
  :request(Ballot { round, history })
}

fn Coordinator.on_vote(edit self, acceptor: Size, vote: Ballot, config: Config) -> Message? {
  if vote.round != @round or not @votes.record(acceptor, vote) { return none }
  @heard = @heard.join(vote.history)
  if is_fast(@round) {
    @begin_round(try find_collision(acceptor, vote, @votes, config), config)
  } else if @votes.size() >= max(config.quorums.fast, config.quorums.recovery) {
    @begin_round(:recovered, config)
  } else {
    none
  }
}

// Repeats its last prepare or request, which makes the acceptors repeat their answers. But if a
// fast round is stuck, it starts a recovery round, whose quorum is usually smaller.
pub fn Coordinator.on_timer(edit self, config: Config) -> Message {
  claim (old self).may_step(self, none, result, config)
  claim @round == old @round or @cause is :timeout(_)
  claim @ended_votes == if @round == old @round { old @ended_votes } else { old @votes }
  claim every command: Command {
    if @knows_of(command) or result.mentions(command) { (old self).knows_of(command) }
  }

  // A timeout only ends a fast round, and names a command that lacks a fast quorum.
  claim if @round != old @round {
    is_fast(old @round)
      and @cause is :timeout(command)
      and @knows_of(command)
      and holders((old @votes).histories(old @round), command) < config.quorums.fast
  }

  history = @request else return :prepare(@round)
  if is_fast(@round) and @overdue_command(config) is some(command) {
    return @begin_round(:timeout(command), config)
  }

  :request(Ballot { round: @round, history })
}

// Counts one more timer against the oldest command that lacks a quorum.
fn Coordinator.overdue_command(edit self, config: Config) -> Command? {
  histories = @votes.histories(@round)
  command = try @heard.commands.first_where(command => {
    histories.count(history => history.has(command)) < config.quorums.fast
  })

  timers = if @wait is some(wait) and wait.command == command { wait.timers + 1 } else { 1 }
  @wait = Wait { command, timers }
  if timers >= patience { command } else { none }
}

fn Coordinator.begin_round(edit self, cause: Cause, config: Config) -> Message {
  @round += 1
  @cause = cause
  @request = none
  @promises = Tally.new(config)
  @ended_votes = replace(edit @votes, Tally.new(config))
  @wait = none
  :prepare(@round)
}

fn find_collision(acceptor: Size, vote: Ballot, votes: Tally, config: Config) -> Cause? {
  claim (result is not none) == any known in votes.ballots {
    known is some(theirs)
      and theirs.round == vote.round
      and not vote.history.is_compatible_with(theirs.history, config.conflicts)
  }

  claim result is none | some(:collision(_, _, _))
  claim if result is some(:collision(one, other, clash)) {
    one == acceptor
      and votes.ballots.get(other) is some(some(theirs))
      and disagree_on(clash, vote, theirs, config.conflicts)
  }

  for other, history in votes.histories(vote.round) {
    if vote.history.clash_with(history, config.conflicts) is some(clash) {
      return :collision(acceptor, other, clash)
    }
  }

  none
}

// What the coordinator keeps of a recovery quorum's promises. It extends all that any earlier round
// has chosen, or may yet choose, which Lamport calls being "proved safe".
//
// Only the latest round of those votes matters, since they extend what was chosen before it. If it
// was a recovery round, they're compatible, and all are kept. If it was fast, they may not be, but
// whatever it chose is shared by most of them, and any two things that most of them share are
// compatible.
pub fn kept_history(promises: Tally, config: Config) -> History {
  claim is_covered(promises, result, config.conflicts)
  claim if is_orderly(promises, promises.latest_round(), config.conflicts) {
    is_supported(promises, result, config.conflicts)
  }

  claim every command: Command {
    if result.has(command) { promises.mentions(command) }
  }

  round = promises.latest_round()
  needed = needed_support(promises, round)
  var kept = History.empty()
  for at, known in promises.ballots {
    invariant is_backed(promises, round, kept, config.conflicts)

    // Nothing is kept unless enough votes share it.
    invariant every command: Command {
      if kept.has(command) { is_shared(promises, round, command, config.conflicts) }
    }

    // The pieces are compatible, so each join keeps all that came before.
    invariant if is_orderly(promises, round, config.conflicts) {
      every i in 0..at { keeps_shared(promises, round, i, kept, config.conflicts) }
    }

    if known is some(vote) and vote.round == round {
      shared = promises.shared_prefix(vote, needed, config.conflicts)
      joined = kept.join(shared)
      proof joining_keeps_shared(promises, at, vote, kept, shared, joined, config.conflicts)
      kept = joined
    }
  }

  proof all_shared_is_covered(promises, round, kept, config.conflicts)
  proof only_shared_is_kept(promises, kept, config.conflicts)
  kept
}

pub fn needed_support(promises: Tally, round: Round) -> Int {
  claim if is_fast(round) {
    2 * (result - 1) <= promises.voters(round) < 2 * result
  } else {
    result == 1
  }

  if is_fast(round) { promises.voters(round) / 2 + 1 } else { 1 }
}

// Whether the round is fast, or else the votes from it are compatible, as they always are.
pub spec fn is_orderly(promises: Tally, round: Round, conflicts: Conflicts) -> Bool {
  is_fast(round) or promises.are_compatible(round, conflicts)
}

// Whether the history has each command, with its past, that enough of the latest votes share.
pub spec fn is_covered(promises: Tally, history: History, conflicts: Conflicts) -> Bool {
  every past: Ballot {
    every command: Command {
      if past.round == promises.latest_round()
          and is_orderly(promises, past.round, conflicts)
          and promises.support(past, command, conflicts) >= needed_support(promises, past.round) {
        past.history.agrees_on(history, command, conflicts)
      }
    }
  }
}

// Whether enough of the latest votes share each of the history's commands, with its past.
pub spec fn is_supported(promises: Tally, history: History, conflicts: Conflicts) -> Bool {
  round = promises.latest_round()
  every command: Command {
    if history.has(command) {
      promises.support(Ballot { round, history }, command, conflicts)
        >= needed_support(promises, round)
    }
  }
}
