// A learner learns each history that a quorum's votes in one round all extend.
import ./ballots { Ballot, Config, Tally, shared_by }
import ./history { Command, History }

pub type Learner { pub readonly learned: History, pub readonly votes: Tally }

pub fn Learner.new(config: Config) -> Learner {
  claim result.learned.size() == 0
  claim result.votes.ballots.size == config.acceptor_count
    and every known in result.votes.ballots { known is none }

  Learner { learned: History.empty(), votes: Tally.new(config) }
}

// Returns each quorum's common prefix that had anything new for it. They're spelled in the vote's
// order, and listed as their first new commands stand in it.
pub fn Learner.on_vote(edit self, acceptor: Size, vote: Ballot, config: Config) -> List<History> {
  // A learner's history only ever grows.
  claim (old @learned).commands.is_prefix_of(@learned.commands)

  // It only learns a command, or its place, from a quorum that agrees on all of that command's
  // past.
  claim every a: Command {
    every b: Command {
      if config.conflicts.between(a, b)
          and @learned.precedes(a, b)
          and not (old @learned).precedes(a, b) {
        vote.history.precedes(a, b)
          and @votes.support(vote, a, config.conflicts) >= config.quorum(vote.round)
      }
    }
  }

  claim @votes == old @votes or @votes.ballots == (old @votes).ballots.with_item_at(acceptor, vote)

  if not @votes.record(acceptor, vote) { return [] }

  // Only the quorums that include this acceptor can have more in common than they had.
  meets = @votes.meets(vote, config.conflicts)
  known = @learned.size()
  @learned = @learned.join(shared_by(config.quorum(vote.round), meets, vote.history))

  // A new command was one vote short until now, so the votes that have it are exactly one quorum.
  var prefixes = List<History>()
  for command in @learned.commands[known..] {
    if prefixes.any(prefix => prefix.has(command)) { continue }
    quorum = meets.filter(meet => meet.has(command))
    prefixes.push(shared_by(quorum.size, quorum, vote.history))
  }

  prefixes
}
