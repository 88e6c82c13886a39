// A learner learns each history that a quorum's votes in one round all extend.
import ./ballots { Ballot, Config, Tally }
import ./history { History }

pub type Learner { pub readonly learned: History, votes: Tally }

pub fn Learner.new(config: Config) -> Learner {
  Learner { learned: History.empty(), votes: Tally.new(config) }
}

// Returns the common prefix that it joined to its history, if that had anything new.
pub fn Learner.on_vote(edit self, acceptor: Size, vote: Ballot, config: Config) -> History? {
  if not @votes.record(acceptor, vote) { return none }

  // Only the quorums that include this acceptor can have more in common than they had.
  chosen = @votes.shared_prefix(vote, config.quorum(vote.round), config.conflicts)
  known = @learned.size()
  @learned = @learned.join(chosen)
  if @learned.size() > known { chosen } else { none }
}
