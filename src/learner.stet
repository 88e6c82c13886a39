// A learner learns each history that a quorum's votes in one round all extend.
import ./ballots { Ballot, Config, Tally, extends, meet_of_holders, shared_by, support_is_shared }
import ./history { Command, Conflicts, History, common_prefixes_agree }

part proofs/learner

pub type Learner { pub readonly learned: History, pub readonly votes: Tally }

// Whether it has learned every command that a quorum of the votes that it holds support.
pub spec fn Learner.is_up_to_date(self, config: Config) -> Bool {
  every past: Ballot {
    every command: Command {
      if @votes.support(past, command, config.conflicts) >= config.quorum(past.round) {
        @learned.has(command)
      }
    }
  }
}

pub fn Learner.new(config: Config) -> Learner {
  claim result.learned.size() == 0 and result.is_up_to_date(config)
  claim result.votes.ballots.size == config.acceptor_count
    and every known in result.votes.ballots { known is none }

  Learner { learned: History.empty(), votes: Tally.new(config) }
}

// Returns each quorum's common prefix that had anything new for it. They're spelled in the vote's
// order, and listed as their first new commands stand in it.
pub fn Learner.on_vote(edit self, acceptor: Size, vote: Ballot, config: Config) -> List<History> {
  proved require @is_up_to_date(config)
  claim @is_up_to_date(config)

  // A learner's history only ever grows.
  claim (old @learned).commands.is_prefix_of(@learned.commands)

  // It only learns a command, or its place, from a quorum that agrees on all of that command's
  // past.
  claim every a: Command {
    every b: Command {
      if config.conflicts.between(a, b)
          and @learned.precedes(a, b)
          and not (old @learned).precedes(a, b) {
        vote.history.precedes(a, b)
          and @votes.support(vote, a, config.conflicts) >= config.quorum(vote.round)
      }
    }
  }

  // It never makes a command up.
  claim every a: Command {
    if @learned.has(a) { (old @learned).has(a) or vote.history.has(a) }
  }

  // It keeps the vote, unless the one that it holds from that acceptor is as new.
  spec held = (old @votes).ballots
  claim if held[acceptor] is some(last) and not vote.is_newer_than(last) {
    @votes.ballots == held
  } else {
    @votes.ballots == held.with_item_at(acceptor, vote)
  }

  // Each prefix is one quorum's, and together they have all that it learned.
  claim every prefix in result { @votes.is_quorums_meet(prefix, vote.round, config) }
  claim every a: Command {
    @learned.has(a) == ((old @learned).has(a) or any prefix in result { prefix.has(a) })
  }

  if not @votes.record(acceptor, vote) { return [] }

  // Only the quorums that include this acceptor can have more in common than they had.
  meets = @votes.meets(vote, config.conflicts)
  known = @learned.size()
  @learned = @learned.join(shared_by(config.quorum(vote.round), meets, vote.history))
  proof recording_adds_one_supporter(old @votes, @votes, acceptor, vote, config.conflicts)

  // A new command was one vote short until now, so the votes that have it are exactly one quorum.
  var prefixes = List<History>()
  for at, command in @learned.commands[known..] {
    invariant every prefix in prefixes {
      every a: Command {
        if prefix.has(a) { @learned.has(a) }
      }
    }

    invariant every a in @learned.commands[known..][..at] {
      any prefix in prefixes { prefix.has(a) }
    }

    // Each prefix so far is the meet of one such quorum.
    invariant every prefix in prefixes { @votes.is_quorums_meet(prefix, vote.round, config) }

    if prefixes.any(earlier => earlier.has(command)) { continue }
    prefix = meet_of_holders(meets, command, vote.history)
    proof supporters_share_their_meet(@votes, vote, command, prefix, config)
    prefixes.push(prefix)
  }

  prefixes
}
