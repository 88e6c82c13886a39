part of learner

// A vote adds at most one to any support, and only to what it supports itself.
proof fn recording_adds_one_supporter(
  before: Tally,
  after: Tally,
  acceptor: Size,
  vote: Ballot,
  conflicts: Conflicts,
) {
  require acceptor < before.ballots.size,
    after.ballots == before.ballots.with_item_at(acceptor, vote)
  claim every command: Command {
    after.support(vote, command, conflicts) <= before.support(vote, command, conflicts) + 1
  }

  claim every past: Ballot {
    every command: Command {
      if vote.supports(past, command, conflicts) {
        after.support(past, command, conflicts) <= after.support(vote, command, conflicts)
      } else {
        after.support(past, command, conflicts) <= before.support(past, command, conflicts)
      }
    }
  } by {
    if vote.supports(past, command, conflicts) {
      support_is_shared(after, past, vote, command, conflicts)
    }
  }
}

// The commands that all of a command's supporters support make up their greatest common prefix.
proof fn supporters_share_their_meet(
  votes: Tally,
  vote: Ballot,
  command: Command,
  prefix: History,
  config: Config,
) {
  spec conflicts = config.conflicts

  require votes.ballots.has(vote),
    votes.support(vote, command, conflicts) == config.quorum(vote.round)
  require prefix.is_prefix_of(vote.history, conflicts), vote.history.has(command)
  require every a: Command {
    prefix.has(a)
      == (vote.history.has(a) and every known in votes.ballots {
        if known is some(ballot) and ballot.supports(vote, command, conflicts) {
          ballot.supports(vote, a, conflicts)
        }
      })
  }

  claim votes.is_quorums_meet(prefix, vote.round, config)

  prove every short: History {
    every long: History {
      if short.is_prefix_of(vote.history, conflicts) {
        short.is_prefix_of(long, conflicts) == every a: Command {
          if short.has(a) { vote.history.agrees_on(long, a, conflicts) }
        }
      }
    }
  } by {
    common_prefixes_agree(short, vote.history, long, conflicts)
  }

  prove every known in votes.ballots {
    extends(known, prefix, vote.round, conflicts)
      == (known is some(ballot) and ballot.supports(vote, command, conflicts))
  }

  prove votes.ballots.count(known => extends(known, prefix, vote.round, conflicts))
    == votes.support(vote, command, conflicts)
}
