// Why `kept_history` loses nothing: all the prefixes that it joins are compatible.
part of coordinator

spec fn orders(known: Ballot?, round: Round, first: Command, second: Command) -> Bool {
  known is some(vote) and vote.round == round and vote.history.precedes(first, second)
}

// Whether enough of the round's votes back each order of conflicting commands in the history.
spec fn is_backed(promises: Tally, round: Round, history: History, conflicts: Conflicts) -> Bool {
  every a: Command {
    every b: Command {
      if conflicts.between(a, b) and history.precedes(a, b) {
        promises.ballots.count(known => orders(known, round, a, b))
          >= needed_support(promises, round)
      }
    }
  }
}

// Whether the history has all of this acceptor's vote that has enough support.
spec fn keeps_shared(
  promises: Tally,
  round: Round,
  acceptor: Int,
  history: History,
  conflicts: Conflicts,
) -> Bool {
  every command: Command {
    if promises.ballots.get(acceptor) is some(some(vote))
        and vote.round == round
        and vote.history.has(command)
        and promises.support(vote, command, conflicts) >= needed_support(promises, round) {
      vote.history.agrees_on(history, command, conflicts)
    }
  }
}

proof fn backed_are_compatible(
  promises: Tally,
  round: Round,
  one: History,
  other: History,
  conflicts: Conflicts,
) {
  require is_orderly(promises, round, conflicts)
  require is_backed(promises, round, one, conflicts), is_backed(promises, round, other, conflicts)
  claim every a: Command {
    every b: Command {
      not (conflicts.between(a, b) and one.precedes(a, b) and other.precedes(b, a))
    }
  } by {
    counting.apart(
      promises.ballots,
      known => orders(known, round, a, b),
      known => orders(known, round, b, a),
      known => known is some(vote) and vote.round == round,
    )
  }
}

proof fn joining_keeps_shared(
  promises: Tally,
  acceptor: Size,
  vote: Ballot,
  kept: History,
  shared: History,
  joined: History,
  conflicts: Conflicts,
) {
  require acceptor < promises.ballots.size, promises.ballots[acceptor] == vote
  require is_backed(promises, vote.round, kept, conflicts)
  require shared == promises.shared_prefix(vote, needed_support(promises, vote.round), conflicts)
  require joined == kept.join(shared)
  claim is_backed(promises, vote.round, joined, conflicts)
  claim if is_orderly(promises, vote.round, conflicts) {
    keeps_shared(promises, vote.round, acceptor, joined, conflicts)
  }

  claim every i in 0..acceptor {
    if keeps_shared(promises, vote.round, i, kept, conflicts) {
      keeps_shared(promises, vote.round, i, joined, conflicts)
    }
  }

  prove every a: Command {
    every b: Command {
      if conflicts.between(a, b) and shared.precedes(a, b) {
        promises.ballots.count(known => orders(known, vote.round, a, b))
          >= promises.support(vote, a, conflicts)
      }
    }
  } by {
    counting.at_most(
      promises.ballots,
      known => known is some(ballot) and ballot.supports(vote, a, conflicts),
      promises.ballots,
      known => orders(known, vote.round, a, b),
    )
  }

  prove every past: History {
    every command: Command {
      if past.agrees_on(kept, command, conflicts) { past.agrees_on(joined, command, conflicts) }
    }
  } by {
    agreement_lasts(past, kept, joined, command, conflicts)
  }

  if is_orderly(promises, vote.round, conflicts) {
    backed_are_compatible(promises, vote.round, kept, shared, conflicts)
    prove shared.is_prefix_of(joined, conflicts)
    prove every command: Command {
      if shared.has(command) { vote.history.agrees_on(joined, command, conflicts) }
    } by {
      prefix_agrees(shared, vote.history, command, conflicts)
    }
  }
}

// Any past that has enough support is that of one of its supporters, whose vote has been joined.
proof fn all_shared_is_covered(promises: Tally, round: Round, kept: History, conflicts: Conflicts) {
  require if is_orderly(promises, round, conflicts) {
    every i in 0..promises.ballots.size { keeps_shared(promises, round, i, kept, conflicts) }
  }

  claim every past: Ballot {
    every command: Command {
      if past.round == round
          and is_orderly(promises, round, conflicts)
          and promises.support(past, command, conflicts) >= needed_support(promises, round) {
        past.history.agrees_on(kept, command, conflicts)
      }
    }
  } by {
    supported_is_kept(promises, past, command, kept, conflicts)
  }
}

proof fn supported_is_kept(
  promises: Tally,
  past: Ballot,
  command: Command,
  kept: History,
  conflicts: Conflicts,
) {
  require every i in 0..promises.ballots.size {
    keeps_shared(promises, past.round, i, kept, conflicts)
  }

  require promises.support(past, command, conflicts) >= needed_support(promises, past.round)
  claim past.history.agrees_on(kept, command, conflicts)

  supporter = promises.ballots.find_where(
    known => known is some(vote) and vote.supports(past, command, conflicts)
  )
  if supporter is some(at) and promises.ballots[at] is some(vote) {
    prove every other: History {
      if past.history.agrees_on(other, command, conflicts) {
        vote.history.agrees_on(other, command, conflicts)
      }
    } by {
      agreement_is_shared(past.history, vote.history, other, command, conflicts)
    }

    counting.at_most(
      promises.ballots,
      known => known is some(ballot) and ballot.supports(past, command, conflicts),
      promises.ballots,
      known => known is some(ballot) and ballot.supports(vote, command, conflicts),
    )
    agreement_is_mutual(past.history, vote.history, command, conflicts)
  }
}

proof fn appending_keeps_cover(
  promises: Tally,
  kept: History,
  longer: History,
  conflicts: Conflicts,
) {
  require is_covered(promises, kept, conflicts), kept.is_prefix_of(longer, conflicts)
  claim is_covered(promises, longer, conflicts)

  prove every past: History {
    every command: Command {
      if past.agrees_on(kept, command, conflicts) { past.agrees_on(longer, command, conflicts) }
    }
  } by {
    agreement_lasts(past, kept, longer, command, conflicts)
  }
}

// Whether some vote from the round has the command with a past that enough others share.
spec fn is_shared(promises: Tally, round: Round, command: Command, conflicts: Conflicts) -> Bool {
  any vote: Ballot {
    vote.round == round
      and promises.support(vote, command, conflicts) >= needed_support(promises, round)
  }
}

// A command is kept with the very past that it's shared with.
proof fn only_shared_is_kept(promises: Tally, kept: History, conflicts: Conflicts) {
  spec round = promises.latest_round()

  require is_covered(promises, kept, conflicts)
  require every command: Command {
    if kept.has(command) { is_shared(promises, round, command, conflicts) }
  }

  claim if is_orderly(promises, round, conflicts) { is_supported(promises, kept, conflicts) }

  spec ballot = Ballot { round, history: kept }
  prove every past: Ballot {
    every command: Command {
      if ballot.supports(past, command, conflicts) {
        promises.support(past, command, conflicts) <= promises.support(ballot, command, conflicts)
      }
    }
  } by {
    support_is_shared(promises, past, ballot, command, conflicts)
  }
}

// So what's kept extends the meet of any large enough group of the latest votes.
pub proof fn common_prefix_is_kept(
  promises: Tally,
  kept: History,
  prefix: History,
  conflicts: Conflicts,
) {
  spec round = promises.latest_round()

  require is_orderly(promises, round, conflicts), is_covered(promises, kept, conflicts)
  require promises.ballots.count(known => extends(known, prefix, round, conflicts))
    >= needed_support(promises, round)

  claim prefix.is_prefix_of(kept, conflicts)

  extending_is_support(promises, prefix, round, conflicts)
  prove every command: Command {
    if prefix.has(command) { prefix.agrees_on(kept, command, conflicts) }
  }
}
