part of ballots

// A prefix that has a command has those that it depends on.
proof fn the_past_is_held(prefixes: [History], whole: History, conflicts: Conflicts) {
  require every prefix in prefixes { prefix.is_prefix_of(whole, conflicts) }
  claim every earlier: Command {
    every command: Command {
      if conflicts.between(earlier, command) and whole.precedes(earlier, command) {
        holders(prefixes, command) <= holders(prefixes, earlier)
      }
    }
  }
}

pub proof fn support_is_shared(
  votes: Tally,
  past: Ballot,
  vote: Ballot,
  command: Command,
  conflicts: Conflicts,
) {
  require vote.supports(past, command, conflicts)
  claim votes.support(past, command, conflicts) <= votes.support(vote, command, conflicts)

  prove every other: History {
    if past.history.agrees_on(other, command, conflicts) {
      vote.history.agrees_on(other, command, conflicts)
    }
  } by {
    agreement_is_shared(past.history, vote.history, other, command, conflicts)
  }
}

// A ballot that extends a prefix supports all of it.
pub proof fn extending_is_support(
  votes: Tally,
  prefix: History,
  round: Round,
  conflicts: Conflicts,
) {
  claim every command: Command {
    if prefix.has(command) {
      votes.ballots.count(known => extends(known, prefix, round, conflicts))
        <= votes.support(Ballot { round, history: prefix }, command, conflicts)
    }
  } by {
    prove every other: History {
      if prefix.is_prefix_of(other, conflicts) { prefix.agrees_on(other, command, conflicts) }
    } by {
      prefix_agrees(prefix, other, command, conflicts)
    }
  }
}
