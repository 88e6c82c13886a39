part of ballots

proof fn support_is_counted(
  tally: Tally,
  vote: Ballot,
  meets: [History],
  command: Command,
  conflicts: Conflicts,
) {
  require meets.size == tally.ballots.size
  require every at, known in tally.ballots {
    meets[at].has(command) == (known is some(ballot) and ballot.supports(vote, command, conflicts))
  }

  claim meets.count(meet => meet.has(command)) == tally.support(vote, command, conflicts)
}

// Whoever supports a command supports those that it depends on.
proof fn the_past_has_support(tally: Tally, vote: Ballot, command: Command, conflicts: Conflicts) {
  claim every earlier: Command {
    if conflicts.between(earlier, command) and vote.history.precedes(earlier, command) {
      tally.support(vote, command, conflicts) <= tally.support(vote, earlier, conflicts)
    }
  }
}
