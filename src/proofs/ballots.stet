part of ballots

proof fn support_is_counted(
  tally: Tally,
  vote: Ballot,
  meets: [History],
  command: Command,
  conflicts: Conflicts,
) {
  require meets.size == tally.ballots.size
  require every at, known in tally.ballots {
    meets[at].has(command) == (known is some(ballot) and ballot.supports(vote, command, conflicts))
  }

  claim holders(meets, command) == tally.support(vote, command, conflicts)
}

// A prefix that has a command has those that it depends on.
proof fn the_past_is_held(prefixes: [History], whole: History, conflicts: Conflicts) {
  require every prefix in prefixes { prefix.is_prefix_of(whole, conflicts) }
  claim every earlier: Command {
    every command: Command {
      if conflicts.between(earlier, command) and whole.precedes(earlier, command) {
        holders(prefixes, command) <= holders(prefixes, earlier)
      }
    }
  }
}
