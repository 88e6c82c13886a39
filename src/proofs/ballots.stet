part of ballots

// A prefix that has a command has those that it depends on.
proof fn the_past_is_held(prefixes: [History], whole: History, conflicts: Conflicts) {
  require every prefix in prefixes { prefix.is_prefix_of(whole, conflicts) }
  claim every earlier: Command {
    every command: Command {
      if conflicts.between(earlier, command) and whole.precedes(earlier, command) {
        holders(prefixes, command) <= holders(prefixes, earlier)
      }
    }
  }
}
