// What the loops in `steps` have worked out so far.
part of diagram

// Whether `past` marks just the positions that the command at `at` depends on.
spec fn is_past(past: [Bool], at: Int, history: History, conflicts: Conflicts) -> Bool {
  past.size == at and at < history.size() and every i in 0..at {
    past[i] == history.fixes(history.commands[i], history.commands[at], conflicts)
  }
}

// Whether a chain leads from `first` to `last` through a command at position `from` or later.
spec fn leads_through(
  history: History,
  first: Command,
  from: Int,
  last: Command,
  conflicts: Conflicts,
) -> Bool {
  any at, middle in history.commands {
    at >= from
      and history.fixes(first, middle, conflicts)
      and history.fixes(middle, last, conflicts)
  }
}

// A chain is a single conflict, or goes through a command that's later than its first.
proof fn chains_split(history: History, earlier: Size, at: Size, conflicts: Conflicts) {
  require earlier < at < history.size()

  spec first = history.commands[earlier]
  spec last = history.commands[at]
  spec is_indirect = leads_through(history, first, earlier + 1, last, conflicts)
  claim history.fixes(first, last, conflicts) == (is_indirect or conflicts.between(first, last))
  claim is_directly_before(history, first, last, conflicts)
    == (not is_indirect and conflicts.between(first, last))
  claim every a: Command {
    leads_through(history, a, earlier, last, conflicts)
      == (leads_through(history, a, earlier + 1, last, conflicts)
        or (is_directly_before(history, first, last, conflicts)
          and history.fixes(a, first, conflicts)))
  }

  chains_connect(history, last, conflicts)

  prove every middle: Command {
    every a: Command {
      if history.fixes(a, first, conflicts) and history.fixes(first, middle, conflicts) {
        history.fixes(a, middle, conflicts)
      }
    }
  } by {
    chains_connect(history, middle, conflicts)
  }
}
