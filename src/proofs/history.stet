part of history

// Two histories have a common extension just if they're compatible, and their join is the smallest.
pub proof fn join_is_smallest_extension(
  a: History,
  b: History,
  other: History,
  conflicts: Conflicts,
) {
  claim a.is_prefix_of(a.join(b), conflicts)
  claim b.is_prefix_of(a.join(b), conflicts) == a.is_compatible_with(b, conflicts)
  claim if a.is_prefix_of(other, conflicts) and b.is_prefix_of(other, conflicts) {
    a.is_compatible_with(b, conflicts) and a.join(b).is_prefix_of(other, conflicts)
  }
}

// A history is the join of any prefixes of it that have all its commands between them.
pub proof fn prefixes_join_to(
  whole: History,
  first: History,
  rest: [History],
  conflicts: Conflicts,
) {
  require first.is_prefix_of(whole, conflicts)
  require every prefix in rest { prefix.is_prefix_of(whole, conflicts) }
  require every a: Command {
    if whole.has(a) {
      first.has(a) or any prefix in rest { prefix.has(a) }
    }
  }

  claim every other: History {
    whole.is_prefix_of(other, conflicts)
      == (first.is_prefix_of(other, conflicts)
        and every prefix in rest { prefix.is_prefix_of(other, conflicts) })
  }
}

// The meet extends every common prefix.
pub proof fn meet_is_greatest_prefix(a: History, b: History, other: History, conflicts: Conflicts) {
  require other.is_prefix_of(a, conflicts), other.is_prefix_of(b, conflicts)
  claim other.is_prefix_of(a.meet(b, conflicts), conflicts)

  prove every command: Command {
    if other.has(command) { a.agrees_on(b, command, conflicts) }
  } by {
    prefix_agrees(other, a, command, conflicts)
    agreement_is_shared(other, a, b, command, conflicts)
  }
}

// Swapping two neighbors that commute gives an equal history, which clashes with just the same
// others.
pub proof fn swaps_change_nothing(
  a: History,
  swapped: History,
  at: Size,
  other: History,
  conflicts: Conflicts,
) {
  require at + 1 < a.size(), not conflicts.between(a.commands[at], a.commands[at + 1])
  require swapped.commands
    == a.commands.with_item_at(at, a.commands[at + 1]).with_item_at(at + 1, a.commands[at])
  claim a.is_prefix_of(swapped, conflicts) and swapped.is_prefix_of(a, conflicts)
  claim a.clash_with(swapped, conflicts) is none
  claim (a.clash_with(other, conflicts) is none) == (swapped.clash_with(other, conflicts) is none)
}

// Appending commands never changes the past of an earlier one.
pub proof fn agreement_lasts(
  past: History,
  short: History,
  long: History,
  command: Command,
  conflicts: Conflicts,
) {
  require past.agrees_on(short, command, conflicts), short.is_prefix_of(long, conflicts)
  claim past.agrees_on(long, command, conflicts)

  prefix_agrees(short, long, command, conflicts)
  agreement_is_mutual(past, short, command, conflicts)
  agreement_is_shared(short, past, long, command, conflicts)
}

pub proof fn agreement_is_mutual(a: History, b: History, command: Command, conflicts: Conflicts) {
  require a.agrees_on(b, command, conflicts)
  decreases a.rank(command)
  claim b.agrees_on(a, command, conflicts)

  prove every earlier: Command {
    if conflicts.between(earlier, command) and a.precedes(earlier, command) {
      b.agrees_on(a, earlier, conflicts)
    }
  } by {
    agreement_is_mutual(a, b, earlier, conflicts)
  }
}

pub proof fn prefix_agrees(short: History, long: History, command: Command, conflicts: Conflicts) {
  require short.is_prefix_of(long, conflicts), short.has(command)
  decreases short.rank(command)
  claim short.agrees_on(long, command, conflicts)

  prove every earlier: Command {
    if short.precedes(earlier, command) { short.agrees_on(long, earlier, conflicts) }
  } by {
    prefix_agrees(short, long, earlier, conflicts)
  }
}

// Two histories that agree with a third agree with each other.
pub proof fn agreement_is_shared(
  third: History,
  a: History,
  b: History,
  command: Command,
  conflicts: Conflicts,
) {
  require third.agrees_on(a, command, conflicts), third.agrees_on(b, command, conflicts)
  decreases third.rank(command)
  claim a.agrees_on(b, command, conflicts)

  prove every earlier: Command {
    if conflicts.between(earlier, command) and third.precedes(earlier, command) {
      a.agrees_on(b, earlier, conflicts)
    }
  } by {
    agreement_is_shared(third, a, b, earlier, conflicts)
  }
}

// The order that a history fixes is transitive.
pub proof fn chains_connect(history: History, last: Command, conflicts: Conflicts) {
  decreases history.rank(last)
  claim every first: Command {
    every middle: Command {
      if history.fixes(first, middle, conflicts) and history.fixes(middle, last, conflicts) {
        history.fixes(first, last, conflicts)
      }
    }
  } by {
    prove every link: Command {
      if history.precedes(link, last) and history.fixes(middle, link, conflicts) {
        history.fixes(first, link, conflicts)
      }
    } by {
      chains_connect(history, link, conflicts)
    }
  }
}

// Whether this history is `whole` without the commands of `taken`.
spec fn History.is_rest_of(self, whole: History, taken: History) -> Bool {
  (every a: Command { @has(a) == (whole.has(a) and not taken.has(a)) }) and every a: Command {
    every b: Command {
      if not taken.has(a) and not taken.has(b) { @precedes(a, b) == whole.precedes(a, b) }
    }
  }
}

proof fn can_be_next(
  a: History,
  b: History,
  common: History,
  a_rest: History,
  b_rest: History,
  command: Command,
  conflicts: Conflicts,
) {
  require a.has(command), a_rest.is_rest_of(a, common), b_rest.is_rest_of(b, common)
  require common.is_prefix_of(b, conflicts)
  require every each: Command {
    common.has(each) == (a.precedes(each, command) and a.agrees_on(b, each, conflicts))
  }

  claim a.agrees_on(b, command, conflicts)
    == (a_rest.can_start_with(command, conflicts) and b_rest.can_start_with(command, conflicts))
}

pub proof fn common_prefixes_agree(
  prefix: History,
  one: History,
  other: History,
  conflicts: Conflicts,
) {
  require prefix.is_prefix_of(one, conflicts)
  claim prefix.is_prefix_of(other, conflicts) == every a: Command {
    if prefix.has(a) { one.agrees_on(other, a, conflicts) }
  }

  if prefix.is_prefix_of(other, conflicts) {
    meet_is_greatest_prefix(one, other, prefix, conflicts)
  }
}
