// The spec defines histories by swaps, and the other proofs by the order of conflicting pairs. This
// shows that the two definitions are the same.
part of history

// A history is a prefix of another just if swaps can bring it to the front of that one.
pub proof fn prefixes_are_swaps_and_appends(short: History, long: History, conflicts: Conflicts) {
  claim short.is_prefix_of(long, conflicts) == long.extends_by_swaps(short, conflicts)

  if short.is_prefix_of(long, conflicts) { swaps_reach_prefix(short, long, 0, conflicts) }
  prove every swaps: Swaps {
    long.after_swaps(swaps.positions, conflicts).is_prefix_of(long, conflicts)
  } by {
    swaps_keep_order(long, swaps.positions, conflicts)
  }
}

// Two histories are prefixes of each other just if swaps turn one into the other.
pub proof fn equality_is_swaps(a: History, b: History, conflicts: Conflicts) {
  claim (a.is_prefix_of(b, conflicts) and b.is_prefix_of(a, conflicts))
    == any swaps: Swaps { b.after_swaps(swaps.positions, conflicts) == a }

  prefixes_are_swaps_and_appends(a, b, conflicts)
  prove every swaps: Swaps {
    b.after_swaps(swaps.positions, conflicts).is_prefix_of(b, conflicts)
      and b.is_prefix_of(b.after_swaps(swaps.positions, conflicts), conflicts)
  } by {
    swaps_keep_order(b, swaps.positions, conflicts)
  }
}

// A history fixes the order of two of its commands just if no swaps can change it.
pub proof fn fixed_orders_survive_swaps(
  history: History,
  first: Command,
  last: Command,
  conflicts: Conflicts,
) {
  require history.has(last)
  claim history.fixes(first, last, conflicts) == every swaps: Swaps {
    history.after_swaps(swaps.positions, conflicts).precedes(first, last)
  }

  if history.fixes(first, last, conflicts) {
    prove every swaps: Swaps {
      history.after_swaps(swaps.positions, conflicts).precedes(first, last)
    } by {
      swaps_keep_order(history, swaps.positions, conflicts)
      chains_keep_order(
        history,
        history.after_swaps(swaps.positions, conflicts),
        first,
        last,
        conflicts,
      )
    }
  } else {
    the_past_can_lead(history, History { commands: [] }, 0, first, last, conflicts)
  }
}

proof fn chains_keep_order(
  short: History,
  long: History,
  first: Command,
  last: Command,
  conflicts: Conflicts,
) {
  require short.is_prefix_of(long, conflicts), short.fixes(first, last, conflicts)
  decreases short.rank(last)
  claim long.precedes(first, last)

  prove every link: Command {
    if short.precedes(link, last) and short.fixes(first, link, conflicts) {
      long.precedes(first, link)
    }
  } by {
    chains_keep_order(short, long, first, link, conflicts)
  }
}

// Collects `last` and all that's fixed before it. That's a prefix, so swaps can bring it to the
// front, ahead of `first`.
proof fn the_past_can_lead(
  history: History,
  past: History,
  done: Size,
  first: Command,
  last: Command,
  conflicts: Conflicts,
) {
  require history.has(last), not history.fixes(first, last, conflicts)
  require past.size() <= done <= history.size(), past.is_prefix_of(history, conflicts)
  require every a: Command {
    past.has(a) == (history.rank(a) < done and (a == last or history.fixes(a, last, conflicts)))
  }

  decreases history.size() - done
  claim any swaps: Swaps {
    not history.after_swaps(swaps.positions, conflicts).precedes(first, last)
  }

  if done == history.size() {
    prefixes_are_swaps_and_appends(past, history, conflicts)
  } else {
    next = history.commands[done]
    if next == last or history.fixes(next, last, conflicts) {
      prove not past.has(next)
      longer = History { commands: past.commands + [next] }
      chains_connect(history, last, conflicts)

      the_past_can_lead(history, longer, done + 1, first, last, conflicts)
    } else {
      the_past_can_lead(history, past, done + 1, first, last, conflicts)
    }
  }
}

proof fn swaps_keep_order(history: History, positions: [Int], conflicts: Conflicts) {
  decreases positions.size

  spec after = history.after_swaps(positions, conflicts)
  claim after.is_prefix_of(history, conflicts) and history.is_prefix_of(after, conflicts)

  if positions.size > 0 {
    swap_keeps_order(history, positions[0], conflicts)
    swaps_keep_order(history.after_swap(positions[0], conflicts), positions[1..], conflicts)
  }
}

proof fn swap_keeps_order(history: History, at: Int, conflicts: Conflicts) {
  spec after = history.after_swap(at, conflicts)
  claim after.is_prefix_of(history, conflicts) and history.is_prefix_of(after, conflicts)
}

// An insertion sort: the first `done` commands are in place, and the next moves left until it is.
proof fn swaps_reach_prefix(short: History, long: History, done: Size, conflicts: Conflicts) {
  require short.is_prefix_of(long, conflicts), done <= short.size(), done <= long.size()
  require every at in 0..done { short.commands[at] == long.commands[at] }
  decreases (
    short.size() - done,
    if done < short.size() { long.rank(short.commands[done]) } else { 0 },
  )
  claim long.extends_by_swaps(short, conflicts)

  if done < short.size() {
    at = long.rank(short.commands[done])
    if at == done {
      swaps_reach_prefix(short, long, done + 1, conflicts)
    } else {
      // Its left neighbor is later in `short` or missing from it, so the two can't conflict.
      prove not conflicts.between(long.commands[at - 1], long.commands[at])
      nearer = long.after_swap(at - 1, conflicts)
      swaps_reach_prefix(short, nearer, done, conflicts)
      prove every rest: Swaps {
        if short.commands.is_prefix_of(nearer.after_swaps(rest.positions, conflicts).commands) {
          long.extends_by_swaps(short, conflicts)
        }
      } by {
        swaps_show_extension(short, long, Swaps { positions: [at - 1] + rest.positions }, conflicts)
      }
    }
  }
}

proof fn swaps_show_extension(short: History, long: History, swaps: Swaps, conflicts: Conflicts) {
  require short.commands.is_prefix_of(long.after_swaps(swaps.positions, conflicts).commands)
  claim long.extends_by_swaps(short, conflicts)
}
