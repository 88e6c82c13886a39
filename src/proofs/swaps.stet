// The spec defines histories by swaps, and the other proofs by the order of conflicting pairs. This
// shows that the two definitions are the same.
part of history

// A history is a prefix of another just if swaps can bring it to the front of that one.
pub proof fn prefixes_are_swaps_and_appends(short: History, long: History, conflicts: Conflicts) {
  claim short.is_prefix_of(long, conflicts) == long.extends_by_swaps(short, conflicts)

  if short.is_prefix_of(long, conflicts) { swaps_reach_prefix(short, long, 0, conflicts) }
  prove every swaps: Swaps {
    long.after_swaps(swaps.positions, conflicts).is_prefix_of(long, conflicts)
  } by {
    swaps_keep_order(long, swaps.positions, conflicts)
  }
}

// Two histories are prefixes of each other just if swaps turn one into the other.
pub proof fn equality_is_swaps(a: History, b: History, conflicts: Conflicts) {
  claim (a.is_prefix_of(b, conflicts) and b.is_prefix_of(a, conflicts))
    == any swaps: Swaps { b.after_swaps(swaps.positions, conflicts) == a }

  prefixes_are_swaps_and_appends(a, b, conflicts)
  prefixes_are_swaps_and_appends(b, a, conflicts)
  prove every swaps: Swaps {
    b.after_swaps(swaps.positions, conflicts).is_prefix_of(b, conflicts)
      and b.is_prefix_of(b.after_swaps(swaps.positions, conflicts), conflicts)
  } by {
    swaps_keep_order(b, swaps.positions, conflicts)
  }
}

proof fn swaps_keep_order(history: History, positions: [Int], conflicts: Conflicts) {
  decreases positions.size

  spec after = history.after_swaps(positions, conflicts)
  claim after.is_prefix_of(history, conflicts) and history.is_prefix_of(after, conflicts)

  if positions.size > 0 {
    swap_keeps_order(history, positions[0], conflicts)
    swaps_keep_order(history.after_swap(positions[0], conflicts), positions[1..], conflicts)
  }
}

proof fn swap_keeps_order(history: History, at: Int, conflicts: Conflicts) {
  spec after = history.after_swap(at, conflicts)
  claim after.is_prefix_of(history, conflicts) and history.is_prefix_of(after, conflicts)
}

// An insertion sort: the first `done` commands are in place, and the next moves left until it is.
// What it passes is later in `short` or missing from it, so it can't conflict with that.
proof fn swaps_reach_prefix(short: History, long: History, done: Size, conflicts: Conflicts) {
  require short.is_prefix_of(long, conflicts), done <= short.size(), done <= long.size()
  require every at in 0..done { short.commands[at] == long.commands[at] }
  decreases (
    short.size() - done,
    if done < short.size() { long.rank(short.commands[done]) } else { 0 },
  )
  claim long.extends_by_swaps(short, conflicts)

  if done == short.size() {
    swaps_show_extension(short, long, Swaps { positions: [] }, conflicts)
  } else {
    at = long.rank(short.commands[done])
    prove at >= done
    if at == done {
      swaps_reach_prefix(short, long, done + 1, conflicts)
    } else {
      prove long.precedes(long.commands[at - 1], long.commands[at])
      prove short.precedes(long.commands[at], long.commands[at - 1])
      prove not conflicts.between(long.commands[at - 1], long.commands[at])
      nearer = long.after_swap(at - 1, conflicts)
      swap_keeps_order(long, at - 1, conflicts)
      prove nearer.rank(short.commands[done]) == at - 1
      swaps_reach_prefix(short, nearer, done, conflicts)
      prove every rest: Swaps {
        if short.commands.is_prefix_of(nearer.after_swaps(rest.positions, conflicts).commands) {
          long.extends_by_swaps(short, conflicts)
        }
      } by {
        swaps_show_extension(short, long, Swaps { positions: [at - 1] + rest.positions }, conflicts)
      }
    }
  }
}

proof fn swaps_show_extension(short: History, long: History, swaps: Swaps, conflicts: Conflicts) {
  require short.commands.is_prefix_of(long.after_swaps(swaps.positions, conflicts).commands)
  claim long.extends_by_swaps(short, conflicts)
}
