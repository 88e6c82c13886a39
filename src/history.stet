// Command histories, ordered by "is a prefix of, up to swapping commuting commands".
//
// A history is stored as one of its sequences. All that matters about that sequence is which
// commands it has, and which of each two conflicting commands comes first.

part proofs/history, proofs/swaps

// A command's position in the user's list.
pub type Command = Size

// Says which commands conflict. Two different commands do, unless they're declared to commute.
pub type Conflicts {
  // A pair's row is its later command, and its column the earlier. A pair that's outside the table
  // conflicts. Each meet may look up most pairs, which is too many to hash.
  commuting: List<List<Bool>>,
}

pub fn Conflicts.new() -> Conflicts {
  claim every a: Command {
    every b: Command { result.between(a, b) == (a != b) }
  }

  Conflicts { commuting: [] }
}

pub fn Conflicts.let_commute(edit self, a: Command, b: Command) {
  claim every x: Command {
    every y: Command {
      @between(x, y) == ((old self).between(x, y) and (x, y) != (a, b) and (x, y) != (b, a))
    }
  }

  (row, column) = (max(a, b), min(a, b))
  @commuting.grow_to(row + 1, [])
  @commuting[row].grow_to(column + 1, false)
  @commuting[row][column] = true
}

pub fn Conflicts.between(self, a: Command, b: Command) -> Bool {
  a != b and not (@commuting.get(max(a, b)) is some(row) and row.get(min(a, b)) == true)
}

pub type History { pub readonly commands: List<Command> }
  // No command is in a history twice.
  claim every j in 0..@commands.size {
    every i in 0..j { @commands[i] != @commands[j] }
  }

// Two conflicting commands that one history puts in this order, and another the other way round.
pub data Clash { first: Command, second: Command }

// Swaps the neighbors at `at` and `at + 1` if they commute, and otherwise does nothing.
pub spec fn History.after_swap(self, at: Int, conflicts: Conflicts) -> History {
  claim result.size() == @size()

  if not (0 <= at < @size() - 1) { return self }
  (left, right) = (@commands[at], @commands[at + 1])
  if conflicts.between(left, right) { return self }
  History { commands: @commands.with_item_at(at, right).with_item_at(at + 1, left) }
}

pub spec fn History.after_swaps(self, positions: [Int], conflicts: Conflicts) -> History {
  decreases positions.size
  claim result.size() == @size()

  first = positions.first() else return self
  @after_swap(first, conflicts).after_swaps(positions[1..], conflicts)
}

// Unlike a List in code, this may be of any length.
pub spec data Swaps { positions: List<Int> }

// The spec's own definition: swaps can turn this history into `short`, followed by other commands.
pub spec fn History.extends_by_swaps(self, short: History, conflicts: Conflicts) -> Bool {
  any swaps: Swaps {
    short.commands.is_prefix_of(@after_swaps(swaps.positions, conflicts).commands)
  }
}

// Whether `longer` is this history with more commands appended, up to swaps. This is easier to
// reason with than `extends_by_swaps`, and proofs/swaps shows that it's the same.
pub spec fn History.is_prefix_of(self, longer: History, conflicts: Conflicts) -> Bool {
  (every command: Command {
    if @has(command) { longer.has(command) }
  })
    and every a: Command {
      every b: Command {
        if conflicts.between(a, b) and @precedes(a, b) { longer.precedes(a, b) }
      }
    }
}

// Whether the two put no conflicting commands in opposite orders.
pub spec fn History.is_compatible_with(self, other: History, conflicts: Conflicts) -> Bool {
  every a: Command {
    every b: Command {
      not (conflicts.between(a, b) and @precedes(a, b) and other.precedes(b, a))
    }
  }
}

// Whether both have the command with the same past: the same conflicting commands before it, each
// with the same past in turn.
pub spec fn History.agrees_on(
  self,
  other: History,
  command: Command,
  conflicts: Conflicts,
) -> Bool {
  decreases @rank(command)

  @has(command) and other.has(command) and every earlier: Command {
    if conflicts.between(earlier, command)
        and (@precedes(earlier, command) or other.precedes(earlier, command)) {
      @precedes(earlier, command)
        and other.precedes(earlier, command)
        and @agrees_on(other, earlier, conflicts)
    }
  }
}

// Whether a chain of commands leads from `first` to `last`, each of which conflicts with the next
// and comes before it. proofs/swaps shows that these are just the orders that no swaps can change.
pub spec fn History.fixes(self, first: Command, last: Command, conflicts: Conflicts) -> Bool {
  decreases @rank(last)
  claim if result { @has(last) and @precedes(first, last) }

  @has(last) and any link: Command {
    conflicts.between(link, last)
      and @precedes(link, last)
      and (link == first or @fixes(first, link, conflicts))
  }
}

pub fn History.empty() -> History {
  claim every command: Command { not result.has(command) }

  History { commands: [] }
}

pub fn History.of(commands: [Command]) -> History {
  var history = History.empty()
  for command in commands { history.add(command) }
  history
}

pub fn History.size(self) -> Size { @commands.size }

pub fn History.has(self, command: Command) -> Bool { @commands.has(command) }

// A missing command can only be added at the end, so it ranks after all that are there.
fn History.rank(self, command: Command) -> Size {
  claim result <= @size() and (result < @size()) == @has(command)
  claim if @has(command) { @commands[result] == command }

  @commands.find(command) else @commands.size
}

// Whether `first` is in the history, and `second` is later or missing.
pub fn History.precedes(self, first: Command, second: Command) -> Bool {
  claim result
    == any at, command in @commands { command == first and not @commands[..at + 1].has(second) }

  @rank(first) < @rank(second)
}

// Appends a command, unless it's there already.
pub fn History.add(edit self, command: Command) {
  claim @commands == if (old self).has(command) { old @commands } else { old @commands + [command] }
  claim every a: Command { @has(a) == ((old self).has(a) or a == command) }
  claim every a: Command {
    every b: Command {
      @precedes(a, b)
        == ((old self).precedes(a, b) or (a == command and b != a and not (old self).has(b)))
    }
  }

  if not @has(command) { @commands.push(command) }
}

fn History.remove(edit self, command: Command) {
  claim every a: Command { @has(a) == ((old self).has(a) and a != command) }
  claim every a: Command {
    every b: Command {
      if a != command and b != command { @precedes(a, b) == (old self).precedes(a, b) }
    }
  }

  if @commands.find(command) is some(at) { _ = @commands.remove(at) }
}

// Whether swaps can bring the command to the front.
fn History.can_start_with(self, command: Command, conflicts: Conflicts) -> Bool {
  claim result
    == (@has(command) and every earlier: Command {
      not (conflicts.between(earlier, command) and @precedes(earlier, command))
    })

  at = @commands.find(command) else return false
  not @commands[..at].any(earlier => conflicts.between(earlier, command))
}

// The greatest common prefix, or meet.
pub fn History.meet(self, other: History, conflicts: Conflicts) -> History {
  claim result.is_prefix_of(self, conflicts) and result.is_prefix_of(other, conflicts)
  claim every a: Command { result.has(a) == @agrees_on(other, a, conflicts) }

  var common = History.empty(), my_rest = copy self, their_rest = copy other
  for at, command in @commands {
    invariant every a: Command {
      common.has(a) == (@rank(a) < at and @agrees_on(other, a, conflicts))
    }

    invariant common.is_prefix_of(self, conflicts) and common.is_prefix_of(other, conflicts)
    invariant my_rest.is_rest_of(self, common) and their_rest.is_rest_of(other, common)

    prove @rank(command) == at

    // Both have the command with the same past just if it can come next in what's left of each.
    proof can_be_next(self, other, common, my_rest, their_rest, command, conflicts)
    if my_rest.can_start_with(command, conflicts)
        and their_rest.can_start_with(command, conflicts) {
      common.add(command)
      my_rest.remove(command)
      their_rest.remove(command)
    }
  }

  common
}

pub fn History.is_extended_by(self, longer: History, conflicts: Conflicts) -> Bool {
  claim result == @is_prefix_of(longer, conflicts)

  common = @meet(longer, conflicts)
  proof if @is_prefix_of(longer, conflicts) {
    meet_is_greatest_prefix(self, longer, self, conflicts)
  }

  @commands.all(command => common.has(command))
}

// This history, followed by the commands that only the other has. If the two are compatible, that
// is their smallest common extension, or join.
pub fn History.join(self, other: History) -> History {
  claim @commands.is_prefix_of(result.commands)
  claim every a: Command { result.has(a) == (@has(a) or other.has(a)) }
  claim every a: Command {
    every b: Command {
      result.precedes(a, b) == (@precedes(a, b) or (other.precedes(a, b) and not @has(b)))
    }
  }

  var joined = copy self
  for at, command in other.commands {
    invariant every a: Command { joined.has(a) == (@has(a) or other.rank(a) < at) }
    invariant every a: Command {
      every b: Command {
        joined.precedes(a, b)
          == (@precedes(a, b) or (other.precedes(a, b) and other.rank(a) < at and not @has(b)))
      }
    }

    joined.add(command)
  }

  joined
}

fn History.is_clash(self, other: History, a: Command, b: Command, conflicts: Conflicts) -> Bool {
  conflicts.between(a, b) and @precedes(a, b) and other.precedes(b, a)
}

// Returns the reason why two histories have no common extension, or none if they have one.
pub fn History.clash_with(self, other: History, conflicts: Conflicts) -> Clash? {
  claim (result is none) == @is_compatible_with(other, conflicts)
  claim if result is some(clash) {
    conflicts.between(clash.first, clash.second)
      and @precedes(clash.first, clash.second)
      and other.precedes(clash.second, clash.first)
  }

  // The common prefix has no part in a clash, and is usually nearly all of both.
  common = @meet(other, conflicts)
  theirs = other.commands.filter(command => not common.has(command))
  prove every a: Command {
    every b: Command {
      if @is_clash(other, a, b, conflicts) { not common.has(a) and theirs.has(b) }
    }
  }

  for at, first in @commands {
    invariant every a: Command {
      every b: Command {
        if @rank(a) < at { not @is_clash(other, a, b, conflicts) }
      }
    }

    if common.has(first) { continue }
    for index, second in theirs {
      invariant every b in theirs[..index] { not @is_clash(other, first, b, conflicts) }

      if @is_clash(other, first, second, conflicts) { return Clash { first, second } }
    }
  }

  none
}
