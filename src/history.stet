// Command histories, ordered by "is a prefix of, up to swapping commuting commands".
//
// A history is stored as one of its sequences. All that matters about that sequence is which
// commands it has, and which of each two conflicting commands comes first.

// A command's position in the user's list.
pub type Command = Size

// Says which commands conflict. Two different commands do, unless they're declared to commute.
pub type Conflicts { commuting: Set<(Command, Command)> }

pub fn Conflicts.new() -> Conflicts { Conflicts { commuting: Set() } }

pub fn Conflicts.let_commute(edit self, a: Command, b: Command) {
  @commuting.add((min(a, b), max(a, b)))
}

pub fn Conflicts.between(self, a: Command, b: Command) -> Bool {
  a != b and not @commuting.has((min(a, b), max(a, b)))
}

pub type History { pub readonly commands: List<Command> }

// Two conflicting commands that one history puts in this order, and another the other way round.
pub data Clash { first: Command, second: Command }

pub fn History.empty() -> History { History { commands: [] } }

pub fn History.of(commands: [Command]) -> History {
  var history = History.empty()
  for command in commands { history.add(command) }
  history
}

pub fn History.size(self) -> Size { @commands.size }

pub fn History.has(self, command: Command) -> Bool { @commands.has(command) }

// A missing command can only be added at the end, so it ranks after all that are there.
fn History.rank(self, command: Command) -> Size { @commands.find(command) else @commands.size }

// Whether `first` is in the history, and `second` is later or missing.
pub fn History.precedes(self, first: Command, second: Command) -> Bool {
  @rank(first) < @rank(second)
}

// Appends a command, unless it's there already.
pub fn History.add(edit self, command: Command) {
  if not @has(command) { @commands.push(command) }
}

fn History.remove(edit self, command: Command) {
  if @commands.find(command) is some(at) { _ = @commands.remove(at) }
}

// Whether swaps can bring the command to the front.
fn History.can_start_with(self, command: Command, conflicts: Conflicts) -> Bool {
  at = @commands.find(command) else return false
  not @commands[..at].any(earlier => conflicts.between(earlier, command))
}

// The greatest common prefix, or meet.
pub fn History.meet(self, other: History, conflicts: Conflicts) -> History {
  var common = History.empty(), my_rest = copy self, their_rest = copy other
  for command in @commands {
    if my_rest.can_start_with(command, conflicts)
        and their_rest.can_start_with(command, conflicts) {
      common.add(command)
      my_rest.remove(command)
      their_rest.remove(command)
    }
  }

  common
}

// This history, followed by the commands that only the other has. If the two are compatible, that
// is their smallest common extension, or join.
pub fn History.join(self, other: History) -> History {
  var joined = copy self
  for command in other.commands { joined.add(command) }
  joined
}

// Returns the reason why two histories have no common extension, or none if they have one.
pub fn History.clash_with(self, other: History, conflicts: Conflicts) -> Clash? {
  // The common prefix has no part in a clash, and is usually nearly all of both.
  common = @meet(other, conflicts)
  theirs = other.commands.filter(command => not common.has(command))
  for first in @commands {
    if common.has(first) { continue }
    for second in theirs {
      if conflicts.between(first, second)
          and @precedes(first, second)
          and other.precedes(second, first) {
        return Clash { first, second }
      }
    }
  }

  none
}
