// A slow model of histories for tests, taken from the spec's words: two sequences are the same
// history if swaps of commuting neighbors turn one into the other.
import ./ballots { Ballot, Config, Round }
import ./history { Command, Conflicts, History }
import ./quorums { AcceptorCount, Quorums }

pub const command_count = 4

// There are few commands, so that generated histories overlap.
pub type Few = Int where 0 <= it < command_count

pub data Model { commuting: List<(Few, Few)> }

pub fn Model.commutes(self, a: Command, b: Command) -> Bool {
  @commuting.any(((x, y)) => (x == a and y == b) or (x == b and y == a))
}

// Every sequence that swaps can turn this one into.
pub fn Model.spellings(self, sequence: [Command]) -> List<List<Command>> {
  var found: List<List<Command>> = [copy sequence], next = 0
  while next < found.size {
    for at in 1..sequence.size {
      var swapped = copy found[next]
      swapped.swap(at - 1, at)
      if @commutes(swapped[at - 1], swapped[at]) { found.push_unique(swapped) }
    }

    next += 1
  }

  found
}

pub fn Model.is_prefix(self, short: [Command], long: [Command]) -> Bool {
  @spellings(long).any(spelling => spelling.first_items(short.size) == short)
}

fn Model.prefixes(self, sequence: [Command]) -> Set<List<Command>> {
  Set.of(
    @spellings(sequence)
      .flat_map(spelling => List.filled_by(spelling.size + 1, size => copy spelling[..size]))
  )
}

// It's spelled in the first sequence's order.
pub fn Model.greatest_common_prefix(self, sequences: [List<Command>]) -> List<Command> {
  var common = @prefixes(sequences[0])
  for sequence in Set.of(sequences[1..]) { common = common.intersection(@prefixes(sequence)) }
  candidates = common.keys()
  longest =
    candidates.max_by(prefix => prefix.size) else panic("the empty sequence is a prefix of all")
  sequences[0].filter(command => longest.has(command))
}

// Every sequence of different commands.
pub fn all_sequences() -> List<List<Command>> {
  var found: List<List<Command>> = [[]], next = 0
  while next < found.size {
    for command in 0..command_count {
      if not found[next].has(command) { found.push(found[next] + [Command(command)]) }
    }

    next += 1
  }

  found
}

// These turn a test's values into the program's own types.
pub fn Model.conflicts(self) -> Conflicts {
  var conflicts = Conflicts.new()
  for (a, b) in @commuting { conflicts.let_commute(a, b) }
  conflicts
}

pub fn Model.config(self, acceptor_count: AcceptorCount, quorums_index: u8? = none) -> Config {
  Config {
    acceptor_count,
    quorums: pick_quorums(acceptor_count, quorums_index),
    conflicts: @conflicts(),
  }
}

// All the pairs of sizes that a user may choose.
pub fn allowed_quorums(acceptor_count: AcceptorCount) -> List<Quorums> {
  var allowed = List<Quorums>()
  for fast in 1..=acceptor_count {
    for recovery in 1..=acceptor_count {
      chosen = Quorums.choose(acceptor_count, fast, recovery) catch _ { continue }
      allowed.push(chosen)
    }
  }

  allowed
}

// One of those pairs, or the usual pair if there's no index. An index past the end wraps around.
pub fn pick_quorums(acceptor_count: AcceptorCount, index: u8?) -> Quorums {
  at = index else return Quorums.usual(acceptor_count)
  allowed = allowed_quorums(acceptor_count)
  allowed[at % allowed.size]
}

pub fn history_of(commands: [Few]) -> History {
  History.of(commands.map(command => Command(command)))
}

pub fn ballot(round: Round, commands: [Command]) -> Ballot {
  Ballot { round, history: History.of(commands) }
}
