// Rounds, quorums and votes, and what a set of votes has in common.
import ./history { Command, Conflicts, History }

// Even rounds are fast: acceptors append commands as they arrive. Odd rounds are recovery rounds,
// in which the coordinator orders the commands, as in classic Paxos.
pub type Round = Int where it >= 0

pub fn is_fast(round: Round) -> Bool { round % 2 == 0 }

pub type AcceptorCount = Size where it >= 1

// What every node knows from the start.
pub data Config { acceptor_count: AcceptorCount, conflicts: Conflicts }

pub fn Config.majority(self) -> Int { @acceptor_count / 2 + 1 }

// A fast quorum has more than half of any majority.
pub fn Config.fast_quorum(self) -> Int { @acceptor_count - (@majority() - 1) / 2 }

pub fn Config.quorum(self, round: Round) -> Int {
  if is_fast(round) { @fast_quorum() } else { @majority() }
}

// A history that's proposed or accepted in a round.
pub data Ballot { round: Round, history: History }

// The latest ballot that a node has heard from each acceptor.
pub type Tally { pub readonly ballots: List<Ballot?> }

pub fn Tally.new(config: Config) -> Tally {
  Tally { ballots: List.filled_by(config.acceptor_count, _ => none) }
}

// Returns false for a ballot that's late or repeated. Within a round, an acceptor's history only
// grows, so the longer one is the later.
pub fn Tally.record(edit self, acceptor: Size, ballot: Ballot) -> Bool {
  if @ballots[acceptor] is some(known)
      and (ballot.round, ballot.history.size()) <= (known.round, known.history.size()) {
    return false
  }

  @ballots[acceptor] = ballot
  true
}

// The number of acceptors that it has heard from.
pub fn Tally.size(self) -> Int { @ballots.count(known => known is not none) }

pub fn Tally.voters(self, round: Round) -> Int {
  @ballots.count(known => known is some(ballot) and ballot.round == round)
}

pub fn Tally.latest_round(self) -> Round {
  var latest: Round = 0
  for known in @ballots {
    if known is some(ballot) { latest = max(latest, ballot.round) }
  }

  latest
}

// Each acceptor's history in a round, which is empty if its ballot is from another.
pub fn Tally.histories(self, round: Round) -> List<History> {
  @ballots.map(known => {
    if known is some(ballot) and ballot.round == round { ballot.history } else { History.empty() }
  })
}

// The join, over every group of `needed` histories, of what that group has in common with
// `history`.
//
// Trying each group would take exponential time. But all these meets are prefixes of `history`, so
// a command is in their join just if enough of the pairwise meets have it.
pub fn shared_prefix(
  history: History,
  all: [History],
  needed: Int,
  conflicts: Conflicts,
) -> History {
  meets = all.map(other => history.meet(other, conflicts))
  var shared = History.empty()
  for command in history.commands {
    if meets.count(meet => meet.has(command)) >= needed { shared.add(command) }
  }

  shared
}
