// Rounds, quorums and votes, and what a set of votes has in common.
import ./history { Command, Conflicts, History, agreement_is_shared, prefix_agrees }
import ./proofs/counting
import ./quorums { AcceptorCount, Quorums }

part proofs/ballots

// Even rounds are fast: acceptors append commands as they arrive. Odd rounds are recovery rounds,
// in which the coordinator orders the commands, as in classic Paxos.
pub type Round = Int where it >= 0

pub fn is_fast(round: Round) -> Bool { round % 2 == 0 }

// What every node knows from the start.
pub data Config { acceptor_count: AcceptorCount, quorums: Quorums, conflicts: Conflicts }
  where quorums.are_safe_for(acceptor_count)

pub fn Config.quorum(self, round: Round) -> Int {
  if is_fast(round) { @quorums.fast } else { @quorums.recovery }
}

// A history that's requested or voted for in a round.
pub data Ballot { round: Round, history: History }

// Compares two ballots from one node. Its history only grows within a round, so the longer is
// newer.
pub fn Ballot.is_newer_than(self, other: Ballot) -> Bool {
  claim if @leads_to(other) { not result } else if other.leads_to(self) { result }

  (@round, @history.size()) > (other.round, other.history.size())
}

// Whether `later` is from a later round, or is this ballot with any number of commands appended.
pub spec fn Ballot.leads_to(self, later: Ballot) -> Bool {
  @round < later.round
    or (@round == later.round and @history.commands.is_prefix_of(later.history.commands))
}

// The latest ballot that a node has heard from each acceptor.
pub type Tally { pub readonly ballots: List<Ballot?> }

pub fn Tally.new(config: Config) -> Tally {
  claim result.ballots.size == config.acceptor_count
    and every known in result.ballots { known is none }

  Tally { ballots: List.filled_by(config.acceptor_count, _ => none) }
}

// Returns false for a ballot that's late or repeated.
pub fn Tally.record(edit self, acceptor: Size, ballot: Ballot) -> Bool {
  claim result == not ((old @ballots)[acceptor] is some(known) and not ballot.is_newer_than(known))
  claim @ballots
    == if result { (old @ballots).with_item_at(acceptor, ballot) } else { old @ballots }

  if @ballots[acceptor] is some(known) and not ballot.is_newer_than(known) { return false }
  @ballots[acceptor] = ballot
  true
}

// Whether this is `before` with the vote in it, or unchanged if that had the same vote or a later
// one.
pub spec fn Tally.is_updated(self, before: Tally, acceptor: Size, vote: Ballot) -> Bool {
  known = before.ballots.get(acceptor) else return false
  if known is some(held) and vote.leads_to(held) {
    @ballots == before.ballots
  } else {
    @ballots == before.ballots.with_item_at(acceptor, vote)
  }
}

pub spec fn Tally.mentions(self, command: Command) -> Bool {
  any known in @ballots { known is some(ballot) and ballot.history.has(command) }
}

// The number of acceptors that it has heard from.
pub fn Tally.size(self) -> Int { @ballots.count(known => known is not none) }

pub fn Tally.voters(self, round: Round) -> Int {
  @ballots.count(known => known is some(ballot) and ballot.round == round)
}

pub fn Tally.latest_round(self) -> Round {
  claim every known in @ballots {
    if known is some(ballot) { ballot.round <= result }
  }

  claim result == 0 or any known in @ballots { known is some(ballot) and ballot.round == result }

  var latest: Round = 0
  for known in @ballots {
    if known is some(ballot) { latest = max(latest, ballot.round) }
  }

  latest
}

// Each acceptor's history in a round, which is empty if its ballot is from another.
pub fn Tally.histories(self, round: Round) -> List<History> {
  claim result.size == @ballots.size
  claim every at, known in @ballots {
    if known is some(ballot) and ballot.round == round {
      result[at] == ballot.history
    } else {
      result[at].size() == 0
    }
  }

  @ballots.map(known => {
    if known is some(ballot) and ballot.round == round { ballot.history } else { History.empty() }
  })
}

// Whether the ballot is from this round, and has the command with the same past as `past` has.
pub spec fn Ballot.supports(self, past: Ballot, command: Command, conflicts: Conflicts) -> Bool {
  @round == past.round and past.history.agrees_on(@history, command, conflicts)
}

pub spec fn Tally.support(self, past: Ballot, command: Command, conflicts: Conflicts) -> Int {
  @ballots.count(known => known is some(ballot) and ballot.supports(past, command, conflicts))
}

pub spec fn Tally.are_compatible(self, round: Round, conflicts: Conflicts) -> Bool {
  every one in @ballots {
    every other in @ballots {
      if one is some(a) and other is some(b) and a.round == round and b.round == round {
        a.history.is_compatible_with(b.history, conflicts)
      }
    }
  }
}

pub spec fn extends(known: Ballot?, prefix: History, round: Round, conflicts: Conflicts) -> Bool {
  known is some(ballot) and ballot.round == round and prefix.is_prefix_of(ballot.history, conflicts)
}

// Whether exactly a quorum of the round's ballots extend the prefix, and it's the greatest prefix
// that those have in common.
pub spec fn Tally.is_quorums_meet(self, prefix: History, round: Round, config: Config) -> Bool {
  conflicts = config.conflicts
  @ballots.count(known => extends(known, prefix, round, conflicts)) == config.quorum(round)
    and every other: History {
      other.is_prefix_of(prefix, conflicts) == every known in @ballots {
        if extends(known, prefix, round, conflicts) { extends(known, other, round, conflicts) }
      }
    }
}

// The prefix that each acceptor's ballot has in common with the vote, which is empty if it's from
// another round.
pub fn Tally.meets(self, vote: Ballot, conflicts: Conflicts) -> List<History> {
  claim result.size == @ballots.size
  claim every meet in result { meet.is_prefix_of(vote.history, conflicts) }
  claim every at, known in @ballots {
    every a: Command {
      result[at].has(a) == (known is some(ballot) and ballot.supports(vote, a, conflicts))
    }
  }

  claim every a: Command { holders(result, a) == @support(vote, a, conflicts) }

  @ballots.map(known => {
    if known is some(ballot) and ballot.round == vote.round {
      vote.history.meet(ballot.history, conflicts)
    } else {
      History.empty()
    }
  })
}

pub spec fn holders(histories: [History], command: Command) -> Int {
  histories.count(history => history.has(command))
}

// The join, over every group of `needed` of these prefixes of `whole`, of the group's meet. It's
// spelled in the whole's order.
//
// Trying each group would take exponential time. But all these meets are prefixes of the whole, so
// a command is in their join just if enough of the prefixes have it.
pub fn shared_by(needed: Int, prefixes: [History], whole: History) -> History {
  claim every a: Command {
    result.has(a) == (whole.has(a) and holders(prefixes, a) >= needed)
  }

  claim every conflicts: Conflicts {
    if every prefix in prefixes { prefix.is_prefix_of(whole, conflicts) } {
      result.is_prefix_of(whole, conflicts)
    }
  } by {
    the_past_is_held(prefixes, whole, conflicts)
  }

  var shared = History.empty()
  for at, command in whole.commands {
    invariant every a: Command {
      shared.has(a) == (whole.commands[..at].has(a) and holders(prefixes, a) >= needed)
    }

    invariant every a: Command {
      every b: Command {
        if shared.has(a) and shared.has(b) { shared.precedes(a, b) == whole.precedes(a, b) }
      }
    }

    prove every a: Command { whole.commands[..at].has(a) == whole.precedes(a, command) }
    if prefixes.count(prefix => prefix.has(command)) >= needed { shared.add(command) }
  }

  shared
}

// The meet of all these prefixes of `whole` that have the command. It's spelled in the whole's
// order.
pub fn meet_of_holders(prefixes: [History], command: Command, whole: History) -> History {
  claim every a: Command {
    result.has(a)
      == (whole.has(a) and every prefix in prefixes {
        if prefix.has(command) { prefix.has(a) }
      })
  }

  claim every conflicts: Conflicts {
    if every prefix in prefixes { prefix.is_prefix_of(whole, conflicts) } {
      result.is_prefix_of(whole, conflicts)
    }
  }

  // The only group of that size is all of them.
  group = prefixes.filter(prefix => prefix.has(command))
  shared_by(group.size, group, whole)
}

// The join, over every group of `needed` ballots from the vote's round, of the prefix that the
// group has in common with the vote.
pub fn Tally.shared_prefix(self, vote: Ballot, needed: Int, conflicts: Conflicts) -> History {
  claim result.is_prefix_of(vote.history, conflicts)
  claim every a: Command {
    result.has(a) == (vote.history.has(a) and @support(vote, a, conflicts) >= needed)
  }

  shared_by(needed, @meets(vote, conflicts), vote.history)
}
