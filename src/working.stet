// The working behind a step of the story, as it follows from the ballots that the node held.
import ./ballots { Ballot, Config, Round, Tally, extends, meet_of_holders }
import ./coordinator { common_prefix_is_kept, is_covered, is_orderly, is_supported, needed_support }
import ./history { Command, Conflicts, History, common_prefixes_agree, meet_is_greatest_prefix }
import ./proofs/counting

part proofs/working

// Says that the prefix is the greatest that these acceptors' votes in a round have in common.
pub data Meet { prefix: History, round: Round, acceptors: List<Size> }

// Whether that's true of the votes in the tally, and the acceptors are in increasing order.
pub spec fn Meet.is_exact(self, held: Tally, conflicts: Conflicts) -> Bool {
  is_increasing(@acceptors)
    and (every acceptor in @acceptors {
      is_extended_at(held, acceptor, @prefix, @round, conflicts)
    })
    and every other: History {
      other.is_prefix_of(@prefix, conflicts)
        == every acceptor in @acceptors { is_extended_at(held, acceptor, other, @round, conflicts) }
    }
}

spec fn is_extended_at(
  held: Tally,
  acceptor: Size,
  prefix: History,
  round: Round,
  conflicts: Conflicts,
) -> Bool {
  held.ballots.get(acceptor) is some(known) and extends(known, prefix, round, conflicts)
}

spec fn is_increasing(positions: [Size]) -> Bool {
  every j in 0..positions.size {
    every i in 0..j { positions[i] < positions[j] }
  }
}

fn positions_where<T>(items: [T], passes: fn(T) -> Bool) -> List<Size> {
  claim is_increasing(result) and result.size == items.count(passes)
  claim every at: Size { result.has(at) == (at < items.size and passes(items[at])) }

  var positions = List<Size>()
  for at, item in items {
    if passes(item) { positions.push(at) }
  }

  positions
}

// Finds the quorum behind a prefix that a learner has just learned. It's all the votes that extend
// the prefix, since that was one vote short until now.
pub fn quorums_meet(held: Tally, prefix: History, round: Round, config: Config) -> Meet {
  claim result.prefix == prefix and result.round == round
  claim if held.is_quorums_meet(prefix, round, config) {
    result.is_exact(held, config.conflicts) and result.acceptors.size == config.quorum(round)
  }

  acceptors = positions_where(held.ballots, known => {
    known is some(vote)
      and vote.round == round
      and prefix.is_extended_by(vote.history, config.conflicts)
  })

  Meet { prefix, round, acceptors }
}

// The meet of two acceptors' votes, spelled in the first one's order.
pub fn pairs_meet(held: Tally, one: Size, other: Size, round: Round, conflicts: Conflicts) -> Meet {
  claim result.round == round
  claim every acceptor: Size {
    result.acceptors.has(acceptor) == (acceptor == one or acceptor == other)
  }

  claim if one != other
      and held.ballots[one] is some(mine)
      and held.ballots[other] is some(theirs)
      and mine.round == round
      and theirs.round == round {
    result.is_exact(held, conflicts)
  }

  votes = held.histories(round)
  prefix = votes[one].meet(votes[other], conflicts)
  prove every common: History {
    if common.is_prefix_of(votes[one], conflicts) and common.is_prefix_of(votes[other], conflicts) {
      common.is_prefix_of(prefix, conflicts)
    }
  } by {
    meet_is_greatest_prefix(votes[one], votes[other], common, conflicts)
  }

  Meet { prefix, round, acceptors: [min(one, other), max(one, other)] }
}

// The acceptors whose votes in the round have the command, wherever they put it.
pub fn voters_for(held: Tally, command: Command, round: Round) -> List<Size> {
  claim is_increasing(result)
  claim every acceptor: Size {
    result.has(acceptor)
      == (held.ballots.get(acceptor) is some(some(vote))
        and vote.round == round
        and vote.history.has(command))
  }

  positions_where(held.histories(round), vote => vote.has(command))
}

// The meets whose join is what the coordinator keeps from these promises, spelled in its order.
// Each is that of all the latest votes that have some kept command with the same past, and none is
// a prefix of another.
pub fn kept_meets(promises: Tally, kept: History, conflicts: Conflicts) -> List<Meet> {
  // Each is exact, and is the meet of enough votes: those that support one of the kept commands.
  claim if is_kept(promises, kept, conflicts) {
    every meet in result { meet.backs(promises, kept, conflicts) }
  }

  // What's kept is exactly their join.
  claim every other: History {
    kept.is_prefix_of(other, conflicts)
      == every meet in result { meet.prefix.is_prefix_of(other, conflicts) }
  }

  round = promises.latest_round()
  shares = promises.meets(Ballot { round, history: kept }, conflicts)
  var meets = List<Meet>()
  for at, command in kept.commands {
    invariant every meet in meets { meet.prefix.is_prefix_of(kept, conflicts) }
    invariant every done in kept.commands[..at] {
      any meet in meets { meet.prefix.has(done) }
    }

    invariant if is_kept(promises, kept, conflicts) {
      every meet in meets { meet.backs(promises, kept, conflicts) }
    }

    // A command's own meet is a prefix of any other that has it.
    if meets.any(found => found.prefix.has(command)) { continue }
    prefix = meet_of_holders(shares, command, kept)
    meets.retain(found => not found.prefix.commands.all(each => prefix.has(each)))
    acceptors = positions_where(shares, share => share.has(command))
    meet = Meet { prefix, round, acceptors }
    proof if is_kept(promises, kept, conflicts) {
      supporters_back_it(promises, kept, command, meet, conflicts)
    }

    meets.push(meet)
  }

  meets.sort_by(meet => meet.acceptors[..])
  meets
}

// Whether the history has just what enough of the latest promised votes share, as `kept_history`'s
// does.
pub spec fn is_kept(promises: Tally, history: History, conflicts: Conflicts) -> Bool {
  is_orderly(promises, promises.latest_round(), conflicts)
    and is_covered(promises, history, conflicts)
    and is_supported(promises, history, conflicts)
}

spec fn Meet.backs(self, promises: Tally, kept: History, conflicts: Conflicts) -> Bool {
  @round == promises.latest_round()
    and @is_exact(promises, conflicts)
    and @acceptors.size >= needed_support(promises, @round)
    and any command: Command {
      @prefix.has(command) and @names_supporters(promises, kept, command, conflicts)
    }
}

// Whether it names just the acceptors whose votes have the command with the past that it's kept
// with.
spec fn Meet.names_supporters(
  self,
  promises: Tally,
  kept: History,
  command: Command,
  conflicts: Conflicts,
) -> Bool {
  every acceptor: Size {
    @acceptors.has(acceptor)
      == (promises.ballots.get(acceptor) is some(some(vote))
        and vote.round == @round
        and kept.agrees_on(vote.history, command, conflicts))
  }
}
