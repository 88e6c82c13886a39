// The working behind a step of the story, as it follows from the ballots that the node held.
import ./ballots { Ballot, Round, Tally, shared_by }
import ./history { Command, Conflicts, History }

// Says that the prefix is the greatest that these acceptors' votes in a round have in common.
pub data Meet { prefix: History, round: Round, acceptors: List<Size> }

// The positions of the items that pass the test, in increasing order.
fn positions_where(histories: [History], passes: fn(History) -> Bool) -> List<Size> {
  var positions = List<Size>()
  for at, history in histories {
    if passes(history) { positions.push(at) }
  }

  positions
}

// Finds the quorum behind a prefix that a learner has just learned. It's all the votes that extend
// the prefix, since that was one vote short until now.
pub fn quorums_meet(held: Tally, prefix: History, round: Round, conflicts: Conflicts) -> Meet {
  acceptors = positions_where(held.histories(round), vote => prefix.is_extended_by(vote, conflicts))
  Meet { prefix, round, acceptors }
}

// The meet of two acceptors' votes, spelled in the first one's order.
pub fn pairs_meet(held: Tally, one: Size, other: Size, round: Round, conflicts: Conflicts) -> Meet {
  votes = held.histories(round)
  prefix = votes[one].meet(votes[other], conflicts)
  Meet { prefix, round, acceptors: [min(one, other), max(one, other)] }
}

// The acceptors whose votes in the round have the command, wherever they put it.
pub fn voters_for(held: Tally, command: Command, round: Round) -> List<Size> {
  positions_where(held.histories(round), vote => vote.has(command))
}

// The meets whose join is what the coordinator keeps from these promises, spelled in its order.
// Each is that of all the latest votes that have some kept command with the same past, and none is
// a prefix of another.
pub fn kept_meets(promises: Tally, kept: History, conflicts: Conflicts) -> List<Meet> {
  round = promises.latest_round()
  shares = promises.meets(Ballot { round, history: kept }, conflicts)
  var meets = List<Meet>()
  for command in kept.commands {
    // A command's own meet is a prefix of any other that has it.
    if meets.any(meet => meet.prefix.has(command)) { continue }
    backing = shares.filter(share => share.has(command))
    prefix = shared_by(backing.size, backing, kept)
    meets.retain(meet => not meet.prefix.commands.all(each => prefix.has(each)))
    acceptors = positions_where(shares, share => share.has(command))
    meets.push(Meet { prefix, round, acceptors })
  }

  meets.sort_by(meet => meet.acceptors[..])
  meets
}
