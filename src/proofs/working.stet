part of working

// The kept commands that all of a command's supporters support make up their greatest common
// prefix. It can have no others, since those votes are enough to have all that they share kept.
proof fn supporters_back_it(
  promises: Tally,
  kept: History,
  command: Command,
  meet: Meet,
  conflicts: Conflicts,
) {
  spec past = Ballot { round: meet.round, history: kept }

  require is_kept(promises, kept, conflicts),
    kept.has(command),
    meet.round == promises.latest_round()
  require is_increasing(meet.acceptors), meet.names_supporters(promises, kept, command, conflicts)
  require meet.acceptors.size == promises.support(past, command, conflicts)
  require meet.prefix.is_prefix_of(kept, conflicts)
  require every a: Command {
    meet.prefix.has(a)
      == (kept.has(a) and every known in promises.ballots {
        if known is some(vote) and vote.supports(past, command, conflicts) {
          vote.supports(past, a, conflicts)
        }
      })
  }

  claim meet.backs(promises, kept, conflicts)

  prove every short: History {
    every long: History {
      if short.is_prefix_of(kept, conflicts) {
        short.is_prefix_of(long, conflicts) == every a: Command {
          if short.has(a) { kept.agrees_on(long, a, conflicts) }
        }
      }
    }
  } by {
    common_prefixes_agree(short, kept, long, conflicts)
  }

  prove every other: History {
    if every acceptor in meet.acceptors {
      is_extended_at(promises, acceptor, other, meet.round, conflicts)
    } {
      other.is_prefix_of(kept, conflicts)
    }
  } by {
    counting.at_most(
      promises.ballots,
      known => known is some(vote) and vote.supports(past, command, conflicts),
      promises.ballots,
      known => extends(known, other, meet.round, conflicts),
    )
    common_prefix_is_kept(promises, kept, other, conflicts)
  }

  prove every acceptor in meet.acceptors {
    is_extended_at(promises, acceptor, meet.prefix, meet.round, conflicts)
  }

  prove every other: History {
    if every acceptor in meet.acceptors {
      is_extended_at(promises, acceptor, other, meet.round, conflicts)
    } {
      other.is_prefix_of(meet.prefix, conflicts)
    }
  } by {
    prove every at, known in promises.ballots {
      if known is some(vote) and vote.supports(past, command, conflicts) {
        meet.acceptors.has(at) and other.is_prefix_of(vote.history, conflicts)
      }
    }
  }
}
