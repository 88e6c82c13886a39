// Why learners never disagree. This follows Lamport's argument in "Generalized Consensus and
// Paxos", but a command at a time: what's chosen is a command together with its past.
//
// `World.is_consistent` is the invariant, and proofs/steps shows that each step keeps it.
import ../acceptor { Acceptor }
import ../ballots { Ballot, Config, Round, Tally, is_fast }
import ../coordinator { Coordinator, is_covered, is_orderly }
import ../history { Command, History, agreement_lasts }
import ../learner { Learner }
import ../messages { Message }
import ./counting

pub spec data World { config: Config, acceptors: List<Acceptor>, sent: List<Message> }

pub spec fn World.ids(self) -> [Int] { range_list(0, @config.acceptor_count) }

pub spec fn World.has_voted(self, id: Int, past: Ballot, command: Command) -> Bool {
  any message in @sent {
    message is :vote(voter, vote)
      and voter == id
      and vote.supports(past, command, @config.conflicts)
  }
}

pub spec fn World.may_vote(self, id: Int, past: Ballot, command: Command) -> Bool {
  @has_voted(id, past, command)
    or (@acceptors.get(id) is some(acceptor) and acceptor.promised <= past.round)
}

// Whether a quorum has voted for the command with this past, in the past's round.
pub spec fn World.is_chosen(self, past: Ballot, command: Command) -> Bool {
  @ids().count(id => @has_voted(id, past, command)) >= @config.quorum(past.round)
}

// Whether a quorum has done so, or still could.
pub spec fn World.is_choosable(self, past: Ballot, command: Command) -> Bool {
  @ids().count(id => @may_vote(id, past, command)) >= @config.quorum(past.round)
}

// Whether the history has all that any round before this one has chosen, or still could.
pub spec fn World.is_safe(self, round: Round, history: History) -> Bool {
  every past: Ballot {
    every command: Command {
      if past.round < round and @is_choosable(past, command) {
        past.history.agrees_on(history, command, @config.conflicts)
      }
    }
  }
}

// A vote has to be safe, and in a recovery round it has to be one that the coordinator asked for.
pub spec fn World.is_sound(self, vote: Ballot) -> Bool {
  @is_safe(vote.round, vote.history) and (is_fast(vote.round) or @sent.has(:request(vote)))
}

pub spec fn World.is_decided(self, first: Command, second: Command) -> Bool {
  any past: Ballot {
    @is_chosen(past, first) and past.history.precedes(first, second)
  }
}

// What each message says is true, and stays true.
pub spec fn World.is_true(self, message: Message) -> Bool {
  match message {
    :vote(id, vote) => id < @acceptors.size
      and vote.leads_to(@acceptors[id].vote)
      and @is_safe(vote.round, vote.history)
    :promise(id, round, last_vote) =>
      id < @acceptors.size and round <= @acceptors[id].promised and @is_sound(last_vote)
    :request(ballot) => @is_safe(ballot.round, ballot.history)
    :propose(_) | :prepare(_) => true
  }
}

// Nobody contradicts what they've said. Each sends a growing history in a round, and a promise
// leaves out no vote from an earlier round.
pub spec fn fit_together(one: Message, other: Message) -> Bool {
  match (one, other) {
    (:vote(id, a), :vote(same, b)) if id == same => a.leads_to(b) or b.leads_to(a)
    (:request(a), :request(b)) => a.leads_to(b) or b.leads_to(a)
    (:vote(id, vote), :promise(same, round, last_vote)) if id == same =>
      vote.round >= round or vote.leads_to(last_vote)
    else => true
  }
}

pub spec fn World.is_consistent(self) -> Bool {
  @acceptors.size == @config.acceptor_count
    and (every id, acceptor in @acceptors { acceptor.id == id and @is_sound(acceptor.vote) })
    and (every message in @sent { @is_true(message) })
    and every one in @sent {
      every other in @sent { fit_together(one, other) }
    }
}

pub spec fn World.has_votes(self, votes: Tally) -> Bool {
  votes.ballots.size == @config.acceptor_count and every id, known in votes.ballots {
    if known is some(vote) { @sent.has(:vote(id, vote)) }
  }
}

pub spec fn World.has_promises(self, round: Round, promises: Tally) -> Bool {
  promises.ballots.size == @config.acceptor_count and every id, known in promises.ballots {
    if known is some(vote) { @sent.has(:promise(id, round, vote)) }
  }
}

// Whether the ballots that it holds were really sent, and its request is safe and is the latest.
pub spec fn World.accounts_for_coordinator(self, coordinator: Coordinator) -> Bool {
  @has_promises(coordinator.round, coordinator.promises)
    and @has_votes(coordinator.votes)
    and (if coordinator.request is some(history) { @is_safe(coordinator.round, history) })
    and every message in @sent {
      if message is :request(ballot) and ballot.round >= coordinator.round {
        ballot.round == coordinator.round
          and coordinator.request is some(history)
          and ballot.history.commands.is_prefix_of(history.commands)
      }
    }
}

// Whether the votes that it holds were really sent, and each order that it has learned was chosen.
pub spec fn World.accounts_for_learner(self, learner: Learner) -> Bool {
  @has_votes(learner.votes) and every a: Command {
    every b: Command {
      if @config.conflicts.between(a, b) and learner.learned.precedes(a, b) { @is_decided(a, b) }
    }
  }
}

pub proof fn World.appending_is_safe(self, round: Round, short: History, long: History) {
  require @is_safe(round, short), short.commands.is_prefix_of(long.commands)
  claim @is_safe(round, long)

  prove every past: History {
    every command: Command {
      if past.agrees_on(short, command, @config.conflicts) {
        past.agrees_on(long, command, @config.conflicts)
      }
    }
  } by {
    agreement_lasts(past, short, long, command, @config.conflicts)
  }
}

// A promise reports any vote that could still help an earlier round to choose something.
proof fn World.promise_reports(
  self,
  id: Size,
  round: Round,
  last_vote: Ballot,
  past: Ballot,
  command: Command,
) {
  require @is_consistent(), @sent.has(:promise(id, round, last_vote))
  require past.round < round, @may_vote(id, past, command)
  claim last_vote.round > past.round or last_vote.supports(past, command, @config.conflicts)

  found = @sent.find_where(
    message => message is :vote(voter, vote)
      and voter == id
      and vote.supports(past, command, @config.conflicts)
  )
  if found is some(at) and @sent[at] is :vote(_, vote) {
    if vote.round == last_vote.round {
      agreement_lasts(past.history, vote.history, last_vote.history, command, @config.conflicts)
    }
  }
}

pub proof fn World.promises_are_orderly(self, round: Round, promises: Tally, earlier: Round) {
  require @is_consistent(), @has_promises(round, promises)
  claim is_orderly(promises, earlier, @config.conflicts)
  claim every known in promises.ballots {
    if known is some(vote) { @is_sound(vote) }
  }

  prove every id, known in promises.ballots {
    if known is some(vote) { @is_true(:promise(id, round, vote)) }
  }
}

proof fn growing_is_compatible(config: Config) {
  claim every a: Ballot {
    every b: Ballot {
      if a.round == b.round and (a.leads_to(b) or b.leads_to(a)) {
        a.history.is_compatible_with(b.history, config.conflicts)
      }
    }
  }
}

// The heart of recovery: what the coordinator keeps of a recovery quorum's promises is safe.
pub proof fn World.covering_is_safe(self, round: Round, promises: Tally, history: History) {
  require @is_consistent(), @has_promises(round, promises)
  require promises.size() >= @config.quorums.recovery,
    is_covered(promises, history, @config.conflicts)
  claim every past: Ballot {
    every command: Command {
      if past.round < round and @is_choosable(past, command) {
        past.history.agrees_on(history, command, @config.conflicts)
      }
    }
  } by {
    @choosable_is_covered(round, promises, history, past, command)
  }
}

proof fn World.choosable_is_covered(
  self,
  round: Round,
  promises: Tally,
  history: History,
  past: Ballot,
  command: Command,
) {
  require @is_consistent(), @has_promises(round, promises)
  require promises.size() >= @config.quorums.recovery,
    is_covered(promises, history, @config.conflicts)
  require past.round < round, @is_choosable(past, command)
  claim past.history.agrees_on(history, command, @config.conflicts)

  (ballots, conflicts, latest) = (promises.ballots, @config.conflicts, promises.latest_round())
  @promises_are_orderly(round, promises, latest)
  prove every id, known in ballots {
    if known is some(vote) and @may_vote(id, past, command) {
      vote.round > past.round or vote.supports(past, command, conflicts)
    }
  } by {
    if known is some(last_vote) { @promise_reports(id, round, last_vote, past, command) }
  }

  if latest <= past.round {
    // The promises include most of the quorum, and those acceptors report their votes.
    counting.overlap(
      ballots,
      known => known is not none,
      @ids(),
      id => @may_vote(id, past, command),
      known => known is some(vote) and vote.supports(past, command, conflicts),
    )
    counting.at_most(
      ballots,
      known => known is some(vote) and vote.round == latest,
      ballots,
      known => known is not none,
    )
    prove promises.support(past, command, conflicts) >= 1
    prove latest == past.round
  } else {
    // Every vote from a later round is safe, so it has the command already.
    later = Ballot { round: latest, history: past.history }
    counting.at_most(
      ballots,
      known => known is some(vote) and vote.round == latest,
      ballots,
      known => known is some(vote) and vote.supports(later, command, conflicts),
    )
  }
}

// Two conflicting commands are never chosen in both orders.
pub proof fn World.one_order_is_chosen(self, a: Command, b: Command) {
  require @is_consistent(), @config.conflicts.between(a, b)
  claim not (@is_decided(a, b) and @is_decided(b, a))

  prove every one: Ballot {
    every other: Ballot {
      not (@is_chosen(one, a)
        and one.history.precedes(a, b)
        and @is_chosen(other, b)
        and other.history.precedes(b, a))
    }
  } by {
    if one.round <= other.round {
      @choices_agree(one, other, a, b)
    } else {
      @choices_agree(other, one, b, a)
    }
  }
}

proof fn World.choices_agree(self, early: Ballot, late: Ballot, a: Command, b: Command) {
  require @is_consistent(), @config.conflicts.between(a, b), early.round <= late.round
  require @is_chosen(early, a), early.history.precedes(a, b), @is_chosen(late, b)
  claim not late.history.precedes(b, a)

  // Supporters of a command put it in the same place.
  prove every vote: Ballot {
    (if vote.supports(early, a, @config.conflicts) { vote.history.precedes(a, b) })
      and (if vote.supports(late, b, @config.conflicts) {
        vote.history.precedes(b, a) == late.history.precedes(b, a)
      })
  }

  if early.round < late.round {
    // The later round's votes are safe.
    counting.at_most(@ids(), id => @has_voted(id, early, a), @ids(), id => @may_vote(id, early, a))
    prove @is_choosable(early, a)
    prove any id in @ids() { @has_voted(id, late, b) }
  } else {
    // Some acceptor is in both quorums.
    counts_overlap(@ids(), id => @has_voted(id, early, a), id => @has_voted(id, late, b))
    growing_is_compatible(@config)
  }
}
