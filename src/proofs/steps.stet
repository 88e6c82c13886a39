// Each step of each node keeps the invariant in proofs/safety.
import ../acceptor { Acceptor }
import ../ballots { Ballot, Round, Tally, extending_is_support, extends, is_fast }
import ../coordinator { Coordinator }
import ../history { Command, History }
import ../learner { Learner }
import ../messages { Message }
import ./counting
import ./safety { World, fit_together }

// Whether `after` has one more message, if there's a reply, and no promise has been broken.
pub spec fn sends(before: World, after: World, reply: Message?) -> Bool {
  identical(after.config, before.config)
    and after.sent == (if reply is some(message) { before.sent + [message] } else { before.sent })
    and after.acceptors.size == before.acceptors.size
    and (every id, acceptor in before.acceptors {
      acceptor.promised <= after.acceptors[id].promised
    })
    and if reply is some(:vote(id, vote)) {
      id < before.acceptors.size and before.acceptors[id].promised <= vote.round
    }
}

// What's safe stays safe, and what's chosen stays chosen.
proof fn facts_last(before: World, after: World, reply: Message?) {
  require sends(before, after, reply)
  claim every message: Message {
    after.sent.has(message) == (before.sent.has(message) or reply == message)
  }

  claim every round: Round {
    every history: History {
      if before.is_safe(round, history) { after.is_safe(round, history) }
    }
  }

  claim every learner: Learner {
    if before.accounts_for_learner(learner) { after.accounts_for_learner(learner) }
  }

  prove every past: Ballot {
    every command: Command {
      if after.is_choosable(past, command) { before.is_choosable(past, command) }
    }
  }

  prove every past: Ballot {
    every command: Command {
      if before.is_chosen(past, command) { after.is_chosen(past, command) }
    }
  }
}

pub proof fn client_step(before: World, after: World, command: Command) {
  require before.is_consistent(),
    sends(before, after, :propose(command)),
    after.acceptors == before.acceptors
  claim after.is_consistent()
  claim every learner: Learner {
    if before.accounts_for_learner(learner) { after.accounts_for_learner(learner) }
  }

  claim every coordinator: Coordinator {
    if before.accounts_for_coordinator(coordinator) { after.accounts_for_coordinator(coordinator) }
  }

  facts_last(before, after, :propose(command))
}

// An acceptor's vote only moves forward, and stays sound.
proof fn next_vote_is_sound(
  world: World,
  acceptor: Acceptor,
  next: Acceptor,
  message: Message,
  reply: Message?,
) {
  require world.is_consistent(), world.is_sound(acceptor.vote)
  require world.sent.has(message), acceptor.may_step(next, message, reply)
  claim acceptor.vote.leads_to(next.vote) and world.is_sound(next.vote)

  if is_fast(acceptor.vote.round) and acceptor.vote.round == next.vote.round {
    world.appending_is_safe(next.vote.round, acceptor.vote.history, next.vote.history)
  }
}

pub proof fn acceptor_step(
  before: World,
  after: World,
  id: Size,
  next: Acceptor,
  message: Message,
  reply: Message?,
) {
  require before.is_consistent(), before.sent.has(message), id < before.acceptors.size
  require before.acceptors[id].may_step(next, message, reply)
  require after.acceptors == before.acceptors.with_item_at(id, next), sends(before, after, reply)
  claim after.is_consistent()
  claim every learner: Learner {
    if before.accounts_for_learner(learner) { after.accounts_for_learner(learner) }
  }

  claim every coordinator: Coordinator {
    if before.accounts_for_coordinator(coordinator) { after.accounts_for_coordinator(coordinator) }
  }

  facts_last(before, after, reply)
  next_vote_is_sound(before, before.acceptors[id], next, message, reply)
}

// The coordinator only asks for what's safe, and only appends to it.
proof fn next_coordinator_is_accounted_for(
  world: World,
  coordinator: Coordinator,
  next: Coordinator,
  message: Message?,
  reply: Message?,
) {
  require world.is_consistent(), world.accounts_for_coordinator(coordinator)
  require if message is some(received) { world.sent.has(received) }
  require coordinator.may_step(next, message, reply, world.config)
  claim world.accounts_for_coordinator(next)

  if next.request is some(history) {
    if coordinator.request is some(shorter) {
      world.appending_is_safe(next.round, shorter, history)
    } else {
      world.covering_is_safe(next.round, next.promises, history)
    }
  }
}

pub proof fn coordinator_step(
  before: World,
  after: World,
  coordinator: Coordinator,
  next: Coordinator,
  message: Message?,
  reply: Message?,
) {
  require before.is_consistent(), before.accounts_for_coordinator(coordinator)
  require if message is some(received) { before.sent.has(received) }
  require coordinator.may_step(next, message, reply, before.config)
  require after.acceptors == before.acceptors, sends(before, after, reply)
  claim after.is_consistent() and after.accounts_for_coordinator(next)
  claim every learner: Learner {
    if before.accounts_for_learner(learner) { after.accounts_for_learner(learner) }
  }

  facts_last(before, after, reply)
  next_coordinator_is_accounted_for(before, coordinator, next, message, reply)
}

// What a quorum in a learner's tally supports has been chosen.
pub proof fn support_is_real(world: World, votes: Tally, vote: Ballot) {
  require world.has_votes(votes)
  claim every command: Command {
    if votes.support(vote, command, world.config.conflicts) >= world.config.quorum(vote.round) {
      world.is_chosen(vote, command)
    }
  }
}

// A quorum's prefix never orders a conflict differently from what a learner knew before.
pub proof fn prefix_is_learned(world: World, learner: Learner, round: Round, prefix: History) {
  spec conflicts = world.config.conflicts

  require world.is_consistent(),
    world.accounts_for_learner(learner),
    learner.is_up_to_date(world.config)
  require learner.votes.ballots.count(known => extends(known, prefix, round, conflicts))
    >= world.config.quorum(round)

  claim prefix.is_prefix_of(learner.learned, conflicts)

  spec past = Ballot { round, history: prefix }
  support_is_real(world, learner.votes, past)
  extending_is_support(learner.votes, prefix, round, conflicts)
  prove every a: Command {
    every b: Command {
      if conflicts.between(a, b) and prefix.precedes(a, b) { not learner.learned.precedes(b, a) }
    }
  } by {
    world.one_order_is_chosen(a, b)
  }
}

// A history that's safe for a round extends all that a quorum's votes in an earlier one extend.
pub proof fn safe_extends_chosen(
  world: World,
  round: Round,
  safe: History,
  earlier: Round,
  votes: Tally,
  prefix: History,
) {
  spec conflicts = world.config.conflicts

  require world.is_safe(round, safe), earlier < round, world.has_votes(votes)
  require votes.ballots.count(known => extends(known, prefix, earlier, conflicts))
    >= world.config.quorum(earlier)

  claim prefix.is_prefix_of(safe, conflicts)

  spec past = Ballot { round: earlier, history: prefix }
  extending_is_support(votes, prefix, earlier, conflicts)
  support_is_real(world, votes, past)
  prove every command: Command {
    if prefix.has(command) { prefix.agrees_on(safe, command, conflicts) }
  }
}
