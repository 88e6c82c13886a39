// All the nodes, and every message that they've sent. The caller plays the network: it may deliver
// any sent message to any node, at any time and any number of times, but it can't make one up.
import ./acceptor { Acceptor }
import ./ballots { Config, Round, Tally, extends, is_fast }
import ./coordinator { Coordinator, kept_history }
import ./history { Command, History, prefixes_are_swaps_and_appends, prefixes_join_to }
import ./learner { Learner }
import ./messages { Message }
import ./proofs/safety { World }
import ./proofs/steps

// A position in `Cluster.sent`.
pub type MessageId = Size

pub type Cluster {
  pub readonly config: Config,
  pub readonly acceptors: List<Acceptor>,
  pub readonly coordinator: Coordinator,
  pub readonly learners: List<Learner>,
  pub readonly sent: List<Message>,
}
  // A learner's history only ever grows.
  claim every method { only_grow(old @learners, @learners) }
  // Only proposed commands are learned, since no node or message has any other.
  claim every command: Command {
    if not @sent.has(:propose(command)) {
      (every learner in @learners { not learner.learned.has(command) })
        and (every acceptor in @acceptors { not acceptor.knows_of(command) })
        and not @coordinator.knows_of(command)
        and every message in @sent { not message.mentions(command) }
    }
  }
  // Only a client proposes.
  claim every method except [propose] {
    every command: Command {
      @sent.has(:propose(command)) == (old @sent).has(:propose(command))
    }
  }
  // Nothing changes which commands conflict, or what has been sent.
  claim every method {
    identical(@config, old @config) and (old @sent).is_prefix_of(@sent)
  }
  // The votes that the coordinator ended the last round with were really sent, and show why it did.
  // So a collision names two acceptors that voted for conflicting commands in opposite orders.
  claim @world().has_votes(@coordinator.ended_votes)
  claim @coordinator.cause.is_shown_by(@coordinator.ended_votes, @coordinator.round - 1, @config)
  // A fast round never goes on with incompatible votes in the coordinator's hands.
  claim if is_fast(@coordinator.round) {
    @coordinator.votes.are_compatible(@coordinator.round, @config.conflicts)
  }
  // Paxos's invariant, which holds whatever the network does.
  claim @world().is_consistent()
  claim @world().accounts_for_coordinator(@coordinator)
  claim every learner in @learners { @world().accounts_for_learner(learner) }
  claim every learner in @learners { learner.is_up_to_date(@config) }

pub spec fn only_grow(before: [Learner], after: [Learner]) -> Bool {
  after.size == before.size and every at, learner in before {
    learner.learned.commands.is_prefix_of(after[at].learned.commands)
  }
}

// What the argument in proofs/safety needs to know of the cluster.
pub spec fn Cluster.world(self) -> World {
  World { config: @config, acceptors: @acceptors, sent: @sent }
}

// Conflicting commands are learned in the same order everywhere, and any two learned histories have
// a common extension.
pub proof fn learners_agree(cluster: Cluster, one: Size, other: Size) {
  require one < cluster.learners.size, other < cluster.learners.size

  spec conflicts = cluster.config.conflicts
  spec mine = cluster.learners[one].learned
  spec theirs = cluster.learners[other].learned
  claim every a: Command {
    every b: Command {
      not (conflicts.between(a, b) and mine.precedes(a, b) and theirs.precedes(b, a))
    }
  } by {
    cluster.world().one_order_is_chosen(a, b)
  }

  claim mine.is_prefix_of(mine.join(theirs), conflicts)
    and theirs.is_prefix_of(mine.join(theirs), conflicts)

  // The same, in the spec's own terms of swapping and appending.
  claim if mine.join(theirs) returns both {
    both.extends_by_swaps(mine, conflicts) and both.extends_by_swaps(theirs, conflicts)
  }

  prefixes_are_swaps_and_appends(mine, mine.join(theirs), conflicts)

  // The join starts with the first history, but it may take swaps to bring the second to the front.
  prefixes_are_swaps_and_appends(theirs, mine.join(theirs), conflicts)
}

// A learner has learned every history that a quorum of the votes that it holds from a round extend.
pub proof fn quorums_are_learned(cluster: Cluster, learner: Size, round: Round, prefix: History) {
  require learner < cluster.learners.size

  spec conflicts = cluster.config.conflicts

  require cluster.learners[learner].votes.ballots.count(
    known => extends(known, prefix, round, conflicts)
  ) >= cluster.config.quorum(round)

  claim prefix.is_prefix_of(cluster.learners[learner].learned, conflicts)

  steps.prefix_is_learned(cluster.world(), cluster.learners[learner], round, prefix)
}

// What's kept from a recovery quorum's promises extends each quorum's common prefix from an earlier
// round. Messages stay in `sent`, so it doesn't matter which were sent, or delivered, first.
pub proof fn keeping_loses_nothing(
  cluster: Cluster,
  round: Round,
  promises: Tally,
  earlier: Round,
  votes: Tally,
  prefix: History,
) {
  spec config = cluster.config

  require cluster.world().has_promises(round, promises), promises.size() >= config.quorums.recovery
  require cluster.world().has_votes(votes),
    votes.is_quorums_meet(prefix, earlier, config),
    earlier < round

  claim prefix.is_prefix_of(kept_history(promises, config), config.conflicts)

  cluster.world().covering_is_safe(round, promises, kept_history(promises, config))
  steps.safe_extends_chosen(
    cluster.world(),
    round,
    kept_history(promises, config),
    earlier,
    votes,
    prefix,
  )
}

pub fn Cluster.new(config: Config, learner_count: Size) -> Cluster {
  claim identical(result.config, config) and result.learners.size == learner_count
  claim result.sent.is_empty()

  Cluster {
    config,
    acceptors: List.filled_by(config.acceptor_count, id => Acceptor.new(id)),
    coordinator: Coordinator.new(config),
    learners: List.filled(learner_count, Learner.new(config)),
    sent: [],
  }
}

pub fn Cluster.propose(edit self, command: Command) {
  claim @sent == old @sent + [:propose(command)]

  spec before = @world()
  @sent.push(:propose(command))
  proof steps.client_step(before, @world(), command)
}

pub fn Cluster.deliver_to_acceptor(edit self, id: MessageId, acceptor: Size) {
  spec before = @world()
  reply = @acceptors[acceptor].receive(@sent[id])
  if reply is some(message) { @sent.push(message) }
  proof steps.acceptor_step(
    before,
    @world(),
    acceptor,
    @acceptors[acceptor],
    before.sent[id],
    reply,
  )
}

pub fn Cluster.deliver_to_coordinator(edit self, id: MessageId) {
  // A vote in its round either ends that round, or is kept unless it holds a later one.
  claim if @sent[id] is :vote(acceptor, vote) and vote.round == (old @coordinator).round {
    @coordinator.round == vote.round + 1
      or @coordinator.votes.is_updated((old @coordinator).votes, acceptor, vote)
  }

  // A round's first request follows enough promises, and begins with what it keeps of them.
  claim if (old @coordinator).request is none and @coordinator.request is some(first) {
    @coordinator.promises.size() >= @config.quorums.recovery
      and kept_history(@coordinator.promises, @config).commands.is_prefix_of(first.commands)
  }

  spec before = @world()
  reply = @coordinator.receive(@sent[id], @config)
  if reply is some(message) { @sent.push(message) }
  proof steps.coordinator_step(
    before,
    @world(),
    old @coordinator,
    @coordinator,
    before.sent[id],
    reply,
  )
}

pub fn Cluster.fire_timer(edit self) {
  spec before = @world()
  @sent.push(@coordinator.on_timer(@config))
  proof steps.coordinator_step(
    before,
    @world(),
    old @coordinator,
    @coordinator,
    none,
    @sent[@sent.size - 1],
  )
}

// Returns each quorum's common prefix that had anything new for the learner.
pub fn Cluster.deliver_to_learner(edit self, id: MessageId, learner: Size) -> List<History> {
  require learner < @learners.size

  spec conflicts = (old @config).conflicts

  // The learner keeps a vote, unless it holds that one or a later one from the same acceptor.
  claim if @sent[id] is :vote(acceptor, vote) {
    @learners[learner].votes.is_updated((old @learners)[learner].votes, acceptor, vote)
  } else {
    @learners == old @learners
  }

  // Each prefix is the greatest common prefix of one quorum's votes, in the arriving vote's round.
  claim every prefix in result {
    @sent[id] is :vote(_, vote)
      and @learners[learner].votes.is_quorums_meet(prefix, vote.round, @config)
  }

  // The learner now knows the smallest common extension of those and of what it knew.
  claim every other: History {
    @learners[learner].learned.is_prefix_of(other, conflicts)
      == ((old @learners)[learner].learned.is_prefix_of(other, conflicts)
        and every prefix in result { prefix.is_prefix_of(other, conflicts) })
  }

  :vote(acceptor, vote) = @sent[id] else return []
  prefixes = @learners[learner].on_vote(acceptor, vote, @config)
  proof steps.support_is_real(@world(), @learners[learner].votes, vote)
  prove every prefix in prefixes { prefix.is_prefix_of(@learners[learner].learned, conflicts) } by {
    steps.prefix_is_learned(@world(), @learners[learner], vote.round, prefix)
  }

  proof prefixes_join_to(
    @learners[learner].learned,
    (old @learners)[learner].learned,
    prefixes,
    conflicts,
  )
  prefixes
}
