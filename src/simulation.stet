// Runs a cluster on a simulated network, and records what happens. The seed decides every delay and
// loss, so a run can be repeated.
import random
import ./ballots { Ballot, Config, Round, Tally }
import ./cluster { Cluster, MessageId, keeping_loses_nothing, only_grow }
import ./coordinator { Cause, is_orderly, kept_history }
import ./history { Command, Conflicts, History }
import ./problem { Problem }
import ./quorums { Quorums }

pub type AtLeastOne = u16 where it >= 1, "has to be at least 1"

pub type Percent = Int where 0 <= it <= 100

pub data Settings {
  acceptors: AtLeastOne,
  quorums: Quorums,
  learners: AtLeastOne,
  seed: Int,
  delay: AtLeastOne,  // A message takes from 1 to this many ticks.
  gap: u16,  // The ticks between one command and the next.
  loss: Percent,  // The chance that a message is lost.
  down: u16,  // This many of the last acceptors never answer.
  retries: u16,  // It gives up after this many retries in a row that teach no learner anything.
  explains: Bool = false,  // Whether the story keeps what each node acted on.
} where quorums.are_safe_for(acceptors)

// The acceptors that answer are the first this many.
pub fn Settings.acceptors_up(self) -> Int { Int(@acceptors) - @down }

fn Settings.config(self, take conflicts: Conflicts) -> Config {
  Config { acceptor_count: @acceptors, quorums: @quorums, conflicts }
}

pub type Event =
  | proposed(Command)
  | accepted(acceptor: Size, vote: Ballot)
  | began(round: Round, cause: Cause)
  | requested(Ballot)
  | learned(learner: Size, round: Round, before: History, prefixes: List<History>, after: History)

pub data Entry {
  tick: Int,
  event: Event,
  held: Tally?,  // The votes or promises that the node acted on, if the event is to be explained.
}

// Whether any ballots that it holds were really sent, and are a true reason for its event.
pub spec fn Entry.is_founded(self, cluster: Cluster) -> Bool {
  held = @held else return true
  config = cluster.config
  match @event {
    :learned(_, round, _, prefixes, _) => cluster.world().has_votes(held)
      and every prefix in prefixes { held.is_quorums_meet(prefix, round, config) }
    :began(round, cause) =>
      cluster.world().has_votes(held) and cause.is_shown_by(held, round - 1, config)
    :requested(request) => cluster.world().has_promises(request.round, held)
      and held.size() >= config.quorums.recovery
      and is_orderly(held, held.latest_round(), config.conflicts)
      and if kept_history(held, config) returns kept {
        kept.commands.is_prefix_of(request.history.commands)
      }
    :proposed(_) | :accepted(_, _) => false
  }
}

// What's kept for a round extends each prefix that's learned from an earlier one, whichever of the
// two comes first in the story.
pub proof fn keeping_extends_learning(
  cluster: Cluster,
  asking: Entry,
  learning: Entry,
  prefix: History,
) {
  require asking.is_founded(cluster), learning.is_founded(cluster), learning.held is not none
  claim if asking.event is :requested(request)
      and asking.held is some(promises)
      and learning.event is :learned(_, round, _, prefixes, _)
      and prefixes.has(prefix)
      and round < request.round {
    prefix.is_prefix_of(kept_history(promises, cluster.config), cluster.config.conflicts)
  }

  (:requested(request), some(promises)) = (asking.event, asking.held) else return
  (:learned(_, round, _, prefixes, _), some(votes)) = (learning.event, learning.held) else return
  if prefixes.has(prefix) and round < request.round {
    keeping_loses_nothing(cluster, request.round, promises, round, votes, prefix)
  }
}

pub data Run { cluster: Cluster, story: List<Entry> }

pub type Node = acceptor(Size) | coordinator | learner(Size)
pub type Action = propose(Command) | deliver(MessageId, Node) | retry

// Actions that are due at the same tick happen in the order that they were scheduled.
data Due { tick: Int, number: Int, action: Action }

fn is_sooner(a: Due, b: Due) -> Bool { (a.tick, a.number) < (b.tick, b.number) }

type Simulation {
  settings: Settings,
  cluster: Cluster,
  rng: random.Rng,
  now: Int = 0,
  agenda: Heap<Due> = Heap(),
  scheduled: Int = 0,
  story: List<Entry> = [],
  unlearned: Map<Command, MessageId> = Map(),  // The proposals that some learner may still lack.
  is_retry_due: Bool = false,
  futile_retries: Int = 0,
}
  // It only changes its cluster by that type's methods, so the learners' histories only grow.
  claim every method {
    identical(@cluster.config, (old @cluster).config)
      and only_grow((old @cluster).learners, @cluster.learners)
  }
  claim every entry in @story { entry.is_founded(@cluster) }
  // Only these methods bring in a command.
  claim every method except [schedule_commands, schedule, perform, propose] {
    every command: Command {
      if @proposes(command) { (old self).proposes(command) }
    }
  }

// Whether the command has been proposed, or is due to be.
spec fn Simulation.proposes(self, command: Command) -> Bool {
  @cluster.sent.has(:propose(command))
    or any due in @agenda.items() { due.action == :propose(command) }
}

// Proposes each command in turn, and runs until the network falls quiet.
pub fn run(problem: Problem, settings: Settings) -> Run {
  // The cluster's claims are about the user's own conflicts and sizes, and all the learners.
  claim identical(result.cluster.config.conflicts, problem.conflicts)
  claim result.cluster.config.quorums == settings.quorums
  claim result.cluster.learners.size == settings.learners

  // Only the commands that the user listed are learned.
  claim every learner in result.cluster.learners {
    every command in learner.learned.commands { command < problem.names.size }
  }

  // The working starts from true facts.
  claim every entry in result.story { entry.is_founded(result.cluster) }

  var simulation = Simulation {
    settings,
    cluster: Cluster.new(settings.config(problem.conflicts), settings.learners),
    rng: random.new(settings.seed),
  }

  simulation.schedule_commands(problem)
  while simulation.agenda.pop(is_sooner) is some(due) {
    invariant every command: Command {
      if simulation.proposes(command) { command < problem.names.size }
    }

    simulation.now = due.tick
    simulation.perform(due.action)
  }

  Run { cluster: take simulation.cluster, story: take simulation.story }
}

// The orders of arrival that the user chose are played at tick 0, before the network delivers
// anything.
fn Simulation.schedule_commands(edit self, problem: Problem) {
  claim every command: Command {
    if @proposes(command) { (old self).proposes(command) or command < problem.names.size }
  }

  var proposed = Map<Command, MessageId>()
  for command in 0..problem.names.size {
    if problem.arrivals.any((_, commands) => commands.has(command)) {
      proposed[command] = @cluster.sent.size
      @perform(:propose(command))
    }
  }

  for acceptor, commands in problem.arrivals {
    for command in commands {
      @schedule(0, :deliver(proposed[command], :acceptor(acceptor)))
    }
  }

  for command in 0..problem.names.size {
    if not proposed.has(command) { @schedule(command * @settings.gap, :propose(command)) }
  }
}

fn Simulation.schedule(edit self, ticks_from_now: Int, action: Action) {
  claim every command: Command {
    if @proposes(command) { (old self).proposes(command) or action == :propose(command) }
  }

  @agenda.push(Due { tick: @now + ticks_from_now, number: @scheduled, action }, is_sooner)
  @scheduled += 1
}

fn Simulation.note(edit self, take event: Event, take held: Tally? = none) {
  proved require Entry { tick: @now, event, held }.is_founded(@cluster)

  @story.push(Entry { tick: @now, event, held })
}

// A node's ballots are only copied if the story will show them.
fn Simulation.snapshot(self, ballots: Tally) -> Tally? {
  if @settings.explains { ballots } else { none }
}

fn Simulation.perform(edit self, action: Action) {
  claim every command: Command {
    if @proposes(command) { (old self).proposes(command) or action == :propose(command) }
  }

  first_new = @cluster.sent.size
  match action {
    :propose(command) => @propose(command)
    :retry => @retry()
    :deliver(id, :acceptor(acceptor)) => @deliver_to_acceptor(id, acceptor)
    :deliver(id, :coordinator) => @deliver_to_coordinator(id)
    :deliver(id, :learner(learner)) => @deliver_to_learner(id, learner)
  }

  for id in first_new..@cluster.sent.size { @transmit(id) }
}

fn Simulation.transmit(edit self, id: MessageId) {
  for node in @recipients(id) {
    if @settings.loss > 0 and @rng.below(100) < @settings.loss { continue }
    @schedule(1 + @rng.below(@settings.delay), :deliver(id, node))
  }
}

fn Simulation.recipients(self, id: MessageId) -> List<Node> {
  acceptors = List.filled_by(@settings.acceptors, acceptor => Node.acceptor(acceptor))
  learners = List.filled_by(@settings.learners, learner => Node.learner(learner))
  match @cluster.sent[id] {
    :propose(_) => acceptors + [Node.coordinator]
    :prepare(_) | :request(_) => acceptors
    :promise(_, _, _) => [Node.coordinator]
    :vote(_, _) => learners + [Node.coordinator]
  }
}

fn Simulation.propose(edit self, command: Command) {
  @unlearned[command] = @cluster.sent.size
  @cluster.propose(command)
  @note(:proposed(command))
  @schedule_retry()
}

// A retry waits for longer than a round trip, so delays alone cause no timeout. That takes lost
// messages, or fewer acceptors up than a fast round needs.
fn Simulation.schedule_retry(edit self) {
  if @is_retry_due { return }
  @is_retry_due = true
  @schedule(2 * Int(@settings.delay) + 1, :retry)
}

// While a command is unlearned, its client sends it again, and the coordinator's timer fires.
fn Simulation.retry(edit self) {
  @is_retry_due = false
  @unlearned.retain((command, _) => not @cluster.learners.all(each => each.learned.has(command)))
  if @unlearned.is_empty() or @futile_retries >= @settings.retries { return }
  @futile_retries += 1
  for id in @unlearned.values() { @transmit(id) }

  round = @cluster.coordinator.round
  @cluster.fire_timer()
  if @cluster.coordinator.round != round { @note_new_round() }
  @schedule_retry()
}

fn Simulation.note_new_round(edit self) {
  held = @snapshot(@cluster.coordinator.ended_votes)
  @note(:began(@cluster.coordinator.round, @cluster.coordinator.cause), held)
}

fn Simulation.deliver_to_acceptor(edit self, id: MessageId, acceptor: Size) {
  if acceptor >= @settings.acceptors_up() { return }
  before = @cluster.acceptors[acceptor].vote
  @cluster.deliver_to_acceptor(id, acceptor)
  after = @cluster.acceptors[acceptor].vote
  if after != before { @note(:accepted(acceptor, after)) }
}

fn Simulation.deliver_to_coordinator(edit self, id: MessageId) {
  (round, last_request) = (@cluster.coordinator.round, @cluster.coordinator.request)
  @cluster.deliver_to_coordinator(id)
  if @cluster.coordinator.round != round {
    @note_new_round()
  } else if @cluster.coordinator.request is some(history) and history != last_request {
    // A round's later requests only append to its first.
    held = if last_request is none { @snapshot(@cluster.coordinator.promises) } else { none }
    proof @cluster.world().promises_are_orderly(
      round,
      @cluster.coordinator.promises,
      @cluster.coordinator.promises.latest_round(),
    )
    @note(:requested(Ballot { round, history }), held)
  }
}

fn Simulation.deliver_to_learner(edit self, id: MessageId, learner: Size) {
  before = @cluster.learners[learner].learned
  prefixes = @cluster.deliver_to_learner(id, learner)
  if prefixes.is_empty() { return }
  @futile_retries = 0
  @schedule_retry()  // The retries may have stopped while this vote was on its way.
  :vote(_, vote) = @cluster.sent[id] else panic("only a vote teaches anything")
  after = @cluster.learners[learner].learned
  held = @snapshot(@cluster.learners[learner].votes)
  @note(:learned(learner, vote.round, before, prefixes, after), held)
}

pub fn Run.collisions(self) -> Int {
  @story.count(entry => entry.event is :began(_, :collision(_, _, _)))
}

pub fn Run.timeouts(self) -> Int { @story.count(entry => entry.event is :began(_, :timeout(_))) }
