// All the nodes, and every message that they've sent. The caller plays the network: it may deliver
// any sent message to any node, at any time and any number of times, but it can't make one up.
import ./acceptor { Acceptor }
import ./ballots { Config }
import ./coordinator { Coordinator }
import ./history { Command, History }
import ./learner { Learner }
import ./messages { Message }

// A position in `Cluster.sent`.
pub type MessageId = Size

pub type Cluster {
  pub readonly config: Config,
  pub readonly acceptors: List<Acceptor>,
  pub readonly coordinator: Coordinator,
  pub readonly learners: List<Learner>,
  pub readonly sent: List<Message>,
}

pub fn Cluster.new(config: Config, learner_count: Size) -> Cluster {
  Cluster {
    config,
    acceptors: List.filled_by(config.acceptor_count, id => Acceptor.new(id)),
    coordinator: Coordinator.new(config),
    learners: List.filled(learner_count, Learner.new(config)),
    sent: [],
  }
}

pub fn Cluster.propose(edit self, command: Command) { @sent.push(:propose(command)) }

pub fn Cluster.deliver_to_acceptor(edit self, id: MessageId, acceptor: Size) {
  if @acceptors[acceptor].receive(@sent[id]) is some(reply) { @sent.push(reply) }
}

pub fn Cluster.deliver_to_coordinator(edit self, id: MessageId) {
  if @coordinator.receive(@sent[id], @config) is some(reply) { @sent.push(reply) }
}

pub fn Cluster.fire_timer(edit self) { @sent.push(@coordinator.on_timer(@config)) }

// Returns the common prefix that the learner joined to its history, if that had anything new.
pub fn Cluster.deliver_to_learner(edit self, id: MessageId, learner: Size) -> History? {
  :vote(acceptor, vote) = @sent[id] else return none
  @learners[learner].on_vote(acceptor, vote, @config)
}
