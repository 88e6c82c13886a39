import random
import ./model { Model, all_sequences, command_count }

type SmallCluster = Int where 1 <= it <= 6

// A network that sends each message to every node, and delivers in any order, or more than once.
type Chaos { rng: random.Rng, waiting: List<(MessageId, Int)> = [] }

fn Chaos.step(edit self, edit cluster: Cluster) {
  (sent, acceptors) = (cluster.sent.size, cluster.acceptors.size)
  node_count = acceptors + cluster.learners.size + 1
  if @waiting.is_empty() or @rng.chance(0.06) {
    cluster.propose(@rng.below(command_count))
  } else if @rng.chance(0.01) {
    cluster.fire_timer()
  } else {
    at = @rng.below(@waiting.size)
    (id, node) = if @rng.chance(0.1) { @waiting[at] } else { @waiting.swap_remove(at) }
    if node < acceptors {
      cluster.deliver_to_acceptor(id, node)
    } else if node == acceptors {
      cluster.deliver_to_coordinator(id)
    } else {
      _ = cluster.deliver_to_learner(id, node - acceptors - 1)
    }
  }

  for id in sent..cluster.sent.size {
    for node in 0..node_count { @waiting.push((id, node)) }
  }
}

fn have_common_extension(histories: [History], model: Model) -> Bool {
  all_sequences().any(sequence => histories.all(each => model.is_prefix(each.commands, sequence)))
}

// Checks the rules against the model after each step.
fn run_at_random(
  model: Model,
  acceptor_count: SmallCluster,
  seed: Int,
  quorums_index: u8? = none,
) -> Cluster {
  var cluster = Cluster.new(model.config(acceptor_count, quorums_index), 3)
  var chaos = Chaos { rng: random.new(seed) }
  for _ in 0..1500 {
    before = cluster.learners.map(learner => copy learner.learned)
    round = cluster.coordinator.round
    votes = cluster.sent.size
    chaos.step(edit cluster)
    after = cluster.learners.map(learner => copy learner.learned)
    if after != before {
      expect have_common_extension(after, model)
      for at, learned in after {
        expect learned.commands.starts_with(before[at].commands)
        expect learned.commands.all(command => cluster.sent.has(:propose(command)))
      }
    }

    if cluster.coordinator.round > round and cluster.coordinator.cause is :collision(_, _, _) {
      in_round = cluster.sent[..votes].filter_map(message => {
        if message is :vote(_, vote) and vote.round == round { copy vote.history } else { none }
      })

      expect not have_common_extension(in_round, model)
    }
  }

  cluster
}

test "whatever the network does, learners grow and agree, and collisions are real" (
  model: Model,
  acceptor_count: SmallCluster,
  seed: Int,
  quorums_index: u8?,
) {
  _ = run_at_random(model, acceptor_count, seed, quorums_index)
}

test "those random runs get as far as learning after a recovery" {
  runs = List.filled_by(20, seed => run_at_random(Model { commuting: [(0, 1)] }, 4, seed))
  expect runs.count(run => {
    run.coordinator.round >= 2 and run.learners.all(each => each.learned.size() == command_count)
  }) >= 10
}
