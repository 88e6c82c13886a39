// What the nodes say to each other. In Paxos's terms, prepare and promise are phases 1a and 1b,
// and request and vote are 2a and 2b.
import ./ballots { Ballot, Round }
import ./history { Command }

pub type Message =
  | propose(Command)  // From a client, to the acceptors and the coordinator.
  | prepare(Round)  // From the coordinator, to the acceptors.
  | promise(acceptor: Size, round: Round, last_vote: Ballot)  // To the coordinator.
  | request(Ballot)  // From the coordinator, asking the acceptors to vote for a history.
  | vote(acceptor: Size, ballot: Ballot)  // To the learners and the coordinator.

pub spec fn Message.mentions(self, command: Command) -> Bool {
  match self {
    :propose(proposed) => proposed == command
    :prepare(_) => false
    :promise(_, _, ballot) | :request(ballot) | :vote(_, ballot) => ballot.history.has(command)
  }
}
