// An acceptor votes for one growing history in each round that it takes part in.
import ./ballots { Ballot, Round, is_fast }
import ./history { Command, History }
import ./messages { Message }

pub type Acceptor {
  pub readonly id: Size,
  pub readonly promised: Round,  // It never votes in an earlier round than this.
  pub readonly vote: Ballot,
  heard: History,  // The commands that it has received, in that order.
}

// Round 0 needs no preparing, since nothing can have been chosen before it.
pub fn Acceptor.new(id: Size) -> Acceptor {
  Acceptor {
    id,
    promised: 0,
    vote: Ballot { round: 0, history: History.empty() },
    heard: History.empty(),
  }
}

// Returns the message that it sends in reply, if any.
pub fn Acceptor.receive(edit self, message: Message) -> Message? {
  match message {
    :propose(command) => @on_propose(command)
    :prepare(round) => @on_prepare(round)
    :accept(ballot) => @on_accept(ballot)
    :promise(_, _, _) | :vote(_, _) => none
  }
}

fn Acceptor.on_propose(edit self, command: Command) -> Message? {
  @heard.add(command)
  is_open = is_fast(@promised) and @vote.round == @promised
  if not is_open or @vote.history.has(command) { return none }
  @vote.history.add(command)
  :vote(@id, @vote)
}

// A repeated request gets the same promise again, in case the first was lost.
fn Acceptor.on_prepare(edit self, round: Round) -> Message? {
  if round < @promised or round <= @vote.round { return none }
  @promised = round
  :promise(@id, round, @vote)
}

// A repeated request gets the current vote, which is how a lost vote is made good.
fn Acceptor.on_accept(edit self, ballot: Ballot) -> Message? {
  if ballot.round < @promised { return none }
  @promised = ballot.round
  if ballot.round > @vote.round {
    @vote = ballot
    if is_fast(ballot.round) { @vote.history = ballot.history.join(@heard) }
  } else if not is_fast(ballot.round) and ballot.history.size() > @vote.history.size() {
    // The coordinator only appends during a recovery round, so the longer history is the later.
    @vote = ballot
  }

  :vote(@id, @vote)
}
