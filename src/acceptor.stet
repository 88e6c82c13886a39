// An acceptor votes for one growing history in each round that it takes part in.
import ./ballots { Ballot, Round, is_fast }
import ./history { Command, History }
import ./messages { Message }

pub type Acceptor {
  pub readonly id: Size,
  pub readonly promised: Round,  // It never votes in an earlier round than this.
  pub readonly vote: Ballot,
  heard: History,  // The commands that it has received, in that order.
}
  claim @vote.round <= @promised

// Round 0 needs no preparing, since nothing can have been chosen before it.
pub fn Acceptor.new(id: Size) -> Acceptor {
  claim result.id == id and result.vote.round == 0
  claim every command: Command { not result.knows_of(command) }

  Acceptor {
    id,
    promised: 0,
    vote: Ballot { round: 0, history: History.empty() },
    heard: History.empty(),
  }
}

pub spec fn Acceptor.knows_of(self, command: Command) -> Bool {
  @heard.has(command) or @vote.history.has(command)
}

// The acceptor's side of Paxos: all that the cluster's safety needs of one step.
pub spec fn Acceptor.may_step(self, next: Acceptor, message: Message, reply: Message?) -> Bool {
  is_appended =
    is_fast(@vote.round) and @vote.round == next.vote.round and @vote.leads_to(next.vote)
  is_asked_for = message is :request(request)
    and next.vote.is_newer_than(@vote)
    and request.round == next.vote.round
    and if is_fast(request.round) {
      request.leads_to(next.vote) and request.round > @vote.round
    } else {
      request == next.vote
    }

  is_honest = match reply {
    none => true
    some(:vote(id, vote)) => id == @id and vote == next.vote and vote.round >= @promised
    some(:promise(id, round, vote)) =>
      id == @id and vote == @vote and next.vote == @vote and round == next.promised
    some(_) => false
  }

  next.id == @id
    and next.promised >= @promised
    and is_honest
    and (next.vote == @vote or is_appended or is_asked_for)
}

// Returns the message that it sends in reply, if any.
pub fn Acceptor.receive(edit self, message: Message) -> Message? {
  claim (old self).may_step(self, message, result)

  // It never makes a command up.
  claim every command: Command {
    if @knows_of(command) or (result is some(reply) and reply.mentions(command)) {
      (old self).knows_of(command) or message.mentions(command)
    }
  }

  // An acceptor that ignored everything would be safe too, so these say when it has to answer.
  spec was = old self
  claim if message is :propose(command)
      and is_fast(was.promised)
      and was.vote.round == was.promised {
    @vote.history.has(command) and (@vote == was.vote or result == :vote(@id, @vote))
  }

  claim if message is :prepare(round) and round >= was.promised and round > was.vote.round {
    result == :promise(@id, round, @vote)
  }

  claim if message is :request(request) and request.round >= was.promised {
    result == :vote(@id, @vote) and @vote.round == request.round
  }

  // A command isn't left out because it arrived during a recovery.
  claim if message is :request(request) and request.round >= was.promised {
    if is_fast(request.round) {
      request.round == was.vote.round or every command: Command {
        if @heard.has(command) { @vote.history.has(command) }
      }
    } else {
      not request.is_newer_than(@vote)
    }
  }

  claim every command: Command {
    if was.heard.has(command) or message == :propose(command) { @heard.has(command) }
  }

  match message {
    :propose(command) => @on_propose(command)
    :prepare(round) => @on_prepare(round)
    :request(request) => @on_request(request)
    :promise(_, _, _) | :vote(_, _) => none
  }
}

fn Acceptor.on_propose(edit self, command: Command) -> Message? {
  @heard.add(command)
  is_open = is_fast(@promised) and @vote.round == @promised
  if not is_open or @vote.history.has(command) { return none }
  @vote.history.add(command)
  :vote(@id, @vote)
}

// A repeated prepare gets the same promise again, in case the first was lost.
fn Acceptor.on_prepare(edit self, round: Round) -> Message? {
  if round < @promised or round <= @vote.round { return none }
  @promised = round
  :promise(@id, round, @vote)
}

// A repeated request gets the current vote, which is how a lost vote is made good.
fn Acceptor.on_request(edit self, request: Ballot) -> Message? {
  if request.round < @promised { return none }
  @promised = request.round
  if request.round > @vote.round {
    @vote = request
    if is_fast(request.round) { @vote.history = request.history.join(@heard) }
  } else if not is_fast(request.round) and request.history.size() > @vote.history.size() {
    // The coordinator only appends during a recovery round, so the longer history is the later.
    @vote = request
  }

  :vote(@id, @vote)
}
