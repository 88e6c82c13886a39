# gpaxos: agreement up to reordering

This program lets a mathematics seminar watch several computers agree on a growing history of commands,
by an algorithm called Generalized Paxos. You list the commands and say which of them **commute**, meaning
that their order makes no difference. The program simulates the computers and their network, tells what
each one does, and draws the history that they agree on.

## A first run
Run `stet build`, which writes the program to tmp/main. In this example, a bank takes deposits from Ann
and Bob, and pays interest. The lines that begin with `$` are what you type.

```console
$ cat examples/deposits.txt
commands: ann bob interest
commute: ann bob  # The order of two deposits makes no difference.
A1: ann bob       # Acceptor 1 receives Ann's deposit first,
A2: bob ann       # and acceptor 2 receives Bob's.
$ tmp/main examples/deposits.txt --acceptors 2 --learners 1 --delay 1
Of 2 acceptors, a fast round needs 2 and a recovery round needs 2.

tick
   0  a client proposes ann
   0  a client proposes bob
   0    A1 accepts [ann] in round 0
   0    A1 accepts [ann bob] in round 0
   0    A2 accepts [bob] in round 0
   0    A2 accepts [bob ann] in round 0
   1      L1 learns [bob], a quorum's common prefix
   1      L1 learns [bob ann], a quorum's common prefix
   4  a client proposes interest
   5    A1 accepts [ann bob interest] in round 0
   5    A2 accepts [bob ann interest] in round 0
   6      L1 learns [bob ann interest], a quorum's common prefix

L1 learned [bob ann interest]

  ●    ann
  │
  │ ●  bob
  │ │
  ●─╯  interest  after ann, bob

0 collisions, 0 timeouts.
```

The lines under `tick` are the **story**, and a tick is a step of simulated time. A client proposes each
command. A1 and A2 are **acceptors**, each of which votes for a history by accepting it. L1 is a
**learner**, which learns whatever beginning, or **prefix**, enough acceptors' votes have in common. A group
that's large enough is a **quorum**, and here it takes both acceptors.

A1 and A2 received the deposits in opposite orders. That costs nothing, because two histories are equal if
they differ only by swapping commands that commute.

After the story, each learner's history is drawn as its Hasse diagram. A line runs down from a command to
each one that comes directly after it. So `ann` and `bob` may go in either order, and both come before
`interest`.

## How it works
Two commands **conflict** unless you say that they commute. Histories are ordered by "is a prefix of, up to
swaps". Any two have a greatest common prefix, which is their **meet**, written ⊓. They have a smallest
common extension, which is their **join**, written ⊔, unless they put two conflicting commands in opposite
orders. A command that's missing counts as coming later.

The voting takes place in numbered **rounds**, starting from round 0. One more node, the **coordinator**,
decides when a round ends. The story calls it **C**.

- In a **fast round**, each acceptor appends commands as they arrive, and votes for its history.
- A learner takes the meet of each quorum's votes from one round, and joins those to what it has learned.
  The story shows the ones that had something new, as in `L1 learns [a b] = [a] ⊔ [b]`.
- If two votes have no join, that's a **collision**. If a command waits too long for a quorum, that's a
  **timeout**. Either makes C start a **recovery round**, in which C orders the commands itself.
- Each kind of round has its own size of quorum, which the story's first line gives. Once the larger of the
  two sizes has voted in a recovery round, a new fast round begins.
- C prepares each round after the first by asking the acceptors for **promises** not to vote in earlier
  rounds. A promise carries the acceptor's last vote. In either kind of round, C waits for a recovery
  quorum's promises, **keeps** the part of those votes that may have been learned, and appends the other
  commands. It then sends a **request** to vote for that history, which the story tells as `C asks for`.

## A collision, with its working
`--explain` adds the **working**, so that you can check the story at a blackboard. Under each step of
learning, collision, timeout and round's first request, it gives the votes or promises that the node held
then, which may be older than the latest `accepts` lines. Here two acceptors receive conflicting commands
in opposite orders.

```console
$ cat examples/conflict.txt
commands: a b
A1: a b
A2: b a
$ tmp/main examples/conflict.txt --acceptors 2 --learners 1 --delay 1 --explain
Of 2 acceptors, a fast round needs 2 and a recovery round needs 2.

tick
   0  a client proposes a
   0  a client proposes b
   0    A1 accepts [a] in round 0
   0    A1 accepts [a b] in round 0
   0    A2 accepts [b] in round 0
   0    A2 accepts [b a] in round 0
   1  C sees a COLLISION (A2 puts b before a, A1 the reverse), and prepares recovery round 1
            [] = A1 [a b] ⊓ A2 [b] in round 0
            no join: A2 has b without a, and A1 has a before b
   3  C asks for [a b] in recovery round 1
            A1 promised, with [a b] from round 0
            A2 promised, with [b a] from round 0
            C keeps [], all that's common to at least 2 of the 2 from round 0
            C appends a b
   4    A1 accepts [a b] in round 1
   4    A2 accepts [a b] in round 1
   5      L1 learns [a b], a quorum's common prefix
            [a b] = A1 [a b] ⊓ A2 [a b] in round 1
   5  C has recovered, and prepares fast round 2
   7  C asks for [a b] in fast round 2
            A1 promised, with [a b] from round 1
            A2 promised, with [a b] from round 1
            C keeps [a b], all that's common to at least 1 of the 2 from round 1
            [a b] = A1 [a b] ⊓ A2 [a b] in round 1
   8    A1 accepts [a b] in round 2
   8    A2 accepts [a b] in round 2

L1 learned [a b]

  ●  a
  │
  ●  b  after a

1 collision, 0 timeouts.
```

## Running it
The program reads the file that you name, or else standard input. The same input and options, including
`--seed`, give the same run. `--steps` also draws a learner's history each time that it grows. `--quiet`
leaves out the story, with any working and steps. Here are some more runs to try.

```sh
tmp/main examples/collision.txt --acceptors 3     # a collision, and its recovery
tmp/main examples/breakfast.txt --steps           # a diagram at each step of learning
tmp/main examples/bank.txt --loss 30 --down 2     # 30% of messages are lost, and two acceptors never answer
tmp/main examples/bank.txt --fast 3 --recovery 5  # other quorum sizes
tmp/main --help                                   # all the options
```

The exit code is 0 if every learner learned every command, 1 if the run gave up, 2 for bad input and 3 if
the output couldn't be written. A closed pipe ends the program with 141.

### The input
There are three kinds of line.

- `commands: a b c` lists commands by name.
- `commute: a b` says that each two commands on the line commute.
- `A3: b a` says what acceptor 3 receives first. Such lines are optional.

A comment begins at a `#` that's first on its line or follows any kind of space, and may hold anything.
A `#` can't be part of a name, so `pay#1` is bad input.

Only spaces separate names. A name that begins or ends with a comma, or is just one, is bad input on any
kind of line, so write `a b` and not `a, b`. A comma inside a name stays, as in `(1,2)`, so `a,b,c` is
one name.

### Quorum sizes
`--fast N` and `--recovery N` set the size of each kind of round's quorum, and either may be the larger. One
that's left out has its usual size, whatever the other is. That's the smallest majority for a recovery
round, and about three quarters for a fast one. Each size is from 1 to `--acceptors`. Acceptors that are
down count toward that limit, and toward the usual sizes.

Sizes are refused unless their quorums have to overlap, since learners could otherwise disagree:

- Any two recovery quorums must share an acceptor, so 2 × recovery > acceptors.
- Any two fast quorums and a recovery quorum must share one, so 2 × fast + recovery > 2 × acceptors.

So five acceptors allow `--recovery` 3, 4 or 5 with `--fast` 4 or 5, and `--recovery 5` with `--fast 3`.

### Giving up
While a command is unlearned, messages are sent again from time to time. Every command is learned in the
end if messages get through, and as many acceptors are up as a recovery round needs. With fewer, a run goes
as far as it can. It gives up once `--retries` retries in a row have taught no learner anything, and then
gives the first of these reasons that fits.

- It says `a recovery round needs 5, and --down leaves 4` if fewer acceptors are up than a recovery round
  needs, and either one has been prepared or too few are up for a fast round as well.
- It says `--loss 100 loses every message` if you gave that option.
- Otherwise it says `(see --retries)`.

## What's proved
These hold for any number of nodes and commands, and any quorum sizes that are allowed, however
messages are delayed, reordered, repeated or lost. They assume that there's one coordinator, and that no
node lies or forgets. `stet prove` checks the proofs.

The quorums that learners learn from are proved large enough for them to agree. That each has exactly the
size that you chose for its kind of round is only tested.

**Names**
- No command's name begins or ends with a comma.

**Histories**
- One history counts as a prefix of another exactly when appending commands and swapping commuting
  neighbors can turn it into the other. Two count as equal exactly when swaps alone can.
- The meet is the greatest common prefix. The join is the smallest common extension, if there is one.
- Swapping two commuting neighbors never changes which histories a history collides with.
- A diagram is drawn from an exact list of the commands directly before each command. One is directly
  before another if no swaps can reverse the two, and no third command has to stay between them.

**Learners**
- A learner's history only ever grows, and has no command twice.
- It only has commands that the user listed, and that a client has proposed.
- Any two learners' histories have a common extension, and never put conflicting commands in
  opposite orders.
- A learner keeps a vote that reaches it, unless it holds the same or a later one from that acceptor.
- If it holds a quorum's votes from one round, it has learned their common prefix.
- Each prefix that a learner reports is the greatest common prefix of a quorum of the votes that it
  holds from one round. What it then knows is exactly the join of those and of what it knew before.

**Rounds**
- A collision is only declared if two votes from one round have no common extension. The two commands
  that it names conflict, and the two acceptors that it names put them in opposite orders in that round.
- In a fast round, the coordinator starts a recovery round as soon as the latest votes that it has
  received in that round from two acceptors are incompatible.
- The only other way for a fast round to end is a timeout. A timeout names a command that lacks a fast
  quorum in the votes that the coordinator holds.
- A recovery round ends exactly when the coordinator holds votes in it from as many acceptors as the
  larger of the two quorum sizes.
- The coordinator sends a round's first request as soon as it holds a recovery quorum's promises.
- An acceptor answers each request with a vote, unless it has moved on to a later round. When asked for
  a promise it gives one, unless it has moved on or has already voted in that round.
- An acceptor that's voting in a fast round votes for each command that it receives. Its first vote in a
  new fast round has every command that it has received from a client.

**Quorum sizes**
- Sizes are allowed exactly when they're at most the number of acceptors, and meet the two inequalities
  above. The nodes are given those sizes unchanged, and one that's left out is the usual one.
- The usual recovery size is the smallest that meets its inequality, and the usual fast size is the
  smallest that goes with it.

**The working that `--explain` shows**
- The votes and promises that are recorded for a step were really sent by those acceptors, and justify
  the step. A request's promises are for its own round, and come from at least a recovery quorum.
- Each meet of those votes is exact, and lists its acceptors by increasing number. For a learned prefix,
  those acceptors are one quorum. For a timeout, the list has just those whose votes have the command.
- C looks only at the promised votes from the latest round among them. If that was a recovery round, it
  keeps their join. If it was fast, it takes the meet of each majority of them, and keeps the join of those.
- What C keeps is exactly the join of the meets that are found to explain it, and the round's first
  request begins with it.
- What C keeps for a round extends every common prefix that any learner learns from an earlier round,
  even afterwards.

## What's only tested
Apart from the rule on commas, the proofs begin once the input has been read. They stop before anything is
put into words or drawn. They say what a node does with a message, and not that one reaches it. If votes
are lost, a run can learn every command and end without noticing a collision.

`stet test --scripts` runs the tests, which check the following.

- A run ends, and every command is learned, if a recovery quorum is up and retries get through.
- A run that gives up blames the right thing. That's tried for all sizes and any number down, on up to seven
  acceptors.
- Timeouts happen just when they should, and a recovery orders every waiting command.
- Sizes are only refused if some such quorums would share no acceptor, which is tried for up to eight
  acceptors. Reading the two options, the refusals' messages and the story's first line are tested too.
- The story is true and complete. On runs of four commands, each line is compared with what a model works
  out from the messages alone, by trying every quorum and every swap.
- That model checks the working too: that the right steps get it, that the votes and promises which are
  recorded are the ones that the node held at that moment, and that its lines are made from the right
  ones. It also checks the wording, spelling and order, and that no kept meet is a prefix of another.
- Deleting the working gives exactly the run without `--explain`.
- A diagram has the right strokes, labels and order of rows, and equal histories look the same. A test
  follows the strokes for every way that five commands can commute, and for random histories of up to 16.
- Each learner's diagram, `--steps`, `--quiet`, the counts and the exit code agree with the story.
- The input is read as described. In particular, a comment never takes part of a word, and a comma inside a
  name is allowed.
- The simulated network delays, loses and retries messages as the options say.
- The two whole runs above print what's shown.

Indexes and arithmetic are checked at run time where the compiler can't prove them safe, so it isn't
proved that the program never panics.

## How long it takes
Time grows with about the cube of the number of commands, and the square of the number of acceptors. These
rough times are with `--quiet`. The lower one was measured, and the higher allows for a slower or busier
machine.

| Run | If all conflict | If all commute |
|-|-|-|
| 1,000 commands | 3 to 6 s | 6 to 13 s |
| 2,500 commands | 30 to 70 s | 1.5 to 3 minutes |
| Four commands on 3,000 acceptors | 5 to 10 s | 8 to 15 s |
| Four commands on 10,000 acceptors | 1 to 2.5 minutes | 1 to 2.5 minutes |

A run that's stuck takes longer, since it uses all its retries before it gives up. Four conflicting commands
with `--acceptors 3000 --recovery 3000 --down 1` take 15 to 40 s. With 10,000 for both numbers, they take
3.5 to 7 minutes and 800 MB. A lower `--retries` gives up sooner.

The story and `--explain` add little to the times for 1,000 commands, and explaining six commands on 1,000
acceptors takes a second or two. After `stet build`, slow/speed.sh times 1,000 commands.

## Finding your way in src/
- history.stet has the order on histories, and ballots.stet has rounds and what votes have in common.
- acceptor.stet, learner.stet and coordinator.stet have each node's rules. cluster.stet puts the nodes
  together, and states what holds of them all.
- simulation.stet is the network, quorums.stet says which sizes may be used, and giving_up.stet says why a
  run gave up.
- problem.stet reads the input. report.stet puts a run into words, with diagram.stet for the diagrams and
  working.stet for the meets that `--explain` shows.
- proofs/safety.stet has the argument for agreement, and proofs/swaps.stet ties the proofs' definitions to
  swaps.
- A module's tests are beside it, and the slow models are in model.tests and narrator.tests. The tests of the
  whole command are in end_to_end/, with a file for each subject and the long outputs in transcripts/.
