# gpaxos: agreement up to reordering

Simulated nodes use Generalized Paxos to agree on a growing history of commands. Two histories are
equal if they differ only by swapping commands that commute, so acceptors can receive those in any
order at no cost. The program tells what each node does, and draws what each learner learned.

    stet build                                        # writes tmp/main
    tmp/main examples/collision.txt --acceptors 3     # a collision, and its recovery
    tmp/main examples/breakfast.txt --steps           # a diagram at each step of learning
    tmp/main examples/bank.txt --explain              # the working behind each step
    tmp/main examples/bank.txt --loss 30 --down 2     # a bad network
    tmp/main examples/bank.txt --fast 3 --recovery 5  # other quorum sizes
    tmp/main --help

The input is a file or standard input. Two commands conflict unless you say that they commute.

    commands: open ann bob interest
    commute: ann bob              # Each two on the line commute.
    A3: open bob interest ann     # Optional: what acceptor 3 receives first.

A comment begins at a `#` that's first on its line or follows any kind of space, and may hold anything.
A `#` can't be part of a name, so `pay#1` is bad input.

Only spaces separate names. A name that begins or ends with a comma, or is just one, is bad input on any
kind of line, so write `a b` and not `a, b`. A comma inside a name stays, as in `(1,2)`, so `a,b,c` is
one name.

A history is drawn as its Hasse diagram. A line runs down to each command that comes directly after.

    ●    open
    │
    ├─●  ann       after open
    │ │
    ● │  bob       after open
    │ │
    ●─╯  interest  after ann, bob

`--explain` shows the working, so that you can check the story at a blackboard. Under each step of
learning, collision, timeout and round's first request, it gives the votes or promises that the node
held then, which may be older than the latest `accepts` lines. ⊓ is the greatest common prefix. With
`--quiet` it adds nothing.

       1      L1 learns [a b] = [a] ⊔ [b], joining a quorum's common prefix
                [b] = A2 [b x a] ⊓ A3 [a b x] ⊓ A4 [a b] in round 0
       3  C asks for [a b x] in recovery round 1
                A1 promised, with [a x b] from round 0
                A2 promised, with [b x a] from round 0
                A3 promised, with [a b x] from round 0
                C keeps [a b] = [a] ⊔ [b], all that's common to at least 2 of the 3 from round 0
                [a] = A1 [a x b] ⊓ A3 [a b x] in round 0
                [b] = A2 [b x a] ⊓ A3 [a b x] in round 0
                C appends x

`--fast N` and `--recovery N` set the size of each kind of round's quorum, and the story's first line
shows the sizes in use. The recovery size is also how many promises C waits for, in either kind of
round. Either may be the larger. One that's left out has its usual size, whatever the other is: the
smallest majority for a recovery round, and about three quarters for a fast one. Each is from 1 to
`--acceptors`, which counts those that are down too.

Sizes are refused unless their quorums have to overlap, since learners could otherwise disagree:

- Any two recovery quorums must share an acceptor, so 2 × recovery > acceptors.
- Any two fast quorums and a recovery quorum must share one, so 2 × fast + recovery > 2 × acceptors.

So five acceptors allow `--recovery` 3, 4 or 5 with `--fast` 4 or 5, and `--recovery 5` with `--fast 3`.
Every command is learned in the end if messages get through, and as many acceptors are up as a recovery
round needs. With fewer, a run goes as far as it can, and gives up if it's stuck.

A run that gives up says the first of these that fits:

- `a recovery round needs 5, and --down leaves 4`, if fewer acceptors are up than a recovery round needs,
  and either one has been prepared or too few are up for a fast round as well.
- `--loss 100 loses every message`.
- `(see --retries)`.

The same options and `--seed` give the same run. The exit code is 0 if every learner learned every
command, 1 if the run gave up, 2 for bad input and 3 if the output couldn't be written. A closed
pipe ends it with 141.

## How it works
Histories are ordered by "is a prefix of, up to swaps". Any two have a greatest common prefix, their
meet ⊓. They have a smallest common extension, their join ⊔, unless they put two conflicting commands
in opposite orders. A command that's missing counts as coming later.

- In a **fast round**, each acceptor appends commands as they arrive, and votes for its history.
- A **learner** takes the meet of each quorum's votes, and joins those to what it has learned. The
  story shows the ones that had something new, as in `L1 learns [a b] = [a] ⊔ [b]`.
- If two votes have no join, that's a collision, and the **coordinator** starts a **recovery round**.
  It asks a recovery quorum for their votes, keeps all that may have been chosen, and orders the rest
  itself. Once the larger of the two sizes has voted in that round, a new fast round begins.

In src/, history.stet has the order, and acceptor.stet, learner.stet and coordinator.stet have each
node's rules. quorums.stet says which sizes may be used, simulation.stet is the network, and
working.stet finds the meets for `--explain`. proofs/safety.stet has the argument for agreement, and
proofs/swaps.stet ties the proofs' definitions to swaps.

## What's proved
These hold for any number of nodes and commands, and any quorum sizes that are allowed, however
messages are delayed, reordered, repeated or lost. They assume that there's one coordinator (C in the
story), and that no node lies or forgets.

In each round after the first, the coordinator asks the acceptors for **promises** not to vote in earlier
rounds. A promise carries the acceptor's last vote. The coordinator then sends a **request** to vote for a
history.

The quorums that learners learn from are proved large enough for them to agree. That each has exactly the
size that you chose for its kind of round is only tested.

**Names**
- No command's name begins or ends with a comma.

**Histories**
- One history counts as a prefix of another exactly when appending commands and swapping commuting
  neighbors can turn it into the other. Two count as equal exactly when swaps alone can.
- The meet is the greatest common prefix. The join is the smallest common extension, if there is one.
- Swapping two commuting neighbors never changes which histories a history collides with.
- A diagram is drawn from an exact list of the commands directly before each command. One is directly
  before another if no swaps can reverse the two, and no third command has to stay between them.

**Learners**
- A learner's history only ever grows, and has no command twice.
- It only has commands that the user listed, and that a client has proposed.
- Any two learners' histories have a common extension, and never put conflicting commands in
  opposite orders.
- A learner keeps a vote that reaches it, unless it holds the same or a later one from that acceptor.
- If it holds a quorum's votes from one round, it has learned their common prefix.
- Each prefix that a learner reports is the greatest common prefix of a quorum of the votes that it
  holds from one round. What it then knows is exactly the join of those and of what it knew before.

**Rounds**
- A collision is only declared if two votes from one round have no common extension. The two commands
  that it names conflict, and the two acceptors that it names put them in opposite orders in that round.
- In a fast round, the coordinator starts a recovery round as soon as the latest votes that it has
  received in that round from two acceptors are incompatible.
- The only other way for a fast round to end is a timeout. A timeout names a command that lacks a fast
  quorum in the votes that the coordinator holds.
- A recovery round ends exactly when the coordinator holds votes in it from as many acceptors as the
  larger of the two quorum sizes.
- The coordinator sends a round's first request as soon as it holds a recovery quorum's promises.
- An acceptor answers each request with a vote, unless it has moved on to a later round. When asked for
  a promise it gives one, unless it has moved on or has already voted in that round.
- An acceptor that's voting in a fast round votes for each command that it receives. Its first vote in a
  new fast round has every command that it has received from a client.

**Quorum sizes**
- Sizes are allowed exactly when they're at most the number of acceptors, and meet the two inequalities
  above. The nodes are given those sizes unchanged, and one that's left out is the usual one.
- The usual recovery size is the smallest that meets its inequality, and the usual fast size is the
  smallest that goes with it.

**The working that `--explain` shows**
- The votes and promises that are recorded for a step were really sent by those acceptors, and justify
  the step. A request's promises are for its own round, and come from at least a recovery quorum.
- Each meet of those votes is exact, and lists its acceptors by increasing number. For a learned prefix,
  those acceptors are one quorum. For a timeout, the list has just those whose votes have the command.
- C looks only at the promised votes from the latest round among them. If that was a recovery round, it
  keeps their join. If it was fast, it takes the meet of each majority of them, and keeps the join of those.
- What C keeps is exactly the join of the meets that are found to explain it, and the round's first
  request begins with it.
- What C keeps for a round extends every common prefix that any learner learns from an earlier round,
  even afterwards.

## What's only tested
Apart from the rule on commas, the proofs begin once the input has been read. They stop before anything is
put into words or drawn. They say what a node does with a message, and not that one reaches it. If votes
are lost, a run can learn every command and end without noticing a collision.

- That a run ends, and that every command is learned, if a recovery quorum is up and retries get through.
- What a run blames when it gives up, which is tried for all sizes and any number down, on up to seven
  acceptors.
- Just when timeouts happen, and that a recovery orders every waiting command.
- That sizes are only refused if some such quorums would share no acceptor, which is tried for up to eight
  acceptors. Reading the two options, the refusals' messages and the story's first line are tested too.
- The story. On runs of four commands, each line is compared with what a model works out from the
  messages alone, by trying every quorum and every swap.
- The working, which that model checks too: that the right steps get it, that the ballots which are
  recorded are the ones that the node held at that moment, and that its lines are made from the right
  ones. It also checks the wording, spelling and order, and that no kept meet is a prefix of another.
- That deleting the working gives exactly the run without `--explain`.
- A diagram's strokes, its labels and the order of its rows, and that equal histories look the same. A
  reader follows the strokes for every way that five commands can commute, and for random histories of
  up to 16.
- That each learner's diagram, `--steps`, `--quiet`, the counts and the exit code agree with the story.
- Reading the input, including that a comment never takes part of a word, and that a comma inside a name
  is allowed.
- The simulated network's delays, losses and retries.

Indexes and arithmetic are checked at run time where the compiler can't prove them safe, so it isn't
proved that the program never panics.

## How long it takes
Time grows with about the cube of the number of commands, and the square of the number of acceptors. These
rough times are with `--quiet`. The lower one was measured, and the higher allows for a slower or busier
machine.

| Run | If all conflict | If all commute |
|-|-|-|
| 1,000 commands | 3 to 6 s | 6 to 13 s |
| 2,500 commands | 30 to 70 s | 1.5 to 3 minutes |
| Four commands on 3,000 acceptors | 5 to 10 s | 8 to 15 s |
| Four commands on 10,000 acceptors | 1 to 2.5 minutes | 1 to 2.5 minutes |

A run that's stuck takes longer, since it uses all its retries before it gives up. Four conflicting commands
with `--acceptors 3000 --recovery 3000 --down 1` take 15 to 40 s. With 10,000 for both numbers, they take
3.5 to 7 minutes and 800 MB. A lower `--retries` gives up sooner.

The story and `--explain` add little to the times for 1,000 commands, and explaining six commands on 1,000
acceptors takes a second or two. After `stet build`, slow/speed.sh times 1,000 commands.
