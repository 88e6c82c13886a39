# gpaxos: agreement up to reordering

Simulated nodes use Generalized Paxos to agree on a growing history of commands. Two histories are
equal if they differ only by swapping commands that commute, so acceptors can receive those in any
order at no cost. The program tells what each node does, and draws what each learner learned.

    stet build                                       # writes tmp/main
    tmp/main examples/collision.txt --acceptors 3    # a collision, and its recovery
    tmp/main examples/breakfast.txt --steps          # a diagram at each step of learning
    tmp/main examples/bank.txt --loss 30 --down 2    # a bad network
    tmp/main --help

The input is a file or standard input. Two commands conflict unless you say that they commute.

    commands: open ann bob interest
    commute: ann bob              # Each two on the line commute.
    A3: open bob interest ann     # Optional: what acceptor 3 receives first.

A history is drawn as its Hasse diagram. A line runs down to each command that comes directly after.

    ●    open
    │
    ├─●  ann       after open
    │ │
    ● │  bob       after open
    │ │
    ●─╯  interest  after ann, bob

The same options and `--seed` give the same run. The exit code is 0 if every learner learned every
command, 1 if the run gave up, 2 for bad input and 3 if the output couldn't be written.

## How it works
Histories are ordered by "is a prefix of, up to swaps". Any two have a greatest common prefix, their
meet. They have a smallest common extension, their join ⊔, unless they put two conflicting commands
in opposite orders. A command that's missing counts as coming later.

- In a **fast round**, each acceptor appends commands as they arrive, and votes for its history.
- A **learner** takes the meet of each quorum's votes, and joins those to what it has learned. The
  story shows the ones that had something new, as in `L1 learns [a b] = [a] ⊔ [b]`.
- If two votes have no join, that's a collision, and the **coordinator** starts a **recovery round**.
  It asks a majority for their votes, keeps all that may have been chosen, and orders the rest itself.
  Then a new fast round begins.

In src/, history.stet has the order, and acceptor.stet, learner.stet and coordinator.stet have each
node's rules. simulation.stet is the network, and proofs/safety.stet has the argument for agreement.

## What's proved
These hold for any number of nodes and commands, however messages are delayed, reordered, repeated
or lost. They assume that no node lies or forgets.

- A learner's history only ever grows, and has no command twice.
- Any two learners' histories have a common extension, and never put conflicting commands in
  opposite orders.
- Swapping two commuting neighbors gives an equal history, which is compatible with just the same
  others. A collision is only declared if two votes from one round have no common extension.
- In a fast round, the coordinator starts a recovery round as soon as the latest votes that it has
  received from two acceptors are incompatible.
- The meet is the greatest common prefix. The join is the smallest common extension, if there is one.
- Each prefix that a learner reports is the greatest common prefix of a quorum of the votes that it
  holds from one round. What it then knows is exactly the join of those and of what it knew before.

## What's only tested
- That anything is learned at all: every command is, and no other, if most acceptors are up and
  retries get through.
- That the proofs' definition of a prefix, by the order of conflicting pairs, allows no more than
  swaps do. Meets and joins are compared with a model that tries every swap of four commands.
- That the story lists every quorum's prefix that has something new, once and in order, and puts the
  equation into the right words. Its lines are compared with a model that tries every quorum.
- Reading the input, the simulated network, the rest of the story and the diagrams.

Time grows with about the cube of the number of commands: 1,000 take a few seconds with `--quiet`,
and 2,500 about 40.
