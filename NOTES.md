# Notes

## Rules that must always hold
1. A learner's history only ever grows: nothing is dropped, reordered or learned twice. Only proposed
   commands are learned, and a learner never ignores a newer vote that reaches it.
2. Any two learned histories have a common extension, so conflicting commands are learned in the same
   order everywhere.
3. Swapping commuting commands never counts as a collision. A collision names two conflicting commands,
   and two acceptors that put them in opposite orders.
4. Incompatible histories that the coordinator sees in its current fast round trigger a recovery round,
   even if a quorum agrees anyway.
5. Every command is learned in the end, if messages get through and as many acceptors are up as a
   recovery round needs.
6. A diagram shows exactly the order that a history fixes, so equal histories look the same.
7. Whatever the story calls a quorum's common prefix is exactly the greatest common prefix of one quorum's
   votes in one round. That quorum has exactly the size that the story's first line gives for its kind of
   round.
8. Every ⊓ and ⊔ equation is exact, and the left side of one that follows `learns` is what the learner
   then knows. Every line of working is true of the votes or promises that the node really held at that
   moment.
9. What C keeps for a round extends every common prefix that any learner learns from an earlier round,
   even afterwards.
10. Deleting the working lines gives exactly the run without `--explain`.
11. Any two recovery quorums share an acceptor, and so do any two fast quorums and a recovery quorum.
    With N acceptors, that's 2 × recovery > N and 2 × fast + recovery > 2 × N. All such sizes up to N
    are allowed, and any others are bad input. A run is the same whether its sizes are given or are the
    defaults.
12. No part of a word is ever dropped as a comment, and no command's name begins or ends with a comma.
13. A run only points to `--retries` if messages can get through, and enough acceptors are up for a
    recovery round, or for a first fast round that it never left.

## Other rules

### Input and options
- A line, and any comment on it, ends at LF, CR, CR LF or any other of Unicode's line endings.
- A name is any printable word that README.md's rules on `#` and commas allow. Any kind of space separates
  names, including a no-break space. A zero-width space isn't a space, so a `#` after one is bad input, as
  is `commands:#`, and so is a name that has only such unseen characters. Only `,` counts as a comma, and
  not `，` or `、`. Case matters, and an accent that's typed in two ways makes two names.
- Each command is listed once, above the lines that use it, and there may be several `commands:` lines.
  Commuting isn't transitive.
- Of a line's mistakes, a bad `#` is told first. Next is its first name that's unprintable, or begins or
  ends with a comma, ahead of an unknown heading or acceptor, or a repeated or unlisted name.
- Bad sizes are refused before the input is read, and only the first fault is told: a size that isn't
  from 1 to `--acceptors`, then too small a `--recovery`, then too small a `--fast` for it. The last two
  messages give the smallest size that would do.
- The counts of nodes, ticks and retries in options go up to 65,535.

### The network and the rounds
- The coordinator never fails.
- Commands are proposed in the order listed, `--gap` ticks apart. That order doesn't bind the nodes.
- Commands on an `A1:` line are proposed at tick 0, and reach that acceptor at once and without loss.
  One that's down ignores them.
- Even rounds are fast, and odd ones are recovery rounds. A fast quorum is by default 3 of 3, 4 of 5 or
  6 of 7.
- While a command is unlearned, it and the coordinator's last message are sent again every
  2 × `--delay` + 1 ticks. If the coordinator's oldest waiting command lacks a fast quorum at three
  such retries in a row, a recovery round starts. That's counted as a timeout, and not a collision.
- Whenever a learner learns something, `--retries` counts afresh. If the retries had stopped while
  that vote was on its way, they start again.
- A run can end with a recovery unfinished, since nothing is sent again once all is learned, and a recovery
  round lasts for good if too many acceptors are down.

### The story and the diagrams
- A vote that teaches a learner something gets one line. Of the votes that the learner holds from
  that round, it shows each quorum's common prefix that has a new command: whole, spelled in the
  arriving vote's order, and listed as their first new commands stand in that vote. The line is
  `learns AFTER, a quorum's common prefix` if there's one such prefix, and it's all that the learner now
  knows. Otherwise it's `learns AFTER = BEFORE ⊔ P ⊔ Q`, without BEFORE if that's empty, and then
  `joining a quorum's common prefix` or `joining 2 quorums' common prefixes`.
- The story's first line and the messages on giving up write numbers in plain digits, as they're typed.
  The last line's counts have commas, as in `1,200 collisions`.
- A diagram's rows are ordered by depth, and then as the commands were listed.

### The working that `--explain` adds
- Its lines are indented by 12 spaces, directly under their story line and ahead of any `--steps`
  diagram.
- A meet line is `[b] = A2 [b x a] ⊓ A4 [a b] in round 0`. It lists acceptors by increasing number,
  each with the vote that the node then held, spelled as accepted. One vote needs no ⊓.
- `learns` gets a meet line for each quorum's common prefix on it, ordered and spelled as there, which
  names exactly that quorum.
- A collision gets the meet line of the two named acceptors' votes, with its left side in the
  first-named one's order. Then comes `no join: A2 has b without x, and A1 has x before b`, in the
  collision's order, with `without` where a vote lacks the second command.
- A timeout gets `votes for a: A1 A2 A3, and it needs 4`, which is the fast quorum. It lists the
  acceptors whose votes in that round, as C holds them, have the command anywhere, or else `none`.
- A round's first `C asks for`, whether recovery or fast, gets these lines. Later ones get nothing.
  - `A1 promised, with [a x b] from round 0`, for each promise that C acted on, by increasing number.
    An acceptor that never accepted anything has `[]` from round 0.
  - `C keeps [a b] = [a] ⊔ [b], all that's common to at least 2 of the 3 from round 0`. It counts the
    promised votes from the latest round among them. "At least" is more than half of them if that round
    was fast, and otherwise 1. The ⊔ equation follows the meet lines' order, and is left out unless there
    are two or more.
  - For each kept command, the meet of all the counted votes that have it with the same past as it's
    kept with. Each distinct meet gets one line, unless it's a prefix of another of them. They're
    sorted by their lists of acceptor numbers. They and what's kept are spelled in the request's order.
  - `C appends x`, with the rest of the request, unless there's none.
