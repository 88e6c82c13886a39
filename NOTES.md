# Notes

## Open questions about the spec
None.

## Rules that must always hold
1. A learner's history only ever grows: nothing is dropped, reordered or learned twice.
2. Any two learned histories have a common extension.
3. Conflicting commands are learned in the same order everywhere.
4. Swapping commuting commands never counts as a collision.
5. Incompatible histories that the coordinator sees in its current fast round trigger a recovery
   round. Every command is learned in the end, if messages get through and as many acceptors are up
   as a recovery round needs.
6. A diagram shows exactly the order that a history fixes, so equal histories look the same.
7. Whatever the story calls a quorum's common prefix is exactly the greatest common prefix of one
   quorum's votes in one round.
8. Every ⊔ equation in the story is true, and its left side is what the learner then knows.
9. Only proposed commands are learned, and a learner never ignores a newer vote that reaches it.
10. A collision names two conflicting commands, and two acceptors that put them in opposite orders.
11. Every line of working is true of the votes or promises that the node really held at that moment,
    and every ⊓ and ⊔ equation is exact.
12. What C keeps for a round extends every common prefix that any learner learns from an earlier
    round, even afterwards.
13. Deleting the working lines gives exactly the run without `--explain`.
14. Each quorum that teaches a learner something has exactly the size that the story's first line gives
    for its kind of round.
15. Any two recovery quorums share an acceptor, and so do any two fast quorums and a recovery quorum.
    With N acceptors, that's 2 × recovery > N and 2 × fast + recovery > 2 × N. All such sizes up to N
    are allowed, and any others are bad input.
16. Giving the default sizes as options changes nothing in a run.
17. No part of a word is ever dropped as a comment, and no command's name begins or ends with a comma.
18. A run only points to `--retries` if messages can get through, and enough acceptors are up for a
    recovery round, or for a first fast round that it never left.

## Other rules
- There is one coordinator, which never fails. Messages may be delayed, repeated or lost, and
  acceptors may be down.
- A collision that the coordinator sees starts a recovery round, even if a quorum agrees anyway.
- Nothing is sent again once all is learned. So with `--loss`, a run can end with incompatible votes
  that the coordinator never saw, or with a recovery unfinished.
- Each learner's last history is always drawn, and `--steps` draws those on the way too.
- Only `,` counts as a comma, and not `，` or `、`. A line's first name that's unprintable, or begins or
  ends with a comma, is told ahead of an unknown heading or acceptor, or a repeated or unlisted name.
- An accent that's typed in two ways makes two names.
- A name is any printable word with no `#`, and no comma at either end. Case matters. Each command is
  listed once, above the lines that use it, and there may be several `commands:` lines. Commuting isn't
  transitive.
- A line's first `#` is bad input directly after anything but a space, even in `commands:#` or after a
  zero-width space. That's told ahead of any other mistake on the line.
- A line, and any comment on it, ends at LF, CR, CR LF or any other of Unicode's line endings.
  Any kind of space separates names, including a no-break space. A zero-width space doesn't, and a
  name that has only such unseen characters is refused.
- Commands are proposed in the order listed, `--gap` ticks apart. That order doesn't bind the nodes.
- Commands on an `A1:` line are proposed at tick 0, and reach that acceptor at once and without loss.
  One that's down ignores them.
- Even rounds are fast, and odd ones are recovery rounds. By default, a recovery round's quorum is the
  smallest majority, and a fast round's is about three quarters: 3 of 3, 4 of 5 or 6 of 7. Neither
  default depends on the other option or on `--down`, and either size may be the larger.
- In both kinds of round, C waits for a recovery quorum's promises before it asks for a history.
- Bad sizes are refused before the input is read, and only the first fault is told: a size that isn't
  from 1 to `--acceptors`, then too small a `--recovery`, then too small a `--fast` for it. The last two
  messages give the smallest size that would do.
- A run with too few acceptors up for a round isn't refused. If it's stuck there, it gives up.
- While a command is unlearned, it and the coordinator's last request are sent again every
  2 × `--delay` + 1 ticks. If the coordinator's oldest waiting command lacks a fast quorum at three
  such retries in a row, a recovery round starts. That's counted as a timeout, and not a collision.
- Whenever a learner learns something, `--retries` counts afresh. If the retries had stopped while
  that vote was on its way, they start again.
- A recovery round lasts until the larger of the two sizes has voted in it, so for good if too many
  are down.
- A vote that teaches a learner something gets one line. Of the votes that the learner holds from
  that round, it shows each quorum's common prefix that has a new command: whole, spelled in the
  arriving vote's order, and listed as their first new commands stand in that vote.
- That line is `learns AFTER, a quorum's common prefix` if there's one such prefix, and it's all that
  the learner now knows. Otherwise it's `learns AFTER = BEFORE ⊔ P ⊔ Q`, without BEFORE if that's
  empty, and then `joining a quorum's common prefix` or `joining 2 quorums' common prefixes`.
- The counts of nodes, ticks and retries in options go up to 65,535.
- The story's first line and the messages on giving up write numbers in plain digits, as they're typed.
  The last line's counts have commas, as in `1,200 collisions`.
- A diagram's rows are ordered by depth, and then as the commands were listed.

### The working that `--explain` adds
- Its lines are indented by 12 spaces, directly under their story line and ahead of any `--steps`
  diagram. With `--quiet` there are none. Six commands on 1,000 acceptors take seconds.
- A meet line is `[b] = A2 [b x a] ⊓ A4 [a b] in round 0`. It lists acceptors by increasing number,
  each with the vote that the node then held, spelled as accepted. One vote needs no ⊓.
- `learns` gets a meet line for each quorum's common prefix on it, ordered and spelled as there, which
  names exactly that quorum.
- A collision gets the meet line of the two named acceptors' votes, with its left side in the
  first-named one's order. Then comes `no join: A2 has b without x, and A1 has x before b`, in the
  collision's order, with `without` where a vote lacks the second command.
- A timeout gets `votes for a: A1 A2 A3, and it needs 4`, which is the fast quorum. It lists the
  acceptors whose votes in that round, as C holds them, have the command anywhere, or else `none`.
- A round's first `C asks for`, whether recovery or fast, gets these lines. Later ones get nothing.
  - `A1 promised, with [a x b] from round 0`, for each promise that C acted on, by increasing number.
    An acceptor that never accepted anything has `[]` from round 0.
  - `C keeps [a b] = [a] ⊔ [b], all that's common to at least 2 of the 3 from round 0`. Only the
    promised votes from the latest round among them count. C keeps the join of the meets of every
    group of K of those, where K is more than half of them if that round was fast, and otherwise 1.
    The ⊔ equation follows the meet lines' order, and is left out unless there are two or more.
  - For each kept command, the meet of all the counted votes that have it with the same past as it's
    kept with. Each distinct meet gets one line, unless it's a prefix of another of them. They're
    sorted by their lists of acceptor numbers. They and what's kept are spelled in the request's order.
  - `C appends x`, with the rest of the request, unless there's none.
