# Notes

## Open questions about the spec
- Does a collision matter if a quorum agrees anyway? Any two incompatible histories that the
  coordinator sees in the current fast round start a recovery round. But nothing is sent again once
  all is learned, so with `--loss`, a run can end with incompatible votes that it never saw, or with
  a recovery unfinished. `commands: a b` with `--acceptors 4 --learners 1 --loss 30 --gap 7 --seed 137`
  shows votes for [a b] and [b], and "0 collisions". The alternative is to retry until the acceptors
  agree too, which would lengthen the story and change nothing that's learned.
- It doesn't say who runs a recovery round, or which nodes may fail. There is one coordinator,
  which never fails. Messages may be delayed, repeated or lost, and acceptors may be down.
- "Each learned history" may mean each learner's last, or every one on the way. The last ones are
  always drawn, and `--steps` draws the others too.
- It gives no format for the input. Commas don't separate names, so `commands: a, b` lists `a,` and
  `b`, and an accent that's typed in two ways makes two names. Should either be read more loosely?

## Rules that must always hold
1. A learner's history only ever grows: nothing is dropped, reordered or learned twice.
2. Any two learned histories have a common extension.
3. Conflicting commands are learned in the same order everywhere.
4. Swapping commuting commands never counts as a collision.
5. Incompatible histories trigger a recovery round, and every command is learned in the end, if
   most acceptors are up and messages get through (see the first question).
6. A diagram shows exactly the order that a history fixes, so equal histories look the same.
7. Whatever the story calls a quorum's common prefix is exactly the greatest common prefix of one
   quorum's votes in one round.
8. Every ⊔ equation in the story is true, and its left side is what the learner then knows.
9. Only proposed commands are learned, and a learner never ignores a newer vote that reaches it.
10. A collision names two conflicting commands, and two acceptors that put them in opposite orders.

## Other rules
- A name is any printable word without `#`, and case matters. Each command is listed once, above the
  lines that use it, and there may be several `commands:` lines. Commuting isn't transitive.
- A line, and any comment on it, ends at LF, CR, CR LF or any other of Unicode's line endings.
  Any kind of space separates names, including a no-break space. A zero-width space doesn't, and a
  name that has only such unseen characters is refused.
- Commands are proposed in the order listed, `--gap` ticks apart. That order doesn't bind the nodes.
- Commands on an `A1:` line are proposed at tick 0, and reach that acceptor at once and without loss.
  One that's down ignores them.
- Even rounds are fast, and odd ones are recovery rounds. A recovery round's quorum is a majority,
  and a fast round's is about three quarters: 3 of 3, 4 of 5 or 6 of 7.
- While a command is unlearned, it and the coordinator's last request are sent again every
  2 × `--delay` + 1 ticks. If the coordinator's oldest waiting command lacks a fast quorum at three
  such retries in a row, a recovery round starts. That's counted as a timeout, and not a collision.
- Whenever a learner learns something, `--retries` counts afresh. If the retries had stopped while
  that vote was on its way, they start again.
- A recovery round lasts until a fast quorum has voted in it, so for good if too many are down.
- A vote that teaches a learner something gets one line. Of the votes that the learner holds from
  that round, it shows each quorum's common prefix that has a new command: whole, spelled in the
  arriving vote's order, and listed as their first new commands stand in that vote.
- That line is `learns AFTER, a quorum's common prefix` if there's one such prefix, and it's all that
  the learner now knows. Otherwise it's `learns AFTER = BEFORE ⊔ P ⊔ Q`, without BEFORE if that's
  empty, and then `joining a quorum's common prefix` or `joining 2 quorums' common prefixes`.
- The counts of nodes, ticks and retries in options go up to 65,535.
- A diagram's rows are ordered by depth, and then as the commands were listed.
