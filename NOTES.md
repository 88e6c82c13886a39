# Notes

## Open questions about the spec
- It doesn't say who runs a recovery round, or which nodes may fail. There is one coordinator,
  which never fails. Messages may be delayed, repeated or lost, and acceptors may be down.
- It doesn't say whether a collision matters if a quorum agrees anyway. Any two incompatible
  histories that the coordinator sees in the current fast round start a recovery round.

## Rules that must always hold
1. A learner's history only ever grows: nothing is dropped, reordered or learned twice.
2. Any two learned histories have a common extension.
3. Conflicting commands are learned in the same order everywhere.
4. Swapping commuting commands never counts as a collision.
5. Incompatible histories trigger a recovery round, and every command is learned in the end, if
   most acceptors are up and messages get through.
6. A diagram shows exactly the order that a history fixes, so equal histories look the same.
