Of 5 acceptors, a fast round needs 3 and a recovery round needs 5.

tick
   0  a client proposes a
   1    A1 accepts [a] in round 0
   1    A2 accepts [a] in round 0
   1    A3 accepts [a] in round 0
   2  a client proposes b
   2      L1 learns [a], a quorum's common prefix
   3    A1 accepts [a b] in round 0
   3    A2 accepts [a b] in round 0
   3    A3 accepts [a b] in round 0
   4      L1 learns [a b], a quorum's common prefix

L1 learned [a b]

  ●  a
  │
  ●  b  after a

0 collisions, 0 timeouts.
