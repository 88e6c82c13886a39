Of 3 acceptors, a fast round needs 3 and a recovery round needs 2.

tick
   0  a client proposes a
   2  a client proposes b
   4    A3 accepts [b] in round 0
   7    A1 accepts [a] in round 0
  11    A1 accepts [a b] in round 0
  15  C has waited too long for a, and prepares recovery round 1
            votes for a: none, and it needs 3
  22  C asks for [a b] in recovery round 1
            A2 promised, with [] from round 0
            A3 promised, with [b] from round 0
            C keeps [], all that's common to at least 2 of the 2 from round 0
            C appends a b
  23    A3 accepts [a b] in round 1
  26    A1 accepts [a b] in round 1
  28      L1 learns [a b], a quorum's common prefix
            [a b] = A1 [a b] ⊓ A3 [a b] in round 1

L1 learned [a b]

  ●  a
  │
  ●  b  after a

0 collisions, 1 timeout.
