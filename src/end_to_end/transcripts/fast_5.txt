Of 5 acceptors, a fast round needs 5 and a recovery round needs 3.

tick
   0  a client proposes a
   0  a client proposes b
   0    A1 accepts [b] in round 0
   0    A1 accepts [b a] in round 0
   0    A2 accepts [a] in round 0
   0    A2 accepts [a b] in round 0
   0    A3 accepts [a] in round 0
   0    A3 accepts [a b] in round 0
   0    A4 accepts [a] in round 0
   0    A4 accepts [a b] in round 0
   0    A5 accepts [a] in round 0
   0    A5 accepts [a b] in round 0
   1      L1 learns [a], a quorum's common prefix
            [a] = A1 [b a] ⊓ A2 [a b] ⊓ A3 [a b] ⊓ A4 [a b] ⊓ A5 [a] in round 0
   1      L1 learns [a b], a quorum's common prefix
            [a b] = A1 [b a] ⊓ A2 [a b] ⊓ A3 [a b] ⊓ A4 [a b] ⊓ A5 [a b] in round 0

L1 learned [a b]

  ●  a

  ●  b

0 collisions, 0 timeouts.
