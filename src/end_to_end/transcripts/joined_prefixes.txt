Of 4 acceptors, a fast round needs 3 and a recovery round needs 3.

tick
   0  a client proposes a
   2  a client proposes b
   4    A2 accepts [a] in round 0
   4    A3 accepts [a] in round 0
   4    A1 accepts [b] in round 0
   5    A4 accepts [a] in round 0
   5    A4 accepts [a b] in round 0
   6    A3 accepts [a b] in round 0
   7      L1 learns [a b] = [a] ⊔ [b], joining 2 quorums' common prefixes

L1 learned [a b]

  ●  a

  ●  b

0 collisions, 0 timeouts.
