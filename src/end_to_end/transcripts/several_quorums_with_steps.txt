Of 4 acceptors, a fast round needs 3 and a recovery round needs 3.

tick
   0  a client proposes a
   1    A1 accepts [a] in round 0
   1    A4 accepts [a] in round 0
   2  a client proposes b
   2    A2 accepts [a] in round 0
   4  a client proposes c
   4    A2 accepts [a b] in round 0
   5    A4 accepts [a b] in round 0
   5    A1 accepts [a c] in round 0
   6    A1 accepts [a c b] in round 0
   6    A3 accepts [c] in round 0
   7    A4 accepts [a b c] in round 0
   8    A2 accepts [a b c] in round 0
  11      L1 learns [a b c] = [a b] ⊔ [c], joining 2 quorums' common prefixes

            ●  a

            ●  b

            ●  c

  14    A3 accepts [c b] in round 0

L1 learned [a b c]

  ●  a

  ●  b

  ●  c

0 collisions, 0 timeouts.
