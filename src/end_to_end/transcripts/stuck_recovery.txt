Of 5 acceptors, a fast round needs 4 and a recovery round needs 5.

tick
   0  a client proposes a
   0  a client proposes b
   0    A1 accepts [a] in round 0
   0    A1 accepts [a b] in round 0
   0    A2 accepts [a] in round 0
   0    A2 accepts [a b] in round 0
   0    A3 accepts [a] in round 0
   0    A3 accepts [a b] in round 0
   0    A4 accepts [b] in round 0
   0    A4 accepts [b a] in round 0
   1  C sees a COLLISION (A4 puts b before a, A1 the reverse), and prepares recovery round 1

L1 learned []

1 collision, 0 timeouts.
