Of 3 acceptors, a fast round needs 3 and a recovery round needs 2.

tick
   0  a client proposes a
   2  a client proposes b
   6    A1 accepts [a] in round 0
   7    A3 accepts [a] in round 0
  11    A3 accepts [a b] in round 0
  12    A2 accepts [b] in round 0
  13  C sees a COLLISION (A2 puts b before a, A1 the reverse), and prepares recovery round 1
            [] = A1 [a] ⊓ A2 [b] in round 0
            no join: A2 has b without a, and A1 has a without b
  39  C asks for [a b] in recovery round 1
            A1 promised, with [a] from round 0
            A2 promised, with [b] from round 0
            C keeps [], all that's common to at least 2 of the 2 from round 0
            C appends a b
  40    A3 accepts [a b] in round 1
  41    A1 accepts [a b] in round 1
  41    A2 accepts [a b] in round 1
  43  C has recovered, and prepares fast round 2
  78  C asks for [a b] in fast round 2
            A2 promised, with [a b] from round 1
            A3 promised, with [a b] from round 1
            C keeps [a b], all that's common to at least 1 of the 2 from round 1
            [a b] = A2 [a b] ⊓ A3 [a b] in round 1
  80    A2 accepts [a b] in round 2
  90  C has waited too long for a, and prepares recovery round 3
            votes for a: A2, and it needs 3
  97  C asks for [a b] in recovery round 3
            A1 promised, with [a b] from round 1
            A2 promised, with [a b] from round 2
            C keeps [a b], all that's common to at least 1 of the 1 from round 2
            [a b] = A2 [a b] in round 2
  99    A2 accepts [a b] in round 3
 101    A1 accepts [a b] in round 3
 101    A3 accepts [a b] in round 3
 102      L1 learns [a b], a quorum's common prefix
            [a b] = A2 [a b] ⊓ A3 [a b] in round 3

L1 learned [a b]

  ●  a
  │
  ●  b  after a

1 collision, 1 timeout.
