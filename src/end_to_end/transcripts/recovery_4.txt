Of 5 acceptors, a fast round needs 4 and a recovery round needs 4.

tick
   0  a client proposes a
   0  a client proposes b
   0    A1 accepts [a] in round 0
   0    A1 accepts [a b] in round 0
   0    A2 accepts [a] in round 0
   0    A2 accepts [a b] in round 0
   0    A3 accepts [a] in round 0
   0    A3 accepts [a b] in round 0
   0    A4 accepts [b] in round 0
   0    A4 accepts [b a] in round 0
   0    A5 accepts [b] in round 0
   0    A5 accepts [b a] in round 0
   1  C sees a COLLISION (A4 puts b before a, A1 the reverse), and prepares recovery round 1
            [] = A1 [a b] ⊓ A4 [b] in round 0
            no join: A4 has b without a, and A1 has a before b
   3  C asks for [a b] in recovery round 1
            A1 promised, with [a b] from round 0
            A2 promised, with [a b] from round 0
            A3 promised, with [a b] from round 0
            A4 promised, with [b a] from round 0
            C keeps [a b], all that's common to at least 3 of the 4 from round 0
            [a b] = A1 [a b] ⊓ A2 [a b] ⊓ A3 [a b] in round 0
   4    A1 accepts [a b] in round 1
   4    A2 accepts [a b] in round 1
   4    A3 accepts [a b] in round 1
   4    A4 accepts [a b] in round 1
   4    A5 accepts [a b] in round 1
   5      L1 learns [a b], a quorum's common prefix
            [a b] = A1 [a b] ⊓ A2 [a b] ⊓ A3 [a b] ⊓ A4 [a b] in round 1
   5  C has recovered, and prepares fast round 2
   7  C asks for [a b] in fast round 2
            A1 promised, with [a b] from round 1
            A2 promised, with [a b] from round 1
            A3 promised, with [a b] from round 1
            A4 promised, with [a b] from round 1
            C keeps [a b], all that's common to at least 1 of the 4 from round 1
            [a b] = A1 [a b] ⊓ A2 [a b] ⊓ A3 [a b] ⊓ A4 [a b] in round 1
   8    A1 accepts [a b] in round 2
   8    A2 accepts [a b] in round 2
   8    A3 accepts [a b] in round 2
   8    A4 accepts [a b] in round 2
   8    A5 accepts [a b] in round 2

L1 learned [a b]

  ●  a
  │
  ●  b  after a

1 collision, 0 timeouts.
