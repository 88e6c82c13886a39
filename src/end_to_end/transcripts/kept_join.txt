Of 4 acceptors, a fast round needs 3 and a recovery round needs 3.

tick
   0  a client proposes a
   0  a client proposes b
   0  a client proposes x
   0    A1 accepts [a] in round 0
   0    A1 accepts [a x] in round 0
   0    A1 accepts [a x b] in round 0
   0    A2 accepts [b] in round 0
   0    A2 accepts [b x] in round 0
   0    A2 accepts [b x a] in round 0
   0    A3 accepts [a] in round 0
   0    A3 accepts [a b] in round 0
   0    A3 accepts [a b x] in round 0
   0    A4 accepts [a] in round 0
   0    A4 accepts [a b] in round 0
   0    A4 accepts [a b x] in round 0
   1  C sees a COLLISION (A2 puts b before x, A1 the reverse), and prepares recovery round 1
            [] = A1 [a x b] ⊓ A2 [b] in round 0
            no join: A2 has b without x, and A1 has x before b
   1      L1 learns [a], a quorum's common prefix
            [a] = A1 [a x b] ⊓ A3 [a b x] ⊓ A4 [a] in round 0
   1      L1 learns [a b] = [a] ⊔ [b], joining a quorum's common prefix
            [b] = A2 [b x a] ⊓ A3 [a b x] ⊓ A4 [a b] in round 0
   3  C asks for [a b x] in recovery round 1
            A1 promised, with [a x b] from round 0
            A2 promised, with [b x a] from round 0
            A3 promised, with [a b x] from round 0
            C keeps [a b] = [a] ⊔ [b], all that's common to at least 2 of the 3 from round 0
            [a] = A1 [a x b] ⊓ A3 [a b x] in round 0
            [b] = A2 [b x a] ⊓ A3 [a b x] in round 0
            C appends x
   4    A1 accepts [a b x] in round 1
   4    A2 accepts [a b x] in round 1
   4    A3 accepts [a b x] in round 1
   4    A4 accepts [a b x] in round 1
   5      L1 learns [a b x], a quorum's common prefix
            [a b x] = A1 [a b x] ⊓ A2 [a b x] ⊓ A3 [a b x] in round 1
   5  C has recovered, and prepares fast round 2
   7  C asks for [a b x] in fast round 2
            A1 promised, with [a b x] from round 1
            A2 promised, with [a b x] from round 1
            A3 promised, with [a b x] from round 1
            C keeps [a b x], all that's common to at least 1 of the 3 from round 1
            [a b x] = A1 [a b x] ⊓ A2 [a b x] ⊓ A3 [a b x] in round 1
   8    A1 accepts [a b x] in round 2
   8    A2 accepts [a b x] in round 2
   8    A3 accepts [a b x] in round 2
   8    A4 accepts [a b x] in round 2

L1 learned [a b x]

  ●    a
  │
  │ ●  b
  │ │
  ●─╯  x  after a, b

1 collision, 0 timeouts.
