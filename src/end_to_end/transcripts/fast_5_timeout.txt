Of 5 acceptors, a fast round needs 5 and a recovery round needs 3.

tick
   0  a client proposes a
   1    A1 accepts [a] in round 0
   1    A2 accepts [a] in round 0
   1    A3 accepts [a] in round 0
   1    A4 accepts [a] in round 0
   9  C has waited too long for a, and prepares recovery round 1
            votes for a: A1 A2 A3 A4, and it needs 5
  11  C asks for [a] in recovery round 1
            A1 promised, with [a] from round 0
            A2 promised, with [a] from round 0
            A3 promised, with [a] from round 0
            C keeps [a], all that's common to at least 2 of the 3 from round 0
            [a] = A1 [a] ⊓ A2 [a] ⊓ A3 [a] in round 0
  12    A1 accepts [a] in round 1
  12    A2 accepts [a] in round 1
  12    A3 accepts [a] in round 1
  12    A4 accepts [a] in round 1
  13      L1 learns [a], a quorum's common prefix
            [a] = A1 [a] ⊓ A2 [a] ⊓ A3 [a] in round 1

L1 learned [a]

  ●  a

0 collisions, 1 timeout.
