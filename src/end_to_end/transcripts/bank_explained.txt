Of 5 acceptors, a fast round needs 4 and a recovery round needs 3.

tick
   0  a client proposes open
   2  a client proposes ann
   2    A4 accepts [open] in round 0
   3    A2 accepts [open] in round 0
   3    A3 accepts [open] in round 0
   3    A1 accepts [ann] in round 0
   4  a client proposes bob
   4    A1 accepts [ann open] in round 0
   4    A5 accepts [open] in round 0
   4    A2 accepts [open ann] in round 0
   5    A4 accepts [open ann] in round 0
   5  C sees a COLLISION (A1 puts ann before open, A4 the reverse), and prepares recovery round 1
            [] = A1 [ann] ⊓ A4 [open] in round 0
            no join: A1 has ann without open, and A4 has open without ann
   6  a client proposes interest
   6    A2 accepts [open ann bob] in round 0
   6    A3 accepts [open bob] in round 0
   7    A3 accepts [open bob ann] in round 0
   7    A5 accepts [open ann] in round 0
   7      L1 learns [open], a quorum's common prefix
            [open] = A2 [open ann] ⊓ A3 [open] ⊓ A4 [open] ⊓ A5 [open] in round 0
   7    A1 accepts [ann open bob] in round 0
   8    A5 accepts [open ann bob] in round 0
   8      L2 learns [open], a quorum's common prefix
            [open] = A2 [open] ⊓ A3 [open] ⊓ A4 [open ann] ⊓ A5 [open] in round 0
  10  C asks for [open bob ann] in recovery round 1
            A3 promised, with [open bob ann] from round 0
            A4 promised, with [open ann] from round 0
            A5 promised, with [open ann bob] from round 0
            C keeps [open bob ann], all that's common to at least 2 of the 3 from round 0
            [open bob ann] = A3 [open bob ann] ⊓ A5 [open ann bob] in round 0
  11  C asks for [open bob ann interest] in recovery round 1
  11      L1 learns [open ann], a quorum's common prefix
            [open ann] = A2 [open ann bob] ⊓ A3 [open bob ann] ⊓ A4 [open ann] ⊓ A5 [open ann] in round 0
  11      L2 learns [open ann], a quorum's common prefix
            [open ann] = A2 [open ann bob] ⊓ A3 [open bob ann] ⊓ A4 [open ann] ⊓ A5 [open ann bob] in round 0
  12    A1 accepts [open bob ann] in round 1
  12    A5 accepts [open bob ann] in round 1
  12    A2 accepts [open bob ann] in round 1
  12    A3 accepts [open bob ann] in round 1
  12    A3 accepts [open bob ann interest] in round 1
  13    A4 accepts [open bob ann] in round 1
  13    A4 accepts [open bob ann interest] in round 1
  13    A5 accepts [open bob ann interest] in round 1
  14      L1 learns [open ann bob], a quorum's common prefix
            [open ann bob] = A1 [open bob ann] ⊓ A2 [open bob ann] ⊓ A3 [open bob ann interest] in round 1
  14      L2 learns [open ann bob], a quorum's common prefix
            [open ann bob] = A1 [open bob ann] ⊓ A3 [open bob ann interest] ⊓ A4 [open bob ann] in round 1
  15    A2 accepts [open bob ann interest] in round 1
  15  C has recovered, and prepares fast round 2
  16    A1 accepts [open bob ann interest] in round 1
  16      L1 learns [open ann bob interest], a quorum's common prefix
            [open ann bob interest] = A3 [open bob ann interest] ⊓ A4 [open bob ann interest] ⊓ A5 [open bob ann interest] in round 1
  16      L2 learns [open ann bob interest], a quorum's common prefix
            [open ann bob interest] = A3 [open bob ann interest] ⊓ A4 [open bob ann interest] ⊓ A5 [open bob ann interest] in round 1
  21  C asks for [open bob ann interest] in fast round 2
            A1 promised, with [open bob ann interest] from round 1
            A3 promised, with [open bob ann interest] from round 1
            A5 promised, with [open bob ann interest] from round 1
            C keeps [open bob ann interest], all that's common to at least 1 of the 3 from round 1
            [open bob ann interest] = A1 [open bob ann interest] ⊓ A3 [open bob ann interest] ⊓ A5 [open bob ann interest] in round 1
  22    A3 accepts [open bob ann interest] in round 2
  23    A2 accepts [open bob ann interest] in round 2
  24    A5 accepts [open bob ann interest] in round 2
  25    A4 accepts [open bob ann interest] in round 2
  26    A1 accepts [open bob ann interest] in round 2

L1 learned [open ann bob interest]

  ●    open
  │
  ├─●  ann       after open
  │ │
  ● │  bob       after open
  │ │
  ●─╯  interest  after ann, bob

L2 learned [open ann bob interest]

  ●    open
  │
  ├─●  ann       after open
  │ │
  ● │  bob       after open
  │ │
  ●─╯  interest  after ann, bob

1 collision, 0 timeouts.
