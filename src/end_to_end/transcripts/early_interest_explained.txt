Of 3 acceptors, a fast round needs 3 and a recovery round needs 2.

tick
   0  a client proposes open
   0  a client proposes ann
   0  a client proposes bob
   0  a client proposes interest
   0    A1 accepts [open] in round 0
   0    A1 accepts [open ann] in round 0
   0    A1 accepts [open ann bob] in round 0
   0    A1 accepts [open ann bob interest] in round 0
   0    A2 accepts [open] in round 0
   0    A2 accepts [open bob] in round 0
   0    A2 accepts [open bob ann] in round 0
   0    A2 accepts [open bob ann interest] in round 0
   0    A3 accepts [open] in round 0
   0    A3 accepts [open bob] in round 0
   0    A3 accepts [open bob interest] in round 0
   0    A3 accepts [open bob interest ann] in round 0
   2      L2 learns [open], a quorum's common prefix
            [open] = A1 [open ann bob interest] ⊓ A2 [open bob ann] ⊓ A3 [open] in round 0
   2      L2 learns [open bob], a quorum's common prefix
            [open bob] = A1 [open ann bob interest] ⊓ A2 [open bob ann interest] ⊓ A3 [open bob] in round 0
   4      L1 learns [open], a quorum's common prefix
            [open] = A1 [open ann bob interest] ⊓ A2 [open] ⊓ A3 [open bob interest ann] in round 0
   4      L1 learns [open bob], a quorum's common prefix
            [open bob] = A1 [open ann bob interest] ⊓ A2 [open bob ann] ⊓ A3 [open bob interest ann] in round 0
   4  C sees a COLLISION (A3 puts interest before ann, A1 the reverse), and prepares recovery round 1
            [open bob] = A1 [open ann bob] ⊓ A3 [open bob interest ann] in round 0
            no join: A3 has interest before ann, and A1 has ann without interest
  11  C asks for [open bob ann interest] in recovery round 1
            A1 promised, with [open ann bob interest] from round 0
            A3 promised, with [open bob interest ann] from round 0
            C keeps [open bob], all that's common to at least 2 of the 2 from round 0
            [open bob] = A1 [open ann bob interest] ⊓ A3 [open bob interest ann] in round 0
            C appends ann interest
  12    A2 accepts [open bob ann interest] in round 1
  15    A3 accepts [open bob ann interest] in round 1
  16    A1 accepts [open bob ann interest] in round 1
  18  C has recovered, and prepares fast round 2
  18      L1 learns [open bob ann interest], a quorum's common prefix
            [open bob ann interest] = A1 [open bob ann interest] ⊓ A2 [open bob ann interest] in round 1
  20      L2 learns [open bob ann interest], a quorum's common prefix
            [open bob ann interest] = A2 [open bob ann interest] ⊓ A3 [open bob ann interest] in round 1
  26  C asks for [open bob ann interest] in fast round 2
            A1 promised, with [open bob ann interest] from round 1
            A2 promised, with [open bob ann interest] from round 1
            C keeps [open bob ann interest], all that's common to at least 1 of the 2 from round 1
            [open bob ann interest] = A1 [open bob ann interest] ⊓ A2 [open bob ann interest] in round 1
  28    A2 accepts [open bob ann interest] in round 2
  29    A1 accepts [open bob ann interest] in round 2
  29    A3 accepts [open bob ann interest] in round 2

L1 learned [open bob ann interest]

  ●    open
  │
  ├─●  ann       after open
  │ │
  ● │  bob       after open
  │ │
  ●─╯  interest  after ann, bob

L2 learned [open bob ann interest]

  ●    open
  │
  ├─●  ann       after open
  │ │
  ● │  bob       after open
  │ │
  ●─╯  interest  after ann, bob

1 collision, 0 timeouts.
