Of 1 acceptor, a fast round needs 1 and a recovery round needs 1.

tick
   0  a client proposes 茶
   1    A1 accepts [茶] in round 0
   2  a client proposes lemon
   2      L1 learns [茶], a quorum's common prefix
   3    A1 accepts [茶 lemon] in round 0
   4  a client proposes 砂糖
   4      L1 learns [茶 lemon], a quorum's common prefix
   5    A1 accepts [茶 lemon 砂糖] in round 0
   6      L1 learns [茶 lemon 砂糖], a quorum's common prefix

L1 learned [茶 lemon 砂糖]

  ●    茶
  │
  ├─●  lemon  after 茶
  │
  ●    砂糖   after 茶

0 collisions, 0 timeouts.
