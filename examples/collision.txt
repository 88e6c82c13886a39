# A1 and A2 differ only by a swap, which is harmless. A3 pays the interest too early.
commands: open ann bob interest
commute: ann bob

A1: open ann bob interest
A2: open bob ann interest
A3: open bob interest ann
