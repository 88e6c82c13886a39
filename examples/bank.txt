# Deposits commute with each other, but not with opening the account or paying interest.
commands: open ann bob interest
commute: ann bob
