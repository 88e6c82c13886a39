commands: ann bob interest
commute: ann bob  # The order of two deposits makes no difference.
A1: ann bob       # Acceptor 1 receives Ann's deposit first,
A2: bob ann       # and acceptor 2 receives Bob's.
