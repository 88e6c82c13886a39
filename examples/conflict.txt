commands: a b
A1: a b
A2: b a
