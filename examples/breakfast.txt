# Making tea and making toast don't get in each other's way.
commands: wake boil slice brew toast butter pour eat
commute: boil slice
commute: boil toast
commute: boil butter
commute: brew slice
commute: brew toast
commute: brew butter
commute: pour slice
commute: pour toast
commute: pour butter
