# NAME: amount is_foreign -> fee
# These leave gaps on purpose: nothing is refused, and no amount is exactly $100.
small:   5000 0 -> 0
typical: 12000 0 -> 60
capped:  900000 0 -> 2500
foreign: 12000 1 -> 360
