# B blames its neighbor, and drops results as well.
members A B C D
fault B blame
fault B drop
submit 0 washer 1001 pass
submit 0 dryer 2001 fail
