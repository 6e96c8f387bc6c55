# B is dead, and the network drops out for a tick whenever a later result is submitted.
members A B C D E F G
strikes 2
fault B crash
lose 100 from 100 until 101
lose 100 from 200 until 201
lose 100 from 300 until 301
lose 100 from 400 until 401
submit 0 washer 1001 pass
submit 100 dryer 2001 fail
submit 200 oven 3001 pass
submit 300 washer 1002 pass
submit 400 dryer 2002 pass
