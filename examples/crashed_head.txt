# The head crashes for good after the first result, and the others vote it out.
members A B C D
patience 20
fault A crash from 10
submit 0 washer 1001 pass
submit 30 dryer 2001 fail
submit 30 oven 3001 pass
