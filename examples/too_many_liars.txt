# Two liars among four are more than the chain can tolerate, and one result gets two numbers.
members A B C D
fault A renumber until 1
fault B blame
submit 0 washer 1001 pass
