# Seven members on a jittery network, with two that misbehave in turn.
members ann bo cy di ed flo gus
delay 1 3

# cy accuses a member that isn't its successor, which changes nothing.
fault cy frame gus until 20
# ed commits a result as the tail, but doesn't acknowledge it. The result keeps its number.
fault ed withhold from 40
# cy is down for a while, and catches up afterward.
fault cy crash from 120 until 300

submit 0 washer 1001 spin test pass
submit 40 dryer 2001 heater test fail
submit 120 oven 3001 door test pass
submit 125 dryer 2001 heater test pass
