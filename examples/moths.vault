# Jump, walk back, and make the same jump on the other side.
turn -90
run 15 plant climb 85
walk -59 flip
run 15 plant climb 85
