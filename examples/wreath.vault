# Six jumps in a ring, each closer than the last.
repeat 6 [ run 12 plant climb 67 walk -12 turn 60 ]
