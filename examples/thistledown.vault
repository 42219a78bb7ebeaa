# Fast, safe jumps leave only a few thin spokes. These all plant in the same hole.
repeat 5 [ run 20 plant climb 60 walk -28 turn 72 walk -28 ]
