# One jump, with 1 momentum to spare. Try it with --legs 99.
run 14 plant climb 83
