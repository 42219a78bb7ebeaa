# The same jump again and again, on legs that tire. Watch the fans thicken.
repeat 12 [ run 16 plant climb 70 ]
