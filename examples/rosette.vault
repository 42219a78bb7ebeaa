# Twelve whiskers around six flowers, with no sums. The dares keep up as the legs tire.
figure petal [ walk 60 turn 90 walk -28 run 20 plant climb 60 dare whisker ]
figure heart [ walk 22 turn 90 walk -28 run 20 plant climb 30 dare flower ]
repeat 12 [ petal turn 30 ]
repeat 6 [ heart turn 60 ]
