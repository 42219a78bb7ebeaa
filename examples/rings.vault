# A rosette of three rings. Without its rests, the vaulter would fall in the second.
figure outer [ walk 110 turn 90 walk -28 run 20 plant climb 60 dare whisker ]
figure petal [ walk 64 turn 90 walk -28 run 20 plant climb 50 dare crown ]
figure heart [ walk 24 turn 90 walk -28 run 20 plant climb 30 dare flower ]
repeat 24 [ outer turn 15 ]
rest 46
repeat 18 [ petal turn 20 ]
rest 20
repeat 8 [ heart turn 45 ]
