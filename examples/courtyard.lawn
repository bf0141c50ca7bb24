# A house with a drive and a yard, in meters. The outline goes around grass and paving together.
lawn 0,0 26,0 26,18 0,18
gate 21,0

bed 8,5 17,5 17,11 8,11  # the house
paving 18.5,0 23.5,0 23.5,6 26,6 26,13 17,13 17,6 18.5,4.5  # the drive and the yard
paving curve 8,10.5 8.5,14 12,15 15,13.8 17.5,12.5 16,10   # the patio
path 1.2 12.5,5 12.5,3 15,2 19,2                           # to the front door
path 0.8 9,13 5,14 2.5,16                                  # to the bench

paving circle 6.9,8 0.25  # stepping stones
paving circle 6.1,7.7 0.25
paving circle 5.3,7.2 0.25

bed circle 3.5,6 1.3
bed curve 19,18 20,16.2 24,16 26,15.5 26,18
tree 22.5,9.5 0.5  # in the yard
tree 4,11 0.4
