# A cottage garden, in meters. x runs east and y runs north.
lawn 0,0 13,0 13,3.5 19,3.5 21,9 16,14 3,14 0,10
gate 0,2

bed curve 4,5 6.2,4.2 8.6,5.2 8.8,7.4 7.2,7.6 6,6.6 4.2,6.9  # the kidney bed
bed circle 15.5,8 1.3                                        # roses
bed 6,14 7,12.4 12,12.4 13,14                                # the back border
bed circle 11.6,1.4 1.1                                      # herbs, too near the corner

tree 3.4,10.6 0.6
tree 11.2,9.2 0.45
tree 19.8,8.8 0.55  # too near the fence for the mower to pass
