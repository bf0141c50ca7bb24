# Front and back, joined by the drive. The mower can be brought to either gate.
lawn 0,0 16,0 16,36 0,36
gate 14,0  # on the drive
gate 0,30  # at the back

bed -1,10 12,10 12,20 -1,20                  # the house
paving 12,-1 17,-1 17,24 -1,24 -1,20 12,20   # the drive and the patio
path 1.2 7,-1 7,10
tree 3,4 0.3
tree 12,30 0.4
