# Random ashlar in three heights, with 10 mm joints.
units mm
panel 1200 450
shift right 500
mortar 10

#        x    y  width  height
piece    0    0    190     140
piece  200    0    290      65
piece  500    0    490      65
piece 1000    0    200     140
piece  200   75    390      65
piece  600   75    390      65
piece    0  150    390      65
piece  400  150    390     215
piece  800  150    390      65
piece    0  225     90     140
piece  100  225    290     140
piece  800  225    400     140
piece    0  375    290      75
piece  300  375    390      75
piece  700  375    290      75
piece 1000  375    200      75
