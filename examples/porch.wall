# The front of a porch, with a door and a window.
units mm
wall 3620 2480
sliver 60
longest-joint 450

#          x    y  width  height
door     530    0    910    2070
window  2115  940   1020    1130
