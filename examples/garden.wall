units mm
wall 900 440        # width and height
sliver 50           # a cut that leaves less stone than this makes a sliver
longest-joint 200   # a longer vertical joint is reported
door 400 0 200 200  # x, y, width and height; a `window` is written the same way
