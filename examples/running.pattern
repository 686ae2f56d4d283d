units mm             # any word, but the same as the wall's
panel 300 150        # width and height
shift right 150      # optional: moves each row of panels; `shift up` moves each column
mortar 10            # the widest joint
piece 0 0 190 140    # x, y, width and height
piece 200 0 100 140  # these two meet across the panel's edge, so they're one stone, 290 long
