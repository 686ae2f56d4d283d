Pattern  1200 x 450 mm, 10 stones drawn as 16 pieces
Wall     3620 x 2480 mm, 2 openings
Offset   960, 245 (leaves the fewest slivers)
Stones   152: 61 whole and 91 cut, with 3 slivers

Cutting list (mm)
Count  Width  Height  Cut from   Notes
   11    390     215  whole
    9    490     140  whole
   13    290     140  whole
   28    390      65  whole
    1    390     215  390 x 215  notch 100 x 140 at 0, 0
    1    390     215  390 x 215  notch 295 x 80 at 0, 135
    1    380     215  390 x 215
    1    330     215  390 x 215
    1    290     215  390 x 215
    1    280     215  390 x 215
    1    230     215  390 x 215
    1    190     215  390 x 215
    1    180     215  390 x 215
    1    130     215  390 x 215
    2     90     215  390 x 215
    1     80     215  390 x 215
    1     75     215  390 x 215
    1     30     215  390 x 215  SLIVER
    1    490     140  490 x 140  notch 415 x 80 at 75, 60
    1    430     140  490 x 140
    1    395     140  490 x 140
    2    390     140  490 x 140
    2    380     140  490 x 140
    1    330     140  490 x 140
    1    290     140  490 x 140
    1    280     140  290 x 140
    1    275     140  490 x 140
    1    275     140  290 x 140
    1    230     140  290 x 140
    1    195     140  290 x 140
    2    190     140  490 x 140
    1    190     140  290 x 140
    1    180     140  490 x 140
    1    175     140  290 x 140
    2    130     140  490 x 140
    1     95     140  490 x 140
    1     95     140  290 x 140
    1     90     140  490 x 140
    1     90     140  290 x 140
    1     80     140  490 x 140
    1     80     140  290 x 140
    1     75     140  490 x 140
    1     30     140  290 x 140  SLIVER
    1    490     120  490 x 140
    2    390     120  390 x 215
    1    330     120  490 x 140
    2    290     120  290 x 140
    1    190     120  290 x 140
    1    180     120  490 x 140
    1     90     120  490 x 140
    3    490     100  490 x 140
    3    390     100  390 x 215
    2    290     100  290 x 140
    1    180     100  290 x 140
    1    130     100  290 x 140
    1    390      75  390 x 215
    1    380      65  390 x 65
    1    375      65  390 x 65
    2    330      65  390 x 65
    1    295      65  390 x 65
    3    290      65  390 x 65
    2    280      65  390 x 65
    1    275      65  390 x 65
    1    230      65  390 x 65
    1    195      65  390 x 65
    3    190      65  390 x 65
    1    180      65  390 x 65
    1    175      65  390 x 65
    2    130      65  390 x 65
    1     95      65  390 x 65
    2     90      65  390 x 65
    2     80      65  390 x 65
    1     30      65  390 x 65   SLIVER
    1    290      60  290 x 140

Area (square mm)
Stone     5375175
Mortar     566125
Openings  3036300
Wall      8977600

Vertical joints longer than 450 mm: none

Places where four corners meet: none

Order (mm, kerf 5, spare 5%)
Width  Height  Whole  To cut  Spare  Total
  390     215     11       9      1     21
  490     140      9      23      2     34
  290     140     13      10      2     25
  390      65     28      16      3     47

Stone ordered (square mm)
Laid     5375175
Waste     546225
Spare     378300
Ordered  6299700

Sawing plan (mm)
Stone  Size       Piece      On the wall  Notes
    1  390 x 215  390 x 215  2840, 805    notch 295 x 80 at 0, 135
    2  390 x 215  390 x 215  1340, 1930   notch 100 x 140 at 0, 0
    3  390 x 215  380 x 215  3240, 1480
    4  390 x 215  330 x 215  0, 355
    4  390 x 215  30 x 215   0, 1480      SLIVER
    5  390 x 215  290 x 215  240, 1705
    5  390 x 215  90 x 215   1440, 355
    6  390 x 215  280 x 215  3340, 1255
    6  390 x 215  90 x 215   440, 805
    7  390 x 215  230 x 215  0, 580
    7  390 x 215  130 x 215  0, 1255
    8  390 x 215  190 x 215  340, 1030
    8  390 x 215  180 x 215  3440, 580
    9  390 x 215  80 x 215   3540, 355
    9  390 x 215  75 x 215   2040, 1480
    9  390 x 215  195 x 140  3135, 1330
   10  490 x 140  490 x 140  2040, 880    notch 415 x 80 at 75, 60
   11  490 x 140  430 x 140  0, 2230
   11  490 x 140  30 x 140   0, 130       SLIVER
   12  490 x 140  395 x 140  3135, 1780
   12  490 x 140  90 x 140   1440, 1030
   13  490 x 140  390 x 140  140, 1330
   13  490 x 140  95 x 140   3135, 1480
   14  490 x 140  390 x 140  1440, 1330
   14  490 x 140  95 x 140   3135, 1930
   15  490 x 140  380 x 140  3240, 880
   15  490 x 140  90 x 140   1440, 1480
   16  490 x 140  380 x 140  3240, 1930
   16  490 x 140  80 x 140   3540, 1780
   17  490 x 140  330 x 140  0, 1030
   17  490 x 140  130 x 140  0, 880
   18  490 x 140  290 x 140  1440, 130
   18  490 x 140  190 x 140  340, 430
   19  290 x 140  280 x 140  3340, 130
   20  290 x 140  275 x 140  1840, 1330
   21  490 x 140  275 x 140  1840, 1780
   21  490 x 140  190 x 140  1440, 880
   22  290 x 140  230 x 140  0, 1780
   22  290 x 140  30 x 65    0, 805       SLIVER
   23  490 x 140  190 x 140  340, 1480
   23  490 x 140  180 x 140  3440, 1030
   23  490 x 140  80 x 140   3540, 2230
   24  290 x 140  175 x 140  1940, 1030
   24  290 x 140  75 x 140   2040, 1930
   25  490 x 140  130 x 140  0, 1930
   25  490 x 140  330 x 120  0, 0
   26  490 x 140  490 x 120  2240, 0
   27  490 x 140  390 x 120  1840, 0
   28  490 x 140  390 x 120  3040, 0
   29  290 x 140  290 x 120  1540, 0
   30  290 x 140  290 x 120  2740, 0
   31  290 x 140  190 x 120  340, 0
   31  290 x 140  90 x 120   1440, 0
   32  490 x 140  180 x 120  3440, 0
   32  490 x 140  290 x 100  1040, 2380
   33  490 x 140  490 x 100  140, 2380
   34  490 x 140  490 x 100  1340, 2380
   35  490 x 140  490 x 100  2540, 2380
   36  490 x 140  390 x 100  640, 2380
   37  490 x 140  390 x 100  1840, 2380
   38  490 x 140  390 x 100  3040, 2380
   39  290 x 140  290 x 100  2240, 2380
   40  290 x 140  180 x 100  3440, 2380
   40  290 x 140  95 x 65    3135, 1630
   41  290 x 140  130 x 100  0, 2380
   41  290 x 140  130 x 65   0, 280
   42  490 x 140  390 x 75   2540, 2070
   43  390 x 65   380 x 65   3240, 805
   44  390 x 65   375 x 65   1740, 1255
   45  390 x 65   330 x 65   0, 1180
   46  390 x 65   330 x 65   0, 2155
   47  390 x 65   295 x 65   3135, 1705
   47  390 x 65   90 x 65    1440, 1180
   48  390 x 65   290 x 65   1440, 280
   48  390 x 65   90 x 65    440, 1630
   49  390 x 65   290 x 65   240, 730
   49  390 x 65   80 x 65    3540, 1180
   50  390 x 65   290 x 65   1440, 1255
   50  390 x 65   80 x 65    3540, 2155
   51  390 x 65   280 x 65   3340, 280
   52  390 x 65   280 x 65   3340, 2080
   53  390 x 65   275 x 65   1840, 1705
   54  390 x 65   230 x 65   0, 1705
   54  390 x 65   130 x 65   0, 2080
   55  390 x 65   195 x 65   3135, 1255
   55  390 x 65   190 x 65   340, 355
   56  390 x 65   190 x 65   1440, 805
   56  390 x 65   190 x 65   1440, 1630
   57  390 x 65   180 x 65   3440, 1705
   57  390 x 65   175 x 65   1940, 1180
   58  390 x 65   290 x 60   2540, 880
