Work areas
  1  1  .  .  .  .
  .  .  .  2  2  .
  3  3  .  2  2  .
  .  .  .  .  .  4

Stage 1

Area 4: 1 tile in place
  setup                                                  15.00
  clear mortar                                1 x 5.00    5.00
  set                                        1 x 11.00   11.00
  replica of barra                           1 x 28.00   28.00
  share of kiln load 1                          1 tile   23.33
  Area total                                             82.33

Made ahead for area 1
  replica of barra                           2 x 28.00   56.00
  share of kiln load 1                         2 tiles   46.67

Color trials
  barra                                                  35.00

Site minimums
  the whole job                        350.00 - 220.00  130.00

Stage 1 total                                           350.00

Stage 2

Area 1: 2 tiles in place
  setup                                                  15.00
  clear mortar                                2 x 5.00   10.00
  set                                        2 x 11.00   22.00
  replica of barra: 2 made in stage 1
  Area total                                             47.00

Area 2: 4 tiles lifted
  setup                                                  60.00
  face                                        3 x 3.00    9.00
  lift                                        3 x 9.00   27.00
  cut out                                    1 x 12.00   12.00
  clear mortar                                4 x 5.00   20.00
  clean                                       3 x 4.50   13.50
  desalinate                                  3 x 6.00   18.00
  bond                                       1 x 14.00   14.00
  fill                                        2 x 8.00   16.00
  retouch                                    2 x 16.00   32.00
  set                                        4 x 11.00   44.00
  replica of camelia                         1 x 42.00   42.00
  share of kiln load 2                          1 tile   70.00
  Area total                                            377.50

Area 3: 2 tiles in place
  setup                                                  15.00
  clean                                       2 x 4.50    9.00
  bond                                       1 x 14.00   14.00
  fill                                        2 x 8.00   16.00
  retouch                                    2 x 16.00   32.00
  Area total                                             86.00

Color trials
  camelia                                                50.00

Site minimums
  desalinate                             80.00 - 18.00   62.00

Stage 2 total                                           622.50

Total in euros                                          972.50
The same areas in one stage                             842.50

Kiln load 1: 70.00, included in stage 1
  barra: r1c1 r1c2 r4c6
Kiln load 2: 70.00, included in stage 2
  camelia: r3c5
