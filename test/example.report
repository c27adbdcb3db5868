The picture is 32 by 24, with 635 details (neighbors that differ).
A detail is blurred if its contrast on a set is below 10.
Left to blend: 191 details.

1. Kitchen portable: blurs 119 details
  n and y in 57 places: contrast 79 as typed, 2 at worst
  . and g in 22 places: contrast 31 as typed, 2 at worst
  g and s in 9 places: contrast 15 as typed, 4 at worst
  . and v in 8 places: contrast 33 as typed, 3 at worst
  Y and o in 6 places: contrast 32 as typed, 3 at worst
  . and n in 4 places: contrast 18 as typed, 3 at worst
  R and v in 4 places: contrast 30 as typed, 8 at worst
  R and o in 4 places: contrast 34 as typed, 6 at worst
  W and t in 3 places: contrast 50 as typed, 8 at worst
  . and R in 2 places: contrast 51 as typed, 8 at worst
  row  2 |                         yny yny|
  row  3 |                         nynyny |
  row  4 |                        nynynyny|
  row  5 |                         nynyny |
  row  6 |     n   .n             nynynyny|
  row  7 |    n.    .n             nynyny |
  row  8 |                         yny yny|
  row 10 |               v v              |
  row 11 |     vR.RRv    .v.v             |
  row 12 |     vR  Rv    v.v              |
  row 16 |    oR    Ro                    |
  row 17 |    oR    Ro                    |
  row 18 |   s        s        YoYoY      |
  row 19 | ssg   ..   gss                 |
  row 20 |sgg    gg    ggs      YoY       |
  row 21 |g g.g  g.g  g.g Wt              |
  row 22 |g.g  g.g  g.g    Wt             |
  row 23 |  g.g   g.g  g.g    t           |
  row 24 |      .g    .g      W           |

2. Studio monitor: blurs 3 details
  g and s in 2 places: contrast 15 as typed, 7 at worst
  . and g in 1 place: contrast 31 as typed, 8 at worst
  row 18 |   s        s                   |
  row 19 |   g   .    g                   |
  row 20 |       g                        |

3. Dropped in the move: blurs 23 details
  g and s in 9 places: contrast 15 as typed, 4 at worst
  . and n in 3 places: contrast 18 as typed, 5 at worst
  . and R in 3 places: contrast 51 as typed, 8 at worst
  R and v in 3 places: contrast 30 as typed, 6 at worst
  . and v in 3 places: contrast 33 as typed, 8 at worst
  R and n in 2 places: contrast 44 as typed, 8 at worst
  row  2 |        Rn                      |
  row  4 |     R                          |
  row  5 |     n                          |
  row  6 |     n                          |
  row  7 |    n.    .n                    |
  row 11 |      R.RRv    .v.              |
  row 12 |     vR  Rv     .               |
  row 17 |       R                        |
  row 18 |       .    s                   |
  row 19 | ss         gss                 |
  row 20 |sgg          ggs                |
  row 21 |g              g                |

4. Grandma's console: blurs 187 details
  n and y in 88 places: contrast 79 as typed, 1 at worst
  . and g in 41 places: contrast 31 as typed, 0 at worst
  . and v in 11 places: contrast 33 as typed, 1 at worst
  g and s in 8 places: contrast 15 as typed, 3 at worst
  s and t in 8 places: contrast 31 as typed, 4 at worst
  Y and o in 6 places: contrast 32 as typed, 1 at worst
  . and n in 4 places: contrast 18 as typed, 0 at worst
  R and v in 4 places: contrast 30 as typed, 6 at worst
  R and o in 4 places: contrast 34 as typed, 2 at worst
  o and s in 3 places: contrast 58 as typed, 3 at worst
  W and t in 3 places: contrast 50 as typed, 7 at worst
  R and n in 2 places: contrast 44 as typed, 9 at worst
  . and R in 2 places: contrast 51 as typed, 5 at worst
  . and W in 2 places: contrast 100 as typed, 9 at worst
  W and g in 1 place: contrast 68 as typed, 9 at worst
  row  2 |        Rn              nynynyny|
  row  3 |                        ynynynyn|
  row  4 |          Rn            nynynyny|
  row  5 |                        ynynynyn|
  row  6 |     n   .n             nynynyny|
  row  7 |    n.    .n            ynynynyn|
  row  8 |                        nynynyny|
  row 10 |               v v              |
  row 11 |     vR.RRv   v.v.v             |
  row 12 |     vR  Rv    v.v              |
  row 13 |        W                       |
  row 14 |        .                       |
  row 15 |        W                       |
  row 16 |    oR    Ro                    |
  row 17 |    oR    Ro                    |
  row 18 |   s                 YoYoY      |
  row 19 | ssg   ..    ss tts  s       t  |
  row 20 |sgg    gg    ggsss   oYoY    s  |
  row 21 |ggg.g gg.g gg.g Wt    ss   t    |
  row 22 |g.gg g.gggg.ggg  Wt   oo   s    |
  row 23 | gg.g g g.gggg.g    ts     ts   |
  row 24 |   g g.g g g.gg    gWt          |

5. Arcade: blurs 9 details
  g and s in 5 places: contrast 15 as typed, 4 at worst
  . and n in 3 places: contrast 18 as typed, 8 at worst
  . and g in 1 place: contrast 31 as typed, 8 at worst
  row  6 |     n                          |
  row  7 |    n.    .n                    |
  row 18 |   s        s                   |
  row 19 |   g   .    gs                  |
  row 20 |sg     g     ggs                |

Keep Lamp (8 details): whole on 5 of 5 sets

Keep Upper window (4 details): whole on 2 of 5 sets
  1. Kitchen portable: blurs 2, or 0 with sharpness 100
  3. Dropped in the move: blurs 2, or 0 with beam 30
  4. Grandma's console: blurs 2, or 0 with sharpness 100

Keep Gull (12 details): whole on 2 of 5 sets
  1. Kitchen portable: blurs 8, or 1 with sharpness 100
  3. Dropped in the move: blurs 3, or 0 with misalignment 0 0
  4. Grandma's console: blurs 11, or 7 with sharpness 100
