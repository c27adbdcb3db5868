The picture is 32 by 24, with 635 details (neighbors that differ).
A detail is blurred if its contrast on a set is below 10.

1. Kitchen portable: blurs 256 details
  n and v in 99 places: contrast 18 as typed, 1 at worst
  n and y in 57 places: contrast 79 as typed, 2 at worst
  . and g in 22 places: contrast 31 as typed, 2 at worst
  p and v in 21 places: contrast 26 as typed, 2 at worst
  o and p in 17 places: contrast 25 as typed, 1 at worst
  g and s in 9 places: contrast 15 as typed, 4 at worst
  . and v in 8 places: contrast 33 as typed, 3 at worst
  Y and o in 6 places: contrast 32 as typed, 3 at worst
  . and n in 4 places: contrast 18 as typed, 3 at worst
  R and v in 4 places: contrast 30 as typed, 8 at worst
  R and o in 4 places: contrast 34 as typed, 6 at worst
  W and t in 3 places: contrast 50 as typed, 8 at worst
  . and R in 2 places: contrast 51 as typed, 8 at worst
  row  2 |                         yny yny|
  row  3 |                         nynyny |
  row  4 |                        nynynyny|
  row  5 |                         nynyny |
  row  6 |     n   .n             nynynyny|
  row  7 |    n.    .n             nynyny |
  row  8 |n n n     n n n n n      yny yny|
  row  9 |vnvnvn    vnvnvnvnvnvnvnvnvnvnvn|
  row 10 |nvnvnv    nvnvnvnvnvnvnvnvnvnvnv|
  row 11 |v v vvR.RRv v v.v.v v v v v v v |
  row 12 |     vR  Rv    v.v              |
  row 13 |pvpv        pvpvpvpvpvpvpvpvpvp |
  row 14 |           p                    |
  row 15 | opop      opopopop       popopo|
  row 16 |    oR    Roo                   |
  row 17 |    oR    Ro                    |
  row 18 |   s        s        YoYoY      |
  row 19 | ssg   ..   gss                 |
  row 20 |sgg    gg    ggs      YoY       |
  row 21 |g g.g  g.g  g.g Wt              |
  row 22 |g.g  g.g  g.g    Wt             |
  row 23 |  g.g   g.g  g.g    t           |
  row 24 |      .g    .g      W           |

2. Studio monitor: blurs 8 details
  n and v in 5 places: contrast 18 as typed, 9 at worst
  g and s in 2 places: contrast 15 as typed, 7 at worst
  . and g in 1 place: contrast 31 as typed, 8 at worst
  row  8 |                        n       |
  row  9 |    vn                  v vn    |
  row 10 |          nv               v    |
  row 18 |   s        s                   |
  row 19 |   g   .    g                   |
  row 20 |       g                        |

3. Dropped in the move: blurs 149 details
  n and v in 98 places: contrast 18 as typed, 1 at worst
  p and v in 19 places: contrast 26 as typed, 4 at worst
  o and p in 9 places: contrast 25 as typed, 1 at worst
  g and s in 9 places: contrast 15 as typed, 4 at worst
  . and n in 3 places: contrast 18 as typed, 5 at worst
  . and R in 3 places: contrast 51 as typed, 8 at worst
  R and v in 3 places: contrast 30 as typed, 6 at worst
  . and v in 3 places: contrast 33 as typed, 8 at worst
  R and n in 2 places: contrast 44 as typed, 8 at worst
  row  2 |        Rn                      |
  row  4 |     R                          |
  row  5 |     n                          |
  row  6 |     n                          |
  row  7 |    n.    .n                    |
  row  8 |n n n     n n n n n             |
  row  9 |vnvnvn    vnvnvnvnvnvnvnvnvnvnvn|
  row 10 |nvnvnv    nvnvnvnvnvnvnvnvnvnvnv|
  row 11 |v v v R.RRv v v.v.v v v v v v v |
  row 12 |     vR  Rv     .               |
  row 13 | vpv        pvpvpvpvpvpvpvpvpvp |
  row 15 |  po        popopop       popop |
  row 17 |       R                        |
  row 18 |       .    s                   |
  row 19 | ss         gss                 |
  row 20 |sgg          ggs                |
  row 21 |g              g                |

4. Grandma's console: blurs 328 details
  n and v in 99 places: contrast 18 as typed, 0 at worst
  n and y in 88 places: contrast 79 as typed, 1 at worst
  . and g in 41 places: contrast 31 as typed, 0 at worst
  p and v in 22 places: contrast 26 as typed, 0 at worst
  o and p in 20 places: contrast 25 as typed, 1 at worst
  . and v in 11 places: contrast 33 as typed, 1 at worst
  g and s in 8 places: contrast 15 as typed, 3 at worst
  s and t in 8 places: contrast 31 as typed, 4 at worst
  Y and o in 6 places: contrast 32 as typed, 1 at worst
  . and n in 4 places: contrast 18 as typed, 0 at worst
  R and v in 4 places: contrast 30 as typed, 6 at worst
  R and o in 4 places: contrast 34 as typed, 2 at worst
  o and s in 3 places: contrast 58 as typed, 3 at worst
  W and t in 3 places: contrast 50 as typed, 7 at worst
  R and n in 2 places: contrast 44 as typed, 9 at worst
  . and R in 2 places: contrast 51 as typed, 5 at worst
  . and W in 2 places: contrast 100 as typed, 9 at worst
  W and g in 1 place: contrast 68 as typed, 9 at worst
  row  2 |        Rn              nynynyny|
  row  3 |                        ynynynyn|
  row  4 |          Rn            nynynyny|
  row  5 |                        ynynynyn|
  row  6 |     n   .n             nynynyny|
  row  7 |    n.    .n            ynynynyn|
  row  8 |n n n     n n n n n     nynynyny|
  row  9 |vnvnvn    vnvnvnvnvnvnvnvnvnvnvn|
  row 10 |nvnvnv    nvnvnvnvnvnvnvnvnvnvnv|
  row 11 |v v vvR.RRv v v.v.v v v v v v v |
  row 12 |v    vR  Rv    v.v              |
  row 13 |pvpv    W   pvpvpvpvpvpvpvpvpvp |
  row 14 |        .  p                    |
  row 15 |popop   W  opopopop       popopo|
  row 16 |o o oR    Roo o                 |
  row 17 |    oR    Ro                    |
  row 18 |   s                 YoYoY      |
  row 19 | ssg   ..    ss tts  s       t  |
  row 20 |sgg    gg    ggsss   oYoY    s  |
  row 21 |ggg.g gg.g gg.g Wt    ss   t    |
  row 22 |g.gg g.gggg.ggg  Wt   oo   s    |
  row 23 | gg.g g g.gggg.g    ts     ts   |
  row 24 |   g g.g g g.gg    gWt          |

5. Arcade: blurs 98 details
  n and v in 81 places: contrast 18 as typed, 3 at worst
  p and v in 5 places: contrast 26 as typed, 7 at worst
  g and s in 5 places: contrast 15 as typed, 4 at worst
  . and n in 3 places: contrast 18 as typed, 8 at worst
  o and p in 3 places: contrast 25 as typed, 4 at worst
  . and g in 1 place: contrast 31 as typed, 8 at worst
  row  6 |     n                          |
  row  7 |    n.    .n                    |
  row  8 |          n         n n n       |
  row  9 |vnvnvn    vnvnvnvnvnvnvnvnvnvnvn|
  row 10 | vnvn     nvnvnvnvnvnvnvnvnvnvnv|
  row 11 |          v     v v             |
  row 13 |pv         vp       pvpvp       |
  row 15 |                 op       po  po|
  row 18 |   s        s                   |
  row 19 |   g   .    gs                  |
  row 20 |sg     g     ggs                |
