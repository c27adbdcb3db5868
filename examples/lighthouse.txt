# A lighthouse at dusk, on five sets.
color n #1c2470
color v #6a3496
color p #e0508c
color o #ff9838
color y #fff0a0
color s #10489c
color t #38a8d8
color g #4c5058
color R #e82820

picture
  nnnnnnnnnnnnnnnnnWnnnnnnnnnnnnnn
  nnWnnnnRRnnnnnnnnnnnnnnnnynynyny
  nnnnnnRRRRnnnnnnnnnyyyyyynynynyn
  nnnnnRRRRRRnnyyyyyyyyyyynynynyny
  nnnnnn.YY.yyyyyyyyyyyyyyynynynyn
  nnnnnn.YY.nnnyyyyyyyyyyynynynyny
  nWnnn......nnnnnnnnyyyyyynynynyn
  nnnnnnWWWWnnnnnnnnnnnnnnnynynyny
  vnvnvnWWWWvnvnvnvnvnvnvnvnvnvnvn
  nvnvnvRRRRnvnvnvnvnvnvnvnvnvnvnv
  vvvvvvR.RRvvvvv.v.vvvvvvvvvvvvvv
  vvvvvvRRRRvvvvvv.vvvvvvvvvvvvvvv
  pvpvpWWWWWWvpvpvpvpvpvpvpvpvpvpv
  pppppWWW.WWppppppppppYYYYppppppp
  popopWWWWWWopopopopoYYYYYYpopopo
  oooooRRRRRRooooooooYYYYYYYYooooo
  oooooRRRRRRooooooooYYYYYYYYooooo
  ssssWWW..WWWssssssssoYoYoYssssss
  sssgWWW..WWWgsssttsssssssssssttt
  sggggggggggggggssssssoYoYsssssss
  ggg.gggg.gggg.ggWtssssssssstttss
  g.gggg.gggg.gggggWtsssoossssssss
  ggg.ggggg.gggg.gggWWtsssssttssss
  .ggggg.ggggg.gggggggWtssssssssss

# The sky's bands are dithered into each other.
blend n v
blend v p
blend p o

keep 5-6 8-9 Lamp
keep 11 8 Upper window
keep 11-12 16-18 Gull

set Kitchen portable
  size 14
  cabinet red
  sharpness 45
  beam 90
  dots triads 60
  curve 100

set Studio monitor
  size 19
  cabinet black
  sharpness 98
  beam 50
  dots stripes 130
  curve 10
  glow 25
beside Dropped in the move
  size 16
  cabinet cream
  sharpness 85
  dots slots 80
  misalignment 0.6 0.3
  curve 60

set Grandma's console
  size 24
  sharpness 25
  beam 120
  dots triads 80
  misalignment -0.2 0.1
  curve 80
  glow 70
beside Arcade
  size 24
  cabinet silver
  sharpness 85
  beam 65
  dots slots 96
  misalignment 0.1 0
