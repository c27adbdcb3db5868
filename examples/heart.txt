# A heart, on three sets.
color p hotpink
color r #c01030

picture
  .rr.rr.
  rpWrprr
  rrprrpr
  .rrrrr.
  ..rrr..
  ...r...

keep 1-2 4 Notch

set Portable
  sharpness 45
  dots triads 40
  misalignment 0.3 0
set Monitor
  sharpness 100
  dots stripes
  cabinet black
beside Spare
  size 14
