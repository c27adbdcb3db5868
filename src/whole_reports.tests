// Typed plans, each with the report that it gives, word for word. They go from a set's section to
// `blend`, `keep` and `fill`. report.tests, parts.tests and fill.tests try those on any plan.
import server/scenarios { run_command }
import ./from_plan { perfect_set, report_of }
import ./main { holds_whole_image, with_files }

// Runs the real main, which has to succeed quietly and leave a whole image.
fn printed_for(typed: Str, options: Str) -> Text {
  var printed = ""
  with_files([("plan.txt", typed)], () => {
    ran = run_command("plan.txt tower.ppm --pixels 400 {options}")
    expect ran.exit_code == 0 and ran.stderr == "" and holds_whole_image("tower.ppm", 400)
    printed = ran.stdout
  })

  printed
}

test "a plan may have CRLF, any script, loose spacing and its colors last" with scenarios {
  typed = """
    picture
      K.R█
      .Kr█

    set Zoë's   Sony #2
      dots stripes 24
      sharpness 100
    color R #800000
    color r #880000
    color █ white

    """
  expect printed_for(typed.replace("\n", "\r\n"), "") == """
    The picture is 4 by 2, with 5 details (neighbors that differ).
    A detail is blurred if its contrast on a set is below 10.

    1. Zoë's Sony #2: blurs 1 detail
      R and r in 1 place: contrast 1 as typed, 1 at worst
      row 1 |  R |
      row 2 |  r |

    """
}

test "at a contrast of 100 every detail blurs, and the rows' numbers line up" with scenarios {
  typed = """
    picture
    ....
    ....
    ....
    ....
    ....
    ....
    ....
    ....
    .YB.
    .RB.
    ....

    set Hall
    dots stripes 24
    sharpness 100
    """
  expect printed_for(typed, "--contrast 100 --no-marks") == """
    The picture is 4 by 11, with 11 details (neighbors that differ).
    A detail is blurred if its contrast on a set is below 100.

    1. Hall: blurs 11 details
      . and B in 4 places: contrast 31 as typed, 22 at worst
      . and Y in 2 places: contrast 94 as typed, 52 at worst
      . and R in 2 places: contrast 54 as typed, 37 at worst
      B and Y in 1 place: contrast 100 as typed, 63 at worst
      R and Y in 1 place: contrast 77 as typed, 48 at worst
      B and R in 1 place: contrast 63 as typed, 40 at worst
      row  8 | .. |
      row  9 |.YB.|
      row 10 |.RB.|
      row 11 | .. |

    """
}

test "at a contrast of 0 even the worst set keeps every detail" with scenarios {
  typed = """
    color a #808080
    color b #818181
    picture
    abab
    baba

    keep 1-2 1-4 Faint
    set Worst
    sharpness 0
    beam 300
    dots triads 10
    glow 100
    """
  expect printed_for(typed, "--contrast 0") == """
    The picture is 4 by 2, with 10 details (neighbors that differ).
    A detail is blurred if its contrast on a set is below 0.

    1. Worst: keeps every detail

    Keep Faint (10 details): whole on 1 of 1 set

    """
}

test "a detail that misalignment has only moved is flagged" with scenarios {
  typed = """
    picture
    .........
    .........
    .........
    ....R....
    .........
    .........
    .........

    #.#.#.#.#
    keep 4 5 Spark
    set Shifted
    sharpness 100
    dots stripes 27
    misalignment 3 0
    """
  expect printed_for(typed, "") == """
    The picture is 9 by 7, with 4 details (neighbors that differ).
    A detail is blurred if its contrast on a set is below 10.

    1. Shifted: blurs 4 details
      . and R in 4 places: contrast 54 as typed, 0 at worst
      row 3 |    .    |
      row 4 |   .R.   |
      row 5 |    .    |

    Keep Spark (4 details): whole on 0 of 1 set
      1. Shifted: blurs 4, or 0 with misalignment 0 0

    """
}

test "a perfect set flags close shades, and not red on an equally bright green" {
  expect report_of(perfect_set, 10, pixels: 1200) == """
    The picture is 4 by 2, with 6 details (neighbors that differ).
    A detail is blurred if its contrast on a set is below 10.

    1. Perfect: blurs 1 detail
      a and b in 1 place: contrast 3 as typed, 3 at worst
      row 1 | ab |

    """
}

test "blend lines don't chain, and go by letter and not by color" {
  typed = """
    color a #b05038
    color b #a04430
    color c #903828
    color d #b05038
    blend a b
    blend c b
    picture
    ababcbcb
    babcacbc
    dbabcbcb

    set Hall
    dots stripes 30
    """
  expect report_of(typed, 10) == """
    The picture is 8 by 3, with 37 details (neighbors that differ).
    A detail is blurred if its contrast on a set is below 10.
    Left to blend: 31 details.

    1. Hall: blurs 6 details
      a and c in 4 places: contrast 10 as typed, 4 at worst
      b and d in 2 places: contrast 5 as typed, 2 at worst
      row 1 |    c   |
      row 2 |b  cac  |
      row 3 |db  c   |

    """
}

test "each part names the sets that blur it, and the setting that's to blame" {
  typed = """
    picture
    ..........
    .WWW..R.R.
    .W.W..R.R.
    .WWW..R.R.
    ..........

    keep 3 3 The hole
    keep 2-4 7-9 Red bars
    set Studio
    sharpness 100
    dots stripes 40
    set Soft
    sharpness 0
    dots stripes 40
    beside Fat
    sharpness 100
    beam 185
    dots stripes 40
    set Dropped
    sharpness 100
    dots stripes 40
    misalignment 0.5 0
    beside Coarse
    sharpness 100
    glow 0
    dots slots 10
    """
  expect report_of(typed, 20) == """
    The picture is 10 by 5, with 32 details (neighbors that differ).
    A detail is blurred if its contrast on a set is below 20.

    1. Studio: keeps every detail

    2. Soft: blurs 14 details
      . and R in 12 places: contrast 54 as typed, 3 at worst
      . and W in 2 places: contrast 100 as typed, 3 at worst
      row 2 |     .R.R.|
      row 3 | W.W .R.R.|
      row 4 |     .R.R.|

    3. Fat: blurs 7 details
      . and R in 4 places: contrast 54 as typed, 17 at worst
      . and W in 3 places: contrast 100 as typed, 1 at worst
      row 1 |      . . |
      row 2 |  W   R R |
      row 3 |  .W      |
      row 4 |  W   R R |
      row 5 |      . . |

    4. Dropped: blurs 9 details
      . and R in 9 places: contrast 54 as typed, 0 at worst
      row 2 |      R.R.|
      row 3 |      R.R.|
      row 4 |      R.R.|

    5. Coarse: blurs 4 details
      . and R in 3 places: contrast 54 as typed, 14 at worst
      . and W in 1 place: contrast 100 as typed, 17 at worst
      row 2 |  W  .R   |
      row 3 |  .  .R   |
      row 4 |     .R   |

    Keep The hole (4 details): whole on 2 of 5 sets
      2. Soft: blurs 2, or 0 with sharpness 100
      3. Fat: blurs 3, or 0 with beam 92
      5. Coarse: blurs 1, or 0 with beam 30

    Keep Red bars (16 details): whole on 1 of 5 sets
      2. Soft: blurs 12, or 0 with sharpness 100
      3. Fat: blurs 4, or 0 with beam 92
      4. Dropped: blurs 9, or 0 with misalignment 0 0
      5. Coarse: blurs 3, or 0 with dots slots 20

    """
}

test "a part leaves out what blends, wherever the lines stand" {
  typed = """
    keep 1-3 2-8 Word
    color a #b05038
    color b #a04430
    color c #903828
    picture
    aYaYaYaYacab
    cYcYYYcYcabc
    aYaYaYaYacab
    cacacacacabc

    set Pocket
    sharpness 30
    blend a b c
    keep 1 5 Notch
    dots triads 12
    beside Lounge
    sharpness 95
    dots stripes 48
    """
  expect report_of(typed, 15) == """
    The picture is 12 by 4, with 70 details (neighbors that differ).
    A detail is blurred if its contrast on a set is below 15.
    Left to blend: 42 details.

    1. Pocket: blurs 18 details
      Y and a in 14 places: contrast 56 as typed, 2 at worst
      Y and c in 4 places: contrast 65 as typed, 1 at worst
      row 1 | YaYaYaYa   |
      row 2 | YcY  cYc   |
      row 3 | YaYaYaYa   |

    2. Lounge: keeps every detail

    Keep Word (28 details): whole on 1 of 2 sets
      1. Pocket: blurs 18, or 3 with sharpness 100

    Keep Notch (3 details): whole on 1 of 2 sets
      1. Pocket: blurs 2, and no trial helps

    """
}

test "one detail on one set is counted in the singular" {
  typed = """
    color a #808080
    color b #848484
    picture
    aabb

    blend W Y
    keep 1 2 Faint edge
    set Hall
    dots stripes 30
    """
  expect report_of(typed, 10) == """
    The picture is 4 by 1, with 1 detail (neighbors that differ).
    A detail is blurred if its contrast on a set is below 10.
    Left to blend: 0 details.

    1. Hall: blurs 1 detail
      a and b in 1 place: contrast 1 as typed, 1 at worst
      row 1 | ab |

    Keep Faint edge (1 detail): whole on 0 of 1 set
      1. Hall: blurs 1, and no trial helps

    """
}

test "a part that's whole on every set has just its heading" {
  typed = """
    picture
    ....
    ....
    ....
    WWWW
    WWWW
    WWWW
    WWWW
    WWWW
    ....
    WWWW
    ....
    WWWW
    ....
    WWWW

    keep 3 1-4 Roof
    keep 10-12 2-3 Blinds
    set Misty
    sharpness 90
    glow 100
    dots stripes 10
    """
  expect report_of(typed, 22) == """
    The picture is 4 by 14, with 28 details (neighbors that differ).
    A detail is blurred if its contrast on a set is below 22.

    1. Misty: blurs 21 details
      . and W in 21 places: contrast 100 as typed, 13 at worst
      row  8 |   W|
      row  9 |....|
      row 10 |WWWW|
      row 11 |....|
      row 12 |WWWW|
      row 13 |....|
      row 14 |WWWW|

    Keep Roof (4 details): whole on 1 of 1 set

    Keep Blinds (8 details): whole on 0 of 1 set
      1. Misty: blurs 8, or 0 with glow 0

    """
}

test "a part's counts have commas" {
  rows = "{"ab".repeat(20)}\n".repeat(30) + "{"W.".repeat(20)}\n".repeat(5)
  typed =
    "color a #808080\ncolor b #848484\npicture\n{rows}\nkeep 1-35 1-40 All\nset A\nsharpness 0"
  expect report_of(typed, 15).ends_with("""
    Keep All (1,405 details): whole on 0 of 1 set
      1. A: blurs 1,400, or 1,180 with sharpness 100

    """)
}

test "a banner from rim to rim keeps more, and fill 92 is the default" {
  typed = """
    picture
    ........................
    ..W..W.WWW.W...W...WWW..
    ..WWWW.WW..W...W...W.W..
    ..W..W.WWW.WWW.WWW.WWW..
    ........................

    set Plain
    sharpness 90
    dots slots 30
    set Same
    sharpness 90
    dots slots 30
    fill 92
    set Wide
    sharpness 90
    dots slots 30
    fill 100
    """
  expect report_of(typed, 20, pixels: 400) == """
    The picture is 24 by 5, with 72 details (neighbors that differ).
    A detail is blurred if its contrast on a set is below 20.

    1. Plain: blurs 2 details
      . and W in 2 places: contrast 100 as typed, 16 at worst
      row 3 |                   W.W  |

    2. Same: blurs 2 details
      . and W in 2 places: contrast 100 as typed, 16 at worst
      row 3 |                   W.W  |

    3. Wide: keeps every detail

    """
}

test "a tall picture fills the height, and blurs when it's shrunk" {
  typed = """
    picture
    .....
    .RRR.
    .....
    .RRR.
    .....
    .....
    .GGG.
    .G.G.
    .GGG.
    .....
    .....
    .WWW.
    .....
    .WWW.
    .....
    .....

    set Tall
    fill 100
    sharpness 100
    dots triads 32
    set Shrunk
    sharpness 100
    dots triads 32
    fill 60
    """
  expect report_of(typed, 20, pixels: 400) == """
    The picture is 5 by 16, with 48 details (neighbors that differ).
    A detail is blurred if its contrast on a set is below 20.

    1. Tall: keeps every detail

    2. Shrunk: blurs 4 details
      . and G in 4 places: contrast 77 as typed, 6 at worst
      row  7 |  G  |
      row  8 | G.G |
      row  9 |  G  |

    """
}

test "a set doesn't take the fill of the one before it" {
  typed = """
    picture
    ........
    .WW..RR.
    .W.W.R..
    .WW..RR.
    .W...R..
    ........

    set Least
    sharpness 100
    dots stripes 10
    fill 50
    set Next
    sharpness 100
    dots stripes 10
    """
  expect report_of(typed, 22, pixels: 400) == """
    The picture is 8 by 6, with 32 details (neighbors that differ).
    A detail is blurred if its contrast on a set is below 22.

    1. Least: blurs 7 details
      . and R in 5 places: contrast 54 as typed, 0 at worst
      . and W in 2 places: contrast 100 as typed, 10 at worst
      row 2 |      R |
      row 3 | W.W R. |
      row 4 |      R |
      row 5 |     R. |

    2. Next: blurs 5 details
      . and R in 5 places: contrast 54 as typed, 12 at worst
      row 2 |      R |
      row 3 |     R. |
      row 4 |      R |
      row 5 |     R. |

    """
}

test "each trial uses the set's own fill" {
  typed = """
    color a #b05038
    color c #903828
    picture
    acacacacacacacac
    cYcaYYYaYaYacaca
    aYacYcYcYYacacac
    cYYaYYYaYaYacaca
    acacacacacacacac

    blend a c
    keep 2-4 2-11 Word
    set Shrunk
    sharpness 85
    dots slots 24
    fill 60
    set Wide
    sharpness 85
    dots slots 24
    fill 100
    """
  expect report_of(typed, 10, pixels: 400) == """
    The picture is 16 by 5, with 125 details (neighbors that differ).
    A detail is blurred if its contrast on a set is below 10.
    Left to blend: 81 details.

    1. Shrunk: blurs 5 details
      Y and a in 3 places: contrast 56 as typed, 4 at worst
      Y and c in 2 places: contrast 65 as typed, 6 at worst
      row 2 |          Y     |
      row 3 |    YcY   a     |
      row 4 |         aY     |

    2. Wide: keeps every detail

    Keep Word (44 details): whole on 1 of 2 sets
      1. Shrunk: blurs 5, or 0 with dots slots 48

    """
}
