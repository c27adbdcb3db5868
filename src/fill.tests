// These tests go from a typed plan with `fill` lines to its preview.
import ./plan
import ./preview
import ./television { Percent }

fn report_of(typed: Str, min_contrast: Percent) -> Text {
  preview.make(plan.parse(typed), min_contrast, 400, has_marks: true).report()
}

test "a banner from rim to rim keeps more, and fill 92 is the default" {
  typed = """
    picture
    ........................
    ..W..W.WWW.W...W...WWW..
    ..WWWW.WW..W...W...W.W..
    ..W..W.WWW.WWW.WWW.WWW..
    ........................

    set Plain
    sharpness 90
    dots slots 30
    set Same
    sharpness 90
    dots slots 30
    fill 92
    set Wide
    sharpness 90
    dots slots 30
    fill 100
    """
  expect report_of(typed, 20) == """
    The picture is 24 by 5, with 72 details (neighbors that differ).
    A detail is blurred if its contrast on a set is below 20.

    1. Plain: blurs 2 details
      . and W in 2 places: contrast 100 as typed, 16 at worst
      row 3 |                   W.W  |

    2. Same: blurs 2 details
      . and W in 2 places: contrast 100 as typed, 16 at worst
      row 3 |                   W.W  |

    3. Wide: keeps every detail

    """
}

test "a tall picture fills the height, and blurs when it's shrunk" {
  typed = """
    picture
    .....
    .RRR.
    .....
    .RRR.
    .....
    .....
    .GGG.
    .G.G.
    .GGG.
    .....
    .....
    .WWW.
    .....
    .WWW.
    .....
    .....

    set Tall
    fill 100
    sharpness 100
    dots triads 32
    set Shrunk
    sharpness 100
    dots triads 32
    fill 60
    """
  expect report_of(typed, 20) == """
    The picture is 5 by 16, with 48 details (neighbors that differ).
    A detail is blurred if its contrast on a set is below 20.

    1. Tall: keeps every detail

    2. Shrunk: blurs 4 details
      . and G in 4 places: contrast 77 as typed, 6 at worst
      row  7 |  G  |
      row  8 | G.G |
      row  9 |  G  |

    """
}

test "a set doesn't take the fill of the one before it" {
  typed = """
    picture
    ........
    .WW..RR.
    .W.W.R..
    .WW..RR.
    .W...R..
    ........

    set Least
    sharpness 100
    dots stripes 10
    fill 50
    set Next
    sharpness 100
    dots stripes 10
    """
  expect report_of(typed, 22) == """
    The picture is 8 by 6, with 32 details (neighbors that differ).
    A detail is blurred if its contrast on a set is below 22.

    1. Least: blurs 7 details
      . and R in 5 places: contrast 54 as typed, 0 at worst
      . and W in 2 places: contrast 100 as typed, 10 at worst
      row 2 |      R |
      row 3 | W.W R. |
      row 4 |      R |
      row 5 |     R. |

    2. Next: blurs 5 details
      . and R in 5 places: contrast 54 as typed, 12 at worst
      row 2 |      R |
      row 3 |     R. |
      row 4 |      R |
      row 5 |     R. |

    """
}

test "each trial uses the set's own fill" {
  typed = """
    color a #b05038
    color c #903828
    picture
    acacacacacacacac
    cYcaYYYaYaYacaca
    aYacYcYcYYacacac
    cYYaYYYaYaYacaca
    acacacacacacacac

    blend a c
    keep 2-4 2-11 Word
    set Shrunk
    sharpness 85
    dots slots 24
    fill 60
    set Wide
    sharpness 85
    dots slots 24
    fill 100
    """
  expect report_of(typed, 10) == """
    The picture is 16 by 5, with 125 details (neighbors that differ).
    A detail is blurred if its contrast on a set is below 10.
    Left to blend: 81 details.

    1. Shrunk: blurs 5 details
      Y and a in 3 places: contrast 56 as typed, 4 at worst
      Y and c in 2 places: contrast 65 as typed, 6 at worst
      row 2 |          Y     |
      row 3 |    YcY   a     |
      row 4 |         aY     |

    2. Wide: keeps every detail

    Keep Word (44 details): whole on 1 of 2 sets
      1. Shrunk: blurs 5, or 0 with dots slots 48

    """
}
