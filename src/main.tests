// These tests run the real main on a simulated machine.
import server/scenarios { CommandResult, read_file, read_file_bytes, run_command, write_file }

const two_sets = """
  picture
    W.W.WWWW
    ........

  set Crisp
    sharpness 100
    dots stripes 20
  set Soft
    sharpness 0
    dots triads 20
  """

pub const sharp_hall = "picture\nW.W\n\nset Hall\ndots slots 20\nsharpness 100\n"

// Sets up a machine that has the tool and these files.
pub fn with_files(files: [(Str, [u8])], scene: fn()) {
  scenarios.run(main, autostart: false, files: files, scene)
}

pub fn with_plans(scene: fn()) {
  with_files([("plan", two_sets), ("typo", "set A\n  beam wide")], scene)
}

test "the report names what each set blurs" with scenarios {
  expected = """
    The picture is 8 by 2, with 10 details (neighbors that differ).
    A detail is blurred if its contrast on a set is below 10.

    1. Crisp: keeps every detail

    2. Soft: blurs 2 details
      . and W in 2 places: contrast 100 as typed, 3 at worst
      row 1 |W.W.    |

    """
  with_plans(() => {
    expect run_command("plan out -p 100") == CommandResult { stdout: expected }
  })
}

test "the chosen contrast decides what's flagged" with scenarios {
  with_plans(() => {
    expect run_command("plan out -p 100 --contrast 0").stdout.count("keeps every detail") == 2
    expect run_command("plan out -p 100 --contrast 100").stdout.count("blurs 10 details") == 2
    expect run_command("plan out -p 100 --contrast 101").exit_code == 2
  })
}

test "a mistake in the plan exits with 1, and a missing plan with 2" with scenarios {
  with_plans(() => {
    mistake = "tvglow: line 2: beam must be a whole number from 10 to 300\n"
    expect run_command("typo out") == CommandResult { exit_code: 1, stderr: mistake }
    expect run_command("x out")
      == CommandResult { exit_code: 2, stderr: "tvglow: \"x\": no such file or folder\n" }
  })
}

test "the tower is saved as a PPM file" with scenarios {
  with_plans(() => {
    expect run_command("plan out -p 100").exit_code == 0
    file = read_file_bytes("out") else panic("nothing was saved")
    header = "P6\n70 100\n255\n"
    expect file.starts_with(header) and file.size == header.size + 70 * 100 * 3
  })
}

test "the plan is never overwritten, and a bad plan leaves the old image" with scenarios {
  with_plans(() => {
    expect run_command("plan ./plan")
      == CommandResult { exit_code: 2, stderr: "tvglow: the image would overwrite the plan\n" }
    expect read_file("plan") == two_sets

    write_file("out", "old")
    expect run_command("typo out").exit_code == 1
    expect read_file("out") == "old"
  })
}

test "--no-marks changes the image, and not the report" with scenarios {
  with_plans(() => {
    expect run_command("plan marked -p 100") == run_command("plan clean -p 100 --no-marks")
    expect run_command("plan unflagged -p 100 -c 0").exit_code == 0
    expect read_file_bytes("clean") != read_file_bytes("marked")
    expect read_file_bytes("clean") == read_file_bytes("unflagged")
  })
}

pub fn holds_whole_image(name: Str, width: Int) -> Bool {
  file = read_file_bytes(name) else return false
  rest = file.strip_prefix("P6\n{width} ") else return false
  (digits, some(pixels)) = rest.cut_bytes("\n255\n") else return false
  digits.to_int() is some(height) and pixels.size == 3 * width * height
}

test "a comment that could be a row exits with 1, and other comments are skipped" with scenarios {
  report = """
    The picture is 4 by 3, with 8 details (neighbors that differ).
    A detail is blurred if its contrast on a set is below 10.

    1. Hall: keeps every detail

    """
  files: List<(Str, [u8])> = [
    ("split", "picture\n#..#\n####\n\n#..#\n#..#\n\ncolor # white\nset Hall\n"),
    (
      "whole",
      "####\ncolor # white\npicture\n#..#\n####\n#..#\n\n########\n#top\nset Hall\nglow 0\n",
    ),
  ]

  with_files(files, () => {
    ran = run_command("split tower.ppm")
    expect ran.exit_code == 1 and ran.stdout == "" and ran.stderr.contains("comment")
    expect read_file_bytes("tower.ppm") is none

    write_file("tower.ppm", "")
    expect run_command("whole tower.ppm --pixels 400") == CommandResult { stdout: report }
    expect holds_whole_image("tower.ppm", 400)
  })
}

test "a mistake in a blend or keep line exits with 1, and names that line" with scenarios {
  (typed, line) = each(
    ("picture\nW.W.\n.W.W\n\nkeep 1-2 1-4 All\nkeep 1-4 1-2 Turned\nset Hall\n", 6),
    ("blend R Y\npicture\nW.W.RY\n.W.WYR\n\nkeep 1-2 1-2 Dither\nset Hall\nblend W .\n", 6),
    ("blend W q\ncolor q tan\nblend W z\npicture\nWq\n\nset Hall\n", 3),
  )

  with_plans(() => {
    write_file("plan.txt", typed)
    ran = run_command("plan.txt tower.ppm")
    expect ran.exit_code == 1 and ran.stdout == "" and ran.stderr.contains("line {line}:")
    expect read_file_bytes("tower.ppm") is none
  })
}

test "a refused run names its first fault, and leaves every file as it was" with scenarios {
  notes = "Hang it by the door.\n"
  (typed, rest, exit_code, fault) = each(
    ("picture\n  WW\n   WW\n\nset Hall\n", "notes", 1, "line 3"),
    (sharp_hall, "./plan.txt", 2, "overwrite"),
    (sharp_hall, "tower.ppm --pixels 99", 2, "pixels"),
  )

  with_files([("plan.txt", typed), ("notes", notes)], () => {
    names = io.list_names(".")
    ran = run_command("plan.txt {rest}")
    expect ran.exit_code == exit_code and ran.stdout == "" and ran.stderr.contains(fault)
    expect read_file("plan.txt") == typed and read_file("notes") == notes
    expect io.list_names(".") == names
  })
}
