// These tests run the real main on a simulated machine.
import file_details
import server/scenarios { CommandResult, read_file, read_file_bytes, run_command, write_file }

const two_sets = """
  picture
    W.W.WWWW
    ........

  set Crisp
    sharpness 100
    dots stripes 20
  set Soft
    sharpness 0
    dots triads 20
  """

const tiny_plan = "picture\nW\n\nset A\ndots slots 10"
const old_image = "P6\n1 1\n255\nabc"

fn with_tool(scene: fn()) {
  files: List<(Str, [u8])> = [("plan", two_sets), ("typo", "set A\n  beam wide")]
  scenarios.run(main, autostart: false, files: files, scene)
}

test "the report names what each set blurs" with scenarios {
  expected = """
    The picture is 8 by 2, with 10 details (neighbors that differ).
    A detail is blurred if its contrast on a set is below 10.

    1. Crisp: keeps every detail

    2. Soft: blurs 2 details
      . and W in 2 places: contrast 100 as typed, 3 at worst
      row 1 |W.W.    |

    """
  with_tool(() => {
    expect run_command("plan out -p 100") == CommandResult { stdout: expected }
  })
}

test "the chosen contrast decides what's flagged" with scenarios {
  with_tool(() => {
    expect run_command("plan out -p 100 --contrast 0").stdout.count("keeps every detail") == 2
    expect run_command("plan out -p 100 --contrast 100").stdout.count("blurs 10 details") == 2
    expect run_command("plan out -p 100 --contrast 101").exit_code == 2
  })
}

test "a mistake in the plan exits with 1, and a missing plan with 2" with scenarios {
  with_tool(() => {
    mistake = "tvglow: line 2: beam must be a whole number from 10 to 300\n"
    expect run_command("typo out") == CommandResult { exit_code: 1, stderr: mistake }
    expect run_command("x out")
      == CommandResult { exit_code: 2, stderr: "tvglow: \"x\": no such file or folder\n" }
  })
}

test "the tower is saved as a PPM file" with scenarios {
  with_tool(() => {
    expect run_command("plan out -p 100").exit_code == 0
    file = read_file_bytes("out") else panic("nothing was saved")
    header = "P6\n70 100\n255\n"
    expect file.starts_with(header) and file.size == header.size + 70 * 100 * 3
  })
}

test "the plan is never overwritten, and a bad plan leaves the old image" with scenarios {
  with_tool(() => {
    expect run_command("plan ./plan")
      == CommandResult { exit_code: 2, stderr: "tvglow: the image would overwrite the plan\n" }
    expect read_file("plan") == two_sets

    write_file("out", "old")
    expect run_command("typo out").exit_code == 1
    expect read_file("out") == "old"
  })
}

test "a crash or a failing disk leaves the old image or the whole new one" with scenarios {
  set_time_limit(120s)
  files: List<(Str, [u8])> = [("plan", tiny_plan), ("out", old_image)]
  scenarios.run(main, autostart: false, files: files, () => {
    scenarios.check_all_or_nothing("plan out -p 100")
  })
}

test "an image that can't be saved exits with 2" with scenarios {
  with_tool(() => { expect run_command("plan missing/out -p 100").exit_code == 2 })
}

test "--no-marks changes the image, and not the report" with scenarios {
  with_tool(() => {
    expect run_command("plan marked -p 100") == run_command("plan clean -p 100 --no-marks")
    expect run_command("plan unflagged -p 100 -c 0").exit_code == 0
    expect read_file_bytes("clean") != read_file_bytes("marked")
    expect read_file_bytes("clean") == read_file_bytes("unflagged")
  })
}

const hall = "picture\nW.W\n\nset Hall\nglow 0\n"
const stairs = "picture\nW.W\n\nset Stairs\nsharpness 0\nglow 0\n"

// The run exited with 2 and no report, and said which file can't be the PPM image.
fn is_refusal(ran: CommandResult, name: Str) -> Bool {
  ran.exit_code == 2
    and ran.stdout == ""
    and ran.stderr.contains(name)
    and ran.stderr.contains("PPM")
}

test "a second plan isn't replaced by the image, though an old image is" with scenarios {
  report = """
    The picture is 3 by 1, with 2 details (neighbors that differ).
    A detail is blurred if its contrast on a set is below 20.

    1. Stairs: blurs 2 details
      . and W in 2 places: contrast 100 as typed, 6 at worst
      row 1 |W.W|

    """
  files: List<(Str, [u8])> = [("a.txt", hall), ("b.txt", stairs), ("tower.ppm", old_image)]
  scenarios.run(main, autostart: false, files: files, () => {
    ran = run_command("a.txt b.txt")
    expect is_refusal(ran, "b.txt")
    expect read_file("a.txt") == hall and read_file("b.txt") == stairs
    expect read_file("tower.ppm") == old_image

    expect run_command("b.txt tower.ppm --pixels 400 --contrast 20")
      == CommandResult { stdout: report }
    expect holds_whole_image("tower.ppm", 400)
  })
}

fn holds_whole_image(name: Str, width: Int) -> Bool {
  file = read_file_bytes(name) else return false
  rest = file.strip_prefix("P6\n{width} ") else return false
  (digits, some(pixels)) = rest.cut_bytes("\n255\n") else return false
  digits.to_int() is some(height) and pixels.size == 3 * width * height
}

// Any other file must be left as it was, with no new file beside it.
fn expect_replaced_only_if(is_expendable: Bool, held: [u8]) {
  files: List<(Str, [u8])> = [("plan", tiny_plan), ("notes.ppm", held)]
  scenarios.run(main, autostart: false, files: files, () => {
    names = io.list_names(".")
    ran = run_command("plan notes.ppm -p 100")
    if is_expendable {
      expect ran.exit_code == 0 and holds_whole_image("notes.ppm", 100)
    } else {
      expect is_refusal(ran, "notes.ppm")
      expect read_file_bytes("notes.ppm") == held
    }

    expect io.list_names(".") == names
  })
}

// What may stand before each number of a header.
table Gap        | typed: Str {
  space          | " "
  newline        | "\n"
  every_space    | "\t\u{b}\u{c}\r\n "
  comment        | "\n# 1 2 3, by Zoë\n"
  tight_comments | "#\r#P6\n"
}

type Side = Int where 1 <= it <= 4
type MaxLevel = Int where 1 <= it <= 65535

data AnyImage { gaps: (Gap, Gap, Gap), width: Side, height: Side, max_level: MaxLevel, level: u8 }

fn AnyImage.file(self) -> List<u8> {
  header = "P6{@gaps.0.typed}{@width}{@gaps.1.typed}{@height}{@gaps.2.typed}{@max_level}\n"
  level = u8(min(Int(@level), @max_level))
  sample: List<u8> = if @max_level < 256 { [level] } else { [0, level] }
  concat([header, List.filled(3 * @width * @height, sample).flat_map(bytes => bytes)])
}

test "a whole image is replaced, but not once it's cut, or has anything after it" (
  drawn: AnyImage,
  cut: u8,
  added: u8,
) with scenarios {
  set_time_limit(120s)
  whole = drawn.file()
  expect_replaced_only_if(true, whole)
  expect_replaced_only_if(false, whole[..whole.size - 1 - Int(cut) % (whole.size - 1)])
  expect_replaced_only_if(false, whole + [added])
  expect_replaced_only_if(false, whole + whole)
}

test "a file that only begins like a PPM image isn't replaced, though an empty one is" (
  matching: u8,
  rest: List<u8>,
) with scenarios {
  set_time_limit(120s)
  held = concat(["P6\n"[..Int(matching % 4)], rest])
  expect_replaced_only_if(held.is_empty(), held)
}

test "a header may have white space of any kind, and comments of any length" with scenarios {
  (space, comment) = (each(" ", "\t", "\r", "\u{b}", "\u{c}"), each("", "#{"x".repeat(9000)}\n"))
  gap = comment + space

  // The pixel looks like more of the header.
  expect_replaced_only_if(true, "P6{gap}01{gap}1{gap}255{gap}{each("#a\n", "\n\n\n", "123")}")
}

test "a file with a faulty header isn't replaced" with scenarios {
  start = each(
    "P60 is the portable on the top tier.\n",
    "P6",
    "P6#",
    "P6 ",
    "P3\n1 1 255\n",
    "p6\n1 1 255\n",
    " P6\n1 1 255\n",
    "P61 1 255\n",
    "P6 +1 1 255\n",
    "P6 1x1 255\n",
    "P6 0 1 255\n",
    "P6 1 1 0\n",
    "P6 1 1 255x",
    "P6 1 1 65536\nabc",
    "P6 1 1 255#\n",
    "P6 4294967296 4294967296 255\n",
    "P6 18446744073709551617 1 255\n",
  )

  expect_replaced_only_if(false, start + each("", "abc"))
}

test "a file that can't be read isn't replaced" with scenarios {
  held = each("", old_image)
  with_tool(() => {
    write_file("locked", held)
    file_details.chmod("locked", 0o200)
    expect is_refusal(run_command("plan locked -p 100"), "locked")
    file_details.chmod("locked", 0o600)
    expect read_file("locked") == held
  })
}

test "the image isn't saved under the name of another format" with scenarios {
  ending = each("svg", "png", "jpg", "jpeg", "gif", "pdf", "Jpeg")
  name = "{each("tower", "tower.ppm", "")}.{each(ending, ending.upper_ascii())}"
  with_tool(() => {
    names = io.list_names(".")
    expect is_refusal(run_command("plan {name} -p 100"), name)
    expect io.list_names(".") == names
  })
}

test "another format's name counts only as the ending" with scenarios {
  name = each("tower.svg.ppm", "towersvg", "tower.svgs")
  with_tool(() => { expect run_command("plan {name} -p 100").exit_code == 0 })
}

test "a comment that could be a row exits with 1, and other comments are skipped" with scenarios {
  report = """
    The picture is 4 by 3, with 8 details (neighbors that differ).
    A detail is blurred if its contrast on a set is below 10.

    1. Hall: keeps every detail

    """
  files: List<(Str, [u8])> = [
    ("split", "picture\n#..#\n####\n\n#..#\n#..#\n\ncolor # white\nset Hall\n"),
    (
      "whole",
      "####\ncolor # white\npicture\n#..#\n####\n#..#\n\n########\n#top\nset Hall\nglow 0\n",
    ),
  ]

  scenarios.run(main, autostart: false, files: files, () => {
    ran = run_command("split tower.ppm")
    expect ran.exit_code == 1 and ran.stdout == "" and ran.stderr.contains("comment")
    expect read_file_bytes("tower.ppm") is none

    write_file("tower.ppm", "")
    expect run_command("whole tower.ppm --pixels 400") == CommandResult { stdout: report }
    expect holds_whole_image("tower.ppm", 400)
  })
}

test "a mistake in a blend or keep line exits with 1, and names that line" with scenarios {
  (typed, line) = each(
    ("picture\nW.W.\n.W.W\n\nkeep 1-2 1-4 All\nkeep 1-4 1-2 Turned\nset Hall\n", 6),
    ("blend R Y\npicture\nW.W.RY\n.W.WYR\n\nkeep 1-2 1-2 Dither\nset Hall\nblend W .\n", 6),
    ("blend W q\ncolor q tan\nblend W z\npicture\nWq\n\nset Hall\n", 3),
  )

  with_tool(() => {
    write_file("plan.txt", typed)
    ran = run_command("plan.txt tower.ppm")
    expect ran.exit_code == 1 and ran.stdout == "" and ran.stderr.contains("line {line}:")
    expect read_file_bytes("tower.ppm") is none
  })
}

test "notes aren't replaced, though they begin with P6 or follow an image" with scenarios {
  (name, held) = each(
    ("notes", "P6 is the gallery room\n"),
    ("tower.ppm", "P6\n1 1\n255\nabc\nHang this one by the door.\n"),
  )

  files: List<(Str, [u8])> = [("plan.txt", hall), (name, held)]
  scenarios.run(main, autostart: false, files: files, () => {
    expect is_refusal(run_command("plan.txt {name} -p 100"), name)
    expect read_file(name) == held
  })
}

test "an image with a comment in its header is replaced" with scenarios {
  report = """
    The picture is 3 by 1, with 2 details (neighbors that differ).
    A detail is blurred if its contrast on a set is below 10.

    1. Hall: keeps every detail

    """
  painted = "P6\n# Saved by a paint program\n2 1\n255\nabcdef"
  files: List<(Str, [u8])> = [("plan.txt", hall), ("tower.ppm", painted)]
  scenarios.run(main, autostart: false, files: files, () => {
    expect run_command("plan.txt tower.ppm --pixels 400") == CommandResult { stdout: report }
    expect holds_whole_image("tower.ppm", 400)
  })
}
