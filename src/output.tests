// Which files the image may be saved as (rule 9 in NOTES.md). These tests run the real main on a
// simulated machine, and test/replacing.sh has links, pipes and devices.
import file_details
import server/scenarios { CommandResult, read_file, read_file_bytes, run_command, write_file }
import ./main { holds_whole_image, sharp_hall, with_files, with_plans }

const tiny_plan = "picture\nW\n\nset A\ndots slots 10"
const old_image = "P6\n1 1\n255\nabc"
const hall = "picture\nW.W\n\nset Hall\nglow 0\n"
const stairs = "picture\nW.W\n\nset Stairs\nsharpness 0\nglow 0\n"

// The run exited with 2 and no report, and said which file can't be the PPM image.
fn is_refusal(ran: CommandResult, name: Str) -> Bool {
  ran.exit_code == 2
    and ran.stdout == ""
    and ran.stderr.contains(name)
    and ran.stderr.contains("PPM")
}

// Any other file must be left as it was, with no new file beside it.
fn expect_replaced_only_if(is_expendable: Bool, held: [u8]) {
  with_files([("plan", tiny_plan), ("notes.ppm", held)], () => {
    names = io.list_names(".")
    ran = run_command("plan notes.ppm -p 100")
    if is_expendable {
      expect ran.exit_code == 0 and holds_whole_image("notes.ppm", 100)
    } else {
      expect is_refusal(ran, "notes.ppm")
      expect read_file_bytes("notes.ppm") == held
    }

    expect io.list_names(".") == names
  })
}

test "a crash or a failing disk leaves the old image or the whole new one" with scenarios {
  set_time_limit(120s)
  with_files([("plan", tiny_plan), ("out", old_image)], () => {
    scenarios.check_all_or_nothing("plan out -p 100")
  })
}

test "an image that can't be saved exits with 2" with scenarios {
  with_plans(() => { expect run_command("plan missing/out -p 100").exit_code == 2 })
}

test "a second plan isn't replaced by the image, though an old image is" with scenarios {
  report = """
    The picture is 3 by 1, with 2 details (neighbors that differ).
    A detail is blurred if its contrast on a set is below 20.

    1. Stairs: blurs 2 details
      . and W in 2 places: contrast 100 as typed, 6 at worst
      row 1 |W.W|

    """
  with_files([("a.txt", hall), ("b.txt", stairs), ("tower.ppm", old_image)], () => {
    ran = run_command("a.txt b.txt")
    expect is_refusal(ran, "b.txt")
    expect read_file("a.txt") == hall and read_file("b.txt") == stairs
    expect read_file("tower.ppm") == old_image

    expect run_command("b.txt tower.ppm --pixels 400 --contrast 20")
      == CommandResult { stdout: report }
    expect holds_whole_image("tower.ppm", 400)
  })
}

test "notes aren't replaced, though they begin with P6 or follow an image" with scenarios {
  (name, held) = each(
    ("notes", "P6 is the gallery room\n"),
    ("tower.ppm", "P6\n1 1\n255\nabc\nHang this one by the door.\n"),
  )

  with_files([("plan.txt", hall), (name, held)], () => {
    expect is_refusal(run_command("plan.txt {name} -p 100"), name)
    expect read_file(name) == held
  })
}

test "an image with a comment in its header, or two bytes a level, is replaced" with scenarios {
  report = """
    The picture is 3 by 1, with 2 details (neighbors that differ).
    A detail is blurred if its contrast on a set is below 10.

    1. Hall: keeps every detail

    """
  (typed, held) = each(
    (hall, "P6\n# Saved by a paint program\n2 1\n255\nabcdef"),
    (sharp_hall, "P6\n1 1\n65535\naabbcc"),
  )

  with_files([("plan.txt", typed), ("tower.ppm", held)], () => {
    expect run_command("plan.txt tower.ppm --pixels 400") == CommandResult { stdout: report }
    expect holds_whole_image("tower.ppm", 400)
  })
}

// What may stand before each number of a header.
table Gap        | typed: Str {
  space          | " "
  newline        | "\n"
  every_space    | "\t\u{b}\u{c}\r\n "
  comment        | "\n# 1 2 3, by Zoë\n"
  tight_comments | "#\r#P6\n"
}

type Side = Int where 1 <= it <= 4
type MaxLevel = Int where 1 <= it <= 65535

data AnyImage { gaps: (Gap, Gap, Gap), width: Side, height: Side, max_level: MaxLevel, level: u8 }

fn AnyImage.file(self) -> List<u8> {
  header = "P6{@gaps.0.typed}{@width}{@gaps.1.typed}{@height}{@gaps.2.typed}{@max_level}\n"
  level = u8(min(Int(@level), @max_level))
  sample: List<u8> = if @max_level < 256 { [level] } else { [0, level] }
  concat([header, List.filled(3 * @width * @height, sample).flat_map(bytes => bytes)])
}

test "a whole image is replaced, but not once it's cut, or has anything after it" (
  drawn: AnyImage,
  cut: u8,
  added: u8,
) with scenarios {
  set_time_limit(120s)
  whole = drawn.file()
  expect_replaced_only_if(true, whole)
  expect_replaced_only_if(false, whole[..whole.size - 1 - Int(cut) % (whole.size - 1)])
  expect_replaced_only_if(false, whole + [added])
  expect_replaced_only_if(false, whole + whole)
}

test "a file that only begins like a PPM image isn't replaced, though an empty one is" (
  matching: u8,
  rest: List<u8>,
) with scenarios {
  set_time_limit(120s)
  held = concat(["P6\n"[..Int(matching % 4)], rest])
  expect_replaced_only_if(held.is_empty(), held)
}

test "a header may have white space of any kind, and comments of any length" with scenarios {
  (space, comment) = (each(" ", "\t", "\r", "\u{b}", "\u{c}"), each("", "#{"x".repeat(9000)}\n"))
  gap = comment + space

  // The pixel looks like more of the header.
  expect_replaced_only_if(true, "P6{gap}01{gap}1{gap}255{gap}{each("#a\n", "\n\n\n", "123")}")
}

test "a file with a faulty header isn't replaced" with scenarios {
  start = each(
    "P60 is the portable on the top tier.\n",
    "P6",
    "P6#",
    "P6 ",
    "P3\n1 1 255\n",
    "p6\n1 1 255\n",
    " P6\n1 1 255\n",
    "P61 1 255\n",
    "P6 +1 1 255\n",
    "P6 1x1 255\n",
    "P6 0 1 255\n",
    "P6 1 1 0\n",
    "P6 1 1 255x",
    "P6 1 1 65536\nabc",
    "P6 1 1 255#\n",
    "P6 4294967296 4294967296 255\n",
    "P6 18446744073709551617 1 255\n",
  )

  expect_replaced_only_if(false, start + each("", "abc"))
}

test "a file that can't be read isn't replaced" with scenarios {
  held = each("", old_image)
  with_plans(() => {
    write_file("locked", held)
    file_details.chmod("locked", 0o200)
    expect is_refusal(run_command("plan locked -p 100"), "locked")
    file_details.chmod("locked", 0o600)
    expect read_file("locked") == held
  })
}

test "the image isn't saved under the name of another format" with scenarios {
  ending = each("svg", "png", "jpg", "jpeg", "gif", "pdf", "Jpeg")
  name = "{each("tower", "tower.ppm", "")}.{each(ending, ending.upper_ascii())}"
  with_plans(() => {
    names = io.list_names(".")
    expect is_refusal(run_command("plan {name} -p 100"), name)
    expect io.list_names(".") == names
  })
}

test "another format's name counts only as the ending" with scenarios {
  name = each("tower.svg.ppm", "towersvg", "tower.svgs")
  with_plans(() => { expect run_command("plan {name} -p 100").exit_code == 0 })
}
