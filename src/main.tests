// These tests run the real main on a simulated machine.
import server/scenarios { CommandResult, run_command }

const two_sets = """
  picture
    W.W.WWWW
    ........

  set Crisp
    sharpness 100
    dots stripes 20
  set Soft
    sharpness 0
    dots triads 20
  """

fn with_tool(scene: fn()) {
  files: List<(Str, [u8])> = [("plan", two_sets), ("typo", "set A\n  beam wide")]
  scenarios.run(main, autostart: false, files: files, scene)
}

test "the report names what each set blurs" with scenarios {
  expected = """
    The picture is 8 by 2, with 10 details (neighbors that differ).
    A detail is blurred if its contrast on a set is below 15.

    1. Crisp: keeps every detail

    2. Soft: blurs 3 details
      . and W in 3 places: contrast 100 as typed, 3 at worst
      row 1 |W.W.    |

    """
  with_tool(() => {
    expect run_command("plan") == CommandResult { stdout: expected }
  })
}

test "the chosen contrast decides what's flagged" with scenarios {
  with_tool(() => {
    expect run_command("plan --contrast 0").stdout.count("keeps every detail") == 2
    expect run_command("plan --contrast 100").stdout.count("blurs 10 details") == 2
    expect run_command("plan --contrast 101").exit_code == 2
  })
}

test "a mistake in the plan exits with 1, and a missing plan with 2" with scenarios {
  with_tool(() => {
    mistake = "tvglow: line 2: beam must be a whole number from 10 to 300\n"
    expect run_command("typo") == CommandResult { exit_code: 1, stderr: mistake }
    expect run_command("x")
      == CommandResult { exit_code: 2, stderr: "tvglow: \"x\": no such file or folder\n" }
  })
}
