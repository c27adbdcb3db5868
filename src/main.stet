// The command line, the steps of a run and its exit code. The claims here cover all that it calls.
import cli
import io
import system
import ./clashes { PlanClash }
import ./output { Refusal }
import ./plan { Mistake }
import ./preview
import ./television { Percent }

type ImageSize = Int where 100 <= it <= 10_000

// Previews typed pixel art on a tower of old televisions, and reports the details that each blurs.
data Options {
  plan: cli.File,            // the picture and the sets
  out: cli.FileOrDash,       // the PPM file to write, or - for standard output
  contrast: Percent = 10,    // flag details below this contrast, where black to white is 100
  pixels: ImageSize = 2400,  // the length of the image's longer side
  no_marks: Bool,            // leave the marks off the screens
}

Options is cli.Cli {
  plan as "PLAN", out as "OUT", contrast as "-c --contrast", pixels as "-p --pixels"
}

// A file is written only after a plan was read without a mistake, and never over that plan.
claim never uses files except [files.read, io.save_or_print]

claim before io.save_or_print(out, _) {
  last io.read_text(plan_path, _) returned text
    and plan.parse(text) returned _
    and if out is some(path) { last io.is_same_file(plan_path, path) returned false }
}

// Nor is it written over anything but a PPM image. That's looked at after the image is made.
claim before io.save_or_print(out, _) {
  if out is some(path) {
    after preview.make returned _ { output.check_contents(path) returned _ }
  }
}

fn run(options: Options) {
  // What's printed is the report for this plan, at the chosen contrast.
  claim before preview.make(shown, contrast, _, _) {
    last plan.parse(_) returned parsed and identical(shown, parsed) and contrast == options.contrast
  }

  claim before io.write_stdout(printed) {
    last preview.make returned made and printed == made.report().bytes
  }

  claim before Stderr.write(printed) {
    last preview.make returned made and printed == made.report().bytes
  }

  // A run that couldn't write its report doesn't succeed.
  claim if succeeds { io.write_stdout returned _ or Stderr.write returned :done }

  plan_path = options.plan.path()
  clashes.check(plan_path, options.out.path())
  parsed = plan.parse(io.read_text(plan_path))
  out = output.choose(options.out)
  made = preview.make(parsed, options.contrast, options.pixels, has_marks: not options.no_marks)
  output.write_image(out, made.image)
  output.write_report(out, made.report())
}

fn describe(mistake: Mistake) -> Text {
  if mistake.line is some(line) { "line {line}: {mistake.message}" } else { mistake.message }
}

fn main() -> u8 {
  options = cli.read<Options>("tvglow") catch e { return cli.report(e) }
  run(options) catch failure {
    return match failure {
      Mistake(mistake) => io.report(1, "tvglow: {system.unquoted_line(describe(mistake))}")
      PlanClash(:image) => io.report(2, "tvglow: the image would overwrite the plan")
      PlanClash(:standard_output) => {
        io.report(2, "tvglow: standard output is redirected to the plan")
      }
      PlanClash(:standard_error) => 2  // A message would land in the plan.
      Refusal(refusal) => {
        io.report(2, "tvglow: won't save a PPM image as {options.out}: {refusal.reason()}")
      }
      io.Error(e) => io.report(2, "tvglow: {e}")
    }
  }

  0
}
