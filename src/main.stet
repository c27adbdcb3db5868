// The command line and the files.
import cli
import io
import system
import ./plan { Mistake }
import ./ppm
import ./preview
import ./television { Percent }

type ImageSize = Int where 100 <= it <= 10_000

// Previews typed pixel art on a tower of old televisions, and reports the details that each blurs.
data Options {
  plan: cli.File,            // the picture and the sets
  out: cli.FileOrDash,       // the PPM file to write, or - for standard output
  contrast: Percent = 10,    // flag details below this contrast, where black to white is 100
  pixels: ImageSize = 2400,  // the length of the image's longer side
  no_marks: Bool,            // leave the marks off the screens
}

Options is cli.Cli {
  plan as "PLAN", out as "OUT", contrast as "-c --contrast", pixels as "-p --pixels"
}

// What would have been written into the plan.
type PlanClash = image | standard_output | standard_error

// Why the image can't be saved as OUT.
type Refusal = other_format | other_contents | unreadable(io.Error)

const other_formats: List<Text> = [".svg", ".png", ".jpg", ".jpeg", ".gif", ".pdf"]

// A file is written only after a plan was read without a mistake, and never over that plan.
claim never uses files except [files.read, io.save_or_print]

claim before io.save_or_print(out, _) {
  last io.read_text(plan_path, _) returned text
    and plan.parse(text) returned _
    and if out is some(path) { last io.is_same_file(plan_path, path) returned false }
}

// Nor is it written over anything but a PPM image. That's looked at after the image is made.
claim before io.save_or_print(out, _) {
  if out is some(path) {
    after preview.make returned _ { check_contents(path) returned _ }
  }
}

fn run(options: Options) {
  // What's printed is the report for this plan, at the chosen contrast.
  claim before preview.make(shown, contrast, _, _) {
    last plan.parse(_) returned parsed and identical(shown, parsed) and contrast == options.contrast
  }

  claim before io.write_stdout(printed) {
    last preview.make returned made and printed == made.report().bytes
  }

  claim before Stderr.write(printed) {
    last preview.make returned made and printed == made.report().bytes
  }

  // A run that couldn't write its report doesn't succeed.
  claim if succeeds { io.write_stdout returned _ or Stderr.write returned :done }

  // Standard error comes first, since any other failure is reported there.
  plan_path = options.plan.path()
  if is_redirected("/dev/stderr", plan_path) { fail PlanClash.standard_error }
  if is_redirected("/dev/stdout", plan_path) { fail PlanClash.standard_output }
  if options.out.path() is some(path) and io.is_same_file(plan_path, path) { fail PlanClash.image }

  parsed = plan.parse(io.read_text(plan_path))

  // Standard output is printed to by any of its names, since a save would replace its file.
  out = if is_stdout(options.out) { none } else { options.out.path() }
  if out is some(path) { check_name(path, options.out.text()) }

  made = preview.make(parsed, options.contrast, options.pixels, has_marks: not options.no_marks)
  encoded = ppm.encode(made.image)

  // This comes last, since the file may have changed while the image was being made.
  if out is some(path) { check_contents(path) }
  io.save_or_print(out, add => add(encoded))

  // The report mustn't end up inside the image.
  if out is none { write_stderr(made.report()) } else { io.write_stdout(made.report()) }
}

// `io.print_error` would ignore a write that fails.
fn write_stderr(bytes: [u8]) {
  if Stderr.write(bytes) is :failed(reason) { fail io.Error { path: "standard error", reason } }
}

// A terminal or a socket doesn't count, since it can carry the plan in and the report out.
fn is_redirected(stream: Path, file: Path) -> Bool {
  io.stat(file)?.kind == :file and io.is_same_file(stream, file)
}

fn is_stdout(out: cli.FileOrDash) -> Bool {
  path = out.path() else return true

  // `save_or_print` prints for these two names, even on a system that has no such files.
  out.text() is "/dev/stdout" | "/dev/fd/1" or io.is_same_file(path, "/dev/stdout")
}

// A pipe or a device may have any name.
fn check_name(out: Path, name: Str) {
  if io.stat(out) is some(found) and found.kind != :file { return }
  if other_formats.any(ending => name.lower_ascii().ends_with(ending)) { fail Refusal.other_format }
}

// A pipe or a device is never read.
fn check_contents(out: Path) {
  claim if succeeds {
    last io.stat(out) returned found
      and if found is some(file) and file.kind == :file {
        ppm.is_empty(out) returned true
          or (last ppm.read_header(out) returned some(header)
            and ppm.is_whole_image(header, file.size))
      }
  }

  some(file) = io.stat(out) else return
  if file.kind != :file { return }
  contents = ppm.contents_of(out, file.size) catch e { fail Refusal.unreadable(e) }
  if contents == :other { fail Refusal.other_contents }
}

fn Refusal.reason(self) -> LogLine {
  match self {
    :other_format => "that's the name of another format"
    :other_contents => "that file holds something else"
    :unreadable(e) => "that file can't be read, and may hold something else ({e})"
  }
}

fn describe(mistake: Mistake) -> Text {
  if mistake.line is some(line) { "line {line}: {mistake.message}" } else { mistake.message }
}

fn main() -> u8 {
  options = cli.read<Options>("tvglow") catch e { return cli.report(e) }
  run(options) catch failure {
    return match failure {
      Mistake(mistake) => io.report(1, "tvglow: {system.unquoted_line(describe(mistake))}")
      PlanClash(:image) => io.report(2, "tvglow: the image would overwrite the plan")
      PlanClash(:standard_output) => {
        io.report(2, "tvglow: standard output is redirected to the plan")
      }
      PlanClash(:standard_error) => 2  // A message would land in the plan.
      Refusal(refusal) => {
        io.report(2, "tvglow: won't save a PPM image as {options.out}: {refusal.reason()}")
      }
      io.Error(e) => io.report(2, "tvglow: {e}")
    }
  }

  0
}
