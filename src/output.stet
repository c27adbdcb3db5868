// Writes the image and the report, and never in place of a file that holds something else (rule 9
// in NOTES.md). Wherever `out` is none, the image goes to standard output.
import cli
import io
import ./image { Image }
import ./ppm

// Why the image can't be saved as OUT.
pub type Refusal = other_format | other_contents | unreadable(io.Error)

pub fn Refusal.reason(self) -> LogLine {
  match self {
    :other_format => "that's the name of another format"
    :other_contents => "that file holds something else"
    :unreadable(e) => "that file can't be read, and may hold something else ({e})"
  }
}

const other_formats: List<Text> = [".svg", ".png", ".jpg", ".jpeg", ".gif", ".pdf"]

// Returns the `out` that OUT names, unless that name is refused.
pub fn choose(named: cli.FileOrDash) -> Path? {
  // Standard output is printed to by any of its names, since a save would replace its file.
  out = if is_stdout(named) { none } else { named.path() }
  if out is some(path) { check_name(path, named.text()) }
  out
}

fn is_stdout(out: cli.FileOrDash) -> Bool {
  path = out.path() else return true

  // `save_or_print` prints for these two names, even on a system that has no such files.
  out.text() is "/dev/stdout" | "/dev/fd/1" or io.is_same_file(path, "/dev/stdout")
}

// A pipe or a device may have any name.
fn check_name(out: Path, name: Str) {
  if io.stat(out) is some(found) and found.kind != :file { return }
  if other_formats.any(ending => name.lower_ascii().ends_with(ending)) { fail Refusal.other_format }
}

pub fn write_image(out: Path?, image: Image) {
  encoded = ppm.encode(image)

  // This comes last, since the file may have changed while the image was being made.
  if out is some(path) { check_contents(path) }
  io.save_or_print(out, add => add(encoded))
}

// A pipe or a device is never read.
fn check_contents(out: Path) {
  claim if succeeds {
    last io.stat(out) returned found
      and if found is some(file) and file.kind == :file {
        ppm.is_empty(out) returned true
          or (last ppm.read_header(out) returned some(header)
            and ppm.is_whole_image(header, file.size))
      }
  }

  some(file) = io.stat(out) else return
  if file.kind != :file { return }
  contents = ppm.contents_of(out, file.size) catch e { fail Refusal.unreadable(e) }
  if contents == :other { fail Refusal.other_contents }
}

// The report mustn't end up inside the image.
pub fn write_report(out: Path?, report: Str) {
  if out is none { write_stderr(report) } else { io.write_stdout(report) }
}

// `io.print_error` would ignore a write that fails.
fn write_stderr(bytes: [u8]) {
  if Stderr.write(bytes) is :failed(reason) { fail io.Error { path: "standard error", reason } }
}
