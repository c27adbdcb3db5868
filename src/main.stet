// The command line and the files. No other module uses a port.
import cli
import io
import system
import ./plan { Mistake }
import ./preview
import ./television { Percent }

// Previews typed pixel art on a tower of old televisions, and reports the details that each blurs.
data Options {
  plan: cli.File,          // the picture and the sets
  contrast: Percent = 15,  // flag details below this contrast, where black to white is 100
}

Options is cli.Cli { plan as "PLAN", contrast as "-c --contrast" }

fn run(options: Options) {
  made = preview.make(plan.parse(io.read_text(options.plan.path())), options.contrast)
  io.write_stdout(made.report)
}

fn describe(mistake: Mistake) -> Text {
  if mistake.line is some(line) { "line {line}: {mistake.message}" } else { mistake.message }
}

fn main() -> u8 {
  options = cli.read<Options>("tvglow") catch e { return cli.report(e) }
  run(options) catch failure {
    return match failure {
      Mistake(mistake) => io.report(1, "tvglow: {system.unquoted_line(describe(mistake))}")
      io.Error(e) => io.report(2, "tvglow: {e}")
    }
  }

  0
}
