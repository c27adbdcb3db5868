// Keeps a run from writing into its own plan (rule 9 in NOTES.md).
import io

// What would have been written into the plan.
pub type PlanClash = image | standard_output | standard_error

// Fails if either stream, or OUT, leads to the plan.
pub fn check(plan: Path, out: Path?) {
  // Standard error comes first, since any other failure is reported there.
  if is_redirected("/dev/stderr", plan) { fail PlanClash.standard_error }
  if is_redirected("/dev/stdout", plan) { fail PlanClash.standard_output }
  if out is some(path) and io.is_same_file(plan, path) { fail PlanClash.image }
}

// A terminal or a socket doesn't count, since it can carry the plan in and the report out.
fn is_redirected(stream: Path, file: Path) -> Bool {
  io.stat(file)?.kind == :file and io.is_same_file(stream, file)
}
