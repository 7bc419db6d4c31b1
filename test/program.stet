// Runs the built program for a script, on folders that are in the script's own.
import error
import exec
import ./checks { check }

// `singles` stands for --listing --singles.
pub type Options = whole | listing(max_side: Int?) | singles(max_side: Int?)

// Names a folder for what these options make of a shoot, such as logo-listing-2000.
pub fn Options.out_for(self, photos: Str) -> Text {
  (kind, max_side) = match self {
    :whole => ("whole", none)
    :listing(side) => ("listing", side)
    :singles(side) => ("singles", side)
  }

  if max_side is some(side) { "{photos}-{kind}-{side}" } else { "{photos}-{kind}" }
}

pub data Run { exit_code: Int, report: Text, errors: Text }

pub fn run(photos: Str, out: Str, options: Options, cores: Int? = none) -> Run {
  var start = exec.Start {}
  if cores is some(count) { start.settings.push(exec.any_env("STET_CORES", "{count}")) }

  ran = exec.run(command(photos, out, options), start, timeout: 5m)
  errors = ran.error.utf8_lossy()
  :exited(exit_code) = ran.status else fail error.other("it was killed as it made {out}: {errors}")
  Run { exit_code, report: ran.unchecked_output.utf8_lossy(), errors }
}

// Runs it, and fails unless it exits with 0.
pub fn report_on(photos: Str, out: Str, options: Options, cores: Int? = none) -> Text {
  ran = run(photos, out, options, cores)
  check(ran.exit_code == 0, "{out} to be made, but got {ran}")
  ran.report
}

fn command(photos: Str, out: Str, options: Options) -> Command {
  built = Env.get("PROGRAM") else fail error.other("PROGRAM isn't set")
  (from, to) = (exec.any_argument(photos), exec.any_argument(out))
  match options {
    :whole => "{built} {from} {to}"
    :listing(none) => "{built} --listing {from} {to}"
    :listing(some(side)) => "{built} --listing --max-side {side} {from} {to}"
    :singles(none) => "{built} --listing --singles {from} {to}"
    :singles(some(side)) => "{built} --listing --singles --max-side {side} {from} {to}"
  }
}
