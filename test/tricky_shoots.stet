// Runs the built program on the shoots in photos/tricky/, which a photographer sent in. Each could
// give a picture that misdescribes its room.
import error
import exec
import io

const photos = embed "photos/tricky/"

fn check(holds: Bool, what: Str) {
  if not holds { fail error.other("expected {what}") }
}

type Options = whole | listing | singles

// Returns the report. The pictures are saved in a folder such as logo-listing.
fn run(name: Str, options: Options, exit_code: Int = 0) -> Text {
  program = Env.get("PROGRAM") else fail error.other("PROGRAM isn't set")
  (from, to) = (exec.any_argument(name), exec.any_argument("{name}-{options.name}"))
  ran = match options {
    :whole => exec.run("{program} {from} {to}", timeout: 5m)
    :listing => exec.run("{program} --listing {from} {to}", timeout: 5m)
    :singles => exec.run("{program} --listing --singles {from} {to}", timeout: 5m)
  }

  report = ran.unchecked_output.utf8_lossy()
  check(ran.status == :exited(exit_code), "{name} to exit with {exit_code}, after {report}")
  report
}

fn check_half_copied() {
  report = run("half-copied", :singles, exit_code: 1)
  expected = """
    Unmatched
      padded.jpg: no overlap was found; saved as padded.jpg, 900 x 600
      study.jpg: it's damaged or cut short

    """
  check(report == expected, "{expected}, but got {report}")
  check(io.list_names("half-copied-singles") == ["padded.jpg"], "just the whole photo's single")
}

fn main() {
  for (name, file) in photos {
    (folder, some(photo)) = name.cut('/') else continue
    io.make_folders("./{folder}")
    io.save("./{folder}/{photo}", file, durable: false)
  }

  check_half_copied()
}
