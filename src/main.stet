// wideroom PHOTOS OUT
//
// Every photo is read twice: once to find what it overlaps, and again to be blended. That way a
// whole shoot never has to fit in memory. Only this module touches files.
import cli
import cores
import crc
import io
import system
import ./canvas { Canvas }
import ./formats/jpeg_writer
import ./formats/photo { Source }
import ./layout { Layout }
import ./overlaps { Survey }
import ./pictures { Picture }
import ./report { View }
import ./shoot { Photo, Reading, Shoot }

// No file that's already there is changed or removed.
claim never uses files except [io.list, io.list_names, io.read, io.make_folders, io.save_new]

// Sorts the photos in the folder PHOTOS by room, and saves a wide view of each room in OUT.
data Options { photos: cli.File, out: cli.File }

Options is cli.Cli { photos as "PHOTOS", out as "OUT" }

table Outcome | exit_code: u8 {
  done        | 0
  some_unread | 1
  not_started | 2
  output_lost | 3
}

// Why a run couldn't start, or a view couldn't be made.
type Refusal { reason: Text }

fn main() -> u8 {
  options = cli.read<Options>("wideroom") catch e { return cli.report(e) }
  (folder, out) = (options.photos.path(), options.out.path())
  names = prepare(folder, out) catch e { return complain(:not_started, e.reason) }

  surveyed = cores.map(names, name => survey(folder, name)).filter_map(each => each)
  if surveyed.is_empty() {
    return complain(:not_started, "there are no photos in {options.photos}")
  }

  checksums = surveyed.map(each => each.1)
  sorted = Shoot(surveyed.map(each => each.0))
  var views = List<View>()
  for i, plan in sorted.layouts() {
    var view = View { file_name: "room-{i + 1}.jpg", layout: plan }
    save(stitch(folder, sorted, checksums, plan), "{out}/{view.file_name}") catch e {
      view.problem = e.reason
    }

    views.push(view)
  }

  io.write_stdout(report.write(sorted, views)) catch e {
    return complain(:output_lost, "the report was lost: {e}")
  }

  if views.any(view => view.problem is not none) {
    return complain(:output_lost, "some views weren't saved")
  }

  if sorted.photos.any(each => each.reading is :unreadable(_)) {
    return complain(:some_unread, "some files couldn't be read as photos")
  }

  Outcome.done.exit_code
}

fn complain(outcome: Outcome, message: Str) -> u8 {
  io.report(outcome.exit_code, "wideroom: {system.unquoted_line(message)}")
}

// Makes the output folder, and returns the names of the files to read.
fn prepare(folder: Path, out: Path) -> List<Text> {
  {
    entries = io.list(folder)
    io.make_folders(out)

    // Views from an earlier run would get mixed up with this one's.
    earlier =
      io.list_names(out).first_where(name => name.starts_with("room-") and name.ends_with(".jpg"))
    if earlier is some(name) {
      fail Refusal {
        reason: "the output folder already has {name}, so choose another or move that",
      }
    }

    entries.filter(entry => entry.stat.kind is :file | :link).map(entry => entry.name)
  } catch io.Error(e) {
    fail Refusal { reason: e.unquoted() }
  }
}

// Returns a photo and its file's checksum, or none for a hidden file such as .DS_Store.
fn survey(folder: Path, name: Str) -> (Photo, u32)? {
  file = io.read("{folder}/{name}") catch e {
    return (Photo { name, reading: :unreadable(e.unquoted()) }, 0)
  }

  reading = Reading.surveyed(survey_of(photo.open(file))) catch problem {
    if problem is :other_format and name.starts_with(".") { return none }
    Reading.unreadable(problem.message)
  }

  (Photo { name, reading }, crc.crc32(0, file))
}

fn survey_of(source: Source) -> Survey {
  (width, height) = source.size()
  (small_width, small_height) = pictures.size_within(width, height, overlaps.working_side)
  Survey.of_working(width, height, source.resized(small_width, small_height).0)
}

fn stitch(folder: Path, sorted: Shoot, checksums: [u32], plan: Layout) -> Picture {
  var canvas = Canvas(plan)
  for batch in plan.placements.chunks(cores.count()) {
    pictures = cores.map(batch, each => {
      read_again(folder, sorted.photos[each.shot.photo].name, checksums[each.shot.photo])
    })

    for i, picture in pictures { canvas.add(picture, batch[i]) }
  }

  canvas.finish()
}

fn read_again(folder: Path, name: Str, checksum: u32) -> Picture {
  file = io.read("{folder}/{name}") catch e { fail Refusal { reason: e.unquoted() } }
  changed = Refusal { reason: "{name} changed while it was being used" }
  if crc.crc32(0, file) != checksum { fail changed }
  photo.decode(file) catch _ { fail changed }
}

fn save(view: Picture, path: Path) {
  io.save_new(path, jpeg_writer.encode(view)) catch e { fail Refusal { reason: e.unquoted() } }
}
