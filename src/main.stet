// wideroom [--listing [--singles] [--max-side N]] PHOTOS OUT
//
// Every photo is read twice: once to find what it overlaps, and again to be blended. That way a
// whole shoot never has to fit in memory. Only this module touches files.
import cli
import cores
import crc
import io
import parallel
import system
import ./canvas { Canvas, Layer }
import ./consensus
import ./formats/jpeg_stream { Mark }
import ./formats/jpeg_writer
import ./formats/photo { Source }
import ./formats/problem { Problem }
import ./groups { Style }
import ./layout { Layout }
import ./overlaps
import ./pictures { Picture, Side }
import ./report { Singles, View }
import ./shoot { Photo, Reading, Shoot }
import ./singles
import ./surveys { Survey }

// No file that's already there is changed or removed.
claim never uses files except [
  io.list_names,
  io.stat_no_follow,
  io.open,
  io.File.read_at,
  io.read,
  io.make_folders,
  io.save_new,
]

// However large a file is, it can't take more memory than this.
claim before io.read(_, most) { most <= 1 << 32 }

// No group or view depends on the time or on chance. A save uses both for its temporary file.
claim never uses Clock except [io.save_new]
claim never uses Random except [io.save_new]

// The trials are only run by the one function that's proved to give them nothing but evidence.
claim never uses consensus.find except [overlaps.search]

// Sorts the photos in the folder PHOTOS by room, and saves a wide view of each room in OUT.
data Options {
  photos: cli.File,
  out: cli.File,
  listing: Bool,       // make each view upright, and crop it to what its photos cover
  singles: Bool,       // with --listing, also save each unmatched photo, as a JPEG of the same name
  max_side: MaxSide?,  // with --listing, shrink each picture until its longer side is at most N
}
  where listing or not singles, "--singles needs --listing",
    listing or max_side is none, "--max-side needs --listing"

type MaxSide = Int where 100 <= it <= jpeg_writer.max_side

Options is cli.Cli { photos as "PHOTOS", out as "OUT", max_side as "--max-side N" }

fn Options.longest_side(self) -> Side { @max_side else jpeg_writer.max_side }

fn Options.style(self) -> Style {
  if @listing { :listing(@longest_side()) } else { :whole }
}

table Outcome | exit_code: u8 {
  done        | 0
  some_unread | 1
  not_started | 2
  output_lost | 3
}

// Why a run couldn't start, or a view couldn't be made.
type Refusal { reason: Text }

fn main() -> u8 {
  // What's printed is the report, and that's on all the files that were found in the folder.
  claim before io.write_stdout(text) {
    last report.write returned written and text == written.bytes
  }

  claim before report.write(shoot, _, _) {
    last prepare returned names and accounts_for(shoot.photos, names)
  }

  // A single that the report is told was saved has been.
  claim before report.write(_, _, reported) {
    every _, single in reported { single.problem is not none or was_saved(single) }
  }

  // Those would hold if nothing were printed. A run that sorts a folder and ends well has printed.
  claim if result <= 1 {
    after prepare(_, _) returned _ { io.write_stdout returned _ }
  }

  options = cli.read<Options>("wideroom") catch e { return cli.report(e) }
  (folder, out) = (options.photos.path(), options.out.path())
  names = prepare(folder, out) catch e { return complain(:not_started, e.reason) }

  (photos, visits) = survey_all(folder, names)
  if photos.is_empty() {
    return complain(:not_started, "there are no photos in {options.photos}")
  }

  sorted = Shoot(photos)
  var views = List<View>()
  for i, plan in sorted.layouts(options.style()) {
    views.push(View { file_name: "room-{i + 1}.jpg", layout: plan })
  }

  save_views(folder, out, sorted, visits, cores.count(), edit views)

  // These come after the views, so that a photo named room-1.png can't cost a group its view.
  saved_singles = if options.singles {
    save_singles(folder, out, sorted, visits, options.longest_side())
  } else {
    Singles()
  }

  io.write_stdout(report.write(sorted, views, saved_singles)) catch e {
    return complain(:output_lost, "the report was lost: {e}")
  }

  if views.any(view => view.problem is not none) {
    return complain(:output_lost, "some views weren't saved")
  }

  if saved_singles.any((_, single) => single.problem is not none) {
    return complain(:output_lost, "some singles weren't saved")
  }

  if sorted.photos.any(each => each.reading is :unreadable(_)) {
    return complain(:some_unread, "some files couldn't be read as photos")
  }

  Outcome.done.exit_code
}

fn complain(outcome: Outcome, message: Str) -> u8 {
  claim result == outcome.exit_code

  io.report(outcome.exit_code, "wideroom: {system.unquoted_line(message)}")
}

// Makes the output folder, and returns the names of the files to read.
fn prepare(folder: Path, out: Path) -> List<Text> {
  {
    names = io.list_names(folder)
    io.make_folders(out)

    // Views from an earlier run would get mixed up with this one's.
    earlier =
      io.list_names(out).first_where(name => name.starts_with("room-") and name.ends_with(".jpg"))
    if earlier is some(name) {
      fail Refusal {
        reason: "the output folder already has {name}, so choose another or move that",
      }
    }

    names.filter(name => may_be_file("{folder}/{name}"))
  } catch io.Error(e) {
    fail Refusal { reason: e.unquoted() }
  }
}

// A damaged card may list a name that it can't look up. Reading that file will say why.
fn may_be_file(path: Path) -> Bool {
  found = io.stat_no_follow(path) catch _ { return true }
  found?.kind is none | some(:file | :link)
}

// What a file's first reading leaves for its second.
data Visit { checksum: u32 = 0, marks: List<Mark> = [] }

// Whether each name is that of as many photos as files, unless it's a hidden file that's left out.
spec fn accounts_for(photos: [Photo], names: [Text]) -> Bool {
  every name: Text {
    photos.count(each => each.name == name) == names.count(each => each == name)
      or name.starts_with(".")
        and photos.count(each => each.name == name) < names.count(each => each == name)
  }
}

fn survey_all(folder: Path, names: [Text]) -> (List<Photo>, List<Visit>) {
  claim accounts_for(result.0, names)

  var photos = List<Photo>(), visits = List<Visit>()
  for at, each in take cores.map(names, name => survey(folder, name)) {
    invariant accounts_for(photos, names[..at])

    some((found, visit)) = take each else continue
    photos.push(found)
    visits.push(visit)
  }

  (photos, visits)
}

// Returns none for a hidden file such as .DS_Store.
fn survey(folder: Path, name: Str) -> (Photo, Visit)? {
  claim if result is some((found, _)) { found.name == name } else { name.starts_with(".") }

  file = read_if_photo("{folder}/{name}") catch e {
    return (Photo { name, reading: :unreadable(e.unquoted()) }, Visit {})
  }

  checksum = crc.crc32(0, file)
  (width, height, working, marks) = shrink(opened(file)) catch reason {
    if reason is :other_format and name.starts_with(".") { return none }
    return (Photo { name, reading: :unreadable(reason.message) }, Visit {})
  }

  (
    Photo { name, reading: :surveyed(Survey.of_working(width, height, working)) },
    Visit { checksum, marks },
  )
}

// Even uncompressed, at eight bytes a pixel, this is more than any camera's photo takes.
const max_file_size = 1 << 32

// Returns only the first bytes of any other file, since a video may not fit in memory.
fn read_if_photo(path: Path) -> List<u8> {
  var start = List.filled(photo.signature_size, u8(0))
  size = io.open(path).read_at(0, edit start)
  start.truncate(size)
  if photo.is_photo(start) { io.read(path, max_file_size) } else { start }
}

// The file's bytes are freed before its pixels are worked out.
fn opened(take file: List<u8>) -> Source {
  claim never panics

  photo.open(file)
}

// Returns a photo's own size, its working copy and its marks.
fn shrink(take source: Source) -> (Side, Side, Picture, List<Mark>) {
  claim never panics

  (width, height) = source.size()
  (small_width, small_height) = pictures.size_within(width, height, surveys.working_side)
  (working, marks) = source.resized(small_width, small_height)
  (width, height, working, marks)
}

type CoreCount = Int where 1 <= it <= 256

// Each crew makes its share of the views in turn, and idle cores help to paint their bands. A crew
// holds a room's photos, so there are no more than it takes to keep the cores busy.
fn save_views(
  folder: Path,
  out: Path,
  sorted: Shoot,
  visits: [Visit],
  core_count: CoreCount,
  edit views: [View],
) {
  claim every i, view in views { identical(view.layout, (old views)[i].layout) }

  tallest = views.map(view => view.layout.height).max() else return
  count = min((4 * core_count).ceil_div(canvas.band_count(tallest)), core_count)
  problems = cores.map(List.filled_by(count, crew => crew), crew => {
    List.filled_by(views.size.ceil_div(count), turn => {
      view = try views.get(turn * count + crew)
      save(stitch(folder, sorted, visits, core_count, view.layout), out, view.file_name) catch e {
        return some(e.reason)
      }

      none
    })
  })

  for i, edit view in views { view.problem = problems[i % count][i / count] }
}

// They're saved in the report's order, so if two want one name, the first always gets it.
fn save_singles(
  folder: Path,
  out: Path,
  sorted: Shoot,
  visits: [Visit],
  max_side: Side,
) -> Singles {
  // Every unmatched photo that could be read has a single, which is of that photo. No other has
  // one.
  claim every number: Size {
    result.has(number)
      == (sorted.rooms.unmatched.has(number)
        and sorted.photos.get(number)?.reading is some(:surveyed(_)))
  }

  claim every number, single in result { singles.is_single_of(single, sorted, number) }
  claim every _, single in result { single.problem is not none or was_saved(single) }

  var made = Singles()
  for number in sorted.rooms.unmatched {
    var single = singles.view_of(sorted, number, max_side) else continue
    save(stitch(folder, sorted, visits, 1, single.layout), out, single.file_name) catch e {
      single.problem = e.reason
    }

    made[number] = single
  }

  made
}

// Whether what was painted from a view's layout has been saved under its name.
spec fn was_saved(view: View) -> Bool {
  any stitch(_, _, _, _, plan) returned file {
    identical(plan, view.layout) and save(file, _, view.file_name) returned _
  }
}

fn stitch(
  folder: Path,
  sorted: Shoot,
  visits: [Visit],
  core_count: CoreCount,
  plan: Layout,
) -> List<u8> {
  var view = Canvas(plan.width, plan.height, plan.max_side)
  {
    for batch in plan.to_paint().chunks(core_count) {
      view.make_room()
      files = batch.map(each => {
        read_again(folder, sorted.photos[each.shot.photo].name, visits[each.shot.photo].checksum)
      })

      layers = parallel.filled_by(batch.size, i => {
        Layer(photo.open(files[i]), visits[batch[i].shot.photo].marks, batch[i])
      })

      for layer in take layers { view.add(layer) }
    }

    view.finish()
  } catch Problem(_) {
    // The same bytes were read without a problem the first time.
    fail changed("a photo")
  }
}

fn read_again(folder: Path, name: Str, checksum: u32) -> List<u8> {
  file = read_if_photo("{folder}/{name}") catch e { fail Refusal { reason: e.unquoted() } }
  if crc.crc32(0, file) != checksum { fail changed(name) }
  file
}

fn changed(name: Str) -> Refusal { Refusal { reason: "{name} changed while it was being used" } }

fn save(view: [u8], out: Path, name: Str) {
  claim if succeeds { io.save_new(path_in(out, name), view) returned _ }

  io.save_new(path_in(out, name), view) catch e { fail Refusal { reason: e.unquoted() } }
}

fn path_in(folder: Path, name: Str) -> Path { "{folder}/{name}" }
