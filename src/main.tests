// These tests run the real main on a simulated machine.
import system { FakeDisk }
import tasks
import server/scenarios { CommandResult, read_file_bytes, run_command, start_command, write_file }
import /test/plain/jpeg_writer as plain_writer
import /test/studio { Camera, facing, furnished_wall, photograph }
import ./formats/jpeg

// The photo's pixels line up with the wall's, so that a view can be compared with the wall.
fn shot(room: Int, x: F64) -> List<u8> {
  camera = Camera { width: 200, height: 150, seed: x.to_int_clamped() }
  plain_writer.encode(
    photograph(furnished_wall(room, 500, 200), facing(x - 0.5, 99.5, span: 200.0), camera)
  )
}

// Runs a test's commands on a machine whose folder `in` has two shots of one room.
fn with_pair(scene: fn()) {
  (left, right) = (shot(1, 110.0), shot(1, 190.0))
  scenarios.run(main, autostart: false, files: [("in/a.jpg", left), ("in/b.jpg", right)], scene)
}

const pair_report = "room-1.jpg, 280 x 150\n  a.jpg\n  b.jpg\n"

test "an unsorted folder becomes a view of each room" with scenarios {
  with_pair(() => {
    write_file("in/0.jpg", shot(2, 270.0))
    write_file("in/c.jpg", shot(3, 110.0))
    write_file("in/d", shot(2, 110.0))
    write_file("in/.e.jpg", shot(2, 190.0))
    write_file("in/.DS_Store", "not a photo")
    write_file("in/rejects/f.jpg", shot(1, 270.0))
    expect run_command("in out") == CommandResult {
      stdout: """
        room-1.jpg, 360 x 150
          d
          .e.jpg
          0.jpg

        room-2.jpg, 280 x 150
          a.jpg
          b.jpg

        Unmatched
          c.jpg: no overlap was found

        """,
    }

    view = jpeg.decode(read_file_bytes("out/room-1.jpg") else panic("no view"))
    wall = furnished_wall(2, 500, 200)
    var error = 0
    for y in 0..150 {
      for x in 0..360 {
        error += (Int(view.blue.at(x, y)) - wall.blue.at(x + 10, y + 25)).abs()
      }
    }

    expect error < 5 * 360 * 150
  })
}

// By how many shades a view of room 1 differs from the wall, on average, where the pair covers it.
fn blur_of(path: Str) -> F64 {
  (view, wall) =
    (jpeg.decode(read_file_bytes(path) else panic("no view")), furnished_wall(1, 500, 200))
  var error = 0
  for y in 5..145 {
    for x in 5..265 {
      error += (Int(view.green.at(x, y)) - wall.green.at(x + 10, y + 25)).abs()
    }
  }

  F64(error) / (260.0 * 140.0)
}

test "smaller copies don't blur what their originals cover" with scenarios {
  with_pair(() => {
    expect run_command("in alone").stdout == pair_report
    for i, side in [140, 170, 150][..each(1..=3)] {
      for name, x in [110.0, 190.0] {
        write_file("in/{name}-{i}", plain_writer.encode(jpeg.decode(shot(1, x)).shrunk_to(side)))
      }
    }

    report = run_command("in out").stdout
    expect report.starts_with("room-1.jpg, 280 x 150\n") and not report.contains("\n\n")
    expect blur_of("out/room-1.jpg") < 1.25 * blur_of("alone/room-1.jpg")
  })
}

test "a file that can't be read is listed, and doesn't stop the rest" with scenarios {
  with_pair(() => {
    write_file("in/cut.jpg", shot(1, 270.0)[..2000])
    write_file("in/empty.jpg", "")
    expect run_command("in out") == CommandResult {
      exit_code: 1,
      stdout: "{pair_report}\nUnmatched\n  cut.jpg: it's damaged or cut short\n  empty.jpg: it isn't a JPEG or a PNG\n",
      stderr: "wideroom: some files couldn't be read as photos\n",
    }
  })
}

test "nor does a file that can't even be looked up" with scenarios {
  with_pair(() => {
    write_file("in/bad.jpg", "")
    scenarios.main_host().edit_disk(disk => { disk.denied = ["in/bad.jpg"] })
    expect run_command("in out") == CommandResult {
      exit_code: 1,
      stdout: "{pair_report}\nUnmatched\n  bad.jpg: in/bad.jpg: access is denied\n",
      stderr: "wideroom: some files couldn't be read as photos\n",
    }
  })
}

test "a video isn't read whole" with Fs, Disk, FileInfo, FileControl = FakeDisk.new() {
  Fs.files["in/tour.mov"] = concat([[0, 0, 0, 20], "ftypqt  ", List.filled(100_000, u8(7))])
  (found, _) = survey("in", "tour.mov") else panic("it was left out")
  expect found.reading is :unreadable("it isn't a JPEG or a PNG")
  expect Fs.read.calls.size == 0
}

test "a folder with no photo that can be read gets just the unmatched list" with scenarios {
  scenarios.run(main, autostart: false, () => {
    write_file("empty/notes.txt", "Kitchen first.\n")
    write_file("empty/a.jpg", "")
    write_file("text/z.jpg", "not a photo\n")
    write_file("text/.DS_Store", "x")
    write_file("text/old/b.jpg", "x")
    (reason, stderr) =
      ("it isn't a JPEG or a PNG", "wideroom: some files couldn't be read as photos\n")
    expect run_command("empty out") == CommandResult {
      exit_code: 1,
      stdout: "Unmatched\n  a.jpg: {reason}\n  notes.txt: {reason}\n",
      stderr,
    }

    expect run_command("text out")
      == CommandResult { exit_code: 1, stdout: "Unmatched\n  z.jpg: {reason}\n", stderr }

    write_file("out/room-3.jpg", "an earlier view\n")
    expect run_command("text out") == CommandResult {
      exit_code: 2,
      stderr: "wideroom: the output folder already has room-3.jpg, so choose another or move that\n",
    }
  })
}

// Runs a command on a machine that has these files, none of which is a photo.
fn expect_run(command: Str, paths: [Str], expected: CommandResult) {
  scenarios.run(main, autostart: false, () => {
    for path in paths { write_file(path, "x") }
    expect run_command(command) == expected
  })
}

fn none_read(names: [Str]) -> CommandResult {
  CommandResult {
    exit_code: 1,
    stdout: "Unmatched\n" + names.map(name => "  {name}: it isn't a JPEG or a PNG\n").join(""),
    stderr: "wideroom: some files couldn't be read as photos\n",
  }
}

test "files are listed in the order of their names' bytes" with scenarios {
  names = ["IMG_10.jpg", "IMG_2.jpg", "Z.jpg", "a.jpg", "cafz.jpg", "café.jpg"]
  paths = names.reversed().map(name => "photos/{name}")
  expect_run("photos out", paths.map(path => path[..]), none_read(names))
}

test "a name is sorted as it is, and not as it's shown" with scenarios {
  expect_run("photos out", ["photos/front\tdoor.jpg", "photos/front hall.jpg"], none_read([
    "front\u{fffd}door.jpg",
    "front hall.jpg",
  ]))
}

test "other files in OUT aren't taken for earlier views" with scenarios {
  paths = ["photos/a.jpg", "out/room-1.png", "out/bedroom-1.jpg", "out/old/room-1.jpg"]
  expect_run("photos out", paths, none_read(["a.jpg"]))
}

test "OUT may be a new folder inside PHOTOS, and options may come last" with scenarios {
  command = "photos photos/views/web --max-side 2048 --singles --listing"
  expect_run(command, ["photos/a.jpg"], none_read(["a.jpg"]))
}

test "a refusal names what's in the way" with scenarios {
  (command, named) = each(
    ("photos used", "room-plan.jpg"),
    ("photos/a.jpg out", "a.jpg"),
    ("--crop photos out", "crop"),
    ("photos out spare", "arguments"),
  )

  scenarios.run(main, autostart: false, () => {
    for path in ["photos/a.jpg", "used/room-plan.jpg"] { write_file(path, "x") }
    ran = run_command(command)
    expect ran.exit_code == 2 and ran.stdout == "" and ran.stderr.contains(named)
  })
}

test "a file that's all zeros isn't a photo, and a hidden one is ignored" with scenarios {
  scenarios.run(main, autostart: false, () => {
    zeros = List.filled(16, u8(0))
    for path in ["one/a.jpg", "two/b.png", "parts/.a.jpg.part", "parts/web/a.jpg"] {
      write_file(path, zeros)
    }

    write_file("two/a.jpg", concat(["JFIF", zeros]))
    expect run_command("--listing parts out")
      == CommandResult { exit_code: 2, stderr: "wideroom: there are no photos in parts\n" }

    write_file("parts/a.jpg", "")
    unread = CommandResult {
      exit_code: 1,
      stdout: "Unmatched\n  a.jpg: it isn't a JPEG or a PNG\n",
      stderr: "wideroom: some files couldn't be read as photos\n",
    }

    expect run_command("one out") == unread
    expect run_command("--listing --singles parts out") == unread
    expect run_command("--listing --singles two out")
      == CommandResult { ..unread, stdout: "{unread.stdout}  b.png: it isn't a JPEG or a PNG\n" }
  })
}

test "a second run gives the same view, and never replaces the first" with scenarios {
  with_pair(() => {
    expect run_command("in one") == CommandResult { stdout: pair_report }
    expect run_command("in two") == CommandResult { stdout: pair_report }
    write_file("in/c.jpg", shot(1, 270.0))
    expect run_command("in one") == CommandResult {
      exit_code: 2,
      stderr: "wideroom: the output folder already has room-1.jpg, so choose another or move that\n",
    }

    expect read_file_bytes("one/room-1.jpg") == read_file_bytes("two/room-1.jpg")
  })
}

test "of two runs into one folder, only one succeeds" with scenarios {
  with_pair(() => {
    (first, second) = (start_command("in out"), start_command("in out"))
    codes = [first.wait_for_exit(1m), second.wait_for_exit(1m)]
    expect codes.count(code => code == 0) == 1
    expect jpeg.decode(read_file_bytes("out/room-1.jpg") else panic("no view")).width() == 280
  })
}

test "a photo that changes between its two readings isn't blended" with scenarios {
  with_pair(() => {
    expect read_again("in", "a.jpg", 0) fails Refusal {
      reason: "a.jpg changed while it was being used",
    }
  })
}

test "only that photo's room loses its view, whichever crew makes it" with scenarios {
  core_count = each(1, 2, 5)
  names = ["1a", "1b", "2a", "2b", "3a", "3b"]
  scenarios.run(main, autostart: false, () => {
    for i, name in names {
      write_file("in/{name}", shot(1 + i / 2, 110.0 + 80.0 * F64(i % 2)))
    }

    io.make_folders("out")
    found = names.filter_map(name => survey("in", name))
    sorted = Shoot(found.map(each => each.0))
    var views = sorted.layouts()
      .map(plan => View { file_name: "{plan.placements[0].shot.photo}.jpg", layout: plan })

    write_file("in/2b", shot(2, 200.0))
    save_views("in", "out", sorted, found.map(each => each.1), core_count, edit views)
    expect views.map(view => view.problem else "") == ["", "2b changed while it was being used", ""]
    expect io.list_names("out") == ["0.jpg", "4.jpg"]
  })
}

test "a run that can't start says why" with scenarios {
  with_pair(() => {
    write_file("none/.DS_Store", "")
    expect run_command("none out")
      == CommandResult { exit_code: 2, stderr: "wideroom: there are no photos in none\n" }
    expect run_command("x out")
      == CommandResult { exit_code: 2, stderr: "wideroom: x: no such file or folder\n" }
    expect run_command("in in/a.jpg").exit_code == 2
    expect run_command("in").exit_code == 2
    expect run_command("--help").stdout.contains("PHOTOS OUT")
  })
}

test "a view that can't be saved is reported, with its photos" with scenarios {
  with_pair(() => {
    scenarios.main_host().edit_disk(disk => { disk.free_bytes = 100 })
    result = run_command("in out")
    expect result.exit_code == 3 and result.stderr == "wideroom: some views weren't saved\n"
    expect result.stdout.starts_with("room-1.jpg wasn't saved: ")
    expect result.stdout.ends_with("\n  a.jpg\n  b.jpg\n")
    expect read_file_bytes("out/room-1.jpg") is none
  })
}

test "a listing view is cropped, and something black in it is kept" with scenarios {
  wall = studio.pasted(furnished_wall(1, 500, 200), Picture.blank(30, 200), 0, 0)
  files = [("in/a.jpg", 109.5, 89.5), ("in/b.jpg", 189.5, 109.5)].map(((name, x, y)) => {
    picture = photograph(wall, facing(x, y, span: 200.0), Camera { width: 200, height: 150 })
    (name, plain_writer.encode(picture))
  })

  scenarios.run(main, autostart: false, () => {
    for (name, file) in files { write_file(name, file) }
    expect run_command("in whole") == CommandResult { stdout: pair_report.replace("150", "170") }
    expect run_command("--listing in out")
      == CommandResult { stdout: pair_report.replace("150", "130") }
    view = jpeg.decode(read_file_bytes("out/room-1.jpg") else panic("no view"))
    expect (view.width(), view.height(), view.green.at(0, 0) < 9) == (280, 130, true)
  })
}

test "--max-side shrinks a view, and never enlarges one" with scenarios {
  with_pair(() => {
    expect run_command("--listing --max-side 100 in small")
      == CommandResult { stdout: pair_report.replace("280 x 150", "100 x 54") }
    view = jpeg.decode(read_file_bytes("small/room-1.jpg") else panic("no view"))
    expect (view.width(), view.height()) == (100, 54)

    expect run_command("--listing in full") == CommandResult { stdout: pair_report }
    expect run_command("--listing --max-side 280 in same") == CommandResult { stdout: pair_report }
    expect read_file_bytes("same/room-1.jpg") == read_file_bytes("full/room-1.jpg")
  })
}

test "a wrong option is refused before the output folder is made" with scenarios {
  with_pair(() => {
    for (options, named) in [
      ("--listing --max-side 99", "--max-side"),
      ("--listing --max-side 65501", "--max-side"),
      ("--listing --max-side wide", "--max-side"),
      ("--listing --max-side 200.5", "--max-side"),
      ("--listing --max-side -200", "--max-side"),
      ("--max-side 2048", "--listing"),
      ("--singles", "--listing"),
      ("--listing --singles --max-side 99", "--max-side"),
    ] {
      result = run_command("{options} in out")
      expect result.exit_code == 2 and result.stdout == "" and result.stderr.contains(named)
      expect not io.exists("out")
    }
  })
}

test "--listing has the same exit codes" with scenarios {
  options = each(
    "--listing",
    "--listing --max-side 100",
    "--listing --max-side 65500",
    "--listing --singles",
    "--singles --max-side 2048 --listing",
  )
  scenarios.run(main, autostart: false, () => {
    write_file("in/a.jpg", "not a photo\n")
    write_file("in/notes.txt", "Kitchen first.\n")
    write_file("in/.DS_Store", "x")
    write_file("in/old/b.jpg", "x")
    reason = "it isn't a JPEG or a PNG"
    expect run_command("{options} in out") == CommandResult {
      exit_code: 1,
      stdout: "Unmatched\n  a.jpg: {reason}\n  notes.txt: {reason}\n",
      stderr: "wideroom: some files couldn't be read as photos\n",
    }

    expect io.list_names("out") == []
    write_file("none/.DS_Store", "x")
    expect run_command("{options} none out")
      == CommandResult { exit_code: 2, stderr: "wideroom: there are no photos in none\n" }

    write_file("out/room-1.jpg", "an earlier view\n")
    result = run_command("{options} in out")
    expect result.exit_code == 2 and result.stdout == "" and result.stderr.contains("room-1.jpg")
  })
}

// A photo that matches no other, and can be told by its width.
fn bare_shot(width: Side) -> List<u8> { plain_writer.encode(studio.bare_wall(width, 10)) }

const bare = "it has too few corners"

fn saved_size(path: Str) -> (Side, Side)? {
  picture = jpeg.decode(try read_file_bytes(path))
  (picture.width(), picture.height())
}

test "--singles also saves each unmatched photo that could be read" with scenarios {
  with_pair(() => {
    write_file("in/cut.jpg", shot(1, 270.0)[..2000])
    write_file("in/den.PNG", shot(3, 110.0))
    write_file("in/porch", bare_shot(30))
    without = run_command("--listing --max-side 100 in views")
    expect run_command("--listing --singles --max-side 100 in out") == CommandResult {
      ..without,
      stdout: without.stdout
        .replace("was found\n", "was found; saved as den.jpg, 100 x 75\n")
        .replace("corners\n", "corners; saved as porch.jpg, 30 x 10\n"),
    }

    expect without.exit_code == 1 and io.list_names("views") == ["room-1.jpg"]
    expect io.list_names("out") == ["den.jpg", "porch.jpg", "room-1.jpg"]
    expect saved_size("out/den.jpg") == (100, 75) and saved_size("out/porch.jpg") == (30, 10)
    expect read_file_bytes("out/room-1.jpg") == read_file_bytes("views/room-1.jpg")
  })
}

test "a single never takes the name of a view, a file or an earlier single" with scenarios {
  with_pair(() => {
    for i, name in ["den.PNG", "den.jpg", "mine.png", "room-1.png", "room-2.png"] {
      write_file("in/{name}", bare_shot(20 + i))
    }

    write_file("in/tour.mov", "not a photo")
    write_file("out/mine.jpg", "mine")
    expect run_command("--listing --singles in out") == CommandResult {
      exit_code: 3,
      stdout: """
        {pair_report}
        Unmatched
          den.PNG: {bare}; saved as den.jpg, 20 x 10
          den.jpg: {bare}; wasn't saved: out/den.jpg: it already exists
          mine.png: {bare}; wasn't saved: out/mine.jpg: it already exists
          room-1.png: {bare}; wasn't saved: out/room-1.jpg: it already exists
          room-2.png: {bare}; saved as room-2.jpg, 24 x 10
          tour.mov: it isn't a JPEG or a PNG

        """,
      stderr: "wideroom: some singles weren't saved\n",
    }

    expect saved_size("out/den.jpg") == (20, 10) and saved_size("out/room-2.jpg") == (24, 10)
    expect saved_size("out/room-1.jpg") == (280, 150)
    expect scenarios.read_file("out/mine.jpg") == "mine"
  })
}

test "nor of its own photo, even on a disk that ignores case" with scenarios {
  scenarios.run(main, autostart: false, () => {
    scenarios.main_host().edit_disk(disk => { disk.ignores_case = true })
    write_file("in/den.JPG", bare_shot(200))
    result = run_command("--listing --singles --max-side 100 in in")
    expect result.exit_code == 3 and result.stdout.contains("; wasn't saved: ")
    expect io.list_names("in") == ["den.JPG"] and read_file_bytes("in/den.JPG") == bare_shot(200)
  })
}

test "of two runs that want one name, only the one that got it says so" with scenarios {
  scenarios.run(main, autostart: false, () => {
    for width in [20, 30] { write_file("{width}/den.png", bare_shot(width)) }
    results = tasks.map([20, 30], width => run_command("--listing --singles {width} out"))
    (width, _) = saved_size("out/den.jpg") else panic("neither saved it")
    expect results.map(result => result.exit_code) == if width == 20 { [0, 3] } else { [3, 0] }
    for result in results {
      expect result.stdout.contains("; saved as ") == (result.exit_code == 0)
    }
  })
}

test "whichever write fails, a single that's called saved is there, and only one is lost"
    with scenarios {
  passing = each(0..25)
  names = ["a", "b", "c"]
  scenarios.run(main, autostart: false, () => {
    for i, name in names { write_file("in/{name}", bare_shot(20 + i)) }
    io.make_folders("out")
    scenarios.main_host().edit_disk(disk => { disk.failing_changes = [passing] })
    result = run_command("--listing --singles in out")

    // The first change is the sync of OUT itself, so that run can't start.
    if passing == 0 {
      expect result
        == CommandResult { exit_code: 2, stderr: "wideroom: out: the system reported an error\n" }
      return
    }

    var saved = 0
    for i, name in names {
      if result.stdout.contains("  {name}: {bare}; wasn't saved: ") { continue }
      expect result.stdout.contains("  {name}: {bare}; saved as {name}.jpg, {20 + i} x 10\n")
      expect saved_size("out/{name}.jpg") == (20 + i, 10)
      saved += 1
    }

    expect (saved, result.exit_code) is (3, 0) | (2, 3)
  })
}

test "a photo that changes between its two readings gets no single" with scenarios {
  names = ["a", "b"]
  scenarios.run(main, autostart: false, () => {
    for name in names { write_file("in/{name}", bare_shot(20)) }
    io.make_folders("out")
    found = names.filter_map(name => survey("in", name))
    write_file("in/a", bare_shot(30))
    made =
      save_singles("in", "out", Shoot(found.map(each => each.0)), found.map(each => each.1), 100)
    expect made.map((_, single) => single.problem else "")
      == ["a changed while it was being used", ""]
    expect io.list_names("out") == ["b.jpg"]
  })
}
