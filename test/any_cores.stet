// Runs the built program on one folder with several numbers of cores. The number decides which crew
// makes each view, how many photos are read at once, and so when decoded ones are let go.
import io
import ./checks { check }
import ./plain/jpeg_writer
import ./png_maker { png_of }
import ./program { Options }
import ./studio { Camera, facing, photograph }

// A room's shots are `step` pixels apart, and every third one is a JPEG. A PNG is held decoded, so
// many of them close together outweigh their view.
fn shoot_room(folder: Path, room: Int, shots: Int, step: F64, width: Int, height: Int) {
  wall = studio.furnished_wall(room, 700, 600)
  for shot in 0..shots {
    exposure = 0.7 + 0.1 * F32(shot % 4)
    camera = Camera { width, height, exposure, seed: 100 * room + shot }
    framing = facing(200.0 + step * F64(shot), 300.0, turn: 0.01 * F64(shot % 3))
    picture = photograph(wall, framing, camera)
    file = if shot % 3 == 2 { jpeg_writer.encode(picture) } else { png_of(picture) }
    io.save("{folder}/{shot.zero_pad(2)}-{room}", file, durable: false)
  }
}

// Returns the report, and then each view.
fn outputs(name: Str, options: Options, cores: Int) -> List<List<u8>> {
  out = "{options.out_for(name)}-on-{cores}"
  report = program.report_on(name, out, options, cores)
  [report.into_bytes()] + io.list_names("./{out}").map(view => io.read("./{out}/{view}"))
}

fn check_shoot(name: Str, rooms: Size) { check_options(name, rooms, :whole, [2, 3, 4, 7, 16]) }

fn check_options(name: Str, rooms: Size, options: Options, counts: [Int]) {
  on_one = outputs(name, options, 1)
  report = on_one[0].utf8_lossy()
  check(on_one.size == 1 + rooms, "{rooms} views of {name}, but got {report}")
  check(not report.contains("Unmatched"), "all of {name} to be matched, but got {report}")
  for cores in counts {
    check(
      outputs(name, options, cores) == on_one,
      "{name} to be the same on {cores} cores as on one",
    )
  }
}

fn main() {
  // Every core has a crew, and the crews' shares are uneven.
  io.make_folders("small")
  shoot_room("small", 0, shots: 15, step: 3.0, width: 320, height: 240)
  for room in 1..5 {
    shoot_room("small", room, shots: 1 + room, step: 60.0, width: 320, height: 240)
  }

  check_shoot("small", rooms: 5)

  // A view of many bands takes several cores, so there are fewer crews than cores.
  io.make_folders("tall")
  shoot_room("tall", 5, shots: 6, step: 2.0, width: 800, height: 2100)
  for room in 6..8 {
    shoot_room("tall", room, shots: 3, step: 60.0, width: 320, height: 240)
  }

  check_shoot("tall", rooms: 3)
  check_options("tall", 3, :listing(300), [4])

  // In a full circle, the photos at the cut are painted at both ends.
  io.make_folders("round")
  walls = studio.furnished_wall(8, 1600, 500)
  for shot in 0..18 {
    picture = studio.pan(walls, 20.0 * F64(shot), 74.0, Camera { seed: shot }, pitch: 8.0)
    io.save("round/{shot}", png_of(picture), durable: false)
  }

  check_options("round", 1, :listing(none), [3, 16])
}
