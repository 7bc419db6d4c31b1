// Runs the built program on a whole house, and on one room at a real camera's size.
import cores
import io
import /src/formats/jpeg
import ./checks { check }
import ./plain/jpeg_writer
import ./program
import ./studio { Camera }

// Shots are named a step at a time, so the rooms are all mixed up in the folder.
fn name_of(room: Int, step: Int) -> Text { "{step}-{room.zero_pad(2)}.jpg" }

fn shoot(folder: Path, rooms: Int, steps: Size, width: Int) {
  io.make_folders(folder)
  for room in 0..rooms {
    walls = studio.furnished_wall(room, 2400, 800)
    _ = cores.map(List.filled_by(steps, step => step), step => {
      exposure = 0.7 + 0.1 * F32((room + step) % 4)
      camera = Camera { width, height: width * 2 / 3, exposure, seed: room * steps + step }
      picture = studio.pan(walls, F64(step) * 38.0, 74.0, camera, pitch: F64(step % 3))
      io.save("{folder}/{name_of(room, step)}", jpeg_writer.encode(picture), durable: false)
      step
    })
  }
}

fn check_shoot(name: Str, rooms: Int, steps: Size, width: Int) {
  shoot("./{name}", rooms, steps, width)
  report = program.report_on(name, "{name}-views", :whole)
  sections = report.trim().split_text("\n\n").list()
  check(sections.size == rooms, "{rooms} views and nothing else, but got {report}")

  // The lens has a focal length of 0.66 long sides, and a view spans all the steps and one photo.
  expected_width = 0.6635 * F64(width) * (F64(steps - 1) * 38.0 + 74.0).to_radians()
  for room, section in sections {
    names = section.lines()[1..].map(line => "{line.trim()}")
    check(
      names == List.filled_by(steps, step => name_of(room, step)),
      "room {room}, but got {section}",
    )

    (view_width, _) = jpeg.open(io.read("./{name}-views/room-{room + 1}.jpg")).size()
    check(
      F64(view_width).is_near(expected_width, 0.02 * expected_width),
      "a width near {expected_width}",
    )
  }
}

fn main() {
  check_shoot("house", rooms: 10, steps: 4, width: 600)
  check_shoot("large", rooms: 1, steps: 2, width: 6000)
}
