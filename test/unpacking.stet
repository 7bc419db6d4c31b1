// Saves a script's embedded photos in its own folder, for the program to read.
import io

// Their names are like level/a.jpg.
pub fn unpack(photos: [(Str, [u8])]) {
  for (name, file) in photos {
    (folder, some(photo)) = name.cut('/') else continue
    io.make_folders("./{folder}")
    io.save("./{folder}/{photo}", file, durable: false)
  }
}
