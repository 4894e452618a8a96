// Saves several new files, or none of them.
import io

// Saves `contents(i)` as `paths[i]`. If any of the names is taken, it fails with `exists` for the
// first, and otherwise it fails for the first file that can't be written.
pub fn save_all(paths: [Path], contents: fn(Size) -> List<u8> fails io.Error) {
  // A name that can't be looked up mustn't hide a later one that's taken. Creating it says why.
  for path in paths {
    is_taken = io.exists(path) catch _ { false }
    if is_taken { fail io.error(path, :exists) }
  }

  var created = 0
  for i, path in paths {
    {
      bytes = contents(i)

      // This fails if another program has taken the name meanwhile, so the file is surely ours.
      file = io.create_new(path, none)
      created += 1
      file.add(bytes)
      file.sync()
    } catch e {
      remove_all(paths[..created])
      fail e
    }
  }
}

fn remove_all(paths: [Path]) {
  for path in paths {
    io.remove(path, durable: false) catch e { io.print_error("scales: can't remove {e}") }
  }
}
