// Saves several new files, or none of them.
import io
import system { FsError }

// The position of the file that couldn't be saved, and why.
pub data Unsaved { at: Size, reason: FsError }

// Saves `contents(i)` as `paths[i]`. If any of the names is taken, it fails with `exists` for the
// first, and otherwise it fails for the first file that can't be written.
pub fn save_all(paths: [Path], contents: fn(Size) -> List<u8> fails io.Error) {
  // It only writes to files that it has just created, and only removes those.
  claim never uses files except [io.exists, io.create_new, io.File.add, io.File.sync, io.remove]
  claim before io.remove(removed, _) { io.create_new(removed, _) returned _ }

  // If it fails, it has tried to remove each one of them.
  claim if fails {
    after io.create_new(path, _) returned _ { io.remove(path, _) called }
  }

  // A name that can't be looked up mustn't hide a later one that's taken. Creating it says why.
  for at, path in paths {
    is_taken = io.exists(path) catch _ { false }
    if is_taken { fail Unsaved { at, reason: :exists } }
  }

  var created = 0
  for at, path in paths {
    invariant created == at and every io.create_new(made, _) returned _ { paths[..at].has(made) }

    {
      bytes = contents(at)

      // This fails if another program has taken the name meanwhile, so the file is surely ours.
      file = io.create_new(path, none)
      created += 1
      file.add(bytes)
      file.sync()
    } catch e {
      remove_all(paths[..created])
      fail Unsaved { at, reason: e.reason }
    }
  }
}

fn remove_all(paths: [Path]) {
  claim every path in paths { io.remove(path, _) called }

  for path in paths {
    io.remove(path, durable: false) catch e { io.print_error("scales: can't remove {e}") }
  }
}
