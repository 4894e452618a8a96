// Saves several new files, or none of them.
import io
import system { FsError }

// The position of the file that couldn't be saved, and why.
pub data Unsaved { at: Size, reason: FsError }

// Saves `contents(i)` as `paths[i]`. If any of the names is taken, it fails with `exists` for the
// first, and otherwise it fails for the first file that can't be written. It then asks for the
// earlier contents again, to tell which of those files are still its own.
pub fn save_all(paths: [Path], contents: fn(Size) -> List<u8> fails io.Error) {
  // It only writes to files that it has just created, and only removes those.
  claim never uses files except [files.read, io.create_new, io.File.add, io.File.sync, io.remove]
  claim before io.remove(removed, _) { io.create_new(removed, _) returned _ }
  claim before io.remove(removed, _) { last is_as_left(removed, _, _) returned true }

  // If it fails, it has tried to take back each one of them.
  claim if fails {
    after io.create_new(path, _) returned _ { take_back(path, _, _) called }
  }

  // A name that can't be looked up mustn't hide a later one that's taken. Creating it says why.
  for at, path in paths {
    is_taken = io.exists(path) catch _ { false }
    if is_taken { fail Unsaved { at, reason: :exists } }
  }

  var left = List<io.Stat?>()
  for at, path in paths {
    invariant left.size == at and every io.create_new(made, _) returned _ { paths[..at].has(made) }

    {
      bytes = contents(at)

      // This fails if another program has taken the name meanwhile, so the file is surely ours.
      file = io.create_new(path, none)
      left.push(none)
      fill(file, bytes, edit left[at])
    } catch e {
      take_all_back(paths[..left.size], left, contents)
      fail Unsaved { at, reason: e.reason }
    }
  }
}

// Notes how the write left the file, even if it failed. That comes before the sync, which is long
// enough for someone else's change to get in.
fn fill(file: io.File, bytes: [u8], edit left: io.Stat?) {
  file.add(bytes) catch e {
    left = file.stat()
    fail e
  }

  left = file.stat()
  file.sync()
}

fn take_all_back(paths: [Path], left: [io.Stat?], contents: fn(Size) -> List<u8> fails io.Error) {
  claim every path in paths { take_back(path, _, _) called }

  for at, path in paths { take_back(path, left[at], () => contents(at)) }
}

// Removes a file that this run made, or else says why not.
fn take_back(path: Path, left: io.Stat?, contents: fn() -> List<u8> fails io.Error) {
  claim io.remove(path, _) returned _ or io.print_error called
  claim after is_as_left(_, _, _) returned true { io.remove(path, _) called }

  {
    stat = left else fail io.error(path, :other)
    if is_as_left(path, stat, contents()) {
      io.remove(path, durable: false)
    } else {
      io.print_error("scales: didn't remove {path}: it has been changed, moved or deleted")
    }
  } catch e {
    io.print_error("scales: can't remove {e}")
  }
}

// A write can keep a file's size and time, so this compares the bytes too. Reading those takes a
// while, so it then looks again.
fn is_as_left(path: Path, left: io.Stat, bytes: [u8]) -> Bool {
  io.stat_no_follow(path) == left
    and bytes.starts_with(io.read(path))
    and io.stat_no_follow(path) == left
}
