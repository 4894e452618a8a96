// Saves several new files in one folder, or none of them.
import io { Folder }
import system { FsError }
import unix { FileInfo }

// The position of the file that couldn't be saved, and why.
pub data Unsaved { at: Size, reason: FsError }

// Saves `contents(i)` as `names[i]`. If any of the names is taken, it fails with `exists` for the
// first, and otherwise it fails for the first file that can't be written. It then asks for the
// earlier contents again, to tell which of those files are still its own.
pub fn save_all(path: Path, names: [Text], contents: fn(Size) -> List<u8> fails io.Error) {
  // A path may lead somewhere else by the next call, so only one call is given a path.
  claim never uses files except [Folder.open_to_edit, save_in]
  claim Folder.open_to_edit.calls.size <= 1 and save_in.calls.size <= 1

  folder = Folder.open_to_edit(path) catch e { fail Unsaved { at: 0, reason: e.reason } }
  save_in(folder, names, contents)
}

fn save_in(folder: Folder, names: [Text], contents: fn(Size) -> List<u8> fails io.Error) {
  // It only writes to files that it has just created, and only removes those, if they're unchanged.
  claim never uses files except [
    Folder.exists,
    Folder.create_new,
    io.File.add,
    io.File.stat,
    io.File.sync,
    Folder.stat,
    Folder.read,
    Folder.remove,
    FileInfo.real_path_of,
  ]
  claim before Folder.remove(_, removed, _) { Folder.create_new(_, removed) returned _ }
  claim before Folder.remove(_, removed, _) { last is_as_left(_, removed) returned true }

  // If it fails, it has tried to take back each one of them.
  claim if fails {
    after Folder.create_new(_, name) returned _ { take_back(_, name) called }
  }

  // A name that can't be looked up mustn't hide a later one that's taken. Creating it says why.
  for at, name in names {
    is_taken = folder.exists(name) catch _ { false }
    if is_taken { fail Unsaved { at, reason: :exists } }
  }

  var left = List<io.Stat?>()
  for at, name in names {
    invariant every Folder.create_new(_, made) returned _ { names[..at].has(made) }

    {
      bytes = contents(at)

      // This fails if another program has taken the name meanwhile, so the file is surely ours.
      file = folder.create_new(name, none)
      left.push(none)
      fill(file, bytes, edit left[at])
    } catch e {
      take_all_back(folder, names[..left.size], left, contents)
      fail Unsaved { at, reason: e.reason }
    }
  }
}

// Notes how the write left the file, even if it failed. That comes before the sync, which is long
// enough for someone else's change to get in.
fn fill(file: io.File, bytes: [u8], edit left: io.Stat?) {
  file.add(bytes) catch e {
    left = file.stat()
    fail e
  }

  left = file.stat()
  file.sync()
}

fn take_all_back(
  folder: Folder,
  names: [Text],
  left: [io.Stat?],
  contents: fn(Size) -> List<u8> fails io.Error,
) {
  claim every name in names { take_back(_, name) called }

  for at, name in names { take_back(folder, name, left[at], () => contents(at)) }
}

// Removes a file that this run made, or else says why not.
fn take_back(folder: Folder, name: Str, left: io.Stat?, contents: fn() -> List<u8> fails io.Error) {
  claim Folder.remove(_, name) returned _ or report_unremoved(_, name) called
  claim after is_as_left returned true { Folder.remove(_, name) called }

  {
    stat = left else fail folder.error(name, :other)
    if is_as_left(folder, name, stat, contents()) {
      folder.remove(name, durable: false)
    } else {
      report_unremoved(folder, name, :changed)
    }
  } catch e {
    report_unremoved(folder, name, e.reason)
  }
}

// A write can keep a file's size and time, so this compares the bytes too. Reading those takes a
// while, so it then looks again.
fn is_as_left(folder: Folder, name: Str, left: io.Stat, bytes: [u8]) -> Bool {
  folder.stat(name) == left and bytes.starts_with(folder.read(name)) and folder.stat(name) == left
}

// It says where the folder is now, since the path that was given may lead to someone else's file.
fn report_unremoved(folder: Folder, name: Str, reason: FsError) {
  place = if FileInfo.real_path_of(folder.handle) is :ok(path) { path } else { folder.name }
  io.print_error(match reason {
    :changed => "scales: didn't remove {place}/{name}: it has been changed, moved or deleted"
    else => "scales: can't remove {place}/{name}: {reason}"
  })
}
