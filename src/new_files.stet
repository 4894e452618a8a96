// Saves several new files in one folder, or none of them.
import io { Folder }
import system { FsError }
import unix { FileInfo }

// The position of the file that couldn't be saved, and why.
pub data Unsaved { at: Size, reason: FsError }

// A file that this run created, and how it looked once it was written, if that could be found out.
type Made { name: Str, stat: io.Stat? = none }

// Saves `contents(i)` as `names[i]`, where none means a file that would be too large. If any of the
// names is taken, it fails with `exists` for the first, and otherwise it fails for the first file
// that can't be written. It then asks for the earlier contents again, to tell which of those files
// are still its own.
pub fn save_all(path: Path, names: [Text], contents: fn(Size) -> List<u8>?) {
  // A path may lead somewhere else by the next call, so only one call is given a path.
  claim never uses files except [Folder.open_to_edit, save_in]
  claim Folder.open_to_edit.calls.size <= 1 and save_in.calls.size <= 1

  folder = Folder.open_to_edit(path) catch e { fail Unsaved { at: 0, reason: e.reason } }
  save_in(folder, names, contents)
}

fn save_in(folder: Folder, names: [Text], contents: fn(Size) -> List<u8>?) {
  // It only writes to files that it has just created, and only removes those, if they're unchanged.
  claim never uses files except [
    Folder.exists,
    Folder.create_new,
    io.File.add,
    io.File.stat,
    io.File.sync,
    Folder.stat,
    Folder.read,
    Folder.remove,
    FileInfo.real_path_of,
  ]
  claim before Folder.remove(_, removed, _) { Folder.create_new(_, removed) returned _ }
  claim before Folder.remove(_, removed, _) { last is_unchanged(_, removed) returned true }

  // If it fails, it has tried to take back each one of them.
  claim if fails {
    after Folder.create_new(_, name) returned _ { take_back(_, name) called }
  }

  // A name that can't be looked up mustn't hide a later one that's taken. Creating it says why.
  for at, name in names {
    is_taken = folder.exists(name) catch _ { false }
    if is_taken { fail Unsaved { at, reason: :exists } }
  }

  var made = List<Made>()
  for at, name in names {
    invariant every Folder.create_new(_, created) returned _ {
      made.any(file => file.name == created)
    }

    bytes = contents(at) else {
      take_all_back(folder, made, contents)
      fail Unsaved { at, reason: :too_large }
    }

    {
      // This fails if another program has taken the name meanwhile, so the file is surely ours.
      file = folder.create_new(name, none)
      made.push(Made { name })
      fill(file, bytes, edit made[at].stat)
    } catch e {
      take_all_back(folder, made, contents)
      fail Unsaved { at, reason: e.reason }
    }
  }
}

// Notes how the file looks after the write, even if that failed. It looks before the sync, which is
// long enough for someone else's change to get in.
fn fill(file: io.File, bytes: [u8], edit stat: io.Stat?) {
  file.add(bytes) catch e {
    stat = file.stat()
    fail e
  }

  stat = file.stat()
  file.sync()
}

fn take_all_back(folder: Folder, made: [Made], contents: fn(Size) -> List<u8>?) {
  claim every file in made { take_back(_, file.name) called }

  for at, file in made {
    bytes = contents(at) else panic("a file is only made once it has contents")
    take_back(folder, file.name, file.stat, bytes)
  }
}

// Removes a file that this run made, or else says why not.
fn take_back(folder: Folder, name: Str, written: io.Stat?, bytes: [u8]) {
  claim Folder.remove(_, name) returned _ or report_unremoved(_, name) called
  claim after is_unchanged returned true { Folder.remove(_, name) called }

  // Without this, there's no telling whether the file is still ours.
  stat = written else return report_unremoved(folder, name, :other)

  {
    if is_unchanged(folder, name, stat, bytes) {
      folder.remove(name, durable: false)
    } else {
      report_unremoved(folder, name, :changed)
    }
  } catch e {
    report_unremoved(folder, name, e.reason)
  }
}

// A write can keep a file's size and time, so this compares the bytes too. Reading those takes a
// while, so it then looks again.
//
// If our own write failed partway, as on a full disk, the file has only the first of its bytes. One
// that someone else cut short still counts as changed, since `stat` has the size.
fn is_unchanged(folder: Folder, name: Str, stat: io.Stat, bytes: [u8]) -> Bool {
  folder.stat(name) == stat and bytes.starts_with(folder.read(name)) and folder.stat(name) == stat
}

// It says where the folder is now, since the path that was given may lead to someone else's file.
fn report_unremoved(folder: Folder, name: Str, reason: FsError) {
  place = if FileInfo.real_path_of(folder.handle) is :ok(path) { path } else { folder.name }
  io.print_error(match reason {
    :changed => "scales: didn't remove {place}/{name}: it has been changed, moved or deleted"
    else => "scales: can't remove {place}/{name}: {reason}"
  })
}
