import file_details
import system { FakeDisk }
import unix { FakeStderr }

with Fs, Disk, FileInfo, FileControl = FakeDisk.new(), Stderr = FakeStderr.new()

fn save_three() { save_all(".", ["a", "b", "c"], i => copy "file {i}".bytes) }

test "each file gets its own contents" {
  save_three()
  expect Fs.files.size == 3 and io.read_text("a") == "file 0" and io.read_text("c") == "file 2"
}

test "the first name that's taken is refused, even after one that's denied" {
  Fs.files["b"] = copy "mine".bytes
  Fs.files["c"] = []
  Fs.denied = ["a"]
  expect save_three() fails Unsaved { at: 1, reason: :exists }
  expect Fs.files.size == 2 and io.read_text("b") == "mine"
}

test "a disk that fills up is left as it was" {
  free_bytes = each(0..18)
  Fs.free_bytes = free_bytes
  save_three() catch e {
    expect e == Unsaved { at: free_bytes / 6, reason: :full } and Fs.files.is_empty()
    return
  }

  panic("the files need 18 bytes")
}

test "whichever change fails, no file is left" {
  Fs.failing_changes = [each(0..9)]  // Each file is created, written and synced.
  expect save_three() fails Unsaved { .. }
  expect Fs.files.is_empty()
}

test "a file that appears while the others are being saved is kept" {
  expect save_all(".", ["a", "b", "c"], i => {
    if i == 1 { Fs.files["b"] = copy "mine".bytes }
    copy "ours".bytes
  }) fails Unsaved { at: 1, reason: :exists }

  expect Fs.files.size == 1 and io.read_text("b") == "mine"
}

// What the composer may do to a file that has been saved, while later ones are being saved.
type Meddling =
  | replace
  | replace_with_a_copy
  | remove_and_create
  | write_over
  | write_over_keeping_size_and_time
  | add_to
  | cut_short
  | replace_with_a_folder
  | replace_with_a_link
  | move_away
  | remove
  | change_mode

// Returns the names that are then the composer's.
fn meddle(how: Meddling, name: Str) -> List<Text> {
  path: Path = "./{name}"
  aside: Path = "./{name}.old"
  match how {
    :replace => io.save(path, "mine")
    :replace_with_a_copy => {
      file_details.copy_with_times(path, aside)
      io.rename(aside, path)
    }
    :remove_and_create => {
      io.remove(path)
      io.create_new(path, none).add("mine!!")
    }
    :write_over => io.open_to_write(path).write_at(0, "all of it is mine")
    :write_over_keeping_size_and_time => {
      file = io.open_to_write(path)
      time = file.stat().modified
      file.write_at(0, "mine")
      file_details.set_times(path, time, time)
    }
    :add_to => io.open_to_write(path).add(" and mine")
    :cut_short => io.open_to_write(path).resize(2)
    :replace_with_a_folder => {
      io.remove(path)
      io.make_folders(path)
    }
    :replace_with_a_link => {
      io.rename(path, aside)
      file_details.make_symlink(system.any_path("{name}.old"), path)
      return [name, "{name}.old"]
    }
    :move_away => {
      io.rename(path, aside)
      return ["{name}.old"]
    }
    :remove => {
      io.remove(path)
      return []
    }
    :change_mode => {
      file_details.chmod(path, 0o400)
      return []
    }
  }

  [name]
}

test "a refused save leaves just the composer's files, and names each that it didn't remove" {
  (first, second) = (each(Meddling.all), each(Meddling.all))
  var before = List<io.Entry>(), theirs: List<Text> = ["d"]
  expect save_all(".", ["a", "b", "c", "d"], i => {
    if i == 3 {
      theirs += meddle(first, "a") + meddle(second, "c")
      io.save("d", "mine")
      before = io.list(".")
    }

    copy "file {i}".bytes
  }) fails Unsaved { at: 3, reason: :exists }

  expect io.list_names(".") == theirs.sorted()
  expect io.list(".") == before.filter(entry => theirs.has(entry.name))
  expect is_named("a") == (first != :change_mode) and is_named("c") == (second != :change_mode)
  expect not is_named("b")
}

fn is_named(name: Str) -> Bool { Stderr.bytes.contains("/{name}: ") }

// What the composer may do to the folder top/song, or to the link `current` that leads to it.
type Upheaval = switch_link | remove_link | rename | rename_parent | swap

// Returns where the song's folder and the other one are then.
fn upheave(how: Upheaval) -> (Path, Path) {
  match how {
    :switch_link | :remove_link => {
      io.remove("current")
      if how == :switch_link { file_details.make_symlink("other", "current") }
      ("top/song", "other")
    }
    :rename => {
      io.rename("top/song", "piece")
      ("piece", "other")
    }
    :rename_parent => {
      io.rename("top", "album")
      ("album/song", "other")
    }
    :swap => {
      expect io.swap("top/song", "other")
      ("other", "top/song")
    }
  }
}

test "a save keeps to the folder where it began, and leaves all of its files there or none" {
  (how, moment, is_refused) = (each(Upheaval.all), each(0..3), each(false, true))
  io.make_folders("top/song")
  file_details.make_symlink("top/song", "current")
  Fs.files["other/a"] = copy "mine".bytes

  var folders: (Path, Path) = ("top/song", "other"), unsaved: Unsaved? = none
  save_all("current", ["a", "b", "c"], i => {
    if i == moment and unsaved is none { folders = upheave(how) }
    if i == 2 and is_refused {
      unsaved = Unsaved { at: 2, reason: :too_large }
      return none
    }

    copy "ours".bytes
  }) catch e {
    expect e == unsaved
  }

  (song, other) = folders
  expect io.list_names(song).join(" ") == if is_refused { "" } else { "a b c" }
  expect io.list_names(other) == ["a"] and io.read_text("{other}/a") == "mine"
}

test "a file that can't be removed is named where it is now" {
  io.make_folders("song")
  expect save_all("song", ["a", "b"], i => {
    if i == 1 {
      io.rename("song", "piece")
      file_details.chmod("piece", 0o500)
    }

    copy "ours".bytes
  }) fails Unsaved { at: 1, reason: :denied }

  expect Stderr.bytes.utf8() == "scales: can't remove /here/piece/a: {FsError.denied}\n"
}

test "whichever call fails, each file that's left is named" {
  Fs.failing_calls = [each(0..30)] + each([], [each(0..30)])
  save_three() catch _ {
    Fs.failing_calls = []
    expect io.list_names(".").all(name => is_named(name))
    return
  }

  expect Fs.files.size == 3
}

test "a folder needn't be readable" {
  file_details.make_folder("drop", 0o300)
  save_all("drop", ["a", "b"], _ => copy "ours".bytes)
  Fs.free_bytes = 6
  expect save_all("drop", ["c", "d"], _ => copy "ours".bytes) fails Unsaved { at: 1, reason: :full }
  expect Fs.files.keys() == ["drop/a", "drop/b"]
}
