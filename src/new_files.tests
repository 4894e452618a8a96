import system { FakeDisk }

with Fs, Disk, FileInfo, FileControl = FakeDisk.new()

fn save_three() { save_all(["a", "b", "c"], i => copy "file {i}".bytes) }

test "each file gets its own contents" {
  save_three()
  expect Fs.files.size == 3 and io.read_text("a") == "file 0" and io.read_text("c") == "file 2"
}

test "the first name that's taken is refused, even after one that's denied" {
  Fs.files["b"] = copy "mine".bytes
  Fs.files["c"] = []
  Fs.denied = ["a"]
  expect save_three() fails Unsaved { at: 1, reason: :exists }
  expect Fs.files.size == 2 and io.read_text("b") == "mine"
}

test "a disk that fills up is left as it was" {
  free_bytes = each(0..18)
  Fs.free_bytes = free_bytes
  save_three() catch e {
    expect e == Unsaved { at: free_bytes / 6, reason: :full } and Fs.files.is_empty()
    return
  }

  panic("the files need 18 bytes")
}

test "whichever change fails, no file is left" {
  Fs.failing_changes = [each(0..9)]  // Each file is created, written and synced.
  expect save_three() fails Unsaved { .. }
  expect Fs.files.is_empty()
}

test "a file that appears while the others are being saved is kept" {
  expect save_all(["a", "b", "c"], i => {
    if i == 1 { Fs.files["b"] = copy "mine".bytes }
    copy "ours".bytes
  }) fails Unsaved { at: 1, reason: :exists }

  expect Fs.files.size == 1 and io.read_text("b") == "mine"
}
