import system { FakeDisk }

with Fs, Disk, FileInfo, FileControl = FakeDisk.new()

// Three of these are enough for space to be reserved.
const part_size = reserve_after / 2

fn part(number: Int) -> List<u8> { List.filled(part_size, u8(number)) }

// Pauses after each part, so that it's synced while the draft is still being filled.
fn save_parts(path: Path) -> Int? {
  save(path, draft => {
    var filled = draft
    for number in 0..3 {
      filled.add(part(number))
      _ = tasks.sleep(15ms)
    }

    (filled, 3)
  })
}

fn is_saved() -> Bool { io.read("out") == part(0) + part(1) + part(2) }

fn is_as_before() -> Bool { io.read("out") == "before".bytes }

test "a saved file has just what was added, and lasts through a power cut" {
  expect save_parts("out") == 3
  Disk.restart(each(0..10))
  expect is_saved() and io.list_names(".") == ["out"]
}

test "a file is saved if there's room for it, even with none to reserve" {
  Fs.free_bytes = 3 * part_size + 8192
  expect save_parts("out") == 3 and is_saved()
}

test "a full disk leaves the old file, and no draft" {
  io.save("out", "before")
  Fs.free_bytes = 2 * part_size
  expect save_parts("out") fails io.Error { reason: :full, .. }
  expect is_as_before() and io.list_names(".") == ["out"]
}

test "whichever change or sync fails, a save that succeeds is durable" {
  io.save("out", "before")
  Fs.failing_changes = [each(0..16)]
  has_succeeded = (save_parts("out") is not none) catch _ { false }
  Fs.failing_changes = []
  Disk.restart(each(0..3))
  expect is_saved() or (not has_succeeded and is_as_before())
}

test "a link or a folder is left for `io.save_or_print`" {
  io.make_folders("folder")
  file_details.make_symlink("target", "link")
  expect save_parts("link") is none and save_parts("folder") is none
  expect save_parts("missing/out") is none and save_parts("out/") is none
}
