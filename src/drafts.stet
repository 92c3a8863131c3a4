// Saves a long file all or nothing, as `io.save_with` does. But any core can add to it, its bytes
// aren't copied to a buffer first, and the disk writes them while the rest are being made.
import file_changes { SaveOptions }
import file_details
import io
import system { Disk, FileId }
import tasks

// The hidden file that takes the saved file's name once it's whole.
pub type Draft { file: FileId, name: Text, size: Size = 0, reserved: Size = 0 }

// Space that's reserved ahead is quicker to write to. A short file doesn't need it.
const reserve_after = 1 << 20
const reserve_size = 64 << 20

pub fn Draft.add(edit self, bytes: [u8]) {
  end = @size + bytes.size
  if end > max(@reserved, reserve_after) {
    // If there's no room for this, the write says whether there's room for what's needed.
    @reserved = end + min(end, reserve_size)
    _ = Disk.reserve(@file, @size, @reserved - @size)
  }

  if Disk.write_at(@file, @size, bytes) is :failed(reason) { fail io.Error { path: @name, reason } }
  @size = end
}

// Returns none without calling `fill` unless `path` is a free name or a regular file that can be
// replaced. `io.save_or_print` handles links, pipes and devices, and explains what can't be saved.
pub fn save<T: Owned, E>(path: Path, fill: fn(take Draft) -> (Draft, T) fails E | io.Error) -> T? {
  name = system.decode_file_name((try path.name()).bytes)
  folder = try folder_of_plain_file(path)
  var has_begun = false
  file_changes.with_uncommitted_file_in(folder, name, SaveOptions { mode: 0o666 }, pending => {
    has_begun = true
    file = pending.file
    started = Draft { file, name: path.display() }
    (draft, result) = tasks.cancel_when(() => fill(started), () => keep_syncing(file))
    draft.finish()
    pending.commit()
    some(result)
  }) catch io.Error(error) {
    if has_begun { fail error }
    none
  }
}

fn folder_of_plain_file(path: Path) -> io.Folder? {
  text = path.display()
  is_device = text.starts_with("/dev/") and not text.starts_with("/dev/shm/")
  if is_device or text.ends_with("/") { return none }

  found = io.stat_no_follow(path) catch _ { return none }
  if found is some(stat) and stat.kind != :file { return none }
  :ok(handle) = Disk.open_to_change(:path(path)) else return none
  file_details.folder_of(io.File.of(handle, ".")) catch _ { none }
}

// Runs until it's canceled. A failed sync is reported by the next write or sync, which fails too.
fn keep_syncing(file: FileId) {
  while tasks.sleep(10ms) is :woke {
    if Disk.sync_yielding(file, false) is not :done { _ = tasks.sleep(forever) }
  }
}

fn Draft.finish(self) {
  // This waits for a sync that's under way, which may have begun before the last write.
  match Disk.sync_yielding(@file, false) {
    :done => {}
    :failed(reason) => fail io.Error { path: @name, reason }
    :canceled => fail io.Error { path: @name, reason: :canceled }
    :timed_out | :malformed => fail io.Error { path: @name, reason: :other }
  }

  if @reserved > 0 and Disk.resize(@file, @size) is :failed(reason) {
    fail io.Error { path: @name, reason }
  }
}
