// Finding a series' folder, and waiting for a turn to use it.
//
// The folder is opened once, and its lock and files are reached through that handle. So a command
// stays with one series, even if another takes its name. The lock is on the folder, since one on
// the head would be left behind by a save.
import io
import ./heads
import ./slots { Shelf }

pub type Access = to_read | to_write

pub table FolderProblem | message: Str {
  no_series             | "there's no series in that folder"
  has_series            | "that folder already has a series"
}

// Opens a folder that has a series. The turn lasts until the lock is dropped, and readers share it.
pub fn open_series(path: Path, access: Access) -> (io.Folder, io.Lock) {
  folder = open_folder(path, access) catch io.Error { reason: :missing | :not_folder, .. } {
    fail FolderProblem.no_series
  }

  // A restore may have the files out for its turn. A series that goes during the wait is lost.
  had_series = has_series(folder)
  lock = wait_for_turn(folder, access)
  if not had_series and not has_series(folder) { fail FolderProblem.no_series }
  (folder, lock)
}

// Opens a folder that has no series, or makes one, and takes a turn to write in it.
pub fn open_vacant(path: Path) -> (io.Folder, io.Lock) {
  folder = io.Folder.open_or_create(path)
  lock = wait_for_turn(folder, :to_write)
  if has_series(folder) { fail FolderProblem.has_series }
  (folder, lock)
}

// Pages without a head are a series that has lost a file, and not a place to start another.
pub fn has_series(folder: io.Folder) -> Bool {
  folder.exists(heads.file_name)
    or Shelf.all.any(shelf => folder.stat(shelf.file_name) is some(file) and file.size > 0)
}

fn open_folder(path: Path, access: Access) -> io.Folder {
  match access {
    :to_read => io.Folder.open_to_read(path)
    :to_write => io.Folder.open_to_edit(path)
  }
}

const patience = 10s

// No one wait is endless, since the library would then print advice of its own.
fn wait_for_turn(folder: io.Folder, access: Access) -> io.Lock {
  var has_told = false
  loop {
    return folder.lock(
      wait: patience,
      shared: access is :to_read,
    ) catch io.Error { reason: :busy, .. } {
      if not has_told {
        io.print_error("levels: waiting for another command that is using this series")
      }

      has_told = true
      continue
    }
  }
}
